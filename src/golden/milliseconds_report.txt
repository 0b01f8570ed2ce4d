Record       3,601 samples at 3000 Hz, 1.20033 s
Gaps         1, with 2,999 samples missing
Clipped      0 samples (no flat tops were found; --clip sets the limits)
Segments     2 averaged, covering 512 samples
Window       4-term Blackman-Harris, 256 samples, overlapping by 128
Bins         129, 11.7188 Hz apart
Levels       0 dB is a mean square of 1, in the samples' own unit

Total        56.99 dB, RMS 706.779
Offset       0.264725 (it has the bins below 46.9 Hz)
Main tone    351.3 Hz, 56.99 dB, amplitude 999.482
Noise floor  -25.94 dB/Hz (the median of the noise bins; their mean is -25.41)
SNR          51.79 dB (50.72 if the floor goes on under the other bins)
THD          -39.96 dB, 1.005%
SINAD        39.68 dB
SFDR         39.98 dB

Harmonic      Hz     dB     dBc
2          702.6  17.00  -39.98
3         1053.9  -4.99  -61.97  no clear peak

Counted as  Bins     dB  % of power
offset         4  -6.02      0.0001
tone           9  56.99     99.9892
harmonics     18  17.03      0.0101
noise         98   5.20      0.0007
total        129  56.99    100.0000

Band, Hz   Bins     dB  % of power  Noise dB
0 to 1500   129  56.99    100.0000      5.20

dB/Hz, the highest bin in each column (T main tone, 2-9 and h harmonics, * other)
   45 |               #
   40 |               ##
   35 |               ##
   30 |              ###
   25 |              ###
   20 |              ###
   15 |              ###
   10 |              ###
    5 |              ####            #
    0 |              ####            ##
   -5 |              ####            ##
  -10 |              ####           ###
  -15 |              ####           ###
  -20 | #  #        #####      #    ###         ##    #   #      #
  -25 |####### ##########  # ###### ######  ########### ###### ########
  -30 |#################################################################
                      T              2
       +---------------+---------------+---------------+---------------+
       0              375             750            1125            1500 Hz
