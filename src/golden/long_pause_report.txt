Record       6,912,000,620 samples at 8000 Hz, 864000 s
Gaps         1, with 6,912,000,000 samples missing
Clipped      0 samples (no flat tops were found; --clip sets the limits)
Segments     2 averaged, covering 512 samples
Window       4-term Blackman-Harris, 256 samples, overlapping by 128
Bins         129, 31.25 Hz apart
Levels       0 dB is a mean square of 1, in the samples' own unit

Total        56.99 dB, RMS 707.395
Offset       0.035736 (it has the bins below 125.0 Hz)
Main tone    936.8 Hz, 56.99 dB, amplitude 1000.35
Noise floor  -30.73 dB/Hz (the median of the noise bins; their mean is -29.80)
SNR          51.93 dB (50.94 if the floor goes on under the other bins)
THD          -39.99 dB, 1.001%
SINAD        39.72 dB
SFDR         40.02 dB

Warning      18 samples are in runs of zeros, the first at sample 6,912,000,591. If they're dropouts, write nan there.

Harmonic      Hz     dB     dBc
2         1873.6  16.97  -40.02
3         2810.4  -4.84  -61.84  no clear peak

Counted as  Bins      dB  % of power
offset         4  -10.38      0.0000
tone           9   56.99     99.9893
harmonics     18   17.00      0.0100
noise         98    5.06      0.0006
total        129   56.99    100.0000

Band, Hz      Bins     dB  % of power  Noise dB
0 to 500        16  -3.18      0.0001     -4.10
500 to 1000     16  56.91     98.1893     -5.48
1000 to 2000    32  39.57      1.8102     -0.88
2000 to 4000    65   3.21      0.0004      2.36

dB/Hz, the highest bin in each column (T main tone, 2-9 and h harmonics, * other)
   40 |               #
   35 |               ##
   30 |               ##
   25 |              ###
   20 |              ###
   15 |              ###
   10 |              ###
    5 |              ####
    0 |              ####            #
   -5 |              ####            ##
  -10 |              ####            ##
  -15 |              ####           ###
  -20 |              ####           ###
  -25 |       ##     ######         ### # #   ###    #        ##
  -30 | ##### ###### ######### #### ########  ### ## #### ###### #  ###
  -35 | ################################################################
  -40 |#################################################################
                      T              2
       +---------------+---------------+---------------+---------------+
       0             1000            2000            3000            4000 Hz
