Record       1,100 samples at 8000 Hz, 0.1375 s
Gaps         2, with 42 samples missing
Clipped      0 samples (no flat tops were found; --clip sets the limits)
Segments     4 averaged, covering 896 samples
Window       4-term Blackman-Harris, 256 samples, overlapping by 128
Bins         129, 31.25 Hz apart
Levels       0 dB is a mean square of 1, in the samples' own unit

Total        56.99 dB, RMS 707.132
Offset       0.0211844 (it has the bins below 125.0 Hz)
Main tone    936.8 Hz, 56.99 dB, amplitude 999.98
Noise floor  -30.09 dB/Hz (the median of the noise bins; their mean is -29.64)
SNR          51.77 dB (50.68 if the floor goes on under the other bins)
THD          -39.89 dB, 1.013%
SINAD        39.62 dB
SFDR         39.92 dB

Harmonic      Hz     dB     dBc
2         1873.6  17.07  -39.92
3         2810.4  -4.93  -61.92  no clear peak

Counted as  Bins      dB  % of power
offset         4  -12.98      0.0000
tone           9   56.99     99.9891
harmonics     18   17.10      0.0103
noise         98    5.22      0.0007
total        129   56.99    100.0000

Band, Hz      Bins     dB  % of power  Noise dB
0 to 500        16  -5.05      0.0001     -5.82
500 to 1000     16  56.91     98.1893     -3.08
1000 to 2000    32  39.57      1.8101     -2.13
2000 to 4000    65   3.64      0.0005      2.92

dB/Hz, the highest bin in each column (T main tone, 2-9 and h harmonics, * other)
   40 |               #
   35 |               ##
   30 |               ##
   25 |              ###
   20 |              ###
   15 |              ###
   10 |              ###
    5 |              ####
    0 |              ####            #
   -5 |              ####            ##
  -10 |              ####            ##
  -15 |              ####           ###
  -20 |              ####           ###
  -25 |         ## # #####          ####        ##    #   ## #     #
  -30 |  ### # ##### ########### ########### ###########################
  -35 | ################################################################
  -40 |#################################################################
                      T              2
       +---------------+---------------+---------------+---------------+
       0             1000            2000            3000            4000 Hz
