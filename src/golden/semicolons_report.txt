Record       700 samples at 8000 Hz, 0.0875 s
Gaps         2, with 2 samples missing
Clipped      0 samples (no flat tops were found; --clip sets the limits)
Segments     3 averaged, covering 640 samples
Window       4-term Blackman-Harris, 256 samples, overlapping by 128
Bins         129, 31.25 Hz apart
Levels       0 dB is a mean square of 1, in the samples' own unit

Total        56.99 dB, RMS 707.176
Offset       -0.0284885 (it has the bins below 125.0 Hz)
Main tone    936.8 Hz, 56.99 dB, amplitude 1000.04
Noise floor  -30.65 dB/Hz (the median of the noise bins; their mean is -29.83)
SNR          51.96 dB (50.95 if the floor goes on under the other bins)
THD          -40.02 dB, 0.9973%
SINAD        39.75 dB
SFDR         40.04 dB

Harmonic      Hz     dB     dBc
2         1873.6  16.95  -40.04
3         2810.4  -7.27  -64.26  no clear peak

Counted as  Bins      dB  % of power
offset         4  -12.91      0.0000
tone           9   56.99     99.9894
harmonics     18   16.97      0.0099
noise         98    5.03      0.0006
total        129   56.99    100.0000

Band, Hz      Bins     dB  % of power  Noise dB
0 to 500        16  -4.94      0.0001     -5.70
500 to 1000     16  56.91     98.1897     -4.95
1000 to 2000    32  39.57      1.8098     -0.79
2000 to 4000    65   2.96      0.0004      2.47

dB/Hz, the highest bin in each column (T main tone, 2-9 and h harmonics, * other)
   40 |               ##
   30 |              ###
   20 |              ###
   10 |              ###
    0 |              ####            ##
  -10 |              ####           ###
  -20 |              ####           ###
  -30 | ################################################################
  -40 |#################################################################
                      T              2
       +---------------+---------------+---------------+---------------+
       0             1000            2000            3000            4000 Hz
