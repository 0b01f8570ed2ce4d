Record       1,000 samples at 8000 Hz, 0.125 s
Gaps         2, with 8 samples missing
Clipped      0 samples (no flat tops were found; --clip sets the limits)
Segments     4 averaged, covering 896 samples
Window       4-term Blackman-Harris, 256 samples, overlapping by 128
Bins         129, 31.25 Hz apart
Levels       0 dB is a mean square of 1, in the samples' own unit

Total        56.99 dB, RMS 707.035
Offset       -0.0590673 (it has the bins below 125.0 Hz)
Main tone    703.0 Hz, 56.99 dB, amplitude 999.894
Noise floor  -30.46 dB/Hz (the median of the noise bins; their mean is -30.18)
SNR          52.30 dB (51.18 if the floor goes on under the other bins)
THD          -57.68 dB, 0.1306%
SINAD        51.20 dB
SFDR         59.88 dB

Harmonic      Hz     dB     dBc
2         1406.0  -4.71  -61.69  no clear peak
3         2109.0  -2.89  -59.88  no clear peak

Counted as  Bins      dB  % of power
offset         4  -11.81      0.0000
tone           9   56.99     99.9992
harmonics     18   -0.69      0.0002
noise         98    4.69      0.0006
total        129   56.99    100.0000

Band, Hz      Bins     dB  % of power  Noise dB
0 to 500        16  -4.44      0.0001     -5.31
500 to 1000     16  56.99     99.9993     -6.54
1000 to 2000    32  -0.51      0.0002     -3.16
2000 to 4000    65   3.78      0.0005      2.88

dB/Hz, the highest bin in each column (T main tone, 2-9 and h harmonics, * other)
   40 |           ##
   35 |           ##
   30 |           ##
   25 |           ##
   20 |           ##
   15 |          ####
   10 |          ####
    5 |          ####
    0 |          ####
   -5 |          ####
  -10 |          ####
  -15 |          ####
  -20 |          ####
  -25 |          ####         #        # #####  ##
  -30 | ### ############ ######## ############################## #######
  -35 |#################################################################
                  T
       +---------------+---------------+---------------+---------------+
       0             1000            2000            3000            4000 Hz
