Record       1,024 samples at 8000 Hz, 0.128 s
Gaps         none
Clipped      0 samples (no flat tops were found; --clip sets the limits)
Segments     3 averaged, covering 1,024 samples
Window       4-term Blackman-Harris, 512 samples, overlapping by 256
Bins         257, 15.625 Hz apart
Levels       0 dB is a mean square of 1, in the samples' own unit

Total        83.05 dB, RMS 14211.8
Offset       1.37072 (it has the bins below 62.5 Hz)
Main tone    281.0 Hz, 83.01 dB, amplitude 19998.2
Noise floor  -0.97 dB/Hz (the median of the noise bins; their mean is -0.32)
SNR          49.78 dB (47.57 if the floor goes on under the other bins)
THD          -19.98 dB, 10.03%
SINAD        19.97 dB
SFDR         19.98 dB

Harmonic      Hz     dB     dBc
2          562.0  22.24  -60.77  no clear peak
3          843.0  19.32  -63.69  no clear peak
4         1124.0  21.29  -61.72  no clear peak
5         1405.0  21.53  -61.48  no clear peak
6         1686.0  19.51  -63.49  no clear peak
7         1967.0  21.44  -61.57  no clear peak
8         2248.0  23.10  -59.91  no clear peak
9         2529.0  20.30  -62.71  no clear peak
10        2810.0  21.69  -61.32  no clear peak
11        3091.0  19.07  -63.94  no clear peak
12        3372.0  63.03  -19.98

Counted as  Bins     dB  % of power
offset         4  13.85      0.0000
tone           9  83.01     99.0034
harmonics     99  63.03      0.9956
noise        145  33.23      0.0010
total        257  83.05    100.0000

Band, Hz      Bins     dB  % of power  Noise dB
0 to 1000       64  83.01     99.0037     26.27
1000 to 3000   128  32.72      0.0009     29.57
3000 to 4000    65  63.03      0.9953     28.88

dB/Hz, the highest bin in each column (T main tone, 2-9 and h harmonics, * other)
   70 |     #
   65 |    ##
   60 |    ##
   55 |    ##
   50 |    ##                                                #
   45 |    ##                                                #
   40 |    ##                                                #
   35 |    ##                                                #
   30 |    ##                                                ##
   25 |    ##                                                ##
   20 |    ##                                               ###
   15 |    ##                                               ###
   10 |    ##                                               ###
    5 |    ##  #   #     #  #        ##   ###          #   #####   ##  #
    0 | ##### ########################### ######################## #####
   -5 |#################################################################
           T                                                 h
       +---------------+---------------+---------------+---------------+
       0             1000            2000            3000            4000 Hz
