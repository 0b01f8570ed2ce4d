Record       1,024 samples at 8000 Hz, 0.128 s
Gaps         none
Clipped      0 samples (no limits)
Segments     1 averaged, covering 1,024 samples
Window       4-term Blackman-Harris, 1,024 samples, overlapping by 512
Bins         513, 7.8125 Hz apart
Levels       0 dB is a mean square of 1, in the samples' own unit

Total        -8.77 dB, RMS 0.364443
Offset       1.18572e-05 (it has the bins below 31.25 Hz)
Main tone    250.00 Hz, -9.03 dB, amplitude 0.499989
Noise floor  -110.09 dB/Hz (the median of the noise bins; their mean is -56.98)
SNR          12.03 dB (12.03 if the floor goes on under the other bins)
THD          not measured
SINAD        12.03 dB
SFDR         13.98 dB

Other tone       Hz      dB     dBc
1            560.00  -23.01  -13.98
2            820.00  -29.03  -20.00
3           1079.99  -32.55  -23.52
4           1340.00  -35.06  -26.03
5           1600.00  -37.00  -27.97
6           1860.00  -38.57  -29.54
7           2120.00  -39.90  -30.87
8           2380.01  -41.07  -32.04
9           2639.98  -42.10  -33.06
10          2900.00  -43.00  -33.97
and 2 weaker ones

Counted as  Bins      dB  % of power
offset         4  -95.25      0.0000
tone           9   -9.03     94.1090
harmonics      0       -      0.0000
noise        500  -21.07      5.8910
total        513   -8.77    100.0000

Band, Hz      Bins      dB  % of power  Noise dB
0 to 125        16  -89.01      0.0000    -90.19
125 to 250      16  -15.04     23.5781    -90.88
250 to 500      32  -10.28     70.5309    -83.50
500 to 1000     64  -22.04      4.7057    -22.04
1000 to 2000   128  -29.19      0.9079    -29.19
2000 to 4000   257  -34.34      0.2774    -34.34

dB/Hz, the highest bin in each column (T main tone, 2-9 and h harmonics, * other)
  -20 |    #
  -30 |    #
  -40 |    #    #   #   #
  -50 |    #    #   #   #   ##   #   #   #   #   #
  -60 |    #    #   #   ##  ##  ##   #   #   #   #   ##  ##   #
  -70 |    #    #   #   ##  ##  ##   #   #   #   ##  ##  ##   #
  -80 |    #    #   ##  ##  ##  ##   #   #   #   ##  ##  ##   #
  -90 |    #    #   ##  ##  ##  ##  ##   #   #   ##  ##  ##  ##
 -100 | #  ###  #   ##  ### ######  ###  #   ##  ## ### ###  ##   #   #
 -110 |#################################################################
           T    *   *   *   *    *   *   *   *   *   *    *   *
       +---------------+---------------+---------------+---------------+
       0             1000            2000            3000            4000 Hz
