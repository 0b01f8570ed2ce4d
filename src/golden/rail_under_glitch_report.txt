Record       768 samples at 8000 Hz, 0.096 s
Gaps         none
Clipped      0 samples (no flat tops were found; --clip sets the limits)
Segments     5 averaged, covering 768 samples
Window       4-term Blackman-Harris, 256 samples, overlapping by 128
Bins         129, 31.25 Hz apart
Levels       0 dB is a mean square of 1, in the samples' own unit

Total        62.48 dB, RMS 1330.56
Offset       292.795 (it has the bins below 125.0 Hz)
Main tone    443.0 Hz, 62.26 dB, amplitude 1835.32
Noise floor  -23.15 dB/Hz (the median of the noise bins; their mean is -10.61)
SNR          38.02 dB (37.94 if the floor goes on under the other bins)
THD          -39.54 dB, 1.054%
SINAD        35.70 dB
SFDR         42.26 dB

Warning      82 samples are exactly 2047. If they're clipped, give --clip that limit.
Warning      Another tone is too near 0 Hz or half the rate to be sure of. Try a longer --segment.

Harmonic      Hz     dB     dBc
2          886.0  20.01  -42.26
3         1329.0  19.39  -42.87

Other tone      Hz     dB     dBc
1           1771.7  18.36  -43.90
2           2215.4  17.85  -44.41
3           2658.2  16.36  -45.90
4           3103.7  15.49  -46.77
5           3549.7  14.83  -47.43
6           3980.0  11.39  -50.87

Counted as  Bins     dB  % of power
offset         4  49.33      4.8424
tone           9  62.26     95.1320
harmonics     18  22.72      0.0106
noise         98  24.25      0.0150
total        129  62.48    100.0000

Band, Hz      Bins     dB  % of power  Noise dB
0 to 500        16  62.33     96.6417     -2.84
500 to 1000     16  47.72      3.3385     -4.55
1000 to 2000    32  22.01      0.0090     18.57
2000 to 4000    65  22.86      0.0109     22.86

dB/Hz, the highest bin in each column (T main tone, 2-9 and h harmonics, * other)
   45 |       #
   40 |       ##
   35 |       ##
   30 |##     ##
   25 |##    ###
   20 |##    ###
   15 |##    ####
   10 |##    ####
    5 |##    ####
    0 |###   ####    ##     ##     ##      #      #
   -5 |###   ####    ##     ##     ##     ##     ##      #      #      #
  -10 |###   ####    ##     ##     ##     ##     ##     ###    ###     #
  -15 |###   ####    ##     ##     ##     ###    ###    ###    ###    ##
  -20 |###   ####   #### # ####  ######   #####  ###  #####   #####   ##
  -25 |############ ################################# ############### ##
  -30 |#################################################################
              T      2      3      *      *       *      *      *      *
       +---------------+---------------+---------------+---------------+
       0             1000            2000            3000            4000 Hz
