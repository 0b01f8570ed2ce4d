Record       768 samples at 8000 Hz, 0.096 s
Gaps         none
Clipped      0 samples (no flat tops were found; --clip sets the limits)
Segments     5 averaged, covering 768 samples
Window       4-term Blackman-Harris, 256 samples, overlapping by 128
Bins         129, 31.25 Hz apart
Levels       0 dB is a mean square of 1, in the samples' own unit

Total        83.11 dB, RMS 14309.3
Offset       1.37115 (it has the bins below 125.0 Hz)
Main tone    443.0 Hz, 83.01 dB, amplitude 20002.6
Noise floor  -0.87 dB/Hz (the median of the noise bins; their mean is 31.86)
SNR          16.29 dB (16.29 if the floor goes on under the other bins)
THD          -55.96 dB, 0.1593%
SINAD        16.29 dB
SFDR         16.50 dB

Warning      Another tone is too near 0 Hz or half the rate to be sure of. Try a longer --segment.

Harmonic      Hz     dB     dBc
2          886.0  23.93  -59.08  no clear peak
3         1329.0  24.15  -58.86  no clear peak

Other tone      Hz     dB     dBc
1           2500.1  66.52  -16.50
2           3983.1  53.42  -29.59

Counted as  Bins     dB  % of power
offset         4  18.87      0.0000
tone           9  83.01     97.7021
harmonics     18  27.05      0.0002
noise         98  66.73      2.2976
total        129  83.11    100.0000

Band, Hz      Bins     dB  % of power  Noise dB
0 to 500        16  82.86     94.2821     22.49
500 to 1000     16  68.45      3.4203     21.85
1000 to 2000    32  29.54      0.0004     27.80
2000 to 4000    65  66.72      2.2972     66.72

dB/Hz, the highest bin in each column (T main tone, 2-9 and h harmonics, * other)
   65 |       ##
   60 |       ##
   55 |       ##
   50 |      ###                               #
   45 |      ###                               ##
   40 |      ###                               ##
   35 |      ####                             ###                      #
   30 |      ####                             ###                      #
   25 |      ####                             ###                     ##
   20 |      ####                             ###                     ##
   15 |      ####                             ####                    ##
   10 |      ####                             ####                    ##
    5 |      ####                   #   #     ####                    ##
    0 | ########################   ####### ## #######  ######  ### #####
   -5 |#################################################################
              T                                *                       *
       +---------------+---------------+---------------+---------------+
       0             1000            2000            3000            4000 Hz
