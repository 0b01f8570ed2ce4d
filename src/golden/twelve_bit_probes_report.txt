Record       900 samples at 8000 Hz, 0.1125 s
Gaps         none
Clipped      2 samples at or below 0, or at or above 4095
Segments     3 averaged, covering 768 samples
Window       4-term Blackman-Harris, 256 samples, overlapping by 128
Bins         129, 31.25 Hz apart
Levels       0 dB is a mean square of 1, in the samples' own unit

Total        62.10 dB, RMS 1272.9
Offset       0.106428 (it has the bins below 125.0 Hz)
Main tone    703.0 Hz, 62.10 dB, amplitude 1800.15
Noise floor  -26.91 dB/Hz (the median of the noise bins; their mean is -26.42)
SNR          53.66 dB (52.58 if the floor goes on under the other bins)
THD          -61.05 dB, 0.08862%
SINAD        52.93 dB
SFDR         63.57 dB

Harmonic      Hz     dB     dBc
2         1406.0  -1.92  -64.02  no clear peak
3         2109.0  -2.01  -64.10  no clear peak

Counted as  Bins     dB  % of power
offset         4  -6.16      0.0000
tone           9  62.10     99.9995
harmonics     18   1.05      0.0001
noise         98   8.44      0.0004
total        129  62.10    100.0000

Band, Hz      Bins     dB  % of power  Noise dB
0 to 500        16   1.10      0.0001      0.19
500 to 1000     16  62.10     99.9995     -2.27
1000 to 2000    32   3.79      0.0001      2.25
2000 to 4000    65   6.26      0.0003      5.64

dB/Hz, the highest bin in each column (T main tone, 2-9 and h harmonics, * other)
   45 |           ##
   40 |           ##
   35 |           ##
   30 |           ##
   25 |           ##
   20 |          ####
   15 |          ####
   10 |          ####
    5 |          ####
    0 |          ####
   -5 |          ####
  -10 |          ####
  -15 |          ####
  -20 |          ####              #
  -25 | ###################  ##### ## ## #####  ######   #   ##########
  -30 |#################################################################
                  T
       +---------------+---------------+---------------+---------------+
       0             1000            2000            3000            4000 Hz
