Record       768 samples at 8000 Hz, 0.096 s
Gaps         none
Clipped      0 samples at or below -32767, or at or above 32767
Segments     5 averaged, covering 768 samples
Window       4-term Blackman-Harris, 256 samples, overlapping by 128
Bins         129, 31.25 Hz apart
Levels       0 dB is a mean square of 1, in the samples' own unit

Total        83.01 dB, RMS 14142.9
Offset       -0.881912 (it has the bins below 125.0 Hz)
Main tone    443.0 Hz, 83.01 dB, amplitude 20000.9
Noise floor  -0.71 dB/Hz (the median of the noise bins; their mean is -0.36)
SNR          48.51 dB (47.40 if the floor goes on under the other bins)
THD          -55.51 dB, 0.1677%
SINAD        47.72 dB
SFDR         57.50 dB

Warning      10 samples are exactly -19995. If they're clipped, give --clip that limit.

Harmonic      Hz     dB     dBc
2          886.0  23.30  -59.71  no clear peak
3         1329.0  25.43  -57.58  no clear peak

Counted as  Bins     dB  % of power
offset         4  21.34      0.0001
tone           9  83.01     99.9982
harmonics     18  27.50      0.0003
noise         98  34.50      0.0014
total        129  83.01    100.0000

Band, Hz      Bins     dB  % of power  Noise dB
0 to 500        16  82.86     96.4942     22.88
500 to 1000     16  68.46      3.5044     21.08
1000 to 2000    32  30.37      0.0005     28.58
2000 to 4000    65  32.50      0.0009     32.50

dB/Hz, the highest bin in each column (T main tone, 2-9 and h harmonics, * other)
   65 |       ##
   60 |       ##
   55 |       ##
   50 |      ###
   45 |      ###
   40 |      ###
   35 |      ####
   30 |      ####
   25 |      ####
   20 |      ####
   15 |      ####
   10 |      ####
    5 |      ####          #     #                      #
    0 | ################################ ### ################  #########
   -5 |#################################################################
              T
       +---------------+---------------+---------------+---------------+
       0             1000            2000            3000            4000 Hz
