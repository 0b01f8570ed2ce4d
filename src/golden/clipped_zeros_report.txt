Record       768 samples at 8000 Hz, 0.096 s
Gaps         none
Clipped      20 samples at or below 0, or at or above 4095
Segments     3 averaged, covering 640 samples
Window       4-term Blackman-Harris, 256 samples, overlapping by 128
Bins         129, 31.25 Hz apart
Levels       0 dB is a mean square of 1, in the samples' own unit

Total        67.26 dB, RMS 2306.25
Offset       2047.96 (it has the bins below 125.0 Hz)
Main tone    443.0 Hz, 60.51 dB, amplitude 1499.75
Noise floor  -24.68 dB/Hz (the median of the noise bins; their mean is -24.21)
SNR          49.86 dB (48.78 if the floor goes on under the other bins)
THD          -57.32 dB, 0.1361%
SINAD        49.15 dB
SFDR         59.24 dB

Harmonic      Hz     dB     dBc
2          886.0   0.67  -59.84  no clear peak
3         1329.0  -0.37  -60.88  no clear peak

Counted as  Bins     dB  % of power
offset         4  66.23     78.8553
tone           9  60.51     21.1444
harmonics     18   3.19      0.0000
noise         98  10.65      0.0002
total        129  67.26    100.0000

Band, Hz      Bins     dB  % of power  Noise dB
0 to 500        16  67.23     99.2602     -3.26
500 to 1000     16  45.95      0.7396     -0.98
1000 to 2000    32   5.57      0.0001      4.00
2000 to 4000    65   8.94      0.0001      8.94

dB/Hz, the highest bin in each column (T main tone, 2-9 and h harmonics, * other)
   50 |##
   45 |##
   40 |##     ##
   35 |##     ##
   30 |##     ##
   25 |##    ###
   20 |##    ###
   15 |###   ###
   10 |###   ####
    5 |###   ####
    0 |###   ####
   -5 |###   ####
  -10 |###   ####
  -15 |###   ####
  -20 |###   ######   ## ###   #    #       ##    ## ##                #
  -25 |######################### #####  ######### ####### ##############
  -30 |#################################################################
              T
       +---------------+---------------+---------------+---------------+
       0             1000            2000            3000            4000 Hz
