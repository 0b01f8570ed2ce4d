Record       900 samples at 8000 Hz, 0.1125 s
Gaps         2, with 2 samples missing
Clipped      0 samples (no flat tops were found; --clip sets the limits)
Segments     3 averaged, covering 768 samples
Window       4-term Blackman-Harris, 256 samples, overlapping by 128
Bins         129, 31.25 Hz apart
Levels       0 dB is a mean square of 1, in the samples' own unit

Total        50.97 dB, RMS 353.516
Offset       0.00209267 (it has the bins below 125.0 Hz)
Main tone    317.0 Hz, 50.97 dB, amplitude 499.945
Noise floor  -35.93 dB/Hz (the median of the noise bins; their mean is -35.63)
SNR          51.74 dB (50.61 if the floor goes on under the other bins)
THD          -58.08 dB, 0.1248%
SINAD        50.83 dB
SFDR         60.94 dB

Harmonic     Hz      dB     dBc
2         634.0   -9.98  -60.94  no clear peak
3         951.0  -10.27  -61.23  no clear peak

Counted as  Bins      dB  % of power
offset         4  -13.67      0.0000
tone           9   50.97     99.9991
harmonics     18   -7.11      0.0002
noise         98   -0.77      0.0007
total        129   50.97    100.0000

Band, Hz      Bins     dB  % of power  Noise dB
0 to 500        16  50.97     99.9992    -12.75
500 to 1000     16  -8.37      0.0001    -23.29
1000 to 2000    32  -5.62      0.0002     -6.57
2000 to 4000    65  -2.52      0.0004     -2.52

dB/Hz, the highest bin in each column (T main tone, 2-9 and h harmonics, * other)
   35 |     #
   30 |     ##
   25 |     ##
   20 |     ##
   15 |    ###
   10 |    ###
    5 |    ###
    0 |    ####
   -5 |    ####
  -10 |    ####
  -15 |    ####
  -20 |    ####
  -25 |    ####
  -30 |   #####         #               #                           #
  -35 | ############ ############ ########### ######   ######### ## ####
  -40 |#################################################################
            T
       +---------------+---------------+---------------+---------------+
       0             1000            2000            3000            4000 Hz
