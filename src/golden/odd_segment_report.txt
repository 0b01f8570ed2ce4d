Record       1,100 samples at 8000 Hz, 0.1375 s
Gaps         1, with 1 sample missing
Clipped      3 samples at or above 0.9 (guessed from flat tops; --clip sets the limits)
Segments     4 averaged, covering 938 samples
Window       7-term Blackman-Harris, 375 samples, overlapping by 281
Bins         188, 21.3333 Hz apart
Levels       0 dB is a mean square of 1, in the samples' own unit

Total        -8.94 dB, RMS 0.357111
Offset       0.0500052 (it has the bins below 149.3 Hz)
Main tone    1730.0 Hz, -9.03 dB, amplitude 0.500027
Noise floor  -110.11 dB/Hz (the median of the noise bins; their mean is -109.82)
SNR          66.16 dB (64.83 if the floor goes on under the other bins)
THD          -39.40 dB, 1.071%
SINAD        39.39 dB
SFDR         40.05 dB

Harmonic      Hz      dB     dBc
2         3460.0  -49.08  -40.05
3         2810.0  -57.02  -47.99  folded

Counted as  Bins      dB  % of power
offset         7  -26.02      1.9608
tone          15   -9.03     98.0280
harmonics     30  -48.43      0.0112
noise        136  -75.19      0.0000
total        188   -8.94    100.0000

Band, Hz      Bins      dB  % of power  Noise dB
0 to 500        24  -26.02      1.9608    -84.96
500 to 1000     23  -82.92      0.0000    -82.92
1000 to 2000    47   -9.03     98.0280    -80.41
2000 to 4000    94  -48.43      0.0113    -78.90

dB/Hz, the highest bin in each column (T main tone, 2-9 and h harmonics, * other)
  -30 |                           ##
  -40 |#                          ###
  -50 |##                         ###
  -60 |##                        ####
  -70 |##                        ####               #         ##
  -80 |##                        ####              ###        ##
  -90 |##                        ####              ###       ###
 -100 |###                       ####              ###       ####
 -110 |################### ################################ ############
 -120 |#################################################################
                                   T                3         2
       +---------------+---------------+---------------+---------------+
       0             1000            2000            3000            4000 Hz
