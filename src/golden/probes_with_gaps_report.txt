Record       720 samples at 8000 Hz, 0.09 s
Gaps         3, with 5 samples missing
Clipped      0 samples (no flat tops were found; --clip sets the limits)
Segments     2 averaged, covering 512 samples
Window       4-term Blackman-Harris, 256 samples, overlapping by 128
Bins         129, 31.25 Hz apart
Levels       0 dB is a mean square of 1, in the samples' own unit

Total        -8.94 dB, RMS 0.357184
Offset       -0.049861 (it has the bins below 125.0 Hz)
Main tone    703.0 Hz, -9.03 dB, amplitude 0.500155
Noise floor  -93.34 dB/Hz (the median of the noise bins; their mean is -92.96)
SNR          49.07 dB (47.97 if the floor goes on under the other bins)
THD          -39.28 dB, 1.086%
SINAD        38.85 dB
SFDR         39.34 dB

Harmonic      Hz      dB     dBc
2         1406.0  -48.37  -39.34
3         2109.0  -67.21  -58.19  no clear peak

Counted as  Bins      dB  % of power
offset         4  -26.04      1.9487
tone           9   -9.03     98.0385
harmonics     18  -48.31      0.0116
noise         98  -58.10      0.0012
total        129   -8.94    100.0000

Band, Hz      Bins      dB  % of power  Noise dB
0 to 500        16  -26.04      1.9490    -65.26
500 to 1000     16   -9.03     98.0386    -69.25
1000 to 2000    32  -48.27      0.0117    -65.42
2000 to 4000    65  -59.99      0.0008    -60.73

dB/Hz, the highest bin in each column (T main tone, 2-9 and h harmonics, * other)
  -30 |           ##
  -35 |           ##
  -40 |           ##
  -45 |##         ##
  -50 |##        ####
  -55 |##        ####
  -60 |##        ####
  -65 |##        ####         #
  -70 |##        ####        ##
  -75 |##        ####        ##
  -80 |###       ####        ###
  -85 |###       ####        ###
  -90 |####### ###### #  #   ###      ### ## # ###   ##   ###     ###
  -95 |########################## ########## ################# #########
 -100 |#################################################################
                  T          2
       +---------------+---------------+---------------+---------------+
       0             1000            2000            3000            4000 Hz
