Record       700 samples at 8000 Hz, 0.0875 s
Gaps         1, with 12 samples missing
Clipped      0 samples (no flat tops were found; --clip sets the limits)
Segments     3 averaged, covering 640 samples
Window       4-term Blackman-Harris, 256 samples, overlapping by 128
Bins         129, 31.25 Hz apart
Levels       0 dB is a mean square of 1, in the samples' own unit

Total        -10.95 dB, RMS 0.283508
Offset       0.020029 (it has the bins below 125.0 Hz)
Main tone    1103.0 Hz, -10.97 dB, amplitude 0.399915
Noise floor  -93.79 dB/Hz (the median of the noise bins; their mean is -92.98)
SNR          47.15 dB (46.14 if the floor goes on under the other bins)
THD          -39.82 dB, 1.021%
SINAD        39.08 dB
SFDR         39.93 dB

Harmonic      Hz      dB     dBc
2         2206.0  -50.91  -39.93
3         3309.0  -66.71  -55.74  no clear peak

Counted as  Bins      dB  % of power
offset         4  -33.97      0.4991
tone           9  -10.97     99.4886
harmonics     18  -50.79      0.0104
noise         98  -58.12      0.0019
total        129  -10.95    100.0000

Band, Hz      Bins      dB  % of power  Noise dB
0 to 500        16  -33.96      0.4993    -68.33
500 to 1000     16  -65.36      0.0004    -65.82
1000 to 2000    32  -10.97     99.4889    -65.59
2000 to 4000    65  -50.37      0.0114    -60.67

dB/Hz, the highest bin in each column (T main tone, 2-9 and h harmonics, * other)
  -30 |                  #
  -35 |                 ##
  -40 |                 ###
  -45 |                 ###
  -50 |##               ###
  -55 |##               ###
  -60 |##               ###
  -65 |##               ###
  -70 |##               ###               ##
  -75 |##              ####               ##
  -80 |##              ####               ##
  -85 |###             ####               ###
  -90 |###    # ##   #######      ### ### ###  ### ## # ###### ### #
  -95 |##### ####### ################################################# #
 -100 |#################################################################
                         T                2
       +---------------+---------------+---------------+---------------+
       0             1000            2000            3000            4000 Hz
