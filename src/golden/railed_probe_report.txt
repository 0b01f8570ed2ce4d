Record       760 samples at 8000 Hz, 0.095 s
Gaps         1, with 10 samples missing
Clipped      3 samples at or above 0.75 in --minus (guessed from flat tops; --clip sets the limits)
Segments     3 averaged, covering 640 samples
Window       4-term Blackman-Harris, 256 samples, overlapping by 128
Bins         129, 31.25 Hz apart
Levels       0 dB is a mean square of 1, in the samples' own unit

Total        -10.97 dB, RMS 0.282823
Offset       -1.26668e-05 (it has the bins below 125.0 Hz)
Main tone    1130.0 Hz, -10.97 dB, amplitude 0.399972
Noise floor  -103.90 dB/Hz (the median of the noise bins; their mean is -103.52)
SNR          57.69 dB (56.59 if the floor goes on under the other bins)
THD          -64.86 dB, 0.05716%
SINAD        56.93 dB
SFDR         67.00 dB

Warning      3 samples in --minus are exactly 0.75. If they're clipped, give --clip that limit.

Harmonic      Hz      dB     dBc
2         2260.0  -77.97  -67.00  no clear peak
3         3390.0  -79.93  -68.96  no clear peak

Counted as  Bins      dB  % of power
offset         4  -84.85      0.0000
tone           9  -10.97     99.9998
harmonics     18  -75.83      0.0000
noise         98  -68.66      0.0002
total        129  -10.97    100.0000

Band, Hz      Bins      dB  % of power  Noise dB
0 to 500        16  -77.47      0.0000    -78.34
500 to 1000     16  -75.79      0.0000    -75.79
1000 to 2000    32  -10.97     99.9998    -75.12
2000 to 4000    65  -70.44      0.0001    -71.92

dB/Hz, the highest bin in each column (T main tone, 2-9 and h harmonics, * other)
  -30 |                  ##
  -40 |                  ##
  -50 |                 ###
  -60 |                 ####
  -70 |                 ####
  -80 |                 ####
  -90 |                 ####
 -100 | #### ###### ######### ##  #############  ######## ####   ######
 -110 |#################################################################
                         T
       +---------------+---------------+---------------+---------------+
       0             1000            2000            3000            4000 Hz
