Record       800 samples at 8000 Hz, 0.1 s
Gaps         1, with 1 sample missing
Clipped      0 samples (no flat tops were found; --clip sets the limits)
Segments     4 averaged, covering 768 samples
Window       4-term Blackman-Harris, 256 samples, overlapping by 128
Bins         129, 31.25 Hz apart
Levels       0 dB is a mean square of 1, in the samples' own unit

Total        -3.01 dB, RMS 0.707193
Offset       1.06905e-05 (it has the bins below 125.0 Hz)
Main tone    907.0 Hz, -3.01 dB, amplitude 1.00012
Noise floor  -90.39 dB/Hz (the median of the noise bins; their mean is -90.07)
SNR          52.20 dB (51.08 if the floor goes on under the other bins)
THD          -59.77 dB, 0.1027%
SINAD        51.50 dB
SFDR         60.81 dB

Harmonic      Hz      dB     dBc
2         1814.0  -64.75  -61.74  no clear peak
3         2721.0  -67.15  -64.14  no clear peak

Counted as  Bins      dB  % of power
offset         4  -70.57      0.0000
tone           9   -3.01     99.9993
harmonics     18  -62.78      0.0001
noise         98  -55.21      0.0006
total        129   -3.01    100.0000

Band, Hz      Bins      dB  % of power  Noise dB
0 to 500        16  -63.13      0.0001    -63.99
500 to 1000     16   -3.01     99.9835    -65.54
1000 to 2000    32  -40.96      0.0160    -62.54
2000 to 4000    65  -57.06      0.0004    -57.50

dB/Hz, the highest bin in each column (T main tone, 2-9 and h harmonics, * other)
  -20 |               #
  -25 |              ##
  -30 |              ##
  -35 |              ###
  -40 |              ###
  -45 |              ###
  -50 |              ###
  -55 |              ###
  -60 |             ####
  -65 |             ####
  -70 |             ####
  -75 |             ####
  -80 |             ####
  -85 |             ####                        #              #    ##
  -90 | ######################### ########################## #########
  -95 | ################################################################
 -100 |#################################################################
                      T
       +---------------+---------------+---------------+---------------+
       0             1000            2000            3000            4000 Hz
