Record       700 samples at 8000 Hz, 0.0875 s
Gaps         none
Clipped      0 samples (no flat tops were found; --clip sets the limits)
Segments     5 averaged, covering 640 samples
Window       Hann, 128 samples, overlapping by 0
Bins         65, 62.5 Hz apart
Levels       0 dB is a mean square of 1, in the samples' own unit

Total        -13.21 dB, RMS 0.218601
Offset       0.1955 (it has the bins below 125.0 Hz)
Main tone    none found
Noise floor  -56.49 dB/Hz (the median of the noise bins; their mean is -56.19)
SNR          not measured
THD          not measured
SINAD        not measured
SFDR         not measured

Counted as  Bins      dB  % of power
offset         2  -14.16     80.2072
tone           0       -      0.0000
harmonics      0       -      0.0000
noise         63  -20.24     19.7928
total         65  -13.21    100.0000

Band, Hz      Bins      dB  % of power  Noise dB
0 to 1000       16  -13.95     84.3102    -27.08
1000 to 2000    16  -26.44      4.7524    -26.44
2000 to 4000    33  -22.82     10.9374    -22.82

dB/Hz, the highest bin in each column (T main tone, 2-9 and h harmonics, * other)
  -34 |#
  -36 |##
  -38 |##
  -40 |##
  -42 |##
  -44 |##
  -46 |##
  -48 |##
  -50 |##
  -52 |##                                               ##
  -54 |###      #      #     #     #     #            # ## #   #
  -56 |######  ###   # #### ## # # ##   ##### ## #    ########### ###
  -58 |####### ####  ######### #######################################
  -60 |############ ####################################################
  -62 |#################################################################

       +---------------+---------------+---------------+---------------+
       0             1000            2000            3000            4000 Hz
