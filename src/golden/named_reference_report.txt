Record       400 samples at 8000 Hz, 0.05 s
Gaps         none
Clipped      0 samples at or below -10, or at or above 10
Segments     2 averaged, covering 384 samples
Window       4-term Blackman-Harris, 256 samples, overlapping by 128
Bins         129, 31.25 Hz apart
Levels       0 dB is a mean square of 1, in the samples' own unit

Total        -13.46 dB, RMS 0.212311
Offset       0.0098151 (it has the bins below 125.0 Hz)
Main tone    907.0 Hz, -13.47 dB, amplitude 0.299912
Noise floor  -94.38 dB/Hz (the median of the noise bins; their mean is -93.21)
SNR          44.88 dB (43.94 if the floor goes on under the other bins)
THD          -40.02 dB, 0.9977%
SINAD        38.79 dB
SFDR         40.25 dB

Harmonic      Hz      dB     dBc
2         1814.0  -53.72  -40.25
3         2720.9  -66.37  -52.90  no clear peak

Counted as  Bins      dB  % of power
offset         4  -40.16      0.2139
tone           9  -13.47     99.7729
harmonics     18  -53.49      0.0099
noise         98  -58.35      0.0032
total        129  -13.46    100.0000

Band, Hz      Bins      dB  % of power  Noise dB
0 to 500        16  -40.15      0.2143    -67.75
500 to 1000     16  -13.47     99.7582    -70.25
1000 to 2000    32  -49.46      0.0251    -65.04
2000 to 4000    65  -59.52      0.0025    -60.53

dB/Hz, the highest bin in each column (T main tone, 2-9 and h harmonics, * other)
  -30 |               #
  -35 |              ##
  -40 |              ##
  -45 |              ###
  -50 |              ###
  -55 |              ###
  -60 |##            ###
  -65 |##            ###
  -70 |##           ####            #
  -75 |##           ####            ##
  -80 |##           ####            ##
  -85 |##           ####           ###                #
  -90 |###  ##     #####    ###  #####    ##   # ### ###  ##  #    #
  -95 |######### ##################################################### #
 -100 |#################################################################
                      T             2
       +---------------+---------------+---------------+---------------+
       0             1000            2000            3000            4000 Hz
