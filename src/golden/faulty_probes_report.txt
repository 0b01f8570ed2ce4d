Record       1,000 samples at 8000 Hz, 0.125 s
Gaps         1, with 40 samples missing
Clipped      0 samples at or below -1, or at or above 1
Segments     5 averaged, covering 896 samples
Window       4-term Blackman-Harris, 256 samples, overlapping by 128
Bins         129, 31.25 Hz apart
Levels       0 dB is a mean square of 1, in the samples' own unit

Total        -5.89 dB, RMS 0.507793
Offset       -0.0949429 (it has the bins below 125.0 Hz)
Main tone    703.0 Hz, -6.18 dB, amplitude 0.694533
Noise floor  -66.73 dB/Hz (the median of the noise bins; their mean is -58.95)
SNR          17.91 dB (17.69 if the floor goes on under the other bins)
THD          -18.53 dB, 11.84%
SINAD        15.20 dB
SFDR         18.62 dB

Warning      20 samples in --column are in runs of zeros, the first at sample 701. If they're dropouts, write nan there.
Warning      36 samples in --minus are exactly 0.99997. If they're clipped, give --clip that limit.

Harmonic      Hz      dB     dBc
2         1406.0  -24.80  -18.62  no clear peak
3         2108.9  -41.51  -35.33  no clear peak

Counted as  Bins      dB  % of power
offset         4  -20.42      3.5185
tone           9   -6.17     93.6566
harmonics     18  -24.71      1.3121
noise         98  -24.09      1.5129
total        129   -5.89    100.0000

Band, Hz      Bins      dB  % of power  Noise dB
0 to 500        16  -20.30      3.6202    -35.81
500 to 1000     16   -6.16     93.8118    -33.98
1000 to 2000    32  -22.00      2.4479    -25.26
2000 to 4000    65  -35.09      0.1202    -35.85

dB/Hz, the highest bin in each column (T main tone, 2-9 and h harmonics, * other)
  -25 |           ##
  -30 |           ##
  -35 |           ##
  -40 |##         ##
  -45 |##        ###
  -50 |##        ####   #########
  -55 |##      # #### ############
  -60 |###   ######################  ###
  -65 |#### ####################### #####  ####  #####    ###
  -70 |############################ ##################  ###########  ###
  -75 |################################################ ################
  -80 |#################################################################
                  T
       +---------------+---------------+---------------+---------------+
       0             1000            2000            3000            4000 Hz
