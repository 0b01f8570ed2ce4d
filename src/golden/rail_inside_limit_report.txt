Record       768 samples at 8000 Hz, 0.096 s
Gaps         none
Clipped      0 samples at or below -1, or at or above 1
Segments     5 averaged, covering 768 samples
Window       4-term Blackman-Harris, 256 samples, overlapping by 128
Bins         129, 31.25 Hz apart
Levels       0 dB is a mean square of 1, in the samples' own unit

Total        -4.20 dB, RMS 0.616624
Offset       0.138648 (it has the bins below 125.0 Hz)
Main tone    443.0 Hz, -4.44 dB, amplitude 0.848314
Noise floor  -89.29 dB/Hz (the median of the noise bins; their mean is -81.70)
SNR          42.40 dB (42.16 if the floor goes on under the other bins)
THD          -43.11 dB, 0.6994%
SINAD        39.73 dB
SFDR         45.66 dB

Warning      16 samples are exactly 0.999969. If they're clipped, give --clip that limit.
Warning      The offset's bins hide a drift or a low tone. Try a longer --segment.

Harmonic      Hz      dB     dBc
2          886.0  -50.10  -45.66
3         1329.0  -51.07  -46.63

Other tone      Hz      dB     dBc
1           1770.4  -51.99  -47.56
2           2219.6  -53.60  -49.17

Counted as  Bins      dB  % of power
offset         4  -16.91      5.3568
tone           9   -4.44     94.6331
harmonics     18  -47.55      0.0046
noise         98  -46.84      0.0054
total        129   -4.20    100.0000

Band, Hz      Bins      dB  % of power  Noise dB
0 to 500        16   -4.35     96.6747    -56.94
500 to 1000     16  -18.99      3.3183    -68.32
1000 to 2000    32  -48.25      0.0039    -51.50
2000 to 4000    65  -49.41      0.0030    -49.41

dB/Hz, the highest bin in each column (T main tone, 2-9 and h harmonics, * other)
  -25 |       ##
  -30 |       ##
  -35 |##     ##
  -40 |##    ###
  -45 |##    ###
  -50 |##    ###
  -55 |##    ####
  -60 |##    ####
  -65 |###   ####
  -70 |###   ####    ##     ##     ##
  -75 |###   ####    ##     ##     ##     ##     ##      #
  -80 |####  ####   ####    ###    ###    ###    ##     ##      #      #
  -85 |##### ####   ####   ####   ####   ####    ###    ###    ###    ##
  -90 |########################## #################### ###### ##########
  -95 |#################################################################
              T      2      3      *       *
       +---------------+---------------+---------------+---------------+
       0             1000            2000            3000            4000 Hz
