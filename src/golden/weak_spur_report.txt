Record       10,240 samples at 8000 Hz, 1.28 s
Gaps         none
Clipped      0 samples (no flat tops were found; --clip sets the limits)
Segments     79 averaged, covering 10,240 samples
Window       4-term Blackman-Harris, 256 samples, overlapping by 128
Bins         129, 31.25 Hz apart
Levels       0 dB is a mean square of 1, in the samples' own unit

Total        56.07 dB, RMS 636.392
Offset       0.0322088 (it has the bins below 125.0 Hz)
Main tone    443.0 Hz, 56.07 dB, amplitude 899.984
Noise floor  -26.48 dB/Hz (the median of the noise bins; their mean is -26.11)
SNR          47.32 dB (46.22 if the floor goes on under the other bins)
THD          -55.20 dB, 0.1737%
SINAD        46.67 dB
SFDR         54.92 dB

Harmonic      Hz     dB     dBc
2          886.0  -2.49  -58.56  no clear peak
3         1329.0  -1.82  -57.89  no clear peak

Other tone      Hz     dB     dBc
1           2709.7  -1.55  -57.62

Counted as  Bins     dB  % of power
offset         4  -5.56      0.0001
tone           9  56.07     99.9978
harmonics     18   0.87      0.0003
noise         98   8.75      0.0019
total        129  56.07    100.0000

Band, Hz      Bins     dB  % of power  Noise dB
0 to 500        16  55.92     96.4969     -3.88
500 to 1000     16  41.52      3.5013     -4.33
1000 to 2000    32   3.48      0.0006      1.79
2000 to 4000    65   7.17      0.0013      7.17

dB/Hz, the highest bin in each column (T main tone, 2-9 and h harmonics, * other)
   40 |       #
   35 |       ##
   30 |       ##
   25 |       ##
   20 |      ###
   15 |      ###
   10 |      ###
    5 |      ####
    0 |      ####
   -5 |      ####
  -10 |      ####
  -15 |      ####
  -20 |      ####                                 ##
  -25 | ##################################### ##########################
  -30 |#################################################################
              T                                   *
       +---------------+---------------+---------------+---------------+
       0             1000            2000            3000            4000 Hz
