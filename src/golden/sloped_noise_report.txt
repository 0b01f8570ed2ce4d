Record       15,360 samples at 8000 Hz, 1.92 s
Gaps         none
Clipped      0 samples (no flat tops were found; --clip sets the limits)
Segments     59 averaged, covering 15,360 samples
Window       4-term Blackman-Harris, 512 samples, overlapping by 256
Bins         257, 15.625 Hz apart
Levels       0 dB is a mean square of 1, in the samples' own unit

Total        31.62 dB, RMS 38.1219
Offset       0.616409 (it has the bins below 62.5 Hz)
Main tone    3300.9 Hz, 23.15 dB, amplitude 20.3152
Noise floor  -7.49 dB/Hz (the median of the noise bins; their mean is -4.97)
SNR          -7.36 dB (-7.69 if the floor goes on under the other bins)
THD          -4.80 dB, 57.52%
SINAD        -7.62 dB
SFDR         -0.89 dB

Harmonic      Hz     dB    dBc
2         1398.1  15.93  -7.22  folded, no clear peak
3         1902.8  14.64  -8.50  folded, no clear peak

Other tone      Hz     dB    dBc
1           1013.8  22.79  -0.36

Counted as  Bins     dB  % of power
offset         4  15.61      2.5062
tone           9  23.50     15.4021
harmonics     18  18.34      4.6984
noise        226  30.51     77.3934
total        257  31.62    100.0000

Band, Hz      Bins     dB  % of power  Noise dB
0 to 250        16  21.77     10.3360     20.56
250 to 500      16  21.41      9.5204     21.41
500 to 1000     32  23.52     15.4663     23.52
1000 to 2000    64  26.65     31.7812     25.95
2000 to 4000   129  26.79     32.8962     24.05

dB/Hz, the highest bin in each column (T main tone, 2-9 and h harmonics, * other)
    8 |                #                                    #
    6 |                #                                    #
    4 |                ##                                   #
    2 |                ##                                   #
    0 |                ##                                   #
   -2 |######### ##    ##                                   #
   -4 |######################                               #
   -6 |###################################                 ##
   -8 |#########################################################  # ##
  -10 |#################################################################
                       *                                    T
       +---------------+---------------+---------------+---------------+
       0             1000            2000            3000            4000 Hz
