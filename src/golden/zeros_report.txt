Record       768 samples at 8000 Hz, 0.096 s
Gaps         1, with 1 sample missing
Clipped      0 samples (no flat tops were found; --clip sets the limits)
Segments     4 averaged, covering 640 samples
Window       4-term Blackman-Harris, 256 samples, overlapping by 128
Bins         129, 31.25 Hz apart
Levels       0 dB is a mean square of 1, in the samples' own unit

Total        82.75 dB, RMS 13728.8
Offset       -23.6502 (it has the bins below 125.0 Hz)
Main tone    442.8 Hz, 82.63 dB, amplitude 19148.4
Noise floor  19.64 dB/Hz (the median of the noise bins; their mean is 31.64)
SNR          16.13 dB (16.05 if the floor goes on under the other bins)
THD          -26.39 dB, 4.793%
SINAD        15.74 dB
SFDR         19.06 dB

Warning      36 samples are in runs of zeros, the first at sample 301. If they're dropouts, write nan there.

Harmonic      Hz     dB     dBc
2          885.5  55.33  -27.31  no clear peak
3         1328.3  49.05  -33.59  no clear peak

Counted as  Bins     dB  % of power
offset         4  52.37      0.0917
tone           9  82.63     97.3157
harmonics     18  56.24      0.2234
noise         98  66.50      2.3692
total        129  82.75    100.0000

Band, Hz      Bins     dB  % of power  Noise dB
0 to 500        16  82.48     93.9654     63.91
500 to 1000     16  70.37      5.7739     62.07
1000 to 2000    32  55.23      0.1768     53.78
2000 to 4000    65  51.99      0.0839     51.99

dB/Hz, the highest bin in each column (T main tone, 2-9 and h harmonics, * other)
   65 |       #
   60 |       ##
   55 |       ##
   50 |      ###
   45 |     #####
   40 |  ###########
   35 |  ############
   30 | ##############  ####
   25 | ######################  #####     #
   20 | ######################################  ######  ######   #####
   15 |#################################################################
              T
       +---------------+---------------+---------------+---------------+
       0             1000            2000            3000            4000 Hz
