Record       768 samples at 8000 Hz, 0.096 s
Gaps         none
Clipped      0 samples (no flat tops were found; --clip sets the limits)
Segments     5 averaged, covering 768 samples
Window       4-term Blackman-Harris, 256 samples, overlapping by 128
Bins         129, 31.25 Hz apart
Levels       0 dB is a mean square of 1, in the samples' own unit

Total        82.28 dB, RMS 12995.9
Offset       3.94478 (it has the bins below 125.0 Hz)
Main tone    2000.0 Hz, 82.28 dB, amplitude 18378.8
Noise floor  -0.96 dB/Hz (the median of the noise bins; their mean is -0.67)
SNR          47.54 dB (46.93 if the floor goes on under the other bins)
THD          -61.21 dB, 0.08702%
SINAD        47.36 dB
SFDR         58.59 dB

Warning      Some harmonics are hidden or overlap something, so THD and SINAD may be wrong.

Harmonic      Hz     dB     dBc
2         4000.0  21.07  -61.21  folded, overlaps something else
3         2000.0      -       -  folded, hidden by the offset, the tone or a lower harmonic

Counted as  Bins     dB  % of power
offset         4  20.40      0.0001
tone           9  82.28     99.9981
harmonics      5  21.07      0.0001
noise        111  34.73      0.0018
total        129  82.28    100.0000

Band, Hz      Bins     dB  % of power  Noise dB
0 to 500        16  26.90      0.0003     25.80
500 to 1000     16  26.08      0.0002     26.08
1000 to 2000    32  76.26     25.0515     28.75
2000 to 4000    65  81.02     74.9480     31.58

dB/Hz, the highest bin in each column (T main tone, 2-9 and h harmonics, * other)
   65 |                                #
   60 |                                ##
   55 |                                ##
   50 |                               ###
   45 |                               ###
   40 |                               ###
   35 |                               ###
   30 |                               ####
   25 |                               ####
   20 |                               ####
   15 |                               ####
   10 |                               ####
    5 |                               ####                          #
    0 |########### ########################### ##### ##################
   -5 |#################################################################
                                       T                               2
       +---------------+---------------+---------------+---------------+
       0             1000            2000            3000            4000 Hz
