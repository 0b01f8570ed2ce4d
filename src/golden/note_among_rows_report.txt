Record       620 samples at 8000 Hz, 0.0775 s
Gaps         1, with 1 sample missing
Clipped      0 samples (no flat tops were found; --clip sets the limits)
Segments     2 averaged, covering 512 samples
Window       4-term Blackman-Harris, 256 samples, overlapping by 128
Bins         129, 31.25 Hz apart
Levels       0 dB is a mean square of 1, in the samples' own unit

Total        -10.97 dB, RMS 0.282838
Offset       2.85739e-05 (it has the bins below 125.0 Hz)
Main tone    1130.0 Hz, -10.97 dB, amplitude 0.399974
Noise floor  -107.06 dB/Hz (the median of the noise bins; their mean is -106.37)
SNR          60.54 dB (59.50 if the floor goes on under the other bins)
THD          -40.11 dB, 0.9879%
SINAD        40.07 dB
SFDR         40.11 dB

Warning      17 samples in --column are in runs of zeros, the first at sample 601. If they're dropouts, write nan there.
Warning      17 samples are in runs of zeros, the first at sample 601. If they're dropouts, write nan there.

Harmonic      Hz      dB     dBc
2         2260.0  -51.08  -40.11
3         3390.0  -79.75  -68.78  no clear peak

Counted as  Bins      dB  % of power
offset         4  -87.30      0.0000
tone           9  -10.97     99.9901
harmonics     18  -51.08      0.0098
noise         98  -71.51      0.0001
total        129  -10.97    100.0000

Band, Hz      Bins      dB  % of power  Noise dB
0 to 500        16  -79.17      0.0000    -79.89
500 to 1000     16  -79.09      0.0000    -79.09
1000 to 2000    32  -10.97     99.9902    -77.61
2000 to 4000    65  -51.06      0.0098    -75.12

dB/Hz, the highest bin in each column (T main tone, 2-9 and h harmonics, * other)
  -30 |                  ##
  -40 |                  ##
  -50 |                 ###
  -60 |                 ####
  -70 |                 ####               ##
  -80 |                 ####               ##
  -90 |                 ####              ###
 -100 |    ##      ###  ####     ##    ## #### #      #   #  ### ## #
 -110 |#################################################################
                         T                 2
       +---------------+---------------+---------------+---------------+
       0             1000            2000            3000            4000 Hz
