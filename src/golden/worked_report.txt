Record       256 samples at 1024 Hz, 0.25 s
Gaps         none
Clipped      0 samples (no flat tops were found; --clip sets the limits)
Segments     1 averaged, covering 256 samples
Window       Hann, 256 samples, overlapping by 128
Bins         129, 4 Hz apart
Levels       0 dB is a mean square of 1, in the samples' own unit

Total        3.02 dB, RMS 1.41524
Offset       0.001 (it has the bins below 8.00 Hz)
Main tone    200.00 Hz, 3.01 dB, amplitude 2
Noise floor  -67.27 dB/Hz (the median of the noise bins; their mean is -57.05)
SNR          33.55 dB (33.49 if the floor goes on under the other bins)
THD          -29.98 dB, 3.168%
SINAD        28.40 dB
SFDR         30.45 dB

Warning      The noise may be largely the tone's own leakage through this --window.

Harmonic      Hz      dB     dBc
2         400.00  -36.91  -39.92
3         424.00  -27.44  -30.45  folded

Other tone     Hz      dB     dBc
1           80.00  -30.97  -33.98

Counted as  Bins      dB  % of power
offset         2  -59.49      0.0001
tone           5    3.01     99.8556
harmonics     10  -26.97      0.1002
noise        112  -30.54      0.0441
total        129    3.02    100.0000

Band, Hz    Bins      dB  % of power  Noise dB
0 to 64       16  -49.35      0.0006    -49.79
64 to 128     16  -30.90      0.0405    -30.90
128 to 256    32    3.01     99.8566    -46.94
256 to 512    65  -26.89      0.1023    -43.89

dB/Hz, the highest bin in each column (T main tone, 2-9 and h harmonics, * other)
   -5 |                         #
  -10 |                         ##
  -15 |                         ##
  -20 |                         ##
  -25 |                         ##
  -30 |                         ##
  -35 |                         ##                          #
  -40 |          #              ##                          ##
  -45 |          ##             ##                       #  ##
  -50 |          ##             ##                       ## ##
  -55 |          ##             ##                       ## ##
  -60 |          ##             ##                       ## ##
  -65 | ################################################################
  -70 |#################################################################
                 *              T                        2  3
       +---------------+---------------+---------------+---------------+
       0              128             256             384             512 Hz
