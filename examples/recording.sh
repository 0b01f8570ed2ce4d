#!/bin/sh
# Prints a recording to try psa on: by default, two seconds at 48,000 Hz. It has a 5,300 Hz tone with
# three harmonics, a whine at 13,000 Hz, an offset and noise. Each second has a dropout and a click
# that clips at 1.
set -e
awk -v seconds="${1:-2}" 'BEGIN {
  seed = 1
  for (n = 0; n < seconds * 48000; n++) {
    seed = seed * 16807 % 2147483647
    turn = 2 * 3.141592653589793 * (n % 48000) / 48000
    x = 0.01 + 0.5 * sin(5300 * turn) + 0.0002 * sin(13000 * turn)
    x += 0.005 * sin(2 * 5300 * turn) + 0.0015 * sin(3 * 5300 * turn) + 0.0005 * sin(5 * 5300 * turn)
    x += 0.001 * (seed / 2147483647 - 0.5)
    if (n % 48000 >= 20000 && n % 48000 < 20100) print "nan"
    else if (n % 48000 >= 40000 && n % 48000 < 40005) print 1
    else printf "%.6f\n", x
  }
}'
