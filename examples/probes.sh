#!/bin/sh
# Prints the table of table.sh as two probes would record it. The signal is CH1 less CH2, and both
# pick up a stronger tone at 1,100 Hz. The clicks take CH1 to its rail, at 3.
set -e
sh "$(dirname "$0")/table.sh" "$@" | awk -F, '
  NR == 2 { print "Time (s),CH1,CH2" }
  NR > 2 {
    pickup = sprintf("%.6f", 2 * sin(2 * 3.141592653589793 * 1100 * $1))
    printf "%s,%.6f,%s\n", $1, ($2 == 1 ? 3 : $2 + pickup), pickup
  }'
