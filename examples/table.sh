#!/bin/sh
# Prints the recording of recording.sh as a logger would write it: with a title, a header and times,
# and with no rows where samples are missing.
set -e
sh "$(dirname "$0")/recording.sh" "$@" | awk '
  BEGIN { print "Logger DL-4, run 3"; print "Time (s),Volts" }
  $1 != "nan" { printf "%.9f,%s\n", (NR - 1) / 48000, $1 }'
