#!/bin/sh
# Runs the built program, $PROGRAM, on the example recording and on one of ten million samples,
# and then on tables of a million rows.
set -eu

recording="$(dirname "$0")/../examples/recording.sh"

expect_line() {
  tr -s ' ' < out | grep -q -- "^$1" || { echo "expected '$1' in:"; cat out; exit 1; }
}

expect_tones() {
  expect_line 'Main tone 5300.0* Hz, -9.03 dB'
  expect_line 'Noise floor -114\.[5-7][0-9] dB/Hz'
  expect_line 'THD .* dB, 1.049%'
  expect_line '5 21500.0* -69.0[0-9] .* folded$'
}

# The clean stretches have 20,000, 19,900, 27,995, 19,900 and 7,995 samples.
sh "$recording" > short
"$PROGRAM" --rate 48000 short > out
expect_line 'Gaps 2, with 200 samples missing'
expect_line 'Clipped 10 samples'
expect_line 'Segments 38 averaged'
expect_tones

"$PROGRAM" --rate 48000 --segment 4800 --overlap 75 --clip 1 short > out
expect_line 'Segments 62 averaged'
expect_tones

# Each further second adds stretches of 27,995 and 19,900 samples, which hold 20 segments.
sh "$recording" 21 > long
for _ in 1 2 3 4 5 6 7 8 9 10; do cat long; done | "$PROGRAM" --rate 48000 > out
expect_line 'Record 10,080,000 samples'
expect_line 'Segments 4,198 averaged'
expect_tones

# A spreadsheet's gaps are the same gaps.
sed 's|^nan$|#N/A|' short | "$PROGRAM" --rate 48000 > out
"$PROGRAM" --rate 48000 short | cmp - out

# In noise that falls with frequency, the weaker tone's bins hold more power than the stronger one's.
awk 'BEGIN {
  seed = 1
  for (n = 0; n < 480000; n++) {
    seed = seed * 16807 % 2147483647
    noise = 0.7 * noise + seed / 2147483647 - 0.5
    print 0.06 * sin(n * 0.13) + 0.1 * sin(n * 2.2) + noise
  }
}' | "$PROGRAM" --rate 48000 > out
expect_line 'Main tone 1680[67]\.[0-9] Hz, -23\.0[0-9] dB'

sh "$(dirname "$0")/../examples/table.sh" 21 > table
"$PROGRAM" --skip 1 --time 'Time (s)' --column Volts table > out
"$PROGRAM" --rate 48000 long | cmp - out

# What both probes pick up swamps either one, and leaves no trace in their difference.
sh "$(dirname "$0")/../examples/probes.sh" 21 > probes
sed 's/at or above 1 (/at or above 3 in --column (/' out > expected
"$PROGRAM" --time 'Time (s)' --column CH1 --minus CH2 probes | cmp - expected
"$PROGRAM" --time 'Time (s)' --column CH1 probes > out
expect_line 'Main tone 1100.0* Hz'

# Zeros in one probe are numbered as in the bare column, which counts the 2,000 rows lost before them.
awk -F, -v OFS=, 'NR > 960001 && NR <= 961001 { $3 = 0 } 1' probes > faulty
"$PROGRAM" --time 'Time (s)' --column CH1 --minus CH2 faulty > out
expect_line 'Warning 1,000 samples in --minus are in runs of zeros, the first at sample 962,001\.'

# A pause of six centuries makes it as long as a record can be.
echo 20833333333.3333125,0 >> table
"$PROGRAM" --skip 1 --time 'Time (s)' --column Volts table > out
expect_line 'Record 1,000,000,000,000,000 samples at 48000 Hz'
expect_line 'Gaps 22, with 999,999,998,994,099 samples missing'
expect_tones

code=0
head -n 4095 short | "$PROGRAM" --rate 48000 > out 2>&1 || code=$?
[ "$code" = 1 ] || { echo "a short record exited with $code"; exit 1; }
expect_line 'psa: the record is shorter than one segment'

if [ -w /dev/full ]; then
  code=0
  "$PROGRAM" --rate 48000 short > /dev/full 2> out || code=$?
  [ "$code" = 3 ] || { echo "a full disk exited with $code"; exit 1; }
  expect_line 'psa: the output is incomplete'
fi
