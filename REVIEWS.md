# Reviews

## 2027-01-07, at 97f2623

One bug, and a narrow one. The rest are gaps that the project already names, for the owner to decide.

**Tried,** on the built program:
- 4,000 generated tables with `--time` and `--minus`, against their bare columns as worked out in exact
  fractions. They had jitter, ties, dropouts, missing fields, every separator and huge common signals.
  All matched.
- 12,000 generated tones with harmonics, offsets and noise, in every window. Of the 1,358 that got no
  warning, 1,356 had the right frequency and level, and the right THD wherever it stood clear of the
  noise. The other two are gap 7's missed tones.
- Odd spellings of numbers, byte-order marks, line endings, UTF-16, a file cut short or given twice,
  the report piped back in, one column given two ways, and the edges of options and times. No panic.
- Segments of a million samples, 7,000 harmonics, 26,000 dropouts and 20,000 columns. None took over
  about 4 seconds.

### Bug: a clear tone on a very large offset isn't found, and there's no warning

A frequency counter reads 10 MHz, with a wobble of 20 µHz:

    awk 'BEGIN { for (i = 0; i < 20000; i++) printf "%.8f\n", 1e7 + 2e-5 * sin(i * 0.7) }' | tmp/main -r 1000

- **Right answer:** a main tone at 111.408 Hz and -96.99 dB, as it gives with `1e6` or `0` for `1e7`.
  NOTES.md's rule 6 says that a sine reads A²/2, and neither exception applies. Its rule for what a
  tone is says nothing of the offset's size. If the tone can't be trusted, that needs a warning.
- **It printed** `Main tone    none found`, no ratios and no warning, and exited with 0. The same report
  has the tone's -96.99 dB in the band from 62.5 to 125 Hz, as noise, 75 dB above the next band.
- It happens once the amplitude is under about 2e-12 of the offset: `3e-5` is found. So a 300 Hz wobble
  on a laser's 1.934e14 Hz is missed too. Beside a stronger tone, such a tone is left off the list of
  other tones. A test in src/peaks.tests expects this, but neither README.md nor NOTES.md tells of it.

### Named gaps that could hurt a user

Worst first. Unless it says otherwise, each record has 48,000 samples at 48,000 Hz and a tone at
997 Hz, and the run exits with 0 and no warning.

1. **A spreadsheet's `#N/A` is a comment, so segments span the gap.** With ten samples written as `#N/A`,
   the report has `Gaps none` and an SNR of 31 dB. With `nan` it's 91 dB. That goes for a bare column,
   and for a table's first column without `--time`. In a later column `#N/A` is refused. The owner has
   settled which lines are comments, but the question that was put didn't mention this case.
2. **With `--minus`, a fault in one probe gets no warning,** though that column alone would get one.
   - A 16-bit probe hits its rails 688 times, never thrice in a row. The report has `Clipped 0 samples`
     and an SNR of 49 dB, for a true 80 dB.
   - A dropout fills 1,000 rows of one probe with zeros. The SNR is 11 dB, for a true 84 dB.
   - A probe that's stuck at its rail throughout passes for a steady reference, and the interference
     is reported as the main tone.
3. **With `--minus`, a good record can be refused, even with the recorder's true limits.**
   - Two 12-bit probes at 2048 ± 900, with `--clip 0:4095`, have half their rows called clipped.
   - A reference that flickers from 2047 to 2049 is refused by the guess. README.md says to give
     `--clip` then, but `--clip 0:4095` is refused as above. `--clip none` works.
   - Adding the same square wave, or 50 Hz hum in whole numbers, to both columns turns a report into a
     refusal if the reference has no noise of its own. Rule 16 leads one to expect no change.
4. **Dropouts and clipping that aren't seen are averaged.** For a true SNR of 91 dB:
   - Fifteen zeros give 38 dB.
   - A value that's held for 1,000 samples gives 28 dB, with only a warning of drift.
   - One lost row, between times that are off by just over a quarter of a step, gives 51 dB.
   - Clipping with a little noise added since gives 49 dB, and a THD of 1.8%.
   - One overload written as `9.9E+37`, as many instruments do, gives `Main tone none found`.
5. **Times can give the wrong rate.** Whole milliseconds at 990 Hz read as 1,000 Hz, with 91 false gaps
   in 9,000 rows. A table at 1,000 Hz that has lost every other row reads as 500 Hz, with no gaps.
6. **A wandering tone reads low.** One of amplitude 0.5 that drifts by 5 Hz over a segment of 2^20
   samples reads as 0.39, with an SNR of 2 dB for 54.
7. **Close tones are run together.** Equal tones at 1,000 and 1,060 Hz read as one at 1,029 Hz. A tone
   at 2,025 Hz, 20 dB below one at 1,000 Hz, reads as a THD of 10%. With `--segment 64`, a tone with
   strong harmonics may not be found at all.

## 2027-01-07, a second look, at f1f33cc

One more bug, and five more gaps for the owner to decide. The bug above is still there.

**Tried,** on the built program, where the first review didn't look:
- 3,000 generated records with gaps and clipping, against a separate model of the segments, the counts,
  the total, the bands and the plot's top. The shares and the ratios were checked against each other.
  All matched.
- 10,000 records of spikes and patterns, from 5e-324 to 1e100, at the lowest and highest rates. No panic.
- Weak tones, colored noise, bursts, clicks, square and sawtooth waves, and harmonics up to the 400th.
- Links, pipes, a full disk, a line of 300 MB, and odd bytes in names. A file that's replaced or added
  to during the run is read as it was, and one that's cut or rewritten exits with 2.
- Times from a millisecond clock, a change of rate, patterned steps, 2,400 bands and 100,000 harmonics.

### Bug: a weak tone reads too high, and can displace the main tone, with no warning

Ten seconds of noise that falls with frequency, with a tone of amplitude 0.06 at 993 Hz and one of 0.1
at 16,807 Hz:

    awk 'BEGIN { s = 1; for (i = 0; i < 480000; i++) { s = s * 16807 % 2147483647
      y = 0.7 * y + s / 2147483647 - 0.5; print 0.06 * sin(i * 0.13) + 0.1 * sin(i * 2.2) + y } }' |
      tmp/main -r 48000

- **Right answer:** a main tone at 16,807 Hz and about -23.0 dB, and another at 993 Hz and about
  -27.4 dB. NOTES.md's rule 6 says that a sine reads A²/2 whatever the window or segment length, and
  neither exception applies. It also says that the main tone is the one with the most power. If the
  level can't be trusted, that needs a warning.
- **It printed** `Main tone    989.5 Hz, -21.24 dB, amplitude 0.12262`, which is twice the true
  amplitude, and listed the stronger tone as an other tone at -1.60 dBc. So the harmonics and every ratio
  are of the wrong tone. There's no warning, and it exits with 0. With `-w hann` or `-n 65536`, it picks
  the right tone.
- It happens to any tone that's only a little above the floor, and more averaging doesn't help:
  - A lone tone of 0.02, in white noise of ±0.5, reads as 0.039. It's 0.027 with `-w hann`, and 0.020
    with `-n 262144`.
  - A spur of 2e-5 beside a tone of 0.5, in white noise of ±0.0005, reads -81.8 dBc for a true -88.0.
- NOTES.md says that a harmonic's bins count even if they hold only noise. Nothing says so of a tone's
  level, and README.md allows for the noise under the tone only in the SNR.

### More gaps that could hurt a user

Worst first. Each follows from the rules as they're written, so none is counted as a bug.

8. **The defaults nearly miss what's brief.** With `blackman-harris7` and an overlap of 50%, a sample
   midway between two segments' centers counts about 21 dB less than one at a center, though the
   report calls it covered. Take a tone of 0.5 with a click of 0.1 every 2,048 samples, as from a bad
   audio buffer. The true SNR is 44 dB. It reads 40 dB if the first click is at sample 1, and 61 dB if
   it's at 1,025, with no warning. `--overlap 90` gives 44 dB for both. README.md doesn't tell of this.
9. **Whole milliseconds don't always do for 400 Hz,** as README.md says they do. Its steps of 2 and 3 ms
   are right on both limits, so a float's last digit, as in `0.009000000000000001`, tips them over:

       python3 -c 'import math
       for i in range(20000): print(round(i * 1000 / 430) * 0.001, math.sin(i / 2))' |
         tmp/main --time 1 --column 2

   No row is lost, but this reads as 432.334 Hz with 365 gaps, and averages 2 segments for 8. With `400`
   for `430`, it's refused for a short step. Both are right when the times are written to three places.
10. **A burst of noise reads as dozens of tones.** In 480,000 samples of white noise, 4,000 in a row are
    40 dB louder. The report has a main tone at 11,218 Hz and 61 others, where there are none. Its only
    warning is about THD. Beside a real tone, such a burst adds about 50 false ones.
11. **A change of rate isn't noticed.** A table has 48,000 rows at 44,100 Hz and then as many at 48,000 Hz,
    with exact times and one tone at 997 Hz. It reads as 45,967 Hz, with tones at 1,039 and 955 Hz, and
    no warning.
12. **A high overlap is slow at a length that isn't a power of two.** On 9.6 million samples,
    `-n 48000 --overlap 99` took 172 seconds. It took 23 with `-n 65536`, and 3 with the default overlap.
