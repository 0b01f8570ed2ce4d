# Reviews

## 2027-01-07, at 97f2623

One bug, and a narrow one. The rest are gaps that the project already names, for the owner to decide.

**Tried,** on the built program:
- 4,000 generated tables with `--time` and `--minus`, against their bare columns as worked out in exact
  fractions. They had jitter, ties, dropouts, missing fields, every separator and huge common signals.
  All matched.
- 12,000 generated tones with harmonics, offsets and noise, in every window. Of the 1,358 that got no
  warning, 1,356 had the right frequency and level, and the right THD wherever it stood clear of the
  noise. The other two are gap 7's missed tones.
- Odd spellings of numbers, byte-order marks, line endings, UTF-16, a file cut short or given twice,
  the report piped back in, one column given two ways, and the edges of options and times. No panic.
- Segments of a million samples, 7,000 harmonics, 26,000 dropouts and 20,000 columns. None took over
  about 4 seconds.

### Bug: a clear tone on a very large offset isn't found, and there's no warning

A frequency counter reads 10 MHz, with a wobble of 20 µHz:

    awk 'BEGIN { for (i = 0; i < 20000; i++) printf "%.8f\n", 1e7 + 2e-5 * sin(i * 0.7) }' | tmp/main -r 1000

- **Right answer:** a main tone at 111.408 Hz and -96.99 dB, as it gives with `1e6` or `0` for `1e7`.
  NOTES.md's rule 6 says that a sine reads A²/2, and neither exception applies. Its rule for what a
  tone is says nothing of the offset's size. If the tone can't be trusted, that needs a warning.
- **It printed** `Main tone    none found`, no ratios and no warning, and exited with 0. The same report
  has the tone's -96.99 dB in the band from 62.5 to 125 Hz, as noise, 75 dB above the next band.
- It happens once the amplitude is under about 2e-12 of the offset: `3e-5` is found. So a 300 Hz wobble
  on a laser's 1.934e14 Hz is missed too. Beside a stronger tone, such a tone is left off the list of
  other tones. A test in src/peaks.tests expects this, but neither README.md nor NOTES.md tells of it.

### Named gaps that could hurt a user

Worst first. Unless it says otherwise, each record has 48,000 samples at 48,000 Hz and a tone at
997 Hz, and the run exits with 0 and no warning.

1. **A spreadsheet's `#N/A` is a comment, so segments span the gap.** With ten samples written as `#N/A`,
   the report has `Gaps none` and an SNR of 31 dB. With `nan` it's 91 dB. That goes for a bare column,
   and for a table's first column without `--time`. In a later column `#N/A` is refused. The owner has
   settled which lines are comments, but the question that was put didn't mention this case.
2. **With `--minus`, a fault in one probe gets no warning,** though that column alone would get one.
   - A 16-bit probe hits its rails 688 times, never thrice in a row. The report has `Clipped 0 samples`
     and an SNR of 49 dB, for a true 80 dB.
   - A dropout fills 1,000 rows of one probe with zeros. The SNR is 11 dB, for a true 84 dB.
   - A probe that's stuck at its rail throughout passes for a steady reference, and the interference
     is reported as the main tone.
3. **With `--minus`, a good record can be refused, even with the recorder's true limits.**
   - Two 12-bit probes at 2048 ± 900, with `--clip 0:4095`, have half their rows called clipped.
   - A reference that flickers from 2047 to 2049 is refused by the guess. README.md says to give
     `--clip` then, but `--clip 0:4095` is refused as above. `--clip none` works.
   - Adding the same square wave, or 50 Hz hum in whole numbers, to both columns turns a report into a
     refusal if the reference has no noise of its own. Rule 16 leads one to expect no change.
4. **Dropouts and clipping that aren't seen are averaged.** For a true SNR of 91 dB:
   - Fifteen zeros give 38 dB.
   - A value that's held for 1,000 samples gives 28 dB, with only a warning of drift.
   - One lost row, between times that are off by just over a quarter of a step, gives 51 dB.
   - Clipping with a little noise added since gives 49 dB, and a THD of 1.8%.
   - One overload written as `9.9E+37`, as many instruments do, gives `Main tone none found`.
5. **Times can give the wrong rate.** Whole milliseconds at 990 Hz read as 1,000 Hz, with 91 false gaps
   in 9,000 rows. A table at 1,000 Hz that has lost every other row reads as 500 Hz, with no gaps.
6. **A wandering tone reads low.** One of amplitude 0.5 that drifts by 5 Hz over a segment of 2^20
   samples reads as 0.39, with an SNR of 2 dB for 54.
7. **Close tones are run together.** Equal tones at 1,000 and 1,060 Hz read as one at 1,029 Hz. A tone
   at 2,025 Hz, 20 dB below one at 1,000 Hz, reads as a THD of 10%. With `--segment 64`, a tone with
   strong harmonics may not be found at all.
