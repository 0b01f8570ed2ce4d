# Notes

## Open questions about the spec
- **What marks a dropout?** The input has no times, so a gap has to be written in the column: a blank
  line, `nan` or `NA`. A recorder that leaves lines out, or fills a dropout with zeros, isn't noticed.
- **What is a clipped sample?** One at or beyond the limits that `--clip` gives. Without that option,
  the record's highest or lowest value is taken as a limit if three samples in a row have it. That
  guess errs toward leaving data out, but it can't see clipping that never lasts three samples.
- **Do other tones count as "tone" or as "noise"?** Only the main tone counts as tone. The others are
  listed, but their bins count as noise, as in the usual definition of SNR.

## Rules that must always hold
1. No segment that is averaged spans a gap or includes a clipped sample.
2. The number of segments that the report states is the number that was averaged, and no segment
   that fits is left out.
3. Each frequency bin counts toward exactly one of offset, tone, harmonic or noise.
4. A record that is shorter than one segment, or has no clean stretch that long, is refused.
5. A harmonic above half the sampling rate is looked for where it folds back to.
6. The powers are true: a sine of amplitude A reads A²/2, whatever the window or segment length.
7. A line that can't be read is never skipped or taken for a number.
