# Notes

## Rules that must always hold
1. No segment that is averaged spans a gap or includes a clipped sample. A gap may be a missing sample,
   a spreadsheet's error in a column that's read, or a dropout that `--time` shows. With `--minus`, that
   goes for the samples of both columns.
2. The number of segments that the report states is the number that was averaged, and no segment
   that fits is left out.
3. Each frequency bin counts toward exactly one of offset, tone, harmonic or noise.
4. A record that is shorter than one segment, or has no clean stretch that long, is refused.
5. A harmonic above half the sampling rate is looked for where it folds back to.
6. The powers are true: a sine of amplitude A reads A²/2, whatever the window or segment length, and
   the noise under a tone is left out of its level. There are four exceptions:
   - The settings can't show the tone: it overlaps the offset's bins or its own mirror image at half
     the rate, or it fills the segment. That gets a warning, never a refusal.
   - Tones are so close that the window runs them together. That may get no warning, and README.md
     gives the limit.
   - The tone is so weak that the estimate of that noise matters. README.md says how far off it can be.
   - The tone could be rounding. README.md gives the limit, which is under 1e-13 of a large offset. A
     constant has no tone.
7. No sample is passed over or misread. A line that can't be read is never skipped or taken for a number,
   and no row of samples is ever left out or read from the wrong column.
8. A warning never changes a figure, the segments averaged or the exit status.
9. A run of 16 zeros that doesn't count as clipped is never in a reported record without a warning. With
   `--minus`, each column that varies also keeps every warning of clipping or zeros that it would get
   alone, while one that never varies gets none.
10. A report has the warning about THD exactly when a harmonic's row says that it's hidden or overlaps
    something.
11. A table gets exactly the report that its samples would get as a bare column, at the same rate, with
    `nan` for each missing one. With `--minus`, that's the report with `--clip none`, in which a row that
    has a clipped field stands as `inf`, but it names the columns' limits and has their warnings.
12. A difference is always of two fields of the same row, in the order given, and a signal that's the
    same in both columns adds nothing to the spectrum.
13. A long dropout costs no more time or memory than a short one.

## Other rules
- Segments start afresh right after each missing or clipped sample. The overlap is rounded down to
  whole samples.
- The offset isn't subtracted, and no tone is looked for in its bins. The warning of drift weighs what
  varies there against the lowest 48 noise bins, and against all the power in the main tone's bins
  rather than its level. The warning of leakage goes by that power too.
- A tone is a peak that's the highest within 2, 4 or 7 bins, by the window, and stands above the median
  of the 48 bins on each side of it: by 20 dB in one segment, falling to 3 dB in a hundred. Near an end
  of the spectrum the two sides are pooled. A peak within two bins of a harmonic's place is that
  harmonic.
- With no tone there are no harmonics or ratios, and the run still succeeds.
- A tone has the 2, 4 or 7 bins on each side of its top, by the window. But close peaks share: a bin
  that's nearer to another peak's top is that peak's, whether it's a harmonic or another tone, and one
  midway goes to the lower frequency.
- A bin that several things reach goes to the offset, then the main tone if it's still the tone's
  after that sharing, then the nearest harmonic, and in a tie the lower order. A harmonic with no peak
  takes nothing from the tone. The harmonic's row says if it was hidden, or if it overlaps the offset,
  a tone, another harmonic or its own mirror image at half the rate.
- Only the ten strongest other tones are listed. The rest are counted.
- A band has the bins from its low edge to just below its high edge, and the last bin if it ends at
  half the rate.
- `--harmonics` can't be above `--segment`, and `--rate` is from 1e-30 to 1e30.
- The largest sample that's averaged has to be 0, or from 1e-100 to 1e100 in size, so that it can be
  squared. Otherwise the record is refused.
- A quote only opens a field at its start. Anywhere else it's plain text, as in `5" disk`. A field with
  more text after its closing quote is kept as it's written, quotes and all.
- A line of only spaces and tabs is blank, even in a table with tabs. Without `--time`, a blank line is
  a gap even at the end of the file.
- A name may be in the header twice, unless an option gives it. An empty `--column` is a name.
- Steps are judged once every row has been read, so a row that can't be read is reported first. A step
  of 0 or less counts toward the median, and is refused in its turn among those that are too short.
- A given rate may be off by 1% of the measured one. The measured one has to be in range even then.
- In a table with tabs, a line that has a tab before its `#` may be a row whose first field is empty. It
  is if that `#` begins a field that's a spreadsheet's error, or if the line comes after the first row
  and has the right number of fields.
- In a tie, the measured rate goes to the even digit, so steps of 1,024 µs give 976.562 Hz. A dropout's
  samples go up, so a step of 2.5 samples has 2 missing.
- With `--minus`, a row with one field missing and the other clipped is missing. `inf` less `inf` is
  clipped.
- With `--minus`, a column's flat top is any three rows in a row, even across a dropout from `--time`.
  Its warnings are still those that it would get alone, where a dropout parts them.
- A column never varies if all of its finite samples are equal, whatever is missing or `inf`.
