// Checks the two columns of --minus, since a fault in one probe needn't show in their difference.
import ./clipping { Limits }
import ./differences { Pair }
import ./segments
import ./suspicions { Suspicions }
import ./timing { Spacing }

// All that's known of one probe: where it clips, and what else may be wrong with it.
pub data Probe { limits: Limits, suspicions: Suspicions }

spec fn is_steady(column: [F64]) -> Bool {
  every a in column {
    every b in column {
      if a.is_finite() and b.is_finite() { a == b }
    }
  }
}

fn never_varies(column: [F64]) -> Bool {
  claim result == is_steady(column)

  first = column.first_where(sample => sample.is_finite()) else return true
  column.all(sample => sample == first or not sample.is_finite())
}

// A probe that's at its rail leaves a difference that looks sound, but isn't. So that difference
// becomes inf, which is clipped by any limits.
fn mark_clipped(edit samples: [F64], column: [F64], limits: Limits) {
  require column.size == samples.size

  for at, reading in column {
    if limits.clips(reading) and not samples[at].is_nan() { samples[at] = F64.infinity() }
  }
}

fn examine_one(
  edit samples: [F64],
  take column: List<F64>,
  spacing: Spacing,
  clip: clipping.Rule,
) -> Probe {
  // A column has the limits that it would have alone, unless they're guessed and it never varies.
  claim if succeeds {
    is_unlimited = clip is :guess and is_steady(old column)
    identical(result.limits, if is_unlimited { Limits {} } else { clip.limits_for(old column) })
  }

  // A column that varies is under just the suspicions that it would be alone.
  claim if succeeds {
    if is_steady(old column) {
      result.suspicions == Suspicions {}
    } else {
      own = spacing.record_of(old column)
      identical(result.suspicions, suspicions.find(own, clip, clip.limits_for(own.samples)))
    }
  }

  // A column that never varies is a steady reference. It has no top to be cut off, and no faults.
  is_reference = never_varies(column)
  limits = if is_reference and clip is :guess { Limits {} } else { clip.limits_for(column) }
  mark_clipped(edit samples, column, limits)
  if is_reference { return Probe { limits, suspicions: Suspicions {} } }

  // A dropout can part a flat top, so the probe by itself may have other limits than its rows do.
  alone = spacing.record_of(column)
  Probe { limits, suspicions: suspicions.find(alone, clip, clip.limits_for(alone.samples)) }
}

// `samples` are the differences of `columns`, a row at a time. Those of clipped rows are marked.
pub fn examine(
  edit samples: [F64],
  take columns: Pair<List<F64>>,
  spacing: Spacing,
  clip: clipping.Rule,
) -> Pair<Probe> {
  require columns.plus.size == samples.size and columns.minus.size == samples.size

  spec rows = old columns

  // Each probe is the one in its own column.
  claim if succeeds {
    (any examine_one(_, column, rows_spacing, rule) returned probe {
      identical((column, rows_spacing, rule, probe), (rows.plus, spacing, clip, result.plus))
    })
      and any examine_one(_, column, rows_spacing, rule) returned probe {
        identical((column, rows_spacing, rule, probe), (rows.minus, spacing, clip, result.minus))
      }
  }

  // A clipped probe's row is never fit to be averaged, whatever limits the differences get. No
  // option or guess gives a limit of NaN.
  claim if succeeds {
    every at in 0..samples.size {
      if result.plus.limits.clips(rows.plus[at]) or result.minus.limits.clips(rows.minus[at]) {
        every limits: Limits {
          limits.high.is_nan() or not segments.is_sound(samples[at], limits)
        }
      }
    }
  }

  // Every other row is left alone, and so is one that's missing.
  claim if succeeds {
    every at in 0..samples.size {
      is_clipped =
        result.plus.limits.clips(rows.plus[at]) or result.minus.limits.clips(rows.minus[at])
      if not is_clipped or (old samples)[at].is_nan() { identical(samples[at], (old samples)[at]) }
    }
  }

  Pair { plus, minus } = take columns
  Pair {
    plus: examine_one(edit samples, plus, spacing, clip),
    minus: examine_one(edit samples, minus, spacing, clip),
  }
}
