// Subtracts one column's samples from another's.
import ./clipping { Limits }
import ./decimals
import ./record { Record }
import ./segments
import ./suspicions { Suspicions }

// A field's sample, and the word that it was read from.
pub data Reading { word: [u8], value: F64 }

// Numbers are subtracted as they're written. In floats, what's common to both would leave its
// rounding behind.
pub fn subtract(plus: Reading, minus: Reading) -> F64 {
  claim if plus.value.is_nan() or minus.value.is_nan() {
    result.is_nan()
  } else if decimals.read(plus.word) is some(left) and decimals.read(minus.word) is some(right) {
    result == left.minus(right) or identical(result, left.minus(right))
  } else {
    result == F64.infinity()
  }

  if plus.value.is_nan() or minus.value.is_nan() { return F64.nan() }

  // A word that isn't a number is inf by now. That's clipped, whatever the other one is.
  left = decimals.read(plus.word) else return F64.infinity()
  right = decimals.read(minus.word) else return F64.infinity()
  difference = left.minus(right)
  if difference == 0.0 { 0.0 } else { difference }  // A report would print -0 with its sign.
}

// The two columns as they were recorded, with a sample in each for every difference.
pub data Probes { plus: List<F64> = [], minus: List<F64> = [] }

pub fn Probes.add(edit self, plus: F64, minus: F64) {
  @plus.push(plus)
  @minus.push(minus)
}

// Where each of those columns clips.
pub data Rails { plus: Limits = Limits {}, minus: Limits = Limits {} }

spec fn is_steady(column: [F64]) -> Bool {
  every a in column {
    every b in column {
      if a.is_finite() and b.is_finite() { a == b }
    }
  }
}

fn find_rails(column: [F64], clip: clipping.Rule) -> Limits {
  // A column has the limits that it would have alone, unless they're guessed and it never varies.
  claim identical(result, clip.limits_for(column))
    or (clip is :guess and result == Limits {} and is_steady(column))

  limits = clip.limits_for(column)

  // A column that never varies is a steady reference, and has no top to be cut off.
  if clip is :guess and limits.low == limits.high { Limits {} } else { limits }
}

// A probe that's at its rail leaves a difference that looks sound, but isn't. So that difference
// becomes inf, which is clipped by any limits.
pub fn mark_clipped(edit samples: [F64], probes: Probes, clip: clipping.Rule) -> Rails {
  require probes.plus.size == samples.size and probes.minus.size == samples.size

  claim identical(result.plus, find_rails(probes.plus, clip))
  claim identical(result.minus, find_rails(probes.minus, clip))

  // A clipped probe's row is never fit to be averaged, whatever limits the differences get. No
  // option or guess gives a limit of NaN.
  claim every at in 0..samples.size {
    if result.plus.clips(probes.plus[at]) or result.minus.clips(probes.minus[at]) {
      every limits: Limits {
        limits.high.is_nan() or not segments.is_sound(samples[at], limits)
      }
    }
  }

  // Every other row is left alone, and so is one that's missing.
  claim every at in 0..samples.size {
    is_clipped = result.plus.clips(probes.plus[at]) or result.minus.clips(probes.minus[at])
    if not is_clipped or (old samples)[at].is_nan() { identical(samples[at], (old samples)[at]) }
  }

  rails = Rails { plus: find_rails(probes.plus, clip), minus: find_rails(probes.minus, clip) }
  for at in 0..samples.size {
    is_clipped = rails.plus.clips(probes.plus[at]) or rails.minus.clips(probes.minus[at])
    if is_clipped and not samples[at].is_nan() { samples[at] = F64.infinity() }
  }

  rails
}

pub data ProbeSuspicions { plus: Suspicions = Suspicions {}, minus: Suspicions = Suspicions {} }

// A fault in one probe needn't show in the differences. `column` is the record that the probe would
// be by itself, with any dropouts.
pub fn suspect_probe(column: Record, clip: clipping.Rule) -> Suspicions {
  // A column that varies is under just the suspicions that it would be alone.
  claim if is_steady(column.samples) {
    result == Suspicions {}
  } else {
    identical(result, suspicions.find(column, clip, clip.limits_for(column.samples)))
  }

  level = column.samples.first_where(sample => sample.is_finite()) else return Suspicions {}
  if column.samples.all(sample => sample == level or not sample.is_finite()) {
    return Suspicions {}
  }

  suspicions.find(column, clip, clip.limits_for(column.samples))
}
