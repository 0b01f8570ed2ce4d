// Subtracts one column's samples from another's.
import ./clipping { Limits }
import ./decimals

// A field's sample, and the word that it was read from.
pub data Reading { word: [u8], value: F64 }

// Numbers are subtracted as they're written. In floats, what's common to both would leave its
// rounding behind, and equal differences wouldn't make a flat top.
pub fn subtract(plus: Reading, minus: Reading) -> F64 {
  if plus.value.is_nan() or minus.value.is_nan() { return F64.nan() }

  // A word that isn't a number is inf by now. That's clipped, whatever the other one is.
  left = decimals.read(plus.word) else return F64.infinity()
  right = decimals.read(minus.word) else return F64.infinity()
  difference = left.minus(right)
  if difference == 0.0 { 0.0 } else { difference }  // A report would print -0 with its sign.
}

// The two columns as they were recorded, with a sample in each for every difference.
pub data Probes { plus: List<F64> = [], minus: List<F64> = [] }

pub fn Probes.add(edit self, plus: F64, minus: F64) {
  @plus.push(plus)
  @minus.push(minus)
}

// Where each of those columns clips.
pub data Rails { plus: Limits = Limits {}, minus: Limits = Limits {} }

fn find_rails(column: [F64], clip: clipping.Rule) -> Limits {
  limits = clip.limits_for(column)

  // A column that never varies is a steady reference, and has no top to be cut off.
  if clip is :guess and limits.low == limits.high { Limits {} } else { limits }
}

// A probe that's at its rail leaves a difference that looks sound, but isn't. So that difference
// becomes inf, which is clipped by any limits.
pub fn mark_clipped(edit samples: [F64], probes: Probes, clip: clipping.Rule) -> Rails {
  require probes.plus.size == samples.size and probes.minus.size == samples.size

  rails = Rails { plus: find_rails(probes.plus, clip), minus: find_rails(probes.minus, clip) }
  for at in 0..samples.size {
    is_clipped = rails.plus.clips(probes.plus[at]) or rails.minus.clips(probes.minus[at])
    if is_clipped and not samples[at].is_nan() { samples[at] = F64.infinity() }
  }

  rails
}
