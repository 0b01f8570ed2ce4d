// Decides which samples are clipped.
import ./span

// The levels at which the recorder clips. An infinity stands for no limit on that side.
pub data Limits { low: F64 = -F64.infinity(), high: F64 = F64.infinity() }

pub fn Limits.clips(self, sample: F64) -> Bool { sample <= @low or sample >= @high }

// What the user said about the limits.
pub type Rule = guess | given(Limits)

pub Rule is Shown {
  fn text(self) -> Text {
    match self {
      :guess => "auto"
      :given(limits) => if limits == Limits {} { "none" } else { "{limits.low}:{limits.high}" }
    }
  }
}

pub Rule is FromText {
  misfit = "must be auto, none, a level above 0, or LOW:HIGH"

  fn read(text: Str) -> Rule? {
    if text == "auto" { return :guess }
    if text == "none" { return :given(Limits {}) }
    if text.to_float() is some(level) and level > 0.0 {
      return :given(Limits { low: -level, high: level })
    }

    range = try span.parse(text)
    :given(Limits { low: range.low, high: range.high })
  }
}

// Two equal samples can lie on either side of a smooth peak, so it takes three to call it flat.
const flat_top_samples = 3

spec fn is_flat_from(samples: [F64], start: Int, level: F64) -> Bool {
  samples[start] == level and samples[start + 1] == level and samples[start + 2] == level
}

fn is_flat_at(samples: [F64], level: F64) -> Bool {
  claim result == any start in 0..samples.size - 2 { is_flat_from(samples, start, level) }

  var in_a_row = 0
  for at, sample in samples {
    invariant every i in at - in_a_row..at { samples[i] == level }
    invariant in_a_row == at or samples[at - in_a_row - 1] != level

    in_a_row = if sample == level { in_a_row + 1 } else { 0 }
    if in_a_row == flat_top_samples { return true }
  }

  false
}

// Three samples in a row have this level, and no finite sample is above it.
spec fn is_flat_top(samples: [F64], level: F64) -> Bool {
  level.is_finite()
    and (every sample in samples {
      if sample.is_finite() { sample <= level }
    })
    and any start in 0..samples.size - 2 { is_flat_from(samples, start, level) }
}

spec fn is_flat_bottom(samples: [F64], level: F64) -> Bool {
  level.is_finite()
    and (every sample in samples {
      if sample.is_finite() { sample >= level }
    })
    and any start in 0..samples.size - 2 { is_flat_from(samples, start, level) }
}

fn guess_limits(samples: [F64]) -> Limits {
  // No flat top or bottom is missed.
  claim every sample in samples {
    if is_flat_top(samples, sample) or is_flat_bottom(samples, sample) { result.clips(sample) }
  }

  // Nothing else is taken for a limit.
  claim result.high == F64.infinity() or is_flat_top(samples, result.high)
  claim result.low == -F64.infinity() or is_flat_bottom(samples, result.low)

  var lowest = F64.infinity(), highest = -F64.infinity()
  for at, sample in samples {
    invariant every earlier in samples[..at] {
      if earlier.is_finite() { lowest <= earlier <= highest }
    }

    invariant lowest == F64.infinity()
      or (lowest.is_finite() and any i in 0..at { samples[i] == lowest })
    invariant highest == -F64.infinity()
      or (highest.is_finite() and any i in 0..at { samples[i] == highest })

    if not sample.is_finite() { continue }
    if sample < lowest { lowest = sample }
    if sample > highest { highest = sample }
  }

  var limits = Limits {}
  if lowest.is_finite() and is_flat_at(samples, lowest) { limits.low = lowest }
  if highest.is_finite() and is_flat_at(samples, highest) { limits.high = highest }
  limits
}

pub fn Rule.limits_for(self, samples: [F64]) -> Limits {
  claim identical(result, if self is :given(limits) { limits } else { guess_limits(samples) })

  match self {
    :guess => guess_limits(samples)
    :given(limits) => limits
  }
}
