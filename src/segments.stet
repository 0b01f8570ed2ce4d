// Cuts a record into overlapping segments, around its gaps and clipped samples.
import ./clipping { Limits }

// `hop` is the distance from the start of one segment to the start of the next.
pub data Shape { length: Int, hop: Int } where 1 <= hop <= length

pub type Percent = Int where 0 <= it <= 99, "must be from 0 to 99"

// The overlap is rounded down to whole samples.
pub fn Shape.overlapping(length: Int, overlap: Percent) -> Shape {
  require length >= 1

  claim result.length == length
  claim 0 <= length * overlap - 100 * (length - result.hop) < 100

  Shape { length, hop: length - Int(i128(length) * i128(overlap) / 100) }
}

pub type Refusal = too_short(samples: Size, length: Int) | no_clean_stretch(length: Size)

pub Refusal is Shown {
  fn text(self) -> LogLine {
    match self {
      :too_short(samples, length) =>
        "the record is shorter than one segment: it has {samples} of the {length} samples needed"
      :no_clean_stretch(length) =>
        "no segment fits: every stretch of {length} samples has a gap or a clipped sample"
    }
  }
}

// The sample is there, and it's strictly inside the limits.
pub spec fn is_sound(sample: F64, limits: Limits) -> Bool {
  not sample.is_nan() and not (sample <= limits.low) and not (sample >= limits.high)
}

pub spec fn is_clean(samples: [F64], limits: Limits, start: Int, length: Int) -> Bool {
  0 <= start
    and start + length <= samples.size
    and every at in start..start + length { is_sound(samples[at], limits) }
}

// A segment that started at `start` would be the same as one of `starts`, or too close after it.
spec fn is_taken(starts: [Int], hop: Int, start: Int) -> Bool {
  any taken in starts { taken <= start < taken + hop }
}

// Returns where each segment starts. They begin afresh right after each bad sample. `omitted`
// is how many more missing samples the record has, in the gaps that `samples` shows.
pub fn place(samples: [F64], limits: Limits, shape: Shape, omitted: Size = 0) -> List<Int> {
  // No segment spans a gap or includes a clipped sample.
  claim if succeeds {
    every start in result { is_clean(samples, limits, start, shape.length) }
  }

  // None is counted twice, or overlaps the one before it by more than was asked.
  claim if succeeds {
    every i in 1..result.size { result[i - 1] + shape.hop <= result[i] }
  }

  // None that fits is left out.
  claim if succeeds {
    every start in 0..samples.size {
      if is_clean(samples, limits, start, shape.length) { is_taken(result, shape.hop, start) }
    }
  }

  // A record is refused if it's too short, and otherwise only if no segment fits.
  claim (fails :too_short(_, _)) == (samples.size + omitted < shape.length)
  claim if succeeds { result.size >= 1 }
  claim if fails {
    every start in 0..samples.size { not is_clean(samples, limits, start, shape.length) }
  }

  size = samples.size + omitted
  if size < shape.length { fail Refusal.too_short(size, shape.length) }

  var starts = List<Int>(), next = 0
  for at, sample in samples {
    // `next` is the earliest start that's still open. The samples since then are sound, and every
    // earlier start has been dealt with.
    invariant 0 <= next <= at < next + shape.length
    invariant every i in next..at { is_sound(samples[i], limits) }
    invariant every start in 0..next {
      if is_clean(samples, limits, start, shape.length) { is_taken(starts, shape.hop, start) }
    }

    if sample.is_nan() or limits.clips(sample) {
      next = at + 1
    } else if at + 1 == next + shape.length {
      starts.push(next)
      next += shape.hop
    }
  }

  if starts.is_empty() { fail Refusal.no_clean_stretch(shape.length) }
  starts
}

// Counts the samples that are in at least one segment.
pub fn count_covered(starts: [Int], length: Size) -> Int {
  var covered = 0
  for i, start in starts {
    covered += if i == 0 { length } else { min(length, start - starts[i - 1]) }
  }

  covered
}
