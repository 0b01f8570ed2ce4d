// Welch's method: the average of the power spectra of tapered segments.
import math
import ./clipping { Limits }
import ./fourier { Complex, Transform }
import ./segments { Shape }
import ./window { Window }

pub data Method { shape: Shape, window: Window }

// `power` has a bin for each frequency from 0 to half the rate. Each holds a mean square, in the
// samples' unit squared, so the power in a range of frequencies is the sum of its bins.
// `slow_power` is what the offset's bins hold besides the steady `mean`.
pub data Spectrum {
  method: Method,
  power: List<F64>,
  mean: F64,
  slow_power: F64,
  segment_count: Size,
  covered_samples: Int,
}

// Outside this range, the samples' squares could overflow or vanish.
const smallest_scale = 1e-100
const largest_scale = 1e100

pub data OutOfScale {}

pub OutOfScale is Shown {
  fn text(self) -> LogLine {
    "the largest sample has to be between 1e-100 and 1e100 in size"
  }
}

// Running totals over the segments so far. `steady` is what the mean alone puts in the offset's
// bins. It's taken out before `slow_squares` are squared, or a large offset's rounding would swamp
// them.
type Totals {
  weights: List<F64>,
  transform: Transform,
  steady: List<Complex>,
  squares: List<F64>,
  slow_squares: List<F64>,
  largest_sample: F64 = 0.0,
  count: Size = 0,
}

fn Totals.new(take weights: List<F64>, mean: F64, offset_bins: Size) -> Totals {
  length = weights.size
  transform = Transform(length)
  var steady = weights.map(weight => Complex { re: mean * weight })
  transform.apply(edit steady)
  Totals {
    weights,
    transform,
    steady: copy steady[..offset_bins],
    squares: List.filled(length / 2 + 1, 0.0),
    slow_squares: List.filled(offset_bins, 0.0),
  }
}

fn Totals.add(edit self, segment: [F64]) {
  claim @count == old @count + 1
  claim if is_out_of_scale(@largest_sample) {
    is_out_of_scale(old @largest_sample) or any sample in segment { is_out_of_scale(sample) }
  }

  var values = List.filled_by(segment.size, n => Complex { re: segment[n] * @weights[n] })
  @transform.apply(edit values)
  for bin in 0..@squares.size { @squares[bin] += values[bin].squared_magnitude() }
  for bin, from_mean in @steady {
    @slow_squares[bin] += values[bin].minus(from_mean).squared_magnitude()
  }

  for sample in segment { @largest_sample = max(@largest_sample, sample.abs()) }
  @count += 1
}

fn Totals.average_power(self, squares: [F64]) -> List<F64> {
  length = @weights.size
  scale = F64(@count) * F64(length) * math.dot(@weights, @weights)
  List.filled_by(squares.size, bin => {
    // A bin takes in its twin at the negative frequency. Those at 0 and half the rate have none.
    sides = if bin == 0 or 2 * bin == length { 1.0 } else { 2.0 }
    sides * squares[bin] / scale
  })
}

// Samples are weighted by the window's square, as they are in the power. That way, the power less
// the square of this mean is exactly the part that varies.
fn average_sample(samples: [F64], starts: [Int], weights: [F64]) -> F64 {
  // Over many segments a plain sum's rounding builds up, and would pass for drift.
  var total = math.ExactSum()
  for start in starts {
    total.add(weighted_sum(samples[start..start + weights.size], weights))
  }

  total.value() / (F64(starts.size) * math.dot(weights, weights))
}

fn weighted_sum(segment: [F64], weights: [F64]) -> F64 {
  math.sum_of_pairs(segment, weights, (sample, weight) => sample * weight * weight)
}

pub spec fn is_out_of_scale(sample: F64) -> Bool {
  sample.abs() > 1e100 or 0.0 < sample.abs() < 1e-100
}

// `omitted` is as for `segments.place`.
pub fn estimate(samples: [F64], limits: Limits, method: Method, omitted: Size = 0) -> Spectrum {
  // Whatever is averaged is a whole segment, with no missing or clipped sample.
  claim before Totals.add(_, segment) {
    segment.size == method.shape.length
      and every sample in segment { segments.is_sound(sample, limits) }
  }

  // So is whatever goes into the offset.
  claim before weighted_sum(segment, _) {
    segment.size == method.shape.length
      and every sample in segment { segments.is_sound(sample, limits) }
  }

  // The segments that were placed are averaged in turn, so none stands in for another.
  claim before Totals.add(_, segment) {
    start = segments.place(samples, limits, method.shape, omitted)[Totals.add.calls.size]
    identical(segment, samples[start..start + method.shape.length])
  }

  // The stated count is the number that were averaged, which is all that were placed.
  claim if succeeds { result.segment_count == Totals.add.calls.size }
  claim if succeeds {
    result.segment_count == segments.place(samples, limits, method.shape, omitted).size
  }

  claim if succeeds {
    result.method == method and result.power.size == method.shape.length / 2 + 1
  }

  // A record is refused if it's too short, and otherwise only if no segment fits or a sample is
  // too large or too small to square.
  claim if samples.size < method.shape.length { fails }
  claim if fails segments.Refusal(_) {
    every start in 0..samples.size {
      not segments.is_clean(samples, limits, start, method.shape.length)
    }
  }

  claim if fails OutOfScale(_) {
    any sample in samples {
      segments.is_sound(sample, limits) and is_out_of_scale(sample)
    }
  }

  length = method.shape.length
  starts = segments.place(samples, limits, method.shape, omitted)
  weights = method.window.weights(length)
  mean = average_sample(samples, starts, weights)
  var totals = Totals(weights, mean, method.window.reach())
  for start in starts { totals.add(samples[start..start + length]) }

  largest = totals.largest_sample
  if largest > largest_scale or 0.0 < largest < smallest_scale { fail OutOfScale {} }
  Spectrum {
    method,
    power: totals.average_power(totals.squares),
    mean,
    slow_power: math.sum(totals.average_power(totals.slow_squares)),
    segment_count: totals.count,
    covered_samples: segments.count_covered(starts, length),
  }
}

pub fn Spectrum.length(self) -> Size { @method.shape.length }
pub fn Spectrum.all_bins(self) -> List<Int> { List.filled_by(@power.size, bin => bin) }
pub fn Spectrum.total_power(self) -> F64 { math.sum(@power) }
