import math { tau }
import ./signals { Sine, is_within, signal, spectrum_of }

test "a sine reads half its amplitude squared, with any window and length" {
  samples = signal(600, [Sine { cycles: 0.1234, amplitude: 3.0 }])
  spectrum = spectrum_of(samples, each(200, 255, 256), each(Window.all))
  expect is_within(spectrum.total_power(), 4.5, 1e-6)
}

test "an offset reads its square, and stays within the window's reach" {
  taper = each(Window.all)
  spectrum = spectrum_of(signal(100, [], offset: -2.0), 64, taper)
  expect is_within(math.sum(spectrum.power[..taper.reach()]), 4.0, 1e-12)
  expect math.sum(spectrum.power[taper.reach()..]) < 1e-28
  expect is_within(spectrum.mean, -2.0, 1e-12)
}

test "the slow power is what's in the offset's bins, less the square of the mean" {
  samples = signal(300, [Sine { cycles: 0.01 }], offset: 3.0, noise: 0.1)
  taper = each(Window.all)
  spectrum = spectrum_of(samples, each(64, 75), taper)
  in_offset = math.sum(spectrum.power[..taper.reach()])
  expect is_within(spectrum.slow_power, in_offset - spectrum.mean * spectrum.mean, 1e-12)
}

test "the bin at half the rate isn't doubled" {
  spectrum = spectrum_of(List.filled_by(64, n => if n % 2 == 0 { 1.0 } else { -1.0 }), each(32, 33))
  expect is_within(spectrum.total_power(), 1.0, 1e-12)
}

// The two-sided periodogram of a Hann-tapered segment, from its definition.
fn plain_periodogram(segment: [F64], bin: Int) -> F64 {
  size = F64(segment.size)
  var re = 0.0, im = 0.0
  for n, sample in segment {
    tapered = sample * (tau / 2.0 * F64(n) / size).sin().powi(2)
    re += tapered * (tau * F64(bin * n) / size).cos()
    im += tapered * (tau * F64(bin * n) / size).sin()
  }

  (re * re + im * im) / (size * size * 3.0 / 8.0)
}

test "the spectrum is the plain average of the clean segments" {
  length = each(15, 16)
  var samples = signal(70, [], noise: 1.0)
  samples[27] = F64.nan()
  samples[45] = 1e300
  starts = [0, 8, 28, 46, 54]
  var expected = List.filled(length / 2 + 1, 0.0)
  for start in starts {
    for bin in 0..length {
      expected[min(bin, length - bin)] += plain_periodogram(samples[start..start + length], bin)
        / 5.0
    }
  }

  method = Method { shape: Shape { length, hop: 8 }, window: :hann }
  spectrum = estimate(samples, Limits { high: 10.0 }, method)
  expect spectrum.segment_count == 5 and spectrum.power.size == expected.size
  for bin, power in spectrum.power { expect is_within(power, expected[bin], 1e-13) }
}

// Tries each start in turn, and takes it if the segment is clean and a hop past the last one.
fn plain_starts(samples: [F64], shape: Shape) -> List<Int> {
  var starts = List<Int>()
  for start in 0..=samples.size - shape.length {
    is_due = starts.all(earlier => earlier + shape.hop <= start)
    if is_due and samples[start..start + shape.length].all(sample => -9.0 < sample < 9.0) {
      starts.push(start)
    }
  }

  starts
}

table Flaw | sample: F64 {
  missing  | F64.nan()
  high     | 9.0
  low      | -9.0
  infinite | F64.infinity()
}

type Length = Size where 16 <= it <= 24
type Place = Size where it < 56
type Flaws = List<(Place, Flaw)> where it.size <= 8

fn expect_plain_average(length: Length, overlap: segments.Percent, flaws: Flaws) {
  var samples = signal(56, [], offset: 0.5, noise: 1.0)
  for (at, flaw) in flaws { samples[at] = flaw.sample }
  method = Method { shape: Shape.overlapping(length, overlap), window: :hann }
  limits = Limits { low: -9.0, high: 9.0 }
  starts = plain_starts(samples, method.shape)
  if starts.is_empty() {
    expect estimate(samples, limits, method) fails segments.Refusal(:no_clean_stretch(_))
    return
  }

  var expected = List.filled(length / 2 + 1, 0.0), covered = Set<Int>(), mean = 0.0
  for start in starts {
    segment = samples[start..start + length]
    for n, sample in segment {
      expected[min(n, length - n)] += plain_periodogram(segment, n) / F64(starts.size)
      squared_weight = (tau / 2.0 * F64(n) / F64(length)).sin().powi(4)
      mean += sample * squared_weight / (F64(starts.size * length) * 3.0 / 8.0)
      covered.add(start + n)
    }
  }

  spectrum = estimate(samples, limits, method)
  expect spectrum.segment_count == starts.size and spectrum.covered_samples == covered.size
  expect is_within(spectrum.mean, mean, 1e-13)
  for bin, power in expected { expect is_within(spectrum.power[bin], power, 1e-13) }
}

test "any record's spectrum is the plain average of its clean segments" (
  length: Length,
  overlap: segments.Percent,
  flaws: Flaws,
) {
  expect_plain_average(length, overlap, flaws)
}

test "a stretch between flaws is just long enough, or one sample short" {
  flaw = each(Flaw.all)
  expect_plain_average(each(19, 20), 50, [(17, flaw), (37, flaw)])
}

test "a sample that no segment has can't put the record out of scale" {
  expect spectrum_of(signal(16, [], offset: 1.0) + [1e200], 16).segment_count == 1
}

test "samples that can't be squared are refused" {
  expect spectrum_of(signal(16, [], offset: each(1e200, -1e-200)), 16) fails OutOfScale {}
  offset = each(0.0, 1e100, -1e-100)
  power = spectrum_of(signal(16, [], offset), 16).total_power()
  expect is_within(power, offset * offset, offset * offset * 1e-12)
}
