import math { tau }
import ./signals { Sine, is_within, signal, spectrum_of }

test "a sine reads half its amplitude squared, with any window and length" {
  samples = signal(600, [Sine { cycles: 0.1234, amplitude: 3.0 }])
  spectrum = spectrum_of(samples, each(200, 255, 256), each(Window.all))
  expect is_within(spectrum.total_power(), 4.5, 1e-6)
}

test "an offset reads its square, and stays within the window's reach" {
  taper = each(Window.all)
  spectrum = spectrum_of(signal(100, [], offset: -2.0), 64, taper)
  expect is_within(math.sum(spectrum.power[..taper.reach()]), 4.0, 1e-12)
  expect math.sum(spectrum.power[taper.reach()..]) < 1e-28
  expect is_within(spectrum.mean, -2.0, 1e-12)
}

test "the bin at half the rate isn't doubled" {
  spectrum = spectrum_of(List.filled_by(64, n => if n % 2 == 0 { 1.0 } else { -1.0 }), each(32, 33))
  expect is_within(spectrum.total_power(), 1.0, 1e-12)
}

// The two-sided periodogram of a Hann-tapered segment, from its definition.
fn plain_periodogram(segment: [F64], bin: Int) -> F64 {
  size = F64(segment.size)
  var re = 0.0, im = 0.0
  for n, sample in segment {
    tapered = sample * (tau / 2.0 * F64(n) / size).sin().powi(2)
    re += tapered * (tau * F64(bin * n) / size).cos()
    im += tapered * (tau * F64(bin * n) / size).sin()
  }

  (re * re + im * im) / (size * size * 3.0 / 8.0)
}

test "the spectrum is the plain average of the clean segments" {
  length = each(15, 16)
  var samples = signal(70, [], noise: 1.0)
  samples[27] = F64.nan()
  samples[45] = 1e300
  starts = [0, 8, 28, 46, 54]
  var expected = List.filled(length / 2 + 1, 0.0)
  for start in starts {
    for bin in 0..length {
      expected[min(bin, length - bin)] += plain_periodogram(samples[start..start + length], bin)
        / 5.0
    }
  }

  method = Method { shape: Shape { length, hop: 8 }, window: :hann }
  spectrum = estimate(samples, Limits { high: 10.0 }, method)
  expect spectrum.segment_count == 5 and spectrum.power.size == expected.size
  for bin, power in spectrum.power { expect is_within(power, expected[bin], 1e-13) }
}

test "samples that can't be squared are refused" {
  expect spectrum_of(signal(16, [], offset: each(1e200, -1e-200)), 16) fails OutOfScale {}
  offset = each(0.0, 1e100, -1e-100)
  power = spectrum_of(signal(16, [], offset), 16).total_power()
  expect is_within(power, offset * offset, offset * offset * 1e-12)
}
