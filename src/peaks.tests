import ./signals { Sine, is_within, signal, spectrum_of }
import ./window { Window }

fn at_bin(position: F64, amplitude: F64 = 1.0) -> Sine {
  Sine { cycles: position / 512.0, amplitude }
}

expect median([3.0, 1.0, 2.0]) == 2.0 and median([4.0, 1.0, 2.0, 9.0]) == 3.0
expect median([]) is none

test "a lone sine is one peak, wherever it falls between bins" {
  position = each(20.0, 100.25, 100.5, 230.8)
  peaks = find(spectrum_of(signal(1024, [at_bin(position)]), 512, each(Window.all)))
  expect peaks.size == 1
  expect is_within(peaks[0].position, position, 2e-3) and is_within(peaks[0].power, 0.5, 5e-4)
}

test "the strongest is the one with the most power, and not the one with the highest bin" {
  peaks = find(spectrum_of(signal(1024, [at_bin(50.0), at_bin(100.5, 1.05)]), 512, :hann))
  expect peaks.map(peak => peak.position.round_to(1)) == [100.5, 50.0]
}

test "close tones share no bin" {
  peaks = find(spectrum_of(signal(4096, [at_bin(12.0, 0.5), at_bin(22.0)]), 512))
  expect peaks.size == 2 and peaks[1].end <= peaks[0].first
  expect is_within(peaks[0].power, 0.5, 1e-4) and is_within(peaks[1].power, 0.125, 1e-4)
}

// A spectrum of one segment of 512 samples, whose bins are 1 apart from these.
fn flat_except(heights: [(Int, F64)]) -> Spectrum {
  var spectrum = spectrum_of(signal(512, []), 512)
  spectrum.power = List.filled(257, 1.0)
  for (bin, height) in heights { spectrum.power[bin] = height }
  spectrum
}

fn widths(tops: [Int]) -> List<(Int, Int)> {
  find(flat_except(tops.map(top => (top, 1e6 - F64(top))))).map(peak => (peak.first, peak.end))
}

test "a peak has the window's width, less the bins that are nearer to another" {
  expect widths([100, 115]) == [(93, 108), (108, 123)]
  expect widths([100, 113]) == [(93, 107), (107, 121)]
  expect widths([100, 109, 118]) == [(93, 105), (105, 114), (114, 126)]
  expect widths([9, 254]) == [(7, 17), (247, 257)]
}

test "a bin midway between two peaks goes to the lower frequency, even if that's weaker" {
  peaks = find(flat_except([(100, 1e3), (114, 1e6)]))
  expect peaks.map(peak => (peak.first, peak.end)) == [(108, 122), (93, 108)]
}

test "a large offset doesn't hide a low tone" {
  peaks = find(spectrum_of(signal(1024, [at_bin(11.0)], offset: 2048.0), 512))
  expect peaks.map(peak => peak.top) == [11]
}

test "noise, an offset, silence and a slope from the offset's bins have no peak" {
  taper = each(Window.all)
  samples = each(
    signal(512, [], noise: 1.0),
    signal(20_000, [], noise: 1.0),
    signal(1024, [], offset: 3.3),
    signal(1024, []),
    signal(1024, [at_bin(0.7)], noise: 1e-3),
  )
  expect find(spectrum_of(samples, 512, taper)).is_empty()
}

test "averaging brings a weak tone out of the noise" {
  samples = signal(60_000, [at_bin(100.0, 0.25)], noise: 1.0)
  expect find(spectrum_of(samples[..512], 512)).is_empty()
  expect find(spectrum_of(samples, 512)).map(peak => peak.position.round()) == [100.0]
}
