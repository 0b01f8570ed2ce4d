import math { tau }
import ./signals { Exponent, Sine, any_offset, at_bin, flat_except, is_within, signal, spectrum_of }
import ./tones
import ./window { Window }

expect median([3.0, 1.0, 2.0]) == 2.0 and median([4.0, 1.0, 2.0, 9.0]) == 3.0
expect median([]) is none

test "a lone sine is one peak, wherever it falls between bins" {
  position = each(20.0, 100.25, 100.5, 230.8)
  peaks = find(spectrum_of(signal(1024, [at_bin(position)]), 512, each(Window.all)))
  expect peaks.size == 1
  expect is_within(peaks[0].position, position, 2e-3) and is_within(peaks[0].level, 0.5, 5e-4)
}

test "the strongest is the one with the highest level, and not the one with the highest bin" {
  peaks = find(spectrum_of(signal(1024, [at_bin(50.0), at_bin(100.5, 1.05)]), 512, :hann))
  expect peaks.map(peak => peak.position.round_to(1)) == [100.5, 50.0]
}

test "close tones share no bin" {
  peaks = find(spectrum_of(signal(4096, [at_bin(12.0, 0.5), at_bin(22.0)]), 512))
  expect peaks.size == 2 and peaks[1].end <= peaks[0].first
  expect is_within(peaks[0].level, 0.5, 1e-4) and is_within(peaks[1].level, 0.125, 1e-4)
}

fn widths(tops: [Int]) -> List<(Int, Int)> {
  find(flat_except(tops.map(top => (top, 1e6 - F64(top))))).map(peak => (peak.first, peak.end))
}

test "a peak has the window's width, less the bins that are nearer to another" {
  expect widths([100, 115]) == [(93, 108), (108, 123)]
  expect widths([100, 113]) == [(93, 107), (107, 121)]
  expect widths([100, 109, 118]) == [(93, 105), (105, 114), (114, 126)]
  expect widths([9, 254]) == [(7, 17), (247, 257)]
}

test "a bin midway between two peaks goes to the lower frequency, even if that's weaker" {
  peaks = find(flat_except([(100, 1e3), (114, 1e6)]))
  expect peaks.map(peak => (peak.first, peak.end)) == [(108, 122), (93, 108)]
}

test "a large offset doesn't hide a low tone" {
  peaks = find(spectrum_of(signal(1024, [at_bin(11.0)], offset: 2048.0), 512))
  expect peaks.map(peak => peak.top) == [11]
}

test "noise, an offset, silence and a slope from the offset's bins have no peak" {
  taper = each(Window.all)
  samples = each(
    signal(512, [], noise: 1.0),
    signal(20_000, [], noise: 1.0),
    signal(1024, [], offset: 3.3),
    signal(1024, []),
    signal(1024, [at_bin(0.7)], noise: 1e-3),
  )
  expect find(spectrum_of(samples, 512, taper)).is_empty()
}

test "averaging brings a weak tone out of the noise" {
  samples = signal(60_000, [at_bin(100.0, 0.25)], noise: 1.0)
  expect find(spectrum_of(samples[..512], 512)).is_empty()
  expect find(spectrum_of(samples, 512)).map(peak => peak.position.round()) == [100.0]
}

fn tops(spectrum: Spectrum) -> List<Int> { find(spectrum).map(peak => peak.top) }

test "a tone has to stand out by 20 dB in one segment, falling to 3 dB in a hundred" {
  (segments, needed) = each((1, 100.0), (11, 10.0), (99, 2.0), (1000, 2.0))
  var spectrum = flat_except([(100, needed), (200, 1.001 * needed)])
  spectrum.covered_samples = 512 * segments
  expect tops(spectrum) == [200]
}

test "the background is the higher median of the 48 bins on each side, past the peak's own" {
  // A shelf of 24 bins is half of one side's, so it raises that median. One of 23 doesn't.
  side = each(-1, 1)
  (nearest, farthest, is_raised) =
    each((8, 31, true), (7, 30, false), (32, 55, true), (33, 56, false))
  var spectrum = flat_except([(128, 200.0)])
  for distance in nearest..=farthest { spectrum.power[128 + side * distance] = 50.0 }
  expect tops(spectrum).is_empty() == is_raised
}

test "near an end of the spectrum, the two sides are pooled" {
  (top, is_pooled) = each((61, true), (62, false), (201, false), (202, true))
  var spectrum = flat_except([(top, 200.0)])
  side = if top < 128 { -1 } else { 1 }
  for distance in 8..38 { spectrum.power[top + side * distance] = 50.0 }
  expect tops(spectrum).has(top) == is_pooled
}

test "equal tops within a window's reach are one peak" {
  expect tops(flat_except([(100, 1e3), (each(101, 107), 1e3)])) == [100]
  expect tops(flat_except([(100, 1e3), (108, 1e3)])) == [100, 108]
  expect tops(flat_except([(6, 1e3), (7, 1e3)])).is_empty()
}

test "the background doesn't pull a peak's position" {
  expect find(flat_except([(100, 301.0), (101, 101.0)]))[0].position == 100.25
}

test "a level is what each bin has above the background, and no bin counts below zero" {
  peak = find(flat_except([(100, 301.0), (101, 101.0), (102, 0.0)]))[0]
  expect peak.level == 400.0 and peak.power == 414.0
}

test "a peak that could be rounding isn't a tone, and a steady offset leaves less of that" {
  (total, steady_part) = each((1e27, 0.0), (1e27, 0.49), (1e31, 0.51), (1e31, 1.0))
  var spectrum = flat_except([(0, total), (100, 900.0), (200, 1100.0)])
  spectrum.mean = (steady_part * total).sqrt()
  expect tops(spectrum) == [200]
}

type Length = Size where 256 <= it <= 700

test "a sine of 1e-13 of the offset is found, alone or beside a stronger one" (
  digits: i16,
  exponent: Exponent,
  part: u8,
  length: Length,
  window: Window,
) {
  offset = any_offset(digits, exponent)
  position = 15.0 + F64(part) / 4.0
  weak = Sine { cycles: position / F64(length), amplitude: 1e-13 * offset }

  // The stronger one is centered on a bin, or its leakage would bury the other.
  strength = each(0.0, 1e-9, 1.0)
  weak_samples = signal(2 * length, [weak])
  samples = List.filled_by(2 * length, n => {
    offset + weak_samples[n] + strength * offset * (tau * F64(100 * n % length) / F64(length)).sin()
  })

  found = tones.measure(spectrum_of(samples, length, window), 1)
  expect found.others.size == if strength == 0.0 { 0 } else { 1 }
  peak = found.others.first() else found.main
  expect peak is some(tone)
    and is_within(tone.position, position, 0.05)
    and is_within(tone.level / (weak.amplitude * weak.amplitude / 2.0), 1.0, 0.02)
}

test "the rounding in a pure sine's samples isn't taken for other tones" {
  samples = signal(48_000, [Sine { cycles: 1000.0 / 48000.0 }])
  expect find(spectrum_of(samples, 4800, each(Window.all))).size == 1
}
