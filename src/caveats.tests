import random
import ./signals { Exponent, Sine, any_offset, at_bin, flat_except, is_within, signal, spectrum_of }
import ./window { Window }
import ./peaks

fn caveats_in(spectrum: Spectrum, highest_order: Size = 1) -> List<Caveat> {
  found = tones.measure(spectrum, highest_order)
  find(spectrum, found, tones.budget(spectrum, found.split))
}

fn caveats_of(
  sines: [Sine],
  window: Window = :blackman_harris7,
  highest_order: Size = 3,
) -> List<Caveat> {
  spectrum = spectrum_of(signal(4096, sines, offset: 100.0, noise: 1e-3), 512, window)
  caveats_in(spectrum, highest_order)
}

test "a well-placed tone, or none, needs no warning" {
  expect caveats_of([at_bin(50.5)]).is_empty()
  expect caveats_of([]).is_empty()
}

test "a tone that's just clear of an end is sound, though a harmonic shares a bin with it" {
  tone = at_bin(each(14.0, 249.0))
  expect caveats_of([tone], highest_order: 1).is_empty()
  expect caveats_of([tone]) == [:doubtful_thd]
}

test "a tone in the offset's bins isn't passed over in silence" {
  expect caveats_of([at_bin(each(0.5, 2.0, 3.0, 4.0, 6.0))]).has(:slow_signal)
  expect caveats_of([at_bin(2.0), at_bin(50.0, 0.1)]) == [:slow_signal]
}

test "a tone near either end gets a warning" {
  expect caveats_of([at_bin(each(8.0, 13.0, 250.0, 256.0))]).has(:tone_at_edge)
}

test "so does another tone, just as near" {
  (top, is_near) = each((13, true), (14, false), (249, false), (250, true))
  expect caveats_in(flat_except([(128, 1e6), (top, 1e3)]))
    == if is_near { [:other_at_edge] } else { [] }
}

test "and so does the weakest of many, even one that's too weak to be listed" {
  stronger = List.filled_by(each(1, 2, 11), n => (30 + 18 * n, 1e4))
  spectrum = flat_except([(230, 1e6), (each(13, 250), 1e3)] + stronger)
  expect tones.measure(spectrum, 1).others.size == stronger.size + 1
  expect caveats_in(spectrum) == [:other_at_edge]
}

expect caveats_of([at_bin(21.0)], highest_order: 10) == [:few_noise_bins]
expect caveats_of([at_bin(50.5)], :hann) == [:leakage]

// Whether a sine of amplitude 1 reads 1/2 at its own frequency, or the report says not to trust it.
fn is_true_or_warned(position: F64, length: Size, window: Window) -> Bool {
  spectrum =
    spectrum_of(signal(2 * length, [Sine { cycles: position / F64(length) }]), length, window)
  found = tones.measure(spectrum, 1)
  budget = tones.budget(spectrum, found.split)
  if find(spectrum, found, budget).any(caveat => caveat != :leakage) { return true }
  found.main is some(tone)
    and is_within(tone.position, position, 0.01)
    and is_within(tone.level, 0.5, 1e-3)
}

test "a segment is too short if one tone could fill it" {
  (window, longest) = each((Window.blackman_harris4, 25), (Window.blackman_harris7, 43))
  length = each(longest, longest + 1)
  caveats = caveats_in(spectrum_of(signal(length, []), length, window))
  expect caveats.has(:short_segment) == (length == longest)
}

test "a lone sine is never misread in silence, however short the segment" {
  window = each(Window.all)
  length = each(16..=64)
  for step in 1..=3 * length / 2 { expect is_true_or_warned(F64(step) / 3.0, length, window) }
}

test "leakage is a worry once it could be a tenth of the noise" {
  // There are 235 noise bins of 1, and this window leaks 1e-16.
  expect caveats_in(flat_except([(50, 2.3e17)])).is_empty()
  expect caveats_in(flat_except([(50, 2.4e17)])) == [:leakage]
  expect caveats_in(flat_except([(15, 1e30)]), 200) == [:few_noise_bins, :doubtful_thd]
}

test "what varies in the offset's bins is a worry only if it's more than rounding" {
  (varying, is_warned) = each((1e5, false), (1e7, true))
  var spectrum = flat_except([(0, 1e30), (1, varying)])
  spectrum.slow_power = varying
  expect caveats_in(spectrum).has(:slow_signal) == is_warned
}

test "what varies in the offset's bins is a worry once it stands out, or outweighs the tone" {
  // In one segment, the offset's 7 bins have to be 100 times the noise. The tone has 14 bins of 1.
  (top, threshold) = each((1e6, 700.0), (186.0, 200.0))
  excess = each(0.0, 0.1)
  var spectrum = flat_except([(50, top)])
  spectrum.slow_power = threshold + excess
  expect caveats_in(spectrum).has(:slow_signal) == (excess > 0.0)
}

// Whether the sine is the main tone or another tone, at its own frequency and power, or the report
// says not to trust the settings.
fn is_listed_or_warned(sine: Sine, spectrum: Spectrum) -> Bool {
  if caveats_in(spectrum).any(caveat => caveat != :leakage) { return true }
  peaks.find(spectrum).any(peak => {
    is_within(peak.position, sine.cycles * F64(spectrum.length()), 0.05)
      and is_within(peak.level / (sine.amplitude * sine.amplitude / 2.0), 1.0, 0.02)
  })
}

type Decibels = Int where -60 <= it <= 20
type Decades = Int where 0 <= it <= 8

test "a low sine is never lost in silence, whatever tone and offset are beside it" (
  part: u8,
  level: Decibels,
  phase: u8,
  decades: Decades,
  has_tone: Bool,
  window: Window,
) {
  position = 0.25 + F64(part) / 255.0 * F64(2 * window.reach())
  low = Sine { ..at_bin(position, 10.0.pow(F64(level) / 20.0)), phase: F64(phase) }
  tone = at_bin(128.0, if has_tone { 1.0 } else { 0.0 })
  samples = signal(2048, [low, tone], offset: 10.0.powi(decades) - 1.0, noise: 1e-6)
  expect is_listed_or_warned(low, spectrum_of(samples, 512, window))
}

type Segments = Int where 1 <= it <= 120

test "a steady offset in white noise isn't taken for a low tone" (
  seed: u64,
  segments: Segments,
  decades: Decades,
  window: Window,
) {
  var rng = random.new(seed)
  samples = signal(256 * segments, [Sine { cycles: 0.25 }], offset: 10.0.powi(decades) - 1.0)
    .map(sample => sample + 1e-3 * rng.normal())
  expect not caveats_in(spectrum_of(samples, 256, window)).has(:slow_signal)
}

test "a high sine is never misread in silence, whether or not it's the main tone" (
  part: u8,
  level: Decibels,
  phase: u8,
  window: Window,
) {
  position = 256.0 - F64(part) / 255.0 * F64(2 * window.reach())

  // At half the rate, a phase of 0 would make every sample 0, and no program could see the sine.
  high = Sine { ..at_bin(position, 10.0.pow(F64(level) / 20.0)), phase: F64(phase) + 0.5 }
  samples = signal(2048, [high, at_bin(128.0)], noise: 1e-8)
  expect is_listed_or_warned(high, spectrum_of(samples, 512, window))
}

test "a low sine of 1e-13 of the offset is never lost in silence" (
  digits: i16,
  exponent: Exponent,
  part: u8,
  phase: u8,
  window: Window,
) {
  offset = any_offset(digits, exponent)
  position = 0.25 + F64(part) / 255.0 * F64(2 * window.reach())
  low = Sine { ..at_bin(position, 1e-13 * offset), phase: F64(phase) }
  expect is_listed_or_warned(low, spectrum_of(signal(2048, [low], offset), 512, window))
}

fn expect_nothing_in_constant(offset: F64, size: Size, length: Size, window: Window) {
  spectrum = spectrum_of(List.filled(size, offset), length, window)
  expect peaks.find(spectrum).is_empty() and not caveats_in(spectrum).has(:slow_signal)
}

type Length = Size where 256 <= it <= 700

test "a constant has no tone and no drift" (
  digits: i16,
  exponent: Exponent,
  length: Length,
  window: Window,
) {
  for size in [length / 16, length] {
    expect_nothing_in_constant(any_offset(digits, exponent), 100 * size, size, window)
  }
}

test "nor has one of very many segments, or a very long one" {
  (size, length) = each((800_000, 16), (50_001, 50_001))
  expect_nothing_in_constant(each(0.1, 10_000_000.3), size, length, :hann)
}
