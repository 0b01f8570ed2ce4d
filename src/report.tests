import math { tau }
import random
import ./analysis { Setup }
import ./clipping { Limits, Rule }
import ./peaks { Peak }
import ./record { Omission, Record }
import ./signals { Sine, is_within, signal }
import ./window { Window }

type Length = Size where 16 <= it <= 200
type Order = Int where 1 <= it <= 16

// Fails if the record is refused.
fn report_of(recording: Record, setup: Setup) -> Text {
  render(setup.survey(recording), setup.analyze(recording), setup.settings())
}

// A record is either refused, or gets a report in which every figure is a number.
fn expect_sound_report(samples: [F64], length: Length, window: Window, highest_order: Order) {
  setup = Setup { rate: each(1e-30, 44100.0, 1e30), length, window, highest_order }
  recording = Record { samples }
  found = setup.analyze(recording) catch _ {
    expect samples.any(sample => sample != 0.0 and not (1e-100 <= sample.abs() <= 1e100))
    return
  }

  // In decibels a NaN would be written as "inf", so the text alone can't show one.
  ratios = found.ratios
  for ratio in [ratios.snr, ratios.full_band_snr, ratios.thd, ratios.sinad, ratios.sfdr] {
    expect (ratio else 0.0) >= 0.0
  }

  expect found.spectrum.power.all(power => power >= 0.0 and power.is_finite())
  text = report_of(recording, setup).replace("write nan there", "").lower_ascii()
  expect not text.contains("nan") and not text.contains("infinity")
}

test "any repeating pattern is reported or refused" (
  first: F64,
  rest: List<F64>,
  length: Length,
  window: Window,
  highest_order: Order,
) {
  pattern = [first] + rest
  samples = List.filled_by(2 * length, n => pattern[n % pattern.size])
  expect_sound_report(samples, length, window, highest_order)
}

test "a tone of any frequency and size is reported" (
  part: u8,
  length: Length,
  window: Window,
  highest_order: Order,
) {
  sine = Sine { cycles: F64(part) / 510.0, amplitude: each(1e-99, 1.0, 1e99) }
  expect_sound_report(signal(2 * length, [sine]), length, window, highest_order)
}

test "a record whose one large sample is tapered away is still reported" {
  // The Hann window gives its first sample no weight, so the power is barely above 0.
  var samples = List.filled(120, 0.0)
  samples[0] = -1.0
  samples[118] = each(-7.253774964685857e-159, 1e-140, 1e-150, 1e-160)
  expect_sound_report(samples, 60, :hann, 1)
}

// The text of each warning, in order.
pub fn warnings_in(report: Str) -> List<Text> {
  report.lines().filter_map(line => line.strip_prefix("Warning      ").map(words => "{words}"))
}

fn clipping_warning(samples: [F64], value: F64) -> Text {
  count = samples.count(sample => sample == value).with_commas()
  "{count} samples are exactly {value}. If they're clipped, give --clip that limit."
}

type Glitches = Int where 0 <= it <= 9

test "an overdriven recorder's rails are never averaged in silence" (
  part: u8,
  drive: u8,
  above: Glitches,
  below: Glitches,
) {
  (low, high) = (-1.0, 32767.0 / 32768.0)
  sine = Sine { cycles: 0.01 + F64(part) / 1400.0, amplitude: 1.3 + F64(drive) / 255.0 }
  var samples = signal(1000, [sine], noise: 1e-4)
    .map(sample => ((sample * 32768.0).round() / 32768.0).clamp(low, high))
  for n in 0..above { samples[100 * n] = 1.5 + F64(n) }
  for n in 0..below { samples[100 * n + 50] = -1.5 }

  clip = Rule.read(each("auto", "1", "2", "-32768:32767")) else panic("it's a rule")
  report = report_of(Record { samples }, Setup { clip }) catch _ { return }
  for rail in [low, high] {
    is_warned = warnings_in(report).has(clipping_warning(samples, rail))
    expect is_warned != clip.limits_for(samples).clips(rail)
  }
}

// A slow model of the rule for the high end, in README.md's words.
fn is_piled_high(samples: [F64], value: F64, clip: Rule, limits: Limits) -> Bool {
  finite = samples.filter(sample => sample.is_finite())
  sound = finite.filter(sample => limits.low < sample < limits.high)
  is_rail = clip != :given(Limits {})
    and sound.count(sample => sample == value) >= 10
    and sound.count(sample => sample > value) < 10
    and is_thrice_next_lower(sound, value)
  is_brief = clip == :guess
    and not limits.high.is_finite()
    and finite.count(sample => sample == value) >= 3
    and finite.all(sample => sample <= value)
    and is_thrice_next_lower(finite, value)
  is_rail or is_brief
}

fn is_thrice_next_lower(samples: [F64], value: F64) -> Bool {
  next = samples.filter(sample => sample < value).max_by(sample => sample) else return true
  samples.count(sample => sample == value) >= 3 * samples.count(sample => sample == next)
}

// Whole numbers from -9 to 9, each about as common as one of the rule's thresholds.
fn piled_samples(edit rng: random.Rng) -> List<F64> {
  counts = [0, 1, 2, 3, 4, 8, 9, 10, 11, 12, 29, 30]
  rare_part = rng.float()
  var samples: List<F64> = [F64.nan(), F64.infinity(), -F64.infinity()]
  for value in -9..=9 {
    count = if rng.chance(rare_part) { rng.below(2) } else { counts[rng.below(counts.size)] }
    samples.grow_by(count, F64(value))
  }

  if rng.chance(0.7) { rng.shuffle(edit samples) }

  // These make room for a segment, unless the limits clip them.
  samples + List.filled_by(16, n => 0.5 + F64(n % 2) / 4.0)
}

test "the warnings of clipping agree with a slow model" (seed: u64) {
  var rng = random.new(seed)
  clip = Rule.read(each("auto", "none", "10", "7", "0:3", "0.6:9", "0:1")) else panic("it's a rule")
  for _ in 0..10 {
    samples = piled_samples(edit rng)
    report = report_of(Record { samples }, Setup { clip }) catch _ { continue }
    limits = clip.limits_for(samples)
    negated = samples.map(sample => -sample)
    var values = samples.filter(sample => sample.is_finite()).sorted_by(sample => sample)
    values.dedup()
    piled = values.filter(value => {
      is_piled_high(samples, value, clip, limits)
        or is_piled_high(negated, -value, clip, Limits { low: -limits.high, high: -limits.low })
    })

    expected = piled.map(value => clipping_warning(samples, value))
    warnings = warnings_in(report)
    expect warnings.first_items(expected.size) == expected
    expect warnings.count(warning => warning.contains("exactly")) == expected.size
  }
}

type Filler = zero | negative_zero | tiny | missing | infinite
type RunLength = Size where it <= 40
type Runs = List<(Filler, RunLength)> where it.size <= 8

// A slow model: the sample is one of some 16 in a row that are all 0.
fn is_in_zero_run(samples: [F64], at: Int) -> Bool {
  for start in max(at - 15, 0)..=min(at, samples.size - 16) {
    if samples[start..start + 16].all(sample => sample == 0.0) { return true }
  }

  false
}

test "every run of zeros that isn't clipped is counted in one warning" (runs: Runs) {
  filled = runs.flat_map(((filler, length)) => {
    List.filled(length, match filler {
      :zero => 0.0
      :negative_zero => -0.0
      :tiny => 1e-300
      :missing => F64.nan()
      :infinite => F64.infinity()
    })
  })

  clean = signal(16, [], offset: each(0.0, 0.5, -0.5), noise: 0.1)
  samples = each(clean + filled, filled + clean)
  clip = Rule.read(each("auto", "none", "1", "0:1", "0.1:1", "-1:0")) else panic("it's a rule")
  report = report_of(Record { samples }, Setup { clip }) catch _ { return }
  places = List.filled_by(samples.size, at => at).filter(at => is_in_zero_run(samples, at))
  warnings = warnings_in(report)
  is_due = not places.is_empty() and not clip.limits_for(samples).clips(0.0)
  expect warnings.count(warning => warning.contains("zeros")) == if is_due { 1 } else { 0 }

  // It follows the warnings of clipping, and comes before the rest.
  if is_due {
    expect warnings[warnings.count(warning => warning.contains("exactly"))]
      == "{places.size} samples are in runs of zeros, the first at sample {places[0] + 1}. "
        + "If they're dropouts, write nan there."
  }
}

const thd_warning = "Some harmonics are hidden or overlap something, so THD and SINAD may be wrong."

type Divisor = Int where 3 <= it <= 12
type Detuning = Int where -24 <= it <= 24
type Overtone = Int where 2 <= it <= 10

// Near a simple fraction of the rate, harmonics fold onto the tone, the ends and each other.
test "THD is true or warned of, and warned of exactly when a harmonic's row has a doubt" (
  divisor: Divisor,
  quarter_bins: Detuning,
  order: Overtone,
  highest_order: Overtone,
  has_drift: Bool,
) {
  cycles = 1.0 / F64(divisor) + F64(quarter_bins) / 4.0 / 256.0
  harmonic = Sine { cycles: F64(min(order, highest_order)) * cycles, amplitude: 0.1 }
  drift = Sine { cycles: 0.001, amplitude: if has_drift { 0.01 } else { 0.0 } }
  samples = signal(512, [Sine { cycles }, harmonic, drift], noise: 1e-4)
  report = report_of(Record { samples }, Setup { length: 256, clip: :guess, highest_order })

  listing = report.split_text("\n\n").first_where(part => part.starts_with("Harmonic "))
    else panic("there's a tone")
  is_in_doubt = listing.contains("hidden") or listing.contains("overlaps")
  warnings = warnings_in(report)
  expect warnings.count(warning => warning == thd_warning) == if is_in_doubt { 1 } else { 0 }
  if is_in_doubt {
    expect warnings[warnings.size - 1] == thd_warning
  } else {
    row = report.lines().first_where(line => line.starts_with("THD ")) else panic("it has THD")
    expect row.words().get(1)?.to_float() is some(thd) and is_within(thd, -20.0, 0.5)
  }
}

// The report, or else the refusal and what the record holds.
fn outcome_of(recording: Record, setup: Setup) -> Text {
  report_of(recording, setup) catch e {
    "{record_section(setup.survey(recording), setup.settings())}{e}"
  }
}

type PartSize = Size where 1 <= it <= 24
type Part = noise(PartSize) | zeros(PartSize) | flat(PartSize) | dropout(PartSize)

test "a dropout that's kept as one sample is reported as if all were there" (parts: List<Part>) {
  var whole = Record {}, shortened = Record {}
  for part in parts {
    samples = match part {
      :noise(size) => signal(size, [], noise: 0.1)
      :zeros(size) => List.filled(size, 0.0)
      :flat(size) => List.filled(size, 1.0)
      :dropout(size) => List.filled(size, F64.nan())
    }

    whole.samples.extend(samples)
    if part is :dropout(size) {
      shortened.omissions.push(Omission { at: shortened.samples.size, count: size - 1 })
      shortened.samples.push(F64.nan())
    } else {
      shortened.samples.extend(samples)
    }
  }

  setup = Setup { clip: each(Rule.guess, Rule.given(Limits {})), highest_order: 2 }
  expect outcome_of(shortened, setup) == outcome_of(whole, setup)
}

// Segments of 512 samples that don't overlap, at a rate that makes a bin 1 Hz.
const one_hertz_bins = Setup { rate: 512.0, length: 512, overlap: 0 }

// The word at this place in the line that starts with `label`.
fn word_in(text: Str, label: Str, place: Int) -> Text {
  line = text.lines().first_where(each => each.starts_with(label)) else panic("there's such a line")
  line.words().get(place) else panic("it has that many words")
}

fn reads_as(word: Str, power: F64) -> Bool {
  word.to_float() is some(decibels) and is_within(decibels, 10.0 * power.log10(), 0.011)
}

// A tone's power, in hundredths of what the noise puts in one bin.
type Strength = Int where 400 <= it <= 4000

test "a tone reads its own power, however much noise is under it" (
  weaker: Strength,
  lead: Strength,
  part: u8,
  is_main_higher: Bool,
) {
  // The noise is a click where the window is 1 and the sines are 0. That adds 1 to every bin.
  window = each(Window.blackman_harris4, Window.blackman_harris7)
  weights = window.weights(512)
  click = (256.0 * math.dot(weights, weights)).sqrt()
  (main, other) = (F64(weaker + lead) / 100.0, F64(weaker) / 100.0)
  (low, high) = (40.0 + F64(part) / 4.0, 220.0 - F64(part) / 5.0)
  sines = if is_main_higher { [(high, main), (low, other)] } else { [(low, main), (high, other)] }
  segment = List.filled_by(512, n => {
    turn = tau * F64(n - 256) / 512.0
    sum = math.sum_of(sines, ((bin, power)) => (2.0 * power).sqrt() * (turn * bin).sin())
    if n == 256 { click } else { sum }
  })

  samples = List.filled_by(512 * 100, n => segment[n % 512])
  found = Setup { ..one_hertz_bins, window }.analyze(Record { samples })
  expect reads_as(word_in(figures_section(found), "Main tone", 4), main)
  expect reads_as(word_in(listings.other_tones(found), "1 ", 2), other)
  expect reads_as(word_in(listings.other_tones(found), "1 ", 3), other / main)
}

// A slow model of a tone's level, in README.md's words.
fn model_level(power: [F64], peak: Peak, reach: Int) -> F64 {
  var below = List<F64>(), above = List<F64>()
  for bin in reach..power.size {
    if reach < peak.top - bin <= reach + 48 { below.push(power[bin]) }
    if reach < bin - peak.top <= reach + 48 { above.push(power[bin]) }
  }

  sides = if below.size + above.size == 96 {
    [below, above]
  } else {
    [below + above, below + above]
  }

  median = sides.filter_map(side => peaks.median(side)).max_by(height => height)
    else panic("a peak has bins beside it")
  math.sum_of(power[peak.first..peak.end], height => max(height - median, 0.0))
}

test "in sloped noise, the tones' order, levels and ratios agree with a slow model" (
  seed: u64,
  window: Window,
) {
  var rng = random.new(seed), noise = 0.0
  slope = 1.6 * rng.float() - 0.8
  sines = List.filled_by(5, n => Sine {
    cycles: 0.04 + 0.09 * (F64(n) + rng.float() / 2.0),
    amplitude: 0.7 + 0.3 * rng.float(),
  })

  var samples = signal(512 * 50, sines)
  for edit sample in samples {
    noise = slope * noise + rng.normal()
    sample += noise
  }

  found = Setup { ..one_hertz_bins, window, highest_order: 2 }.analyze(Record { samples })
  power = found.spectrum.power
  ranked = peaks.find(found.spectrum)
    .map(peak => (peak, model_level(power, peak, window.reach())))
    .sorted_by(((_, level)) => -level)
  (main, tone) = ranked[0]
  expect found.tones.main?.top == main.top

  listed = ranked.filter(((peak, _)) => found.tones.others.any(other => other.top == peak.top))
  for i, (peak, level) in listed {
    expect found.tones.others[i].top == peak.top
    expect reads_as(word_in(listings.other_tones(found), "{i + 1} ", 2), level)
    expect reads_as(word_in(listings.other_tones(found), "{i + 1} ", 3), level / tone)
  }

  // What the tone is compared with still has all of its bins' power.
  figures = figures_section(found)
  (hiss, second) = (found.budget.noise.power, found.budget.harmonics.power)
  expect reads_as(word_in(figures, "Main tone", 4), tone)
  expect reads_as(word_in(figures, "SNR", 1), tone / hiss)
  expect reads_as(word_in(figures, "SINAD", 1), tone / (hiss + second))
  if second > 0.0 {
    expect reads_as(word_in(figures, "THD", 1), second / tone)
    expect reads_as(word_in(listings.harmonics(found), "2 ", 3), second / tone)
  }

  sfdr = found.ratios.sfdr else panic("there's a spur")
  for (peak, _) in ranked[1..] {
    expect sfdr <= 1.000001 * tone / math.sum(power[peak.first..peak.end])
  }

  expect reads_as(word_in(listings.budget(found), "tone", 2), math.sum(power[main.first..main.end]))
}
