// Words the results.
import ./analysis { Analysis, Settings, Survey }
import ./clipping { Limits }
import ./plot
import ./suspicions { Suspicions }
import ./listings
import ./units { format_decibels, significant }

const label_width = 13

fn labeled(label: Str, text: Str) -> Text { "{label.pad_end(label_width)}{text}\n" }

fn sample_count(count: Int) -> Text { count.with_noun("sample", "samples") }

fn describe_gaps(survey: Survey) -> Text {
  if survey.gaps == 0 { return "none" }
  "{survey.gaps.with_commas()}, with {sample_count(survey.missing)} missing"
}

fn describe_limits(limits: Limits, place: Str = "") -> List<Text> {
  var sides = List<Text>()
  if limits.low.is_finite() { sides.push("at or below {limits.low}{place}") }
  if limits.high.is_finite() { sides.push("at or above {limits.high}{place}") }
  sides
}

// How a limit or a warning says which probe it's about.
const in_plus = " in --column"
const in_minus = " in --minus"

fn describe_clipping(survey: Survey) -> Text {
  count = sample_count(survey.clipped)
  sides = match (survey.clip, survey.probes) {
    (:given(limits), _) => describe_limits(limits)
    (:guess, none) => describe_limits(survey.limits)
    (:guess, some(pair)) =>
      describe_limits(pair.plus.limits, in_plus) + describe_limits(pair.minus.limits, in_minus)
  }

  thresholds = sides.join(", or ")
  match (survey.clip, sides.is_empty()) {
    (:guess, true) => "{count} (no flat tops were found; --clip sets the limits)"
    (:guess, false) => "{count} {thresholds} (guessed from flat tops; --clip sets the limits)"
    (:given(_), true) => "{count} (no limits)"
    (:given(_), false) => "{count} {thresholds}"
  }
}

pub fn record_section(survey: Survey, settings: Settings) -> Text {
  seconds = significant(F64(survey.samples) / settings.rate)
  labeled("Record", "{sample_count(survey.samples)} at {settings.rate} Hz, {seconds} s")
    + labeled("Gaps", describe_gaps(survey))
    + labeled("Clipped", describe_clipping(survey))
}

fn method_section(found: Analysis) -> Text {
  spectrum = found.spectrum
  shape = spectrum.method.shape
  count = spectrum.segment_count.with_commas()
  overlap = (shape.length - shape.hop).with_commas()
  bins = spectrum.power.size.with_commas()
  labeled("Segments", "{count} averaged, covering {sample_count(spectrum.covered_samples)}")
    + labeled(
      "Window",
      "{spectrum.method.window.title}, {sample_count(shape.length)}, overlapping by {overlap}",
    )
    + labeled("Bins", "{bins}, {significant(found.axis.bin_width())} Hz apart")
    + labeled("Levels", "0 dB is a mean square of 1, in the samples' own unit")
}

fn describe_offset(found: Analysis) -> Text {
  edge = found.axis.format_bins(F64(found.budget.offset.bin_count))
  "{significant(found.spectrum.mean)} (it has the bins below {edge} Hz)"
}

fn describe_tone(found: Analysis) -> Text {
  peak = found.tones.main else return "none found"
  amplitude = significant((2.0 * peak.level).sqrt())
  hertz = found.axis.format_bins(peak.position)
  "{hertz} Hz, {format_decibels(peak.level)} dB, amplitude {amplitude}"
}

fn describe_floor(found: Analysis) -> Text {
  floor = found.floor else return "not measured"
  median = format_decibels(floor.median / found.axis.bin_width())
  mean = format_decibels(floor.mean / found.axis.bin_width())
  "{median} dB/Hz (the median of the noise bins; their mean is {mean})"
}

fn describe_ratio(ratio: F64?) -> Text {
  if ratio is some(value) { "{format_decibels(value)} dB" } else { "not measured" }
}

fn figures_section(found: Analysis) -> Text {
  ratios = found.ratios
  total = found.spectrum.total_power()
  var snr = describe_ratio(ratios.snr), thd = describe_ratio(ratios.thd)
  if ratios.full_band_snr is some(ratio) {
    snr += " ({format_decibels(ratio)} if the floor goes on under the other bins)"
  }

  if ratios.thd is some(ratio) { thd += ", {significant(100.0 * ratio.sqrt(), 4)}%" }
  labeled("Total", "{format_decibels(total)} dB, RMS {significant(total.sqrt())}")
    + labeled("Offset", describe_offset(found))
    + labeled("Main tone", describe_tone(found))
    + labeled("Noise floor", describe_floor(found))
    + labeled("SNR", snr)
    + labeled("THD", thd)
    + labeled("SINAD", describe_ratio(ratios.sinad))
    + labeled("SFDR", describe_ratio(ratios.sfdr))
}

fn describe_suspicions(suspected: Suspicions, column: Str = "") -> Text {
  var text = ""
  for pile in suspected.pile_ups {
    count = sample_count(pile.count)
    advice = "If they're clipped, give --clip that limit."
    text += labeled("Warning", "{count}{column} are exactly {pile.level}. {advice}")
  }

  if suspected.zero_runs is some(runs) {
    place = "in runs of zeros, the first at sample {(runs.first + 1).with_commas()}"
    advice = "If they're dropouts, write nan there."
    text += labeled("Warning", "{sample_count(runs.count)}{column} are {place}. {advice}")
  }

  text
}

fn warnings_section(survey: Survey, found: Analysis) -> Text {
  var text = ""
  if survey.probes is some(pair) {
    text += describe_suspicions(pair.plus.suspicions, in_plus)
    text += describe_suspicions(pair.minus.suspicions, in_minus)
  }

  text += describe_suspicions(survey.suspicions)
  for caveat in found.warnings { text += labeled("Warning", caveat.message) }
  text
}

pub fn render(survey: Survey, found: Analysis, settings: Settings) -> Text {
  sections: List<Text> = [
    record_section(survey, settings) + method_section(found),
    figures_section(found),
    warnings_section(survey, found),
    listings.harmonics(found),
    listings.other_tones(found),
    listings.budget(found),
    listings.band_powers(found, settings.bands),
    plot.draw(found),
  ]
  sections.filter(section => not section.is_empty()).join("\n")
}
