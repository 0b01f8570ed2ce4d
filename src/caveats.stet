// Notices when the settings don't suit the record, so that a figure could mislead.
import ./peaks { Peak }
import ./tones { Budget, Tones }
import ./welch { Spectrum }

pub table Caveat | message: Str {
  slow_signal    | "The offset's bins hide a drift or a low tone. Try a longer --segment."
  short_segment  | "The segment is too short for this --window to show a tone. Try a longer --segment."
  tone_at_edge   | "The tone is too near 0 Hz or half the rate to be sure of. Try a longer --segment."
  other_at_edge  | "Another tone is too near 0 Hz or half the rate to be sure of. Try a longer --segment."
  few_noise_bins | "Fewer than half of the bins are noise. Try a longer --segment or fewer --harmonics."
  leakage        | "The noise may be largely the tone's own leakage through this --window."
  doubtful_thd   | "Some harmonics are hidden or overlap something, so THD and SINAD may be wrong."
}

// Even a weak low tone matters, since the SNR and the SFDR leave it out. The offset's bins hold
// noise too, so they're weighed against all that's in the tone's bins, and not against its level.
fn hides_slow_signal(spectrum: Spectrum, found: Tones, budget: Budget) -> Bool {
  if spectrum.slow_power <= peaks.rounding_floor(spectrum) { return false }
  rival = if budget.tone.bin_count > 0 { budget.tone.power } else { budget.noise.power }
  spectrum.slow_power > rival or peaks.has_peak_in_offset(spectrum, found.split.noise)
}

// There a tone overlaps the offset, or its own mirror image.
fn is_at_edge(spectrum: Spectrum, peak: Peak) -> Bool {
  reach = spectrum.method.window.reach()
  not (2 * reach <= peak.top < spectrum.power.size - reach)
}

pub fn find(spectrum: Spectrum, found: Tones, budget: Budget) -> List<Caveat> {
  window = spectrum.method.window
  var caveats = List<Caveat>()
  if hides_slow_signal(spectrum, found, budget) { caveats.push(:slow_signal) }

  // A tone could fill every bin above the offset's, and so have no background to stand out from.
  tone_width = 2 * window.reach() + 1
  if spectrum.power.size - window.reach() <= tone_width { caveats.push(:short_segment) }

  if found.main is some(tone) and is_at_edge(spectrum, tone) { caveats.push(:tone_at_edge) }
  if found.others.any(peak => is_at_edge(spectrum, peak)) { caveats.push(:other_at_edge) }
  if 2 * budget.noise.bin_count < spectrum.power.size { caveats.push(:few_noise_bins) }

  // A tenth of the noise would move the SNR by about half a decibel.
  leaked = budget.tone.power * window.leakage
  if budget.noise.bin_count > 0 and leaked > 0.1 * budget.noise.power { caveats.push(:leakage) }
  if found.overtones.any(overtone => overtone.clarity is :crowded | :hidden) {
    caveats.push(:doubtful_thd)
  }

  caveats
}
