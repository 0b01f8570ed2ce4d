// The noise floor, and the ratios that say how pure the main tone is. All are powers, not decibels.
import ./peaks
import ./tones { Budget, Share, Tones }
import ./welch { Spectrum }

// The power in one noise bin. Unlike the mean, the median isn't raised by a few other tones.
pub data Floor { median: F64, mean: F64 }

pub fn noise_floor(spectrum: Spectrum, noise_bins: [Int]) -> Floor? {
  median = try peaks.median(noise_bins.map(bin => spectrum.power[bin]))
  Floor { median, mean: tones.share_of(spectrum, noise_bins).power / F64(noise_bins.size) }
}

// A ratio is none if there's no tone, or no bin to compare it with.
pub data Ratios {
  snr: F64? = none,
  full_band_snr: F64? = none,
  thd: F64? = none,
  sinad: F64? = none,
  sfdr: F64? = none,
}

// The noise bins around the highest one, as if that were a tone.
fn highest_noise(spectrum: Spectrum, noise_bins: [Int]) -> Share? {
  top = try noise_bins.max_by(bin => spectrum.power[bin])
  reach = spectrum.method.window.reach()
  tones.share_of(spectrum, noise_bins.filter(bin => (bin - top).abs() <= reach))
}

fn strongest_spur(spectrum: Spectrum, found: Tones) -> F64? {
  var shares = found.overtones.map(overtone => overtone.share).filter(share => share.bin_count > 0)
  if highest_noise(spectrum, found.split.noise) is some(share) { shares.push(share) }
  var powers = shares.map(share => share.power)

  // A harmonic's share is less than its whole peak if it has lost bins to a neighbor.
  if found.runner_up is some(peak) { powers.push(peak.power) }
  try powers.max_by(power => power)
}

pub fn ratios(spectrum: Spectrum, found: Tones, budget: Budget, floor: Floor?) -> Ratios {
  var measured = Ratios {}
  tone = found.main?.level else return measured
  if budget.harmonics.bin_count > 0 { measured.thd = budget.harmonics.power / tone }
  measured.sfdr = strongest_spur(spectrum, found).map(spur => tone / spur)
  if floor is some(per_bin) {
    // Noise goes on under the other bins, where it can't be measured. That flatters the plain SNR.
    unseen_noise = per_bin.median * F64(spectrum.power.size - budget.noise.bin_count)
    measured.snr = tone / budget.noise.power
    measured.full_band_snr = tone / (budget.noise.power + unseen_noise)
    measured.sinad = tone / (budget.noise.power + budget.harmonics.power)
  }

  measured
}
