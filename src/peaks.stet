// Finds the tones in a spectrum: the narrow peaks that stand out from the bins around them.
import math
import ./welch { Spectrum }

// A peak spreads over the bins `first..end`. `position` is its center, in fractions of a bin.
// `power` is all that those bins hold, and `level` is the tone's own, without the noise under it.
pub data Peak { top: Int, first: Int, end: Int, position: F64, power: F64, level: F64 }

type Summit { bin: Int, background: F64 }

// How many bins on each side of a peak it's compared with. Another tone fills less than half.
const neighborhood = 48

// Below this power, a peak may be no more than rounding. A sine that was computed in floats has
// spurs from the rounding of its phase. An offset leaves only the transform's rounding, which is
// about 1e-31 of its power, while a sine of 1e-13 of it has over 1e-27 in its top bin.
pub fn rounding_floor(spectrum: Spectrum) -> F64 {
  total = spectrum.total_power()
  is_mostly_offset = spectrum.mean * spectrum.mean >= total / 2.0
  total * if is_mostly_offset { 1e-28 } else { 1e-24 }
}

pub fn median(values: [F64]) -> F64? {
  sorted = values.sorted_by(value => value)
  if sorted.is_empty() { return none }
  (sorted[(sorted.size - 1) / 2] + sorted[sorted.size / 2]) / 2.0
}

// How many times its background a peak has to be. Noise is ragged in a single segment and smooths
// out with averaging, so this falls from 20 dB to 3 dB. Overlap adds no new samples, so it's left
// out.
fn needed_prominence(spectrum: Spectrum) -> F64 {
  independent_segments = F64(spectrum.covered_samples) / F64(spectrum.length())
  max(2.0, 1.0 + 99.0 / independent_segments)
}

// The offset's bins, which are those below `reach`, are left out so that a large offset doesn't
// hide a low tone. The bin just before still counts, or the slope down from them would look like a
// peak.
fn is_summit(power: [F64], bin: Int, reach: Size) -> Bool {
  height = power[bin]
  power[bin - 1] < height
    and power[max(reach, bin - reach)..bin].all(other => other < height)
    and power[bin..min(power.size, bin + reach + 1)].all(other => other <= height)
}

// Takes the higher side, so that the edge of a filter's passband isn't a peak. Near an end of the
// spectrum one side is too short to trust by itself, and the two are pooled.
fn background(power: [F64], bin: Int, reach: Size) -> F64? {
  below = power[reach..max(reach, bin - reach)].last_items(neighborhood)
  above = power[min(power.size, bin + reach + 1)..].first_items(neighborhood)
  if below.size < neighborhood or above.size < neighborhood { return median(below + above) }
  max(try median(below), try median(above))
}

fn find_summits(spectrum: Spectrum) -> List<Summit> {
  claim every summit in result {
    spectrum.method.window.reach() <= summit.bin < spectrum.power.size
  }

  claim every i in 0..result.size {
    every j in 0..i { result[j].bin < result[i].bin }
  }

  power = spectrum.power
  reach = spectrum.method.window.reach()
  prominence = needed_prominence(spectrum)
  lowest = rounding_floor(spectrum)
  var summits = List<Summit>()
  for bin in reach..power.size {
    if power[bin] <= lowest or not is_summit(power, bin, reach) { continue }
    if background(power, bin, reach) is some(around) and power[bin] > prominence * around {
      summits.push(Summit { bin, background: around })
    }
  }

  summits
}

// Whether what varies in the offset's bins stands out from the nearest noise, as a tone would.
pub fn has_peak_in_offset(spectrum: Spectrum, noise_bins: [Int]) -> Bool {
  nearest = noise_bins.first_items(neighborhood).map(bin => spectrum.power[bin])
  around = median(nearest) else return false
  height = spectrum.slow_power / F64(spectrum.method.window.reach())
  height > needed_prominence(spectrum) * around
}

// The tone's level is the power above the background, and its position is that power's center of
// mass. For these windows, that's a sine's frequency.
fn measure(power: [F64], summit: Summit, first: Int, end: Int) -> Peak {
  var mass = 0.0, moment = 0.0
  for bin in first..end {
    excess = max(power[bin] - summit.background, 0.0)
    mass += excess
    moment += excess * F64(bin - summit.bin)
  }

  position = F64(summit.bin) + moment / mass
  Peak { top: summit.bin, first, end, position, power: math.sum(power[first..end]), level: mass }
}

// The peak at `top` is nearer to the bin than the one at `rival`, or as near and no higher up.
spec fn is_nearer(top: Int, rival: Int, bin: Int) -> Bool {
  (top - bin).abs() < (rival - bin).abs()
    or ((top - bin).abs() == (rival - bin).abs() and top <= rival)
}

// A peak has the bins that the window spreads it over, apart from the offset's and any that are
// nearer to another of `peaks`.
pub spec fn is_own_bin(spectrum: Spectrum, peaks: [Peak], top: Int, bin: Int) -> Bool {
  reach = spectrum.method.window.reach()
  reach <= bin < spectrum.power.size
    and (top - bin).abs() <= reach
    and every rival in peaks { is_nearer(top, rival.top, bin) }
}

// Returns the peaks, highest level first. Two that are close split the bins between them.
pub fn find(spectrum: Spectrum) -> List<Peak> {
  claim every peak in result {
    every bin: Int {
      (peak.first <= bin < peak.end) == is_own_bin(spectrum, result, peak.top, bin)
    }
  }

  // No peak loses its own top, and no bin's power is in two peaks.
  claim every peak in result { peak.first <= peak.top < peak.end }
  claim every i, peak in result {
    every other in result[..i] { other.end <= peak.first or peak.end <= other.first }
  }

  // None is stronger than the first.
  claim every peak in result { not (peak.level > result[0].level) }

  power = spectrum.power
  reach = spectrum.method.window.reach()
  summits = find_summits(spectrum)
  var peaks = List<Peak>()
  for i, summit in summits {
    // Each peak so far is at its summit, and ends where a neighbor becomes nearer. Saying so here
    // keeps the proof quick.
    invariant peaks.size == i
    invariant every j, peak in peaks {
      peak.top == summits[j].bin
        and peak.first == max(
          max(reach, peak.top - reach),
          if j == 0 { 0 } else { (summits[j - 1].bin + peak.top) / 2 + 1 },
        )
        and peak.end == min(
          min(power.size, peak.top + reach + 1),
          if j + 1 == summits.size { power.size } else { (peak.top + summits[j + 1].bin) / 2 + 1 },
        )
    }

    top = summit.bin
    var first = max(reach, top - reach), end = min(power.size, top + reach + 1)
    if summits.get(i - 1) is some(before) { first = max(first, (before.bin + top) / 2 + 1) }
    if summits.get(i + 1) is some(after) { end = min(end, (top + after.bin) / 2 + 1) }
    peaks.push(measure(power, summit, first, end))
  }

  // The rule holds while the peaks are in order of frequency, and sorting doesn't change it.
  prove every peak in peaks {
    every bin: Int {
      (peak.first <= bin < peak.end) == is_own_bin(spectrum, peaks, peak.top, bin)
    }
  }

  peaks.sort_by(peak => -peak.level)
  peaks
}
