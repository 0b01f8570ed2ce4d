// Takes a record through each stage, and gathers what the report needs.
import ./bands { Band }
import ./caveats { Caveat }
import ./clipping { Limits }
import ./differences { Pair }
import ./probes { Probe }
import ./quality { Floor, Ratios }
import ./record { Record }
import ./suspicions { Suspicions }
import ./tones { Budget, Tones }
import ./units { Axis, Rate }
import ./welch { Method, Spectrum }

pub data Settings { rate: Rate, method: Method, highest_order: Int, bands: List<Band> }

// What the record holds, which is known even if it's then refused. It has `probes` if it's the
// difference of two columns, and then `clip` was applied to those.
pub data Survey {
  samples: Size,
  gaps: Int,
  missing: Int,
  clip: clipping.Rule,
  limits: Limits,
  clipped: Int,
  suspicions: Suspicions,
  probes: Pair<Probe>?,
}

pub fn survey(recording: Record, take probes: Pair<Probe>?, clip: clipping.Rule) -> Survey {
  claim identical(
    result.limits,
    if old probes is none { clip.limits_for(recording.samples) } else { Limits {} },
  )

  claim (result.suspicions.zero_runs is not none)
    == (suspicions.has_zero_run(recording.samples) and not result.limits.clips(0.0))

  samples = recording.samples

  // A difference was never recorded, so only its probes can clip.
  (limits, suspected) = if probes is none {
    own = clip.limits_for(samples)
    (own, suspicions.find(recording, clip, own))
  } else {
    (Limits {}, Suspicions { zero_runs: suspicions.find_zero_runs(recording, Limits {}) })
  }

  Survey {
    samples: samples.size + recording.omitted(),
    gaps: record.count_gaps(samples),
    missing: record.count_missing(samples) + recording.omitted(),
    clip,
    limits,
    clipped: samples.count(sample => limits.clips(sample)),
    suspicions: suspected,
    probes,
  }
}

pub data Analysis {
  axis: Axis,
  spectrum: Spectrum,
  tones: Tones,
  budget: Budget,
  floor: Floor?,
  ratios: Ratios,
  warnings: List<Caveat>,
}

pub fn analyze(recording: Record, limits: Limits, settings: Settings) -> Analysis {
  // The four shares that are reported have no bin in common, and leave none out.
  claim if succeeds {
    every bin: Int {
      result.budget.times_counted(bin) == if 0 <= bin < result.spectrum.power.size { 1 } else { 0 }
    }
  }

  // So the numbers of bins that are printed beside them add up.
  claim if succeeds { result.budget.bin_count() == result.spectrum.power.size }

  // Those shares are the ones that were measured, in the spectrum that was averaged.
  claim if succeeds {
    (any welch.estimate returned averaged { identical(result.spectrum, averaged) })
      and identical(result.tones, tones.measure(result.spectrum, settings.highest_order))
      and identical(result.budget, tones.budget(result.spectrum, result.tones.split))
  }

  // THD gets a warning exactly when a harmonic is hidden or overlaps something.
  claim if succeeds {
    result.warnings.has(:doubtful_thd)
      == any overtone in result.tones.overtones { overtone.clarity is not :clear | :no_peak }
  }

  // There's a warning exactly when any other tone reaches the offset's bins, or past the last bin.
  claim if succeeds {
    reach = settings.method.window.reach()
    result.warnings.has(:other_at_edge) == any peak in result.tones.others {
      peak.top - reach < reach or peak.top + reach >= result.spectrum.power.size
    }
  }

  claim if fails { welch.estimate failed _ }

  spectrum = welch.estimate(recording.samples, limits, settings.method, recording.omitted())
  axis = Axis { rate: settings.rate, length: spectrum.length() }
  found = tones.measure(spectrum, settings.highest_order)
  budget = tones.budget(spectrum, found.split)
  floor = quality.noise_floor(spectrum, found.split.noise)
  ratios = quality.ratios(spectrum, found, budget, floor)
  warnings = caveats.find(spectrum, found, budget)
  Analysis { axis, spectrum, tones: found, budget, floor, ratios, warnings }
}
