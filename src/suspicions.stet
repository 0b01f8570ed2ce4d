// Looks for signs of the clipping and the dropouts that a record doesn't mark.
import ./clipping { Limits, PileUp }
import ./record { Record, ZeroRuns }

pub data Suspicions { pile_ups: List<PileUp> = [], zero_runs: ZeroRuns? = none }

// `limits` are those that `clip` gives for this record.
pub fn find(recording: Record, clip: clipping.Rule, limits: Limits) -> Suspicions {
  samples = recording.samples
  zero_runs = if limits.clips(0.0) { none } else { record.find_zero_runs(samples) }
  Suspicions {
    pile_ups: clip.suspicions(samples, limits),
    zero_runs: zero_runs.map(runs => ZeroRuns {
      ..runs,
      first: runs.first + recording.omitted_before(runs.first),
    }),
  }
}
