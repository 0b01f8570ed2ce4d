// Looks for signs of the clipping and the dropouts that a record doesn't mark.
import ./clipping { Limits, PileUp }
import ./record { Record, ZeroRuns }

pub data Suspicions { pile_ups: List<PileUp> = [], zero_runs: ZeroRuns? = none }

pub fn find_zeros(recording: Record, limits: Limits) -> ZeroRuns? {
  if limits.clips(0.0) { return none }
  runs = try record.find_zero_runs(recording.samples)
  ZeroRuns { ..runs, first: runs.first + recording.omitted_before(runs.first) }
}

// `limits` are those that `clip` gives for this record.
pub fn find(recording: Record, clip: clipping.Rule, limits: Limits) -> Suspicions {
  Suspicions {
    pile_ups: clip.suspicions(recording.samples, limits),
    zero_runs: find_zeros(recording, limits),
  }
}
