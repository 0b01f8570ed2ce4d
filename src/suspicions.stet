// Looks for signs of the clipping and the dropouts that a record doesn't mark.
import ./clipping { Limits, Rule }
import ./record { Record }

pub data Suspicions { pile_ups: List<PileUp> = [], zero_runs: ZeroRuns? = none }

// A value, and how many samples have it.
pub data PileUp { level: F64, count: Int }

// A rail has at least this many samples on it, and fewer than this many glitches beyond it.
const rail_samples = 10

// A rounded sine has its top value up to about 2.5 times as often as the next one.
const pile_up_ratio = 3

// The outermost values of the samples that are neither missing nor clipped, from the outside in.
// There are enough for the most glitches, a rail, and the value that's next to it. `side` is 1 for
// the high end, and -1 for the low end.
fn outermost(samples: [F64], limits: Limits, side: F64) -> List<PileUp> {
  var piles = List<PileUp>(), cutoff = -F64.infinity()
  for sample in samples {
    if side * sample < cutoff or sample.is_nan() or limits.clips(sample) { continue }
    at = piles.partition_point(pile => side * pile.level > side * sample)
    if at < piles.size and piles[at].level == sample {
      piles[at].count += 1
    } else {
      piles.insert(at, PileUp { level: sample, count: 1 })
      piles.truncate(rail_samples + 1)
      if piles.get(rail_samples) is some(innermost) { cutoff = side * innermost.level }
    }
  }

  piles
}

// Clipping that the limits miss piles samples up on one value. So does a perfect sine that repeats
// exactly, which is why this is only a suspicion. Lower values come first.
fn find_pile_ups(samples: [F64], clip: Rule, limits: Limits) -> List<PileUp> {
  var found = List<PileUp>()
  if clip == :given(Limits {}) { return found }
  for (side, limit) in [(-1.0, limits.low), (1.0, limits.high)] {
    piles = outermost(samples, limits, side)
    var beyond = 0
    for at, pile in piles {
      is_rail = pile.count >= rail_samples and beyond < rail_samples

      // A high tone can clip for just a sample or two at a time, which leaves no flat top.
      is_brief = clip is :guess and not limit.is_finite() and beyond == 0
      stands_out = pile.count >= pile_up_ratio * (piles.get(at + 1)?.count else 1)
      if (is_rail or is_brief) and stands_out { found.push_unique(pile) }
      beyond += pile.count
    }
  }

  found.sorted_by(pile => pile.level)
}

// How many samples are in long runs of zeros, and the index of the first.
pub data ZeroRuns { count: Int, first: Int }

const zero_run_samples = 16

pub spec fn has_zero_run(samples: [F64]) -> Bool {
  any start in 0..samples.size - 15 {
    every at in start..start + 16 { samples[at] == 0.0 }
  }
}

// Some recorders fill a dropout with zeros. They may also be real silence, so they aren't a gap.
fn count_zero_runs(samples: [F64]) -> ZeroRuns? {
  claim (result is not none) == has_zero_run(samples)

  var found: ZeroRuns? = none, in_a_row = 0
  for at, sample in samples {
    invariant 0 <= in_a_row <= at and every i in at - in_a_row..at { samples[i] == 0.0 }
    invariant in_a_row == at or samples[at - in_a_row - 1] != 0.0

    in_a_row = if sample == 0.0 { in_a_row + 1 } else { 0 }
    if in_a_row < zero_run_samples { continue }
    runs = found else ZeroRuns { count: 0, first: at + 1 - in_a_row }

    // A run's first samples are counted together, once it's long enough.
    added = if in_a_row == zero_run_samples { in_a_row } else { 1 }
    found = ZeroRuns { ..runs, count: runs.count + added }
  }

  found
}

// Where 0 is clipped, those samples are left out anyway.
pub fn find_zero_runs(recording: Record, limits: Limits) -> ZeroRuns? {
  if limits.clips(0.0) { return none }
  runs = try count_zero_runs(recording.samples)
  ZeroRuns { ..runs, first: runs.first + recording.omitted_before(runs.first) }
}

// `limits` are those that `clip` gives for this record.
pub fn find(recording: Record, clip: Rule, limits: Limits) -> Suspicions {
  Suspicions {
    pile_ups: find_pile_ups(recording.samples, clip, limits),
    zero_runs: find_zero_runs(recording, limits),
  }
}
