// Finds a table's rate and its dropouts, from the times of its rows.
import math
import sorted
import ./decimals { Number }
import ./record { Omission, Record }
import ./units { Rate }

pub table Unit | seconds: F64 {
  s            | 1.0
  ms           | 1e-3
  us           | 1e-6
  ns           | 1e-9
}

pub type BadTimes =
  | too_few
  | not_later(line: Size)
  | short_step(line: Size, step: F64, usual: F64)
  | rate_out_of_range(measured: F64)
  | wrong_rate(given: F64, measured: F64)
  | too_long

pub BadTimes is Shown {
  fn text(self) -> LogLine {
    match self {
      :too_few => "times need at least two rows of samples"
      :not_later(line) => "line {line} has a time that isn't above the one before"
      :short_step(line, step, usual) =>
        "line {line} comes after a step of {step}, which is under two-thirds of the usual {usual}"
      :rate_out_of_range(measured) =>
        "the times give a rate of {measured} Hz, and it must be from 1e-30 to 1e30"
      :wrong_rate(given, measured) =>
        "--rate is {given} Hz, which is over 1% away from the {measured} Hz that the times give"
      :too_long => "with its dropouts, the record has over 10^15 samples"
    }
  }
}

// `steps` has the time from each row to the next, and `lines` has the line of that next row.
pub type Timeline {
  latest: Number? = none,
  pub readonly steps: List<F64> = [],
  lines: List<Size> = [],
}

pub fn Timeline.new() -> Timeline { Timeline {} }

pub fn Timeline.add(edit self, line_number: Size, time: Number) {
  if @latest is some(earlier) {
    @steps.push(time.minus(earlier))
    @lines.push(line_number)
  }

  @latest = time
}

// The median, or the lower of the middle two.
fn usual_step(take steps: List<F64>) -> F64 {
  middle = (steps.size - 1) / 2
  sorted.select_nth(edit steps, middle, (a, b) => a < b)
  steps[middle]
}

// The most that a step may be off the usual one, as a factor either way.
const step_tolerance = 1.5

fn is_too_short(step: F64, usual: F64) -> Bool {
  step < usual and decimals.product(step, step_tolerance) < usual
}

fn measure_rate(steps: [F64], longest_step: F64, unit: Unit) -> Rate {
  ordinary = steps.filter(step => step <= longest_step)
  rough = F64(ordinary.size) / (math.exact_sum(ordinary) * unit.seconds)

  // The last few digits are only rounding, and mustn't settle a tie.
  measured = decimals.round(decimals.round(rough, 14), 6)
  Rate.of(measured) else fail BadTimes.rate_out_of_range(measured)
}

fn is_within_one_percent(given: Rate, measured: Rate) -> Bool {
  decimals.product(measured, 0.99) <= given <= decimals.product(measured, 1.01)
}

// `rate` is the one in use. A step that's over `longest_step` is a dropout.
pub data Pace { rate: Rate, longest_step: F64, unit: Unit }

pub fn Timeline.find_pace(self, unit: Unit, given_rate: Rate?) -> Pace {
  // Each time is above the one before, and a rate that was given is never replaced.
  claim if succeeds {
    every step in @steps { step > 0.0 }
  }

  claim if succeeds and given_rate is some(given) { result.rate == given }

  if @steps.is_empty() { fail BadTimes.too_few }
  usual = usual_step(@steps)
  for at, step in @steps {
    if not (step > 0.0) { fail BadTimes.not_later(@lines[at]) }
    if is_too_short(step, usual) { fail BadTimes.short_step(@lines[at], step, usual) }
  }

  longest_step = decimals.product(usual, step_tolerance)
  measured = measure_rate(@steps, longest_step, unit)
  rate = given_rate else measured
  if not is_within_one_percent(rate, measured) { fail BadTimes.wrong_rate(rate, measured) }
  Pace { rate, longest_step, unit }
}

const max_samples = 1_000_000_000_000_000

fn Pace.count_missing(self, dropout: F64) -> Int {
  seconds = decimals.product(dropout, @unit.seconds)
  missing = max(decimals.product(seconds, @rate).round() - 1.0, 1.0)
  missing.to_int(1, max_samples) else fail BadTimes.too_long
}

// Where a row's sample belongs, if each dropout before it takes one place.
spec fn place_of(row: Int, steps: [F64], pace: Pace) -> Int {
  row + steps[..row].count(step => step > pace.longest_step)
}

// Makes a record of the rows' samples, with a gap for each dropout.
pub fn with_dropouts(samples: [F64], steps: [F64], pace: Pace) -> Record {
  require samples.size == steps.size + 1

  // Every row's sample is kept, in order, and a dropout takes one place however long it is.
  claim if succeeds {
    result.samples.size == place_of(steps.size, steps, pace) + 1 and every row in 0..samples.size {
      identical(result.samples[place_of(row, steps, pace)], samples[row])
    }
  }

  // A missing sample parts the rows on either side of a dropout, so no segment can span it.
  claim if succeeds {
    every row in 0..steps.size {
      if steps[row] > pace.longest_step { result.samples[place_of(row, steps, pace) + 1].is_nan() }
    }
  }

  var recording = Record { samples: [samples[0]] }, size = samples.size
  for row, step in steps {
    if step > pace.longest_step {
      missing = pace.count_missing(step)
      size += missing
      if size > max_samples { fail BadTimes.too_long }
      recording.omissions.push(Omission { at: recording.samples.size, count: missing - 1 })
      recording.samples.push(F64.nan())
    }

    recording.samples.push(samples[row + 1])
  }

  recording
}

// Without times, a table's rows are taken to follow each other with no dropout.
pub type Spacing = untimed | timed(timeline: Timeline, pace: Pace)

// Makes a record of one of the table's columns.
pub fn Spacing.record_of(self, take column: List<F64>) -> Record {
  match self {
    :untimed => Record { samples: column }
    :timed(timeline, pace) => with_dropouts(column, timeline.steps, pace)
  }
}
