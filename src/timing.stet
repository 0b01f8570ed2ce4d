// Finds a table's rate and its dropouts, from the times of its rows.
import math
import sorted
import ./decimals { Number }
import ./units { Rate }

pub table Unit | seconds: F64 {
  s            | 1.0
  ms           | 1e-3
  us           | 1e-6
  ns           | 1e-9
}

pub type BadTimes =
  | too_few
  | not_later(line: Size)
  | short_step(line: Size, step: F64, usual: F64)
  | rate_out_of_range(measured: F64)
  | wrong_rate(given: F64, measured: F64)

pub BadTimes is Shown {
  fn text(self) -> LogLine {
    match self {
      :too_few => "times need at least two rows of samples"
      :not_later(line) => "line {line} has a time that isn't above the one before"
      :short_step(line, step, usual) =>
        "line {line} comes after a step of {step}, which is under two-thirds of the usual {usual}"
      :rate_out_of_range(measured) =>
        "the times give a rate of {measured} Hz, and it must be from 1e-30 to 1e30"
      :wrong_rate(given, measured) =>
        "--rate is {given} Hz, which is over 1% away from the {measured} Hz that the times give"
    }
  }
}

// `steps` has the time from each row to the next, and `lines` has the line of that next row.
pub type Timeline {
  latest: Number? = none,
  pub readonly steps: List<F64> = [],
  lines: List<Size> = [],
}

pub fn Timeline.new() -> Timeline { Timeline {} }

pub fn Timeline.add(edit self, line_number: Size, time: Number) {
  if @latest is some(earlier) {
    @steps.push(time.minus(earlier))
    @lines.push(line_number)
  }

  @latest = time
}

// The median, or the lower of the middle two.
fn usual_step(take steps: List<F64>) -> F64 {
  middle = (steps.size - 1) / 2
  sorted.select_nth(edit steps, middle, (a, b) => a < b)
  steps[middle]
}

// The most that a step may be off the usual one, as a factor either way.
const step_tolerance = 1.5

fn is_too_short(step: F64, usual: F64) -> Bool {
  step < usual and decimals.product(step, step_tolerance) < usual
}

fn measure_rate(steps: [F64], longest_step: F64, unit: Unit) -> Rate {
  ordinary = steps.filter(step => step <= longest_step)
  rough = F64(ordinary.size) / (math.exact_sum(ordinary) * unit.seconds)

  // The last few digits are only rounding, and mustn't settle a tie.
  measured = decimals.round(decimals.round(rough, 14), 6)
  Rate.of(measured) else fail BadTimes.rate_out_of_range(measured)
}

fn is_within_one_percent(given: Rate, measured: Rate) -> Bool {
  decimals.product(measured, 0.99) <= given <= decimals.product(measured, 1.01)
}

// `rate` is the one in use. A step that's over `longest_step` is a dropout.
pub data Pace { rate: Rate, longest_step: F64, unit: Unit }

pub fn Timeline.find_pace(self, unit: Unit, given_rate: Rate?) -> Pace {
  // Each time is above the one before, and a rate that was given is never replaced.
  claim if succeeds {
    every step in @steps { step > 0.0 }
  }

  claim if succeeds and given_rate is some(given) { result.rate == given }

  if @steps.is_empty() { fail BadTimes.too_few }
  usual = usual_step(@steps)
  for at, step in @steps {
    if not (step > 0.0) { fail BadTimes.not_later(@lines[at]) }
    if is_too_short(step, usual) { fail BadTimes.short_step(@lines[at], step, usual) }
  }

  longest_step = decimals.product(usual, step_tolerance)
  measured = measure_rate(@steps, longest_step, unit)
  rate = given_rate else measured
  if not is_within_one_percent(rate, measured) { fail BadTimes.wrong_rate(rate, measured) }
  Pace { rate, longest_step, unit }
}
