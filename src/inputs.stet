// Reads a file or standard input, and assembles a record from it.
import io
import ./bands { Band }
import ./clipping
import ./columns { Choice, Contents }
import ./differences { Pair }
import ./probes { Probe }
import ./record { Record }
import ./timing { Spacing }
import ./units { Rate }

// The three kinds of input. Only times can do without a rate.
pub type Format =
  | bare_column(rate: Rate)
  | untimed_table(choice: Choice, rate: Rate)
  | timed_table(choice: Choice, unit: timing.Unit, given_rate: Rate?)

pub type LineCount = Int where 0 <= it

// With no path, standard input is read. `clip` is for any probes, and `bands` have to fit the rate
// that any times give.
pub data Request {
  path: Path?,
  skip: LineCount,
  format: Format,
  clip: clipping.Rule,
  bands: List<Band>,
}

// A record and the rate that's in use for it. The difference of two columns has their `probes`.
pub data Input { recording: Record, rate: Rate, probes: Pair<Probe>? }

pub data BandTooHigh { rate: Rate }

pub BandTooHigh is Shown {
  fn text(self) -> LogLine { "--band can't go above half the rate of {@rate} Hz" }
}

// Hands over each line after the skipped ones, with its number in the whole input.
fn for_each_line<E>(request: Request, handle: fn(Size, [u8]) fails E) {
  var line_number: Size = 0
  io.reader_or_stdin(request.path).each_line(line => {
    line_number += 1
    if line_number > request.skip { handle(line_number, line) }
  })
}

fn read_bare_column(request: Request, rate: Rate) -> Input {
  var recording = Record {}
  for_each_line(request, (line_number, line) => recording.add_line(line_number, line))
  Input { recording, rate, probes: none }
}

fn read_rows(request: Request, choice: Choice) -> Contents {
  var reader = columns.Reader(choice)
  for_each_line(request, (line_number, line) => reader.add_line(line_number, line))
  reader.finish()
}

// Makes a record of a table's samples, once any rows in which a probe clipped have been marked.
fn assemble(
  take samples: List<F64>,
  take operands: Pair<List<F64>>?,
  spacing: Spacing,
  rate: Rate,
  clip: clipping.Rule,
) -> Input {
  claim if succeeds { result.rate == rate }
  claim if succeeds {
    if old operands is none {
      result.probes is none
    } else {
      any probes.examine returned pair { identical(result.probes, some(pair)) }
    }
  }

  examined = match take operands {
    some(pair) => some(probes.examine(edit samples, pair, spacing, clip))
    none => none
  }

  Input { recording: spacing.record_of(samples), rate, probes: examined }
}

fn read_untimed_table(request: Request, choice: Choice, rate: Rate) -> Input {
  contents = read_rows(request, choice)
  assemble(contents.samples, contents.operands, :untimed, rate, request.clip)
}

fn read_timed_table(
  request: Request,
  choice: Choice,
  unit: timing.Unit,
  given_rate: Rate?,
) -> Input {
  // The record has the dropouts that its own times show, at the rate that's in use.
  claim if succeeds {
    any read_rows returned contents {
      any timing.with_dropouts(rows, _, _) returned record_made {
        identical(result.recording, record_made)
          and if contents.operands is none {
            identical(rows, contents.samples)
          } else {
            any probes.examine(marked, _, _, _) returned _ { identical(rows, marked) }
          }
      }
    }
  }

  claim before timing.with_dropouts(_, steps, pace_used) {
    any read_rows returned contents {
      identical(steps, contents.timeline.steps)
        and identical(pace_used, contents.timeline.find_pace(unit, given_rate))
    }
  }

  Contents { samples, timeline, operands } = read_rows(request, choice)
  pace = timeline.find_pace(unit, given_rate)
  if not bands.all_fit(request.bands, pace.rate) { fail BandTooHigh { rate: pace.rate } }
  assemble(samples, operands, :timed(timeline, pace), pace.rate, request.clip)
}

pub fn read(request: Request) -> Input {
  // No line that was refused is passed over.
  claim if succeeds { Record.add_line never failed }
  claim if succeeds { columns.Reader.add_line never failed }

  // A rate that's given is the one in use, and there are probes exactly if a column is subtracted.
  claim if succeeds {
    match request.format {
      :bare_column(rate) => result.rate == rate and result.probes is none
      :untimed_table(choice, rate) =>
        result.rate == rate and (result.probes is none) == (choice.minus is none)
      :timed_table(choice, _, given_rate) => (if given_rate is some(rate) { result.rate == rate })
        and bands.all_fit(request.bands, result.rate)
        and (result.probes is none) == (choice.minus is none)
    }
  }

  // The probes are examined in the very rows that were read.
  claim before probes.examine(rows, pair, _, _) {
    any read_rows returned contents {
      identical(rows, contents.samples) and identical(some(pair), contents.operands)
    }
  }

  match request.format {
    :bare_column(rate) => read_bare_column(request, rate)
    :untimed_table(choice, rate) => read_untimed_table(request, choice, rate)
    :timed_table(choice, unit, given_rate) => read_timed_table(request, choice, unit, given_rate)
  }
}
