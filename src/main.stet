// The command: reads the options and the record, and prints the report.
import cli
import io
import ./analysis { Settings }
import ./bands { Band }
import ./clipping { Limits }
import ./columns { Choice }
import ./differences { Pair }
import ./probes { Probe }
import ./record { Record }
import ./report
import ./segments { Percent, Shape }
import ./timing { Spacing }
import ./units { Rate }
import ./welch { Method }
import ./window { Window }

// In a shorter segment, the offset alone would take nearly every bin.
type SegmentLength = Int where 16 <= it
type Order = Int where 1 <= it
type LineCount = Int where 0 <= it

// Averages the spectra of a recording, and reports its tones, harmonics, noise and distortion.
// FILE, or standard input, has one sample on each line. A blank line, nan, NA or #N/A is a gap.
// With --column it's a table, separated by tabs, semicolons, commas or spaces.
data Options {
  file: cli.FileOrDash?,
  rate: Rate?,  // samples per second, which is needed unless there's --time
  column: Text?,  // the table's column of samples: a number from 1, or a name in its header
  minus: Text?,  // another column, whose value in each row is subtracted from that one's
  time: Text?,  // the table's column of times, which give its rate and its dropouts
  time_unit: timing.Unit?,  // the unit of those times, if it isn't s
  skip: LineCount = 0,  // lines to pass over at the start
  segment: SegmentLength = 4096,  // samples in each segment
  overlap: Percent = 50,  // how much of a segment the next one shares
  window: Window = :blackman_harris7,  // the taper
  clip: clipping.Rule = :guess,  // where samples clip: LEVEL for ±LEVEL, LOW:HIGH, auto or none
  harmonics: Order = 10,  // the highest harmonic to measure
  bands: List<Band>,  // a band to add up, in Hz, in place of the octaves
}
  where rate is not none or time is not none, "--rate is needed",
    time is none or column is not none, "--time needs --column",
    time is none or time != column, "--column and --time can't be the same column",
    minus is none or column is not none, "--minus needs --column",
    minus is none or minus != column, "--column and --minus can't be the same column",
    minus is none or minus != time, "--time and --minus can't be the same column",
    time_unit is none or time is not none, "--time-unit needs --time",
    harmonics <= segment, "--harmonics can't be above --segment",
    rate is not some(given) or bands_fit(bands, given), "--band can't go above half the rate"

fn bands_fit(bands: [Band], rate: Rate) -> Bool { bands.all(band => band.high <= rate / 2.0) }

Options is cli.Cli {
  file as "FILE",
  rate as "-r --rate HZ",
  column as "--column C",
  minus as "--minus C",
  time as "--time C",
  time_unit as "--time-unit",
  skip as "--skip N",
  segment as "-n --segment N",
  overlap as "--overlap PERCENT",
  window as "-w --window",
  clip as "-c --clip LIMITS",
  harmonics as "--harmonics N",
  bands as "-b --band LOW:HIGH"
}

fn Options.settings(self, rate: Rate) -> Settings {
  method = Method { shape: Shape.overlapping(@segment, @overlap), window: @window }
  Settings { rate, method, highest_order: @harmonics, bands: @bands }
}

const refused: u8 = 1
const unreadable: u8 = 2
const wrong_option: u8 = 2
const output_lost: u8 = 3

// Hands over each line after the skipped ones, with its number in the whole input.
fn for_each_line<E>(options: Options, handle: fn(Size, [u8]) fails E) {
  var line_number: Size = 0
  io.reader_or_stdin(options.file?.path()).each_line(line => {
    line_number += 1
    if line_number > options.skip { handle(line_number, line) }
  })
}

fn read_bare_column(options: Options) -> Record {
  var recording = Record {}
  for_each_line(options, (line_number, line) => recording.add_line(line_number, line))
  recording
}

fn read_table(options: Options, choice: Choice) -> columns.Contents {
  var reader = columns.Reader(choice)
  for_each_line(options, (line_number, line) => reader.add_line(line_number, line))
  reader.finish()
}

// A record and the rate that's in use for it. It has `probes` if it's the difference of two
// columns.
data Input { recording: Record, rate: Rate, probes: Pair<Probe>? }

fn assemble(
  take samples: List<F64>,
  take operands: Pair<List<F64>>?,
  spacing: Spacing,
  rate: Rate,
  clip: clipping.Rule,
) -> Input {
  claim if succeeds { result.rate == rate }
  claim if succeeds {
    if old operands is none {
      result.probes is none
    } else {
      any probes.examine returned pair { identical(result.probes, some(pair)) }
    }
  }

  examined = match take operands {
    some(pair) => some(probes.examine(edit samples, pair, spacing, clip))
    none => none
  }

  Input { recording: spacing.record_of(samples), rate, probes: examined }
}

data BandTooHigh { rate: Rate }

fn read_timed_table(options: Options, choice: Choice) -> Input {
  // The record has the dropouts that its own times show, at the rate that's in use.
  claim if succeeds {
    any read_table returned table_contents {
      any timing.with_dropouts(rows, _, _) returned record_made {
        identical(result.recording, record_made)
          and if table_contents.operands is none {
            identical(rows, table_contents.samples)
          } else {
            any probes.examine(marked, _, _, _) returned _ { identical(rows, marked) }
          }
      }
    }
  }

  claim before timing.with_dropouts(_, row_steps, pace) {
    any read_table returned table_contents {
      identical(row_steps, table_contents.timeline.steps)
        and identical(
          pace,
          table_contents.timeline.find_pace(options.time_unit else :s, options.rate),
        )
    }
  }

  columns.Contents { samples, timeline, operands } = read_table(options, choice)
  pace = timeline.find_pace(options.time_unit else :s, options.rate)
  if not bands_fit(options.bands, pace.rate) { fail BandTooHigh { rate: pace.rate } }
  assemble(samples, operands, :timed(timeline, pace), pace.rate, options.clip)
}

fn read_record(options: Options) -> Input {
  // No line that was refused is passed over.
  claim if succeeds { Record.add_line never failed }
  claim if succeeds { columns.Reader.add_line never failed }

  // The columns are those that were given, in their order.
  claim before columns.Reader.new(chosen) {
    options.column == chosen.samples
      and options.minus == chosen.minus
      and options.time == chosen.times
  }

  // The probes are examined in the very rows that were read, by the rule that was given.
  claim before probes.examine(rows, pair, _, clip) {
    identical(clip, options.clip) and any read_table returned table_contents {
      identical(rows, table_contents.samples) and identical(some(pair), table_contents.operands)
    }
  }

  choice =
    options.column.map(samples => Choice { samples, times: options.time, minus: options.minus })
  if choice is some(timed) and timed.times is not none { return read_timed_table(options, timed) }
  rate = options.rate else panic("the options have a rate unless they have times")
  untimed = choice else return Input { recording: read_bare_column(options), rate, probes: none }
  contents = read_table(options, untimed)
  assemble(contents.samples, contents.operands, :untimed, rate, options.clip)
}

// A spectrum is only ever taken of the record that was read, by the method and limits that were
// asked for. Differences get no limits.
claim before welch.estimate(samples, limits, method, _) {
  any cli.read<Options>(_, _, _, _, _) returned options {
    method.window == options.window
      and method.shape == Shape.overlapping(options.segment, options.overlap)
      and identical(
        limits,
        if options.minus is none { options.clip.limits_for(samples) } else { Limits {} },
      )
  }
}

claim before welch.estimate(samples, _, _, omitted) {
  any read_record returned input {
    identical(samples, input.recording.samples) and omitted == input.recording.omitted()
  }
}

// With --time, that's never the bare rows: it's always the record that has their dropouts.
claim before welch.estimate(samples, _, _, _) {
  any cli.read<Options>(_, _, _, _, _) returned options {
    options.time is none
      or any read_timed_table returned input { identical(samples, input.recording.samples) }
  }
}

// A rate that's given is the one that's reported, and no band goes above half the rate in use.
claim before report.render(_, _, settings) {
  any cli.read<Options>(_, _, _, _, _) returned options {
    (if options.rate is some(given) { settings.rate == given })
      and every band in settings.bands { band.high <= settings.rate / 2.0 }
  }
}

// The report is of every harmonic and every band that was asked for.
claim before report.render(_, found, settings) {
  any cli.read<Options>(_, _, _, _, _) returned options {
    (if found.tones.main is not none { found.tones.overtones.size == options.harmonics - 1 })
      and identical(settings.bands, options.bands)
  }
}

// A report is told of a run of zeros exactly when the record has one, and 0 isn't clipped.
claim before report.render(survey, _, _) {
  any welch.estimate(samples, limits, _, _) returned _ {
    (survey.suspicions.zero_runs is not none)
      == (record.has_zero_run(samples) and not limits.clips(0.0))
  }
}

// A record that's refused gets no report.
claim before io.write_stdout(_) { welch.estimate returned _ }

fn main() -> u8 {
  // A refused record exits with 1, and any other gets a report. Only a written one exits with 0.
  claim if record.Record.add_line failed _ or welch.estimate failed _ { result == 1 }
  claim if read_record failed columns.BadTable(_) | timing.BadTimes(_) { result == 1 }
  claim if read_record failed columns.BadChoice(_) | BandTooHigh(_) { result == 2 }
  claim after cli.read<Options>(_, _, _, _, _) returned _ { read_record called }
  claim after read_record returned _ { welch.estimate called }
  claim after welch.estimate returned _ { io.write_stdout called }
  claim if io.write_stdout failed _ { result == 3 }
  claim (result == 0) == (io.write_stdout returned _)

  options = cli.read<Options>("psa") catch e { return cli.report(e) }
  Input { recording, rate, probes: examined } = read_record(options) catch e {
    return match e {
      record.BadLine(line) => io.report(refused, "psa: {line}")
      columns.BadTable(fault) => io.report(refused, "psa: {fault}")
      timing.BadTimes(fault) => io.report(refused, "psa: {fault}")
      BandTooHigh(fault) =>
        io.report(wrong_option, "psa: --band can't go above half the rate of {fault.rate} Hz")
      columns.BadChoice(fault) => io.report(wrong_option, "psa: {fault}")
      io.Error(reason) => io.report(unreadable, "psa: {reason}")
    }
  }

  settings = options.settings(rate)
  survey = analysis.survey(recording, examined, options.clip)
  found = analysis.analyze(recording, survey.limits, settings) catch e {
    // The user needs to know whether gaps or clipping were to blame, and which limits were used.
    if e is segments.Refusal(:no_clean_stretch(_)) {
      io.print_error(report.record_section(survey, settings).trim_end())
    }

    return io.report(refused, "psa: {e}")
  }

  io.write_stdout(report.render(survey, found, settings)) catch e {
    return io.report(output_lost, "psa: the output is incomplete: {e}")
  }

  0
}
