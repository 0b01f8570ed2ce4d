// The command: reads the options, runs each stage, and chooses the exit status.
import cli
import io
import ./analysis { Settings }
import ./bands { Band, all_fit }
import ./clipping { Limits }
import ./columns { Choice }
import ./inputs { Format, Input, LineCount, Request }
import ./probes
import ./record
import ./report
import ./segments { Percent, Shape }
import ./suspicions
import ./timing
import ./units { Rate }
import ./welch { Method }
import ./window { Window }

// In a shorter segment, the offset alone would take nearly every bin.
type SegmentLength = Int where 16 <= it
type Order = Int where 1 <= it

// Averages the spectra of a recording, and reports its tones, harmonics, noise and distortion.
// FILE, or standard input, has one sample on each line. A blank line, nan, NA or #N/A is a gap.
// With --column it's a table, separated by tabs, semicolons, commas or spaces.
data Options {
  file: cli.FileOrDash?,
  rate: Rate?,  // samples per second, which is needed unless there's --time
  column: Text?,  // the table's column of samples: a number from 1, or a name in its header
  minus: Text?,  // another column, whose value in each row is subtracted from that one's
  time: Text?,  // the table's column of times, which give its rate and its dropouts
  time_unit: timing.Unit?,  // the unit of those times, if it isn't s
  skip: LineCount = 0,  // lines to pass over at the start
  segment: SegmentLength = 4096,  // samples in each segment
  overlap: Percent = 50,  // how much of a segment the next one shares
  window: Window = :blackman_harris7,  // the taper
  clip: clipping.Rule = :guess,  // where samples clip: LEVEL for ±LEVEL, LOW:HIGH, auto or none
  harmonics: Order = 10,  // the highest harmonic to measure
  bands: List<Band>,  // a band to add up, in Hz, in place of the octaves
}
  where rate is not none or time is not none, "--rate is needed",
    time is none or column is not none, "--time needs --column",
    time is none or time != column, "--column and --time can't be the same column",
    minus is none or column is not none, "--minus needs --column",
    minus is none or minus != column, "--column and --minus can't be the same column",
    minus is none or minus != time, "--time and --minus can't be the same column",
    time_unit is none or time is not none, "--time-unit needs --time",
    harmonics <= segment, "--harmonics can't be above --segment",
    rate is not some(given) or all_fit(bands, given), "--band can't go above half the rate"

Options is cli.Cli {
  file as "FILE",
  rate as "-r --rate HZ",
  column as "--column C",
  minus as "--minus C",
  time as "--time C",
  time_unit as "--time-unit",
  skip as "--skip N",
  segment as "-n --segment N",
  overlap as "--overlap PERCENT",
  window as "-w --window",
  clip as "-c --clip LIMITS",
  harmonics as "--harmonics N",
  bands as "-b --band LOW:HIGH"
}

fn Options.format(self) -> Format {
  choice = @column.map(samples => Choice { samples, times: @time, minus: @minus })
  match (choice, @time, @rate) {
    (none, none, some(rate)) => :bare_column(rate)
    (some(chosen), none, some(rate)) => :untimed_table(chosen, rate)
    (some(chosen), some(_), given_rate) => :timed_table(chosen, @time_unit else :s, given_rate)
    else => never  // The options were refused.
  }
}

fn Options.request(self) -> Request {
  Request { path: @file?.path(), skip: @skip, format: @format(), clip: @clip, bands: @bands }
}

fn Options.settings(self, rate: Rate) -> Settings {
  method = Method { shape: Shape.overlapping(@segment, @overlap), window: @window }
  Settings { rate, method, highest_order: @harmonics, bands: @bands }
}

const refused: u8 = 1
const unreadable: u8 = 2
const wrong_option: u8 = 2
const output_lost: u8 = 3

// The columns that are read are those that were given, in their order.
claim before columns.Reader.new(chosen) {
  any cli.read<Options>(_, _, _, _, _) returned options {
    options.column == chosen.samples
      and options.minus == chosen.minus
      and options.time == chosen.times
  }
}

// Any probes are held to the rule for clipping that was given.
claim before probes.examine(_, _, _, clip) {
  any cli.read<Options>(_, _, _, _, _) returned options { identical(clip, options.clip) }
}

// Any times are read in the unit that was given, and with any rate that was.
claim before inputs.read_timed_table(_, _, unit, given_rate) {
  any cli.read<Options>(_, _, _, _, _) returned options {
    unit == (options.time_unit else :s) and identical(given_rate, options.rate)
  }
}

// A spectrum is only ever taken of the record that was read, by the method and limits that were
// asked for. Differences get no limits.
claim before welch.estimate(samples, limits, method, _) {
  any cli.read<Options>(_, _, _, _, _) returned options {
    method.window == options.window
      and method.shape == Shape.overlapping(options.segment, options.overlap)
      and identical(
        limits,
        if options.minus is none { options.clip.limits_for(samples) } else { Limits {} },
      )
  }
}

claim before welch.estimate(samples, _, _, omitted) {
  any inputs.read returned input {
    identical(samples, input.recording.samples) and omitted == input.recording.omitted()
  }
}

// With --time, that's never the bare rows: it's always the record that has their dropouts.
claim before welch.estimate(samples, _, _, _) {
  any cli.read<Options>(_, _, _, _, _) returned options {
    options.time is none
      or any inputs.read_timed_table returned input { identical(samples, input.recording.samples) }
  }
}

// A rate that's given is the one that's reported, and no band goes above half the rate in use.
claim before report.render(_, _, settings) {
  any cli.read<Options>(_, _, _, _, _) returned options {
    (if options.rate is some(given) { settings.rate == given })
      and every band in settings.bands { band.high <= settings.rate / 2.0 }
  }
}

// The report is of every harmonic and every band that was asked for.
claim before report.render(_, found, settings) {
  any cli.read<Options>(_, _, _, _, _) returned options {
    (if found.tones.main is not none { found.tones.overtones.size == options.harmonics - 1 })
      and identical(settings.bands, options.bands)
  }
}

// A report is told of a run of zeros exactly when the record has one, and 0 isn't clipped.
claim before report.render(survey, _, _) {
  any welch.estimate(samples, limits, _, _) returned _ {
    (survey.suspicions.zero_runs is not none)
      == (suspicions.has_zero_run(samples) and not limits.clips(0.0))
  }
}

// A record that's refused gets no report.
claim before io.write_stdout(_) { welch.estimate returned _ }

fn main() -> u8 {
  // A refused record exits with 1, and any other gets a report. Only a written one exits with 0.
  claim if record.Record.add_line failed _ or welch.estimate failed _ { result == 1 }
  claim if inputs.read failed columns.BadTable(_) | timing.BadTimes(_) { result == 1 }
  claim if inputs.read failed columns.BadChoice(_) | inputs.BandTooHigh(_) { result == 2 }
  claim after cli.read<Options>(_, _, _, _, _) returned _ { inputs.read called }
  claim after inputs.read returned _ { welch.estimate called }
  claim after welch.estimate returned _ { io.write_stdout called }
  claim if io.write_stdout failed _ { result == 3 }
  claim (result == 0) == (io.write_stdout returned _)

  options = cli.read<Options>("psa") catch e { return cli.report(e) }
  Input { recording, rate, probes: examined } = inputs.read(options.request()) catch e {
    return match e {
      record.BadLine(line) => io.report(refused, "psa: {line}")
      columns.BadTable(fault) => io.report(refused, "psa: {fault}")
      timing.BadTimes(fault) => io.report(refused, "psa: {fault}")
      inputs.BandTooHigh(fault) => io.report(wrong_option, "psa: {fault}")
      columns.BadChoice(fault) => io.report(wrong_option, "psa: {fault}")
      io.Error(reason) => io.report(unreadable, "psa: {reason}")
    }
  }

  // The three kinds of input agree on this much, and saying so here keeps the proof quick.
  prove (examined is none) == (options.minus is none)
  prove if options.rate is some(given) { rate == given }
  prove every band in options.bands { band.high <= rate / 2.0 }

  settings = options.settings(rate)
  survey = analysis.survey(recording, examined, options.clip)
  found = analysis.analyze(recording, survey.limits, settings) catch e {
    // The user needs to know whether gaps or clipping were to blame, and which limits were used.
    if e is segments.Refusal(:no_clean_stretch(_)) {
      io.print_error(report.record_section(survey, settings).trim_end())
    }

    return io.report(refused, "psa: {e}")
  }

  prove (survey.suspicions.zero_runs is not none)
    == (suspicions.has_zero_run(recording.samples) and not survey.limits.clips(0.0))
  prove any welch.estimate(samples, limits, _, _) returned _ {
    identical(samples, recording.samples) and identical(limits, survey.limits)
  }

  io.write_stdout(report.render(survey, found, settings)) catch e {
    return io.report(output_lost, "psa: the output is incomplete: {e}")
  }

  0
}
