// The command: reads the options and the record, and prints the report.
import cli
import io
import ./clipping
import ./record { Record }
import ./report

// Averages the spectra of a recording, and reports its tones, harmonics, noise and distortion.
// FILE, or standard input, has one sample on each line. A blank line, nan or NA marks a gap.
data Options {
  file: cli.FileOrDash?,
  clip: clipping.Rule = :guess,  // where samples clip: LEVEL for ±LEVEL, LOW:HIGH, auto or none
}

Options is cli.Cli { file as "FILE", clip as "-c --clip LIMITS" }

const refused: u8 = 1
const unreadable: u8 = 2
const output_lost: u8 = 3

fn read_record(file: cli.FileOrDash?) -> Record {
  var recording = Record {}
  io.reader_or_stdin(file?.path()).each_line(line => recording.add_line(line))
  recording
}

fn main() -> u8 {
  options = cli.read<Options>("psa") catch e { return cli.report(e) }
  recording = read_record(options.file) catch e {
    return match e {
      record.BadLine(line) => io.report(refused, "psa: {line}")
      io.Error(reason) => io.report(unreadable, "psa: {reason}")
    }
  }

  io.write_stdout(report.render(recording.samples, options.clip)) catch e {
    return io.report(output_lost, "psa: the output is incomplete: {e}")
  }

  0
}
