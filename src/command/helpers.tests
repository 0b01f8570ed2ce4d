// Helpers for the tests that run the whole command. Call those that run it inside `with_tool`.
import server/scenarios { CommandResult, run_command }
import ../signals { signal }

pub fn column(samples: [F64]) -> Text { samples.map(sample => "{sample}\n").join("") }
pub fn noise_column(size: Size) -> Text { column(signal(size, [], noise: 0.1)) }

// How many like rows a generated table has at a stretch.
pub type RowCount = Size where 1 <= it <= 20

// Whether some line has just these words, however they're spaced.
pub fn has_row(output: Str, words: Str) -> Bool {
  output.lines().any(line => line.words().list().join(" ") == words)
}

pub fn expect_refusal(options: Str, input: Str, exit_code: u8, message: Str) {
  expect run_command(options, input) == CommandResult { exit_code, stderr: "psa: {message}\n" }
}

// A golden case is NAME_input.txt, and NAME_report.txt unless it's refused.
const golden = embed "../golden/"

// Most golden inputs are too short for the default settings.
pub const short_options = "-n 256 -w blackman-harris4 --harmonics 3"

fn golden_text(file: Str) -> Text {
  (_, bytes) = golden.first_where(((name, _)) => name == file) else panic("no such golden file")
  bytes.utf8_lossy()
}

// An input's lines are kept several to a line of its file, with a bar after each.
pub fn golden_input(name: Str) -> Text {
  golden_text("{name}_input.txt").replace("\n", "").replace("|", "\n")
}

pub fn golden_report(name: Str) -> Text { golden_text("{name}_report.txt") }

// The input is piped in, or with `in_file`, it's in a file that the command line names.
pub fn expect_golden_report(name: Str, options: Str, in_file: Bool = false) {
  outcome = if in_file {
    scenarios.write_file("input.txt", golden_input(name))
    run_command("{options} input.txt")
  } else {
    run_command(options, golden_input(name))
  }

  expect outcome == CommandResult { stdout: golden_report(name) }
}
