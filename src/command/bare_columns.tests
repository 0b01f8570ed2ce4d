// Reading an input that has one sample on each line.
import server/scenarios { run_command }
import ../main { with_tool }
import ./helpers { expect_golden_report, expect_refusal, has_row, noise_column, short_options }

test "a line that isn't a sample is refused" with scenarios {
  with_tool(() => {
    expect_refusal("-r 1", "1\n2\n3,5\n", 1, "line 3 isn't a sample, a gap or a # comment: 3,5")
  })
}

test "every line is read, whatever ends it, and a blank one at the end is a gap" with scenarios {
  input = "\u{feff}" + noise_column(16).replace("\n", "\r\n") + "# pause\n0.25"
  with_tool(() => {
    unended = run_command("-r 1 -n 16", input).stdout
    expect has_row(unended, "Record 17 samples at 1 Hz, 17 s") and has_row(unended, "Gaps none")
    expect has_row(
      run_command("-r 1 -n 16", input + "\n\n").stdout,
      "Gaps 1, with 1 sample missing",
    )
  })
}

test "skipped lines may hold anything, and still count toward a line's number" with scenarios {
  preamble = "DL-4, \"run 3\n\n# volts\n7\n"
  with_tool(() => {
    plain = run_command("-r 1 -n 16", noise_column(16))
    expect run_command("-r 1 -n 16 --skip 4", preamble + noise_column(16)) == plain
    expect run_command("-r 1 -n 16 --skip 0", noise_column(16)) == plain
    expect run_command("-r 1 --skip 4", preamble + "1\nx\n").stderr.starts_with("psa: line 6 ")
    expect run_command("-r 1 --skip 99", preamble).stderr.contains("it has 0 of the 4096 samples")
  })
}

test "a line that's just a spreadsheet's error is a gap" with scenarios {
  with_tool(() => expect_golden_report("error_lines", "-r 8000 {short_options}"))
}
