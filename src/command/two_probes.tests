// Subtracting a column, with --minus, and the clipping and the warnings of each probe.
import server/scenarios { CommandResult, run_command }
import ../main { with_tool }
import ../signals { signal }
import ./helpers { expect_golden_report, expect_refusal, golden_input, has_row, short_options }

test "the report is of one column less another" with scenarios {
  (name, options, in_file) = each(
    ("probes", "--time 'Time (s)' --column CH1 --minus CH2", true),
    ("probes_with_gaps", "-r 8000 --column 3 --minus 1", false),
    ("named_reference", "-r 8000 --column 2 --minus ref -c 10", false),
  )
  with_tool(() => expect_golden_report(name, "{short_options} {options}", in_file))
}

test "a field to subtract that can't be read is refused, beside a missing one" with scenarios {
  with_tool(
    () => expect_refusal(
      "--time t --column a --minus b {short_options}",
      golden_input("overloaded_probe"),
      1,
      "line 287 has neither a sample nor a gap in its column: OVER",
    )
  )
}

test "a column that can't be subtracted exits with 2" with scenarios {
  (name, options, message) = each(
    ("two_probes", "--time t --column a --minus CH4", "the table has no column CH4"),
    ("two_probes", "-r 8000 --column a --minus 2", "--column and --minus can't be the same column"),
    ("two_probes", "--time 1 --column a --minus t", "--time and --minus can't be the same column"),
    ("one_probe", "-r 8000 --minus 2", "--minus needs --column (see --help)"),
  )
  with_tool(() => expect_refusal("{options} {short_options}", golden_input(name), 2, message))
}

// Two clean stretches of 16 rows, with these between them. Each row has its time, a and b.
fn probes_around(middle: [Str]) -> Text {
  noise = signal(64, [], offset: 1.0, noise: 0.1)
  clean = List.filled_by(32, n => "{noise[n]},{noise[n + 32]}")
  rows = clean[..16] + middle.map(row => "{row}") + clean[16..]
  List.filled_by(rows.size, n => "{n},{rows[n]}\n").join("")
}

const probe_options = "-n 16 --column 2 --minus 3"

test "no segment has a row in which either probe is clipped, though its difference looks sound"
    with scenarios {
  guessed = "(guessed from flat tops; --clip sets the limits)"
  (rows, clip, clipped) = each(
    ("2,1.9 2,1.8 2,1.95", "-c 2", "3 samples at or below -2, or at or above 2"),
    ("-1.9,-2 -1.8,-2.1 1,1", "-c 2", "2 samples at or below -2, or at or above 2"),
    ("2,1.9 2,1.8 2,1.95", "", "3 samples at or above 2 in --column {guessed}"),
    ("0.1,0 0.2,0 0.15,0", "", "3 samples at or below 0 in --minus {guessed}"),
    (
      "3,2.9 3,2.9 3,2.9",
      "",
      "3 samples at or above 3 in --column, or at or above 2.9 in --minus {guessed}",
    ),
    ("inf,inf 1,-inf inf,1", "-c none", "3 samples (no limits)"),
  )
  pace = each("-r 1", "--time 1")
  with_tool(() => {
    output = run_command("{probe_options} {pace} {clip}", probes_around(rows.words().list())).stdout
    expect has_row(output, "Clipped {clipped}") and has_row(output, "Gaps none")
    expect has_row(output, "Segments 2 averaged, covering 32 samples")
  })
}

test "a difference isn't clipped by its own flat top, or by the limits that were given"
    with scenarios {
  // In floats, these are 0.9000000000000001, 0.8999999999999999 and 0.9.
  input = probes_around(["1.1,0.2", "1.2,0.3", "1.3,0.4"])
  with_tool(() => {
    flat = run_command("{probe_options} -r 1", input).stdout
    expect flat.contains("0 samples (no flat tops were found") and not flat.contains("exactly")
    beyond = run_command("{probe_options} -r 1 -c 2", probes_around(["1,-1"])).stdout
    expect has_row(beyond, "Clipped 0 samples at or below -2, or at or above 2")
  })
}

test "a difference that's too large to hold is clipped" with scenarios {
  input = probes_around(["1e308,-1e308", "-1e308,1e308"])
  clip = each("auto", "none", "1.5e308")
  with_tool(() => {
    output = run_command("{probe_options} -r 1 -c {clip}", input).stdout
    expect output.contains("Clipped      2 samples")
    expect has_row(output, "Segments 2 averaged, covering 32 samples")
  })
}

test "the recorder's true limits leave out only the rows that it clipped" with scenarios {
  options = "-r 8000 {short_options} --column 1 --minus 2 -c 0:4095"
  with_tool(() => expect_golden_report("twelve_bit_probes", options))
}

test "probes that clip throughout are refused, with the limit in each" with scenarios {
  with_tool(() => {
    expect run_command(
      "-r 8000 {short_options} --column 1 --minus 2",
      golden_input("overdriven_probe"),
    )
      == CommandResult {
        exit_code: 1,
        stderr: "Record       300 samples at 8000 Hz, 0.0375 s\n"
          + "Gaps         none\n"
          + "Clipped      103 samples at or above 0.8 in --column, or at or below -0.6 in --minus "
          + "(guessed from flat tops; --clip sets the limits)\n"
          + "psa: no segment fits: every stretch of 256 samples has a gap or a clipped sample\n",
      }
  })
}

test "a probe's flat top goes on across a dropout, but its warnings don't" with scenarios {
  options = "--time t --time-unit us --column a --minus b {short_options}"
  with_tool(() => expect_golden_report("railed_probe", options))
}

test "zeros in one probe and missed clipping in the other each get a warning" with scenarios {
  options = "--time t --time-unit us --column a --minus b -c 1 {short_options}"
  with_tool(() => expect_golden_report("faulty_probes", options))
}
