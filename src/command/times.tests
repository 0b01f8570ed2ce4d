// Finding the rate and the dropouts, with --time.
import server/scenarios { run_command }
import ../main { with_tool }
import ../signals { signal }
import ./helpers { expect_golden_report, expect_refusal, golden_input, short_options }

test "a table's times give its rate and its dropouts" with scenarios {
  (name, options, in_file) = each(
    ("scope", "--time 'Time (s)' --column 'CH2, mV'", true),
    ("milliseconds", "--column 1 --time 2 --time-unit ms -b 0:1500", false),
    ("long_pause", "-r 8000 --time t --time-unit us --column v", true),
  )
  with_tool(() => expect_golden_report(name, "{short_options} {options}", in_file))
}

test "a table's length counts the samples that its dropouts lack" with scenarios {
  with_tool(
    () => expect_refusal(
      "--time 1 --time-unit ms --column 2 {short_options}",
      golden_input("short_table"),
      1,
      "the record is shorter than one segment: it has 255 of the 256 samples needed",
    )
  )
}

test "a short step, a rate that the times belie and an unknown column are refused" with scenarios {
  with_tool(() => {
    expect_refusal(
      "--time t --column v {short_options}",
      golden_input("short_step"),
      1,
      "line 283 comes after a step of 0.00005, which is under two-thirds of the usual 0.000125",
    )
    expect_refusal(
      "-r 8100 --time t --column v {short_options}",
      golden_input("wrong_rate"),
      1,
      "--rate is 8100 Hz, which is over 1% away from the 8000 Hz that the times give",
    )
    expect_refusal(
      "--time t --column CH3 {short_options}",
      golden_input("no_such_column"),
      2,
      "the table has no column CH3",
    )
  })
}

test "times that can't be used exit with 1" with scenarios {
  (rows, message) = each(
    ("", "times need at least two rows of samples"),
    ("0,1", "times need at least two rows of samples"),
    ("0,1\nnoon,1", "line 4 has a time that isn't a finite number: noon"),
    ("0,1\n\n# again\n0,1", "line 6 has a time that isn't above the one before"),
    ("0,1\n1e-31,1", "the times give a rate of 1e+31 Hz, and it must be from 1e-30 to 1e30"),
    ("0,1\n1,1\n1e15,1", "with its dropouts, the record has over 10^15 samples"),
    (
      "0,1\n1,1\n14,1",
      "the record is shorter than one segment: it has 15 of the 16 samples needed",
    ),
  )
  with_tool(
    () => expect_refusal("-n 16 --skip 1 --time t --column v", "x\nt,v\n{rows}", 1, message)
  )
}

test "a spreadsheet's error in place of a time is refused" with scenarios {
  with_tool(
    () => expect_refusal(
      "--time t --time-unit us --column v {short_options}",
      golden_input("error_for_time"),
      1,
      "line 347 has a time that isn't a finite number: #N/A",
    )
  )
}

test "a band can't go above half the rate in use" with scenarios {
  samples = signal(16, [], noise: 0.1)
  rows = List.filled_by(16, n => "{n} {samples[n]}\n").join("")
  options = "-n 16 --time 1 --time-unit ms --column 2"
  with_tool(() => {
    expect run_command("{options} -b 0:500", rows).exit_code == 0
    expect run_command("{options} -b 0:501 -r 1002", rows).exit_code == 0
    expect_refusal("{options} -b 0:501", rows, 2, "--band can't go above half the rate of 1000 Hz")
  })
}

test "a band that's too high is refused, after one that fits and before a record that's too long"
    with scenarios {
  input = each(golden_input("band_too_high"), "0 1\n1 1\n2 1\n1e15 1")
  with_tool(
    () => expect_refusal(
      "--time 1 --time-unit ms --column 2 -b 0:500 -b 400:501 {short_options}",
      input,
      2,
      "--band can't go above half the rate of 1000 Hz",
    )
  )
}
