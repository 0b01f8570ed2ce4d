// These tests run the real main on a simulated machine.
import math { tau }
import server/scenarios { CommandResult, run_command, start_command }
import ./command/helpers {
  column, expect_golden_report, expect_refusal, golden_report, has_row, noise_column, short_options,
}
import ./signals { Sine, signal }

pub fn with_tool(scene: fn()) { scenarios.run(main, autostart: false, scene) }

test "a file that can't be read is reported" with scenarios {
  with_tool(() => expect_refusal("-r 1 x", "", 2, `"x": no such file or folder`))
}

test "an option that is missing or out of range is refused" with scenarios {
  arguments = each(
    "",
    "-r 1 --harmonics 0",
    "-r 1 -n 16 --harmonics 17",
    "-r 0",
    "-r 100 -b 10:51",
    "-r 100 -b 20:10",
    "-r -5",
    "-r nan",
    "-r 1 -n 15",
    "-r 1 --overlap 100",
    "-r 1 -c 0",
    "-r 1 --skip -1",
    "--column 1",
    "--time 1",
    "-r 1 --time 1",
    "--column 1 --time 1",
    "-r 1 --column 1 --time-unit s",
    "--column 1 --time 2 --time-unit h",
    "-r 100 --column 1 --time 2 -b 10:51",
    "-r 1 --column 1 --minus 1",
    "--column 1 --time 2 --minus 2",
  )
  with_tool(() => {
    outcome = run_command(arguments)
    expect outcome.exit_code == 2 and outcome.stdout == ""
  })
}

test "an option at the end of its range is accepted" with scenarios {
  arguments = each("-r 1 --harmonics 16", "-r 100 -b 0:50", "-r 1e-30", "-r 1e30", "-r 1 -c auto")
  with_tool(() => {
    expect run_command("-n 16 {arguments}", noise_column(16)).exit_code == 0
  })
}

test "a record shorter than one segment is refused" with scenarios {
  with_tool(() => {
    message = "the record is shorter than one segment: it has 15 of the 16 samples needed"
    expect_refusal("-r 1 -n 16", noise_column(15), 1, message)
    expect run_command("-r 1 -n 16", noise_column(16)).stdout.contains("Segments     1 averaged")
    expect run_command("-r 1").exit_code == 1
    expect run_command("-r 1 -n 9223372036854775807", noise_column(16)).exit_code == 1
  })
}

test "a record with no clean stretch is refused, with what it holds" with scenarios {
  with_tool(() => {
    expect run_command("-r 10 -n 16", noise_column(15) + "\n1\n1\n1\n" + noise_column(15))
      == CommandResult {
        exit_code: 1,
        stderr: """
          Record       34 samples at 10 Hz, 3.4 s
          Gaps         1, with 1 sample missing
          Clipped      3 samples at or above 1 (guessed from flat tops; --clip sets the limits)
          psa: no segment fits: every stretch of 16 samples has a gap or a clipped sample

          """,
      }
  })
}

test "gaps and segments are counted" with scenarios {
  with_tool(() => {
    output = run_command("-r 1 -n 16 -", noise_column(33) + "\nnan\n" + noise_column(24)).stdout
    expect output.contains("1, with 2 samples missing")
    expect output.contains("Segments     5 averaged, covering 56 samples")
  })
}

test "clipped samples are counted, by the limits that were given or guessed" with scenarios {
  input = "0\n2\n2\n2\n-1\n2\n" + noise_column(16)
  with_tool(() => {
    expect run_command("-r 1 -n 16", input).stdout.contains("4 samples at or above 2 (guessed")
    expect run_command("-r 1 -n 16 -c 1", input).stdout.contains("5 samples at or below -1, or at")
    expect run_command("-r 1 -n 16 -c -1:3", input).stdout.contains("1 sample at or below -1")
    expect run_command("-r 1 -n 16 -c none", input).stdout.contains("0 samples (no limits)")
  })
}

test "the report has the tones that were put in" with scenarios {
  sines = [
    Sine { cycles: 0.21, amplitude: 2.0 },
    Sine { cycles: 0.63, amplitude: 0.02 },
    Sine { cycles: 0.1, amplitude: 0.002 },
  ]
  input = column(signal(1024, sines, offset: 0.5, noise: 1e-8))
  with_tool(() => {
    output = run_command("-r 1000 -n 512 --harmonics 3", input).stdout
    for row in [
      "Offset 0.5 (it has the bins below 13.67 Hz)",
      "Main tone 210.00 Hz, 3.01 dB, amplitude 2",
      "THD -40.00 dB, 1%",
      "SINAD 39.96 dB",
      "SFDR 40.00 dB",
      "3 370.00 -36.99 -40.00 folded",
      "1 100.00 -56.99 -60.00",
      "offset 7 -6.02 11.1101",
      "tone 15 3.01 88.8809",
      "harmonics 30 -36.99 0.0089",
      "noise 205 -56.99 0.0001",
      "total 257 3.52 100.0000",
      "* T 3",
      "0 125 250 375 500 Hz",
    ] {
      expect has_row(output, row)
    }
  })
}

test "silence has no tone and no ratios" with scenarios {
  with_tool(() => {
    output = run_command("-r 1 -n 64 -c 1", "0\n".repeat(64)).stdout
    expect has_row(output, "Main tone none found")
    expect has_row(output, "SNR not measured") and has_row(output, "total 33 -inf -")
    expect not output.contains("NaN") and output.count("Warning") == 2
    expect output.contains("Warning      64 samples are exactly 0.")
    expect output.contains("Warning      64 samples are in runs of zeros, the first at sample 1.")
    expect not output.contains("dBc")  // A table with no rows has no heading.
  })
}

test "only the ten strongest other tones are listed" with scenarios {
  sines = List.filled_by(13, i => Sine { cycles: 0.03 * F64(i + 1), amplitude: 1.0 / F64(i + 1) })
  with_tool(() => {
    output = run_command("-r 100 -n 1024 --harmonics 1", column(signal(1024, sines))).stdout
    expect has_row(output, "10 33.0000 -23.84 -20.83") and has_row(output, "and 2 weaker ones")
  })
}

test "a warning is part of the report" with scenarios {
  with_tool(() => {
    outcome = run_command("-r 1 -n 256", column(signal(1024, [Sine { cycles: 0.01 }])))
    expect outcome.exit_code == 0 and outcome.stdout.contains("Warning      The offset's bins hide")
  })
}

test "bands are octaves, unless some are chosen" with scenarios {
  input = column(signal(512, [Sine { cycles: 0.2 }, Sine { cycles: 0.3, amplitude: 0.5 }]))
  with_tool(() => {
    octaves = run_command("-r 256 -n 256 --harmonics 1", input).stdout
    expect has_row(octaves, "64 to 128 65 -9.03 20.0000 -9.03")
    chosen = run_command("-r 256 -n 256 --harmonics 1 -b 44:59 -b 1.2:1.8", input).stdout
    expect has_row(chosen, "44 to 59 15 -3.01 80.0000 -") and not chosen.contains("64 to 128")
    expect has_row(chosen, "1.2 to 1.8 0 - 0.0000 -")
  })
}

test "clipping that leaves no flat top gets a warning, and --clip leaves it out" with scenarios {
  noise = signal(32, [], noise: 0.1)
  input = column(noise[..16]) + "1\n0\n1\n0\n1\n" + column(noise[16..])
  with_tool(() => {
    expect run_command("-r 1 -n 16", input).stdout.contains("Warning      3 samples are exactly 1.")
    output = run_command("-r 1 -n 16 -c 1", input).stdout
    expect output.contains("2 averaged, covering 32 samples") and not output.contains("exactly")
  })
}

test "the window that's chosen is the one that's used" with scenarios {
  (option, title, tone_bins) = each(
    ("-w hann", "Hann", 5),
    ("--window blackman-harris4", "4-term Blackman-Harris", 9),
    ("-w blackman-harris7", "7-term Blackman-Harris", 15),
    ("", "7-term Blackman-Harris", 15),
  )
  input = column(signal(256, [Sine { cycles: 0.25 }]))
  with_tool(() => {
    output = run_command("-r 1 -n 256 --harmonics 1 {option}", input).stdout
    expect has_row(output, "Window {title}, 256 samples, overlapping by 128")
    expect has_row(output, "tone {tone_bins} -3.01 100.0000")
  })
}

test "a tone shares its bins with a peak that's close by, and not with a mere place"
    with scenarios {
  // The second harmonic folds back to 342 Hz, which is 13 bins from the tone.
  tone = Sine { cycles: 0.329 }
  options = "-r 1000 -n 1000 --harmonics 2"
  with_tool(() => {
    input = column(signal(1000, [tone, Sine { cycles: 0.658, amplitude: 0.1 }]))
    with_peak = run_command(options, input).stdout
    expect has_row(with_peak, "tone 14 -3.01 99.0099")
    expect has_row(with_peak, "harmonics 14 -23.01 0.9901")
    expect has_row(with_peak, "2 342.00 -23.01 -20.00 folded, overlaps something else")

    without = run_command(options, column(signal(1000, [tone]))).stdout
    expect has_row(without, "tone 15 -3.01 100.0000")
  })
}

test "the overlap that's chosen is the one that's used" with scenarios {
  (percent, shared_samples, count) = each((0, 0, 3), (30, 19, 4), (75, 48, 9), (99, 63, 137))
  with_tool(() => {
    output = run_command("-r 1 -n 64 --overlap {percent}", noise_column(200)).stdout
    expect output.contains("64 samples, overlapping by {shared_samples}\n")
    expect output.contains("Segments     {count} averaged")
  })
}

test "a report that can't be written exits with 3" with scenarios {
  with_tool(() => {
    process = start_command("-r 1 -n 16")
    process.close_output()
    process.type_text(noise_column(16))
    process.close_input()
    expect process.wait_for_exit(10s) == 3
  })
}

test "a record that can't be squared is refused" with scenarios {
  message = "the largest sample has to be between 1e-100 and 1e100 in size"
  with_tool(() => expect_refusal("-r 1 -n 16", noise_column(15) + "1e101\n", 1, message))
}

// One segment whose figures can be worked out by hand. Its sines are centered on bins, so through a
// Hann window they leak nothing. The noise is one click, which gives every bin the same power. It's
// in the middle, where the window is 1 and the sines are 0, so its power just adds to theirs.
const worked_options = "-r 1024 -n 256 -w hann --harmonics 3"

fn worked_column() -> Text {
  sines = [(50, 2.0), (100, 0.02), (150, 0.06), (20, 0.04)]
  column(List.filled_by(256, n => {
    click = if n == 128 { 0.096 } else { 0.0 }
    click + math.sum_of(sines, ((bin, size)) => size * (tau * F64(bin * n) / 256.0).sin())
  }))
}

fn in_decibels(power: F64) -> Text { (10.0 * power.log10()).to_fixed(2) }

test "each figure is the one that's worked out by hand" with scenarios {
  // The squares of the window add up to 96. Of the 129 bins, each 4 Hz wide, the offset has 2, and
  // the tone and the two harmonics have 5 each. The other tone is among the 112 that are left.
  click = 0.096 * 0.096 / 96.0
  floor = click / 128.0
  tone = 2.0  // Only a tone's level leaves out the noise under it.
  second = 0.0002 + 5.0 * floor
  third = 0.0018 + 5.0 * floor
  noise = 0.0008 + 111.5 * floor  // The bin at half the rate is half as wide.
  total = 2.0 + 0.0002 + 0.0018 + 0.0008 + click
  thd = (second + third) / tone
  with_tool(() => {
    output = run_command(worked_options, worked_column()).stdout
    for row in [
      "Total {in_decibels(total)} dB, RMS {total.sqrt().to_fixed(5)}",
      "Main tone 200.00 Hz, {in_decibels(tone)} dB, amplitude 2",
      "Noise floor {in_decibels(floor / 4.0)} dB/Hz (the median of the noise bins; "
        + "their mean is {in_decibels(noise / 112.0 / 4.0)})",
      "SNR {in_decibels(tone / noise)} dB ({in_decibels(tone / (noise + 17.0 * floor))} "
        + "if the floor goes on under the other bins)",
      "THD {in_decibels(thd)} dB, {(100.0 * thd.sqrt()).to_fixed(3)}%",
      "SINAD {in_decibels(tone / (noise + second + third))} dB",
      "SFDR {in_decibels(tone / third)} dB",
      "2 400.00 {in_decibels(second)} {in_decibels(second / tone)}",
      "3 424.00 {in_decibels(third)} {in_decibels(third / tone)} folded",
      "1 80.00 {in_decibels(0.0008)} {in_decibels(0.0008 / tone)}",
      "noise 112 {in_decibels(noise)} {(100.0 * noise / total).to_fixed(4)}",
    ] {
      expect has_row(output, row)
    }
  })
}

// The test above says why the figures are right. This one also holds the wording and the plot.
test "the whole report is as it was" with scenarios {
  with_tool(() => {
    expect run_command(worked_options, worked_column())
      == CommandResult { stdout: golden_report("worked") }
  })
}

test "hum in the offset's bins gets a warning, beside a stronger tone or a large offset"
    with scenarios {
  tone = Sine { cycles: 1000.0 / 48000.0 }
  samples = each(
    signal(8192, [tone, Sine { cycles: 50.0 / 48000.0, amplitude: 0.1 }], noise: 1e-5),
    signal(8192, [Sine { cycles: 20.0 / 48000.0, amplitude: 10.0 }], offset: 8388608.0, noise: 0.1),
  )
  with_tool(() => {
    expect run_command("-r 48000", column(samples)).stdout.contains("The offset's bins hide")
  })
}

test "a clear tone on a large offset is found" with scenarios {
  offset = each(1e6, 1e7)
  lines = List.filled_by(20_000, n => (offset + 2e-5 * (0.7 * F64(n)).sin()).to_fixed(8))
  with_tool(() => {
    output = run_command("-r 1000", lines.join("\n")).stdout
    expect output.contains("Main tone    111.408 Hz, -96.99 dB, ")
  })
}

test "a harmonic that lies on its mirror image, or under a higher one, has a remark"
    with scenarios {
  // The first is 40 dB down, and its phase makes it read 37. In the second, there's no third.
  (tone, order, row) = each(
    (8000.0, 3, "3 24000.0 -40.00 -36.99 overlaps something else"),
    (6000.0, 5, "3 18000.0 -43.01 -40.00 overlaps something else"),
  )
  harmonic = Sine { cycles: F64(order) * tone / 48000.0, amplitude: 0.01, phase: tau / 4.0 }
  input = column(signal(4096, [Sine { cycles: tone / 48000.0 }, harmonic]))
  with_tool(() => {
    output = run_command("-r 48000 -c none --harmonics {order}", input).stdout
    expect has_row(output.replace("folded,", ""), row)
  })
}

test "another tone at half the rate gets a warning" with scenarios {
  // It's 40 dB down, and its phase makes it read 37.
  other = Sine { cycles: 0.5, amplitude: 0.01, phase: tau / 4.0 }
  input = column(signal(4096, [Sine { cycles: 1100.0 / 48000.0 }, other], noise: 1e-5))
  with_tool(() => {
    expect run_command("-r 48000", input).stdout.contains("too near 0 Hz or half the rate")
  })
}

test "a bin on a band's edge is in the upper band, at a rate that isn't whole" with scenarios {
  // The bins are 0.1 Hz apart. Through a Hann window, the tone's own bin has two thirds of it.
  input = column(signal(333, [Sine { cycles: 14.0 / 333.0 }]))
  with_tool(() => {
    output = run_command("-r 33.3 -n 333 -w hann -b 1.4:1.45", input).stdout
    expect output.lines()
      .any(line => line.words().list().join(" ").starts_with("1.4 to 1.45 1 -4.77"))
  })
}

test "a rail gets a warning, though it's inside the limits or a glitch is beyond it"
    with scenarios {
  (name, clip) =
    each(("rail_inside_limit", "-c 1"), ("rail_under_glitch", ""), ("low_rail", "-c 32767"))
  with_tool(() => expect_golden_report(name, "-r 8000 {short_options} {clip}"))
}

test "runs of zeros get a warning, unless 0 is clipped" with scenarios {
  (name, clip) = each(("zeros", ""), ("clipped_zeros", "-c 0:4095"))
  with_tool(() => expect_golden_report(name, "-r 8000 {short_options} {clip}"))
}

test "samples are numbered with the missing ones, and a comment doesn't end a run of zeros"
    with scenarios {
  input = "# take 1\nnan\n\n" + noise_column(1000) + "0\n".repeat(15) + "# pause\n"
  with_tool(() => {
    expect run_command("-r 1 -n 16", input + "0\n".repeat(985)).stdout
      .contains("Warning      1,000 samples are in runs of zeros, the first at sample 1,003. ")
    expect run_command("-r 1 -n 16", input + "0\n").stdout.contains("16 samples are in runs")
    expect not run_command("-r 1 -n 16", input + "\n0\n").stdout.contains("zeros")
  })
}

test "a harmonic that folds onto the tone gets a warning about THD" with scenarios {
  with_tool(() => expect_golden_report("hidden_harmonic", "-r 8000 {short_options}"))
}

test "a twelfth harmonic is measured, and a third band gets a row" with scenarios {
  options = "-r 8000 -w blackman-harris4 -n 512 --harmonics 12 -b 0:1000 -b 1000:3000 -b 3000:4000"
  with_tool(() => expect_golden_report("twelfth_harmonic", options))
}

test "a tone in stronger noise doesn't displace the main tone" with scenarios {
  options = "-r 8000 -n 512 -w blackman-harris4 --harmonics 3"
  with_tool(() => expect_golden_report("sloped_noise", options))
}

test "a weak spur is listed without the noise under it" with scenarios {
  with_tool(() => expect_golden_report("weak_spur", "-r 8000 {short_options}"))
}

// The first word of each row of the table that has this heading.
fn first_column(output: Str, heading: Str) -> List<Text> {
  part = output.split_text("\n\n").first_where(each => each.starts_with(heading)) else return []
  part.lines()[1..].map(line => "{line.cut(' ').0}")
}

test "every harmonic and every band that's asked for has a row, in order" with scenarios {
  count = each(1, 3, 11, 256)
  bands = List.filled_by(count, n => "-b {count - n}:500").join(" ")
  input = column(signal(256, [Sine { cycles: 0.21 }]))
  with_tool(() => {
    output = run_command("-r 1000 -n 256 --harmonics {count} {bands}", input).stdout
    expect first_column(output, "Harmonic ") == List.filled_by(count - 1, n => "{n + 2}")
    expect first_column(output, "Band, Hz") == List.filled_by(count, n => "{count - n}")
  })
}

test "another tone near half the rate gets a warning, though it isn't the strongest"
    with scenarios {
  with_tool(() => expect_golden_report("second_tone_at_edge", "-r 8000 {short_options}"))
}

test "without times, a missing rate is reported as such" with scenarios {
  with_tool(() => expect_refusal("", "", 2, "--rate is needed (see --help)"))
}

test "a segment of odd length is averaged around a gap and a flat top" with scenarios {
  with_tool(() => expect_golden_report("odd_segment", "-r 8000 -n 375 --overlap 75 --harmonics 3"))
}

test "noise has a floor and bands, but no tone and no ratios" with scenarios {
  with_tool(() => expect_golden_report("noise_only", "-r 8000 -n 128 -w hann --overlap 0"))
}

test "other tones that aren't listed are still marked under the plot" with scenarios {
  options = "-r 8000 -n 1024 -w blackman-harris4 --harmonics 1 -c none"
  with_tool(() => expect_golden_report("twelve_other_tones", options))
}

test "the help lists --minus" with scenarios {
  with_tool(() => { expect run_command("--help").stdout.contains("--minus C") })
}
