// The report's warnings. Those about one probe are in two_probes.tests.
import math { tau }
import server/scenarios { run_command }
import ../main { with_tool }
import ../signals { Sine, signal }
import ./helpers { column, expect_golden_report, noise_column, short_options }

test "clipping that leaves no flat top gets a warning, and --clip leaves it out" with scenarios {
  noise = signal(32, [], noise: 0.1)
  input = column(noise[..16]) + "1\n0\n1\n0\n1\n" + column(noise[16..])
  with_tool(() => {
    expect run_command("-r 1 -n 16", input).stdout.contains("Warning      3 samples are exactly 1.")
    output = run_command("-r 1 -n 16 -c 1", input).stdout
    expect output.contains("2 averaged, covering 32 samples") and not output.contains("exactly")
  })
}

test "a rail gets a warning, though it's inside the limits or a glitch is beyond it"
    with scenarios {
  (name, clip) =
    each(("rail_inside_limit", "-c 1"), ("rail_under_glitch", ""), ("low_rail", "-c 32767"))
  with_tool(() => expect_golden_report(name, "-r 8000 {short_options} {clip}"))
}

test "runs of zeros get a warning, unless 0 is clipped" with scenarios {
  (name, clip) = each(("zeros", ""), ("clipped_zeros", "-c 0:4095"))
  with_tool(() => expect_golden_report(name, "-r 8000 {short_options} {clip}"))
}

test "samples are numbered with the missing ones, and a comment doesn't end a run of zeros"
    with scenarios {
  input = "# take 1\nnan\n\n" + noise_column(1000) + "0\n".repeat(15) + "# pause\n"
  with_tool(() => {
    expect run_command("-r 1 -n 16", input + "0\n".repeat(985)).stdout
      .contains("Warning      1,000 samples are in runs of zeros, the first at sample 1,003. ")
    expect run_command("-r 1 -n 16", input + "0\n").stdout.contains("16 samples are in runs")
    expect not run_command("-r 1 -n 16", input + "\n0\n").stdout.contains("zeros")
  })
}

test "a warning is part of the report" with scenarios {
  with_tool(() => {
    outcome = run_command("-r 1 -n 256", column(signal(1024, [Sine { cycles: 0.01 }])))
    expect outcome.exit_code == 0 and outcome.stdout.contains("Warning      The offset's bins hide")
  })
}

test "hum in the offset's bins gets a warning, beside a stronger tone or a large offset"
    with scenarios {
  tone = Sine { cycles: 1000.0 / 48000.0 }
  samples = each(
    signal(8192, [tone, Sine { cycles: 50.0 / 48000.0, amplitude: 0.1 }], noise: 1e-5),
    signal(8192, [Sine { cycles: 20.0 / 48000.0, amplitude: 10.0 }], offset: 8388608.0, noise: 0.1),
  )
  with_tool(() => {
    expect run_command("-r 48000", column(samples)).stdout.contains("The offset's bins hide")
  })
}

test "another tone at half the rate gets a warning" with scenarios {
  // It's 40 dB down, and its phase makes it read 37.
  other = Sine { cycles: 0.5, amplitude: 0.01, phase: tau / 4.0 }
  input = column(signal(4096, [Sine { cycles: 1100.0 / 48000.0 }, other], noise: 1e-5))
  with_tool(() => {
    expect run_command("-r 48000", input).stdout.contains("too near 0 Hz or half the rate")
  })
}

test "another tone near half the rate gets a warning, though it isn't the strongest"
    with scenarios {
  with_tool(() => expect_golden_report("second_tone_at_edge", "-r 8000 {short_options}"))
}

test "a harmonic that folds onto the tone gets a warning about THD" with scenarios {
  with_tool(() => expect_golden_report("hidden_harmonic", "-r 8000 {short_options}"))
}
