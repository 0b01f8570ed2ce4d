// The report's tones, harmonics and bands.
import math { tau }
import server/scenarios { run_command }
import ../main { with_tool }
import ../signals { Sine, signal }
import ./helpers { column, expect_golden_report, has_row, short_options }

test "the report has the tones that were put in" with scenarios {
  sines = [
    Sine { cycles: 0.21, amplitude: 2.0 },
    Sine { cycles: 0.63, amplitude: 0.02 },
    Sine { cycles: 0.1, amplitude: 0.002 },
  ]
  input = column(signal(1024, sines, offset: 0.5, noise: 1e-8))
  with_tool(() => {
    output = run_command("-r 1000 -n 512 --harmonics 3", input).stdout
    for row in [
      "Offset 0.5 (it has the bins below 13.67 Hz)",
      "Main tone 210.00 Hz, 3.01 dB, amplitude 2",
      "THD -40.00 dB, 1%",
      "SINAD 39.96 dB",
      "SFDR 40.00 dB",
      "3 370.00 -36.99 -40.00 folded",
      "1 100.00 -56.99 -60.00",
      "offset 7 -6.02 11.1101",
      "tone 15 3.01 88.8809",
      "harmonics 30 -36.99 0.0089",
      "noise 205 -56.99 0.0001",
      "total 257 3.52 100.0000",
      "* T 3",
      "0 125 250 375 500 Hz",
    ] {
      expect has_row(output, row)
    }
  })
}

test "silence has no tone and no ratios" with scenarios {
  with_tool(() => {
    output = run_command("-r 1 -n 64 -c 1", "0\n".repeat(64)).stdout
    expect has_row(output, "Main tone none found")
    expect has_row(output, "SNR not measured") and has_row(output, "total 33 -inf -")
    expect not output.contains("NaN") and output.count("Warning") == 2
    expect output.contains("Warning      64 samples are exactly 0.")
    expect output.contains("Warning      64 samples are in runs of zeros, the first at sample 1.")
    expect not output.contains("dBc")  // A listing with no rows has no heading.
  })
}

test "noise has a floor and bands, but no tone and no ratios" with scenarios {
  with_tool(() => expect_golden_report("noise_only", "-r 8000 -n 128 -w hann --overlap 0"))
}

test "a clear tone on a large offset is found" with scenarios {
  offset = each(1e6, 1e7)
  lines = List.filled_by(20_000, n => (offset + 2e-5 * (0.7 * F64(n)).sin()).to_fixed(8))
  with_tool(() => {
    output = run_command("-r 1000", lines.join("\n")).stdout
    expect output.contains("Main tone    111.408 Hz, -96.99 dB, ")
  })
}

test "a tone in stronger noise doesn't displace the main tone" with scenarios {
  options = "-r 8000 -n 512 -w blackman-harris4 --harmonics 3"
  with_tool(() => expect_golden_report("sloped_noise", options))
}

test "a weak spur is listed without the noise under it" with scenarios {
  with_tool(() => expect_golden_report("weak_spur", "-r 8000 {short_options}"))
}

test "only the ten strongest other tones are listed" with scenarios {
  sines = List.filled_by(13, i => Sine { cycles: 0.03 * F64(i + 1), amplitude: 1.0 / F64(i + 1) })
  with_tool(() => {
    output = run_command("-r 100 -n 1024 --harmonics 1", column(signal(1024, sines))).stdout
    expect has_row(output, "10 33.0000 -23.84 -20.83") and has_row(output, "and 2 weaker ones")
  })
}

test "other tones that aren't listed are still marked under the plot" with scenarios {
  options = "-r 8000 -n 1024 -w blackman-harris4 --harmonics 1 -c none"
  with_tool(() => expect_golden_report("twelve_other_tones", options))
}

test "a tone shares its bins with a peak that's close by, and not with a mere place"
    with scenarios {
  // The second harmonic folds back to 342 Hz, which is 13 bins from the tone.
  tone = Sine { cycles: 0.329 }
  options = "-r 1000 -n 1000 --harmonics 2"
  with_tool(() => {
    input = column(signal(1000, [tone, Sine { cycles: 0.658, amplitude: 0.1 }]))
    with_peak = run_command(options, input).stdout
    expect has_row(with_peak, "tone 14 -3.01 99.0099")
    expect has_row(with_peak, "harmonics 14 -23.01 0.9901")
    expect has_row(with_peak, "2 342.00 -23.01 -20.00 folded, overlaps something else")

    without = run_command(options, column(signal(1000, [tone]))).stdout
    expect has_row(without, "tone 15 -3.01 100.0000")
  })
}

test "a harmonic that lies on its mirror image, or under a higher one, has a remark"
    with scenarios {
  // The first is 40 dB down, and its phase makes it read 37. In the second, there's no third.
  (tone, order, row) = each(
    (8000.0, 3, "3 24000.0 -40.00 -36.99 overlaps something else"),
    (6000.0, 5, "3 18000.0 -43.01 -40.00 overlaps something else"),
  )
  harmonic = Sine { cycles: F64(order) * tone / 48000.0, amplitude: 0.01, phase: tau / 4.0 }
  input = column(signal(4096, [Sine { cycles: tone / 48000.0 }, harmonic]))
  with_tool(() => {
    output = run_command("-r 48000 -c none --harmonics {order}", input).stdout
    expect has_row(output.replace("folded,", ""), row)
  })
}

test "a twelfth harmonic is measured, and a third band gets a row" with scenarios {
  options = "-r 8000 -w blackman-harris4 -n 512 --harmonics 12 -b 0:1000 -b 1000:3000 -b 3000:4000"
  with_tool(() => expect_golden_report("twelfth_harmonic", options))
}

// The first word of each row of the listing that has this heading.
fn first_column(output: Str, heading: Str) -> List<Text> {
  part = output.split_text("\n\n").first_where(each => each.starts_with(heading)) else return []
  part.lines()[1..].map(line => "{line.cut(' ').0}")
}

test "every harmonic and every band that's asked for has a row, in order" with scenarios {
  count = each(1, 3, 11, 256)
  bands = List.filled_by(count, n => "-b {count - n}:500").join(" ")
  input = column(signal(256, [Sine { cycles: 0.21 }]))
  with_tool(() => {
    output = run_command("-r 1000 -n 256 --harmonics {count} {bands}", input).stdout
    expect first_column(output, "Harmonic ") == List.filled_by(count - 1, n => "{n + 2}")
    expect first_column(output, "Band, Hz") == List.filled_by(count, n => "{count - n}")
  })
}

test "bands are octaves, unless some are chosen" with scenarios {
  input = column(signal(512, [Sine { cycles: 0.2 }, Sine { cycles: 0.3, amplitude: 0.5 }]))
  with_tool(() => {
    octaves = run_command("-r 256 -n 256 --harmonics 1", input).stdout
    expect has_row(octaves, "64 to 128 65 -9.03 20.0000 -9.03")
    chosen = run_command("-r 256 -n 256 --harmonics 1 -b 44:59 -b 1.2:1.8", input).stdout
    expect has_row(chosen, "44 to 59 15 -3.01 80.0000 -") and not chosen.contains("64 to 128")
    expect has_row(chosen, "1.2 to 1.8 0 - 0.0000 -")
  })
}

test "a bin on a band's edge is in the upper band, at a rate that isn't whole" with scenarios {
  // The bins are 0.1 Hz apart. Through a Hann window, the tone's own bin has two thirds of it.
  input = column(signal(333, [Sine { cycles: 14.0 / 333.0 }]))
  with_tool(() => {
    output = run_command("-r 33.3 -n 333 -w hann -b 1.4:1.45", input).stdout
    expect output.lines()
      .any(line => line.words().list().join(" ").starts_with("1.4 to 1.45 1 -4.77"))
  })
}
