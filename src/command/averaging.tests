// Which segments are averaged, and the records that have none.
import server/scenarios { CommandResult, run_command }
import ../main { with_tool }
import ../signals { Sine, signal }
import ./helpers { column, expect_golden_report, expect_refusal, has_row, noise_column }

test "gaps and segments are counted" with scenarios {
  with_tool(() => {
    output = run_command("-r 1 -n 16 -", noise_column(33) + "\nnan\n" + noise_column(24)).stdout
    expect output.contains("1, with 2 samples missing")
    expect output.contains("Segments     5 averaged, covering 56 samples")
  })
}

test "clipped samples are counted, by the limits that were given or guessed" with scenarios {
  input = "0\n2\n2\n2\n-1\n2\n" + noise_column(16)
  with_tool(() => {
    expect run_command("-r 1 -n 16", input).stdout.contains("4 samples at or above 2 (guessed")
    expect run_command("-r 1 -n 16 -c 1", input).stdout.contains("5 samples at or below -1, or at")
    expect run_command("-r 1 -n 16 -c -1:3", input).stdout.contains("1 sample at or below -1")
    expect run_command("-r 1 -n 16 -c none", input).stdout.contains("0 samples (no limits)")
  })
}

test "the window that's chosen is the one that's used" with scenarios {
  (option, title, tone_bins) = each(
    ("-w hann", "Hann", 5),
    ("--window blackman-harris4", "4-term Blackman-Harris", 9),
    ("-w blackman-harris7", "7-term Blackman-Harris", 15),
    ("", "7-term Blackman-Harris", 15),
  )
  input = column(signal(256, [Sine { cycles: 0.25 }]))
  with_tool(() => {
    output = run_command("-r 1 -n 256 --harmonics 1 {option}", input).stdout
    expect has_row(output, "Window {title}, 256 samples, overlapping by 128")
    expect has_row(output, "tone {tone_bins} -3.01 100.0000")
  })
}

test "the overlap that's chosen is the one that's used" with scenarios {
  (percent, shared_samples, count) = each((0, 0, 3), (30, 19, 4), (75, 48, 9), (99, 63, 137))
  with_tool(() => {
    output = run_command("-r 1 -n 64 --overlap {percent}", noise_column(200)).stdout
    expect output.contains("64 samples, overlapping by {shared_samples}\n")
    expect output.contains("Segments     {count} averaged")
  })
}

test "a segment of odd length is averaged around a gap and a flat top" with scenarios {
  with_tool(() => expect_golden_report("odd_segment", "-r 8000 -n 375 --overlap 75 --harmonics 3"))
}

test "a record shorter than one segment is refused" with scenarios {
  with_tool(() => {
    message = "the record is shorter than one segment: it has 15 of the 16 samples needed"
    expect_refusal("-r 1 -n 16", noise_column(15), 1, message)
    expect run_command("-r 1 -n 16", noise_column(16)).stdout.contains("Segments     1 averaged")
    expect run_command("-r 1").exit_code == 1
    expect run_command("-r 1 -n 9223372036854775807", noise_column(16)).exit_code == 1
  })
}

test "a record with no clean stretch is refused, with what it holds" with scenarios {
  with_tool(() => {
    expect run_command("-r 10 -n 16", noise_column(15) + "\n1\n1\n1\n" + noise_column(15))
      == CommandResult {
        exit_code: 1,
        stderr: """
          Record       34 samples at 10 Hz, 3.4 s
          Gaps         1, with 1 sample missing
          Clipped      3 samples at or above 1 (guessed from flat tops; --clip sets the limits)
          psa: no segment fits: every stretch of 16 samples has a gap or a clipped sample

          """,
      }
  })
}

test "a record that can't be squared is refused" with scenarios {
  message = "the largest sample has to be between 1e-100 and 1e100 in size"
  with_tool(() => expect_refusal("-r 1 -n 16", noise_column(15) + "1e101\n", 1, message))
}
