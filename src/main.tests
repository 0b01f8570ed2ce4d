// These tests run the real main on a simulated machine.
import server/scenarios { CommandResult, run_command }

fn with_tool(scene: fn()) { scenarios.run(main, autostart: false, scene) }

test "a line that isn't a sample is refused" with scenarios {
  with_tool(() => {
    expect run_command("", input: "1\n2\n3,5\n") == CommandResult {
      exit_code: 1,
      stderr: "psa: line 3 isn't a sample, a gap or a # comment: 3,5\n",
    }
  })
}

test "a file that can't be read is reported" with scenarios {
  with_tool(() => {
    expect run_command("x")
      == CommandResult { exit_code: 2, stderr: "psa: \"x\": no such file or folder\n" }
  })
}

test "gaps are counted" with scenarios {
  with_tool(() => {
    expect run_command("-", input: "1\n\nnan\n2\n").stdout.contains("1, with 2 samples missing")
  })
}

test "clipped samples are counted, by the limits that were given or guessed" with scenarios {
  input = "0\n2\n2\n2\n-1\n2\n"
  with_tool(() => {
    expect run_command("", input).stdout.contains("4 samples at or above 2 (guessed")
    expect run_command("--clip 1", input).stdout.contains("5 samples at or below -1, or at or")
    expect run_command("--clip -1:3", input).stdout.contains("1 sample at or below -1")
    expect run_command("--clip none", input).stdout.contains("0 samples (no limits)")
    expect run_command("--clip 0", input).exit_code == 2
  })
}
