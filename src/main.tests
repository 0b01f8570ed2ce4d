// These tests run the real main on a simulated machine.
import server/scenarios { CommandResult, run_command }

fn with_tool(scene: fn()) { scenarios.run(main, autostart: false, scene) }

test "a line that isn't a sample is refused" with scenarios {
  with_tool(() => {
    expect run_command("", input: "1\n2\n3,5\n") == CommandResult {
      exit_code: 1,
      stderr: "psa: line 3 isn't a sample, a gap or a # comment: 3,5\n",
    }
  })
}

test "a file that can't be read is reported" with scenarios {
  with_tool(() => {
    expect run_command("x")
      == CommandResult { exit_code: 2, stderr: "psa: \"x\": no such file or folder\n" }
  })
}

test "gaps are counted" with scenarios {
  with_tool(() => {
    expect run_command("-", input: "1\n\nnan\n2\n").stdout.contains("1, with 2 samples missing")
  })
}
