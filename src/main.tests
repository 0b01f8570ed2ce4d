// The options, and input or output that fails. The rest of the command's tests are in command/.
import server/scenarios { run_command, start_command }
import ./command/helpers { expect_refusal, noise_column }

// Runs the real main on a simulated machine.
pub fn with_tool(scene: fn()) { scenarios.run(main, autostart: false, scene) }

test "an option that is missing or out of range is refused" with scenarios {
  arguments = each(
    "",
    "-r 1 --harmonics 0",
    "-r 1 -n 16 --harmonics 17",
    "-r 0",
    "-r 100 -b 10:51",
    "-r 100 -b 20:10",
    "-r -5",
    "-r nan",
    "-r 1 -n 15",
    "-r 1 --overlap 100",
    "-r 1 -c 0",
    "-r 1 --skip -1",
    "--column 1",
    "--time 1",
    "-r 1 --time 1",
    "--column 1 --time 1",
    "-r 1 --column 1 --time-unit s",
    "--column 1 --time 2 --time-unit h",
    "-r 100 --column 1 --time 2 -b 10:51",
    "-r 1 --column 1 --minus 1",
    "--column 1 --time 2 --minus 2",
  )
  with_tool(() => {
    outcome = run_command(arguments)
    expect outcome.exit_code == 2 and outcome.stdout == ""
  })
}

test "without times, a missing rate is reported as such" with scenarios {
  with_tool(() => expect_refusal("", "", 2, "--rate is needed (see --help)"))
}

test "an option at the end of its range is accepted" with scenarios {
  arguments = each("-r 1 --harmonics 16", "-r 100 -b 0:50", "-r 1e-30", "-r 1e30", "-r 1 -c auto")
  with_tool(() => {
    expect run_command("-n 16 {arguments}", noise_column(16)).exit_code == 0
  })
}

test "the help lists --minus" with scenarios {
  with_tool(() => { expect run_command("--help").stdout.contains("--minus C") })
}

test "a file that can't be read is reported" with scenarios {
  with_tool(() => expect_refusal("-r 1 x", "", 2, `"x": no such file or folder`))
}

test "a report that can't be written exits with 3" with scenarios {
  with_tool(() => {
    process = start_command("-r 1 -n 16")
    process.close_output()
    process.type_text(noise_column(16))
    process.close_input()
    expect process.wait_for_exit(10s) == 3
  })
}
