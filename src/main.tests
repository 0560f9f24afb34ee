// These tests run the real main on a simulated machine.
import server/scenarios { CommandResult, run_command, start_command }

// Runs a test's commands on a machine that has a file called "week".
fn with_week(contents: Str, scene: fn()) {
  scenarios.run(main, autostart: false, files: [("week", contents)], scene)
}

test "a mistake in the file is reported with its line, and nothing is planned" with scenarios {
  with_week("\nlesson \u{1b}Bo", () => {
    expect run_command("week") == CommandResult {
      exit_code: 1,
      stderr: `lessons: line 2: there's no learner called "\x1bBo"` + "\n",
    }
  })
}

test "a missing file or a wrong command line exits with 2" with scenarios {
  with_week("", () => {
    expect run_command("x")
      == CommandResult { exit_code: 2, stderr: "lessons: \"x\": no such file or folder\n" }
    expect run_command("").exit_code == 2
    expect run_command("--help").stdout.contains("usage")
  })
}

test "a reader that goes away ends the tool with 141" with scenarios {
  with_week("", () => {
    process = start_command("week")
    process.close_output()
    expect process.wait_for_exit(1m) == 141
  })
}
