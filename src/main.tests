// These tests run the real main on a simulated machine.
import server/scenarios { CommandResult, run_command, start_command }

// Runs a test's commands on a machine that has a file called "week".
fn with_week(contents: Str, scene: fn()) {
  scenarios.run(main, autostart: false, files: [("week", contents)], scene)
}

const two_requests = """
  instructor Ann
    manual Fri 09:00-12:00
    break 30m after 3h
  learner Bo
    cap 2h
  lesson Bo
    length 1h
    car manual
    times Fri 10:00-11:00
    pickup Mill
    dropoff Park
  lesson Bo
    length 1h
    car automatic
    times Fri 09:00-12:00
    pickup Park
    dropoff Mill
  """

test "a week is planned from a file or standard input" with scenarios {
  stdout = """
    Ann, Friday: 1h
      10:00-11:00  Bo  manual  Mill -> Park

    Not booked
      Bo, 1h automatic (line 12): no instructor has that kind of car this week

    Booked 1 of 2 lessons, 1h of 2h.

    """
  with_week(two_requests, () => {
    expect run_command("week") == CommandResult { stdout }
    expect run_command("-", input: two_requests) == CommandResult { stdout }
    expect run_command("-", input: "")
      == CommandResult { stdout: "Booked 0 of 0 lessons, 0m of 0m.\n" }
  })
}

test "a mistake in the file is reported with its line, and nothing is planned" with scenarios {
  with_week("\nlesson \u{1b}Bo", () => {
    expect run_command("week") == CommandResult {
      exit_code: 1,
      stderr: `lessons: line 2: there's no learner called "\x1bBo"` + "\n",
    }
  })
}

test "a missing file or a wrong command line exits with 2" with scenarios {
  with_week("", () => {
    expect run_command("x")
      == CommandResult { exit_code: 2, stderr: "lessons: \"x\": no such file or folder\n" }
    expect run_command("").exit_code == 2
    expect run_command("week --effort -1").exit_code == 2
    expect run_command("--help").stdout.contains("usage")
  })
}

test "a reader that goes away ends the tool with 141" with scenarios {
  with_week("", () => {
    process = start_command("week")
    process.close_output()
    expect process.wait_for_exit(1m) == 141
  })
}
