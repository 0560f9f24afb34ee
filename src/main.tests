// These tests run the real main on a simulated machine. This file checks the command line and the
// exit codes, and has the helpers that the main_*.tests share.
import server/scenarios { CommandResult, run_command, start_command }

// Runs a test's commands on a machine that has a file called "week", and perhaps "plan.txt".
pub fn with_files(week: Str, plan: Str? = none, scene: fn()) {
  var files: List<(Str, [u8])> = [("week", week)]
  if plan is some(text) { files.push(("plan.txt", text)) }
  scenarios.run(main, autostart: false, files: files, scene)
}

// The contents of FILE and of any PLAN, and the rest of the command line.
pub data Command { week: Text, plan: Text? = none, options: Text = "" }

fn Command.line(self, week_name: Str = "week", plan_name: Str = "plan.txt") -> Text {
  keep = if @plan is none { "" } else { "--keep {plan_name}" }
  "{week_name} {keep} {@options}"
}

// Also tries each file as standard input.
pub fn expect_output(command: Command, stdout: Str) {
  with_files(command.week, command.plan, () => {
    expected = CommandResult { stdout }
    expect run_command(command.line()) == expected
    expect run_command(command.line(week_name: "-"), input: command.week) == expected
    if command.plan is some(plan) {
      expect run_command(command.line(plan_name: "-"), input: plan) == expected
    }
  })
}

pub fn expect_mistake(command: Command, message: Str) {
  with_files(command.week, command.plan, () => {
    expect run_command(command.line())
      == CommandResult { exit_code: 1, stderr: "lessons: {message}\n" }
  })
}

const two_requests = """
  instructor Ann
    manual Fri 09:00-12:00
    break 30m after 3h
  learner Bo
    cap 2h
  lesson Bo
    length 1h
    car manual
    times Fri 10:00-11:00
    pickup Mill
    dropoff Park
  lesson Bo
    length 1h
    car automatic
    times Fri 09:00-12:00
    pickup Park
    dropoff Mill
  """

test "a week is planned from a file or standard input" with scenarios {
  stdout = """
    Ann, Friday: 1h
      10:00-11:00  Bo  manual  Mill -> Park

    Not booked
      Bo, 1h automatic (line 12): no instructor has that kind of car this week

    Booked 1 of 2 lessons, 1h of 2h.

    """
  with_files(two_requests, () => {
    expect run_command("week") == CommandResult { stdout }
    expect run_command("-", input: two_requests) == CommandResult { stdout }
    expect run_command("-", input: "")
      == CommandResult { stdout: "Booked 0 of 0 lessons, 0m of 0m.\n" }
  })
}

test "a mistake in the file is reported with its line, and nothing is planned" with scenarios {
  week = "\nlesson \u{1b}Bo"
  expect_mistake(Command { week }, `line 2: there's no learner called "\x1bBo"`)
}

test "a mistake in PLAN is reported with its name and line" with scenarios {
  (plan, message) = each(
    ("", `line 1: this plan has no "Booked" line`),
    (
      "Ann, Monday: 1h\n  10:00  Bea  manual  Mill -> Mill\n\nBooked 1 of 1 lesson, 1h of 1h.\n",
      `line 2: expected a lesson such as "09:00-10:00  Bea  manual  Mill -> Park", but found "10:00  Bea  manual  Mill -> Mill"`,
    ),
  )
  expect_mistake(Command { week: two_requests, plan }, "plan.txt: {message}")
}

test "a missing file or a wrong command line exits with 2" with scenarios {
  with_files("", () => {
    expect run_command("x")
      == CommandResult { exit_code: 2, stderr: "lessons: \"x\": no such file or folder\n" }
    expect run_command("").exit_code == 2
    expect run_command("week --effort -1").exit_code == 2
    expect run_command("--help").stdout.contains("usage")
  })
}

test "a --from that isn't one day and one time exits with 2" with scenarios {
  time = each(
    "",
    "12:00",
    "Wed",
    "Wed 24:01",
    "Wed 9",
    "We 09:00",
    "Mon-Tue 09:00",
    "Wed 09:00-10:00",
    "Wed 09:00, Thu 09:00",
  )
  stderr = "lessons: --from needs a day and a time such as \"Thu 08:00\", but got \"{time}\"\n"
  with_files(two_requests, () => {
    expect run_command("week --from '{time}'") == CommandResult { exit_code: 2, stderr }
  })
}

test "a --from without its quotes exits with 2, and the message names --from" with scenarios {
  stderr = `lessons: --from needs a day and a time such as "Thu 08:00", but got "Thu"` + "\n"
  command = each("week --from Thu 08:00", "--from Thu 08:00 week", "week --from=Thu 08:00")
  with_files(two_requests, () => {
    expect run_command(command) == CommandResult { exit_code: 2, stderr }
    expect run_command("week week --from 'Thu 08:00'").stderr.contains("too many arguments")
  })
}

test "a PLAN that can't be read, or two files from standard input, exit with 2" with scenarios {
  (command, message) = each(
    ("week --keep x", `"x": no such file or folder`),
    ("- --keep -", "FILE and PLAN can't both be standard input"),
  )
  with_files(two_requests, () => {
    expect run_command(command) == CommandResult { exit_code: 2, stderr: "lessons: {message}\n" }
  })
}

test "a reader that goes away ends the tool with 141" with scenarios {
  with_files("", () => {
    process = start_command("week")
    process.close_output()
    expect process.wait_for_exit(1m) == 141
  })
}
