// These tests run the real main on a simulated machine.
import server/scenarios { CommandResult, run_command, start_command }
import ./drawn
import ./edited { Replan }
import ./printed
import ./replan_model
import ./samples { bea_at_one, lesson_blocks, morning, school, week_text }
import ./week { Week }
import ./written

// Runs a test's commands on a machine that has a file called "week", and perhaps "plan.txt".
pub fn with_files(week: Str, plan: Str? = none, scene: fn()) {
  var files: List<(Str, [u8])> = [("week", week)]
  if plan is some(text) { files.push(("plan.txt", text)) }
  scenarios.run(main, autostart: false, files: files, scene)
}

// The contents of FILE and of any PLAN, and the rest of the command line.
pub data Command { week: Text, plan: Text? = none, options: Text = "" }

fn Command.line(self, week_name: Str = "week", plan_name: Str = "plan.txt") -> Text {
  keep = if @plan is none { "" } else { "--keep {plan_name}" }
  "{week_name} {keep} {@options}"
}

// Also tries each file as standard input.
pub fn expect_output(command: Command, stdout: Str) {
  with_files(command.week, command.plan, () => {
    expected = CommandResult { stdout }
    expect run_command(command.line()) == expected
    expect run_command(command.line(week_name: "-"), input: command.week) == expected
    if command.plan is some(plan) {
      expect run_command(command.line(plan_name: "-"), input: plan) == expected
    }
  })
}

pub fn expect_mistake(command: Command, message: Str) {
  with_files(command.week, command.plan, () => {
    expect run_command(command.line())
      == CommandResult { exit_code: 1, stderr: "lessons: {message}\n" }
  })
}

const two_requests = """
  instructor Ann
    manual Fri 09:00-12:00
    break 30m after 3h
  learner Bo
    cap 2h
  lesson Bo
    length 1h
    car manual
    times Fri 10:00-11:00
    pickup Mill
    dropoff Park
  lesson Bo
    length 1h
    car automatic
    times Fri 09:00-12:00
    pickup Park
    dropoff Mill
  """

test "a week is planned from a file or standard input" with scenarios {
  stdout = """
    Ann, Friday: 1h
      10:00-11:00  Bo  manual  Mill -> Park

    Not booked
      Bo, 1h automatic (line 12): no instructor has that kind of car this week

    Booked 1 of 2 lessons, 1h of 2h.

    """
  with_files(two_requests, () => {
    expect run_command("week") == CommandResult { stdout }
    expect run_command("-", input: two_requests) == CommandResult { stdout }
    expect run_command("-", input: "")
      == CommandResult { stdout: "Booked 0 of 0 lessons, 0m of 0m.\n" }
  })
}

test "a mistake in the file is reported with its line, and nothing is planned" with scenarios {
  week = "\nlesson \u{1b}Bo"
  expect_mistake(Command { week }, `line 2: there's no learner called "\x1bBo"`)
}

test "a missing file or a wrong command line exits with 2" with scenarios {
  with_files("", () => {
    expect run_command("x")
      == CommandResult { exit_code: 2, stderr: "lessons: \"x\": no such file or folder\n" }
    expect run_command("").exit_code == 2
    expect run_command("week --effort -1").exit_code == 2
    expect run_command("--help").stdout.contains("usage")
  })
}

test "a reader that goes away ends the tool with 141" with scenarios {
  with_files("", () => {
    process = start_command("week")
    process.close_output()
    expect process.wait_for_exit(1m) == 141
  })
}

test "a promise isn't moved to book more time" with scenarios {
  week = morning(
    ["Bea", "Carl"],
    [
      "Carl | 2h | manual | Mon 09:00-11:00 | Mill | Mill",
      "Bea | 1h | manual | Mon 09:00-12:00 | Mill, Park | Mill, Park",
    ],
  )
  day = "Ann, Monday: 1h\n  10:00-11:00  Bea  manual  Mill -> Mill\n\n"
  plan = day + "Booked 1 of 1 lesson, 1h of 1h.\n"
  expect_output(
    Command { week, plan },
    day + """
      Not booked
        Carl, 2h manual (line 9): every suitable instructor is booked at its times

      Booked 1 of 2 lessons, 1h of 3h.
      Kept 1 of 1 promised lesson.

      """,
  )
}

test "rows that were added by hand are promises too" with scenarios {
  lessons = [
    `Bea | 1h | manual | Mon 09:00-12:00, Tue 09:00-13:00 | "12 Elm Road, Leeds" | "12 Elm Road, Leeds"`,
    `Carl | 1h | manual | Tue 09:00-13:00 | "12 Elm Road, Leeds", Mill | Mill, Park`,
  ]
  week = week_text(["Ann | Mon 09:00-12:00, Tue 09:00-13:00"], ["Bea", "Carl"], lessons)
  plan = """
    Ann Price, Monday: 1h

    Ann Price, Tuesday: 1h
      09:15-10:15  Bea  manual  12 Elm Road, Leeds -> 12 Elm Road, Leeds
      10:30-11:30    carl   manual   12 elm road, leeds -> PARK

    Booked 2 of 2 lessons, 2h of 2h.

    """
  expect_output(Command { week: week.replace("Ann", "Ann Price"), plan }, """
    Ann Price, Monday: no lessons

    Ann Price, Tuesday: 2h
      09:15-10:15  Bea     manual  12 Elm Road, Leeds -> 12 Elm Road, Leeds
      10:15-10:30  (wait)
      10:30-11:30  Carl    manual  12 Elm Road, Leeds -> Park

    Booked 2 of 2 lessons, 2h of 2h.
    Kept 2 of 2 promised lessons.

    """)
}

test "a mistake in PLAN is reported with its name and line" with scenarios {
  (plan, message) = each(
    ("", `line 1: this plan has no "Booked" line`),
    (
      "Ann, Monday: 1h\n  10:00  Bea  manual  Mill -> Mill\n\nBooked 1 of 1 lesson, 1h of 1h.\n",
      `line 2: expected a lesson such as "09:00-10:00  Bea  manual  Mill -> Park", but found "10:00  Bea  manual  Mill -> Mill"`,
    ),
  )
  expect_mistake(Command { week: two_requests, plan }, "plan.txt: {message}")
}

test "a PLAN that can't be read, or two files from standard input, exit with 2" with scenarios {
  (command, message) = each(
    ("week --keep x", `"x": no such file or folder`),
    ("- --keep -", "FILE and PLAN can't both be standard input"),
  )
  with_files(two_requests, () => {
    expect run_command(command) == CommandResult { exit_code: 2, stderr: "lessons: {message}\n" }
  })
}

// Also hands the new plan back, when every one of its lessons has to be kept.
fn expect_sound_replan(replan: Replan, seed: Int, options: Str = "") {
  file = written.file(replan.week, seed)
  with_files(file.text, replan.plan_text, () => {
    first = run_command("week --keep plan.txt --effort {seed % 2} {options}")
    expect first.exit_code == 0 and first.stderr == ""
    printed.expect_sound_replan(file.meaning, replan.plan_text, first.stdout)
    second = run_command("week --keep - --effort 0 {options}", input: first.stdout)
    printed.expect_sound_replan(file.meaning, first.stdout, second.stdout)
    expect not second.stdout.contains(": was ")
  })
}

test "a printed replan keeps the rules, and tells of every change" (seed: u32) with scenarios {
  set_time_limit(120s)
  expect_sound_replan(
    if seed % 3 == 0 { edited.tiny(seed, 12) } else { edited.ordinary(seed) },
    seed,
  )
}

test "so does one from a given time, and no change is into the past" (seed: u32) with scenarios {
  set_time_limit(120s)
  whole = if seed % 3 == 0 { edited.tiny(seed, 12) } else { edited.ordinary(seed) }
  replan = whole.under_way(seed)
  expect_sound_replan(replan, seed, from_option(replan.week))
}

fn from_option(week: Week) -> Text {
  day = min(week.from / (24 * 60), 6)
  "--from '{written.day_names[day]} {written.clock(week.from - day * 24 * 60)}'"
}

const chain_of_three = """
  Ann, Monday: 3h
    09:00-10:00  Bea   manual  Mill -> Park
    10:00-11:00  Carl  manual  Park -> Pier
    11:00-12:00  Ed    manual  Pier -> Mill


  """

test "a waiting lesson bridges a cancellation" with scenarios {
  week = morning(
    ["Bea", "Dee", "Ed"],
    [
      "Bea | 1h | manual | Mon 09:00-12:00 | Mill | Park, Pier",
      "Ed | 1h | manual | Mon 09:00-12:00 | Pier | Mill",
      "Dee | 1h | manual | Mon 09:00-12:00 | Mill, Park | Mill, Pier",
    ],
  )
  plan = chain_of_three + """
    Not booked
      Dee, 1h manual (line 31): every suitable instructor is booked at its times

    Booked 3 of 4 lessons, 3h of 4h.

    """
  expect_output(Command { week, plan }, """
    Ann, Monday: 3h
      09:00-10:00  Bea  manual  Mill -> Park
      10:00-11:00  Dee  manual  Park -> Pier
      11:00-12:00  Ed   manual  Pier -> Mill

    Changes
      Dee: now Mon 10:00-11:00 with Ann, manual, Park -> Pier
      Carl: was Mon 10:00-11:00 with Ann, manual, Park -> Pier (no longer asked for)

    Booked 3 of 3 lessons, 3h of 3h.
    Kept 2 of 3 promised lessons.

    """)
}

test "a displaced learner comes before a newcomer" with scenarios {
  lessons = [
    "Dee | 2h | manual | Mon 09:00-11:00 | Mill | Park",
    "Bea | 1h | manual | Mon 09:00-10:00 | Mill | Park",
    "Carl | 1h | manual | Mon 09:00-12:00 | Park | Pier",
  ]
  week =
    week_text(["Ann | Tue 09:00-10:00", "Raj | Mon 09:00-12:00"], ["Bea", "Carl", "Dee"], lessons)
  plan = """
    Ann, Monday: 1h
      09:00-10:00  Bea  manual  Mill -> Park

    Ann, Tuesday: no lessons

    Raj, Monday: 1h
      11:00-12:00  Carl  manual  Park -> Pier

    Booked 2 of 2 lessons, 2h of 2h.

    """
  expect_output(Command { week, plan }, """
    Ann, Tuesday: no lessons

    Raj, Monday: 2h
      09:00-10:00  Bea      manual  Mill -> Park
      10:00-11:00  (break)
      11:00-12:00  Carl     manual  Park -> Pier

    Not booked
      Dee, 2h manual (line 13): every suitable instructor is booked at its times

    Changes
      Bea: was Mon 09:00-10:00 with Ann, manual, Mill -> Park (the instructor isn't available)
      Bea: now Mon 09:00-10:00 with Raj, manual, Mill -> Park

    Booked 2 of 3 lessons, 2h of 4h.
    Kept 1 of 2 promised lessons.

    """)
}

test "with no bridge, as few promises as possible change" with scenarios {
  week = morning(
    ["Bea", "Carl", "Ed"],
    [
      "Bea | 1h | manual | Mon 09:00-10:00 | Mill | Park, Pier",
      "Ed | 1h | manual | Mon 11:00-12:00 | Pier | Mill",
    ],
  )
  plan = chain_of_three + "Booked 3 of 3 lessons, 3h of 3h.\n"
  expect_output(Command { week, plan }, """
    Ann, Monday: 2h
      09:00-10:00  Bea      manual  Mill -> Pier
      10:00-11:00  (break)
      11:00-12:00  Ed       manual  Pier -> Mill

    Changes
      Bea: was Mon 09:00-10:00 with Ann, manual, Mill -> Park (no longer fits with the other lessons)
      Bea: now Mon 09:00-10:00 with Ann, manual, Mill -> Pier
      Carl: was Mon 10:00-11:00 with Ann, manual, Park -> Pier (no longer asked for)

    Booked 2 of 2 lessons, 2h of 2h.
    Kept 1 of 3 promised lessons.

    """)
}

test "under a lower cap, the longer promise is kept" with scenarios {
  lessons = [
    "Bea | 1h | manual | Mon 09:00-12:00 | Mill | Mill",
    "Bea | 1h30m | manual | Tue 09:00-12:00 | Mill | Mill",
  ]
  plan = """
    Ann, Monday: 1h
      09:00-10:00  Bea  manual  Mill -> Mill

    Ann, Tuesday: 1h30m
      10:00-11:30  Bea  manual  Mill -> Mill

    Changes
      Bea: now Mon 09:00-10:00 with Ann, manual, Mill -> Mill
      Carl: was Mon 09:00-10:00 with Ann, manual, Park -> Park (no longer asked for)

    Booked 2 of 2 lessons, 2h30m of 2h30m.
    Kept 1 of 2 promised lessons.

    """
  week = week_text(["Ann | Mon 09:00-12:00, Tue 09:00-12:00"], ["Bea"], lessons)
  expect_output(Command { week, plan }, """
    Ann, Monday: no lessons

    Ann, Tuesday: 1h30m
      10:00-11:30  Bea  manual  Mill -> Mill

    Not booked
      Bea, 1h manual (line 7): it would exceed the weekly cap of 2h, with 1h30m booked

    Changes
      Bea: was Mon 09:00-10:00 with Ann, manual, Mill -> Mill (no longer fits with the other lessons)

    Booked 1 of 2 lessons, 1h30m of 2h30m.
    Kept 1 of 2 promised lessons.

    """)
}

test "a --from that isn't one day and one time exits with 2" with scenarios {
  time = each(
    "",
    "12:00",
    "Wed",
    "Wed 24:01",
    "Wed 9",
    "We 09:00",
    "Mon-Tue 09:00",
    "Wed 09:00-10:00",
    "Wed 09:00, Thu 09:00",
  )
  stderr = "lessons: --from needs a day and a time such as \"Thu 08:00\", but got \"{time}\"\n"
  with_files(two_requests, () => {
    expect run_command("week --from '{time}'") == CommandResult { exit_code: 2, stderr }
  })
}

test "so does one without its quotes, and the message still names --from" with scenarios {
  stderr = `lessons: --from needs a day and a time such as "Thu 08:00", but got "Thu"` + "\n"
  command = each("week --from Thu 08:00", "--from Thu 08:00 week", "week --from=Thu 08:00")
  with_files(two_requests, () => {
    expect run_command(command) == CommandResult { exit_code: 2, stderr }
    expect run_command("week week --from 'Thu 08:00'").stderr.contains("too many arguments")
  })
}

test "a lesson may start at the --from time, but no earlier" with scenarios {
  lessons = [
    "Bea | 1h | manual | Wed 09:00-13:00 | Mill | Mill",
    "Carl | 1h | manual | Mon 09:00-13:00, Wed 09:00-12:59 | Mill | Mill",
    "Dee | 1h | manual | Mon 09:00-09:30 | Mill | Mill",
    "Ed | 1h | automatic | Mon 09:00-13:00 | Mill | Mill",
  ]
  stdout = """
    Ann, Monday: no lessons

    Ann, Wednesday: 1h
      12:00-13:00  Bea  manual  Mill -> Mill

    Not booked
      Carl, 1h manual (line 19): its times have passed
      Dee, 1h manual (line 25): none of its times is as long as the lesson
      Ed, 1h automatic (line 31): its times have passed

    Booked 1 of 4 lessons, 1h of 4h.

    """
  week =
    week_text(["Ann | Mon 09:00-13:00, Wed 09:00-13:00"], ["Bea", "Carl", "Dee", "Ed"], lessons)
  expect_output(Command { week, options: "--from 'Wed 12:00'" }, stdout)
}

// The test runs at the default effort, and again with no search.
fn from_at_two_efforts(time: Str) -> Text { "--from '{time}' {each("", "--effort 0")}" }

test "an absent instructor's learners aren't moved to earlier in the week" with scenarios {
  lessons = [
    "Bea | 1h | manual | Mon 09:00-11:00, Thu 09:00-11:00, Fri 09:00-11:00 | Mill | Mill",
    "Carl | 1h | manual | Mon 09:00-11:00, Thu 09:00-11:00 | Mill | Mill",
  ]
  week = week_text(["Ann | Mon 09:00-11:00, Fri 09:00-10:00"], ["Bea", "Carl"], lessons)
  plan = """
    Ann, Monday: no lessons

    Ann, Thursday: 2h
      09:00-10:00  Bea   manual  Mill -> Mill
      10:00-11:00  Carl  manual  Mill -> Mill

    Ann, Friday: no lessons

    Booked 2 of 2 lessons, 2h of 2h.

    """
  options = from_at_two_efforts("thursday 8:00")
  expect_output(Command { week, plan, options }, """
    Ann, Monday: no lessons

    Ann, Friday: 1h
      09:00-10:00  Bea  manual  Mill -> Mill

    Not booked
      Carl, 1h manual (line 15): no instructor with that kind of car works long enough at its times

    Changes
      Bea: was Thu 09:00-10:00 with Ann, manual, Mill -> Mill (the instructor isn't available)
      Bea: now Fri 09:00-10:00 with Ann, manual, Mill -> Mill
      Carl: was Thu 10:00-11:00 with Ann, manual, Mill -> Mill (the instructor isn't available)

    Booked 1 of 2 lessons, 1h of 2h.
    Kept 0 of 2 promised lessons.

    """)
}

test "a cancellation is bridged from a lesson that's in progress" with scenarios {
  lessons = [
    "Bea | 1h | manual | Wed 09:00-12:00 | Mill | Park",
    "Dee | 1h | manual | Wed 09:00-12:00 | Park | Pier",
    "Ed | 1h | manual | Wed 09:00-12:00 | Pier | Mill",
    "Fay | 1h | manual | Wed 09:00-10:00 | Mill | Mill",
  ]
  week = week_text(["Ann | Wed 09:00-12:00"], ["Bea", "Carl", "Dee", "Ed", "Fay"], lessons)
  plan = chain_of_three.replace("Monday", "Wednesday") + "Booked 3 of 5 lessons, 3h of 5h.\n"
  options = from_at_two_efforts("Wed 09:30")
  expect_output(Command { week, plan, options }, """
    Ann, Wednesday: 3h
      09:00-10:00  Bea  manual  Mill -> Park
      10:00-11:00  Dee  manual  Park -> Pier
      11:00-12:00  Ed   manual  Pier -> Mill

    Not booked
      Fay, 1h manual (line 33): its times have passed

    Changes
      Carl: was Wed 10:00-11:00 with Ann, manual, Park -> Pier (no longer asked for)
      Dee: now Wed 10:00-11:00 with Ann, manual, Park -> Pier

    Booked 3 of 4 lessons, 3h of 4h.
    Kept 2 of 3 promised lessons.

    """)
}

test "of two like lessons with one request, the one that's still to come goes" with scenarios {
  lessons = [
    "Bea | 1h | manual | Mon 09:00-10:00, Fri 10:00-11:00 | Park | Pier",
    "Carl | 1h | manual | Fri 09:00-10:00 | Mill | Park",
    "Dee | 1h | manual | Fri 11:00-12:00 | Pier, Park | Mill",
  ]
  week = week_text(["Ann | Mon 09:00-10:00, Fri 09:00-12:00"], ["Bea", "Carl", "Dee"], lessons)
  plan = """
    Ann, Monday: 1h
      09:00-10:00  Bea  manual  Park -> Pier

    Ann, Friday: 3h
      09:00-10:00  Carl  manual  Mill -> Park
      10:00-11:00  Bea   manual  Park -> Pier
      11:00-12:00  Dee   manual  Pier -> Mill

    Booked 4 of 4 lessons, 4h of 4h.

    """
  options = from_at_two_efforts("Wed 12:00")
  expect_output(Command { week, plan, options }, """
    Ann, Monday: 1h
      09:00-10:00  Bea  manual  Park -> Pier

    Ann, Friday: 2h
      09:00-10:00  Carl     manual  Mill -> Park
      10:00-11:00  (break)
      11:00-12:00  Dee      manual  Park -> Mill

    Changes
      Bea: was Fri 10:00-11:00 with Ann, manual, Park -> Pier (no longer asked for)
      Dee: was Fri 11:00-12:00 with Ann, manual, Pier -> Mill (no longer fits with the other lessons)
      Dee: now Fri 11:00-12:00 with Ann, manual, Park -> Mill

    Booked 3 of 3 lessons, 3h of 3h.
    Kept 2 of 4 promised lessons.

    """)
}

test "a reason speaks only of the starts that are left" with scenarios {
  lessons = [
    "Bea | 1h | manual | Fri 09:00-10:00 | Mill | Mill",
    "Carl | 1h | manual | Mon 09:00-12:00, Fri 09:00-12:00 | Mill | Mill",
  ]
  week = week_text(["Ann | Mon 09:00-12:00, Fri 09:00-10:00"], ["Bea", "Carl"], lessons)
  days = "Ann, Monday: no lessons\n\nAnn, Friday: 1h\n  09:00-10:00  Bea  manual  Mill -> Mill\n\n"
  (time, reason) = each(
    ("Tue 00:00", "every suitable instructor is booked at its times"),
    ("Sun 24:00", "its times have passed"),
  )
  options = from_at_two_efforts(time)
  plan = days + "Booked 1 of 1 lesson, 1h of 1h.\n"
  expect_output(
    Command { week, plan, options },
    days + """
      Not booked
        Carl, 1h manual (line 15): {reason}

      Booked 1 of 2 lessons, 1h of 2h.
      Kept 1 of 1 promised lesson.

      """,
  )
}

fn cannot_stay(line: Int, reason: Str) -> Text {
  "plan.txt: line {line}: this lesson has begun, but it can't stay ({reason})"
}

// Carl's request has been deleted, and one for Ed has been added.
fn week_without_carl() -> Text {
  lessons = [
    "Bea | 1h | manual | Mon 09:00-10:00 | Mill | Park",
    "Dee | 1h | manual | Mon 11:00-12:00, Mon 12:30-13:30 | Pier, Park | Park",
    "Ed | 1h | manual | Mon 11:30-12:30 | Park | Park",
  ]
  week_text(["Ann | Mon 09:00-13:30"], ["Bea", "Carl", "Dee", "Ed"], lessons)
    .replace("Dee\ncap 2h", "Dee\ncap 1h")
}

const plan_with_carl = """
  Ann, Monday: 3h
    09:00-10:00  Bea   manual  Mill -> Park
    10:00-11:00  Carl  manual  Park -> Pier
    11:00-12:00  Dee   manual  Pier -> Park

  Booked 3 of 3 lessons, 3h of 3h.

  """

test "a lesson that has begun and can't stay is a mistake in PLAN" with scenarios {
  (week, plan) = (week_without_carl(), plan_with_carl)
  options = "--from '{each("Mon 10:01", "Mon 11:30")}'"
  expect_mistake(Command { week, plan, options }, cannot_stay(3, "no longer asked for"))
  expect_mistake(
    Command { week: week.replace("Mon 09:00-13:30", "Mon 11:30-13:30"), plan, options },
    cannot_stay(2, "the instructor isn't available"),
  )
}

test "so is one that only chained through a row that was deleted" with scenarios {
  plan = plan_with_carl.replace("  10:00-11:00  Carl  manual  Park -> Pier\n", "")
  expect_mistake(
    Command { week: week_without_carl(), plan, options: "--from 'Mon 11:30'" },
    cannot_stay(3, "no longer fits with the other lessons"),
  )
}

test "a lesson that starts at the --from time hasn't begun, and so can go" with scenarios {
  stdout = """
    Ann, Monday: 3h
      09:00-10:00  Bea      manual  Mill -> Park
      10:00-11:30  (break)
      11:30-12:30  Ed       manual  Park -> Park
      12:30-13:30  Dee      manual  Park -> Park

    Changes
      Carl: was Mon 10:00-11:00 with Ann, manual, Park -> Pier (no longer asked for)
      Dee: was Mon 11:00-12:00 with Ann, manual, Pier -> Park (no longer fits with the other lessons)
      Dee: now Mon 12:30-13:30 with Ann, manual, Park -> Park
      Ed: now Mon 11:30-12:30 with Ann, manual, Park -> Park

    Booked 3 of 3 lessons, 3h of 3h.
    Kept 1 of 3 promised lessons.

    """
  options = "--from 'Mon 10:00'"
  expect_output(Command { week: week_without_carl(), plan: plan_with_carl, options }, stdout)
}

test "the earliest that can't stay is reported, but after PLAN's other mistakes" with scenarios {
  lessons = ["Tue", "Mon"].map(day => lesson_blocks([
    "Bea | 1h | manual | {day} 09:00-10:00 | Mill | Park",
    "Carl | 1h | manual | {day} 10:00-11:00 | Park | Pier",
    "Dee | 1h | manual | {day} 11:00-12:00 | Pier | Park",
  ]))
  instructors = ["Ann | Tue 09:00-12:00", "Raj | Mon 09:00-12:00"]
  week = week_text(instructors, ["Bea", "Carl", "Dee"], []).replace("4h", "2h") + lessons.join("")
  plan = """
    Ann, Tuesday: 3h
      09:00-10:00  Bea   manual  Mill -> Park
      11:00-12:00  Dee   manual  Pier -> Park

    Raj, Monday: 3h
      09:00-10:00  Bea   manual  Mill -> Park
      10:00-11:00  Carl  manual  Park -> Pier
      11:00-12:00  Dee   manual  Pier -> Park

    """
  (totals, message) = each(
    (
      "\nBooked 6 of 6 lessons, 6h of 6h.\n",
      cannot_stay(8, "no longer fits with the other lessons"),
    ),
    ("\n", "plan.txt: line 9: this plan has no \"Booked\" line"),
  )
  expect_mistake(Command { week, plan: plan + totals, options: "--from 'Wed 08:00'" }, message)
}

test "whatever is edited, the past stays, or the first lesson that can't is reported" (seed: u32)
    with scenarios {
  set_time_limit(120s)
  whole = if seed % 3 == 0 { edited.tiny(seed, 12) } else { edited.ordinary(seed) }
  file = written.file(drawn.under_way(whole.week, seed), seed)
  options = "--effort 0 {from_option(file.meaning)}"
  if replan_model.cannot_stay(file.meaning, whole.promised).first() is some((at, reason)) {
    expect_mistake(
      Command { week: file.text, plan: whole.plan_text, options },
      cannot_stay(edited.row_line(at), reason),
    )
    return
  }

  with_files(file.text, whole.plan_text, () => {
    run = run_command("week --keep plan.txt {options}")
    expect printed.past_in(file.meaning, run.stdout)
      == printed.past_in(file.meaning, whole.plan_text)
    expect run.exit_code == 0
  })
}

test "direction marks are left out of the plan, and cost no promise" with scenarios {
  lessons = [
    "Bea | 1h | manual | Mon 09:00-10:00 | Flat #2 | Station\u{202c}",
    "Carl | 1h | manual | Mon 10:00-11:00 | Station | Mill",
    "Carl | 1h | manual | Mon 13:00-14:00 | Mill | Mill",
  ]
  week = morning(["Bea", "\u{202a}Carl\u{202c}"], lessons).replace("Ann", "Ann\u{200e}")
    + "# instructor Raj\n#   manual Mon 13:00-17:00\n"
  plan = """
    Ann, Monday: 1h
      09:00-10:00  Bea  manual  Flat #2 -> Station

    Booked 1 of 1 lesson, 1h of 1h.

    """
  expect_output(Command { week, plan }, """
    Ann, Monday: 2h
      09:00-10:00  Bea   manual  Flat #2 -> Station
      10:00-11:00  Carl  manual  Station -> Mill

    Not booked
      Carl, 1h manual (line 21): no instructor with that kind of car works long enough at its times

    Changes
      Carl: now Mon 10:00-11:00 with Ann, manual, Station -> Mill

    Booked 2 of 3 lessons, 2h of 3h.
    Kept 1 of 1 promised lesson.

    """)
}

test "a plan that showed a mark as U+FFFD is kept, with or without the mark" with scenarios {
  mark = each("\u{202c}", "")
  lesson = "Bea | 1h | manual | Mon 09:00-12:00 | Station{mark} | Mill"
  plan = """
    Ann, Monday: 1h
      10:00-11:00  Bea  manual  Station -> Mill

    Booked 1 of 1 lesson, 1h of 1h.

    """
  week = morning(["{mark}Bea"], [lesson]).replace("Ann", "Ann{mark}")
  older = plan
    .replace("Ann", "Ann\u{fffd}")
    .replace("Bea", "\u{fffd}Bea")
    .replace("Station", "Station\u{fffd}")
  expect_output(Command { week, plan: older }, plan + "Kept 1 of 1 promised lesson.\n")
}

test "a plan that was saved twice is refused, and cancels nobody" with scenarios {
  plan =
    "Ann, Monday: 1h\n  13:00-14:00  Bea  manual  Mill -> Park\n\nBooked 1 of 1 lesson, 1h of 1h.\n"
  week = school + "instructor Ann\n  manual Mon 13:00-17:00\n" + bea_at_one
  options = each("", "--from 'Tue 08:00'")
  expect_mistake(
    Command { week, plan: plan + plan.replace("Bea", "BEA"), options },
    "plan.txt: line 6: this lesson is already on line 2",
  )
}

test "a promise that's typed in the wrong section is refused, and not dropped" with scenarios {
  section = each("Not booked", "Changes")
  week = school + "instructor Ann\n  manual Mon 13:00-17:00\n" + bea_at_one
  plan = """
    Ann, Monday: no lessons

    {section}
      Bea, 1h manual (line 7): every suitable instructor is booked at its times
      13:00-14:00  Bea  manual  Mill -> Park

    Booked 0 of 1 lesson, 0m of 1h.

    """
  expect_mistake(
    Command { week, plan },
    "plan.txt: line 5: this lesson is under \"{section}\", but has to be under a day's heading",
  )
}

test "rows are kept with an arrow in a place's name, or a learner called manual" with scenarios {
  lessons = [
    "Bea | 1h | manual | Mon 09:00-12:00 | Station | Gate -> Yard",
    "manual | 1h | manual | Mon 09:00-12:00 | Gate -> Yard | Mill",
  ]
  plan = """
    Ann\u{fffd}, Monday: 2h
      09:30-10:30  Bea  manual  Station\u{fffd} -> Gate -> Yard
      10:30-11:30  manual  manual  Gate -> Yard -> Mill

    Booked 2 of 2 lessons, 2h of 2h.

    """
  week = morning(["Bea", "manual"], lessons)
  expect_output(Command { week, plan }, """
    Ann, Monday: 2h
      09:30-10:30  Bea     manual  Station -> Gate -> Yard
      10:30-11:30  manual  manual  Gate -> Yard -> Mill

    Booked 2 of 2 lessons, 2h of 2h.
    Kept 2 of 2 promised lessons.

    """)
}

test "learners who have left come last under Changes, in PLAN's order" with scenarios {
  plan = """
    Raj, Monday: 2h
      09:00-10:00  Zed  manual  Pier -> Ford
      11:00-12:00  Yan  manual  Ford -> Pier

    Sam, Monday: 1h
      09:00-10:00  Yan  manual  Pier -> Ford

    Booked 3 of 3 lessons, 3h of 3h.

    """
  week = morning(["Bea"], ["Bea | 1h | manual | Mon 09:00-10:00 | Mill | Park"])
  expect_output(Command { week, plan }, """
    Ann, Monday: 1h
      09:00-10:00  Bea  manual  Mill -> Park

    Changes
      Bea: now Mon 09:00-10:00 with Ann, manual, Mill -> Park
      Zed: was Mon 09:00-10:00 with Raj, manual, Pier -> Ford (no longer asked for)
      Yan: was Mon 09:00-10:00 with Sam, manual, Pier -> Ford (no longer asked for)
      Yan: was Mon 11:00-12:00 with Raj, manual, Ford -> Pier (no longer asked for)

    Booked 1 of 1 lesson, 1h of 1h.
    Kept 0 of 3 promised lessons.

    """)
}

test "a kept lesson leaves a lost promise the request that allows it" with scenarios {
  lessons = [
    "Bea | 1h | manual | Mon 09:00-10:00, Tue 09:00-10:00 | Mill | Mill",
    "Bea | 1h | manual | Mon 09:00-10:00 | Mill | Mill",
  ]
  plan = """
    Ann, Monday: 1h
      09:00-10:00  Bea  manual  Mill -> Mill

    Ann, Tuesday: 1h
      09:00-10:00  Bea  manual  Mill -> Mill

    Booked 2 of 2 lessons, 2h of 2h.

    """
  week = week_text(["Ann | Mon 09:00-10:00"], ["Bea"], lessons)
  expect_output(Command { week, plan }, """
    Ann, Monday: 1h
      09:00-10:00  Bea  manual  Mill -> Mill

    Not booked
      Bea, 1h manual (line 7): every suitable instructor is booked at its times

    Changes
      Bea: was Tue 09:00-10:00 with Ann, manual, Mill -> Mill (the instructor isn't available)

    Booked 1 of 2 lessons, 1h of 2h.
    Kept 1 of 2 promised lessons.

    """)
}
