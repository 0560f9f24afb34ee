// Runs the command with --keep, and checks which promises stay and how the changes are told.
import server/scenarios { run_command }
import ./edited { Replan }
import ./main { Command, expect_output, with_files }
import ./printed
import ./samples { morning, week_text }
import ./written

test "a promise isn't moved to book more time" with scenarios {
  week = morning(
    ["Bea", "Carl"],
    [
      "Carl | 2h | manual | Mon 09:00-11:00 | Mill | Mill",
      "Bea | 1h | manual | Mon 09:00-12:00 | Mill, Park | Mill, Park",
    ],
  )
  day = "Ann, Monday: 1h\n  10:00-11:00  Bea  manual  Mill -> Mill\n\n"
  plan = day + "Booked 1 of 1 lesson, 1h of 1h.\n"
  expect_output(
    Command { week, plan },
    day + """
      Not booked
        Carl, 2h manual (line 9): every suitable instructor is booked at its times

      Booked 1 of 2 lessons, 1h of 3h.
      Kept 1 of 1 promised lesson.

      """,
  )
}

pub const chain_of_three = """
  Ann, Monday: 3h
    09:00-10:00  Bea   manual  Mill -> Park
    10:00-11:00  Carl  manual  Park -> Pier
    11:00-12:00  Ed    manual  Pier -> Mill


  """

test "a waiting lesson bridges a cancellation" with scenarios {
  week = morning(
    ["Bea", "Dee", "Ed"],
    [
      "Bea | 1h | manual | Mon 09:00-12:00 | Mill | Park, Pier",
      "Ed | 1h | manual | Mon 09:00-12:00 | Pier | Mill",
      "Dee | 1h | manual | Mon 09:00-12:00 | Mill, Park | Mill, Pier",
    ],
  )
  plan = chain_of_three + """
    Not booked
      Dee, 1h manual (line 31): every suitable instructor is booked at its times

    Booked 3 of 4 lessons, 3h of 4h.

    """
  expect_output(Command { week, plan }, """
    Ann, Monday: 3h
      09:00-10:00  Bea  manual  Mill -> Park
      10:00-11:00  Dee  manual  Park -> Pier
      11:00-12:00  Ed   manual  Pier -> Mill

    Changes
      Dee: now Mon 10:00-11:00 with Ann, manual, Park -> Pier
      Carl: was Mon 10:00-11:00 with Ann, manual, Park -> Pier (no longer asked for)

    Booked 3 of 3 lessons, 3h of 3h.
    Kept 2 of 3 promised lessons.

    """)
}

test "a displaced learner comes before a newcomer" with scenarios {
  lessons = [
    "Dee | 2h | manual | Mon 09:00-11:00 | Mill | Park",
    "Bea | 1h | manual | Mon 09:00-10:00 | Mill | Park",
    "Carl | 1h | manual | Mon 09:00-12:00 | Park | Pier",
  ]
  week =
    week_text(["Ann | Tue 09:00-10:00", "Raj | Mon 09:00-12:00"], ["Bea", "Carl", "Dee"], lessons)
  plan = """
    Ann, Monday: 1h
      09:00-10:00  Bea  manual  Mill -> Park

    Ann, Tuesday: no lessons

    Raj, Monday: 1h
      11:00-12:00  Carl  manual  Park -> Pier

    Booked 2 of 2 lessons, 2h of 2h.

    """
  expect_output(Command { week, plan }, """
    Ann, Tuesday: no lessons

    Raj, Monday: 2h
      09:00-10:00  Bea      manual  Mill -> Park
      10:00-11:00  (break)
      11:00-12:00  Carl     manual  Park -> Pier

    Not booked
      Dee, 2h manual (line 13): every suitable instructor is booked at its times

    Changes
      Bea: was Mon 09:00-10:00 with Ann, manual, Mill -> Park (the instructor isn't available)
      Bea: now Mon 09:00-10:00 with Raj, manual, Mill -> Park

    Booked 2 of 3 lessons, 2h of 4h.
    Kept 1 of 2 promised lessons.

    """)
}

test "with no bridge, as few promises as possible change" with scenarios {
  week = morning(
    ["Bea", "Carl", "Ed"],
    [
      "Bea | 1h | manual | Mon 09:00-10:00 | Mill | Park, Pier",
      "Ed | 1h | manual | Mon 11:00-12:00 | Pier | Mill",
    ],
  )
  plan = chain_of_three + "Booked 3 of 3 lessons, 3h of 3h.\n"
  expect_output(Command { week, plan }, """
    Ann, Monday: 2h
      09:00-10:00  Bea      manual  Mill -> Pier
      10:00-11:00  (break)
      11:00-12:00  Ed       manual  Pier -> Mill

    Changes
      Bea: was Mon 09:00-10:00 with Ann, manual, Mill -> Park (no longer fits with the other lessons)
      Bea: now Mon 09:00-10:00 with Ann, manual, Mill -> Pier
      Carl: was Mon 10:00-11:00 with Ann, manual, Park -> Pier (no longer asked for)

    Booked 2 of 2 lessons, 2h of 2h.
    Kept 1 of 3 promised lessons.

    """)
}

test "under a lower cap, the longer promise is kept" with scenarios {
  lessons = [
    "Bea | 1h | manual | Mon 09:00-12:00 | Mill | Mill",
    "Bea | 1h30m | manual | Tue 09:00-12:00 | Mill | Mill",
  ]
  plan = """
    Ann, Monday: 1h
      09:00-10:00  Bea  manual  Mill -> Mill

    Ann, Tuesday: 1h30m
      10:00-11:30  Bea  manual  Mill -> Mill

    Changes
      Bea: now Mon 09:00-10:00 with Ann, manual, Mill -> Mill
      Carl: was Mon 09:00-10:00 with Ann, manual, Park -> Park (no longer asked for)

    Booked 2 of 2 lessons, 2h30m of 2h30m.
    Kept 1 of 2 promised lessons.

    """
  week = week_text(["Ann | Mon 09:00-12:00, Tue 09:00-12:00"], ["Bea"], lessons)
  expect_output(Command { week, plan }, """
    Ann, Monday: no lessons

    Ann, Tuesday: 1h30m
      10:00-11:30  Bea  manual  Mill -> Mill

    Not booked
      Bea, 1h manual (line 7): it would exceed the weekly cap of 2h, with 1h30m booked

    Changes
      Bea: was Mon 09:00-10:00 with Ann, manual, Mill -> Mill (no longer fits with the other lessons)

    Booked 1 of 2 lessons, 1h30m of 2h30m.
    Kept 1 of 2 promised lessons.

    """)
}

test "learners who have left come last under Changes, in PLAN's order" with scenarios {
  plan = """
    Raj, Monday: 2h
      09:00-10:00  Zed  manual  Pier -> Ford
      11:00-12:00  Yan  manual  Ford -> Pier

    Sam, Monday: 1h
      09:00-10:00  Yan  manual  Pier -> Ford

    Booked 3 of 3 lessons, 3h of 3h.

    """
  week = morning(["Bea"], ["Bea | 1h | manual | Mon 09:00-10:00 | Mill | Park"])
  expect_output(Command { week, plan }, """
    Ann, Monday: 1h
      09:00-10:00  Bea  manual  Mill -> Park

    Changes
      Bea: now Mon 09:00-10:00 with Ann, manual, Mill -> Park
      Zed: was Mon 09:00-10:00 with Raj, manual, Pier -> Ford (no longer asked for)
      Yan: was Mon 09:00-10:00 with Sam, manual, Pier -> Ford (no longer asked for)
      Yan: was Mon 11:00-12:00 with Raj, manual, Ford -> Pier (no longer asked for)

    Booked 1 of 1 lesson, 1h of 1h.
    Kept 0 of 3 promised lessons.

    """)
}

test "a kept lesson leaves a lost promise the request that allows it" with scenarios {
  lessons = [
    "Bea | 1h | manual | Mon 09:00-10:00, Tue 09:00-10:00 | Mill | Mill",
    "Bea | 1h | manual | Mon 09:00-10:00 | Mill | Mill",
  ]
  plan = """
    Ann, Monday: 1h
      09:00-10:00  Bea  manual  Mill -> Mill

    Ann, Tuesday: 1h
      09:00-10:00  Bea  manual  Mill -> Mill

    Booked 2 of 2 lessons, 2h of 2h.

    """
  week = week_text(["Ann | Mon 09:00-10:00"], ["Bea"], lessons)
  expect_output(Command { week, plan }, """
    Ann, Monday: 1h
      09:00-10:00  Bea  manual  Mill -> Mill

    Not booked
      Bea, 1h manual (line 7): every suitable instructor is booked at its times

    Changes
      Bea: was Tue 09:00-10:00 with Ann, manual, Mill -> Mill (the instructor isn't available)

    Booked 1 of 2 lessons, 1h of 2h.
    Kept 1 of 2 promised lessons.

    """)
}

// Also hands the new plan back, when every one of its lessons has to be kept.
pub fn expect_sound_replan(replan: Replan, seed: Int, options: Str = "") {
  file = written.file(replan.week, seed)
  with_files(file.text, replan.plan_text, () => {
    first = run_command("week --keep plan.txt --effort {seed % 2} {options}")
    expect first.exit_code == 0 and first.stderr == ""
    printed.expect_sound_replan(file.meaning, replan.plan_text, first.stdout)
    second = run_command("week --keep - --effort 0 {options}", input: first.stdout)
    printed.expect_sound_replan(file.meaning, first.stdout, second.stdout)
    expect not second.stdout.contains(": was ")
  })
}

test "a printed replan keeps the rules, and tells of every change" (seed: u32) with scenarios {
  set_time_limit(120s)
  expect_sound_replan(
    if seed % 3 == 0 { edited.tiny(seed, 12) } else { edited.ordinary(seed) },
    seed,
  )
}
