// Runs the command with --from, and checks that the past stays as it was.
import server/scenarios { run_command }
import ./drawn
import ./edited
import ./main { Command, expect_mistake, expect_output, with_files }
import ./main_replanning { chain_of_three, expect_sound_replan }
import ./printed
import ./replan_model
import ./samples { lesson_blocks, morning, week_text }
import ./week { Week }
import ./written

test "a lesson may start at the --from time, but no earlier" with scenarios {
  lessons = [
    "Bea | 1h | manual | Wed 09:00-13:00 | Mill | Mill",
    "Carl | 1h | manual | Mon 09:00-13:00, Wed 09:00-12:59 | Mill | Mill",
    "Dee | 1h | manual | Mon 09:00-09:30 | Mill | Mill",
    "Ed | 1h | automatic | Mon 09:00-13:00 | Mill | Mill",
  ]
  stdout = """
    Ann, Monday: no lessons

    Ann, Wednesday: 1h
      12:00-13:00  Bea  manual  Mill -> Mill

    Not booked
      Carl, 1h manual (line 19): its times have passed
      Dee, 1h manual (line 25): none of its times is as long as the lesson
      Ed, 1h automatic (line 31): its times have passed

    Booked 1 of 4 lessons, 1h of 4h.

    """
  week =
    week_text(["Ann | Mon 09:00-13:00, Wed 09:00-13:00"], ["Bea", "Carl", "Dee", "Ed"], lessons)
  expect_output(Command { week, options: "--from 'Wed 12:00'" }, stdout)
}

// The test runs at the default effort, and again with no search.
fn from_at_two_efforts(time: Str) -> Text { "--from '{time}' {each("", "--effort 0")}" }

test "an absent instructor's learners aren't moved to earlier in the week" with scenarios {
  lessons = [
    "Bea | 1h | manual | Mon 09:00-11:00, Thu 09:00-11:00, Fri 09:00-11:00 | Mill | Mill",
    "Carl | 1h | manual | Mon 09:00-11:00, Thu 09:00-11:00 | Mill | Mill",
  ]
  week = week_text(["Ann | Mon 09:00-11:00, Fri 09:00-10:00"], ["Bea", "Carl"], lessons)
  plan = """
    Ann, Monday: no lessons

    Ann, Thursday: 2h
      09:00-10:00  Bea   manual  Mill -> Mill
      10:00-11:00  Carl  manual  Mill -> Mill

    Ann, Friday: no lessons

    Booked 2 of 2 lessons, 2h of 2h.

    """
  options = from_at_two_efforts("thursday 8:00")
  expect_output(Command { week, plan, options }, """
    Ann, Monday: no lessons

    Ann, Friday: 1h
      09:00-10:00  Bea  manual  Mill -> Mill

    Not booked
      Carl, 1h manual (line 15): no instructor with that kind of car works long enough at its times

    Changes
      Bea: was Thu 09:00-10:00 with Ann, manual, Mill -> Mill (the instructor isn't available)
      Bea: now Fri 09:00-10:00 with Ann, manual, Mill -> Mill
      Carl: was Thu 10:00-11:00 with Ann, manual, Mill -> Mill (the instructor isn't available)

    Booked 1 of 2 lessons, 1h of 2h.
    Kept 0 of 2 promised lessons.

    """)
}

test "a cancellation is bridged from a lesson that's in progress" with scenarios {
  lessons = [
    "Bea | 1h | manual | Wed 09:00-12:00 | Mill | Park",
    "Dee | 1h | manual | Wed 09:00-12:00 | Park | Pier",
    "Ed | 1h | manual | Wed 09:00-12:00 | Pier | Mill",
    "Fay | 1h | manual | Wed 09:00-10:00 | Mill | Mill",
  ]
  week = week_text(["Ann | Wed 09:00-12:00"], ["Bea", "Carl", "Dee", "Ed", "Fay"], lessons)
  plan = chain_of_three.replace("Monday", "Wednesday") + "Booked 3 of 5 lessons, 3h of 5h.\n"
  options = from_at_two_efforts("Wed 09:30")
  expect_output(Command { week, plan, options }, """
    Ann, Wednesday: 3h
      09:00-10:00  Bea  manual  Mill -> Park
      10:00-11:00  Dee  manual  Park -> Pier
      11:00-12:00  Ed   manual  Pier -> Mill

    Not booked
      Fay, 1h manual (line 33): its times have passed

    Changes
      Carl: was Wed 10:00-11:00 with Ann, manual, Park -> Pier (no longer asked for)
      Dee: now Wed 10:00-11:00 with Ann, manual, Park -> Pier

    Booked 3 of 4 lessons, 3h of 4h.
    Kept 2 of 3 promised lessons.

    """)
}

test "of two like lessons with one request, the one that's still to come goes" with scenarios {
  lessons = [
    "Bea | 1h | manual | Mon 09:00-10:00, Fri 10:00-11:00 | Park | Pier",
    "Carl | 1h | manual | Fri 09:00-10:00 | Mill | Park",
    "Dee | 1h | manual | Fri 11:00-12:00 | Pier, Park | Mill",
  ]
  week = week_text(["Ann | Mon 09:00-10:00, Fri 09:00-12:00"], ["Bea", "Carl", "Dee"], lessons)
  plan = """
    Ann, Monday: 1h
      09:00-10:00  Bea  manual  Park -> Pier

    Ann, Friday: 3h
      09:00-10:00  Carl  manual  Mill -> Park
      10:00-11:00  Bea   manual  Park -> Pier
      11:00-12:00  Dee   manual  Pier -> Mill

    Booked 4 of 4 lessons, 4h of 4h.

    """
  options = from_at_two_efforts("Wed 12:00")
  expect_output(Command { week, plan, options }, """
    Ann, Monday: 1h
      09:00-10:00  Bea  manual  Park -> Pier

    Ann, Friday: 2h
      09:00-10:00  Carl     manual  Mill -> Park
      10:00-11:00  (break)
      11:00-12:00  Dee      manual  Park -> Mill

    Changes
      Bea: was Fri 10:00-11:00 with Ann, manual, Park -> Pier (no longer asked for)
      Dee: was Fri 11:00-12:00 with Ann, manual, Pier -> Mill (no longer fits with the other lessons)
      Dee: now Fri 11:00-12:00 with Ann, manual, Park -> Mill

    Booked 3 of 3 lessons, 3h of 3h.
    Kept 2 of 4 promised lessons.

    """)
}

test "a reason speaks only of the starts that are left" with scenarios {
  lessons = [
    "Bea | 1h | manual | Fri 09:00-10:00 | Mill | Mill",
    "Carl | 1h | manual | Mon 09:00-12:00, Fri 09:00-12:00 | Mill | Mill",
  ]
  week = week_text(["Ann | Mon 09:00-12:00, Fri 09:00-10:00"], ["Bea", "Carl"], lessons)
  days = "Ann, Monday: no lessons\n\nAnn, Friday: 1h\n  09:00-10:00  Bea  manual  Mill -> Mill\n\n"
  (time, reason) = each(
    ("Tue 00:00", "every suitable instructor is booked at its times"),
    ("Sun 24:00", "its times have passed"),
  )
  options = from_at_two_efforts(time)
  plan = days + "Booked 1 of 1 lesson, 1h of 1h.\n"
  expect_output(
    Command { week, plan, options },
    days + """
      Not booked
        Carl, 1h manual (line 15): {reason}

      Booked 1 of 2 lessons, 1h of 2h.
      Kept 1 of 1 promised lesson.

      """,
  )
}

fn cannot_stay(line: Int, reason: Str) -> Text {
  "plan.txt: line {line}: this lesson has begun, but it can't stay ({reason})"
}

// Carl's request has been deleted, and one for Ed has been added.
fn week_without_carl() -> Text {
  lessons = [
    "Bea | 1h | manual | Mon 09:00-10:00 | Mill | Park",
    "Dee | 1h | manual | Mon 11:00-12:00, Mon 12:30-13:30 | Pier, Park | Park",
    "Ed | 1h | manual | Mon 11:30-12:30 | Park | Park",
  ]
  week_text(["Ann | Mon 09:00-13:30"], ["Bea", "Carl", "Dee", "Ed"], lessons)
    .replace("Dee\ncap 2h", "Dee\ncap 1h")
}

const plan_with_carl = """
  Ann, Monday: 3h
    09:00-10:00  Bea   manual  Mill -> Park
    10:00-11:00  Carl  manual  Park -> Pier
    11:00-12:00  Dee   manual  Pier -> Park

  Booked 3 of 3 lessons, 3h of 3h.

  """

test "a lesson that has begun and can't stay is a mistake in PLAN" with scenarios {
  (week, plan) = (week_without_carl(), plan_with_carl)
  options = "--from '{each("Mon 10:01", "Mon 11:30")}'"
  expect_mistake(Command { week, plan, options }, cannot_stay(3, "no longer asked for"))
  expect_mistake(
    Command { week: week.replace("Mon 09:00-13:30", "Mon 11:30-13:30"), plan, options },
    cannot_stay(2, "the instructor isn't available"),
  )
}

test "a begun lesson that only chained through a deleted row is a mistake in PLAN" with scenarios {
  plan = plan_with_carl.replace("  10:00-11:00  Carl  manual  Park -> Pier\n", "")
  expect_mistake(
    Command { week: week_without_carl(), plan, options: "--from 'Mon 11:30'" },
    cannot_stay(3, "no longer fits with the other lessons"),
  )
}

test "a lesson that starts at the --from time hasn't begun, and so can go" with scenarios {
  stdout = """
    Ann, Monday: 3h
      09:00-10:00  Bea      manual  Mill -> Park
      10:00-11:30  (break)
      11:30-12:30  Ed       manual  Park -> Park
      12:30-13:30  Dee      manual  Park -> Park

    Changes
      Carl: was Mon 10:00-11:00 with Ann, manual, Park -> Pier (no longer asked for)
      Dee: was Mon 11:00-12:00 with Ann, manual, Pier -> Park (no longer fits with the other lessons)
      Dee: now Mon 12:30-13:30 with Ann, manual, Park -> Park
      Ed: now Mon 11:30-12:30 with Ann, manual, Park -> Park

    Booked 3 of 3 lessons, 3h of 3h.
    Kept 1 of 3 promised lessons.

    """
  options = "--from 'Mon 10:00'"
  expect_output(Command { week: week_without_carl(), plan: plan_with_carl, options }, stdout)
}

test "the earliest lesson that can't stay is reported, after PLAN's other mistakes" with scenarios {
  lessons = ["Tue", "Mon"].map(day => lesson_blocks([
    "Bea | 1h | manual | {day} 09:00-10:00 | Mill | Park",
    "Carl | 1h | manual | {day} 10:00-11:00 | Park | Pier",
    "Dee | 1h | manual | {day} 11:00-12:00 | Pier | Park",
  ]))
  instructors = ["Ann | Tue 09:00-12:00", "Raj | Mon 09:00-12:00"]
  week = week_text(instructors, ["Bea", "Carl", "Dee"], []).replace("4h", "2h") + lessons.join("")
  plan = """
    Ann, Tuesday: 3h
      09:00-10:00  Bea   manual  Mill -> Park
      11:00-12:00  Dee   manual  Pier -> Park

    Raj, Monday: 3h
      09:00-10:00  Bea   manual  Mill -> Park
      10:00-11:00  Carl  manual  Park -> Pier
      11:00-12:00  Dee   manual  Pier -> Park

    """
  (totals, message) = each(
    (
      "\nBooked 6 of 6 lessons, 6h of 6h.\n",
      cannot_stay(8, "no longer fits with the other lessons"),
    ),
    ("\n", "plan.txt: line 9: this plan has no \"Booked\" line"),
  )
  expect_mistake(Command { week, plan: plan + totals, options: "--from 'Wed 08:00'" }, message)
}

fn from_option(week: Week) -> Text {
  day = min(week.from / (24 * 60), 6)
  "--from '{written.day_names[day]} {written.clock(week.from - day * 24 * 60)}'"
}

test "a printed midweek replan is sound, and changes nothing in the past" (seed: u32)
    with scenarios {
  set_time_limit(120s)
  whole = if seed % 3 == 0 { edited.tiny(seed, 12) } else { edited.ordinary(seed) }
  replan = whole.under_way(seed)
  expect_sound_replan(replan, seed, from_option(replan.week))
}

test "whatever is edited, the past stays, or the first lesson that can't is reported" (seed: u32)
    with scenarios {
  set_time_limit(120s)
  whole = if seed % 3 == 0 { edited.tiny(seed, 12) } else { edited.ordinary(seed) }
  file = written.file(drawn.under_way(whole.week, seed), seed)
  options = "--effort 0 {from_option(file.meaning)}"
  if replan_model.cannot_stay(file.meaning, whole.promised).first() is some((at, reason)) {
    expect_mistake(
      Command { week: file.text, plan: whole.plan_text, options },
      cannot_stay(edited.row_line(at), reason),
    )
    return
  }

  with_files(file.text, whole.plan_text, () => {
    run = run_command("week --keep plan.txt {options}")
    expect printed.past_in(file.meaning, run.stdout)
      == printed.past_in(file.meaning, whole.plan_text)
    expect run.exit_code == 0
  })
}
