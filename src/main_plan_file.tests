// Runs the command on plans whose rows or names could be misread.
import server/scenarios
import ./main { Command, expect_mistake, expect_output }
import ./samples { bea_at_one, morning, school, week_text }

test "rows that were added to PLAN by hand are promises" with scenarios {
  lessons = [
    `Bea | 1h | manual | Mon 09:00-12:00, Tue 09:00-13:00 | "12 Elm Road, Leeds" | "12 Elm Road, Leeds"`,
    `Carl | 1h | manual | Tue 09:00-13:00 | "12 Elm Road, Leeds", Mill | Mill, Park`,
  ]
  week = week_text(["Ann | Mon 09:00-12:00, Tue 09:00-13:00"], ["Bea", "Carl"], lessons)
  plan = """
    Ann Price, Monday: 1h

    Ann Price, Tuesday: 1h
      09:15-10:15  Bea  manual  12 Elm Road, Leeds -> 12 Elm Road, Leeds
      10:30-11:30    carl   manual   12 elm road, leeds -> PARK

    Booked 2 of 2 lessons, 2h of 2h.

    """
  expect_output(Command { week: week.replace("Ann", "Ann Price"), plan }, """
    Ann Price, Monday: no lessons

    Ann Price, Tuesday: 2h
      09:15-10:15  Bea     manual  12 Elm Road, Leeds -> 12 Elm Road, Leeds
      10:15-10:30  (wait)
      10:30-11:30  Carl    manual  12 Elm Road, Leeds -> Park

    Booked 2 of 2 lessons, 2h of 2h.
    Kept 2 of 2 promised lessons.

    """)
}

test "direction marks are left out of the plan, and cost no promise" with scenarios {
  lessons = [
    "Bea | 1h | manual | Mon 09:00-10:00 | Flat #2 | Station\u{202c}",
    "Carl | 1h | manual | Mon 10:00-11:00 | Station | Mill",
    "Carl | 1h | manual | Mon 13:00-14:00 | Mill | Mill",
  ]
  week = morning(["Bea", "\u{202a}Carl\u{202c}"], lessons).replace("Ann", "Ann\u{200e}")
    + "# instructor Raj\n#   manual Mon 13:00-17:00\n"
  plan = """
    Ann, Monday: 1h
      09:00-10:00  Bea  manual  Flat #2 -> Station

    Booked 1 of 1 lesson, 1h of 1h.

    """
  expect_output(Command { week, plan }, """
    Ann, Monday: 2h
      09:00-10:00  Bea   manual  Flat #2 -> Station
      10:00-11:00  Carl  manual  Station -> Mill

    Not booked
      Carl, 1h manual (line 21): no instructor with that kind of car works long enough at its times

    Changes
      Carl: now Mon 10:00-11:00 with Ann, manual, Station -> Mill

    Booked 2 of 3 lessons, 2h of 3h.
    Kept 1 of 1 promised lesson.

    """)
}

test "a plan that showed a mark as U+FFFD is kept, with or without the mark" with scenarios {
  mark = each("\u{202c}", "")
  lesson = "Bea | 1h | manual | Mon 09:00-12:00 | Station{mark} | Mill"
  plan = """
    Ann, Monday: 1h
      10:00-11:00  Bea  manual  Station -> Mill

    Booked 1 of 1 lesson, 1h of 1h.

    """
  week = morning(["{mark}Bea"], [lesson]).replace("Ann", "Ann{mark}")
  older = plan
    .replace("Ann", "Ann\u{fffd}")
    .replace("Bea", "\u{fffd}Bea")
    .replace("Station", "Station\u{fffd}")
  expect_output(Command { week, plan: older }, plan + "Kept 1 of 1 promised lesson.\n")
}

test "a plan that was saved twice is refused, and cancels nobody" with scenarios {
  plan =
    "Ann, Monday: 1h\n  13:00-14:00  Bea  manual  Mill -> Park\n\nBooked 1 of 1 lesson, 1h of 1h.\n"
  week = school + "instructor Ann\n  manual Mon 13:00-17:00\n" + bea_at_one
  options = each("", "--from 'Tue 08:00'")
  expect_mistake(
    Command { week, plan: plan + plan.replace("Bea", "BEA"), options },
    "plan.txt: line 6: this lesson is already on line 2",
  )
}

test "a promise that's typed in the wrong section is refused, and not dropped" with scenarios {
  section = each("Not booked", "Changes")
  week = school + "instructor Ann\n  manual Mon 13:00-17:00\n" + bea_at_one
  plan = """
    Ann, Monday: no lessons

    {section}
      Bea, 1h manual (line 7): every suitable instructor is booked at its times
      13:00-14:00  Bea  manual  Mill -> Park

    Booked 0 of 1 lesson, 0m of 1h.

    """
  expect_mistake(
    Command { week, plan },
    "plan.txt: line 5: this lesson is under \"{section}\", but has to be under a day's heading",
  )
}

test "rows are kept with an arrow in a place's name, or a learner called manual" with scenarios {
  lessons = [
    "Bea | 1h | manual | Mon 09:00-12:00 | Station | Gate -> Yard",
    "manual | 1h | manual | Mon 09:00-12:00 | Gate -> Yard | Mill",
  ]
  plan = """
    Ann\u{fffd}, Monday: 2h
      09:30-10:30  Bea  manual  Station\u{fffd} -> Gate -> Yard
      10:30-11:30  manual  manual  Gate -> Yard -> Mill

    Booked 2 of 2 lessons, 2h of 2h.

    """
  week = morning(["Bea", "manual"], lessons)
  expect_output(Command { week, plan }, """
    Ann, Monday: 2h
      09:30-10:30  Bea     manual  Station -> Gate -> Yard
      10:30-11:30  manual  manual  Gate -> Yard -> Mill

    Booked 2 of 2 lessons, 2h of 2h.
    Kept 2 of 2 promised lessons.

    """)
}
