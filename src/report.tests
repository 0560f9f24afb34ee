import ./plan_file
import ./reasons { Reason }
import ./samples { booking, week_of }
import ./week { RequestId }

fn school() -> Week {
  people = "instructor Ann; break 30m after 3h; manual Mon-Tue 09:00-17:00;"
    + "automatic Wed 09:00-17:00; learner Bo; cap 3h; learner Zoë Müller; cap 9h"
  week_of(people, [
    "Bo | 1h | manual | Mon 09:00-17:00 | Mill | Park",
    "Zoë Müller | 90m | manual | Mon 09:00-17:00 | Park | Pier",
    "Bo | 1h | manual | Mon 09:00-17:00 | Pier | Mill",
    "Bo | 45m | automatic | Wed 09:00-17:00 | Mill | Mill",
    "Bo | 1h | manual | Mon 09:00-17:00 | Mill | Mill",
  ])
}

test "each working day is printed, and only a long enough gap is called a break" {
  week = school()
  bookings = [
    booking(week, 0, "Ann | Mon 09:00-10:00 | Mill | Park"),
    booking(week, 1, "Ann | Mon 10:29-11:59 | Park | Pier"),
    booking(week, 2, "Ann | Mon 12:29-13:29 | Pier | Mill"),
    booking(week, 3, "Ann | Wed 09:00-09:45 | Mill | Mill"),
  ]
  left_out = [LeftOut { request: RequestId(4), reason: :over_cap }]
  expect text(week, Plan { bookings, left_out }) == """
    Ann, Monday: 3h30m
      09:00-10:00  Bo          manual  Mill -> Park
      10:00-10:29  (wait)
      10:29-11:59  Zoë Müller  manual  Park -> Pier
      11:59-12:29  (break)
      12:29-13:29  Bo          manual  Pier -> Mill

    Ann, Tuesday: no lessons

    Ann, Wednesday: 45m
      09:00-09:45  Bo  automatic  Mill -> Mill

    Not booked
      Bo, 1h manual (line 33): it would exceed the weekly cap of 3h, with 2h45m booked

    Booked 4 of 5 lessons, 4h15m of 5h15m.

    """
}

table Wording | reason: Reason    | words: Str {
  a           | :times_too_short  | "none of its times"
  b           | :no_car           | "has that kind of car"
  c           | :no_shared_hours  | "works long enough"
  d           | :too_long         | "longer than any suitable instructor may work"
  e           | :instructors_busy | "instructor is booked"
  f           | :no_chain         | "don't chain"
  g           | :learner_busy     | "another lesson or within 15m"
  h           | :needs_break      | "would work too long"
  i           | :times_passed     | "its times have passed"
}

test "each reason has its own words" {
  wording = each(Wording.all)
  left_out = [LeftOut { request: RequestId(0), reason: wording.reason }]
  expect text(school(), Plan { bookings: [], left_out }).contains(wording.words)
}

test "names can't send control codes to the terminal" {
  people = "instructor A\u{1b}; break 1h after 1h; manual Mon 09:00-10:00; learner B\u{1b}; cap 1h"
  lesson = "B\u{1b} | 1h | manual | Mon 09:00-10:00 | C\u{1b} | C\u{1b}"
  week = week_of(people, [lesson, lesson])
  expect not text(week, planner.plan(week, 0)).contains("\u{1b}")
}

test "changes are listed by learner, with the first reason that applies" {
  week = school()
  promised = plan_file.parse(week, """
    ann, Monday:
      16:00-17:00  Yan         manual  Mill -> Mill
      15:00-16:00  Al\u{1b}    manual  Mill -> Mill
      14:00-15:00  YAN         manual  Mill -> Moon
      12:00-13:30  zoë müller  manual  park -> pier
      09:00-10:00  Bo          manual  Mill -> Park
      10:00-11:00  BO          manual  Mill -> Park
      08:00-08:45  Bo          automatic  Mill -> Mill
    Raj, Wednesday:
      09:00-09:45  Bo          automatic  Mill -> Mill
    Booked 0 of 0 lessons, 0m of 0m.
    """)
  bookings = [
    booking(week, 0, "Ann | Mon 09:00-10:00 | Mill | Park"),
    booking(week, 1, "Ann | Mon 10:00-11:30 | Park | Pier"),
    booking(week, 3, "Ann | Wed 09:00-09:45 | Mill | Mill"),
  ]
  expect text(week, Plan { bookings, left_out: [] }, promised).cut_text("Changes\n").1 == """
      Bo: was Mon 08:00-08:45 with ann, automatic, Mill -> Mill (no longer asked for)
      BO: was Mon 10:00-11:00 with ann, manual, Mill -> Park (no longer asked for)
      Bo: was Wed 09:00-09:45 with Raj, automatic, Mill -> Mill (the instructor isn't available)
      Bo: now Wed 09:00-09:45 with Ann, automatic, Mill -> Mill
      zoë müller: was Mon 12:00-13:30 with ann, manual, park -> pier (no longer fits with the other lessons)
      Zoë Müller: now Mon 10:00-11:30 with Ann, manual, Park -> Pier
      YAN: was Mon 14:00-15:00 with ann, manual, Mill -> Moon (no longer asked for)
      Yan: was Mon 16:00-17:00 with ann, manual, Mill -> Mill (no longer asked for)
      Al\u{fffd}: was Mon 15:00-16:00 with ann, manual, Mill -> Mill (no longer asked for)

    Booked 3 of 5 lessons, 3h15m of 5h15m.
    Kept 1 of 8 promised lessons.

    """
}

test "a plan that changes nothing only gains a last line" {
  week = school()
  plan = Plan { bookings: [booking(week, 0, "Ann | Mon 09:00-10:00 | Mill | Park")], left_out: [] }
  fresh = text(week, plan)
  expect text(week, plan, plan_file.parse(week, fresh)) == fresh + "Kept 1 of 1 promised lesson.\n"
}
