import ./reasons { Reason }
import ./samples { booking, week_of }
import ./week { RequestId }

fn school() -> Week {
  people = "instructor Ann; break 30m after 3h; manual Mon-Tue 09:00-17:00;"
    + "automatic Wed 09:00-17:00; learner Bo; cap 3h; learner Zoë Müller; cap 9h"
  week_of(people, [
    "Bo | 1h | manual | Mon 09:00-17:00 | Mill | Park",
    "Zoë Müller | 90m | manual | Mon 09:00-17:00 | Park | Pier",
    "Bo | 1h | manual | Mon 09:00-17:00 | Pier | Mill",
    "Bo | 45m | automatic | Wed 09:00-17:00 | Mill | Mill",
    "Bo | 1h | manual | Mon 09:00-17:00 | Mill | Mill",
  ])
}

test "each working day is printed, and only a long enough gap is called a break" {
  week = school()
  bookings = [
    booking(week, 0, "Ann | Mon 09:00-10:00 | Mill | Park"),
    booking(week, 1, "Ann | Mon 10:29-11:59 | Park | Pier"),
    booking(week, 2, "Ann | Mon 12:29-13:29 | Pier | Mill"),
    booking(week, 3, "Ann | Wed 09:00-09:45 | Mill | Mill"),
  ]
  left_out = [LeftOut { request: RequestId(4), reason: :over_cap }]
  expect text(week, Plan { bookings, left_out }) == """
    Ann, Monday: 3h30m
      09:00-10:00  Bo          manual  Mill -> Park
      10:00-10:29  (wait)
      10:29-11:59  Zoë Müller  manual  Park -> Pier
      11:59-12:29  (break)
      12:29-13:29  Bo          manual  Pier -> Mill

    Ann, Tuesday: no lessons

    Ann, Wednesday: 45m
      09:00-09:45  Bo  automatic  Mill -> Mill

    Not booked
      Bo, 1h manual (line 33): it would exceed the weekly cap of 3h, with 2h45m booked

    Booked 4 of 5 lessons, 4h15m of 5h15m.

    """
}

table Wording | reason: Reason    | words: Str {
  a           | :times_too_short  | "none of its times"
  b           | :no_car           | "has that kind of car"
  c           | :no_shared_hours  | "works long enough"
  d           | :too_long         | "longer than any suitable instructor may work"
  e           | :instructors_busy | "instructor is booked"
  f           | :no_chain         | "don't chain"
  g           | :learner_busy     | "another lesson or within 15m"
  h           | :needs_break      | "would work too long"
}

test "each reason has its own words" {
  wording = each(Wording.all)
  left_out = [LeftOut { request: RequestId(0), reason: wording.reason }]
  expect text(school(), Plan { bookings: [], left_out }).contains(wording.words)
}

test "names can't send control codes to the terminal" {
  people = "instructor A\u{1b}; break 1h after 1h; manual Mon 09:00-10:00; learner B\u{1b}; cap 1h"
  lesson = "B\u{1b} | 1h | manual | Mon 09:00-10:00 | C\u{1b} | C\u{1b}"
  week = week_of(people, [lesson, lesson])
  expect not text(week, planner.plan(week, 0)).contains("\u{1b}")
}
