import ./samples { booking, week_of }

const people = "school; break 30m after 2h; travel 20m;"
  + "instructor Ann; manual Mon 09:00-17:00; instructor Raj; manual Mon 15:00-16:00;"
  + "learner Al; cap 9h; learner Bo; cap 2h; learner Cy; cap 9h"

// Looks for room for this lesson, in a Monday that already has three.
fn outcome(lesson: Str) -> Text {
  week = week_of(people, [
    "Al | 2h | manual | Mon 09:00-17:00 | Mill | Park",
    "Al | 1h | manual | Mon 09:00-17:00 | Park | Mill",
    "Bo | 1h | manual | Mon 09:00-17:00 | Mill | Mill",
    lesson,
  ])
  var diaries = Diaries(week)
  diaries.add(booking(week, 1, "Ann | Mon 13:00-14:00 | Park | Mill"))
  diaries.add(booking(week, 0, "Ann | Mon 09:00-11:00 | Mill | Park"))
  diaries.add(booking(week, 2, "Raj | Mon 15:00-16:00 | Mill | Mill"))
  found = diaries.find_room(week, RequestId(3)) catch reason { return reason.name }
  "{found.span.hours_text()} {week.places[found.pickup]} {week.places[found.dropoff]}"
}

test "a lesson goes at the first time and places that keep the rules" {
  expect outcome("Cy | 1h | manual | Mon 09:00-17:00 | Mill, Park | Mill, Park")
    == "11:30-12:30 Park Park"
  expect outcome("Cy | 1h | manual | Mon 09:00-17:00 | Mill | Pier") == "14:00-15:00 Mill Pier"
  expect outcome("Bo | 1h | manual | Mon 09:00-17:00 | Mill | Mill") == "14:00-15:00 Mill Mill"
  expect outcome("Bo | 1h | manual | Mon 09:00-17:00 | Mill | Pier") == "16:00-17:00 Mill Pier"
}

test "each reason is given when it's the one" {
  expect outcome("Cy | 1h | manual | Mon 14:00-14:59 | Mill | Mill") == "times_too_short"
  expect outcome("Cy | 1h | automatic | Mon 09:00-17:00 | Mill | Mill") == "no_car"
  expect outcome("Cy | 1h | manual | Mon 16:01-19:00 | Mill | Mill") == "no_shared_hours"
  expect outcome("Cy | 121m | manual | Mon 09:00-17:00 | Mill | Mill") == "too_long"
  expect outcome("Bo | 61m | manual | Mon 09:00-17:00 | Mill | Mill") == "over_cap"
  expect outcome("Cy | 1h | manual | Mon 09:00-11:59 | Park | Park") == "instructors_busy"
  expect outcome("Cy | 1h | manual | Mon 09:00-14:00 | Park | Mill") == "no_chain"
  expect outcome("Bo | 1h | manual | Mon 14:00-16:00 | Mill | Pier") == "learner_busy"
  expect outcome("Cy | 1h | manual | Mon 09:00-12:29 | Park | Park") == "needs_break"
}
