import random
import ./drawn
import ./model
import ./samples { booking, week_of }
import ./week { LearnerId, RequestId }

// Requests 0 to 2 are Bo's, 3 and 4 are Cy's, and 5 is Di's.
fn school() -> Week {
  people = "school; break 30m after 2h; travel 20m;"
    + "instructor Ann; manual Mon-Tue 00:00-24:00;"
    + "instructor Raj; manual Mon 09:00-17:00; automatic Tue 09:00-17:00;"
    + "learner Bo; cap 2h; learner Cy; cap 9h; learner Di; cap 9h"
  flexible = "| 1h | manual | Mon-Tue 00:00-24:00 | Mill, Park | Mill, Park"
  week_of(people, [
    "Bo {flexible}",
    "Bo {flexible}",
    "Bo {flexible}",
    "Cy {flexible}",
    "Cy {flexible}",
    "Di | 1h | automatic | Mon-Tue 10:00-12:00 | Mill | Park",
  ])
}

fn passes(rows: [(Int, Str)]) -> Bool {
  week = school()
  check(week, rows.map(((request, row)) => booking(week, request, row)))
}

test "a lesson has to be as it was requested" {
  expect passes([]) and passes([(5, "Raj | Tue 11:00-12:00 | Mill | Park")])
  wrong = each(
    "Raj | Mon 11:00-12:00 | Mill | Park",
    "Ann | Tue 11:00-12:00 | Mill | Park",
    "Raj | Tue 11:01-12:01 | Mill | Park",
    "Raj | Tue 11:00-11:59 | Mill | Park",
    "Raj | Tue 11:00-12:00 | Park | Park",
    "Raj | Tue 11:00-12:00 | Mill | Mill",
  )
  expect not passes([(5, wrong)])
  expect not passes([(0, "Raj | Mon 16:01-17:01 | Mill | Mill")])
}

test "a booking has to name a real request, and its learner" {
  good = booking(school(), 0, "Ann | Mon 09:00-10:00 | Mill | Park")
  expect not check(school(), [Booking { ..good, learner: LearnerId(1) }])
  expect not check(school(), [Booking { ..good, request: RequestId(6) }])
}

test "a drop-off is the next pickup, even after a break, but not overnight" {
  first = (0, "Ann | Mon 09:00-10:00 | Mill | Park")
  expect passes([first, (3, "Ann | Mon 10:00-11:00 | Park | Mill")])
  expect not passes([first, (3, "Ann | Mon 10:00-11:00 | Mill | Mill")])
  expect not passes([first, (3, "Ann | Mon 15:00-16:00 | Mill | Mill")])
  expect passes([first, (3, "Ann | Tue 09:00-10:00 | Mill | Mill")])
}

test "a new day only starts a new chain after a break" {
  late = (0, "Ann | Mon 23:00-24:00 | Mill | Park")
  expect passes([late, (3, "Ann | Tue 00:00-01:00 | Park | Mill")])
  expect not passes([late, (3, "Ann | Tue 00:29-01:29 | Mill | Mill")])
  expect passes([late, (3, "Ann | Tue 00:30-01:30 | Mill | Mill")])
}

test "nobody is in two places at once, and no request is booked twice" {
  first = (0, "Ann | Mon 09:00-10:00 | Mill | Park")
  expect not passes([first, (3, "Ann | Mon 09:59-10:59 | Park | Mill")])
  expect not passes([first, (1, "Raj | Mon 09:59-10:59 | Park | Mill")])
  expect passes([first, (1, "Raj | Mon 10:00-11:00 | Park | Mill")])
  expect not passes([first, (1, "Raj | Mon 10:19-11:19 | Mill | Mill")])
  expect passes([first, (1, "Raj | Mon 10:20-11:20 | Mill | Mill")])
  expect not passes([first, (0, "Ann | Tue 09:00-10:00 | Mill | Park")])
}

test "a cap counts every day and every instructor" {
  two = [(0, "Ann | Mon 09:00-10:00 | Mill | Park"), (1, "Ann | Tue 09:00-10:00 | Mill | Park")]
  expect passes(two)
  expect not passes([two[0], two[1], (2, "Raj | Mon 14:00-15:00 | Mill | Park")])
}

test "only a long enough gap is a break, and a shorter one is work" {
  first = (0, "Ann | Mon 09:00-10:00 | Mill | Mill")
  second = (3, "Ann | Mon 10:00-11:00 | Mill | Mill")
  expect passes([first, second, (4, "Ann | Mon 11:30-12:30 | Mill | Mill")])
  expect not passes([first, second, (4, "Ann | Mon 11:29-12:29 | Mill | Mill")])
  expect not passes([first, (3, "Ann | Mon 10:01-11:01 | Mill | Mill")])
}

test "midnight isn't a break" {
  expect not passes([
    (0, "Ann | Mon 22:00-23:00 | Mill | Mill"),
    (3, "Ann | Mon 23:00-24:00 | Mill | Mill"),
    (4, "Ann | Tue 00:00-01:00 | Mill | Mill"),
  ])
}

test "a good schedule has to be listed in order" {
  early = (0, "Ann | Mon 09:00-10:00 | Mill | Mill")
  late = (3, "Ann | Mon 15:00-16:00 | Mill | Mill")
  other = (4, "Raj | Mon 09:00-10:00 | Mill | Mill")
  expect passes([early, late, other])
  expect not passes([late, early, other]) and not passes([other, early, late])
}

// The proofs tie the check to `are_kept`, so this tests that `are_kept` says what the spec does.
test "the check passes just the schedules that the model allows" (seed: u32) {
  week = each(drawn.tiny_week(seed, 12, day: Int(seed) % 6), drawn.ordinary_week(seed, 20))
  var rng = random.new(seed), kept = List<Booking>()
  for id: RequestId, _ in week.requests {
    var allowed: Booking? = none
    for choice in rng.sample(model.choices(week, id), 20) {
      listed = (kept + [choice]).sorted_by(each => (Int(each.instructor), Int(each.span.start)))
      is_allowed = model.objection(week, kept, choice) is none
      expect check(week, listed) == is_allowed
      if is_allowed { allowed = choice }
    }

    if allowed is some(choice) { kept.push(choice) }
  }
}
