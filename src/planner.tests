import random
import ./drawn
import ./model
import ./plan_file
import ./samples { booking, week_of }
import ./times { Length }

test "a request that only fits after a later one is still booked" {
  week = week_of("instructor Ann; break 1h after 9h; manual Mon 09:00-12:00; learner Bo; cap 9h", [
    "Bo | 1h | manual | Mon 09:00-10:00 | Mill | Park",
    "Bo | 1h | manual | Mon 11:00-12:00 | Pier | Mill",
    "Bo | 1h | manual | Mon 10:00-11:00 | Park | Pier",
  ])
  expect plan(week, 0).bookings.map(each => Int(each.request)) == [0, 2, 1]
}

test "an instructor can't end Monday at one place and at once begin Tuesday at another" {
  people = "instructor Ann; break 30m after 3h; manual Mon 20:00-24:00, Tue 00:00-04:00;"
    + "learner Bo; cap 9h; learner Cy; cap 9h"
  (pickup, expected) = each<(Str, List<Reason>)>(("Park", []), ("Airport", [:no_chain]))
  week = week_of(people, [
    "Bo | 1h | manual | Mon 23:00-24:00 | Mill | Park",
    "Cy | 1h | manual | Tue 00:00-01:00 | {pickup} | Mill",
  ])
  expect plan(week, each(0, 1000)).left_out.map(left_out => left_out.reason) == expected
}

test "a new day starts somewhere else once there's been a break and time to travel" {
  (travel, start) = each(("20m", "00:30"), ("45m", "00:45"))
  people =
    "school; break 30m after 3h; travel {travel}; instructor Ann; manual Mon-Tue 00:00-24:00;"
      + "learner Bo; cap 9h; learner Cy; cap 9h"
  week = week_of(people, [
    "Bo | 1h | manual | Mon 23:00-24:00 | Mill | Park",
    "Cy | 1h | manual | Tue 00:00-04:00 | Airport | Mill",
  ])
  expect plan(week, each(0, 1000)).bookings[1].span.hours_text().starts_with(start)
}

test "lessons chain at a place whose name was typed once and pasted once" {
  pasted = each("St\u{a0}John's", "St John's\u{200b}", "St John’s")
  week = week_of("instructor Ann; break 1h after 9h; manual Mon 09:00-12:00; learner Bo; cap 9h", [
    "Bo | 1h | manual | Mon 09:00-10:00 | Mill | St John's",
    "Bo | 1h | manual | Mon 10:00-11:00 | {pasted} | Mill",
  ])
  expect plan(week, 0).left_out.is_empty()
}

test "a plan has to book or report each request, and only once" {
  lesson = "Bo | 1h | manual | Mon 09:00-12:00 | Mill | Mill"
  people = "instructor Ann; break 1h after 9h; manual Mon 09:00-12:00; learner Bo; cap 1h"
  week = week_of(people, [lesson, lesson])
  bookings = [booking(week, 0, "Ann | Mon 09:00-10:00 | Mill | Mill")]
  (reported, passes) = each<(List<Int>, Bool)>(
    ([1], true),
    ([], false),
    ([0], false),
    ([0, 1], false),
    ([1, 1], false),
    ([1, 2], false),
  )
  left_out = reported.map(number => LeftOut { request: RequestId(number), reason: :over_cap })
  expect check_requests(week, Plan { bookings, left_out }) == passes
  expect not check_requests(week, Plan { bookings: [], left_out: [] })
}

test "the past has to be the promises that have begun, in every part" {
  people = "instructor Ann; break 1h after 9h; manual Mon 09:00-12:00; learner Bo; cap 1h"
  week = week_of(people, ["Bo | 1h | manual | Mon 09:00-12:00 | Mill | Park"])
  bookings = [booking(week, 0, "Ann | Mon 09:00-10:00 | Mill | Park")]
  text = "Ann, Mon:\n09:00-10:00  Bo  manual  Mill -> Park\nBooked 1 of 1 lesson, 1h of 1h."
  later = Week { ..week, from: 9 * 60 + 1 }
  expect check_nothing_added_to_past(Week { ..week, from: 9 * 60 }, [], bookings)
  expect check_nothing_added_to_past(later, plan_file.parse(week, text), bookings)
  expect check_nothing_taken_from_past(
    Week { ..week, from: 9 * 60 },
    plan_file.parse(week, text),
    [],
  )
  expect check_nothing_taken_from_past(later, plan_file.parse(week, text), bookings)
  (before, after) = each(
    ("Ann", "Raj"),
    ("Mon", "Tue"),
    ("10:00", "10:01"),
    ("Bo ", "Cy "),
    ("manual", "automatic"),
    ("Mill", "Park"),
    ("Park", "Mill"),
  )
  other = plan_file.parse(week, text.replace(before, after))
  expect not check_nothing_added_to_past(later, other, bookings)
  expect not check_nothing_taken_from_past(Week { ..week, from: 2 * 24 * 60 }, other, bookings)
}

// Checks a plan against the model: its bookings, its reasons, and that it covers each request once.
pub fn expect_sound(week: Week, planned: Plan) {
  for at, booking in planned.bookings {
    expect model.choices(week, booking.request).has(booking)
    expect model.objection(week, planned.bookings[..at], booking) is none
  }

  for each in planned.left_out {
    expect model.reason(week, planned.bookings, each.request) == each.reason
  }

  covered = planned.bookings.map(each => Int(each.request))
    + planned.left_out.map(each => Int(each.request))
  expect covered.sorted() == List.filled_by(week.requests.size, at => at)
}

test "a plan keeps the rules, and nothing is left out without a true reason" (seed: u32) {
  week = drawn.tiny_week(seed, Int(seed) % 13, day: Int(seed) / 13 % 6)
  expect_sound(week, plan(week, 0))
  expect_sound(week, plan(week, 300))
}

test "the tiny weeks reach every reason" {
  is_under_way = each(false, true)
  var seen = Set<Reason>()
  for seed in 0..200 {
    whole = drawn.tiny_week(seed, 12)
    week = if is_under_way { drawn.under_way(whole, seed) } else { whole }
    for each in plan(week, 0).left_out { seen.add(each.reason) }
  }

  expect seen == Set.of(Reason.all.filter(reason => is_under_way or reason != :times_passed))
}

test "a plan for ordinary hours is sound, on any days of the week" (seed: u32) {
  set_time_limit(120s)
  week = drawn.ordinary_week(seed, Int(seed) % 31)
  expect_sound(week, plan(week, 0))
  expect_sound(week, plan(week, 1000))
}

test "plans for full weeks are sound, and reach every reason on every day" {
  set_time_limit(120s)
  var seen = Set<(Int, Reason)>()
  for seed in 0..800 {
    week = drawn.ordinary_week(seed, 30)
    planned = plan(week, 1000)
    expect_sound(week, planned)
    for each in planned.left_out {
      [day] = Set.of(week.requests[each.request].times.map(time => time.day())).keys() else continue
      seen.add((day, each.reason))
    }
  }

  expect seen.size == 7 * Reason.all.count(reason => reason != :times_passed)
}

test "a plan for a week that's under way is sound, and books nothing in the past" (seed: u32) {
  set_time_limit(120s)
  whole = each(drawn.tiny_week(seed, 12, day: Int(seed) % 6), drawn.ordinary_week(seed, 30))
  week = drawn.under_way(whole, seed)
  planned = plan(week, each(0, 1000))
  expect_sound(week, planned)
  expect planned.bookings.all(booking => booking.span.start >= week.from)
}

test "a plan is sound at the shortest and longest times that a file can give" (seed: u32) {
  set_time_limit(120s)
  var week = drawn.ordinary_week(seed, 12), rng = random.new(seed)
  extremes: List<Length> = [1, 24 * 60, 7 * 24 * 60]
  week.travel = extremes[rng.below(3)]
  for edit learner in week.learners { learner.cap = extremes[rng.between(1, 2)] }
  for edit instructor in week.instructors {
    instructor.breaks.length = extremes[rng.below(3)]
    instructor.breaks.after = extremes[rng.below(3)]
  }

  for edit request in week.requests {
    if rng.chance(0.3) { request.length = extremes[rng.below(3)] }
  }

  expect_sound(week, plan(week, 1000))
}

test "an early request gives way to a chain with more time" {
  week = week_of("instructor Ann; break 1h after 9h; manual Mon 09:00-12:00; learner Bo; cap 9h", [
    "Bo | 2h | manual | Mon 09:00-12:00 | Ford | Ford",
    "Bo | 90m | manual | Mon 09:00-12:00 | Park | Pier",
    "Bo | 90m | manual | Mon 09:00-12:00 | Mill | Park",
  ])
  expect plan(week, 0).bookings.map(each => Int(each.request)) == [0]
  expect plan(week, 1000).bookings.map(each => Int(each.request)) == [2, 1]
}

fn booked_minutes(week: Week, tries: Int) -> Int {
  plan(week, tries).bookings.sum(each => each.span.minutes())
}

test "a search doesn't spoil a night that first come, first served would fill" {
  people = "instructor Ann; break 30m after 4h; manual Mon 22:00-24:00, Tue 00:00-02:00;"
    + "learner Bo; cap 9h"
  lengths = ["1h", "1h", "2h", "90m"]
  lessons = lengths.map(length => "Bo | {length} | manual | Mon-Tue 00:00-24:00 | Mill | Mill")
  week = week_of(people, lessons.map(lesson => lesson[..]))
  expect booked_minutes(week, each(0, 20_000)) == 4 * 60
}

test "a search never books less time than first come, first served" (seed: u32) {
  week = each(drawn.tiny_week(seed, 12), drawn.ordinary_week(seed, 30))
  expect booked_minutes(week, each(30, 1000)) >= booked_minutes(week, 0)
}

// The search doesn't promise the best schedule, so these weeks are fixed, and its one miss is
// named. In week 134, a learner's travel time spans a whole lesson and the gap before it, and a
// draft only counts the lesson.
test "tiny weeks get as much lesson time as trying every schedule finds" {
  set_time_limit(120s)
  var missed = List<Int>()
  for seed in 0..200 {
    week = drawn.tiny_week(seed, 5)
    if booked_minutes(week, 20_000) != model.most_minutes(week) { missed.push(seed) }
  }

  expect missed == [134]
}

test "tiny weeks that are under way get as much lesson time as trying every schedule finds" {
  set_time_limit(120s)
  for seed in 0..200 {
    week = drawn.under_way(drawn.tiny_week(seed, 5), seed)
    expect booked_minutes(week, 20_000) == model.most_minutes(week)
  }
}
