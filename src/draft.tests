import ./drawn
import ./rules
import ./samples { week_of }

// Day 0 is Ann's Monday, and day 1 is Raj's.
fn school() -> Week {
  people = "school; break 30m after 3h; travel 20m; instructor Ann; manual Mon 09:00-13:00;"
    + "instructor Raj; manual Mon 09:00-13:00; learner Bo; cap 9h; learner Cy; cap 9h"
  week_of(people, [
    "Bo | 1h | manual | Mon 09:00-13:00 | Mill | Pier, Park",
    "Cy | 1h | manual | Mon 09:00-13:00 | Mill, Park | Mill",
    "Bo | 90m | manual | Mon 09:00-13:00 | Ford | Ford",
    "Cy | 1h | manual | Mon 09:00-10:00 | Mill | Mill",
  ])
}

fn Draft.try_orders(edit self, orders: [(Int, List<Int>)]) -> Bool {
  var rng = random.new(1)
  wanted = orders.map(((day, requests)) => {
    Order { day: DayId(day), requests: requests.map(number => RequestId(number)) }
  })

  @reorder(school(), wanted, edit rng)
}

fn summary(lessons: [Booking]) -> List<Text> {
  lessons.map(each => "{each.span.hours_text()} {school().places[each.pickup]}")
}

test "neighbors meet at a common place, and a broken link splits the chain" {
  var draft = Draft(school())
  expect draft.try_orders([(0, [0, 1, 2])])
  day = draft.days[DayId(0)]
  expect summary(day.lessons) == ["09:00-10:00 Mill", "10:00-11:00 Park", "11:30-13:00 Ford"]
  expect day.longest_chain() == day.lessons[..2]
}

test "a learner gets time to travel, whichever instructor is next" {
  var draft = Draft(school())
  expect draft.try_orders([(0, [0]), (1, [2])])
  expect summary(draft.days[DayId(1)].lessons) == ["10:20-11:50 Ford"]
  expect draft.try_orders([(0, [0, 2]), (1, [])])
  expect summary(draft.days[DayId(0)].lessons) == ["09:00-10:00 Mill", "10:20-11:50 Ford"]
}

test "orders that can't be timed change nothing" {
  var draft = Draft(school())
  expect draft.try_orders([(0, [0]), (1, [1])])
  before = draft
  expect not draft.try_orders([(0, [1]), (1, [0, 3])])
  expect draft == before
}

test "whatever orders are tried, the longest chains keep the rules" (seed: u32) {
  var week = drawn.tiny_week(seed, 8), rng = random.new(seed)
  for edit learner in week.learners { learner.cap = times.minutes_per_week }
  var draft = Draft(week)
  for _ in 0..40 {
    day = DayId(rng.below(draft.days.size))
    free = List.filled_by(8, at => RequestId(at)).filter(id => (draft.day_of(id) else day) == day)
    requests = rng.sample(free, rng.below(5))
    _ = draft.reorder(week, [Order { day, requests }], edit rng)
    expect rules.check(week, draft.days.flat_map(each => copy each.longest_chain()))
  }
}
