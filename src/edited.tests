// Random replans for tests: a week is planned, and then both it and its plan are edited.
import random
import ./drawn
import ./plan_file
import ./planner
import ./promises { Promise, Spelling }
import ./replan_model
import ./times { Span }
import ./week { Booking, InstructorId, PlaceId, RequestId, Week }

// In `plan_text`, each row has a heading of its own.
pub data Replan { week: Week, promised: List<Promise>, plan_text: Text }

// The line of `plan_text` that has the row of `promised[at]`. This doesn't ask the program's
// reader.
pub fn row_line(at: Int) -> Int { 2 * at + 2 }

pub fn tiny(seed: Int, request_count: Size) -> Replan {
  of(drawn.tiny_week(seed, request_count, day: seed % 6), seed)
}

pub fn ordinary(seed: Int) -> Replan { of(drawn.ordinary_week(seed, 30), seed) }

// The rows that have begun and can't stay are deleted, since the program would refuse them.
pub fn Replan.under_way(self, seed: Int) -> Replan {
  week = drawn.under_way(@week, seed)
  deleted = replan_model.cannot_stay(week, @promised).map(each => each.0)
  var plan_text = ""
  for at, line in @plan_text.lines() {
    if not deleted.has(at / 2) { plan_text.add("{line}\n") }
  }

  with_plan(week, plan_text)
}

pub fn of(original: Week, seed: Int) -> Replan {
  var rng = random.new(seed + 1), week = copy original
  var rows = planner.plan(week, rng.below(2) * 300).bookings.map(each => row_text(week, each))

  // Another plan's rows suit the week, but tend to clash with the first's.
  if rng.chance(0.4) {
    rng.shuffle(edit week.requests)
    others = rng.sample(planner.plan(week, 0).bookings, rng.between(1, 3))
    rows.append(others.map(each => row_text(week, each)))
  }

  if rng.chance(0.3) { rows = rng.sample(rows, max(0, rows.size - 1)) }
  if rng.chance(0.1) {
    rows.push("Nobody, Monday:\n10:00-11:00  Stranger  manual  A -> Nowhere\n")
  }

  for _ in 0..rng.below(4) { edit_week(edit week, edit rng) }

  // The two plans may share a row, and the program refuses one that's repeated.
  with_plan(week, Set.of(rows).keys().join("") + "Booked 0 of 0 lessons, 0m of 0m.\n")
}

fn with_plan(week: Week, plan_text: Str) -> Replan {
  promised = plan_file.parse(week, plan_text) catch _ { panic("the plan can be read") }
  Replan { week, promised, plan_text }
}

fn row_text(week: Week, booking: Booking) -> Text {
  "{week.instructors[booking.instructor].name}, {booking.span.day_name()}:\n"
    + "{booking.span.hours_text()}  {week.learners[booking.learner].name}  "
    + "{week.requests[booking.request].car.name}  "
    + "{week.places[booking.pickup]} -> {week.places[booking.dropoff]}\n"
}

fn edit_week(edit week: Week, edit rng: random.Rng) {
  if week.requests.is_empty() or week.instructors.is_empty() { return }
  request = rng.below(week.requests.size)
  who = rng.below(week.instructors.size)
  match rng.below(10) {
    0..=2 => _ = week.requests.remove(request)
    3 => week.requests[request].dropoffs = [PlaceId(rng.below(3))]
    4 => week.requests.insert(0, copy week.requests[request])
    5 => {
      edit learner = week.learners[week.requests[request].learner]
      learner.cap = learner.cap * 2 / 3
    }
    6 => week.instructors[who].breaks.after = max(1, week.instructors[who].breaks.after * 2 / 3)
    7 => _ = week.instructors[who].shifts.pop()
    8 => week.travel = min(week.travel * 2, times.minutes_per_week)
    else => _ = week.instructors.remove(who)
  }
}
