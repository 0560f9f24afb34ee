// Random weeks for tests. The same seed always gives the same week.
import random
import ./times { Span }
import ./week {
  BreakRule, Instructor, Learner, LearnerId, PlaceId, Request, Shift, Transmission, Week,
}

const day_length = 24 * 60

// A crowded week whose lessons last a few minutes, all around the end of one day.
pub fn tiny_week(seed: Int, request_count: Size, day: Int = 0) -> Week {
  midnight = (day + 1) * day_length
  var rng = random.new(seed)
  instructors = List.filled_by(rng.between(1, 2), number => {
    shifts = List.filled_by(rng.between(1, 4), _ => {
      Shift { span: span_near(midnight, edit rng), car: some_car(edit rng) }
    })

    breaks = BreakRule { length: rng.between(1, 3), after: rng.between(2, 6) }
    Instructor { name: "I{number}", shifts, breaks }
  })

  learners = List.filled_by(3, number => Learner { name: "L{number}", cap: rng.between(1, 9) })
  requests = List.filled_by(request_count, line => Request {
    line,
    learner: LearnerId(rng.below(3)),
    length: rng.between(1, 3),
    car: some_car(edit rng),
    times: List.filled_by(rng.between(1, 2), _ => span_near(midnight, edit rng)),
    pickups: some_places(edit rng),
    dropoffs: some_places(edit rng),
  })

  Week { instructors, learners, requests, places: ["A", "B", "C"], travel: rng.between(1, 3) }
}

fn span_near(midnight: Int, edit rng: random.Rng) -> Span {
  (from, until) = if rng.chance(0.75) {
    (midnight - 12, midnight)
  } else {
    (midnight, midnight + 6)
  }

  start = max(from, rng.between(from - 6, until - 1))
  Span { start, end: min(until, rng.between(start + 1, until + 6)) }
}

// A small school's week, with up to 5 instructors, 12 learners and lessons of 30m to 2h30m. Most of
// it falls on a few days in a row, so that lessons compete.
pub fn ordinary_week(seed: Int, request_count: Size) -> Week {
  var rng = random.new(seed)
  first_day = rng.below(7)
  days = List.filled_by(rng.between(1, 3), offset => (first_day + offset) % 7)
  instructors = List.filled_by(rng.between(1, 5), number => {
    var shifts = List<Shift>()
    for _ in 0..rng.between(0, 6) {
      car = some_car(edit rng)
      for span in some_hours(days, 9 * 60, edit rng) { shifts.push(Shift { span, car }) }
    }

    breaks = BreakRule { length: roughly(15, 60, edit rng), after: roughly(90, 240, edit rng) }
    Instructor { name: "Instructor {number}", shifts, breaks }
  })

  learners = List.filled_by(rng.between(2, 12), number => {
    Learner { name: "Learner {number}", cap: roughly(0, 10 * 60, edit rng) }
  })

  requests = List.filled_by(request_count, line => Request {
    line,
    learner: LearnerId(rng.below(learners.size)),
    length: roughly(30, if rng.chance(0.7) { 90 } else { 150 }, edit rng),
    car: some_car(edit rng),
    times: List
      .filled_by(rng.between(1, 3), _ => some_hours(days, 4 * 60, edit rng))
      .flat_map(each => each),
    pickups: some_places(edit rng),
    dropoffs: some_places(edit rng),
  })

  places: List<Text> = ["9 Oak Close, Leeds", "12 Elm Road, Leeds", "Mill Café"]
  Week { instructors, learners, requests, places, travel: roughly(15, 45, edit rng) }
}

// The same week, at some minute during the times of one of its requests.
pub fn under_way(week: Week, seed: Int) -> Week {
  var rng = random.new(seed + 2)
  time = rng.choice(week.requests.flat_map(request => request.times)) else return week
  Week { ..week, from: rng.between(time.start, time.end) }
}

// Usually a whole quarter of an hour, so that limits are often met exactly, and otherwise a minute
// to either side of one.
fn roughly(low: Int, high: Int, edit rng: random.Rng) -> Int {
  quarter = 15 * rng.between(low / 15, high / 15)
  if rng.chance(0.8) { quarter } else { max(0, quarter + rng.between(-1, 1)) }
}

// Usually in the daytime of one of `days`, but sometimes on any day, or at one end of a day. Now
// and then, the same hours go on for more days.
fn some_hours(days: [Int], longest: Int, edit rng: random.Rng) -> List<Span> {
  day = if rng.chance(0.9) { days[rng.below(days.size)] } else { rng.below(7) }
  length = roughly(longest / 4, longest, edit rng)
  start = match rng.below(10) {
    0 => 0
    1 => day_length - length
    else => roughly(8 * 60, 19 * 60 - length, edit rng)
  }

  List.filled_by(if rng.chance(0.9) { 1 } else { rng.between(1, 7 - day) }, offset => {
    midnight = (day + offset) * day_length
    Span { start: midnight + start, end: midnight + start + length }
  })
}

fn some_car(edit rng: random.Rng) -> Transmission {
  if rng.chance(0.8) { :manual } else { :automatic }
}

fn some_places(edit rng: random.Rng) -> List<PlaceId> {
  rng.sample([PlaceId(0), PlaceId(1), PlaceId(2)], rng.between(1, 2))
}
