// A slow, plain model of the spec, which goes minute by minute and shares no code with the program.
// It's only quick enough for the weeks that `tiny_week` makes.
import random
import ./diaries { Reason }
import ./times { Span }
import ./week {
  Booking, BreakRule, Instructor, InstructorId, Learner, LearnerId, PlaceId, Request, RequestId,
  Shift, Transmission, Week,
}

const midnight = 24 * 60
const opening = midnight - 12
const closing = midnight + 6

// A crowded week whose lessons last a few minutes, all around the end of Monday.
pub fn tiny_week(seed: Int, request_count: Size) -> Week {
  var rng = random.new(seed)
  instructors = List.filled_by(rng.between(1, 2), number => {
    shifts = List.filled_by(rng.between(1, 4), _ => {
      Shift { span: some_span(edit rng), car: some_car(edit rng) }
    })

    breaks = BreakRule { length: rng.between(1, 3), after: rng.between(2, 6) }
    Instructor { name: "I{number}", shifts, breaks }
  })

  learners = List.filled_by(3, number => Learner { name: "L{number}", cap: rng.between(1, 9) })
  requests = List.filled_by(request_count, line => Request {
    line,
    learner: LearnerId(rng.below(3)),
    length: rng.between(1, 3),
    car: some_car(edit rng),
    times: List.filled_by(rng.between(1, 2), _ => some_span(edit rng)),
    pickups: some_places(edit rng),
    dropoffs: some_places(edit rng),
  })

  Week { instructors, learners, requests, places: ["A", "B", "C"], travel: rng.between(1, 3) }
}

fn some_span(edit rng: random.Rng) -> Span {
  (from, until) = if rng.chance(0.75) { (opening, midnight) } else { (midnight, closing) }
  start = max(from, rng.between(from - 6, until - 1))
  Span { start, end: min(until, rng.between(start + 1, until + 6)) }
}

fn some_car(edit rng: random.Rng) -> Transmission {
  if rng.chance(0.8) { :manual } else { :automatic }
}

fn some_places(edit rng: random.Rng) -> List<PlaceId> {
  rng.sample([PlaceId(0), PlaceId(1), PlaceId(2)], rng.between(1, 2))
}

fn is_during(booking: Booking, minute: Int) -> Bool {
  booking.span.start <= minute < booking.span.end
}

fn is_inside(inner: Span, outer: Span) -> Bool {
  outer.start <= inner.start and inner.end <= outer.end
}

// Every booking that has the request's length, times and places, whether or not it keeps the rules.
pub fn choices(week: Week, id: RequestId) -> List<Booking> {
  request = week.requests[id]
  var found = List<Booking>()
  for start in opening..closing {
    end = start + request.length
    if not request.times.any(time => time.start <= start and end <= time.end) { continue }
    for instructor: InstructorId, _ in week.instructors {
      for pickup in request.pickups {
        for dropoff in request.dropoffs {
          span = Span { start, end }
          found.push(Booking {
            request: id,
            learner: request.learner,
            instructor,
            span,
            pickup,
            dropoff,
          })
        }
      }
    }
  }

  found
}

// The first rule that `added` breaks when it joins `others`, if any.
pub fn objection(week: Week, others: [Booking], added: Booking) -> Reason? {
  request = week.requests[added.request]
  instructor = week.instructors[added.instructor]
  everything = (others + [added]).sorted_by(each => each.span.start)
  taught = everything.filter(each => each.instructor == added.instructor)
  taken = everything.filter(each => each.learner == added.learner)
  shifts = instructor.shifts.filter(shift => shift.car == request.car)
  cap = week.learners[added.learner].cap

  if shifts.is_empty() { return :no_car }
  if not shifts.any(shift => is_inside(added.span, shift.span)) { return :no_shared_hours }
  if request.length > instructor.breaks.after { return :too_long }
  if taken.sum(each => week.requests[each.request].length) > cap { return :over_cap }
  if has_clash(taught) { return :instructors_busy }
  if has_broken_chain(taught) { return :no_chain }
  if has_clash(taken) or has_rush(taken, week.travel) { return :learner_busy }
  if is_overworked(taught, instructor.breaks) { return :needs_break }
  none
}

fn has_clash(bookings: [Booking]) -> Bool {
  any minute in opening..closing { bookings.count(each => is_during(each, minute)) > 1 }
}

fn has_broken_chain(in_order: [Booking]) -> Bool {
  any at in 1..in_order.size {
    (a, b) = (in_order[at - 1], in_order[at])
    (a.span.start < midnight) == (b.span.start < midnight) and a.dropoff != b.pickup
  }
}

fn has_rush(in_order: [Booking], travel: Int) -> Bool {
  any at, b in in_order {
    in_order[..at].any(a => a.dropoff != b.pickup and b.span.start - a.span.end < travel)
  }
}

fn is_overworked(bookings: [Booking], rule: BreakRule) -> Bool {
  var worked = 0, idle = Int(rule.length)
  for minute in opening..closing {
    if bookings.any(each => is_during(each, minute)) {
      worked = if idle >= rule.length { 1 } else { worked + idle + 1 }
      idle = 0
      if worked > rule.after { return true }
    } else {
      idle += 1
    }
  }

  false
}

// Why the request can't join these bookings, or none if it can.
pub fn reason(week: Week, bookings: [Booking], id: RequestId) -> Reason? {
  var furthest = Reason.times_too_short
  for choice in choices(week, id) {
    obstacle = try objection(week, bookings, choice)
    if Int(obstacle) > Int(furthest) { furthest = obstacle }
  }

  furthest
}

// The most lesson time that any schedule has. Every schedule can be built in order of time, and
// keeps the rules at each step of that.
pub fn most_minutes(week: Week) -> Int {
  everything = List
    .filled_by(week.requests.size, at => choices(week, RequestId(at)))
    .flat_map(each => each)
    .sorted_by(each => each.span.start)
  most_after(week, [], everything, 0)
}

// Returns the most minutes for `chosen` with some of `later`, or `to_beat` if that's more.
fn most_after(week: Week, chosen: [Booking], later: [Booking], to_beat: Int) -> Int {
  minutes = chosen.sum(each => each.span.end - each.span.start)
  var most = max(to_beat, minutes)
  for at, next in later {
    unbooked = Set.of(later[at..].map(each => each.request)).keys()
    if minutes + unbooked.sum(id => Int(week.requests[id].length)) <= most { break }
    if objection(week, chosen, next) is not none { continue }
    rest = later[at..].filter(each => each.request != next.request)
    most = most_after(week, chosen + [next], rest, most)
  }

  most
}
