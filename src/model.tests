// A slow, plain model of the spec, which goes minute by minute and shares no code with the program.
// `most_minutes` is only quick enough for the weeks that `drawn.tiny_week` makes.
import ./reasons { Reason }
import ./times { Span }
import ./week { Booking, BreakRule, InstructorId, RequestId, Week }

const day_length = 24 * 60

fn is_during(booking: Booking, minute: Int) -> Bool {
  booking.span.start <= minute < booking.span.end
}

fn is_inside(inner: Span, outer: Span) -> Bool {
  outer.start <= inner.start and inner.end <= outer.end
}

// Every booking that has the request's length, times and places, whether or not it keeps the rules.
pub fn choices(week: Week, id: RequestId) -> List<Booking> {
  request = week.requests[id]
  var starts = Set<Int>()
  for time in request.times {
    for start in time.start..=time.end - request.length { starts.add(start) }
  }

  var found = List<Booking>()
  for start in starts {
    end = start + request.length
    for instructor: InstructorId, _ in week.instructors {
      for pickup in request.pickups {
        for dropoff in request.dropoffs {
          span = Span { start, end }
          found.push(Booking {
            request: id,
            learner: request.learner,
            instructor,
            span,
            pickup,
            dropoff,
          })
        }
      }
    }
  }

  found
}

// The first rule that `added` breaks when it joins `others`, if any.
pub fn objection(week: Week, others: [Booking], added: Booking) -> Reason? {
  request = week.requests[added.request]
  instructor = week.instructors[added.instructor]
  if not instructor.shifts.any(shift => shift.car == request.car) { return :no_car }
  if not instructor.shifts.any(
    shift => shift.car == request.car and is_inside(added.span, shift.span)
  ) {
    return :no_shared_hours
  }

  if request.length > instructor.breaks.after { return :too_long }

  taken = in_order(others.filter(each => each.learner == added.learner) + [added])
  cap = week.learners[added.learner].cap
  if taken.sum(each => week.requests[each.request].length) > cap { return :over_cap }

  taught = in_order(others.filter(each => each.instructor == added.instructor) + [added])
  if has_clash(taught) { return :instructors_busy }
  if has_broken_chain(taught, instructor.breaks, week.travel) { return :no_chain }
  if has_clash(taken) or has_rush(taken, week.travel) { return :learner_busy }
  if is_overworked(taught, instructor.breaks) { return :needs_break }
  none
}

pub fn in_order(bookings: [Booking]) -> List<Booking> {
  bookings.sorted_by(each => each.span.start)
}

// Two lessons that share any minute share the first minute of one of them.
pub fn has_clash(bookings: [Booking]) -> Bool {
  bookings.any(one => bookings.count(each => is_during(each, one.span.start)) > 1)
}

pub fn has_broken_chain(sorted: [Booking], rule: BreakRule, travel: Int) -> Bool {
  any at in 1..sorted.size {
    (a, b) = (sorted[at - 1], sorted[at])
    gap = b.span.start - a.span.end
    is_new_day = a.span.start / day_length != b.span.start / day_length
    a.dropoff != b.pickup and not (is_new_day and gap >= rule.length and gap >= travel)
  }
}

pub fn has_rush(sorted: [Booking], travel: Int) -> Bool {
  any at, b in sorted {
    sorted[..at].any(a => a.dropoff != b.pickup and b.span.start - a.span.end < travel)
  }
}

fn is_overworked(sorted: [Booking], rule: BreakRule) -> Bool {
  var worked = 0, idle = Int(rule.length)
  for at, booking in sorted {
    if at > 0 { idle = booking.span.start - sorted[at - 1].span.end }
    for _ in booking.span.start..booking.span.end {
      worked = if idle >= rule.length { 1 } else { worked + idle + 1 }
      idle = 0
      if worked > rule.after { return true }
    }
  }

  false
}

// Why the request can't join these bookings, or none if it can.
pub fn reason(week: Week, bookings: [Booking], id: RequestId) -> Reason? {
  request = week.requests[id]
  if request.times.all(time => time.end - time.start < request.length) { return :times_too_short }
  has_start = request.times.any(time => {
    any start in time.start..=time.end - request.length { start >= week.from }
  })

  if not has_start { return :times_passed }
  var furthest = Reason.no_car
  for choice in choices(week, id) {
    if choice.span.start < week.from { continue }
    obstacle = try objection(week, bookings, choice)
    if Int(obstacle) > Int(furthest) { furthest = obstacle }
  }

  furthest
}

// The most lesson time that any schedule has. Every schedule can be built in order of time, and
// keeps the rules at each step of that.
pub fn most_minutes(week: Week) -> Int {
  everything = List
    .filled_by(week.requests.size, at => choices(week, RequestId(at)))
    .flat_map(each => each)
    .filter(each => each.span.start >= week.from)
    .sorted_by(each => each.span.start)
  most_after(week, [], everything, 0)
}

// Returns the most minutes for `chosen` with some of `later`, or `to_beat` if that's more.
fn most_after(week: Week, chosen: [Booking], later: [Booking], to_beat: Int) -> Int {
  minutes = chosen.sum(each => each.span.end - each.span.start)
  var most = max(to_beat, minutes)
  for at, next in later {
    unbooked = Set.of(later[at..].map(each => each.request)).keys()
    if minutes + unbooked.sum(id => Int(week.requests[id].length)) <= most { break }
    if objection(week, chosen, next) is not none { continue }
    rest = later[at..].filter(each => each.request != next.request)
    most = most_after(week, chosen + [next], rest, most)
  }

  most
}
