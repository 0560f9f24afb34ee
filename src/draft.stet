// A schedule that the search is still changing. It keeps every rule but one: a day's chain may have
// broken links, since the way from one good chain to another often leads through them.
import random
import ./times { Span }
import ./timing { Stop }
import ./week { Booking, InstructorId, LearnerId, PlaceId, Request, RequestId, Shift, Week }

pub type DayId = index of Draft.days

// One instructor's working day. `lessons` is in order of time.
pub data Day { instructor: InstructorId, shifts: List<Shift>, lessons: List<Booking> = [] }

// A new order of lessons for one day.
pub data Order { day: DayId, requests: List<RequestId> }

pub type Draft {
  pub readonly days: List<Day>,  // In order of instructor, and then of weekday.
  day_by_request: SideTable<RequestId, DayId?>,
  by_learner: SideTable<LearnerId, List<Booking>>,
}

pub fn Draft.new(week: Week) -> Draft {
  var days = List<Day>()
  for who: InstructorId, instructor in week.instructors {
    for weekday in 0..times.days_per_week {
      shifts = instructor.shifts.filter(shift => shift.span.day() == weekday)
      if not shifts.is_empty() { days.push(Day { instructor: who, shifts }) }
    }
  }

  Draft {
    days,
    day_by_request: SideTable<RequestId, DayId?>.filled(week.requests, none),
    by_learner: SideTable<LearnerId, List<Booking>>.filled(week.learners, []),
  }
}

pub fn Draft.day_of(self, request: RequestId) -> DayId? { @day_by_request[request] }

pub fn Draft.booked_for(self, learner: LearnerId) -> List<RequestId> {
  @by_learner[learner].map(booking => booking.request)
}

// The times, long enough for the lesson, that suit both its learner and this day's instructor.
pub fn Day.hours_for(self, request: Request) -> List<Span> {
  var hours = List<Span>()
  for shift in @shifts {
    if shift.car != request.car { continue }
    for time in request.times {
      if shift.span.overlap(time) is some(span) and span.minutes() >= request.length {
        hours.push(span)
      }
    }
  }

  hours
}

// Gives these days their new orders, or returns false and changes nothing if they can't be timed.
// The caller keeps to the caps, and takes a request out of its old day in the same call.
pub fn Draft.reorder(edit self, week: Week, orders: [Order], edit rng: random.Rng) -> Bool {
  before = orders.map(order => @vacate(order.day))
  for done, order in orders {
    lessons = @lay_out(week, order, edit rng) else {
      for each in orders[..done] { _ = @vacate(each.day) }
      for at, lessons in take before { @occupy(orders[at].day, lessons) }
      return false
    }

    @occupy(order.day, lessons)
  }

  true
}

// Gives these days lessons that are already timed. The caller keeps to the rules.
pub fn Draft.put(edit self, take days: List<(DayId, List<Booking>)>) {
  for (day, _) in days { _ = @vacate(day) }
  for (day, lessons) in take days { @occupy(day, lessons) }
}

pub fn Draft.of(week: Week, bookings: [Booking]) -> Draft {
  var draft = Draft(week)
  by_day = bookings.group_by(each => (each.instructor, each.span.day()))
  var days = List<(DayId, List<Booking>)>()
  for id: DayId, day in draft.days {
    lessons = by_day.get((day.instructor, day.shifts[0].span.day())) else continue
    days.push((id, lessons.sorted_by(each => each.span.start)))
  }

  draft.put(days)
  draft
}

fn Draft.vacate(edit self, day: DayId) -> List<Booking> {
  for booking in @days[day].lessons {
    @day_by_request[booking.request] = none
    @by_learner[booking.learner].retain(other => other.request != booking.request)
  }

  replace(edit @days[day].lessons, [])
}

fn Draft.occupy(edit self, day: DayId, take lessons: List<Booking>) {
  for booking in lessons {
    @day_by_request[booking.request] = day
    @by_learner[booking.learner].push(booking)
  }

  @days[day].lessons = lessons
}

data Trip { pickup: PlaceId, dropoff: PlaceId }

// Chooses places and times for a vacant day, around the lessons of all the other days.
fn Draft.lay_out(self, week: Week, order: Order, edit rng: random.Rng) -> List<Booking>? {
  day = @days[order.day]
  instructor = week.instructors[day.instructor]
  trips = choose_trips(week, order.requests, edit rng)
  (rested_from, rest_until) = @limits_from_other_days(order.day, week.night_length(instructor))
  var stops = List<Stop>()
  for at, id in order.requests {
    request = week.requests[id]
    var hours = day.hours_for(request)
    cut_out(edit hours, 0, rested_from)
    cut_out(edit hours, rest_until, times.minutes_per_week)
    for other in @by_learner[request.learner] {
      cut_out(
        edit hours,
        other.span.start - week.travel_between(trips[at].dropoff, other.pickup),
        other.span.end + week.travel_between(other.dropoff, trips[at].pickup),
      )
    }

    stops.push(Stop { length: request.length, pause: pause_before(week, order, trips, at), hours })
  }

  starts = try timing.starts(stops, instructor.breaks)
  List.filled_by(stops.size, at => Booking {
    request: order.requests[at],
    learner: week.requests[order.requests[at]].learner,
    instructor: day.instructor,
    span: Span { start: starts[at], end: starts[at] + stops[at].length },
    pickup: trips[at].pickup,
    dropoff: trips[at].dropoff,
  })
}

// Links each lesson to the next where they have a place in common. The choice among places is
// random, so that if one doesn't suit a learner's other lessons, a later try can find one that
// does.
fn choose_trips(week: Week, requests: [RequestId], edit rng: random.Rng) -> List<Trip> {
  var trips = List<Trip>()
  for at, id in requests {
    request = week.requests[id]
    var pickup = one_of(request.pickups, edit rng)
    if at > 0 {
      common = week.requests[requests[at - 1]].dropoffs.filter(place => request.pickups.has(place))
      if rng.choice(common) is some(place) {
        trips[at - 1].dropoff = place
        pickup = place
      }
    }

    trips.push(Trip { pickup, dropoff: one_of(request.dropoffs, edit rng) })
  }

  trips
}

fn one_of(places: [PlaceId], edit rng: random.Rng) -> PlaceId {
  rng.choice(places) else panic("a request has a pickup and a drop-off")
}

// The gap that lets a learner get here from their earlier lessons with this instructor today.
fn pause_before(week: Week, order: Order, trips: [Trip], at: Int) -> Int {
  learner = week.requests[order.requests[at]].learner
  var pause = 0, between = 0
  for earlier in reverse 0..at {
    if between >= week.travel { break }
    request = week.requests[order.requests[earlier]]
    if request.learner == learner {
      pause = max(pause, week.travel_between(trips[earlier].dropoff, trips[at].pickup) - between)
    }

    between += request.length
  }

  pause
}

// The times between which a day's lessons are a whole night away from the instructor's other days.
// That lets each day be timed and chained by itself, and mostly matters for work close to midnight.
fn Draft.limits_from_other_days(self, id: DayId, night_length: Int) -> (Int, Int) {
  who = @days[id].instructor
  var from = 0, until = times.minutes_per_week
  for day in reverse @days[..Int(id)] {
    if day.instructor != who { break }
    if day.lessons.last() is some(last) { from = max(from, last.span.end + night_length) }
  }

  for day in @days[Int(id) + 1..] {
    if day.instructor != who { break }
    if day.lessons.first() is some(first) { until = min(until, first.span.start - night_length) }
  }

  (from, until)
}

// Removes the minutes in `from..until` from these spans.
pub fn cut_out(edit spans: List<Span>, from: Int, until: Int) {
  if spans.all(span => until <= span.start or span.end <= from) { return }
  for span in replace(edit spans, []) {
    if span.start < from {
      spans.push(Span { start: span.start, end: min(span.end, from) })
    }

    if until < span.end {
      spans.push(Span { start: max(span.start, until), end: span.end })
    }
  }
}

// The run of lessons, with no broken link, that has the most time. By itself it keeps every rule.
pub fn Day.longest_chain(self) -> [Booking] {
  var best = 0, best_size = 0, best_minutes = 0, first = 0, minutes = 0
  for at, lesson in @lessons {
    if at > 0 and @lessons[at - 1].dropoff != lesson.pickup { (first, minutes) = (at, 0) }
    minutes += lesson.span.minutes()
    if minutes > best_minutes {
      (best, best_size, best_minutes) = (first, at + 1 - first, minutes)
    }
  }

  @lessons[best..best + best_size]
}
