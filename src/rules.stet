// The rules that every schedule keeps, and a check that's proved to enforce them. The planner's
// answer has to pass it, so no slip in the search can print a schedule that breaks one.
import ./times { Length, Time }
import ./week { Booking, InstructorId, Week }

pub spec fn are_kept(week: Week, bookings: [Booking]) -> Bool {
  (every booking in bookings { is_as_requested(week, booking) })
    and are_booked_once(bookings)
    and are_one_at_a_time(bookings)
    and leave_time_to_travel(week, bookings)
    and are_chained(week, bookings)
    and are_within_caps(week, bookings)
    and leave_breaks(week, bookings)
}

pub spec fn is_as_requested(week: Week, booking: Booking) -> Bool {
  request = week.requests.get(Int(booking.request)) else return false
  instructor = week.instructors.get(Int(booking.instructor)) else return false
  span = booking.span
  booking.learner == request.learner
    and span.end - span.start == request.length
    and request.pickups.has(booking.pickup)
    and request.dropoffs.has(booking.dropoff)
    and (any time in request.times { time.start <= span.start and span.end <= time.end })
    and any shift in instructor.shifts {
      shift.car == request.car and shift.span.start <= span.start and span.end <= shift.span.end
    }
}

pub spec fn are_booked_once(bookings: [Booking]) -> Bool {
  every i, a in bookings {
    every j, b in bookings {
      if i != j { a.request != b.request }
    }
  }
}

// Two lessons that share an instructor or a learner don't share a minute.
pub spec fn are_one_at_a_time(bookings: [Booking]) -> Bool {
  every i, a in bookings {
    every j, b in bookings {
      if i != j and (a.instructor == b.instructor or a.learner == b.learner) {
        a.span.end <= b.span.start or b.span.end <= a.span.start
      }
    }
  }
}

pub spec fn leave_time_to_travel(week: Week, bookings: [Booking]) -> Bool {
  every a in bookings {
    every b in bookings {
      if a.learner == b.learner and a.span.start < b.span.start and a.dropoff != b.pickup {
        a.span.end + week.travel <= b.span.start
      }
    }
  }
}

pub spec fn are_chained(week: Week, bookings: [Booking]) -> Bool {
  every a in bookings {
    every b in bookings {
      if is_next_in_chain(week, bookings, a, b) { a.dropoff == b.pickup }
    }
  }
}

pub spec fn is_next_in_chain(week: Week, bookings: [Booking], a: Booking, b: Booking) -> Bool {
  a.instructor == b.instructor
    and a.span.start < b.span.start
    and not has_night_between(week, a, b)
    and not any other in bookings {
      other.instructor == a.instructor and a.span.start < other.span.start < b.span.start
    }
}

// A chain only ends at a gap over midnight that's a break, and is long enough to travel in.
pub spec fn has_night_between(week: Week, a: Booking, b: Booking) -> Bool {
  instructor = week.instructors.get(Int(b.instructor)) else return false
  a.span.start / (24 * 60) != b.span.start / (24 * 60)
    and a.span.end + instructor.breaks.length <= b.span.start
    and a.span.end + week.travel <= b.span.start
}

pub spec fn are_within_caps(week: Week, bookings: [Booking]) -> Bool {
  every number, learner in week.learners { minutes_for(bookings, number) <= learner.cap }
}

pub spec fn minutes_for(bookings: [Booking], learner: Int) -> Int {
  bookings.sum(each => if Int(each.learner) == learner {
    each.span.end - each.span.start
  } else {
    0
  })
}

pub spec fn leave_breaks(week: Week, bookings: [Booking]) -> Bool {
  every a in bookings {
    every b in bookings { rests_between(week, bookings, a, b) }
  }
}

// If a's pickup and b's drop-off are further apart than their instructor may work, there's a whole
// break between them. That covers one long lesson too, where `a` and `b` are the same.
pub spec fn rests_between(week: Week, bookings: [Booking], a: Booking, b: Booking) -> Bool {
  instructor = week.instructors.get(Int(b.instructor)) else return false
  a.instructor != b.instructor
    or b.span.end - a.span.start <= instructor.breaks.after
    or has_break(bookings, b.instructor, a.span.end, b.span.start, instructor.breaks.length)
}

pub spec fn has_break(
  bookings: [Booking],
  who: InstructorId,
  from: Int,
  until: Int,
  length: Int,
) -> Bool {
  any start: Int {
    from <= start and start + length <= until and is_free(bookings, who, start, start + length)
  }
}

pub spec fn is_free(bookings: [Booking], who: InstructorId, from: Int, until: Int) -> Bool {
  every booking in bookings {
    if booking.instructor == who { booking.span.end <= from or until <= booking.span.start }
  }
}

// The harms that the rules are there to prevent, put by the clock and not by pairs of lessons.

pub spec fn is_during(booking: Booking, minute: Int) -> Bool {
  booking.span.start <= minute < booking.span.end
}

pub proof fn nobody_has_two_lessons_in_one_minute(
  week: Week,
  bookings: [Booking],
  a: Booking,
  b: Booking,
  minute: Time,
) {
  require are_kept(week, bookings), bookings.has(a), bookings.has(b)
  require is_during(a, minute), is_during(b, minute)
  claim a == b or (a.instructor != b.instructor and a.learner != b.learner)
}

// Any time that's longer than an instructor may work has a minute when they aren't teaching.
pub proof fn nobody_teaches_nonstop(
  week: Week,
  bookings: [Booking],
  who: InstructorId,
  from: Time,
) {
  require are_kept(week, bookings), Int(who) < week.instructors.size
  claim any minute in from..=from + week.instructors[who].breaks.after {
    every booking in bookings { booking.instructor != who or not is_during(booking, minute) }
  }
}

// If an instructor is to be somewhere else after a lesson, and no other lesson takes them there,
// they have time to get there, and it isn't in the middle of a stretch of work.
pub proof fn no_instructor_jumps(week: Week, bookings: [Booking], a: Booking, b: Booking) {
  require are_kept(week, bookings), bookings.has(a), bookings.has(b)
  require a.instructor == b.instructor, a.span.end <= b.span.start, a.dropoff != b.pickup
  require is_free(bookings, a.instructor, a.span.end, b.span.start)
  claim b.span.start - a.span.end >= week.travel
  claim b.span.start - a.span.end >= week.instructors[a.instructor].breaks.length
}

// The order that a schedule is listed in: by instructor, and then by time.
pub spec fn are_in_order(bookings: [Booking]) -> Bool {
  every j, b in bookings {
    every i in 0..j {
      a = bookings[i]
      a.instructor < b.instructor or (a.instructor == b.instructor and a.span.start <= b.span.start)
    }
  }
}

// It passes every good schedule that's listed in order, and nothing else.
pub fn check(week: Week, bookings: [Booking]) -> Bool {
  claim result == (are_in_order(bookings) and are_kept(week, bookings))

  bookings.all(booking => check_request(week, booking))
    and check_order(bookings)
    and check_pairs(week, bookings)
    and check_chains(week, bookings)
    and check_caps(week, bookings)
    and check_breaks(week, bookings)
}

fn check_request(week: Week, booking: Booking) -> Bool {
  claim result == is_as_requested(week, booking)

  request = week.requests.get(Int(booking.request)) else return false
  instructor = week.instructors.get(Int(booking.instructor)) else return false
  booking.learner == request.learner
    and booking.span.minutes() == request.length
    and request.pickups.has(booking.pickup)
    and request.dropoffs.has(booking.dropoff)
    and request.times.any(time => time.contains(booking.span))
    and instructor.shifts.any(
      shift => shift.car == request.car and shift.span.contains(booking.span)
    )
}

fn comes_before(a: Booking, b: Booking) -> Bool {
  a.instructor < b.instructor or (a.instructor == b.instructor and a.span.end <= b.span.start)
}

// In order, and no instructor's lessons overlap.
spec fn are_in_turn(bookings: [Booking]) -> Bool {
  every j in 0..bookings.size {
    every i in 0..j { comes_before(bookings[i], bookings[j]) }
  }
}

fn check_order(bookings: [Booking]) -> Bool {
  claim result == are_in_turn(bookings)

  for at in 1..bookings.size {
    if not comes_before(bookings[at - 1], bookings[at]) { return false }
  }

  true
}

fn check_pairs(week: Week, bookings: [Booking]) -> Bool {
  proved require are_in_turn(bookings)
  claim result
    == (are_booked_once(bookings)
      and are_one_at_a_time(bookings)
      and leave_time_to_travel(week, bookings))

  for at, b in bookings {
    if not bookings[..at].all(a => are_compatible(week, a, b)) { return false }
  }

  true
}

fn are_compatible(week: Week, a: Booking, b: Booking) -> Bool {
  a.request != b.request
    and (a.learner != b.learner or week.can_follow(a, b) or week.can_follow(b, a))
}

fn check_chains(week: Week, bookings: [Booking]) -> Bool {
  proved require are_in_turn(bookings)
  proved require every booking in bookings { Int(booking.instructor) < week.instructors.size }
  claim result == are_chained(week, bookings)

  for at in 1..bookings.size {
    (a, b) = (bookings[at - 1], bookings[at])
    if a.instructor != b.instructor or a.dropoff == b.pickup { continue }
    if week.is_one_chain(week.instructors[b.instructor], a.span, b.span) { return false }
  }

  true
}

fn check_caps(week: Week, bookings: [Booking]) -> Bool {
  claim result == are_within_caps(week, bookings)

  for number, learner in week.learners {
    booked = bookings.sum(each => if Int(each.learner) == number { each.span.minutes() } else { 0 })
    if booked > learner.cap { return false }
  }

  true
}

fn check_breaks(week: Week, bookings: [Booking]) -> Bool {
  proved require are_in_turn(bookings)
  claim result == leave_breaks(week, bookings)

  for at, booking in bookings {
    instructor = week.instructors.get(Int(booking.instructor)) else return false
    first = first_since_break(bookings, at, instructor.breaks.length)
    if booking.span.end - bookings[first].span.start > instructor.breaks.after {
      proof short_gaps_hold_no_break(bookings, first, at, instructor.breaks.length)
      return false
    }
  }

  true
}

proof fn short_gaps_hold_no_break(bookings: [Booking], first: Int, last: Int, length: Length) {
  require 0 <= first <= last < bookings.size
  require every i in first..=last { bookings[i].instructor == bookings[last].instructor }
  require every i in first..last { bookings[i + 1].span.start < bookings[i].span.end + length }
  claim not has_break(
    bookings,
    bookings[last].instructor,
    bookings[first].span.end,
    bookings[last].span.start,
    length,
  )
  decreases last - first

  if first < last { short_gaps_hold_no_break(bookings, first, last - 1, length) }
}

// Returns the position of the first lesson since the last break before `bookings[at]`.
fn first_since_break(bookings: [Booking], at: Int, length: Length) -> Int {
  proved require are_in_turn(bookings) and 0 <= at < bookings.size
  claim 0 <= result <= at and bookings[result].instructor == bookings[at].instructor
  claim every i in result..at { bookings[i + 1].span.start < bookings[i].span.end + length }
  claim every i in 0..result {
    if bookings[i].instructor == bookings[at].instructor {
      has_break(
        bookings,
        bookings[at].instructor,
        bookings[i].span.end,
        bookings[at].span.start,
        length,
      )
    }
  }

  who = bookings[at].instructor
  var first = at
  while first > 0 and bookings[first - 1].instructor == who {
    gap_start = bookings[first - 1].span.end
    if gap_start + length <= bookings[first].span.start {
      // This gap is the break that the claim asks for.
      prove is_free(bookings, who, gap_start, gap_start + length)
      return first
    }

    first -= 1
  }

  first
}
