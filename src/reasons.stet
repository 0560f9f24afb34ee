// The reasons for leaving a lesson out, and what each one promises the manager.
import ./rules { is_as_requested, is_next_in_chain }
import ./week { Booking, Request, RequestId, Week }

// Why a lesson doesn't fit. Each is tested only once those above it have been passed, and the
// reason for a lesson is the furthest that any instructor and time got.
pub type Reason =
  | times_too_short
  | times_passed
  | no_car
  | no_shared_hours
  | too_long
  | over_cap
  | instructors_busy
  | no_chain
  | learner_busy
  | needs_break

pub spec fn is_true(week: Week, bookings: [Booking], id: RequestId, reason: Reason) -> Bool {
  request = week.requests.get(Int(id)) else return false
  match reason {
    :times_too_short => every time in request.times { time.end - time.start < request.length }
    :times_passed => (any time in request.times { time.end - time.start >= request.length })
      and every time in request.times { time.end - max(time.start, week.from) < request.length }
    :no_car => every instructor in week.instructors {
      every shift in instructor.shifts { shift.car != request.car }
    }
    :over_cap => is_over_cap(week, bookings, request)
    else => every added: Booking {
      if is_for(week, id, added) { is_stopped(week, bookings, added, reason) }
    }
  }
}

// Whether this is one of the ways that are left to book the request, if nothing else were booked.
pub spec fn is_for(week: Week, id: RequestId, added: Booking) -> Bool {
  added.request == id and added.span.start >= week.from and is_as_requested(week, added)
}

pub spec fn is_over_cap(week: Week, bookings: [Booking], request: Request) -> Bool {
  learner = week.learners.get(Int(request.learner)) else return false
  rules.minutes_for(bookings, Int(request.learner)) + request.length > learner.cap
}

// Whether this reason, or one above it, keeps `added` from joining the bookings. Nothing is stopped
// by `no_shared_hours`, so that's only true of a request that has no way to be booked.
pub spec fn is_stopped(week: Week, bookings: [Booking], added: Booking, reason: Reason) -> Bool {
  (Int(reason) >= Int(Reason.too_long) and is_too_long(week, added))
    or (Int(reason) >= Int(Reason.instructors_busy) and is_instructor_busy(bookings, added))
    or (Int(reason) >= Int(Reason.no_chain) and breaks_chain(week, bookings, added))
    or (Int(reason) >= Int(Reason.learner_busy) and is_learner_busy(week, bookings, added))
    or (Int(reason) >= Int(Reason.needs_break) and not rules.leave_breaks(week, bookings + [added]))
}

pub spec fn is_too_long(week: Week, added: Booking) -> Bool {
  instructor = week.instructors.get(Int(added.instructor)) else return false
  added.span.end - added.span.start > instructor.breaks.after
}

pub spec fn is_instructor_busy(bookings: [Booking], added: Booking) -> Bool {
  any other in bookings {
    other.instructor == added.instructor and overlap(other, added)
  }
}

pub spec fn breaks_chain(week: Week, bookings: [Booking], added: Booking) -> Bool {
  any other in bookings {
    (is_next_in_chain(week, bookings, other, added) and other.dropoff != added.pickup)
      or (is_next_in_chain(week, bookings, added, other) and added.dropoff != other.pickup)
  }
}

pub spec fn is_learner_busy(week: Week, bookings: [Booking], added: Booking) -> Bool {
  any other in bookings {
    other.learner == added.learner
      and (overlap(other, added) or is_rushed(week, other, added) or is_rushed(week, added, other))
  }
}

pub spec fn overlap(a: Booking, b: Booking) -> Bool {
  a.span.start < b.span.end and b.span.start < a.span.end
}

pub spec fn is_rushed(week: Week, a: Booking, b: Booking) -> Bool {
  a.span.start < b.span.start and a.dropoff != b.pickup and b.span.start - a.span.end < week.travel
}

// The harm that a false reason would do is to turn away a lesson that fits. This says that it can't
// be added at any time that's still to come, with any instructor or between any places.
pub spec fn has_no_room(week: Week, bookings: [Booking], id: RequestId) -> Bool {
  every added: Booking {
    if added.request == id and added.span.start >= week.from {
      not rules.are_kept(week, bookings + [added])
    }
  }
}

pub proof fn a_true_reason_leaves_no_room(
  week: Week,
  bookings: [Booking],
  id: RequestId,
  reason: Reason,
) {
  require is_true(week, bookings, id, reason)
  claim has_no_room(week, bookings, id)
}
