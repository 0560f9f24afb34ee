// Plans a week: which lessons are booked, and why each of the others isn't.
import ./changes
import ./diaries { Diaries }
import ./keeping
import ./past
import ./promises { Lesson, Promise }
import ./reasons { Reason }
import ./rules
import ./search
import ./week { Booking, RequestId, Week, total_minutes }

pub data LeftOut { request: RequestId, reason: Reason }

// `bookings` is in order of instructor and then of time, and `left_out` in the file's order.
pub data Plan { bookings: List<Booking>, left_out: List<LeftOut> }

// Each request is either booked or reported, exactly once, and nothing else is.
pub spec fn accounts_for_each_request(week: Week, planned: Plan) -> Bool {
  named = planned.bookings.map(booking => Int(booking.request))
    + planned.left_out.map(each => Int(each.request))
  is_permutation(named, range_list(0, week.requests.size))
}

pub spec fn has_true_reasons(week: Week, planned: Plan) -> Bool {
  every each in planned.left_out {
    reasons.is_true(week, planned.bookings, each.request, each.reason)
  }
}

// Every lesson that starts before the week's `from` time is one of the promises, unchanged.
pub spec fn adds_nothing_to_past(week: Week, promised: [Promise], bookings: [Booking]) -> Bool {
  every booking in bookings {
    booking.span.start >= week.from or any promise in promised { keeps(week, booking, promise) }
  }
}

// Every promise that starts before the week's `from` time is in the plan, unchanged.
pub spec fn takes_nothing_from_past(week: Week, promised: [Promise], bookings: [Booking]) -> Bool {
  every promise in promised {
    promise.lesson.span.start >= week.from
      or any booking in bookings { keeps(week, booking, promise) }
  }
}

pub spec fn keeps(week: Week, booking: Booking, promise: Promise) -> Bool {
  request = week.requests.get(Int(booking.request)) else return false
  lesson = promise.lesson
  lesson.learner == booking.learner
    and lesson.instructor == booking.instructor
    and lesson.span == booking.span
    and lesson.car == request.car
    and lesson.pickup == booking.pickup
    and lesson.dropoff == booking.dropoff
}

// `tries` is how many changes the search may try. With 0, it's first come, first served.
pub fn plan(week: Week, tries: Int) -> Plan {
  claim rules.are_kept(week, result.bookings) and rules.are_in_order(result.bookings)
  claim accounts_for_each_request(week, result)
  claim has_true_reasons(week, result)
  claim every each in result.left_out { reasons.has_no_room(week, result.bookings, each.request) }
  claim every booking in result.bookings { booking.span.start >= week.from }

  // The search can miss a schedule that needs no search, such as one that works through midnight.
  var planned = fill(week, [])
  if tries > 0 {
    searched = fill(week, search.best_bookings(week.without_passed_times(), tries))
    if total_minutes(searched.bookings) >= total_minutes(planned.bookings) { planned = searched }
  }

  checked(week, [], planned)
}

// Plans the week again, and changes as little as it can of what was promised. With no promises,
// that's a fresh plan. Fails with an `input.Mistake` if the lessons that have begun can't all stay.
pub fn replan(week: Week, promised: [Promise], tries: Int) -> Plan {
  claim if succeeds {
    rules.are_kept(week, result.bookings) and rules.are_in_order(result.bookings)
  }

  claim if succeeds { accounts_for_each_request(week, result) }
  claim if succeeds { has_true_reasons(week, result) }
  claim if succeeds {
    every each in result.left_out { reasons.has_no_room(week, result.bookings, each.request) }
  }

  claim if succeeds { adds_nothing_to_past(week, promised, result.bookings) }
  claim if succeeds { takes_nothing_from_past(week, promised, result.bookings) }

  if promised.is_empty() { return plan(week, tries) }
  past.refuse_unless_all_can_stay(week, promised)
  checked(week, promised, fill(week, keeping.best_bookings(week, promised, tries)))
}

// Stops the program if a bug has made a plan that mustn't be printed.
fn checked(week: Week, promised: [Promise], take planned: Plan) -> Plan {
  proved require has_true_reasons(week, planned)
  claim rules.are_kept(week, result.bookings) and rules.are_in_order(result.bookings)
  claim accounts_for_each_request(week, result)
  claim has_true_reasons(week, result)
  claim every each in result.left_out { reasons.has_no_room(week, result.bookings, each.request) }
  claim adds_nothing_to_past(week, promised, result.bookings)
  claim takes_nothing_from_past(week, promised, result.bookings)

  if not rules.check(week, planned.bookings) { panic("the planned schedule breaks a rule") }
  if not check_requests(week, planned) { panic("the plan loses or repeats a request") }
  if not check_nothing_added_to_past(week, promised, planned.bookings) {
    panic("the plan changes the past")
  }

  if not check_nothing_taken_from_past(week, promised, planned.bookings) {
    panic("the plan loses a begun lesson")
  }

  prove every each in planned.left_out {
    reasons.has_no_room(week, planned.bookings, each.request)
  } by {
    reasons.a_true_reason_leaves_no_room(week, planned.bookings, each.request, each.reason)
  }

  planned
}

fn check_requests(week: Week, planned: Plan) -> Bool {
  claim result == accounts_for_each_request(week, planned)

  named = planned.bookings.map(booking => Int(booking.request))
    + planned.left_out.map(each => Int(each.request))
  requested = List.filled_by(week.requests.size, at => at)
  prove requested == range_list(0, week.requests.size)
  named.sorted() == requested
}

fn check_nothing_added_to_past(week: Week, promised: [Promise], bookings: [Booking]) -> Bool {
  claim result == adds_nothing_to_past(week, promised, bookings)

  for booking in bookings {
    if not week.has_begun(booking.span) { continue }
    lesson = promises.lesson_of(week, booking)
    if not promised.any(promise => promise.lesson == lesson) { return false }
  }

  true
}

fn check_nothing_taken_from_past(week: Week, promised: [Promise], bookings: [Booking]) -> Bool {
  proved require rules.are_kept(week, bookings)
  claim result == takes_nothing_from_past(week, promised, bookings)

  for promise in promised {
    if not week.has_begun(promise.lesson.span) { continue }
    if not bookings.any(each => promises.lesson_of(week, each) == promise.lesson) { return false }
  }

  true
}

// The harm in changing the past is that someone is rung about a new lesson that they've missed.
pub proof fn no_new_lesson_has_begun(
  week: Week,
  promised: [Promise],
  bookings: List<Booking>,
  lessons: List<Lesson>,
) {
  require rules.are_kept(week, bookings), adds_nothing_to_past(week, promised, bookings)
  require lessons == bookings.map(each => promises.lesson_of(week, each))
  claim every lesson in changes.between(promised, lessons).now { lesson.span.start >= week.from }
}

// The harm in forgetting a lesson is that its instructor or its learner is booked during it.
pub proof fn nobody_is_booked_during_a_begun_lesson(
  week: Week,
  promised: [Promise],
  bookings: [Booking],
  begun: Promise,
  booking: Booking,
) {
  require rules.are_kept(week, bookings), takes_nothing_from_past(week, promised, bookings)
  require promised.has(begun), begun.lesson.span.start < week.from, bookings.has(booking)
  require begun.lesson.instructor == booking.instructor or begun.lesson.learner == booking.learner
  claim keeps(week, booking, begun)
    or booking.span.end <= begun.lesson.span.start
    or begun.lesson.span.end <= booking.span.start
}

// Adds whatever still fits around `found`. A new booking can give an earlier request a chain to
// join, so this goes round until a pass books nothing. The reasons from that last pass are then
// true of the finished schedule.
fn fill(week: Week, found: [Booking]) -> Plan {
  claim rules.are_in_order(result.bookings) and has_true_reasons(week, result)

  var diaries = Diaries(week)
  for booking in found { diaries.add(booking) }
  booked = Set.of(found.map(booking => booking.request))
  var waiting = List.filled_by(week.requests.size, at => RequestId(at))
  waiting.retain(request => not booked.has(request))
  loop {
    var left_out = List<LeftOut>()
    for tried, request in waiting {
      invariant if left_out.size == tried {
        every each in left_out {
          reasons.is_true(week, diaries.listed(), each.request, each.reason)
        }
      }

      booking = diaries.find_room(week, request) catch reason {
        left_out.push(LeftOut { request, reason })
        continue
      }

      diaries.add(booking)
    }

    if left_out.size == waiting.size { return Plan { bookings: diaries.bookings(), left_out } }
    waiting = left_out.map(each => each.request)
  }
}
