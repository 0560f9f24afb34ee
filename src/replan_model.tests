// A slow, plain model of the rules for promises, written apart from the program's.
import ./model
import ./promises { Lesson, Promise }
import ./times { Span }
import ./week { Booking, BreakRule, Instructor, InstructorId, LearnerId, RequestId, Shift, Week }

pub fn is_booked_as(week: Week, lesson: Lesson, booking: Booking) -> Bool {
  lesson.learner == booking.learner
    and lesson.instructor == booking.instructor
    and lesson.span == booking.span
    and lesson.car == week.requests[booking.request].car
    and lesson.pickup == booking.pickup
    and lesson.dropoff == booking.dropoff
}

// The ways to keep a promise, one for each request that allows it. There are none unless it suits.
fn ways(week: Week, lesson: Lesson) -> List<Booking> {
  ids = List
    .filled_by(week.requests.size, at => RequestId(at))
    .filter(id => week.requests[id].learner == lesson.learner)
  ids.flat_map(id => model.choices(week, id)).filter(each => {
    is_booked_as(week, lesson, each)
      and model.objection(week, [], each) is not some(:no_car | :no_shared_hours)
  })
}

// The most of these promises that can have a request each.
fn most_served(wanting: [List<Booking>], used: [RequestId] = []) -> Int {
  first = wanting.first() else return 0
  var most = 0
  for way in first {
    if used.has(way.request) { continue }
    most = max(most, 1 + most_served(wanting[1..], used + [way.request]))
    if most == wanting.size { return most }
  }

  max(most, most_served(wanting[1..], used))
}

// The promises that have to be kept: those that suit, on a day where none breaks a rule.
pub fn guaranteed(week: Week, promised: [Promise]) -> List<Lesson> {
  suiting = promised.filter(each => not ways(week, each.lesson).is_empty()).map(each => each.lesson)
  all = suiting.map(lesson => ways(week, lesson))
  faulty = List.filled_by(all.size, at => at).filter(at => breaks_a_rule(week, all, at))
  suiting.filter(lesson => {
    not faulty.any(at => {
      suiting[at].instructor == lesson.instructor and suiting[at].span.day() == lesson.span.day()
    })
  })
}

pub fn begun(week: Week, promised: [Promise]) -> List<Promise> {
  promised.filter(each => each.lesson.span.start < week.from)
}

// The promises that have begun and can't stay along with those before them that can, in the order
// that they're taken. Each is given by its position, with the words of a `was` line.
pub fn cannot_stay(week: Week, promised: [Promise]) -> List<(Int, Text)> {
  var stayed = List<Booking>(), found = List<(Int, Text)>()
  for start in Set.of(begun(week, promised).map(each => each.lesson.span.start)).keys().sorted() {
    for at, promise in promised {
      lesson = promise.lesson
      if lesson.span.start != start { continue }
      own = ways(week, lesson)
      if not has_a_request(week, stayed, lesson) {
        found.push((at, "no longer asked for"))
      } else if own.is_empty() {
        found.push((at, "the instructor isn't available"))
      } else if model.objection(week, stayed, own[0]) is not none {
        found.push((at, "no longer fits with the other lessons"))
      } else {
        stayed.push(own[0])
      }
    }
  }

  found
}

// Whether a request is left for this promise, if these bookings may swap theirs.
fn has_a_request(week: Week, bookings: [Booking], lesson: Lesson) -> Bool {
  all_week = List.filled_by(7, day => Span { start: day * 24 * 60, end: (day + 1) * 24 * 60 })
  shifts = all_week.map(span => Shift { span, car: lesson.car })
  anyone = Instructor { name: "Anyone", shifts, breaks: BreakRule { length: 1, after: 24 * 60 } }
  own = ways(
    Week { ..week, instructors: [anyone] },
    Lesson { ..lesson, instructor: InstructorId(0) },
  )
  wanting = bookings
    .filter(each => lesson.learner == each.learner)
    .map(each => ways(week, promises.lesson_of(week, each)))
  most_served(wanting + [own]) > wanting.size
}

// Whether the day of this guaranteed lesson is still to come, and doesn't chain with the last
// lesson that its instructor has begun. Whatever came between them has been lost.
pub fn is_cut_off(week: Week, promised: [Promise], bookings: [Booking], lesson: Lesson) -> Bool {
  day = guaranteed(week, promised).filter(each => {
    each.instructor == lesson.instructor and each.span.day() == lesson.span.day()
  })

  first = model.in_order(day.map(each => ways(week, each)[0]))[0]
  past =
    bookings.filter(each => each.instructor == first.instructor and each.span.start < week.from)
  last = past.max_by(each => each.span.start) else return false
  last.span.day() < first.span.day()
    and model.has_broken_chain(
      [last, first],
      week.instructors[first.instructor].breaks,
      week.travel,
    )
}

fn breaks_a_rule(week: Week, all: [List<Booking>], at: Int) -> Bool {
  own = all[at][0]
  rivals = (all[..at] + all[at + 1..]).filter(each => each[0].learner == own.learner)
  if most_served(rivals + [all[at]]) == most_served(rivals) { return true }

  taken = rivals.map(each => each[0])
  if (taken + [own]).sum(each => each.span.minutes()) > week.learners[own.learner].cap {
    return true
  }

  if taken.any(other => {
    pair = model.in_order([own, other])
    model.has_clash(pair) or model.has_rush(pair, week.travel)
  }) {
    return true
  }

  rule = week.instructors[own.instructor].breaks
  diary = model.in_order(all.map(each => each[0]).filter(each => each.instructor == own.instructor))
  here = diary.find(own) else panic("the promise is in its diary")
  if diary.count(each => each.span.overlap(own.span) is not none) > 1 { return true }
  if model.has_broken_chain(diary[max(0, here - 1)..min(diary.size, here + 2)], rule, week.travel) {
    return true
  }

  // Its stretch of work goes on for too long before it ends, or after it starts.
  var from = Int(own.span.start), until = Int(own.span.end)
  for _ in diary {
    for each in diary {
      if each.span.end + rule.length > from and each.span.start < until + rule.length {
        (from, until) = (min(from, each.span.start), max(until, each.span.end))
      }
    }
  }

  own.span.end - from > rule.after or until - own.span.start > rule.after
}

// The lessons kept that have begun, all the promises kept, the promised time that learners get, and
// all the lesson time.
pub fn aims(week: Week, promised: [Promise], bookings: [Booking]) -> (Int, Int, Int, Int) {
  kept = bookings.count(booking => promised.any(each => is_booked_as(week, each.lesson, booking)))
  var honored = 0
  for learner: LearnerId, _ in week.learners {
    had = promised.filter(each => each.lesson.learner == learner)
    has = bookings.filter(each => each.learner == learner)
    honored += min(
      had.sum(each => each.lesson.span.minutes()),
      has.sum(each => each.span.minutes()),
    )
  }

  past = bookings.count(each => each.span.start < week.from)
  (past, kept, honored, bookings.sum(each => each.span.minutes()))
}

// The best aims of any schedule that keeps the guaranteed promises. It's only for tiny weeks.
pub fn best_aims(week: Week, promised: [Promise]) -> (Int, Int, Int, Int) {
  everything = List
    .filled_by(week.requests.size, at => model.choices(week, RequestId(at)))
    .flat_map(each => each)
    .filter(each => model.objection(week, [], each) is none)
    .filter(each => {
      each.span.start >= week.from or promised.any(one => is_booked_as(week, one.lesson, each))
    })
    .sorted_by(each => each.span.start)
  needed = guaranteed(week, promised) + begun(week, promised).map(each => each.lesson)
  best_after(week, promised, needed, [], everything)
}

fn best_after(
  week: Week,
  promised: [Promise],
  needed: [Lesson],
  chosen: [Booking],
  later: [Booking],
) -> (Int, Int, Int, Int) {
  var best = if needed.is_empty() { aims(week, promised, chosen) } else { (0, 0, 0, 0) }
  for at, next in later {
    if needed.any(lesson => lesson.span.start < next.span.start) { break }
    if model.objection(week, chosen, next) is not none { continue }
    rest = later[at..].filter(each => each.request != next.request)
    still_needed = needed.filter(lesson => not is_booked_as(week, lesson, next))
    found = best_after(week, promised, still_needed, chosen + [next], rest)
    if found > best { best = found }
  }

  best
}
