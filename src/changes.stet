// How a new plan differs from the promises, and why each lost promise was lost.
import ./promises { Lesson, Promise }
import ./week { Booking, RequestId, Week }

// The promises that aren't kept, and the lessons that aren't kept promises.
pub data Changes { was: List<Promise>, now: List<Lesson> }

pub spec fn times_promised(promised: [Promise], lesson: Lesson) -> Int {
  promised.count(promise => promise.lesson == lesson)
}

pub fn between(promised: [Promise], lessons: [Lesson]) -> Changes {
  // No lesson changes without the manager being told.
  claim every lesson: Lesson {
    times_promised(promised, lesson)
        - times_promised(result.was, lesson)
        + result.now.count(each => each == lesson)
      == lessons.count(each => each == lesson)
  }

  // And nobody is rung about a lesson that stays as it was, or that they were never promised.
  claim every promise in result.was { promised.has(promise) and not result.now.has(promise.lesson) }

  var was = List<Promise>(), now = copy lessons
  for done, promise in promised {
    invariant every lesson: Lesson {
      times_promised(promised[..done], lesson)
          - times_promised(was, lesson)
          + now.count(each => each == lesson)
        == lessons.count(each => each == lesson)
    }

    if now.find(promise.lesson) is some(at) { _ = now.remove(at) } else { was.push(promise) }
  }

  Changes { was, now }
}

// `bookings` is the new plan, in which no two lessons are alike.
pub fn Changes.requests_of_kept(self, week: Week, bookings: [Booking]) -> Set<RequestId> {
  kept = bookings.filter(booking => not @now.has(promises.lesson_of(week, booking)))
  Set.of(kept.map(booking => booking.request))
}

pub table Loss | words: Str {
  not_asked    | "no longer asked for"
  unavailable  | "the instructor isn't available"
  no_fit       | "no longer fits with the other lessons"
}

// `used` is the requests that kept lessons use.
pub fn why_lost(week: Week, used: Set<RequestId>, lesson: Lesson) -> Loss {
  if used.has_all(Set.of(lesson.requests_allowing(week))) { return :not_asked }
  if lesson.has_instructor(week) { :no_fit } else { :unavailable }
}
