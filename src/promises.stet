// The lessons of an earlier plan, which learners have been told of, and how they stand to the week.
import ./times { Span }
import ./week { Booking, InstructorId, LearnerId, PlaceId, Request, RequestId, Transmission, Week }

// A lesson as a plan shows it, which doesn't say which request it serves. A person or a place is
// none if the week no longer has them.
pub data Lesson {
  learner: LearnerId?,
  instructor: InstructorId?,
  span: Span,
  car: Transmission,
  pickup: PlaceId?,
  dropoff: PlaceId?,
}

pub data Spelling { learner: Text, instructor: Text, pickup: Text, dropoff: Text }

// `line` is where its row is in PLAN.
pub data Promise { line: Int, lesson: Lesson, spelling: Spelling }

pub fn lesson_of(week: Week, booking: Booking) -> Lesson {
  Lesson {
    learner: booking.learner,
    instructor: booking.instructor,
    span: booking.span,
    car: week.requests[booking.request].car,
    pickup: booking.pickup,
    dropoff: booking.dropoff,
  }
}

pub fn Lesson.as_booking(self, request: RequestId) -> Booking? {
  Booking {
    request,
    learner: try @learner,
    instructor: try @instructor,
    span: @span,
    pickup: try @pickup,
    dropoff: try @dropoff,
  }
}

// Returns none if the week no longer has one of its people or places.
pub fn Lesson.spelling_in(self, week: Week) -> Spelling? {
  Spelling {
    learner: week.learners[try @learner].name,
    instructor: week.instructors[try @instructor].name,
    pickup: week.places[try @pickup],
    dropoff: week.places[try @dropoff],
  }
}

pub fn Lesson.is_allowed_by(self, request: Request) -> Bool {
  @learner == request.learner
    and @span.minutes() == request.length
    and @car == request.car
    and request.times.any(time => time.contains(@span))
    and request.pickups.any(place => @pickup == place)
    and request.dropoffs.any(place => @dropoff == place)
}

pub fn Lesson.requests_allowing(self, week: Week) -> List<RequestId> {
  var found = List<RequestId>()
  for id: RequestId, request in week.requests {
    if @is_allowed_by(request) { found.push(id) }
  }

  found
}

pub fn Lesson.has_instructor(self, week: Week) -> Bool {
  who = @instructor else return false
  week.instructors[who].shifts.any(shift => shift.car == @car and shift.span.contains(@span))
}
