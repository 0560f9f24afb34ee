// What the manager supplies for one week, and the bookings that are made from it.
import ./times { Length, Minutes, Span, Time }

pub type InstructorId = index of Week.instructors
pub type LearnerId = index of Week.learners
pub type RequestId = index of Week.requests
pub type PlaceId = index of Week.places

pub type Transmission = manual | automatic

// An instructor may work for `after` minutes, and then needs a gap of at least `length`.
pub data BreakRule { length: Length, after: Length }

// A time when an instructor works and has this kind of car.
pub data Shift { span: Span, car: Transmission }

pub data Instructor { name: Text, shifts: List<Shift>, breaks: BreakRule }
pub data Learner { name: Text, cap: Minutes }

pub data Request {
  line: Int,  // Where it is in the file, which tells one learner's requests apart.
  learner: LearnerId,
  length: Length,
  car: Transmission,
  times: List<Span>,
  pickups: List<PlaceId>,
  dropoffs: List<PlaceId>,
}

pub data Week {
  instructors: List<Instructor>,
  learners: List<Learner>,
  requests: List<Request>,
  places: List<Text>,
  travel: Length,  // How long it takes to get from one place to another.
  from: Time = 0,  // What time it is. No new or moved lesson starts earlier.
}

pub data Booking {
  request: RequestId,
  learner: LearnerId,
  instructor: InstructorId,
  span: Span,
  pickup: PlaceId,
  dropoff: PlaceId,
}

pub fn total_minutes(bookings: [Booking]) -> Int { bookings.sum(booking => booking.span.minutes()) }

pub fn Week.has_begun(self, lesson: Span) -> Bool { lesson.start < @from }

// The week for a search, in which each request has only what's left of its times.
pub fn Week.without_passed_times(self) -> Week {
  requests = @requests.map(request => {
    Request { ..request, times: request.times.filter_map(time => time.part_from(@from)) }
  })

  Week { ..self, requests }
}

// Whether one learner could get from the end of `first` to the start of `second`.
pub fn Week.can_follow(self, first: Booking, second: Booking) -> Bool {
  first.span.end + @travel_between(first.dropoff, second.pickup) <= second.span.start
}

pub fn Week.can_take_both(self, a: Booking, b: Booking) -> Bool {
  @can_follow(a, b) or @can_follow(b, a)
}

// The shortest gap over midnight that lets an instructor start the new day somewhere else.
pub fn Week.night_length(self, instructor: Instructor) -> Int {
  max(instructor.breaks.length, @travel)
}

// Whether these two lessons, one after the other, have to meet at the same place.
pub fn Week.is_one_chain(self, instructor: Instructor, first: Span, second: Span) -> Bool {
  first.day() == second.day() or second.start - first.end < @night_length(instructor)
}

// Whether the chain lets an instructor go straight from one of these lessons to the other.
pub fn Week.can_link(self, first: Booking, second: Booking) -> Bool {
  first.dropoff == second.pickup
    or not @is_one_chain(@instructors[first.instructor], first.span, second.span)
}

pub fn Week.travel_between(self, from: PlaceId, to: PlaceId) -> Int {
  if from == to { 0 } else { @travel }
}
