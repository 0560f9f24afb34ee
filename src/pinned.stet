// A week with its promises. Each promise that still suits the file becomes a pin: an extra request
// that allows just that lesson. So the code that times and chains requests works on promises too.
// The file's requests lose the times that have passed, so only a pin can be booked in the past.
import ./pin_faults
import ./promises { Lesson, Promise }
import ./week { Booking, LearnerId, Request, RequestId, Week }

// For each request, those of the file's that it may use up. Unless it's a pin, that's itself.
pub type Choices = SideTable<RequestId, List<RequestId>>

pub type Pinned {
  pub readonly week: Week,  // The file's requests come first, and then the pins.
  pub readonly first_pin: Int,
  pub readonly pins: List<Booking>,  // The one way to book each pin.
  pub readonly choices: Choices,
  pub readonly promised_minutes: SideTable<LearnerId, Int>,
  firm: Set<RequestId>,
}

// The promises have to have passed `past.refuse_unless_all_can_stay`.
pub fn Pinned.new(file: Week, promised: [Promise]) -> Pinned {
  var week = file.without_passed_times(), pins = List<Booking>()
  var choices = Choices.new()
  for id: RequestId, _ in file.requests { choices.push([id]) }
  var promised_minutes = SideTable<LearnerId, Int>.filled(file.learners, 0)
  for promise in promised {
    lesson = promise.lesson
    promised_minutes[lesson.learner else continue] += lesson.span.minutes()
    pin = lesson.as_booking(RequestId(week.requests.size)) else continue
    allowing = lesson.requests_allowing(file)
    if allowing.is_empty() or not lesson.has_instructor(file) { continue }

    week.requests.push(Request {
      ..file.requests[allowing[0]],
      times: [pin.span],
      pickups: [pin.pickup],
      dropoffs: [pin.dropoff],
    })

    pins.push(pin)
    choices.push(allowing)
  }

  var firm = pin_faults.on_sound_days(week, pins, choices)
  firm.extend(pins.filter(pin => week.has_begun(pin.span)).map(pin => pin.request))
  Pinned { week, first_pin: file.requests.size, pins, choices, promised_minutes, firm }
}

pub fn Pinned.is_pin(self, id: RequestId) -> Bool { Int(id) >= @first_pin }

pub fn Pinned.pin(self, id: RequestId) -> Booking? { @pins.get(Int(id) - @first_pin) }

// The pin that a booking keeps, which it may do by chance.
pub fn Pinned.as_pin(self, booking: Booking) -> Booking? {
  if @is_pin(booking.request) { return booking }
  @pins.first_where(pin => {
    pin == Booking { ..booking, request: pin.request }
      and @choices[pin.request].has(booking.request)
  })
}

// Whether this is a pin that has to be kept, because it has begun, or because no pin of its
// instructor's day breaks a rule.
pub fn Pinned.is_firm(self, id: RequestId) -> Bool { @firm.has(id) }

pub fn Pinned.has_begun(self, id: RequestId) -> Bool {
  @pin(id) is some(pin) and @week.has_begun(pin.span)
}
