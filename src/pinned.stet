// A week with its promises. Each promise that still suits the file becomes a pin: an extra request
// that allows just that lesson. So the code that times and chains requests works on promises too.
// The file's requests lose the times that have passed, so only a pin can be booked in the past.
import ./matching
import ./promises { Lesson, Promise }
import ./week { Booking, Instructor, LearnerId, Request, RequestId, Week }

// For each request, those of the file's that it may use up. Unless it's a pin, that's itself.
pub type Choices = SideTable<RequestId, List<RequestId>>

pub type Pinned {
  pub readonly week: Week,  // The file's requests come first, and then the pins.
  pub readonly first_pin: Int,
  pub readonly pins: List<Booking>,  // The one way to book each pin.

  pub readonly choices: Choices,
  pub readonly promised_minutes: SideTable<LearnerId, Int>,
  firm: Set<RequestId>,
}

// The promises have to have passed `past.refuse_unless_all_can_stay`.
pub fn Pinned.new(file: Week, promised: [Promise]) -> Pinned {
  var week = file.without_passed_times(), pins = List<Booking>()
  var choices = Choices.new()
  for id: RequestId, _ in file.requests { choices.push([id]) }
  var promised_minutes = SideTable<LearnerId, Int>.filled(file.learners, 0)
  for promise in promised {
    lesson = promise.lesson
    promised_minutes[lesson.learner else continue] += lesson.span.minutes()
    pin = lesson.as_booking(RequestId(week.requests.size)) else continue
    allowing = lesson.requests_allowing(file)
    if allowing.is_empty() or not lesson.has_instructor(file) { continue }

    week.requests.push(Request {
      ..file.requests[allowing[0]],
      times: [pin.span],
      pickups: [pin.pickup],
      dropoffs: [pin.dropoff],
    })

    pins.push(pin)
    choices.push(allowing)
  }

  var firm = firm_pins(week, pins, choices)
  firm.extend(pins.filter(pin => week.has_begun(pin.span)).map(pin => pin.request))
  Pinned { week, first_pin: file.requests.size, pins, choices, promised_minutes, firm }
}

pub fn Pinned.is_pin(self, id: RequestId) -> Bool { Int(id) >= @first_pin }

pub fn Pinned.pin(self, id: RequestId) -> Booking? { @pins.get(Int(id) - @first_pin) }

// The pin that a booking keeps, which it may do by chance.
pub fn Pinned.as_pin(self, booking: Booking) -> Booking? {
  if @is_pin(booking.request) { return booking }
  @pins.first_where(pin => {
    pin == Booking { ..booking, request: pin.request }
      and @choices[pin.request].has(booking.request)
  })
}

// Whether this is a pin that has to be kept, because it has begun, or because no pin of its
// instructor's day breaks a rule.
pub fn Pinned.is_firm(self, id: RequestId) -> Bool { @firm.has(id) }

fn Pinned.has_begun(self, id: RequestId) -> Bool {
  @pin(id) is some(pin) and @week.has_begun(pin.span)
}

// The best chain for each instructor. `bookings` is in order of instructor, and then of time.
pub fn Pinned.best_chains(self, bookings: [Booking]) -> List<Booking> {
  bookings.group_by(each => each.instructor).values().flat_map(diary => @best_chain(diary))
}

// Leaves out lessons until the rest chain, and keeps those that are worth the most. `diary` is one
// instructor's, in order of time.
pub fn Pinned.best_chain(self, diary: [Booking]) -> List<Booking> {
  if every at in 1..diary.size { can_link(@week, diary[at - 1], diary[at]) } { return diary }

  // For each lesson, the worth of the best chain that ends with it, and the lesson before it there.
  var ending = List<(Worth, Int?)>()
  for at, lesson in diary {
    var before = Worth {}, previous: Int? = none
    for earlier in 0..at {
      if ending[earlier].0 > before and can_link(@week, diary[earlier], lesson) {
        (before, previous) = (ending[earlier].0, earlier)
      }
    }

    ending.push((before.plus(@worth(lesson.request)), previous))
  }

  var chain = List<Booking>(), next = ending.find_max_by(each => each.0)
  while next is some(at) {
    chain.push(diary[at])
    next = ending[at].1
  }

  chain.reversed()
}

// What some lessons are worth, with what matters most first.
pub data Worth { begun: Int = 0, firm: Int = 0, pins: Int = 0, minutes: Int = 0 }

pub Worth is Ordered

pub fn Worth.plus(self, other: Worth) -> Worth {
  Worth {
    begun: @begun + other.begun,
    firm: @firm + other.firm,
    pins: @pins + other.pins,
    minutes: @minutes + other.minutes,
  }
}

pub fn Pinned.worth(self, id: RequestId) -> Worth {
  Worth {
    begun: Int(@has_begun(id)),
    firm: Int(@is_firm(id)),
    pins: Int(@is_pin(id)),
    minutes: @week.requests[id].length,
  }
}

fn firm_pins(week: Week, pins: [Booking], choices: Choices) -> Set<RequestId> {
  var at_fault = Set<RequestId>()
  for _, taken in pins.group_by(pin => pin.learner) {
    at_fault.extend(learner_faults(week, taken, choices))
  }

  for who, taught in pins.group_by(pin => pin.instructor) {
    diary = taught.sorted_by(pin => pin.span.start)
    at_fault.extend(diary_faults(week, week.instructors[who], diary))
  }

  spoiled_days = Set.of(
    pins.filter(pin => at_fault.has(pin.request)).map(pin => (pin.instructor, pin.span.day()))
  )
  firm = pins.filter(pin => not spoiled_days.has((pin.instructor, pin.span.day())))
  Set.of(firm.map(pin => pin.request))
}

// Those of one learner's pins that exceed their cap, clash, or compete for too few requests.
fn learner_faults(week: Week, pins: [Booking], choices: Choices) -> List<RequestId> {
  if pins.sum(pin => pin.span.minutes()) > week.learners[pins[0].learner].cap {
    return pins.map(pin => pin.request)
  }

  clashing =
    pins.filter(pin => pins.any(other => other != pin and not can_take_both(week, pin, other)))
  clashing.map(pin => pin.request) + matching.rivals(pins.map(pin => pin.request), choices)
}

pub fn can_take_both(week: Week, a: Booking, b: Booking) -> Bool {
  week.can_follow(a, b) or week.can_follow(b, a)
}

// Those of one instructor's pins that overlap the next, don't chain with it, or leave no break.
fn diary_faults(week: Week, instructor: Instructor, diary: [Booking]) -> List<RequestId> {
  var faults = overworking(instructor, diary)
  for at in 1..diary.size {
    (a, b) = (diary[at - 1], diary[at])
    if a.span.end > b.span.start or not can_link(week, a, b) {
      faults.extend([a.request, b.request])
    }
  }

  faults
}

// Whether the chain lets an instructor go straight from one of these lessons to the other.
pub fn can_link(week: Week, first: Booking, second: Booking) -> Bool {
  first.dropoff == second.pickup
    or not week.is_one_chain(week.instructors[first.instructor], first.span, second.span)
}

// The lessons that begin or end too long a time without a break. `diary` is in order of time.
pub fn overworking(instructor: Instructor, diary: [Booking]) -> List<RequestId> {
  var found = List<RequestId>(), first = 0, end = 0
  for at, lesson in diary {
    end = max(end, lesson.span.end)
    if diary.get(at + 1) is some(next) and next.span.start - end < instructor.breaks.length {
      continue
    }

    for each in diary[first..=at] {
      longest = max(each.span.end - diary[first].span.start, end - each.span.start)
      if longest > instructor.breaks.after { found.push(each.request) }
    }

    first = at + 1
  }

  found
}

// How well a schedule meets a replan's aims, with what matters most first. `honored` is the part of
// each learner's promised time that they get.
pub data Score { firm: Int = 0, kept: Int = 0, honored: Int = 0, minutes: Int = 0 }

pub Score is Ordered

pub fn Pinned.honored(self, learner: LearnerId, booked_minutes: Int) -> Int {
  min(booked_minutes, @promised_minutes[learner])
}

pub fn Pinned.score(self, bookings: [Booking]) -> Score {
  by_learner = bookings.group_by(each => each.learner)
  Score {
    firm: bookings.count(each => @is_firm(each.request)),
    kept: bookings.count(each => @is_pin(each.request)),
    honored: by_learner
      .map((learner, taken) => @honored(learner, taken.sum(each => each.span.minutes())))
      .sum(),
    minutes: bookings.sum(each => each.span.minutes()),
  }
}
