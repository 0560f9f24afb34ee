// Replans without a search, one lesson at a time. The bookings here are for a Pinned's week.
import ./diaries { Diaries }
import ./matching { Matching }
import ./pin_chains
import ./pin_faults { overworking }
import ./pinned { Pinned }
import ./times { Span }
import ./week { Booking, LearnerId, RequestId, total_minutes }

// Returns a schedule that keeps every rule, with the firm pins, whichever others fit in turn, and
// any lessons that bridge the broken links between them.
pub fn first_schedule(pinned: Pinned) -> List<Booking> {
  var held = Held(pinned)
  held.add_unchained_pins()
  for diary in copy held.diaries.by_instructor.items {
    for at in 1..diary.size {
      if not pinned.week.can_link(diary[at - 1], diary[at]) {
        held.bridge(diary[at - 1], diary[at])
      }
    }
  }

  pin_chains.best_chains(pinned, held.diaries.bookings())
}

// Adds whatever still fits: first pins, then lessons for displaced learners, and then any others.
pub fn topped_up(pinned: Pinned, bookings: [Booking]) -> List<Booking> {
  var held = Held.of(pinned, bookings)
  while held.add_pins() or held.add_requests(:displaced) or held.add_requests(:anyone) {}
  held.diaries.bookings()
}

// Bookings that keep every rule, except that their chains may be broken.
type Held {
  pinned: read Pinned,
  diaries: Diaries,
  matching: Matching,
  settled: Set<RequestId> = Set(),  // These are booked, or have no request left to use.
}

fn Held.new(pinned: Pinned) -> Held {
  Held { pinned, diaries: Diaries(pinned.week), matching: Matching() }
}

fn Held.of(pinned: Pinned, bookings: [Booking]) -> Held {
  var held = Held(pinned)
  for booking in bookings {
    if not held.add(booking) { panic("each lesson has a request") }
  }

  held
}

// Returns false if none of the file's requests is left for the booking.
fn Held.add(edit self, found: Booking) -> Bool {
  booking = @pinned.as_pin(found) else found
  @settled.add(booking.request)
  @matching.add(@pinned.choices[booking.request]) catch _ { return false }
  @diaries.add(booking)
  true
}

// Adds the pins that there's room for, with the firm ones first. It ignores the chain, since a
// later one may mend it.
fn Held.add_unchained_pins(edit self) {
  for pin in @pinned.pins.sorted_by(each => not @pinned.is_firm(each.request)) {
    if @has_room_for(pin) { _ = @add(pin) }
  }
}

fn Held.has_room_for(self, booking: Booking) -> Bool {
  week = @pinned.week
  taken = @diaries.by_learner[booking.learner]
  taught = @diaries.by_instructor[booking.instructor]
  minutes = total_minutes(taken) + booking.span.minutes()
  diary = (taught + [booking]).sorted_by(each => each.span.start)
  minutes <= week.learners[booking.learner].cap
    and taken.all(other => week.can_take_both(booking, other))
    and taught.all(other => other.span.overlap(booking.span) is none)
    and overworking(week.instructors[booking.instructor], diary).is_empty()
}

fn Held.is_displaced(self, learner: LearnerId) -> Bool {
  total_minutes(@diaries.by_learner[learner]) < @pinned.promised_minutes[learner]
}

fn Held.waiting(self) -> List<RequestId> {
  List.filled_by(@pinned.first_pin, at => RequestId(at)).filter(id => not @settled.has(id))
}

// Books a lesson between these two, if there's one that chains with both.
fn Held.bridge(edit self, first: Booking, second: Booking) {
  in_turn = @waiting().sorted_by(id => {
    request = @pinned.week.requests[id]
    (not @is_displaced(request.learner), -request.length)
  })

  for id in in_turn {
    if @find_between(id, first, second) is some(booking) and @add(booking) { return }
  }
}

fn Held.find_between(self, id: RequestId, first: Booking, second: Booking) -> Booking? {
  week = @pinned.week
  request = week.requests[id]
  for shift in week.instructors[first.instructor].shifts {
    if shift.car != request.car { continue }
    for time in request.times {
      shared = shift.span.overlap(time) else continue
      (start, end) = (max(shared.start, first.span.end), min(shared.end, second.span.start))
      if end - start < request.length { continue }
      return @diaries.find_in_hours(week, id, first.instructor, Span { start, end }) catch _ {
        continue
      }
    }
  }

  none
}

// Returns whether it added any.
fn Held.add_pins(edit self) -> Bool {
  var has_added = false
  for pin in @pinned.pins {
    if @settled.has(pin.request) { continue }
    _ = @diaries.find_in_hours(@pinned.week, pin.request, pin.instructor, pin.span) catch _ {
      continue
    }

    if @add(pin) { has_added = true }
  }

  has_added
}

type Learners = displaced | anyone

// Returns whether it added any.
fn Held.add_requests(edit self, whose: Learners) -> Bool {
  var has_added = false
  for id in @waiting() {
    if whose == :displaced and not @is_displaced(@pinned.week.requests[id].learner) { continue }
    booking = @diaries.find_room(@pinned.week, id) catch _ { continue }
    if @add(booking) { has_added = true }
  }

  has_added
}
