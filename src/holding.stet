// Replans without a search, one lesson at a time. The bookings here are for a Pinned's week.
import ./diaries { Diaries }
import ./matching { Matching }
import ./pinned { Pinned, can_take_both, overworking }
import ./week { Booking }

// Returns a schedule that keeps every rule, with the firm pins and whichever others fit in turn.
pub fn first_schedule(pinned: Pinned) -> List<Booking> {
  var held = Held(pinned)
  for pin in pinned.pins.sorted_by(each => not pinned.is_firm(each.request)) {
    if held.has_room_for(pin) { _ = held.add(pin) }
  }

  held.diaries.by_instructor.items.flat_map(diary => pinned.best_chain(diary))
}

// Bookings that keep every rule, except that their chains may be broken.
type Held { pinned: read Pinned, diaries: Diaries, matching: Matching }

fn Held.new(pinned: Pinned) -> Held {
  Held { pinned, diaries: Diaries(pinned.week), matching: Matching() }
}

// Returns false, and changes nothing, if none of the file's requests is left for the booking.
fn Held.add(edit self, booking: Booking) -> Bool {
  @matching.add(@pinned.choices, Int(booking.request)) catch _ { return false }
  @diaries.add(booking)
  true
}

// Ignores the chain, since a later pin may mend it.
fn Held.has_room_for(self, pin: Booking) -> Bool {
  week = @pinned.week
  taken = @diaries.by_learner[pin.learner]
  taught = @diaries.by_instructor[pin.instructor]
  minutes = taken.sum(each => each.span.minutes()) + pin.span.minutes()
  diary = (taught + [pin]).sorted_by(each => each.span.start)
  minutes <= week.learners[pin.learner].cap
    and taken.all(other => can_take_both(week, pin, other))
    and taught.all(other => other.span.overlap(pin.span) is none)
    and overworking(week.instructors[pin.instructor], diary).is_empty()
}
