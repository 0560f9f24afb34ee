// The search's moves, for a week with pins.
import random
import ./draft { DayId, Draft, Order, cut_out }
import ./matching
import ./moves { Moves }
import ./pinned { Pinned }
import ./week { RequestId }

// Leaves out the moves that the firm pins rule out, which after a small edit is nearly all of them.
// `draft` has those pins in it.
pub fn around_firm_pins(pinned: Pinned, draft: Draft) -> Moves {
  var all = Moves(pinned.week, draft)
  open = Set.of(all.bookable.filter(id => is_open(pinned, draft, id)))
  all.retain((id, day) => open.has(id) and has_room(pinned, draft, id, day))
  all
}

// Whether the learner's firm pins leave them the time, and a request, for this one.
fn is_open(pinned: Pinned, draft: Draft, id: RequestId) -> Bool {
  if pinned.is_firm(id) { return false }
  week = pinned.week
  learner = week.requests[id].learner
  all = draft.booked_for(learner).filter(other => pinned.is_firm(other)) + [id]
  all.sum(each => Int(week.requests[each].length)) <= week.learners[learner].cap
    and rivals(pinned, all).is_empty()
}

fn has_room(pinned: Pinned, draft: Draft, id: RequestId, day: DayId) -> Bool {
  if not is_with_its_instructor(pinned, draft, id, day) { return false }
  request = pinned.week.requests[id]
  var hours = draft.days[day].hours_for(request)
  for lesson in draft.days[day].lessons {
    if pinned.is_firm(lesson.request) { cut_out(edit hours, lesson.span.start, lesson.span.end) }
  }

  hours.any(span => span.minutes() >= request.length)
}

fn is_with_its_instructor(pinned: Pinned, draft: Draft, id: RequestId, day: DayId) -> Bool {
  pin = pinned.pin(id) else return true
  pin.instructor == draft.days[day].instructor
}

// If these can't each use a request of the file's, returns those that compete.
fn rivals(pinned: Pinned, ids: [RequestId]) -> List<RequestId> {
  if ids.any(id => pinned.is_pin(id)) { matching.rivals(ids, pinned.choices) } else { [] }
}

// Makes a move of the usual kind safe for pins: it also drops any lesson whose request is now
// taken, or that a returning pin clashes with. Returns none if it gives a pin to another
// instructor.
pub fn adapted(
  pinned: Pinned,
  draft: Draft,
  take proposed: List<Order>,
  edit rng: random.Rng,
) -> List<Order>? {
  var orders = proposed, newcomer: RequestId? = none
  for order in orders {
    for id in order.requests {
      if not is_with_its_instructor(pinned, draft, id, order.day) { return none }
      if draft.day_of(id) is none { newcomer = id }
    }
  }

  added = newcomer else return orders
  learner = pinned.week.requests[added].learner
  if pinned.pin(added) is some(pin) {
    for id in moves.staying(draft, orders, learner) {
      other = pinned.pin(id) else continue
      if not pinned.week.can_take_both(pin, other) { orders = moves.without(draft, orders, id) }
    }
  }

  competing = rivals(pinned, moves.staying(draft, orders, learner) + [added])
  if competing.is_empty() { return orders }
  dropped = try rng.choice(competing.filter(id => id != added))
  moves.without(draft, orders, dropped)
}
