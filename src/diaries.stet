// Finds room for one more lesson without moving any other, or says exactly why there's none.
part proofs/diaries

import ./reasons { Reason }
import ./rules
import ./times { Span }
import ./week {
  Booking, BreakRule, InstructorId, LearnerId, PlaceId, Request, RequestId, Shift, Week,
}

fn further(a: Reason, b: Reason) -> Reason {
  if Int(a) < Int(b) { b } else { a }
}

pub type Diaries {
  pub readonly by_instructor: SideTable<InstructorId, List<Booking>>,
  pub readonly by_learner: SideTable<LearnerId, List<Booking>>,
}
  claim every who, diary in @by_instructor.items { is_diary(diary, who) }

  // Each learner's list agrees with the instructors' lists.
  claim every learner, taken in @by_learner.items {
    every booking in taken {
      Int(booking.learner) == learner
        and Int(booking.instructor) < @by_instructor.items.size
        and @by_instructor.items[Int(booking.instructor)].has(booking)
    }
  }
  claim every learner, taken in @by_learner.items {
    taken.sum(booking => booking.span.end - booking.span.start)
      == @by_instructor.items.sum(diary => rules.minutes_for(diary, learner))
  }

// All the bookings, as proofs see them.
pub spec fn Diaries.listed(self) -> [Booking] {
  opaque
  @by_instructor.items.flat_map(diary => diary)
}

pub fn Diaries.new(week: Week) -> Diaries {
  Diaries {
    by_instructor: SideTable<InstructorId, List<Booking>>.filled(week.instructors, []),
    by_learner: SideTable<LearnerId, List<Booking>>.filled(week.learners, []),
  }
}

pub fn Diaries.add(edit self, booking: Booking) {
  edit diary = @by_instructor[booking.instructor]
  diary.insert(diary.partition_point(other => other.span.start < booking.span.start), booking)
  @by_learner[booking.learner].push(booking)
}

pub fn Diaries.bookings(self) -> List<Booking> {
  claim result == @listed() and rules.are_in_order(result)

  proof diaries_join_in_order(@by_instructor.items)
  @by_instructor.items.flat_map(diary => diary)
}

// Returns the first booking that keeps every rule and isn't in the past, or fails with a Reason.
pub fn Diaries.find_room(self, week: Week, id: RequestId) -> Booking {
  claim if fails reason { reasons.is_true(week, @listed(), id, reason) }

  request = week.requests[id]
  if request.times.all(time => time.minutes() < request.length) { fail Reason.times_too_short }
  if request.times.all(time => time.end - max(time.start, week.from) < request.length) {
    fail Reason.times_passed
  }

  var reason = Reason.no_car
  spec all = @listed()
  for who: InstructorId, instructor in week.instructors {
    for shifts_done, shift in instructor.shifts {
      invariant is_on_right_side_of_cap(week, all, request, reason)
      invariant explains_earlier(week, all, id, Int(who), shifts_done, reason)

      if shift.car != request.car { continue }
      reason = further(reason, :no_shared_hours)
      spec before = reason
      for times_done, time in request.times {
        invariant is_on_right_side_of_cap(week, all, request, reason) and Int(before) <= Int(reason)
        invariant every each in request.times[..times_done] {
          explains_shared(week, all, id, Int(who), shift.span, each, reason)
        }

        shared = shift.span.overlap(time) else continue
        hours = shared.part_from(week.from) else continue
        if hours.minutes() < request.length { continue }
        return @find_in_hours(week, id, who, hours) catch obstacle {
          reason = further(reason, obstacle)
          continue
        }
      }
    }
  }

  fail reason
}

// Looks in `hours`, which suit both the learner and the instructor.
pub fn Diaries.find_in_hours(
  self,
  week: Week,
  id: RequestId,
  who: InstructorId,
  hours: Span,
) -> Booking {
  claim if fails reason {
    is_on_right_side_of_cap(week, @listed(), week.requests[id], reason)
      and explains(week, @listed(), id, Int(who), hours.start, hours.end, reason)
  }

  request = week.requests[id]
  proof lists_agree(self, who, request.learner)
  if request.length > week.instructors[who].breaks.after { fail Reason.too_long }
  booked = @by_learner[request.learner].sum(booking => booking.span.minutes())
  if booked + request.length > week.learners[request.learner].cap { fail Reason.over_cap }

  diary = @by_instructor[who]
  var reason = Reason.instructors_busy
  for at in 0..=diary.size {
    invariant Int(reason) >= Int(Reason.instructors_busy)

    // A lesson that starts before the previous booking does was tried in an earlier gap.
    invariant every added: Booking {
      if is_inside(week, id, added, Int(who), hours.start, hours.end)
          and (at > diary.size or (at > 0 and added.span.start < diary[at - 1].span.start)) {
        reasons.is_stopped(week, @listed(), added, reason)
      }
    }

    gap = Gap { instructor: who, earlier: diary[..at], later: diary[at..] }
    free = gap.within(hours) else continue
    if free.minutes() < request.length { continue }
    return @find_in_gap(week, id, gap, free) catch obstacle {
      reason = further(reason, obstacle)
      continue
    }
  }

  fail reason
}

// A point in an instructor's diary, with the lessons on each side of it.
type Gap { instructor: InstructorId, earlier: [Booking], later: [Booking] }

fn Gap.within(self, hours: Span) -> Span? {
  start = max(hours.start, @earlier.last()?.span.end else hours.start)
  end = min(hours.end, @later.first()?.span.start else hours.end)
  if start < end { Span { start, end } } else { none }
}

// Whether the chain lets a lesson in this gap start at this place.
fn Gap.can_start(self, week: Week, lesson: Span, place: PlaceId) -> Bool {
  last = @earlier.last() else return true
  last.dropoff == place or not week.is_one_chain(week.instructors[@instructor], last.span, lesson)
}

// Whether the chain lets a lesson in this gap end at this place.
fn Gap.can_end(self, week: Week, lesson: Span, place: PlaceId) -> Bool {
  next = @later.first() else return true
  next.pickup == place or not week.is_one_chain(week.instructors[@instructor], lesson, next.span)
}

// How long the instructor would work without a break, with a lesson in this gap.
fn Gap.work_around(self, lesson: Span, rule: BreakRule) -> Int {
  claim @has_stretch(lesson, result, rule.length)

  var start = lesson.start, end = lesson.end
  for booking in reverse @earlier {
    // Both loops grow a stretch of work that has no break in it.
    invariant @is_stretch(lesson, start, end, rule.length)

    if start - booking.span.end >= rule.length { break }
    start = booking.span.start
  }

  for booking in @later {
    invariant @is_stretch(lesson, start, end, rule.length)

    if booking.span.start - end >= rule.length { break }
    end = booking.span.end
  }

  end - start
}

// Looks in `free`, which is a part of the gap that's long enough.
fn Diaries.find_in_gap(self, week: Week, id: RequestId, gap: Gap, free: Span) -> Booking {
  proved require gap.is_in(@listed()) and gap.holds(free)
  proved require free.minutes() >= week.requests[id].length
  claim if fails reason {
    Int(reason) >= Int(Reason.no_chain)
      and explains(week, @listed(), id, Int(gap.instructor), free.start, free.end, reason)
  }

  // A lesson has the most choice of places when it's furthest from its neighbor, so most gaps can
  // be ruled out without trying each minute.
  request = week.requests[id]
  earliest = Span { start: free.start, end: free.start + request.length }
  latest = Span { start: free.end - request.length, end: free.end }
  if not request.pickups.any(place => gap.can_start(week, latest, place))
      or not request.dropoffs.any(place => gap.can_end(week, earliest, place)) {
    prove every added: Booking {
      if is_inside(week, id, added, Int(gap.instructor), free.start, free.end) {
        reasons.breaks_chain(week, @listed(), added)
      }
    } by {
      neighbors_are_next(week, gap, @listed(), added)
    }

    fail Reason.no_chain
  }

  var reason = Reason.no_chain
  for start in earliest.start..=latest.start {
    return @find_at(week, id, gap, Span { start, end: start + request.length }) catch obstacle {
      reason = further(reason, obstacle)
      continue
    }
  }

  fail reason
}

// Looks for places that suit a lesson at exactly this time in the gap.
fn Diaries.find_at(self, week: Week, id: RequestId, gap: Gap, span: Span) -> Booking {
  proved require gap.is_in(@listed()) and gap.holds(span)
  proved require span.minutes() == week.requests[id].length
  claim if fails reason {
    Int(reason) >= Int(Reason.no_chain)
      and explains(week, @listed(), id, Int(gap.instructor), span.start, span.end, reason)
  }

  request = week.requests[id]
  proof lists_agree(self, gap.instructor, request.learner)
  prove every added: Booking {
    if is_inside(week, id, added, Int(gap.instructor), span.start, span.end) {
      (gap.can_start(week, span, added.pickup) and gap.can_end(week, span, added.dropoff))
        or reasons.breaks_chain(week, @listed(), added)
    }
  } by {
    neighbors_are_next(week, gap, @listed(), added)
  }

  if not request.pickups.any(place => gap.can_start(week, span, place))
      or not request.dropoffs.any(place => gap.can_end(week, span, place)) {
    fail Reason.no_chain
  }

  others = @by_learner[request.learner]
  pickup = request.pickups.first_where(place => {
    gap.can_start(week, span, place) and can_arrive(week, others, span, place)
  }) else fail Reason.learner_busy

  dropoff = request.dropoffs.first_where(place => {
    gap.can_end(week, span, place) and can_go_on(week, others, span, place)
  }) else fail Reason.learner_busy

  rule = week.instructors[gap.instructor].breaks
  if gap.work_around(span, rule) > rule.after {
    prove every added: Booking {
      if added.instructor == gap.instructor and added.span == span {
        not rules.leave_breaks(week, @listed() + [added])
      }
    } by {
      a_long_stretch_breaks_the_rule(week, gap, @listed(), added, gap.work_around(span, rule))
    }

    fail Reason.needs_break
  }

  Booking {
    request: id,
    learner: request.learner,
    instructor: gap.instructor,
    span,
    pickup,
    dropoff,
  }
}

// Whether a learner can get to the pickup from each of their earlier lessons.
fn can_arrive(week: Week, others: [Booking], lesson: Span, pickup: PlaceId) -> Bool {
  others.all(other => {
    other.span.start >= lesson.start
      or other.span.end + week.travel_between(other.dropoff, pickup) <= lesson.start
  })
}

// Whether a learner can get from the drop-off to each of their later lessons.
fn can_go_on(week: Week, others: [Booking], lesson: Span, dropoff: PlaceId) -> Bool {
  others.all(other => {
    other.span.start < lesson.start
      or lesson.end + week.travel_between(dropoff, other.pickup) <= other.span.start
  })
}
