// Terms and lemmas for the claims in diaries.stet.
part of diaries

// One instructor's lessons, in order of time.
spec fn is_diary(diary: [Booking], who: Int) -> Bool {
  every j, booking in diary {
    Int(booking.instructor) == who and every i in 0..j { diary[i].span.start <= booking.span.start }
  }
}

proof fn diaries_join_in_order(diaries: [List<Booking>]) {
  require every who, diary in diaries { is_diary(diary, who) }

  spec all = diaries.flat_map(diary => diary)
  claim rules.are_in_order(all)
  claim every booking in all { Int(booking.instructor) < diaries.size }

  if diaries.size > 0 { diaries_join_in_order(diaries[..diaries.size - 1]) }
}

// Whether `diary` has all of this instructor's lessons, and no others.
spec fn is_diary_in(diary: [Booking], who: InstructorId, bookings: [Booking]) -> Bool {
  is_diary(diary, Int(who))
    and (every booking in diary { bookings.has(booking) })
    and every booking in bookings {
      if booking.instructor == who { diary.has(booking) }
    }
}

proof fn minutes_add_up(diaries: [List<Booking>], learner: Int) {
  claim rules.minutes_for(diaries.flat_map(diary => diary), learner)
    == diaries.sum(diary => rules.minutes_for(diary, learner))

  if diaries.size > 0 { minutes_add_up(diaries[..diaries.size - 1], learner) }
}

proof fn lists_agree(diaries: Diaries, who: InstructorId, learner: LearnerId) {
  spec all = diaries.listed()
  claim if diaries.by_instructor.items.get(Int(who)) is some(diary) { is_diary_in(diary, who, all) }
  claim if diaries.by_learner.items.get(Int(learner)) is some(taken) {
    taken.sum(booking => booking.span.end - booking.span.start)
        == rules.minutes_for(all, Int(learner))
      and every booking in taken { booking.learner == learner and all.has(booking) }
  }

  minutes_add_up(diaries.by_instructor.items, Int(learner))
}

// Whether `added` is a way to book the request with `who` in `from..until`.
spec fn is_inside(
  week: Week,
  id: RequestId,
  added: Booking,
  who: Int,
  from: Int,
  until: Int,
) -> Bool {
  reasons.is_for(week, id, added)
    and Int(added.instructor) == who
    and from <= added.span.start
    and added.span.end <= until
}

// Whether the reason stops every way to book the request with `who` in `from..until`.
spec fn explains(
  week: Week,
  bookings: [Booking],
  id: RequestId,
  who: Int,
  from: Int,
  until: Int,
  reason: Reason,
) -> Bool {
  reason == :over_cap or every added: Booking {
    if is_inside(week, id, added, who, from, until) {
      reasons.is_stopped(week, bookings, added, reason)
    }
  }
}

spec fn explains_shared(
  week: Week,
  bookings: [Booking],
  id: RequestId,
  who: Int,
  a: Span,
  b: Span,
  reason: Reason,
) -> Bool {
  explains(week, bookings, id, who, max(a.start, b.start), min(a.end, b.end), reason)
}

// Covers the instructors before `who`, and the first `shifts_done` of that one's shifts.
spec fn explains_earlier(
  week: Week,
  bookings: [Booking],
  id: RequestId,
  who: Int,
  shifts_done: Int,
  reason: Reason,
) -> Bool {
  every other, instructor in week.instructors {
    every at, shift in instructor.shifts {
      if other < who or (other == who and at < shifts_done) {
        explains_shift(week, bookings, id, other, shift, reason)
      }
    }
  }
}

spec fn explains_shift(
  week: Week,
  bookings: [Booking],
  id: RequestId,
  who: Int,
  shift: Shift,
  reason: Reason,
) -> Bool {
  request = week.requests.get(Int(id)) else return false
  shift.car != request.car
    or (Int(reason) >= Int(Reason.no_shared_hours)
      and explains(week, bookings, id, who, shift.span.start, shift.span.end, reason))
}

// The cap is the same for every instructor and time, so `over_cap` never gives way to a later
// reason.
spec fn is_on_right_side_of_cap(
  week: Week,
  bookings: [Booking],
  request: Request,
  reason: Reason,
) -> Bool {
  Int(reason) >= Int(Reason.no_car)
    and (Int(reason) < Int(Reason.over_cap)
      or (reason == :over_cap) == reasons.is_over_cap(week, bookings, request))
}

spec fn Gap.is_in(self, bookings: [Booking]) -> Bool {
  is_diary_in(@earlier + @later, @instructor, bookings)
}

spec fn Gap.holds(self, span: Span) -> Bool {
  (every last in @earlier.last_items(1) { last.span.end <= span.start })
    and every next in @later.first_items(1) { span.end <= next.span.start }
}

proof fn neighbors_are_next(week: Week, gap: Gap, bookings: [Booking], added: Booking) {
  require gap.is_in(bookings), added.instructor == gap.instructor
  require if gap.earlier.last() is some(last) { last.span.end <= added.span.start }
  require if gap.later.first() is some(next) { added.span.end <= next.span.start }
  claim if gap.earlier.last() is some(last) and not rules.has_night_between(week, last, added) {
    bookings.has(last) and rules.is_next_in_chain(week, bookings, last, added)
  }

  claim if gap.later.first() is some(next) and not rules.has_night_between(week, added, next) {
    bookings.has(next) and rules.is_next_in_chain(week, bookings, added, next)
  }
}

// With `lesson` in this gap, whether `start..end` goes from a pickup to a drop-off with no break.
spec fn Gap.is_stretch(self, lesson: Span, start: Int, end: Int, break_length: Int) -> Bool {
  (start == lesson.start or any first in @earlier { first.span.start == start })
    and (end == lesson.end or any last in @later { last.span.end == end })
    and every from: Int {
      if start <= from and from + break_length <= end {
        @is_busy(lesson, from, from + break_length)
      }
    }
}

spec fn Gap.is_busy(self, lesson: Span, from: Int, until: Int) -> Bool {
  (lesson.start < until and from < lesson.end)
    or (any other in @earlier { other.span.start < until and from < other.span.end })
    or any other in @later { other.span.start < until and from < other.span.end }
}

spec fn Gap.has_stretch(self, lesson: Span, minutes: Int, break_length: Int) -> Bool {
  any start: Int { @is_stretch(lesson, start, start + minutes, break_length) }
}

proof fn a_long_stretch_breaks_the_rule(
  week: Week,
  gap: Gap,
  bookings: [Booking],
  added: Booking,
  minutes: Int,
) {
  require gap.is_in(bookings), added.instructor == gap.instructor
  require Int(gap.instructor) < week.instructors.size

  spec rule = week.instructors[gap.instructor].breaks

  require gap.has_stretch(added.span, minutes, rule.length), minutes > rule.after

  claim not rules.leave_breaks(week, bookings + [added])
}
