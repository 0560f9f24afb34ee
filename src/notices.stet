// The changes that learners have to be told of, in the order that the plan lists them.
import ./changes { Changes, Loss }
import ./names { name_key }
import ./promises { Lesson, Promise, Spelling }
import ./times { Time }
import ./week { Booking, Week }

// `loss` is why a promised lesson is gone, or none for a new lesson.
pub data Notice { lesson: Lesson, spelling: Spelling, loss: Loss? }

// `changed` is how `bookings` differs from `promised`.
pub fn listed(
  week: Week,
  promised: [Promise],
  bookings: [Booking],
  changed: Changes,
) -> List<Notice> {
  used = changed.requests_of_kept(week, bookings)
  lost = changed.was.map(promise => Notice {
    lesson: promise.lesson,
    spelling: promise.spelling,
    loss: changes.why_lost(week, used, promise.lesson),
  })

  added = changed.now.map(lesson => Notice {
    lesson,
    spelling: lesson.spelling_in(week) else panic("a new lesson is made from the week"),
    loss: none,
  })

  learners_in_plan = Set.of(promised.map(promise => name_key(promise.spelling.learner))).keys()
  (lost + added).sorted_by(notice => position_of(week, learners_in_plan, notice))
}

// Notices are sorted by these fields, in this order.
data Position { learner: Int, is_new: Bool, start: Time }

Position is Ordered

// Learners come in the file's order, and then those whom it no longer has, in PLAN's order.
fn position_of(week: Week, learners_in_plan: [Text], notice: Notice) -> Position {
  learner = if notice.lesson.learner is some(id) {
    Int(id)
  } else {
    key = name_key(notice.spelling.learner)
    week.learners.size + (learners_in_plan.find(key) else panic("the promise is in the plan"))
  }

  Position { learner, is_new: notice.loss is none, start: notice.lesson.span.start }
}
