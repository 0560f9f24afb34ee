// The lessons in PLAN that have begun. They can't be undone, so the file has to allow them all.
import ./changes { Loss }
import ./input { Mistake }
import ./matching { Matching, Shortage }
import ./promises { Promise }
import ./rules
import ./week { RequestId, Week }

// Fails with an `input.Mistake` for the first that can't stay along with those before it. They're
// taken by start time, and ties in PLAN's order.
pub fn refuse_unless_all_can_stay(week: Week, promised: [Promise]) {
  begun = promised
    .filter(promise => week.has_begun(promise.lesson.span))
    .sorted_by(promise => promise.lesson.span.start)
  choices = begun.map(promise => promise.lesson.requests_allowing(week))
  if obstacle(week, begun, choices) is none { return }

  // No lesson mends a rule that earlier ones have broken, so a binary search finds the first.
  at = List
    .filled_by(begun.size, last => last)
    .partition_point(last => obstacle(week, begun[..=last], choices[..=last]) is none)
  loss = obstacle(week, begun[..=at], choices[..=at]) else panic("the search stops at an obstacle")
  fail Mistake {
    line: begun[at].line,
    message: "this lesson has begun, but it can't stay ({loss.words})",
  }
}

// Why these can't all stay, if they can't. `choices` has the requests that allow each of them.
fn obstacle(week: Week, begun: [Promise], choices: [List<RequestId>]) -> Loss? {
  var matching = Matching()
  matching.add_all(choices) catch Shortage(_) { return :not_asked }
  if not begun.all(promise => promise.lesson.has_instructor(week)) { return :unavailable }
  requests = matching.requests()
  bookings = List.filled_by(begun.size, at => {
    begun[at].lesson.as_booking(requests[at]) else panic("the file has its people and places")
  })

  in_order = bookings.sorted_by(each => (each.instructor, each.span.start))
  if rules.check(week, in_order) { none } else { :no_fit }
}
