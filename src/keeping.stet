// Finds a schedule that keeps as much as it can of what was promised.
import ./changes
import ./holding
import ./matching { Matching }
import ./pin_search
import ./pinned { Pinned }
import ./promises { Promise }
import ./week { Booking, Week }

// `tries` is how many changes a fresh plan's search could try.
pub fn best_bookings(week: Week, promised: [Promise], tries: Int) -> List<Booking> {
  pinned = Pinned(week, promised)
  first = holding.first_schedule(pinned)
  var best = holding.topped_up(pinned, first)
  if tries > 0 {
    // The search takes each day by itself, so it can break a chain that runs from day to day.
    found = pinned.best_chains(pin_search.improved(pinned, first, tries))
    searched = holding.topped_up(pinned, found)
    if pinned.score(searched) > pinned.score(best) { best = searched }
  }

  with_requests(week, promised, pinned, best)
}

// Gives each booking one of the file's requests. Where it can, a kept lesson leaves alone the
// request of a lost promise, which would otherwise be reported as no longer asked for.
fn with_requests(
  week: Week,
  promised: [Promise],
  pinned: Pinned,
  bookings: [Booking],
) -> List<Booking> {
  changed = changes.between(promised, bookings.map(each => promises.lesson_of(pinned.week, each)))
  keeps = changed.requests_of_kept(pinned.week, bookings)
  var assigned = bookings.sorted_by(each => not keeps.has(each.request))
  lessons = assigned.map(each => promises.lesson_of(pinned.week, each))
    + changed.was.map(promise => promise.lesson)
  choices = lessons.map(lesson => lesson.requests_allowing(week))

  var matching = Matching()
  for at in 0..keeps.size {
    matching.add(choices, at) catch _ { panic("each lesson has a request") }
  }

  for at in assigned.size..lessons.size {
    matching.add(choices, at) catch _ {}
  }

  matching.remove_from(assigned.size)
  for at in keeps.size..assigned.size {
    matching.add(choices, at) catch _ { panic("each lesson has a request") }
  }

  for request, at in matching.holders { assigned[at].request = request }
  assigned
}
