// Finds a schedule that keeps as much as it can of what was promised.
import ./changes
import ./holding
import ./matching { Matching }
import ./pin_chains
import ./pin_score
import ./pin_search
import ./pinned { Pinned }
import ./promises { Promise }
import ./week { Booking, Week }

// `tries` is how many changes a fresh plan's search could try.
pub fn best_bookings(week: Week, promised: [Promise], tries: Int) -> List<Booking> {
  pinned = Pinned(week, promised)
  first = holding.first_schedule(pinned)
  var best = holding.topped_up(pinned, first)
  if tries > 0 {
    // The search takes each day by itself, so it can break a chain that runs from day to day.
    found = pin_chains.best_chains(pinned, pin_search.improved(pinned, first, tries))
    searched = holding.topped_up(pinned, found)
    if pin_score.score(pinned, searched) > pin_score.score(pinned, best) { best = searched }
  }

  with_requests(week, promised, pinned, best)
}

// Gives each booking one of the file's requests. Where it can, a kept lesson leaves alone the
// request of a lost promise, which would otherwise be reported as no longer asked for.
fn with_requests(
  week: Week,
  promised: [Promise],
  pinned: Pinned,
  bookings: [Booking],
) -> List<Booking> {
  changed = changes.between(promised, bookings.map(each => promises.lesson_of(pinned.week, each)))
  keeps = changed.requests_of_kept(pinned.week, bookings)
  kept = bookings.filter(each => keeps.has(each.request))
  added = bookings.filter(each => not keeps.has(each.request))

  kept_choices = kept.map(each => promises.lesson_of(pinned.week, each).requests_allowing(week))
  lost_choices = changed.was.map(promise => promise.lesson.requests_allowing(week))
  added_choices = added.map(each => promises.lesson_of(pinned.week, each).requests_allowing(week))

  var matching = Matching()
  matching.add_all(kept_choices) catch _ { panic("each kept lesson has a request") }
  matching.make_room_for(lost_choices)
  matching.add_all(added_choices) catch _ { panic("each new lesson has a request") }

  var assigned = kept + added
  for at, request in matching.requests() { assigned[at].request = request }
  assigned
}
