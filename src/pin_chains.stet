// Mends broken chains in a week with pins, by leaving out the lessons that are worth the least.
import ./pin_score { Worth }
import ./pinned { Pinned }
import ./week { Booking }

// The best chain for each instructor. `bookings` is in order of instructor, and then of time.
pub fn best_chains(pinned: Pinned, bookings: [Booking]) -> List<Booking> {
  bookings.group_by(each => each.instructor).values().flat_map(diary => best_chain(pinned, diary))
}

// Leaves out lessons until the rest chain, and keeps those that are worth the most. `diary` is one
// instructor's, in order of time.
pub fn best_chain(pinned: Pinned, diary: [Booking]) -> List<Booking> {
  if every at in 1..diary.size { pinned.week.can_link(diary[at - 1], diary[at]) } { return diary }

  // For each lesson, the worth of the best chain that ends with it, and the lesson before it there.
  var ending = List<(Worth, Int?)>()
  for at, lesson in diary {
    var before = Worth {}, previous: Int? = none
    for earlier in 0..at {
      if ending[earlier].0 > before and pinned.week.can_link(diary[earlier], lesson) {
        (before, previous) = (ending[earlier].0, earlier)
      }
    }

    ending.push((before.plus(pin_score.worth(pinned, lesson.request)), previous))
  }

  var chain = List<Booking>(), next = ending.find_max_by(each => each.0)
  while next is some(at) {
    chain.push(diary[at])
    next = ending[at].1
  }

  chain.reversed()
}
