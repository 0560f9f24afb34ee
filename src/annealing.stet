// What the two searches share: search.stet plans a fresh week, and pin_search.stet improves a
// replan. Both use simulated annealing, which takes some moves for the worse, but fewer as it goes.
import ./draft { Draft, Order }
import ./week { RequestId, Week }

// These are in units of the mean lesson's length, and were tuned on weeks from test/planted.awk.
// The temperature is roughly the loss that a move may bring and still be taken. The penalty is the
// cost of a broken link. As the search goes on, it takes fewer losses and mends more links.
const first_temperature = 0.2
const last_temperature = 0.08
const first_penalty = 0.5
const last_penalty = 1.5

// A search's tries are in proportion to this. A larger week needs more of them, and a small one
// gets extra, as if it had 50 more requests, since those take no time that anyone notices.
pub fn workload(request_count: Size) -> Int { request_count + 50 }

// A run is taken to have settled after this many tries for each pair of requests.
const settling_tries = 100

// How many runs to share the tries among. A small week settles quickly, and then gains more from
// fresh starts than from one long run.
pub fn run_count(tries: Int, request_count: Int) -> Int {
  require request_count > 0

  max(1, tries / request_count / request_count / settling_tries)
}

// Returns the temperature and the penalty, as `progress` goes from 0 to 1.
pub fn cooling(unit: F64, progress: F64) -> (F64, F64) {
  temperature = unit * between(first_temperature, last_temperature, progress)
  (temperature, unit * between(first_penalty, last_penalty, progress))
}

// Goes from `first` to `last` by equal ratios, as `progress` goes from 0 to 1.
fn between(first: F64, last: F64, progress: F64) -> F64 { first * (last / first).pow(progress) }

pub fn mean_length(week: Week, requests: [RequestId]) -> F64 {
  F64(requests.sum(id => Int(week.requests[id].length))) / F64(requests.size)
}

// A day with dozens of short lessons is much slower to time, so a move on one counts as several
// tries. That keeps such a week from taking far longer than others of its size.
pub fn tries_used(orders: [Order]) -> Int {
  1 + orders.sum(order => order.requests.size * order.requests.size / 150)
}

// What a move would add to the draft. Either number can be negative.
pub data Effect { minutes: Int, broken_links: Int }

pub fn effect(week: Week, draft: Draft, orders: [Order]) -> Effect {
  var minutes = 0, broken_links = 0
  for order in orders {
    for at, id in order.requests {
      minutes += week.requests[id].length
      if at > 0 and not share_a_place(week, order.requests[at - 1], id) { broken_links += 1 }
    }

    lessons = draft.days[order.day].lessons
    for at, lesson in lessons {
      minutes -= lesson.span.minutes()
      if at > 0 and lessons[at - 1].dropoff != lesson.pickup { broken_links -= 1 }
    }
  }

  Effect { minutes, broken_links }
}

// Whether the first could end where the second could start.
fn share_a_place(week: Week, first: RequestId, second: RequestId) -> Bool {
  week.requests[first].dropoffs.any(place => week.requests[second].pickups.has(place))
}

pub fn Effect.link_cost(self, penalty: F64) -> F64 { penalty * F64(@broken_links) }

// What the move is worth to a search for lesson time.
pub fn Effect.gain(self, penalty: F64) -> F64 { F64(@minutes) - @link_cost(penalty) }
