// Looks for the schedule with the most lesson time, by simulated annealing.
import random
import ./draft { DayId, Draft, Order }
import ./moves { Moves }
import ./week { Booking, LearnerId, RequestId, Week }

// These are in units of the mean lesson's length, and were tuned on weeks from test/planted.awk.
// The temperature is roughly the loss that a move may bring and still be taken. The penalty is the
// cost of a broken link. As the search goes on, it takes fewer losses and mends more links.
const first_temperature = 0.2
const last_temperature = 0.08
const first_penalty = 0.5
const last_penalty = 1.5

// Tries at most `tries` moves, and returns the best schedule that it saw. The same week and the
// same number of tries always give the same schedule.
pub fn best_bookings(week: Week, tries: Int) -> List<Booking> {
  empty = Draft(week)
  moves = Moves(week, empty)
  if moves.bookable.is_empty() { return [] }

  // A small week settles quickly, and then gains more from fresh starts than from one long run.
  runs = max(1, tries / moves.bookable.size / moves.bookable.size / 100)
  ceiling = most_possible(week, moves.bookable)
  var rng = random.new(1), best = Best(empty)
  for _ in 0..runs {
    found = anneal(week, empty, moves, tries / runs, ceiling, edit rng)
    if found.minutes > best.minutes { best = found }
    if best.minutes == ceiling { break }
  }

  best.chains.items.flat_map(chain => chain)
}

// Makes one run, which ends early if it books `ceiling` minutes.
fn anneal(
  week: Week,
  empty: Draft,
  moves: Moves,
  tries: Int,
  ceiling: Int,
  edit rng: random.Rng,
) -> Best {
  var draft = copy empty, best = Best(empty)
  unit = mean_length(week, moves.bookable)
  var done = 0
  while done < tries {
    (temperature, penalty) = cooling(unit, F64(done) / F64(tries))
    orders = moves.propose(week, draft, edit rng)
    done += tries_used(orders)
    if gain(week, draft, orders, penalty) < temperature * rng.float().ln() { continue }
    if not draft.reorder(week, orders, edit rng) { continue }
    best.notice(draft, orders)
    if best.minutes == ceiling { break }
  }

  best
}

// Returns the temperature and the penalty, as `progress` goes from 0 to 1.
pub fn cooling(unit: F64, progress: F64) -> (F64, F64) {
  temperature = unit * between(first_temperature, last_temperature, progress)
  (temperature, unit * between(first_penalty, last_penalty, progress))
}

// A day with dozens of short lessons is much slower to time, so a move on one counts as several
// tries. That keeps such a week from taking far longer than others of its size.
pub fn tries_used(orders: [Order]) -> Int {
  1 + orders.sum(order => order.requests.size * order.requests.size / 150)
}

// Goes from `first` to `last` by equal ratios, as `progress` goes from 0 to 1.
fn between(first: F64, last: F64, progress: F64) -> F64 { first * (last / first).pow(progress) }

pub fn mean_length(week: Week, requests: [RequestId]) -> F64 {
  F64(requests.sum(id => Int(week.requests[id].length))) / F64(requests.size)
}

// No schedule has more minutes than this, so the search can stop if it gets there.
fn most_possible(week: Week, bookable: [RequestId]) -> Int {
  var wanted = Map<LearnerId, Int>()
  for id in bookable {
    wanted.get_or_insert(week.requests[id].learner, 0) += week.requests[id].length
  }

  wanted.map((learner, minutes) => min(minutes, week.learners[learner].cap)).sum()
}

// The minutes that these orders add, less the penalty for each link that they break.
pub fn gain(week: Week, draft: Draft, orders: [Order], penalty: F64) -> F64 {
  var minutes = 0, broken_links = 0
  for order in orders {
    for at, id in order.requests {
      minutes += week.requests[id].length
      if at > 0 and not can_link(week, order.requests[at - 1], id) { broken_links += 1 }
    }

    lessons = draft.days[order.day].lessons
    for at, lesson in lessons {
      minutes -= lesson.span.minutes()
      if at > 0 and lessons[at - 1].dropoff != lesson.pickup { broken_links -= 1 }
    }
  }

  F64(minutes) - penalty * F64(broken_links)
}

fn can_link(week: Week, first: RequestId, second: RequestId) -> Bool {
  week.requests[first].dropoffs.any(place => week.requests[second].pickups.has(place))
}

// The best schedule so far. A draft stands for the schedule that has each day's longest chain.
type Best {
  chains: SideTable<DayId, List<Booking>>,
  minutes: Int = 0,
  draft_minutes: Int = 0,
  draft_minutes_by_day: SideTable<DayId, Int>,
  differing: Set<DayId> = Set(),  // The days that have changed since `chains` was saved.
}

fn Best.new(empty: Draft) -> Best {
  Best {
    chains: SideTable<DayId, List<Booking>>.filled(empty.days, []),
    draft_minutes_by_day: SideTable<DayId, Int>.filled(empty.days, 0),
  }
}

// Call this after each change to the draft, with the orders that changed it.
fn Best.notice(edit self, draft: Draft, orders: [Order]) {
  for order in orders {
    minutes = draft.days[order.day].longest_chain().sum(lesson => lesson.span.minutes())
    @draft_minutes += minutes - @draft_minutes_by_day[order.day]
    @draft_minutes_by_day[order.day] = minutes
    @differing.add(order.day)
  }

  if @draft_minutes <= @minutes { return }
  @minutes = @draft_minutes
  for day in @differing { @chains[day] = draft.days[day].longest_chain() }
  @differing.clear()
}
