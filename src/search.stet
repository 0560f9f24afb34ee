// Looks for the schedule with the most lesson time, by simulated annealing.
import random
import ./annealing
import ./best_chains { BestChains }
import ./draft { DayId, Draft, Order }
import ./moves { Moves }
import ./week { Booking, LearnerId, RequestId, Week, total_minutes }

// Tries at most `tries` moves, and returns the best schedule that it saw. The same week and the
// same number of tries always give the same schedule.
pub fn best_bookings(week: Week, tries: Int) -> List<Booking> {
  empty = Draft(week)
  moves = Moves(week, empty)
  if moves.bookable.is_empty() { return [] }

  runs = annealing.run_count(tries, moves.bookable.size)
  ceiling = most_possible(week, moves.bookable)
  var rng = random.new(1), best = Best(empty)
  for _ in 0..runs {
    found = anneal(week, empty, moves, tries / runs, ceiling, edit rng)
    if found.minutes > best.minutes { best = found }
    if best.minutes == ceiling { break }
  }

  best.chains.bookings()
}

// Makes one run, which ends early if it books `ceiling` minutes.
fn anneal(
  week: Week,
  empty: Draft,
  moves: Moves,
  tries: Int,
  ceiling: Int,
  edit rng: random.Rng,
) -> Best {
  var draft = copy empty, best = Best(empty)
  unit = annealing.mean_length(week, moves.bookable)
  var done = 0
  while done < tries {
    (temperature, penalty) = annealing.cooling(unit, F64(done) / F64(tries))
    orders = moves.propose(week, draft, edit rng)
    done += annealing.tries_used(orders)
    gain = annealing.effect(week, draft, orders).gain(penalty)
    if gain < temperature * rng.float().ln() { continue }
    if not draft.reorder(week, orders, edit rng) { continue }
    best.notice(draft, orders)
    if best.minutes == ceiling { break }
  }

  best
}

// No schedule has more minutes than this, so the search can stop if it gets there.
fn most_possible(week: Week, bookable: [RequestId]) -> Int {
  var wanted = Map<LearnerId, Int>()
  for id in bookable {
    wanted.get_or_insert(week.requests[id].learner, 0) += week.requests[id].length
  }

  wanted.map((learner, minutes) => min(minutes, week.learners[learner].cap)).sum()
}

// The best schedule so far. A draft stands for the schedule that has each day's longest chain.
type Best {
  chains: BestChains,
  minutes: Int = 0,
  draft_minutes: Int = 0,
  draft_minutes_by_day: SideTable<DayId, Int>,
}

fn Best.new(empty: Draft) -> Best {
  Best {
    chains: BestChains(empty),
    draft_minutes_by_day: SideTable<DayId, Int>.filled(empty.days, 0),
  }
}

// Call this after each change to the draft, with the orders that changed it.
fn Best.notice(edit self, draft: Draft, orders: [Order]) {
  for order in orders {
    minutes = total_minutes(draft.days[order.day].longest_chain())
    @draft_minutes += minutes - @draft_minutes_by_day[order.day]
    @draft_minutes_by_day[order.day] = minutes
  }

  @chains.notice(orders)
  if @draft_minutes <= @minutes { return }
  @minutes = @draft_minutes
  @chains.save(day => copy draft.days[day].longest_chain())
}
