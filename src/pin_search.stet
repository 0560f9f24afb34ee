// Improves a replan by simulated annealing, for one aim after another. As in a fresh search, the
// draft may have broken links, and stands for the schedule that has each day's best chain.
import random
import ./annealing
import ./best_chains { BestChains }
import ./draft { DayId, Draft, Order }
import ./moves { Moves }
import ./pin_chains
import ./pin_moves
import ./pin_score { Score }
import ./pinned { Pinned }
import ./week { Booking, LearnerId, RequestId }

// `share` is the part of the remaining tries that an aim may use.
table Aim | share: F64 {
  kept    | 0.2
  honored | 0.5
  minutes | 1.0
}

// While the aim is to keep promises, each is worth this many mean lessons. That's more than any
// penalty, so the two sides of a broken link both wait in the draft for a bridge.
const pin_value = 2.0

// A move that has to be timed and scored counts as this many more tries. That keeps a replan in
// which everything moves from taking much longer than a fresh plan.
const timing_cost = 4

// Returns a schedule whose score is no lower than that of `first`, in order of instructor and time.
pub fn improved(pinned: Pinned, first: [Booking], fresh_tries: Int) -> List<Booking> {
  moves = pin_moves.around_firm_pins(pinned, Draft.of(pinned.week, first))
  open = moves.bookable.size
  if open == 0 { return first }

  // A fresh search's tries are for all the requests, and here many of those can't move.
  whole = annealing.workload(pinned.first_pin)
  tries = fresh_tries * min(annealing.workload(open), whole) / whole

  // Each run has to settle once for each aim.
  runs = annealing.run_count(tries / Aim.all.size, open)
  ceiling = best_possible(pinned, moves.bookable)
  var rng = random.new(1), best = copy first
  for _ in 0..runs {
    var found = copy first, left = tries / runs
    for aim in Aim.all {
      allowed = (F64(left) * aim.share).to_int() else panic("tries are finite")
      var run = Run(pinned, aim, found)
      left -= run.anneal(moves, allowed, ceiling, edit rng)
      found = run.best_chains.bookings()
    }

    if pin_score.score(pinned, found) > pin_score.score(pinned, best) { best = found }
    if pin_score.score(pinned, best) == ceiling { break }
  }

  best
}

// No schedule does better than this on any aim.
fn best_possible(pinned: Pinned, open: [RequestId]) -> Score {
  week = pinned.week
  firm = pinned.pins.map(pin => pin.request).filter(id => pinned.is_firm(id))
  var ceiling = Score { firm: firm.size, kept: firm.size + open.count(id => pinned.is_pin(id)) }
  for learner, ids in (firm + open).group_by(id => week.requests[id].learner) {
    usable = Set.of(ids.flat_map(id => pinned.choices[id])).keys()
    minutes = min(usable.sum(id => Int(week.requests[id].length)), week.learners[learner].cap)
    ceiling.honored += pin_score.honored(pinned, learner, minutes)
    ceiling.minutes += minutes
  }

  ceiling
}

// The part of a score that no move may lower. So no promise is ever given up for a later aim.
fn Aim.floor(self, score: Score) -> Score {
  Score { ..score, honored: if self == :minutes { score.honored } else { 0 }, minutes: 0 }
}

fn Aim.is_met(self, score: Score, ceiling: Score) -> Bool {
  match self {
    :kept => score.kept == ceiling.kept
    :honored => score.honored == ceiling.honored
    :minutes => score.minutes == ceiling.minutes
  }
}

type Run {
  pinned: read Pinned,
  aim: Aim,
  draft: Draft,

  // The schedule that the draft stands for.
  chains: SideTable<DayId, List<Booking>>,
  minutes_by_learner: SideTable<LearnerId, Int>,
  score: Score,

  best_chains: BestChains,
  best_score: Score,
}

fn Run.new(pinned: Pinned, aim: Aim, bookings: [Booking]) -> Run {
  draft = Draft.of(pinned.week, bookings)
  chains = SideTable<DayId, List<Booking>>.filled_by(draft.days, day => day.lessons)
  var minutes_by_learner = SideTable<LearnerId, Int>.filled(pinned.week.learners, 0)
  for booking in bookings {
    minutes_by_learner[booking.learner] += booking.span.minutes()
  }

  score = pin_score.score(pinned, bookings)
  best_chains = BestChains(draft)
  Run { pinned, aim, draft, chains, minutes_by_learner, score, best_chains, best_score: score }
}

// Returns how many tries it used, which is fewer if the aim is met.
fn Run.anneal(edit self, moves: Moves, tries: Int, ceiling: Score, edit rng: random.Rng) -> Int {
  unit = annealing.mean_length(@pinned.week, moves.bookable)
  var done = 0
  while done < tries and not @aim.is_met(@best_score, ceiling) {
    (temperature, penalty) = annealing.cooling(unit, F64(done) / F64(tries))
    proposed = moves.propose(@pinned.week, @draft, edit rng)
    done += annealing.tries_used(proposed)
    if not @may_hold_floor(proposed) { continue }
    orders = pin_moves.adapted(@pinned, @draft, proposed, edit rng) else continue
    is_welcome = @gain(orders, unit, penalty) >= temperature * rng.float().ln()
    if is_welcome or @may_raise_floor(orders) {
      done += timing_cost * annealing.tries_used(orders)
      @attempt(orders, is_welcome, edit rng)
    }
  }

  done
}

fn Run.pins_gained(self, orders: [Order]) -> Int {
  orders.sum(order => {
    order.requests.count(id => @pinned.is_pin(id))
      - @chains[order.day].count(each => @pinned.is_pin(each.request))
  })
}

// These two are quick tests that save timing a move.
fn Run.may_hold_floor(self, orders: [Order]) -> Bool { @pins_gained(orders) >= 0 }

fn Run.may_raise_floor(self, orders: [Order]) -> Bool {
  @pins_gained(orders) > 0
    or (@aim == :minutes and orders.any(order => {
      order.requests.any(id => {
        learner = @pinned.week.requests[id].learner
        @minutes_by_learner[learner] < @pinned.promised_minutes[learner]
      })
    }))
}

// How much nearer these orders take the whole draft to the aim, less the penalty for broken links.
fn Run.gain(self, orders: [Order], unit: F64, penalty: F64) -> F64 {
  effect = annealing.effect(@pinned.week, @draft, orders)
  match @aim {
    :kept => pin_value * unit * F64(@turnover(orders).pins) - effect.link_cost(penalty)
    :honored => F64(@honored_gained(@turnover(orders))) - effect.link_cost(penalty)
    :minutes => effect.gain(penalty)
  }
}

// What joins the draft, less what leaves it.
type Turnover { pins: Int, minutes_by_learner: Map<LearnerId, Int> }

fn Run.turnover(self, orders: [Order]) -> Turnover {
  week = @pinned.week
  var added = Map<LearnerId, Int>(), pins = 0
  for order in orders {
    for id in order.requests {
      if @draft.day_of(id) is not none { continue }
      added.get_or_insert(week.requests[id].learner, 0) += week.requests[id].length
      pins += Int(@pinned.is_pin(id))
    }

    for lesson in @draft.days[order.day].lessons {
      if orders.any(each => each.requests.has(lesson.request)) { continue }
      added.get_or_insert(lesson.learner, 0) -= lesson.span.minutes()
      pins -= Int(@pinned.is_pin(lesson.request))
    }
  }

  Turnover { pins, minutes_by_learner: added }
}

fn Run.honored_gained(self, turnover: Turnover) -> Int {
  gains = turnover.minutes_by_learner.map((learner, minutes) => {
    had = @draft.booked_for(learner).sum(id => Int(@pinned.week.requests[id].length))
    pin_score.honored(@pinned, learner, had + minutes) - pin_score.honored(@pinned, learner, had)
  })

  gains.sum()
}

// Makes the move if it raises the floor, or if it's welcome and leaves the floor as it is.
fn Run.attempt(edit self, orders: [Order], is_welcome: Bool, edit rng: random.Rng) {
  before = orders.map(order => (order.day, @draft.days[order.day].lessons))
  if not @draft.reorder(@pinned.week, orders, edit rng) { return }
  floor = @aim.floor(@score)
  for order in orders { @recount(order.day) }
  if @aim.floor(@score) < floor or (@aim.floor(@score) == floor and not is_welcome) {
    @draft.put(before)
    for order in orders { @recount(order.day) }
    return
  }

  @best_chains.notice(orders)
  if @score <= @best_score { return }
  @best_score = @score
  @best_chains.save(day => @chains[day])
}

// Call this after a day's lessons change.
fn Run.recount(edit self, day: DayId) {
  for booking in replace(edit @chains[day], []) { @count(booking, -1) }
  chain = pin_chains.best_chain(@pinned, @draft.days[day].lessons)
  for booking in chain { @count(booking, 1) }
  @chains[day] = chain
}

// `sign` is 1 for a lesson that joins the schedule, and -1 for one that leaves it.
fn Run.count(edit self, booking: Booking, sign: Int) {
  worth = pin_score.worth(@pinned, booking.request)
  had = @minutes_by_learner[booking.learner]
  has = had + sign * worth.minutes
  @minutes_by_learner[booking.learner] = has
  @score.firm += sign * worth.firm
  @score.kept += sign * worth.kept
  @score.honored += pin_score.honored(@pinned, booking.learner, has)
    - pin_score.honored(@pinned, booking.learner, had)
  @score.minutes += sign * worth.minutes
}
