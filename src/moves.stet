// Small random changes to a draft, for the search to weigh. Each one keeps to the caps and books no
// request twice, but it may break a link, or turn out to have no timing.
import random
import ./draft { DayId, Draft, Order }
import ./week { LearnerId, RequestId, Week }

pub type Moves {
  days_for: SideTable<RequestId, List<DayId>>,  // The days that could take each request if empty.
  pub readonly bookable: List<RequestId>,       // The requests that have such a day.
}

pub fn Moves.new(week: Week, draft: Draft) -> Moves {
  var days_for = SideTable<RequestId, List<DayId>>.filled(week.requests, [])
  var bookable = List<RequestId>()
  for id: RequestId, request in week.requests {
    if request.length > week.learners[request.learner].cap { continue }
    for day_id: DayId, day in draft.days {
      is_short_enough = request.length <= week.instructors[day.instructor].breaks.after
      if is_short_enough and not day.hours_for(request).is_empty() { days_for[id].push(day_id) }
    }

    if not days_for[id].is_empty() { bookable.push(id) }
  }

  Moves { days_for, bookable }
}

// From now on, a move only starts from a request and a day that pass this test.
pub fn Moves.retain(edit self, is_open: fn(RequestId, DayId) -> Bool) {
  for id in @bookable { @days_for[id].retain(day => is_open(id, day)) }
  @bookable.retain(id => not @days_for[id].is_empty())
}

pub fn Moves.propose(self, week: Week, draft: Draft, edit rng: random.Rng) -> List<Order> {
  require not @bookable.is_empty()

  request = @bookable[rng.below(@bookable.size)]
  target = @days_for[request][rng.below(@days_for[request].size)]
  at = position_for(week, draft, request, target, edit rng)
  var change = Change { draft }
  if draft.day_of(request) is some(source) {
    match rng.below(10) {
      0 => change.drop_around(request, source, edit rng)
      1..=3 if source != target => change.swap_tails(request, source, target, at)
      else => change.relocate(request, source, target, at, edit rng)
    }
  } else {
    _ = change.replace_run(target, at, rng.below(3), [request])
    change.keep_to_cap(week, request, edit rng)
  }

  // Days are timed in this order, so these can now make way for the lesson that was just placed.
  if rng.chance(0.1) {
    for other in draft.booked_for(week.requests[request].learner) {
      _ = change.open(draft.day_of(other) else panic("the request is booked"))
    }
  }

  change.orders
}

// A position in the day's order. It's usually near a time when the request could be taught, but
// sometimes anywhere, since the other lessons may be able to move a long way.
fn position_for(week: Week, draft: Draft, id: RequestId, day: DayId, edit rng: random.Rng) -> Int {
  if rng.chance(0.2) { return rng.between(0, draft.days[day].lessons.size) }
  request = week.requests[id]
  hours = rng.choice(draft.days[day].hours_for(request)) else panic("the day suits the request")
  start = rng.between(hours.start, hours.end - request.length)
  turning_point = start + rng.below(request.length)
  draft.days[day].lessons.count(lesson => lesson.span.end <= turning_point)
}

// Returns the orders, changed to drop a booked request that they leave in its day.
pub fn without(draft: Draft, take orders: List<Order>, dropped: RequestId) -> List<Order> {
  var change = Change { draft, orders }
  change.drop(dropped)
  change.orders
}

// The learner's booked requests that these orders leave in their days.
pub fn staying(draft: Draft, orders: [Order], learner: LearnerId) -> List<RequestId> {
  var booked = draft.booked_for(learner)
  booked.retain(id => orders.all(order => order.day != draft.day_of(id) or order.requests.has(id)))
  booked
}

type Change { draft: read Draft, orders: List<Order> = [] }

// Returns the position in `orders` of this day's order, which starts as it is in the draft.
fn Change.open(edit self, day: DayId) -> Int {
  if @orders.find_where(order => order.day == day) is some(at) { return at }
  @orders.push(Order { day, requests: @draft.days[day].lessons.map(lesson => lesson.request) })
  @orders.size - 1
}

fn Change.position_of(edit self, day: DayId, request: RequestId) -> Int? {
  index = @open(day)
  @orders[index].requests.find(request)
}

// Puts `added` in place of up to `count` requests from `at` on, and returns those.
fn Change.replace_run(
  edit self,
  day: DayId,
  at: Int,
  count: Int,
  added: [RequestId],
) -> List<RequestId> {
  index = @open(day)
  edit requests = @orders[index].requests
  end = min(at + count, requests.size)
  removed = copy requests[at..end]
  requests.remove_range(at, end)
  for offset, request in added { requests.insert(at + offset, request) }
  removed
}

fn Change.drop(edit self, request: RequestId) {
  day = @draft.day_of(request) else panic("the request is booked")
  at = @position_of(day, request) else panic("the request is in its day")
  _ = @replace_run(day, at, 1, [])
}

// Drops the request, either alone or with all that's before or after it.
fn Change.drop_around(edit self, request: RequestId, day: DayId, edit rng: random.Rng) {
  at = @position_of(day, request) else panic("the request is in its day")
  _ = match rng.below(3) {
    0 => @replace_run(day, at, 1, [])
    1 => @replace_run(day, 0, at + 1, [])
    else => @replace_run(day, at, @draft.days[day].lessons.size, [])
  }
}

// Exchanges the rest of the request's day, from the request on, for the rest of another.
fn Change.swap_tails(edit self, request: RequestId, source: DayId, target: DayId, at: Int) {
  from = @position_of(source, request) else panic("the request is in its day")
  tail = @replace_run(source, from, @draft.days[source].lessons.size, [])
  other_tail = @replace_run(target, at, @draft.days[target].lessons.size, tail)
  _ = @replace_run(source, from, 0, other_tail)
}

// Moves the request. Any lessons that it displaces either take its old place or are dropped.
fn Change.relocate(
  edit self,
  request: RequestId,
  source: DayId,
  target: DayId,
  at: Int,
  edit rng: random.Rng,
) {
  from = @position_of(source, request) else panic("the request is in its day")
  _ = @replace_run(source, from, 1, [])
  to = if source == target and from < at { at - 1 } else { at }
  displaced = @replace_run(target, to, rng.below(3), [request])
  if rng.chance(0.8) {
    index = @open(source)
    _ = @replace_run(source, min(from, @orders[index].requests.size), 0, displaced)
  }
}

// Drops some of the learner's other lessons, if the newly added one takes them over their cap.
fn Change.keep_to_cap(edit self, week: Week, added: RequestId, edit rng: random.Rng) {
  learner = week.requests[added].learner
  var others = staying(@draft, @orders, learner)
  var minutes = week.requests[added].length + others.sum(id => Int(week.requests[id].length))
  while minutes > week.learners[learner].cap {
    dropped = others.swap_remove(rng.below(others.size))
    @drop(dropped)
    minutes -= week.requests[dropped].length
  }
}
