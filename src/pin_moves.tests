import ./edited
import ./holding
import ./pin_chains
import ./rules

test "after any moves, the best chains keep every rule, and no request is used twice" (seed: u32) {
  replan = each(edited.tiny(seed, 8), edited.ordinary(seed))
  pinned = Pinned(replan.week, replan.promised)
  var draft = Draft.of(pinned.week, holding.first_schedule(pinned)), rng = random.new(seed)
  open = around_firm_pins(pinned, draft)
  if open.bookable.is_empty() { return }
  for _ in 0..100 {
    proposed = open.propose(pinned.week, draft, edit rng)
    orders = adapted(pinned, draft, proposed, edit rng) else continue
    _ = draft.reorder(pinned.week, orders, edit rng)
    bookings = draft.days.flat_map(day => pin_chains.best_chain(pinned, day.lessons))
    expect rules.check(pinned.week, bookings)
    expect bookings.all(each => (pinned.pin(each.request) else each) == each)
    expect rivals(pinned, bookings.map(each => each.request)).is_empty()
  }
}
