import ./drawn
import ./model
import ./rules

test "after any moves, the longest chains keep every rule" (seed: u32) {
  week = each(drawn.tiny_week(seed, 8), drawn.ordinary_week(seed, 12))
  var draft = Draft(week), rng = random.new(seed)
  moves = Moves(week, draft)
  if moves.bookable.is_empty() { return }
  for _ in 0..100 {
    _ = draft.reorder(week, moves.propose(week, draft, edit rng), edit rng)
    expect rules.check(week, draft.days.flat_map(day => copy day.longest_chain()))
  }
}

test "a request is bookable if it would fit into an empty week" (seed: u32) {
  week = each(drawn.tiny_week(seed, 8), drawn.ordinary_week(seed, 12))
  bookable = Moves(week, Draft(week)).bookable
  for id: RequestId, _ in week.requests {
    expect bookable.has(id) == (model.reason(week, [], id) is none)
  }
}
