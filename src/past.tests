import ./drawn
import ./edited
import ./replan_model

test "the first begun lesson that can't stay is reported, and a sound past never is" {
  set_time_limit(120s)
  var outcomes = Map<Text, Int>()
  for seed in 0..400 {
    for replan in [edited.tiny(seed, 12), edited.ordinary(seed)] {
      week = drawn.under_way(replan.week, seed)
      (at, reason) = replan_model.cannot_stay(week, replan.promised).first() else {
        refuse_unless_all_can_stay(week, replan.promised)
        outcomes.increment("accepted")
        continue
      }

      line = replan.promised[at].line
      expect refuse_unless_all_can_stay(week, replan.promised) fails Mistake {
        line,
        message: "this lesson has begun, but it can't stay ({reason})",
      }

      outcomes.increment(reason)
    }
  }

  expect outcomes.size == 4 and outcomes.values().all(count => count >= 20)
}
