import ./edited { Replan }
import ./replan_model

fn firm_lessons(replan: Replan) -> List<Lesson> {
  pinned = Pinned(replan.week, replan.promised)
  firm = pinned.pins.filter(pin => pinned.is_firm(pin.request))
  firm.map(pin => promises.lesson_of(pinned.week, pin))
}

test "the firm pins are the promises that have to be kept" {
  set_time_limit(120s)
  var firm = 0, others = 0
  for seed in 0..400 {
    for replan in [edited.tiny(seed, 12), edited.ordinary(seed)] {
      lessons = firm_lessons(replan)
      expect lessons == replan_model.guaranteed(replan.week, replan.promised)
      firm += lessons.size
      others += Pinned(replan.week, replan.promised).pins.size - lessons.size
    }
  }

  expect firm > 1000 and others > 1000
}
