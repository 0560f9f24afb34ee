import random

fn can_serve(choices: [List<RequestId>], lessons: [Int], used: [RequestId] = []) -> Bool {
  first = lessons.first() else return true
  choices[first].any(id => not used.has(id) and can_serve(choices, lessons[1..], used + [id]))
}

test "a lesson is added whenever all can be served, or else its rivals are named" (seed: u32) {
  var rng = random.new(seed), matching = Matching(), added = List<Int>()
  requests = List.filled_by(5, at => RequestId(at))
  choices = List.filled_by(7, _ => rng.sample(requests, rng.below(4)))
  for lesson in 0..choices.size {
    all = added + [lesson]
    matching.add(choices, lesson) catch shortage {
      expect not can_serve(choices, all)
      expect shortage.lessons.sorted()
        == all.filter(rival => can_serve(choices, all.filter(each => each != rival)))
      continue
    }

    added = all
  }

  expect matching.holders.values().sorted() == added
  expect matching.holders.all((request, lesson) => choices[lesson].has(request))
}
