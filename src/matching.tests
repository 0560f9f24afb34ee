import random

fn can_serve(choices: [List<RequestId>], lessons: [Int], used: [RequestId] = []) -> Bool {
  first = lessons.first() else return true
  choices[first].any(id => not used.has(id) and can_serve(choices, lessons[1..], used + [id]))
}

test "a lesson is added whenever all can be served, or else its rivals are named" (seed: u32) {
  var rng = random.new(seed), matching = Matching(), added = List<Int>()
  requests = List.filled_by(5, at => RequestId(at))
  choices = List.filled_by(7, _ => rng.sample(requests, rng.below(4)))
  for lesson in 0..choices.size {
    all = added + [lesson]
    matching.add(choices[lesson]) catch shortage {
      expect not can_serve(choices, all)
      expect shortage.lessons.sorted()
        == all.filter(rival => can_serve(choices, all.filter(each => each != rival)))
      continue
    }

    added = all
  }

  expect matching.holders.values().sorted() == added
  expect matching.holders.all((request, lesson) => choices[lesson].has(request))
  expect matching.requests() == matching.holders.keys().sorted_by(id => matching.holders[id])
}

test "a lesson is a rival just if as many can be served without it" (seed: u32) {
  var rng = random.new(seed)
  requests = List.filled_by(5, at => RequestId(at))
  choices = SideTable<RequestId, List<RequestId>>.filled_by(requests, _ => {
    rng.sample(requests, rng.below(3))
  })

  lessons = rng.sample(requests, 4)
  all = lessons.map(id => Int(id))
  spare = lessons.filter(id => {
    most_served(choices.items, all.filter(each => each != Int(id)))
      == most_served(choices.items, all)
  })

  expect Set.of(rivals(lessons, choices)) == Set.of(spare)
}

fn most_served(choices: [List<RequestId>], lessons: [Int]) -> Int {
  if can_serve(choices, lessons) { return lessons.size }
  fewer = lessons.map(left_out => most_served(choices, lessons.filter(each => each != left_out)))
  fewer.max() else panic("there's a lesson")
}

test "room is made for the lessons that can have it, and their requests are left free" {
  (a, b) = (RequestId(0), RequestId(1))
  kept: List<RequestId> = [a, b]
  others: List<List<RequestId>> = [[], [a], [b]]
  var matching = Matching()
  matching.add(kept)
  matching.make_room_for(others)
  expect matching.requests() == [b]
  matching.add(kept)
  expect matching.requests() == [b, a]
}
