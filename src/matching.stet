// Gives each lesson a request of its own. A printed lesson doesn't say which request it serves, and
// several may allow it, so earlier lessons move to other requests to make room for later ones.
import ./week { RequestId }

// A lesson is given by its choices, which are the requests that allow it. It's then known by its
// position among all that were given, whether or not it got a request.
pub type Matching { choices: List<[RequestId]> = [], holders: Map<RequestId, Int> = Map() }

// These lessons have too few requests between them, and would have enough without any one of them.
pub data Shortage { lessons: List<Int> }

// A lesson that could give up `held` to the one at `taker` in the queue, if it found another.
data Mover { lesson: Int, held: RequestId? = none, taker: Int = 0 }

pub fn Matching.new() -> Matching { Matching {} }

// Fails with a Shortage that includes this lesson, and then moves no other.
pub fn Matching.add(edit self, choices: [RequestId]) {
  from choices

  var queue: List<Mover> = [Mover { lesson: @choices.size }], asked_for = Set<RequestId>(), at = 0
  @choices.push(choices)
  while at < queue.size {
    wanted = @choices[queue[at].lesson]
    if wanted.first_where(request => not @holders.has(request)) is some(free) {
      var request = free
      loop {
        @holders[request] = queue[at].lesson
        request = queue[at].held else return
        at = queue[at].taker
      }
    }

    for request in wanted {
      if asked_for.add(request) {
        queue.push(Mover { lesson: @holders[request], held: request, taker: at })
      }
    }

    at += 1
  }

  fail Shortage { lessons: queue.map(mover => mover.lesson) }
}

// Fails with the first Shortage.
pub fn Matching.add_all(edit self, lessons: [List<RequestId>]) {
  from lessons

  for choices in lessons { @add(choices) }
}

// Moves the lessons so far to other requests, so that as many as possible of these others could
// have one each, with the earlier ones first. The others aren't added.
pub fn Matching.make_room_for(edit self, others: [List<RequestId>]) {
  from others

  count = @choices.size
  for choices in others {
    @add(choices) catch Shortage(_) {}  // There's no room to be made for this one.
  }

  @choices.truncate(count)
  @holders.retain((_, lesson) => lesson < count)
}

// The request of each lesson that got one, in the lessons' order.
pub fn Matching.requests(self) -> List<RequestId> {
  var found = List<RequestId?>.filled(@choices.size, none)
  for request, lesson in @holders { found[lesson] = request }
  found.filter_map(request => request)
}

// Those of these lessons that compete for too few requests. There are none if each can have its
// own.
pub fn rivals<Id: Index>(lessons: [Id], choices: SideTable<Id, List<RequestId>>) -> List<Id> {
  var matching = Matching(), found = List<Id>()
  for id in lessons {
    matching.add(choices[id]) catch shortage {
      found.append(shortage.lessons.map(at => lessons[at]))
    }
  }

  found
}
