// Gives each lesson a request of its own. A printed lesson doesn't say which request it serves, and
// several may allow it, so earlier lessons move to other requests to make room for later ones.
import ./week { RequestId }

// Lessons are known by their positions in a list of `choices`, which has the requests for each.
pub type Matching { pub readonly holders: Map<RequestId, Int> = Map() }

// These lessons have too few requests between them, and would have enough without any one of them.
pub data Shortage { lessons: List<Int> }

// A lesson that could give up `held` to the one at `taker` in the queue, if it found another.
data Mover { lesson: Int, held: RequestId? = none, taker: Int = 0 }

pub fn Matching.new() -> Matching { Matching {} }

// Fails with a Shortage that includes this lesson, and then changes nothing.
pub fn Matching.add(edit self, choices: [List<RequestId>], lesson: Int) {
  var queue: List<Mover> = [Mover { lesson }], asked_for = Set<RequestId>(), at = 0
  while at < queue.size {
    wanted = choices[queue[at].lesson]
    if wanted.first_where(request => not @holders.has(request)) is some(free) {
      var request = free
      loop {
        @holders[request] = queue[at].lesson
        request = queue[at].held else return
        at = queue[at].taker
      }
    }

    for request in wanted {
      if asked_for.add(request) {
        queue.push(Mover { lesson: @holders[request], held: request, taker: at })
      }
    }

    at += 1
  }

  fail Shortage { lessons: queue.map(mover => mover.lesson) }
}

// Frees the requests of the lessons from this position on.
pub fn Matching.remove_from(edit self, first: Int) {
  @holders.retain((_, lesson) => lesson < first)
}
