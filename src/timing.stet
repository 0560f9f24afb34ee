// Times a day's lessons, once their order is chosen, so that the instructor gets every break.
import ./times { Length, Span }
import ./week { BreakRule }

pub data Stop {
  length: Length,
  pause: Int = 0,     // The least gap between the previous lesson and this one.
  hours: List<Span>,  // The lesson has to lie inside one of these.
}

// Work with no break in it, which begins with `stops[first]`.
data Stretch { first: Int, start: Int, end: Int }

// Returns a start for each stop, such that the day ends as early as it can. Returns none only if no
// timing keeps this order.
pub fn starts(stops: [Stop], rule: BreakRule) -> List<Int>? {
  stretches = earliest_stretches(stops, rule)
  var found = List.filled(stops.size, 0), done_from = stops.size
  while done_from > 0 {
    stretch = try stretches[done_from - 1]
    var ready = stretch.start - stops[stretch.first].pause
    for at in stretch.first..done_from {
      stop = stops[at]
      found[at] = stop.earliest_start(ready + stop.pause) else panic("the stretch was timed")
      ready = found[at] + stop.length
    }

    done_from = stretch.first
  }

  found
}

// For each stop, finds the stretch that ends with it soonest. After a break, only that end matters.
// On a tie the later break wins, so that a break comes when it's due and not before.
fn earliest_stretches(stops: [Stop], rule: BreakRule) -> List<Stretch?> {
  var best = List<Stretch?>.filled(stops.size, none)
  for first, stop in stops {
    var ready = 0
    if first > 0 {
      previous = best[first - 1] else break
      ready = previous.end + max(stop.pause, rule.length)
    }

    var start = stop.earliest_start(ready) else continue
    var end = start - stop.pause
    for last in first..stops.size {
      next = stops[last]
      end = (next.earliest_start(end + next.pause) else break) + next.length
      if end - start > rule.after {
        (start, end) = without_break(stops[first..=last], end - rule.after, rule.after) else break
      }

      if best[last] is not some(known) or end <= known.end {
        best[last] = Stretch { first, start, end }
      }
    }
  }

  best
}

// Returns the earliest start and end, at most `limit` apart, that hold all of these stops.
fn without_break(stops: [Stop], ready: Int, limit: Int) -> (Int, Int)? {
  if stops[0].length + stops[1..].sum(stop => stop.pause + stop.length) > limit { return none }

  var from = ready
  loop {
    start = try stops[0].earliest_start(from)
    var end = start + stops[0].length
    for stop in stops[1..] {
      end = (try stop.earliest_start(end + stop.pause)) + stop.length
    }

    if end - start <= limit { return (start, end) }
    from = end - limit  // Waiting counts as work, so begin later and wait less.
  }
}

fn Stop.earliest_start(self, ready: Int) -> Int? {
  var earliest: Int? = none
  for span in @hours {
    start = max(ready, span.start)
    if start + @length <= span.end { earliest = min(start, earliest else start) }
  }

  earliest
}
