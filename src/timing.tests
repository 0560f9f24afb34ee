import random

const half_hour_after_two = BreakRule { length: 30, after: 120 }

fn hour_in(start: Int, end: Int) -> Stop { Stop { length: 60, hours: [Span { start, end }] } }

test "a break goes in when it's due" {
  any_time = hour_in(0, 600)
  expect starts([any_time, any_time, any_time], half_hour_after_two) == [0, 60, 150]
  expect starts([any_time, any_time, hour_in(0, 209)], half_hour_after_two) is none
  expect starts([], half_hour_after_two) == []
}

test "a lesson starts late if waiting after it would be too much work" {
  expect starts([hour_in(50, 600), hour_in(120, 180)], half_hour_after_two) == [60, 120]
}

test "a break is taken early to keep two later lessons together" {
  stops = [hour_in(0, 600), hour_in(60, 600), hour_in(150, 210), hour_in(240, 300)]
  expect starts(stops, half_hour_after_two) == [0, 60, 150, 240]
  expect starts([hour_in(0, 60), hour_in(70, 150), hour_in(150, 210)], half_hour_after_two)
    == [0, 90, 150]
}

// Whether these starts suit the first few stops.
fn is_allowed(stops: [Stop], rule: BreakRule, chosen: [Int]) -> Bool {
  var since = 0, end = 0
  for at, start in chosen {
    stop = stops[at]
    if at > 0 and start < end + stop.pause { return false }
    if at == 0 or start - end >= rule.length { since = start }
    end = start + stop.length
    if end - since > rule.after { return false }
    if not stop.hours.any(span => span.start <= start and end <= span.end) { return false }
  }

  true
}

// Tries every timing, and returns the earliest start that the last stop can have.
fn slow_last_start(stops: [Stop], rule: BreakRule, chosen: [Int]) -> Int? {
  if not is_allowed(stops, rule, chosen) { return none }
  if chosen.size == stops.size { return chosen.last() }
  List
    .filled_by(20, start => slow_last_start(stops, rule, chosen + [start]))
    .filter_map(each => each)
    .min()
}

test "a timing is found whenever there is one, and none ends sooner" (seed: u32) {
  var rng = random.new(seed)
  rule = BreakRule { length: rng.between(1, 4), after: rng.between(2, 7) }
  stops = List.filled_by(rng.between(1, 4), at => {
    hours = List.filled_by(rng.between(1, 2), _ => {
      start = at * 3 + rng.below(5)
      Span { start, end: start + rng.between(2, 7) }
    })

    Stop { length: rng.between(1, 3), pause: max(0, rng.between(-6, 3)), hours }
  })

  found = starts(stops, rule)
  expect found?.last() == slow_last_start(stops, rule, [])
  if found is some(chosen) { expect is_allowed(stops, rule, chosen) }
}
