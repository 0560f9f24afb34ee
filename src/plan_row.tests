import ./samples { week_of }

// Bo has a request for each of these trips, which are as in "Mill | Park".
fn week_asking_for(trips: [Str]) -> Week {
  lessons = trips.map(trip => "Bo | 1h | manual | Mon 09:00-10:00 | {trip}")
  week_of("learner Bo; cap 9h; learner \u{200e}; cap 1h", lessons.map(lesson => lesson[..]))
}

test "the car is found after a learner who is named after one, or is printed as nothing" {
  known = Known(week_asking_for([]))
  learner = each("Bo", "automatic", "")
  row = parse(known, "09:00-10:00  {learner}  manual  Mill -> Park") else panic("a row")
  expect row.learner == learner and row.car == :manual
}

test "a row with two arrows is cut at the first that a request allows, or else at the first" {
  (asked, pickup) = each<(List<Str>, Str)>(
    (["A | B -> C"], "A"),
    (["A -> B | C"], "A -> B"),
    (["A -> B | C", "A | B -> C"], "A"),
    ([], "A"),
  )
  week = week_asking_for(asked)
  known = Known(week)
  row = parse(known, "09:00-10:00  Bo  manual  A -> B -> C") else panic("a row")
  promise = row.promise(week, known, Heading { instructor: "Ann", day: 0 }, 2)
  expect promise.spelling.pickup == pickup
}
