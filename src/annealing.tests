import ./samples { booking, week_of }

test "a move's effect is the minutes and the broken links that it adds" {
  week = week_of("instructor Ann; break 1h after 9h; manual Mon 09:00-17:00; learner Bo; cap 9h", [
    "Bo | 1h | manual | Mon 09:00-17:00 | Mill | Park",
    "Bo | 2h | manual | Mon 09:00-17:00 | Pier | Pier",
    "Bo | 30m | manual | Mon 09:00-17:00 | Ford, Park | Pier",
  ])
  broken = Draft.of(week, [
    booking(week, 0, "Ann | Mon 09:00-10:00 | Mill | Park"),
    booking(week, 1, "Ann | Mon 11:00-13:00 | Pier | Pier"),
  ])
  (requests, minutes, broken_links) = each<(List<Int>, Int, Int)>(
    ([0, 1], 0, 0),
    ([0, 2, 1], 30, -1),
    ([2, 0, 1], 30, 1),
    ([0], -120, -1),
  )
  order = Order { day: draft.DayId(0), requests: requests.map(number => RequestId(number)) }
  expect effect(week, broken, [order]) == Effect { minutes, broken_links }
}
