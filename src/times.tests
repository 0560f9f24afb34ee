test "lengths of time are read in hours and minutes" {
  expect parse_minutes("45m") == 45 and parse_minutes("90m") == 90 and parse_minutes("0h") == 0
  expect parse_minutes("1h30m") == 90 and parse_minutes("1h 30m") == 90
  expect parse_minutes("168h") == minutes_per_week
}

test "a length without its unit, or of more than a week, is refused" {
  text = each("", "60", "h", "m", "1h30", "1.5h", "-1h", "30m1h", "168h1m", "9223372036854775807h")
  expect parse_minutes(text) is none
}

test "a length reads back as it's printed" (minutes: Minutes) {
  expect parse_minutes(minutes_text(minutes)) == minutes
}

test "hours are read for one day or several" {
  expect parse_spans("Mon 9:00-10:30") == [Span { start: 540, end: 630 }]
  expect parse_spans("saturday-SUN  00:00-24:00")
    == [Span { start: 7200, end: 8640 }, Span { start: 8640, end: 10080 }]
}

test "days or hours that are malformed or run backward are refused" {
  text = each(
    "Mon",
    "09:00-10:00",
    "Mo 09:00-10:00",
    "Fri-Mon 09:00-10:00",
    "Mon- 09:00-10:00",
    "Mon 09:00",
    "Mon 10:00-10:00",
    "Mon 22:00-01:00",
    "Mon 9-10",
    "Mon 9:0-10:00",
    "Mon 09:60-11:00",
    "Mon 23:00-24:01",
    "Mon 09:00-10:00 Tue",
  )
  expect parse_spans(text) is none
}

test "a time is one day and one time of day" {
  expect parse_time("Mon 00:00") == 0 and parse_time("Sun 24:00") == 10080
  expect parse_time(each("Thu 08:00", " THURSDAY  8:00 ", "thu\u{a0}08:00")) == 4800
  expect parse_time("Mon 24:00") == 1440 and parse_time("Tue 00:00") == 1440
}

test "a span reads back as it's printed" (day: u8, from: Time, until: Time) {
  midnight = Int(day) % days_per_week * minutes_per_day
  (a, b) = (from % minutes_per_day, until % minutes_per_day)
  span = Span { start: midnight + min(a, b), end: midnight + max(a, b) + 1 }
  expect parse_spans("{span.day_name()} {span.hours_text()}") == [span]
}

test "spans that touch or overlap are joined, but not over midnight" {
  spans = [(1440, 1500), (600, 660), (540, 600), (550, 560), (661, 700), (690, 1440)].map(
    ((start, end)) => Span { start, end }
  )
  expect merged(spans).map(span => (span.start, span.end))
    == [(540, 660), (661, 1440), (1440, 1500)]
}
