// Times in the week and lengths of time, and how people write them. Everything is in whole minutes,
// and a time counts them from the start of Monday.
import unicode

pub const minutes_per_day = 24 * 60
pub const days_per_week = 7
pub const minutes_per_week = days_per_week * minutes_per_day

const day_names: List<Text> = [
  "Monday", "Tuesday", "Wednesday", "Thursday", "Friday", "Saturday", "Sunday",
]

pub type Time = Int where 0 <= it <= minutes_per_week
pub type Minutes = Int where 0 <= it <= minutes_per_week
pub type Length = Int where 1 <= it <= minutes_per_week

// A part of one day. It includes the minute `start`, but not the minute `end`.
pub data Span { start: Time, end: Time }
  where start < end and start / minutes_per_day == (end - 1) / minutes_per_day

// Monday is day 0.
pub fn Span.day(self) -> Int { @start / minutes_per_day }

pub fn Span.minutes(self) -> Int { @end - @start }

pub fn Span.contains(self, other: Span) -> Bool { @start <= other.start and other.end <= @end }

pub fn Span.overlap(self, other: Span) -> Span? {
  start = max(@start, other.start)
  end = min(@end, other.end)
  if start < end { Span { start, end } } else { none }
}

// What's left of the span at this time.
pub fn Span.part_from(self, time: Time) -> Span? {
  if time < @end { Span { start: max(@start, time), end: @end } } else { none }
}

// Sorts the spans, and joins those of one day that touch or overlap.
pub fn merged(spans: [Span]) -> List<Span> {
  var joined = List<Span>()
  for span in spans.sorted_by(each => each.start) {
    if joined.last() is some(last) and last.day() == span.day() and span.start <= last.end {
      joined[joined.size - 1] = Span { start: last.start, end: max(last.end, span.end) }
    } else {
      joined.push(span)
    }
  }

  joined
}

// Reads "2h", "45m" or "1h30m".
pub fn parse_minutes(text: Str) -> Minutes? {
  (first, after_hours) = text.cut('h')
  rest = after_hours else return parse_count(try text.strip_suffix("m"))
  hours = try parse_count(first)
  minutes = if rest.is_empty() { 0 } else { try parse_count(try rest.trim().strip_suffix("m")) }
  Minutes.of(hours * 60 + minutes)
}

fn parse_count(digits: Str) -> Minutes? { Minutes.of(try digits.parse_digits(10)) }

// Reads "Mon 09:00-12:00", or "Mon-Fri 09:00-12:00" for the same hours on several days.
pub fn parse_spans(text: Str) -> List<Span>? {
  [days, hours] = text.words().list() else return none
  (first_name, last_name) = days.cut('-')
  first = try parse_day(first_name)
  last = try parse_day(last_name else first_name)
  monday = try parse_hours(hours)
  if last < first { return none }
  List.filled_by(last - first + 1, offset => monday.days_later(first + offset))
}

// Reads "Thu 08:00".
pub fn parse_time(text: Str) -> Time? {
  [day, clock] = unicode.words(text) else return none
  (try parse_day(day)) * minutes_per_day + (try parse_clock(clock))
}

// Reads "09:00-12:00", as those hours on Monday.
pub fn parse_hours(text: Str) -> Span? {
  (from, some(until)) = text.cut('-') else return none
  start = try parse_clock(from)
  end = try parse_clock(until)
  if start < end { Span { start, end } } else { none }
}

pub fn Span.days_later(self, days: Int) -> Span {
  Span { start: @start + days * minutes_per_day, end: @end + days * minutes_per_day }
}

pub fn parse_day(text: Str) -> Int? {
  day_names.find_where(name => {
    text.equals_no_case_ascii(name) or text.equals_no_case_ascii(name.first_bytes(3))
  })
}

// Reads a time of day from "0:00" to "24:00".
fn parse_clock(text: Str) -> Int? {
  (hour_digits, some(minute_digits)) = text.cut(':') else return none
  minutes = try parse_count(minute_digits)
  since_midnight = (try parse_count(hour_digits)) * 60 + minutes
  if minute_digits.size != 2 or minutes >= 60 or since_midnight > minutes_per_day { return none }
  since_midnight
}

pub fn minutes_text(minutes: Int) -> Text {
  if minutes < 60 { return "{minutes}m" }
  if minutes % 60 == 0 { "{minutes / 60}h" } else { "{minutes / 60}h{minutes % 60}m" }
}

pub fn Span.day_name(self) -> Text { day_names[@day()] }

// Returns the hours without the day, as in "09:00-10:30".
pub fn Span.hours_text(self) -> Text {
  midnight = @day() * minutes_per_day
  "{clock_text(@start - midnight)}-{clock_text(@end - midnight)}"
}

fn clock_text(minutes: Int) -> Text { "{(minutes / 60).zero_pad(2)}:{(minutes % 60).zero_pad(2)}" }
