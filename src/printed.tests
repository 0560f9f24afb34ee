// Reads a printed plan as the manager would, and holds every line of it against the week and the
// model. It shares no code with the program's report.
import ./model
import ./reasons { Reason }
import ./times { Span }
import ./week { Booking, InstructorId, LearnerId, PlaceId, RequestId, Transmission, Week }
import ./written { clock, day_names }

const day_length = 24 * 60

// A lesson as it's printed, which doesn't say which request it's for.
data Row {
  instructor: InstructorId,
  span: Span,
  learner: LearnerId,
  car: Transmission,
  pickup: PlaceId,
  dropoff: PlaceId,
}

pub fn expect_sound(week: Week, text: Str) {
  var sections = Deque<List<Text>>()
  for section in text.split_text("\n\n") {
    sections.push_back(section.lines().map(line => copy line))
  }

  var rows = List<Row>()
  for who: InstructorId, instructor in week.instructors {
    for day in 0..7 {
      if not instructor.shifts.any(shift => shift.span.start / day_length == day) { continue }
      rows.append(read_day(week, who, day, sections.pop_front() else panic("a day is missing")))
    }
  }

  var reported = List<Text>()
  if sections.size > 1 {
    reported = sections.pop_front() else []
    expect reported.size > 1 and reported.remove(0) == "Not booked"
  }

  left_out = reported.map(line => read_request(week, line))
  others =
    List.filled_by(week.requests.size, at => RequestId(at)).filter(id => not left_out.has(id))
  expect left_out.is_sorted()
    and Set.of(left_out).size == left_out.size
    and others.size == rows.size
  bookings = matched(week, rows, others) else panic("a printed lesson isn't one that was requested")
  for at, booking in bookings {
    expect model.objection(week, bookings[..at], booking) is none
  }

  expect reported == left_out.map(id => reason_line(week, bookings, id))
  expect sections.pop_front() == [totals_line(week, rows)] and sections.is_empty()
}

// Also checks the day's heading, and that each gap is shown, under the right name.
fn read_day(week: Week, who: InstructorId, day: Int, lines: [Text]) -> List<Row> {
  instructor = week.instructors[who]
  var rows = List<Row>(), gap: Text? = none
  for line in lines[1..] {
    cells = line.split_text("  ").map(cell => cell.trim()).filter(cell => not cell.is_empty())
    if cells.size == 2 {
      expect gap is none
      gap = "{cells[0]} {cells[1]}"
      continue
    }

    row = read_row(week, who, day, cells)
    free_from = rows.last()?.span.end else row.span.start
    expect free_from <= row.span.start
    label = if row.span.start - free_from >= instructor.breaks.length { "break" } else { "wait" }
    hours = "{clock(free_from % day_length)}-{clock(row.span.start % day_length)}"
    expect gap.take() == if free_from == row.span.start { none } else { "{hours} ({label})" }
    rows.push(row)
  }

  expect gap is none
  total = if rows.is_empty() { "no lessons" } else { length(minutes_in(rows)) }
  expect lines[0] == "{instructor.name}, {day_names[day]}: {total}"
  rows
}

fn read_row(week: Week, instructor: InstructorId, day: Int, cells: [Str]) -> Row {
  [hours, name, car, trip] = cells else panic("a lesson has four columns")
  (from, some(until)) = hours.cut('-') else panic("a lesson has two times")
  (pickup, some(dropoff)) = trip.cut_text(" -> ") else panic("a lesson has two places")
  Row {
    instructor,
    span: Span { start: read_time(day, from), end: read_time(day, until) },
    learner: LearnerId(week.learners.find_where(each => each.name == name) else panic("a learner")),
    car: Transmission.from_name(car) else panic("a kind of car"),
    pickup: read_place(week, pickup),
    dropoff: read_place(week, dropoff),
  }
}

fn read_time(day: Int, text: Str) -> Int {
  minute =
    (text[..2].to_int() else panic("hours")) * 60 + (text[3..].to_int() else panic("minutes"))
  expect text == clock(minute)
  day * day_length + minute
}

fn read_place(week: Week, name: Str) -> PlaceId {
  PlaceId(week.places.find_where(each => each.equals_no_case_ascii(name)) else panic("a place"))
}

fn read_request(week: Week, line: Str) -> RequestId {
  RequestId(
    week.requests.find_where(each => line.contains("(line {each.line})")) else panic("a request")
  )
}

// Gives each row a different one of these requests, if that can be done.
fn matched(week: Week, rows: [Row], requests: [RequestId]) -> List<Booking>? {
  row = rows.first() else return []
  for id in requests {
    booking = Booking {
      request: id,
      learner: row.learner,
      instructor: row.instructor,
      span: row.span,
      pickup: row.pickup,
      dropoff: row.dropoff,
    }

    request = week.requests[id]
    if request.learner != row.learner or request.car != row.car { continue }
    if not model.choices(week, id).has(booking) { continue }
    rest = matched(week, rows[1..], requests.filter(other => other != id)) else continue
    return [booking] + rest
  }

  none
}

fn reason_line(week: Week, bookings: [Booking], id: RequestId) -> Text {
  request = week.requests[id]
  learner = week.learners[request.learner]
  booked = bookings
    .filter(each => each.learner == request.learner)
    .sum(each => each.span.end - each.span.start)
  reason: Reason = model.reason(week, bookings, id) else panic("a lesson that fits was left out")
  words: Text = match reason {
    :times_too_short => "none of its times is as long as the lesson"
    :times_passed => "its times have passed"
    :no_car => "no instructor has that kind of car this week"
    :no_shared_hours => "no instructor with that kind of car works long enough at its times"
    :too_long => "it's longer than any suitable instructor may work without a break"
    :over_cap =>
      "it would exceed the weekly cap of {length(learner.cap)}, with {length(booked)} booked"
    :instructors_busy => "every suitable instructor is booked at its times"
    :no_chain => "its places don't chain with the lessons around any free time"
    :learner_busy => "wherever it would chain, the learner is in another lesson or within "
      + "{length(week.travel)} of one elsewhere"
    :needs_break => "wherever it would fit, the instructor would work too long without a break"
  }

  "  {learner.name}, {length(request.length)} {request.car.name} (line {request.line}): {words}"
}

fn totals_line(week: Week, rows: [Row]) -> Text {
  lessons = if week.requests.size == 1 { "1 lesson" } else { "{week.requests.size} lessons" }
  requested = length(week.requests.sum(request => Int(request.length)))
  "Booked {rows.size} of {lessons}, {length(minutes_in(rows))} of {requested}."
}

fn minutes_in(rows: [Row]) -> Int { rows.sum(row => row.span.end - row.span.start) }

fn length(minutes: Int) -> Text {
  hours = if minutes >= 60 { "{minutes / 60}h" } else { "" }
  if minutes >= 60 and minutes % 60 == 0 { hours } else { "{hours}{minutes % 60}m" }
}

// The old plan's lessons, less the `was` lines, plus the `now` lines, have to be the new plan's.
pub fn expect_sound_replan(week: Week, old_plan: Str, text: Str) {
  (before_kept, some(kept_line)) = text.cut_text("\nKept ") else panic("a Kept line")
  var sections = before_kept.split_text("\n\n"), changes = List<Str>()
  if sections.size > 1 and sections[sections.size - 2].starts_with("Changes\n") {
    changes = sections.remove(sections.size - 2).lines()[1..]
  }

  expect_sound(week, sections.join("\n\n"))
  var lessons = lessons_in(old_plan), added = List<Text>()
  promised = lessons.size
  for line in changes.map(each => each.trim().lower_ascii()) {
    if line.contains(": now ") {
      expect start_of(line.cut_text(": now ").1 else panic("a lesson")) >= week.from
      added.push(line.replace(": now ", ": "))
    } else {
      lost = line.cut_text(" (").0.replace(": was ", ": ")
      _ = lessons.remove(lessons.find(lost) else panic("a was line is for a promise"))
      expect not added.has(lost) and not lessons_in(text).has(lost)
    }
  }

  expect (lessons + added).sorted() == lessons_in(text).sorted()
  noun = if promised == 1 { "lesson" } else { "lessons" }
  expect kept_line == "{lessons.size} of {promised} promised {noun}.\n"
}

// Those of a plan's lessons that start before the week's `from` time.
pub fn past_in(week: Week, plan: Str) -> List<Text> {
  lessons_in(plan).sorted().filter(lesson => {
    start_of(lesson.cut_text(": ").1 else panic("a lesson")) < week.from
  })
}

// `lesson` begins as in "mon 09:00-10:00".
fn start_of(lesson: Str) -> Int {
  day = day_names.find_where(name => name[..3].equals_no_case_ascii(lesson[..3]))
    else panic("a day")
  read_time(day, lesson[4..9])
}

// Each lesson is written as a change would be, in lower case and without "was" or "now".
fn lessons_in(plan: Str) -> List<Text> {
  var lessons = List<Text>(), heading = ""
  for line in plan.lower_ascii().lines() {
    cells = line.split_text("  ").map(cell => cell.trim()).filter(cell => not cell.is_empty())
    if cells is [hours, learner, car, trip] {
      (instructor, some(day)) = heading.cut_text(", ") else panic("a heading")
      lessons.push("{learner}: {day[..3]} {hours} with {instructor}, {car}, {trip}")
    } else if cells.size == 1 {
      heading = line
    }
  }

  lessons
}
