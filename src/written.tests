// Writes a week as the manager's file, choosing at random among the forms that README.md allows.
// It shares no code with the program's reader.
import random
import ./times { Span }
import ./week { BreakRule, Instructor, PlaceId, Request, RequestId, Shift, Transmission, Week }

const day_length = 24 * 60

pub const day_names: List<Text> = [
  "Monday", "Tuesday", "Wednesday", "Thursday", "Friday", "Saturday", "Sunday",
]

// `meaning` is the week that `text` stands for: its hours are joined, and its requests have their
// lines.
pub data File { text: Text, meaning: Week }

pub fn file(week: Week, seed: Int, lists_places: Bool = false) -> File {
  var rng = random.new(seed), meaning = week
  for edit instructor in meaning.instructors {
    instructor.shifts = joined_shifts(instructor.shifts)
  }

  for edit request in meaning.requests { request.times = joined(request.times) }

  shared_rule = rng.choice(week.instructors.map(each => each.breaks))
  var school: List<Text> = ["school"]
  if shared_rule is some(rule) { school.push(break_line(rule, edit rng)) }
  if week.travel != 15 or rng.chance(0.5) { school.push("travel {length(week.travel, edit rng)}") }
  if lists_places { school.append(places_lines(week, edit rng)) }

  // The kinds of block are mixed together, but each kind keeps its order.
  kinds: List<List<List<Text>>> = [
    week.requests.map(each => lesson_block(week, each, edit rng)),
    week.instructors.map(each => instructor_block(each, shared_rule, edit rng)),
    week.learners.map(each => ["learner {each.name}", "cap {length(each.cap, edit rng)}"]),
    [school],
  ]
  var turns =
    List.filled_by(kinds.size, kind => List.filled(kinds[kind].size, kind)).flat_map(each => each)
  rng.shuffle(edit turns)

  var lines = List<Text>(), done = [0; 4]
  for kind in turns {
    if rng.chance(0.5) {
      lines.push(if rng.chance(0.5) { "" } else { "# lesson Nobody" })
    }

    if kind == 0 {
      meaning.requests[RequestId(done[kind])].line = lines.size + 1
    }

    block = kinds[kind][done[kind]]
    lines.push(block[0])
    for line in rng.sample(block[1..], block.size) { lines.push("  {line}") }
    done[kind] += 1
  }

  endings = ["\n", "\r\n", "\r"]
  File { text: lines.join(endings[rng.below(endings.size)]), meaning }
}

// Lists each place once or twice, in any order, along with one that's never used.
fn places_lines(week: Week, edit rng: random.Rng) -> List<Text> {
  var names = week.places + rng.sample(week.places, rng.below(3)) + ["Depot"]
  rng.shuffle(edit names)
  list_lines("places", names.map(name => place(name, edit rng)), edit rng)
}

fn instructor_block(
  instructor: Instructor,
  shared_rule: BreakRule?,
  edit rng: random.Rng,
) -> List<Text> {
  var lines: List<Text> = ["instructor {instructor.name}"]
  if shared_rule != instructor.breaks { lines.push(break_line(instructor.breaks, edit rng)) }
  for car in Transmission.all {
    spans = instructor.shifts.filter(shift => shift.car == car).map(shift => shift.span)
    lines.append(list_lines(car.name, hours(spans, edit rng), edit rng))
  }

  lines
}

fn lesson_block(week: Week, request: Request, edit rng: random.Rng) -> List<Text> {
  var lines: List<Text> = [
    "lesson {any_case(week.learners[request.learner].name, edit rng)}",
    "length {length(request.length, edit rng)}",
    "car {any_case(request.car.name, edit rng)}",
  ]
  lines.append(list_lines("times", hours(request.times, edit rng), edit rng))
  lines.append(list_lines("pickup", places(week, request.pickups, edit rng), edit rng))
  lines.append(list_lines("dropoff", places(week, request.dropoffs, edit rng), edit rng))
  lines
}

fn list_lines(keyword: Str, items: [Text], edit rng: random.Rng) -> List<Text> {
  if items.size > 1 and rng.chance(0.5) { return ["{keyword} {items.join(", ")}"] }
  items.map(item => "{keyword} {item}")
}

fn places(week: Week, ids: [PlaceId], edit rng: random.Rng) -> List<Text> {
  ids.map(id => place(any_case(week.places[id], edit rng), edit rng))
}

// A name with a comma needs quotes, and any other may have them.
fn place(name: Str, edit rng: random.Rng) -> Text {
  if not name.has(',') and rng.chance(0.7) { return name }
  if rng.chance(0.5) { "\"{name}\"" } else { "“{name}”" }
}

fn any_case(name: Str, edit rng: random.Rng) -> Text {
  if rng.chance(0.8) { name } else { name.upper_ascii() }
}

fn break_line(rule: BreakRule, edit rng: random.Rng) -> Text {
  "break {length(rule.length, edit rng)} after {length(rule.after, edit rng)}"
}

fn length(minutes: Int, edit rng: random.Rng) -> Text {
  if rng.chance(0.3) { return "{minutes}m" }
  if minutes % 60 == 0 { "{minutes / 60}h" } else { "{minutes / 60}h{minutes % 60}m" }
}

// The same hours on days in a row are written once, as in "Mon-Wed 09:00-12:00".
fn hours(spans: [Span], edit rng: random.Rng) -> List<Text> {
  var items = List<Text>(), first = 0
  for at, span in spans {
    if spans.get(at + 1) is some(next)
        and next.start - span.start == day_length
        and next.end - span.end == day_length {
      continue
    }

    var days = day(spans[first], edit rng)
    if first < at { days.add("-{day(span, edit rng)}") }
    start = span.start % day_length
    items.push("{days} {clock(start)}-{clock(start + span.end - span.start)}")
    first = at + 1
  }

  items
}

fn day(span: Span, edit rng: random.Rng) -> Text {
  name = day_names[span.start / day_length]
  any_case(if rng.chance(0.8) { name.first_bytes(3) } else { name }, edit rng)
}

pub fn clock(minutes: Int) -> Text { "{(minutes / 60).zero_pad(2)}:{(minutes % 60).zero_pad(2)}" }

fn joined_shifts(shifts: [Shift]) -> List<Shift> {
  Transmission.all.flat_map(car => {
    spans = shifts.filter(shift => shift.car == car).map(shift => shift.span)
    joined(spans).map(span => Shift { span, car })
  })
}

// The runs of minutes that these spans cover, which end at each midnight.
fn joined(spans: [Span]) -> List<Span> {
  var minutes = Set<Int>()
  for span in spans {
    for minute in span.start..span.end { minutes.add(minute) }
  }

  var runs = List<Span>()
  for minute in minutes.keys().sorted() {
    if minute % day_length != 0 and minutes.has(minute - 1) {
      runs[runs.size - 1].end = minute + 1
    } else {
      runs.push(Span { start: minute, end: minute + 1 })
    }
  }

  runs
}
