// Reads the promises out of a plan that was printed earlier, and that the manager may have edited.
import unicode
import ./input { Mistake }
import ./names { name_key }
import ./plan_row { Heading, Known }
import ./promises { Promise }
import ./times { Span }
import ./week { InstructorId, LearnerId, PlaceId, Transmission, Week }

// The part of the plan that a line is in. `notes` is "Not booked" or "Changes", whose lines are
// only there for the manager.
type Section = day(Heading) | notes(title: Text) | neither

// Fails with an `input.Mistake`. The promises are in the plan's order.
pub fn parse(week: Week, contents: [u8]) -> List<Promise> {
  var reader = Reader { week, known: Known(week) }
  last_line = input.for_each_line(contents, (line, text) => reader.read_line(line, text))
  if not reader.has_booked_line {
    fail Mistake { line: last_line, message: "this plan has no \"Booked\" line" }
  }

  take reader.promised
}

type Reader {
  week: read Week,
  known: Known,
  section: Section = :neither,
  promised: List<Promise> = [],
  row_lines: Map<RowKey, Int> = Map(),
  has_booked_line: Bool = false,
}

fn Reader.read_line(edit self, line: Int, untrimmed: Str) {
  text = unicode.trim(untrimmed)
  if text.is_empty() or is_gap(text) { return }
  match @section {
    :day(heading) => if plan_row.parse(@known, text) is some(row) {
      @add(row.promise(@week, @known, heading, line))
      return
    }
    :notes(title) => {
      refuse_stray_row(@known, title, line, text)
      if is_indented(untrimmed) { return }
    }
    :neither => {}
  }

  @start_section(line, text)
}

// Fails if the promise repeats an earlier one.
fn Reader.add(edit self, take promise: Promise) {
  first = @row_lines.get_or_insert(row_key(promise), promise.line)
  if first != promise.line {
    fail Mistake { line: promise.line, message: "this lesson is already on line {first}" }
  }

  @promised.push(promise)
}

// If a row among the notes were ignored with them, its promise would be lost without a word.
fn refuse_stray_row(known: Known, title: Str, line: Int, text: Str) {
  if plan_row.parse(known, text) is none { return }
  message = "this lesson is under \"{title}\", but has to be under a day's heading"
  fail Mistake { line, message }
}

fn is_indented(line: Str) -> Bool { line.chars.first() is some(char) and char.is_space() }

// A line that doesn't belong to its section has to start another.
fn Reader.start_section(edit self, line: Int, text: Str) {
  if read_heading(@known, text) is some(heading) {
    @section = :day(heading)
  } else if text == "Not booked" or text == "Changes" {
    @section = :notes(text)
  } else if is_booked_line(text) {
    @section = :neither
    @has_booked_line = true
  } else if is_kept_line(text) {
    @section = :neither
  } else {
    fail Mistake { line, message: "expected {example_in(@section)}, but found \"{text}\"" }
  }
}

table example_in(section: Section) -> Str {
  :day(_) => `a lesson such as "09:00-10:00  Bea  manual  Mill -> Park"`
  else    => `a day's heading such as "Ann, Monday: 1h"`
}

fn is_gap(text: Str) -> Bool {
  [hours, "(break)" | "(wait)"] = unicode.words(text) else return false
  times.parse_hours(hours) is not none
}

// A name may have commas and colons, so this reads from the right.
fn read_heading(known: Known, text: Str) -> Heading? {
  (who_and_when, some(after)) = text.cut_last(':') else return none
  (instructor, some(day)) = who_and_when.cut_last(',') else return none
  sum = unicode.trim(after)

  // A name that's all direction marks is printed as nothing.
  if instructor.is_empty() and known.instructors.find_printed("") is none { return none }
  if not (sum == "no lessons" or is_sum(sum)) { return none }
  Heading { instructor: unicode.trim(instructor), day: try times.parse_day(unicode.trim(day)) }
}

// A count or a time, whatever its value.
fn is_sum(text: Str) -> Bool {
  text.chars.all(char => char is '0'..='9' | 'h' | 'm' | ',' | ' ')
}

fn is_booked_line(text: Str) -> Bool {
  words = unicode.words(text.trim_suffix("."))
  ["Booked", booked, "of", asked, "lesson," | "lessons,", time, "of", total] =
    words else return false
  [booked, asked, time, total].all(word => is_sum(word))
}

fn is_kept_line(text: Str) -> Bool {
  words = unicode.words(text.trim_suffix("."))
  ["Kept", kept, "of", total, "promised", "lesson" | "lessons"] = words else return false
  is_sum(kept) and is_sum(total)
}

// Two rows have the same key if one repeats the other.
data RowKey {
  learner: Named<LearnerId>,
  instructor: Named<InstructorId>,
  span: Span,
  car: Transmission,
  pickup: Named<PlaceId>,
  dropoff: Named<PlaceId>,
}

// A person or a place that the week doesn't have can only be told from another by its `name_key`.
type Named<Id> = known(Id) | unknown(key: Text)

fn named<Id: Plain>(id: Id?, spelling: Str) -> Named<Id> {
  if id is some(known) { :known(known) } else { :unknown(name_key(spelling)) }
}

fn row_key(promise: Promise) -> RowKey {
  (lesson, spelling) = (promise.lesson, promise.spelling)
  RowKey {
    learner: named(lesson.learner, spelling.learner),
    instructor: named(lesson.instructor, spelling.instructor),
    span: lesson.span,
    car: lesson.car,
    pickup: named(lesson.pickup, spelling.pickup),
    dropoff: named(lesson.dropoff, spelling.dropoff),
  }
}
