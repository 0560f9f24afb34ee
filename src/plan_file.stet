// Reads the promises out of a plan that was printed earlier, and that the manager may have edited.
import unicode
import ./input { Mistake }
import ./names { name_key }
import ./plan_row { Heading, Known }
import ./promises { Lesson, Promise, Spelling }
import ./times
import ./week { Week }

// The part of the plan that a line is in.
type Section = day(Heading) | ignored(title: Text) | neither

// Fails with an `input.Mistake`. The promises are in the plan's order.
pub fn parse(week: Week, contents: [u8]) -> List<Promise> {
  known = Known(week)
  var promised = List<Promise>(), section = Section.neither, has_totals = false
  var row_lines = Map<RowKey, Int>()
  last_line = input.for_each_line(contents, (line, indented) => {
    text = unicode.trim(indented)
    if text.is_empty() or is_gap(text) { return }
    if section is :ignored(title) {
      if plan_row.parse(known, text) is not none {
        message = "this lesson is under \"{title}\", but has to be under a day's heading"
        fail Mistake { line, message }
      }

      if not indented.starts_with(text) { return }
    }

    if section is :day(heading) and plan_row.parse(known, text) is some(row) {
      promise = row.promise(week, known, heading, line)
      first = row_lines.get_or_insert(row_key(promise), line)
      if first != line {
        fail Mistake { line, message: "this lesson is already on line {first}" }
      }

      promised.push(promise)
    } else if read_heading(known, text) is some(heading) {
      section = :day(heading)
    } else if text == "Not booked" or text == "Changes" {
      section = :ignored(text)
    } else if is_booked_line(text) or is_kept_line(text) {
      section = :neither
      has_totals = has_totals or is_booked_line(text)
    } else {
      fail Mistake { line, message: "expected {example_in(section)}, but found \"{text}\"" }
    }
  })

  if not has_totals {
    fail Mistake { line: last_line, message: "this plan has no \"Booked\" line" }
  }

  promised
}

table example_in(section: Section) -> Str {
  :day(_) => `a lesson such as "09:00-10:00  Bea  manual  Mill -> Park"`
  else    => `a day's heading such as "Ann, Monday: 1h"`
}

fn is_gap(text: Str) -> Bool {
  [hours, "(break)" | "(wait)"] = unicode.words(text) else return false
  times.parse_hours(hours) is not none
}

// A name may have commas and colons, so this reads from the right.
fn read_heading(known: Known, text: Str) -> Heading? {
  (who_and_when, some(after)) = text.cut_last(':') else return none
  (instructor, some(day)) = who_and_when.cut_last(',') else return none
  sum = unicode.trim(after)
  if instructor.is_empty() and known.instructors.find_printed("") is none { return none }
  if not (sum == "no lessons" or is_sum(sum)) { return none }
  Heading { instructor: unicode.trim(instructor), day: try times.parse_day(unicode.trim(day)) }
}

// A count or a time, whatever its value.
fn is_sum(text: Str) -> Bool {
  text.chars.all(char => char is '0'..='9' | 'h' | 'm' | ',' | ' ')
}

fn is_booked_line(text: Str) -> Bool {
  words = unicode.words(text.trim_suffix("."))
  ["Booked", booked, "of", asked, "lesson," | "lessons,", time, "of", total] =
    words else return false
  [booked, asked, time, total].all(word => is_sum(word))
}

fn is_kept_line(text: Str) -> Bool {
  words = unicode.words(text.trim_suffix("."))
  ["Kept", kept, "of", total, "promised", "lesson" | "lessons"] = words else return false
  is_sum(kept) and is_sum(total)
}

// Two rows have the same key if one repeats the other. A Lesson alone doesn't tell apart the names
// that the week doesn't have.
data RowKey { lesson: Lesson, unknown: Spelling }

fn row_key(promise: Promise) -> RowKey {
  (lesson, names) = (promise.lesson, promise.spelling)
  unknown = Spelling {
    learner: if lesson.learner is none { name_key(names.learner) } else { "" },
    instructor: if lesson.instructor is none { name_key(names.instructor) } else { "" },
    pickup: if lesson.pickup is none { name_key(names.pickup) } else { "" },
    dropoff: if lesson.dropoff is none { name_key(names.dropoff) } else { "" },
  }

  RowKey { lesson, unknown }
}
