import random
import ./drawn
import ./edited
import ./planner
import ./promises { Lesson, Spelling }
import ./report
import ./samples { booking, week_of }
import ./week_file
import ./written

fn school() -> Week {
  people =
    "instructor Ann Price; break 30m after 3h; manual Mon-Tue 09:00-17:00; learner Bo; cap 3h"
  week_of(people, [`Bo | 1h | manual | Mon-Tue 09:00-17:00 | Mill | "12 Elm Road, Leeds"`])
}

const totals = "Booked 1 of 1 lesson, 1h of 1h.\n"

fn expect_read_back(week: Week) {
  planned = planner.plan(week, 0)
  expect parse(week, report.text(week, planned)).map(promise => promise.lesson)
    == planned.bookings.map(each => promises.lesson_of(week, each))
}

test "a printed plan is read back as its lessons" (seed: u32) {
  expect_read_back(
    each(drawn.tiny_week(seed, 12, day: Int(seed) % 6), drawn.ordinary_week(seed, 30))
  )
}

test "a plan is read back when names look like other things, or don't print as they're written" {
  name = each(
    "Price, Monday: 1h",
    "Changes",
    "(break)",
    "manual",
    "A -> B",
    "->",
    "# 1",
    "09:00-10:00 X",
    "X\u{1b}",
    "\u{200e}X",
    "X\u{202e}",
    "X \u{200e} Y",
    "X \u{200e}",
    "\u{200e}",
    "\u{200b}",
  )
  (instructor, learner) = each((name.replace("#", "No."), "Bo"), ("Ann", name))
  people = "instructor {instructor}; break 1h after 9h; manual Mon 09:00-12:00;"
    + "learner {learner}; cap 2h"
  place = if name.has(',') { "\"{name}\"" } else { copy name }
  lesson = "{learner} | 1h | manual | Mon 09:00-12:00 | {place} | {place}"
  expect_read_back(week_of(people, [lesson, lesson, lesson]))
}

fn is_direction_mark(char: Char) -> Bool {
  char is '\u{61c}' | '\u{200e}' | '\u{200f}' | '\u{202a}'..='\u{202e}' | '\u{2066}'..='\u{2069}'
}

// The weeks are the same but for the invisible characters in their names.
fn expect_kept(before: Week, after: Week) {
  planned = planner.plan(before, 0)
  lessons = planned.bookings.map(each => promises.lesson_of(before, each))

  // With no promises, the second has a `now` line for each lesson.
  for text in [report.text(before, planned), report.text(before, planned, [])] {
    expect not text.chars.any(char => is_direction_mark(char))
    promised = parse(after, text)
    expect promised.map(promise => promise.lesson) == lessons
    expect not report.text(after, planner.replan(after, promised, 0), promised).contains(": was ")
  }
}

fn week_with_names(instructor: Str, learner: Str, place: Str) -> Week {
  people = "instructor {instructor}; break 1h after 9h; manual Mon 09:00-12:00;"
    + "learner {learner}; cap 1h"
  lesson = "{learner} | 1h | manual | Mon 09:00-12:00 | {place} | {place}"
  week_of(people, [lesson, lesson])
}

test "no invisible character costs a promise, by coming or going" {
  set_time_limit(120s)
  plain = week_with_names("Ann Price", "Bo Lee", "Mill Lane")
  for code in u32(0)..=0x10ffff {
    c = Char.of(code) else continue
    if not unicode.is_default_ignorable(c) { continue }
    marked = week_with_names("{c}Ann {c} Price", "B{c}o Lee {c}", "{c} Mill Lane{c}")
    expect not report.text(marked, planner.plan(marked, 0)).contains("\u{fffd}")
    expect_kept(marked, plain)
    expect_kept(plain, marked)
  }
}

const invisible: List<Text> = [
  "\u{ad}",
  "\u{61c}",
  "\u{200b}",
  "\u{200e}",
  "\u{202a}",
  "\u{202c}",
  "\u{2069}",
  "\u{feff}",
]

test "changing an invisible character that's the whole of a name costs no promise" {
  (before, after) = (each(invisible), each(invisible))
  expect_kept(week_with_names(before, "Bo", before), week_with_names(after, "Bo", after))
  expect_kept(week_with_names("Ann", before, before), week_with_names("Ann", after, after))
}

// Puts invisible characters in the name's words, and as words of their own.
fn with_invisible(name: Str, edit rng: random.Rng) -> Text {
  var text = ""
  for char in " {name} ".chars {
    text.push_char(char)
    if rng.chance(0.6) { continue }
    text.add(invisible[rng.below(invisible.size)])
    if char == ' ' and rng.chance(0.5) { text.push(' ') }
  }

  text.trim()
}

// The seed chooses the week and its names, which are made of a plan's own words.
fn oddly_named(seed: Int, spelling_seed: Int) -> Week {
  words: List<Text> = ["manual", "09:00-10:00", "->", "(break)", "Changes", "Bo,", "Mon:", "\u{1b}"]
  var week = drawn.ordinary_week(seed, 12), rng = random.new(seed)
  var spelling = random.new(spelling_seed)
  names = List.filled_by(20, number => {
    name = (rng.sample(words, rng.below(5)) + ["N{number}"]).join(" ")
    with_invisible(name, edit spelling)
  })

  for at, edit instructor in week.instructors { instructor.name = names[at] }
  for at, edit learner in week.learners { learner.name = names[5 + at] }
  week.places = names[17..]
  week_file.parse(written.file(week, seed).text)
}

test "a plan is kept, however the invisible characters in its week's names change" (seed: u32) {
  expect_kept(oddly_named(seed, seed + 1), oddly_named(seed, seed + 2))
}

test "a plan with two places that are printed alike is read back" {
  people = "instructor Ann; break 1h after 9h; manual Mon 09:00-12:00; learner Bo; cap 1h"
  other = each("X\u{2}", "X\u{fffd}")
  expect_read_back(week_of(people, ["Bo | 1h | manual | Mon 09:00-12:00 | X\u{1} | {other}"]))
}

test "U+FFFD in a name is ignored only if nobody's name has it there" {
  people = "learner Bo; cap 1h; learner Bo\u{1}; cap 1h; learner Cy\u{1} \u{202c} Lee; cap 1h"
  (name, learner) = each(
    ("Bo", some(0)),
    ("Bo\u{fffd}", some(1)),
    ("Cy\u{fffd} \u{fffd} Lee", some(2)),
    ("Cy\u{fffd}  Lee", some(2)),
    ("Cy Lee", none),
  )
  promised = parse(week_of(people, []), "Ann, Mon:\n9:00-9:30  {name}  manual  A -> B\n{totals}")
  expect promised[0].lesson.learner.map(id => Int(id)) == learner
}

test "an edited plan keeps its spellings, and everything but its lessons is ignored" {
  text = """
    ann price, Monday: 200h
      09:00-09:10  (wait)

    9:15-10:15     BO  Manual   mill  ->  12 elm road, leeds
    Not booked
      10:15-11:15  Bo  manual  Mill
      ring Bo, Monday: 1h
    Changes
      Bo: now Mon 09:00-10:00 with Ann Price, manual, Mill -> Mill
    Booked 9 of 1,000 lessons, 1h of 900h.
    Kept 1 of 1 promised lesson.
    Raj, Sun:
      23:00-24:00  Cy  automatic  Pier -> Mill
    """
  week = school()
  promised = parse(week, "\u{feff}" + text.replace("\n", each("\n", "\r\n", "\r")))
  kept = booking(week, 0, "Ann Price | Mon 09:15-10:15 | Mill | 12 Elm Road, Leeds")
  unknown = Lesson {
    learner: none,
    instructor: none,
    span: Span { start: 10020, end: 10080 },
    car: :automatic,
    pickup: none,
    dropoff: PlaceId(0),
  }

  expect promised.map(promise => promise.lesson) == [promises.lesson_of(week, kept), unknown]
  expect promised[0].spelling == Spelling {
    learner: "BO",
    instructor: "ann price",
    pickup: "mill",
    dropoff: "12 elm road, leeds",
  }
}

test "a row is refused if it repeats an earlier one, however it's spelled, and not otherwise" (
  seed: u32,
) {
  // The week has the first two names of each kind, but not the others.
  people = "instructor I0; instructor I1; school; break 1h after 9h; learner L0; cap 1h;"
    + "learner L1; cap 1h"
  week = week_of(people, ["L0 | 1h | manual | Mon 09:00-12:00 | P0 | P1"])
  var rng = random.new(seed), rows = List<List<Int>>(), text = ""
  var row = List.filled_by(8, _ => rng.below(4))
  for _ in 0..6 {
    // Each row differs from the last in at most one part.
    row[rng.below(8)] = rng.below(4)
    row[6] %= Transmission.all.size
    [instructor, learner, pickup, dropoff] = List.filled_by(4, at => {
      name = "{["I", "L", "P", "P"][at]}{row[at]}"
      with_invisible(if rng.chance(0.5) { name } else { name.lower_ascii() }, edit rng)
    }) else panic("four names")

    hours = "{if rng.chance(0.5) { "0" } else { "" }}{row[4]}:00-1{row[5]}:00"
    car = Transmission.all[row[6]].name
    text.add("{instructor}, {written.day_names[row[7]]}:\n")
    text.add("{hours}  {learner}  {car}  {pickup} -> {dropoff}\n")
    if rows.find(row) is some(earlier) {
      line = 2 * rows.size + 2
      expect parse(week, text + totals) fails Mistake {
        line,
        message: "this lesson is already on line {2 * earlier + 2}",
      }

      return
    }

    rows.push(row)
    expect parse(week, text + totals).size == rows.size
  }
}

test "wherever a row is typed in a printed plan, it's a promise or a mistake" (seed: u32) {
  replan = edited.tiny(seed, 6)
  week = replan.week
  planned = planner.replan(week, replan.promised, 0)
  lines = report.text(week, planned, replan.promised).lines().map(line => copy line)
  row = each("", " ", "\t") + each(
    "10:00-11:00  L0  manual  A -> B",
    "9:00-9:30    Someone New   Automatic  the mill->the park ",
  )

  var is_in_a_day = false
  for at in 0..=lines.size {
    (line, text) = (at + 1, (lines[..at] + [row] + lines[at..]).join("\n"))
    if is_in_a_day {
      expect parse(week, text).count(promise => promise.line == line) == 1
    } else {
      expect parse(week, text) fails Mistake { line, .. }
    }

    if lines.get(at) is some(next) and not (next.is_empty() or next.starts_with(" ")) {
      is_in_a_day = next.contains("day: ")
    }
  }
}

test "a line that a plan never has is a mistake" {
  line = each(
    "  10:00  Bo  manual  Mill -> Mill",
    "  11:00-10:00  Bo  manual  Mill -> Mill",
    "  10:00-11:00 Bo manual Mill -> Mill",
    "  10:00-11:00  manual  Mill -> Mill",
    "  10:00-11:00  Bo  bus  Mill -> Mill",
    "  10:00-11:00  Bo  Cy  manual  Mill -> Mill",
    "  10:00-11:00  Bo  manual",
    "  10:00-11:00  Bo  manual  Mill",
    "  10:00-11:00  Bo  manual  Mill ->",
    "  10:00-11:00  Bo  manual  Mill -> Mill  paid",
    "  10:00-11:00  (lunch)",
    "  noon  (break)",
    "# a remark",
    "Ann Price, Funday: 1h",
    ", Monday: 1h",
    "Note, Monday: ring Bo",
    "Booked by phone",
    "Kept for later",
  )
  expect parse(school(), "Ann Price, Monday: 1h\n{line}\n{totals}") fails Mistake { line: 2, .. }
}

test "a lesson with no day above it, or a line that isn't UTF-8, is a mistake" {
  row = "10:00-11:00  Bo  manual  Mill -> Mill\n"
  above = each("\n\n", "Ann, Monday: 1h\n{totals}", "Ann, Monday: 1h\nChanges\n")
  expect parse(school(), above + row + totals) fails Mistake { line: 3, .. }
  expect parse(school(), concat([totals, [u8(0xff)]])) fails Mistake { line: 2, .. }
}

test "a plan has to have its Booked line" {
  (text, line) = each(("", 1), ("Ann, Monday: 1h\n\nKept 1 of 1 promised lesson.\n", 3))
  expect parse(school(), text) fails Mistake { line, message: `this plan has no "Booked" line` }
}
