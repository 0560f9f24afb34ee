import ./drawn
import ./planner
import ./samples { booking, week_of }

fn school() -> Week {
  people =
    "instructor Ann Price; break 30m after 3h; manual Mon-Tue 09:00-17:00; learner Bo; cap 3h"
  week_of(people, [`Bo | 1h | manual | Mon-Tue 09:00-17:00 | Mill | "12 Elm Road, Leeds"`])
}

const totals = "Booked 1 of 1 lesson, 1h of 1h.\n"

fn expect_read_back(week: Week) {
  planned = planner.plan(week, 0)
  expect parse(week, report.text(week, planned)).map(promise => promise.lesson)
    == planned.bookings.map(each => promises.lesson_of(week, each))
}

test "a printed plan is read back as its lessons" (seed: u32) {
  expect_read_back(
    each(drawn.tiny_week(seed, 12, day: Int(seed) % 6), drawn.ordinary_week(seed, 30))
  )
}

test "that holds for names that look like other things, or don't print as they're written" {
  name = each(
    "Price, Monday: 1h",
    "Changes",
    "(break)",
    "manual",
    "A -> B",
    "->",
    "# 1",
    "09:00-10:00 X",
    "X\u{1b}",
    "\u{200e}X",
    "X\u{202e}",
    "X \u{200e} Y",
    "X \u{200e}",
    "\u{200e}",
    "\u{200b}",
  )
  (instructor, learner) = each((name.replace("#", "No."), "Bo"), ("Ann", name))
  people = "instructor {instructor}; break 1h after 9h; manual Mon 09:00-12:00;"
    + "learner {learner}; cap 2h"
  place = if name.has(',') { "\"{name}\"" } else { copy name }
  lesson = "{learner} | 1h | manual | Mon 09:00-12:00 | {place} | {place}"
  expect_read_back(week_of(people, [lesson, lesson, lesson]))
}

test "an edited plan keeps its spellings, and everything but its lessons is ignored" {
  text = """
    ann price, Monday: 200h
      09:00-09:10  (wait)

    9:15-10:15     BO  Manual   mill  ->  12 elm road, leeds
    Not booked
      10:15-11:15  Bo  manual  Mill -> Mill
    Changes
      Bo: now Mon 09:00-10:00 with Ann Price, manual, Mill -> Mill
    Booked 9 of 1,000 lessons, 1h of 900h.
    Kept 1 of 1 promised lesson.
    Raj, Sun:
      23:00-24:00  Cy  automatic  Pier -> Mill
    """
  week = school()
  promised = parse(week, "\u{feff}" + text.replace("\n", each("\n", "\r\n", "\r")))
  kept = booking(week, 0, "Ann Price | Mon 09:15-10:15 | Mill | 12 Elm Road, Leeds")
  unknown = Lesson {
    learner: none,
    instructor: none,
    span: Span { start: 10020, end: 10080 },
    car: :automatic,
    pickup: none,
    dropoff: PlaceId(0),
  }

  expect promised.map(promise => promise.lesson) == [promises.lesson_of(week, kept), unknown]
  expect promised[0].spelling == Spelling {
    learner: "BO",
    instructor: "ann price",
    pickup: "mill",
    dropoff: "12 elm road, leeds",
  }
}

test "any other line is a mistake" {
  line = each(
    "  10:00  Bo  manual  Mill -> Mill",
    "  11:00-10:00  Bo  manual  Mill -> Mill",
    "  10:00-11:00 Bo manual Mill -> Mill",
    "  10:00-11:00  manual  Mill -> Mill",
    "  10:00-11:00  Bo  bus  Mill -> Mill",
    "  10:00-11:00  Bo  Cy  manual  Mill -> Mill",
    "  10:00-11:00  Bo  manual",
    "  10:00-11:00  Bo  manual  Mill",
    "  10:00-11:00  Bo  manual  Mill ->",
    "  10:00-11:00  Bo  manual  Mill -> Mill  paid",
    "  10:00-11:00  (lunch)",
    "  noon  (break)",
    "# a remark",
    "Ann Price, Funday: 1h",
    "Note, Monday: ring Bo",
    "Booked by phone",
    "Kept for later",
  )
  expect parse(school(), "Ann Price, Monday: 1h\n{line}\n{totals}") fails Mistake { line: 2, .. }
}

test "so is a lesson with no day above it, and a line that isn't UTF-8" {
  row = "10:00-11:00  Bo  manual  Mill -> Mill\n"
  above = each("\n\n", "Ann, Monday: 1h\n{totals}", "Ann, Monday: 1h\nChanges\n")
  expect parse(school(), above + row + totals) fails Mistake { line: 3, .. }
  expect parse(school(), concat([totals, [u8(0xff)]])) fails Mistake { line: 2, .. }
}

test "a plan has to have its Booked line" {
  (text, line) = each(("", 1), ("Ann, Monday: 1h\n\nKept 1 of 1 promised lesson.\n", 3))
  expect parse(school(), text) fails Mistake { line, message: `this plan has no "Booked" line` }
}
