import ./edited { Replan }
import ./input { Mistake }
import ./plan_file
import ./planner { Plan }
import ./replan_model { is_booked_as }
import ./report
import ./samples { week_of }

// Examples of replanning a whole week.

// Returns the lines from `Changes` on. In `rows`, ";" is a new line.
fn replanned(week: Week, rows: Str, tries: Int) -> List<Text> {
  promised = plan_file.parse(week, rows.replace(";", "\n") + "\nBooked 0 of 0 lessons, 0m of 0m.")
  printed = report.text(week, planner.replan(week, promised, tries), promised)
  changes = printed.cut_text("Changes\n").1 else return []
  changes.cut_text("\n\n").0.lines().map(line => copy line.trim())
}

const ann = "school; break 30m after 4h; instructor Ann; manual Mon-Tue 09:00-17:00;"
const learners = "learner Bo; cap 9h; learner Cy; cap 9h; learner Di; cap 9h; learner Ed; cap 9h"

test "promises share out the requests, whatever their order in the file" {
  wide = "Bo | 1h | manual | Mon-Tue 09:00-17:00 | Mill | Mill"
  narrow = "Bo | 1h | manual | Mon 09:00-17:00 | Mill | Mill"
  week = week_of(ann + learners, each([wide, narrow], [narrow, wide]))
  monday = "Ann, Mon:; 12:00-13:00  Bo  manual  Mill -> Mill;"
  tuesday = "Tue:; 12:00-13:00  Bo  manual  Mill -> Mill"
  tries = each(0, 2000)
  expect replanned(week, "{monday}Ann, {tuesday}", tries).is_empty()
  expect replanned(week, "{monday}Raj, {tuesday}", tries)[0]
    == "Bo: was Tue 12:00-13:00 with Raj, manual, Mill -> Mill (the instructor isn't available)"
}

test "a chain that runs over midnight is kept" {
  people = "instructor Ann; break 30m after 3h; manual Mon 20:00-24:00, Tue 00:00-04:00;"
  week = week_of(people + learners, [
    "Bo | 1h | manual | Mon 20:00-24:00 | Mill | Park",
    "Cy | 1h | manual | Tue 00:00-04:00 | Park | Mill",
  ])
  rows = "Ann, Mon:; 23:00-24:00  Bo  manual  Mill -> Park;"
    + "Ann, Tue:; 00:10-01:10  Cy  manual  Park -> Mill"
  expect replanned(week, rows, each(0, 2000)).is_empty()
}

test "a bridge and a displaced learner come first, even with no search" {
  week = week_of(ann + learners, [
    "Ed | 1h | manual | Mon 09:00-17:00 | Park | Mill, Pier",
    "Ed | 1h | manual | Tue 09:00-10:00 | Mill | Mill",
    "Di | 1h | manual | Tue 09:00-10:00 | Mill | Mill",
    "Bo | 1h | manual | Mon 09:00-17:00 | Mill | Park",
    "Cy | 1h | manual | Mon 09:00-17:00 | Pier | Mill",
  ])
  rows = "Ann, Mon:; 10:00-11:00  Bo  manual  Mill -> Park; 11:00-12:00  Di  manual  Park -> Pier;"
    + "12:00-13:00  Cy  manual  Pier -> Mill"
  expect replanned(week, rows, each(0, 2000)) == [
    "Di: was Mon 11:00-12:00 with Ann, manual, Park -> Pier (no longer asked for)",
    "Di: now Tue 09:00-10:00 with Ann, manual, Mill -> Mill",
    "Ed: now Mon 11:00-12:00 with Ann, manual, Park -> Pier",
  ]
}

test "two waiting lessons bridge a cancellation together" {
  week = week_of(ann + learners, [
    "Bo | 1h | manual | Mon 09:00-17:00 | Mill | Park",
    "Cy | 1h | manual | Mon 09:00-17:00 | Pier | Mill",
    "Di | 1h | manual | Mon 09:00-17:00 | Ford | Pier",
    "Ed | 1h | manual | Mon 09:00-17:00 | Park | Ford",
  ])
  rows = "Ann, Mon:; 09:00-10:00  Bo  manual  Mill -> Park; 12:00-13:00  Cy  manual  Pier -> Mill"
  expect replanned(week, rows, 20_000) == [
    "Di: now Mon 11:00-12:00 with Ann, manual, Ford -> Pier",
    "Ed: now Mon 10:00-11:00 with Ann, manual, Park -> Ford",
  ]
}

test "a day that breaks no rule is kept, even if its lesson could save more elsewhere" {
  week = week_of(ann + learners, [
    "Bo | 1h | manual | Mon 09:00-10:00 | Mill | Mill",
    "Bo | 1h | manual | Mon 10:00-11:00 | Mill | Park",
    "Cy | 1h | manual | Mon 12:00-13:00 | Pier | Pier",
    "Cy | 1h | manual | Mon 14:00-15:00 | Pier | Pier",
    "Di | 1h | manual | Mon-Tue 11:00-12:00 | Park | Pier",
  ])
  rows = "Ann, Mon:; 09:00-10:00  Bo  manual  Mill -> Mill; 10:00-11:00  Bo  manual  Mill -> Park;"
    + "12:00-13:00  Cy  manual  Pier -> Pier; 14:00-15:00  Cy  manual  Pier -> Pier;"
    + "Ann, Tue:; 11:00-12:00  Di  manual  Park -> Pier"
  lines = replanned(week, rows, each(0, 20_000))
  expect lines.size == 2 and not lines.any(line => line.starts_with("Di"))
}

test "the chain outranks two sound days, if it runs through a day between them that's lost" {
  people = "instructor Ann; break 72h after 168h; manual Mon-Wed 09:00-12:00;"
  week = week_of(people + learners.replace("Cy; cap 9h", "Cy; cap 0h"), [
    "Bo | 1h | manual | Mon 09:00-10:00 | Mill | Park",
    "Cy | 1h | manual | Tue 09:00-10:00 | Park | Pier",
    "Di | 1h | manual | Wed 09:00-10:00 | Pier | Ford",
  ])
  rows = "Ann, Mon:; 09:00-10:00  Bo  manual  Mill -> Park;"
    + "Ann, Tue:; 09:00-10:00  Cy  manual  Park -> Pier;"
    + "Ann, Wed:; 09:00-10:00  Di  manual  Pier -> Ford"
  expect replanned(week, rows, each(0, 2000)) == [
    "Cy: was Tue 09:00-10:00 with Ann, manual, Park -> Pier (no longer fits with the other lessons)",
    "Di: was Wed 09:00-10:00 with Ann, manual, Pier -> Ford (no longer fits with the other lessons)",
  ]
}

// Examples of replanning a week that's under way.

// Monday is day 0.
fn as_of(week: Week, day: Int, hour: Int) -> Week { Week { ..week, from: (day * 24 + hour) * 60 } }

test "any number of later promises give way to a lesson that has begun, but not to one that's due" {
  week = week_of(ann + learners, [
    "Bo | 1h | manual | Mon 09:00-10:00 | Mill | Park",
    "Cy | 1h | manual | Mon 11:00-12:00 | Pier | Pier",
    "Di | 1h | manual | Mon 12:00-13:00 | Pier | Pier",
  ])
  rows = "Ann, Mon:; 09:00-10:00  Bo  manual  Mill -> Park; 11:00-12:00  Cy  manual  Pier -> Pier;"
    + "12:00-13:00  Di  manual  Pier -> Pier"
  (from, lost) = each((9 * 60, "Bo"), (9 * 60 + 1, "Cy Di"))
  lines = replanned(Week { ..week, from }, rows, each(0, 20_000))
  expect lines.map(line => line[..2]).join(" ") == lost
}

test "a sound day gives way if its chain runs back to a lesson that has begun" {
  people = "instructor Ann; break 72h after 168h; manual Mon-Wed 09:00-12:00;"
  week = week_of(people + learners.replace("Cy; cap 9h", "Cy; cap 0h"), [
    "Bo | 1h | manual | Mon 09:00-10:00 | Mill | Park",
    "Cy | 1h | manual | Mon-Tue 10:00-11:00 | Park | Pier",
    "Di | 1h | manual | Wed 09:00-10:00 | Pier | Ford",
    "Ed | 1h | manual | Wed 10:00-11:00 | Ford | Ford",
  ])
  rows = "Ann, Mon:; 09:00-10:00  Bo  manual  Mill -> Park;"
    + "Ann, {each("Mon", "Tue")}:; 10:00-11:00  Cy  manual  Park -> Pier;"
    + "Ann, Wed:; 09:00-10:00  Di  manual  Pier -> Ford; 10:00-11:00  Ed  manual  Ford -> Ford"
  lines = replanned(as_of(week, 0, 10), rows, each(0, 2000))
  expect lines.map(line => line[..2]).join(" ") == "Cy Di Ed"
}

test "under a lower cap, the lesson that's been had stays, though the other is longer" {
  week = week_of(ann + "learner Bo; cap 2h", [
    "Bo | 2h | manual | Mon-Tue 09:00-17:00 | Mill | Mill",
    "Bo | 1h | manual | Mon-Tue 09:00-17:00 | Mill | Mill",
  ])
  rows = "Ann, Tue:; 09:00-11:00  Bo  manual  Mill -> Mill;"
    + "Ann, Mon:; 09:00-10:00  Bo  manual  Mill -> Mill"
  expect replanned(as_of(week, 1, 0), rows, each(0, 2000)) == [
    "Bo: was Tue 09:00-11:00 with Ann, manual, Mill -> Mill (no longer fits with the other lessons)",
  ]
}

test "a lesson that has begun is refused if the file no longer allows it" {
  people = "school; break 30m after 4h; instructor Ann; manual Mon 09:00-17:00; learner Bo; cap 9h"
  (before, after, reason) = each(
    ("Mon 09:00", "Mon 09:01", "the instructor isn't available"),
    ("cap 9h", "cap 59m", "no longer fits with the other lessons"),
    ("after 4h", "after 59m", "no longer fits with the other lessons"),
  )
  week =
    week_of(people.replace(before, after), ["Bo | 1h | manual | Mon 09:00-10:00 | Mill | Mill"])
  rows = "Ann, Mon:; 09:00-10:00  Bo  manual  Mill -> Mill"
  expect replanned(as_of(week, 1, 0), rows, each(0, 2000)) fails Mistake {
    line: 2,
    message: "this lesson has begun, but it can't stay ({reason})",
  }
}

test "a begun lesson that's no longer allowed is reported, and not the chain after it" {
  week = week_of(ann + learners, [
    "Bo | 1h | manual | Mon 09:00-10:00 | Mill | Mill",
    "Bo | 1h | manual | Mon 10:00-11:00 | Mill | Park",
    "Di | 1h | manual | Mon 12:00-13:00 | Pier | Pier",
    "Ed | 1h | manual | Mon 14:00-15:00 | Pier | Pier",
    "Ed | 1h | manual | Mon 15:00-16:00 | Pier | Pier",
  ])
  first = each("", "09:00-10:00  Bo  manual  Mill -> Mill")
  rows = "Ann, Mon:; {first}; 10:00-11:00  Bo  manual  Mill -> Park;"
    + "11:00-12:00  Cy  manual  Park -> Pier; 12:00-13:00  Di  manual  Pier -> Pier;"
    + "14:00-15:00  Ed  manual  Pier -> Pier; 15:00-16:00  Ed  manual  Pier -> Pier"
  expect replanned(as_of(week, 0, 14), rows, each(0, 20_000)) fails Mistake { line: 4, .. }
}

// Drawn weeks and edits, held against the slow models.

// Checks what any plan has to do, and then that the guaranteed promises and the past are kept.
fn expect_sound_replan(replan: Replan, tries: Int) {
  week = replan.week
  planned = planner.replan(week, replan.promised, tries)
  planner.expect_sound(week, planned)
  for lesson in replan_model.guaranteed(week, replan.promised) {
    expect planned.bookings.any(booking => is_booked_as(week, lesson, booking))
      or replan_model.is_cut_off(week, replan.promised, planned.bookings, lesson)
  }

  begun = replan_model.begun(week, replan.promised)
  past = planned.bookings.filter(booking => booking.span.start < week.from)
  expect past.all(booking => begun.any(each => is_booked_as(week, each.lesson, booking)))
  expect begun.all(each => past.any(booking => is_booked_as(week, each.lesson, booking)))
}

test "a replan keeps the rules, and every day that breaks none" (seed: u32) {
  set_time_limit(120s)
  expect_sound_replan(each(edited.tiny(seed, 12), edited.ordinary(seed)), each(0, 2000))
}

test "a midweek replan keeps the rules and the past, and adds nothing to the past" (seed: u32) {
  set_time_limit(120s)
  expect_sound_replan(
    each(edited.tiny(seed, 12), edited.ordinary(seed)).under_way(seed),
    each(0, 2000),
  )
}

fn aims_met(replan: Replan, tries: Int) -> (Int, Int, Int, Int) {
  planned = planner.replan(replan.week, replan.promised, tries)
  replan_model.aims(replan.week, replan.promised, planned.bookings)
}

test "a replan with a search never meets the aims worse than one without" (seed: u32) {
  set_time_limit(120s)
  replan = each(edited.tiny(seed, 12), edited.ordinary(seed))
  expect aims_met(replan, each(30, 2000)) >= aims_met(replan, 0)
}

test "a search loses no promise that an added lesson kept by chance" {
  replan = edited.ordinary(8931)
  expect aims_met(replan, 100) >= aims_met(replan, 0)
}

// The search doesn't promise the best schedule, so these weeks are fixed.
test "tiny replans meet the aims as well as trying every schedule does" {
  set_time_limit(120s)
  var missed = List<Int>()
  for seed in 0..300 {
    replan = edited.tiny(seed, 6)
    best = replan_model.best_aims(replan.week, replan.promised)
    if aims_met(replan, 20_000) != best { missed.push(seed) }
  }

  expect missed == []
}

// The search doesn't promise the best schedule, so these weeks are fixed.
test "tiny replans that are under way meet the aims as well as trying every schedule does" {
  set_time_limit(120s)
  var missed = List<Int>()
  for seed in 0..300 {
    replan = edited.tiny(seed, 6).under_way(seed)
    best = replan_model.best_aims(replan.week, replan.promised)
    if aims_met(replan, 20_000) != best { missed.push(seed) }
  }

  expect missed == []
}
