import random
import unicode
import ./drawn
import ./written

const sample = """
  lesson bo
    length 1h30m
    car Automatic
    times Tue 10:00-11:00, Tue 09:00-10:00
    pickup Mill, Park, mill
    dropoff PARK
  school
    break 30m after 3h
    travel 20m
  instructor Ann
    manual Mon-Tue 09:00-12:00
    automatic Tue 11:00-13:00
  instructor Cy
    break 1h after 2h 30m
  learner Al
    cap 0h
  learner Bo
    cap 2h
  """

test "every part of a file is read" {
  expect parse(sample) == Week {
    instructors: [
      Instructor {
        name: "Ann",
        shifts: [
          Shift { span: Span { start: 540, end: 720 }, car: :manual },
          Shift { span: Span { start: 1980, end: 2160 }, car: :manual },
          Shift { span: Span { start: 2100, end: 2220 }, car: :automatic },
        ],
        breaks: BreakRule { length: 30, after: 180 },
      },
      Instructor { name: "Cy", shifts: [], breaks: BreakRule { length: 60, after: 150 } },
    ],
    learners: [Learner { name: "Al", cap: 0 }, Learner { name: "Bo", cap: 120 }],
    requests: [
      Request {
        line: 1,
        learner: LearnerId(1),
        length: 90,
        car: :automatic,
        times: [Span { start: 1980, end: 2100 }],
        pickups: [PlaceId(0), PlaceId(1)],
        dropoffs: [PlaceId(1)],
      },
    ],
    places: ["Mill", "Park"],
    travel: 20,
  }
}

test "a file whose lines end with a carriage return isn't taken for one long comment" {
  text = "# This week\n{sample}"
  expect parse(text.replace("\n", "\r")) == parse(text)
}

test "an empty file is an empty week, with the default travel time" {
  expect parse("") == Week { instructors: [], learners: [], requests: [], places: [], travel: 15 }
}

// Places are numbered as they're first seen, so this numbers them as `known` does.
fn with_places(take week: Week, known: [Text]) -> Week {
  numbers = week.places.map(name => {
    PlaceId(known.find_where(each => each.equals_no_case_ascii(name)) else panic("a known place"))
  })

  for edit request in week.requests {
    request.pickups = request.pickups.map(place => numbers[Int(place)]).sorted()
    request.dropoffs = request.dropoffs.map(place => numbers[Int(place)]).sorted()
  }

  week.places = known
  week
}

test "a week is read back, however it's written" (seed: u32) {
  week = each(drawn.tiny_week(seed, 8, day: Int(seed) % 6), drawn.ordinary_week(seed, 8))
  file = written.file(week, seed)
  expect with_places(parse(file.text), week.places) == with_places(file.meaning, week.places)
}

// The planner never looks at a place's name, so it makes the same bookings from both weeks.
test "a list of places changes nothing in the week but their spellings" (seed: u32) {
  week = drawn.ordinary_week(seed, 8)
  text = written.file(week, seed, lists_places: true).text
  plain = parse(text.replace("  places ", "# places "))
  spellings = plain.places.map(name => {
    week.places.first_where(each => each.equals_no_case_ascii(name)) else panic("a known place")
  })

  expect parse(text) == Week { ..plain, places: spellings }
}

test "any place that's left off the list is reported, at a line that names it" (seed: u32) {
  week = drawn.ordinary_week(seed, 4)
  place = week.places[each(0..3)]
  text = written.file(week, seed, lists_places: true).text.replace("\r\n", "\n")
  lines = text.split_in(ascii_set("\r\n")).map(line => {
    if line.starts_with("  places ") { line.replace(place, "Old {place}") } else { copy line }
  })

  _ = parse(lines.join("\n")) catch mistake {
    line = lines[mistake.line - 1]
    as_written = if line.contains(place) { place } else { place.upper_ascii() }
    expect names_place(line, place)
    expect mistake.message == "\"{as_written}\" isn't one of the school's places"
    return
  }

  expect not lines.any(line => names_place(line, place))
}

fn names_place(line: Str, place: Str) -> Bool {
  (line.starts_with("  pickup ") or line.starts_with("  dropoff "))
    and line.lower_ascii().contains(place.lower_ascii())
}

table Role   | line: Str {
  instructor | "break 1h after 1h"
  learner    | "cap 1h"
}

fn Role.block(self, name: Str) -> Text { "{@name} {name}\n{@line}\n" }

data Entry { role: Role, person: Int, is_in_capitals: Bool }

test "people are read if their names differ, or else the first repeat is reported" (
  entries: List<Entry>,
) {
  names =
    entries.map(entry => "{if entry.is_in_capitals { "BO" } else { "Bo" }} {entry.person % 8}")
  text = List.filled_by(entries.size, at => entries[at].role.block(names[at])).join("")
  for at, name in names {
    earlier = names[..at].find_where(each => each.equals_no_case_ascii(name)) else continue
    expect parse(text) fails Mistake {
      line: 2 * at + 1,
      message: "\"{name}\" is already on line {2 * earlier + 1}",
    }

    return
  }

  week = parse(text)
  expect week.instructors.size + week.learners.size == entries.size
}

// Whether a file that has both names takes them for one. Places, the school's list of them and
// people have to agree on that.
fn are_one_name(first: Str, second: Str) -> Bool {
  lesson = "lesson {first}\nlength 1h\ncar manual\ntimes Mon 09:00-10:00\n"
  text = "learner {first}\ncap 1h\n{lesson}pickup {first}\ndropoff {second}"
  is_one_place = parse(text).places.size == 1
  listed: List<Text> = parse("{text}\nschool\nplaces {first}").places catch _ { [] }
  expect listed == if is_one_place { [first] } else { [] }
  for earlier in Role.all {
    for later in Role.all {
      _ = parse(earlier.block(first) + later.block(second)) catch mistake {
        expect is_one_place and mistake.message.ends_with("is already on line 1")
        continue
      }

      expect not is_one_place
    }
  }

  is_one_place
}

test "no kind of space and no invisible character tells two names apart" {
  for code in u32(0)..=0x10ffff {
    char = Char.of(code) else continue
    if char.is_space() and char is not '\n' | '\r' {
      expect are_one_name("Bo Lee", "{char}Bo{char}{char}Lee{char}")
    } else if unicode.is_default_ignorable(char) {
      expect are_one_name("Bo Lée", "{char} B{char}o {char} Le{char}\u{301}e{char}")
    }
  }
}

test "accents and hyphens tell names apart, but kinds of apostrophe or control character don't" {
  expect are_one_name("O'Neil", each("O’Neil", "O‘Neil", "OʼNeil"))
  expect are_one_name("Bo\u{1}", each("Bo\u{1b}", "Bo\u{fffd}"))
    and not are_one_name("Bo\u{1}", "Bo")
  expect not are_one_name("1 2 René's", each("12 René's", "1 2 Rene's", "1 2 Renés", "1-2 René's"))
}

// Returns the mistake that's reported after one edit of the sample.
fn mistake_after(from: Str, to: Str) -> Text {
  _ = parse(sample.replace(from, to)) catch e { return "{e.line}: {e.message}" }
  "none"
}

test "each mistake is reported with its line" {
  expect mistake_after("lesson bo", "lesson Di") == `1: there's no learner called "Di"`
  expect mistake_after("1h30m", "0m")
    == `2: expected a time such as 45m or 1h30m, from 1m to 168h, but found "0m"`
  expect mistake_after("Automatic", "auto") == `3: expected manual or automatic, but found "auto"`
  expect mistake_after("10:00-11:00", "11:00-10:00").starts_with("4: expected days and hours")
  expect mistake_after("dropoff PARK", "") == `1: this lesson needs a "dropoff" line`
  expect mistake_after("30m after 3h", "30m")
    == `8: expected a rule such as 30m after 3h, but found "30m"`
  expect mistake_after("break 30m after 3h", "")
    == `10: this instructor or the school needs a "break" line`
  expect mistake_after("instructor Cy", "school") == "13: the school is already on line 7"
  expect mistake_after("instructor Cy", "instructor ANN") == `13: "ANN" is already on line 10`
  expect mistake_after("learner Al", "learner bo") == `17: "Bo" is already on line 15`
  expect mistake_after("cap 2h", "cap 2")
    == `18: expected a time such as 3h, up to 168h, but found "2"`
  expect mistake_after("cap 2h", "") == `17: this learner needs a "cap" line`
}

test "a word that's added to any line changes the week, or is refused" (seed: u32) {
  text = written.file(drawn.ordinary_week(seed, 2), seed).text
  lines = text.split_in(ascii_set("\r\n")).map(line => copy line)
  week = parse(lines.join("\n"))
  for at, line in lines {
    if line.starts_with("#") { continue }
    edited = lines[..at] + ["{line} Lane"] + lines[at + 1..]
    expect (parse(edited.join("\n")) catch _ { continue }) != week
  }
}

fn lines_of(week: Week, seed: Int) -> List<Text> {
  written.file(week, seed).text
    .replace("\r\n", "\n")
    .replace("\r", "\n")
    .lines()
    .map(line => copy line)
}

test "commenting out an instructor takes away just them, or else it's refused" (seed: u32) {
  var rng = random.new(seed)
  lines = lines_of(drawn.ordinary_week(seed, 2), seed)
  week = parse(lines.join("\n"))
  signs = each("#", "# ", "  ## ", "# #\t", "#\u{a0}")
  for who, instructor in week.instructors {
    heading = lines.find("instructor {instructor.name}") else panic("a heading")
    var edited = copy lines, is_whole = true
    edited[heading] = signs
      + if rng.chance(0.5) { lines[heading] } else { lines[heading].upper_ascii() }
    for at in heading + 1..lines.size {
      if not lines[at].starts_with("  ") { break }
      if rng.chance(0.7) { edited[at] = signs + lines[at] } else { is_whole = false }
    }

    if is_whole {
      others = week.instructors[..who] + week.instructors[who + 1..]
      expect parse(edited.join("\n")) == Week { ..week, instructors: others }
    } else {
      line = heading + 1
      expect parse(edited.join("\n")) fails Mistake { line, .. }
    }
  }
}

test "a # inside an instructor's heading never makes a new person" (seed: u32) {
  lines = lines_of(drawn.ordinary_week(seed, 2), seed)
  for at, heading in lines {
    if not heading.starts_with("instructor ") { continue }
    line = at + 1
    for column in 1..=heading.size {
      edited = lines[..at] + ["{heading[..column]}#{heading[column..]}"] + lines[line..]
      expect parse(edited.join("\n")) fails Mistake { line, .. }
    }
  }
}

test "a damaged file is read or refused, and never crashes" (position: u16, new_byte: u8?) {
  var contents = copy sample.bytes
  at = Int(position) % contents.size
  if new_byte is some(byte) { contents[at] = byte } else { contents.truncate(at) }
  _ = parse(contents) catch Mistake(mistake) {
    expect 1 <= mistake.line <= 19
    return
  }
}
