test "lines are grouped under their headings, whatever the spacing and line endings" {
  blocks = split("\u{feff}# A comment\r\nLearner  Bo\tLee \r\n\r\n\tCAP 2h\r\nlesson Flat #2")
  cap = Field { line: 4, keyword: "cap", value: "2h" }
  expect blocks == [
    Block { line: 2, kind: :learner, name: "Bo Lee", fields: [cap] },
    Block { line: 5, kind: :lesson, name: "Flat #2" },
  ]
}

test "a comment is allowed, unless it hides an instructor's heading from the lines below" {
  comment = each(
    "#",
    "# instructors",
    "# instructor: Raj",
    "# the instructor",
    "#instructor#",
    "# learner Bo",
  )
  expect split("instructor Ann\n{comment}\nmanual Mon 09:00-12:00")[0].fields.size == 1
  expect split("# instructor Raj\n\n{comment}\nLearner #2\ncap 1h\n# instructor")[0].name == "#2"
}

test "of two commented headings above one line, the first is reported" {
  expect split("# instructor\n# instructor Raj\nbreak 1h after 2h") fails Mistake { line: 1, .. }
}

test "a list goes on over commas and repeated lines" {
  lesson = split("lesson Bo\npickup Mill, Town Hall\ncar manual\npickup Park")[0]
  expect lesson.items("pickup").map(item => (item.line, item.value))
    == [(2, "Mill"), (2, "Town Hall"), (4, "Park")]
  expect lesson.required_items("dropoff") fails Mistake {
    line: 1,
    message: `this lesson needs a "dropoff" line`,
  }

  expect split("lesson Bo\npickup Mill,")[0].items("pickup") fails Mistake {
    line: 2,
    message: `"pickup" has an empty item`,
  }
}

test "a mistake with quotes says what's wrong" {
  (list, fault) = each(
    (`Mill, “Park, Leeds`, "has a quote that's never closed"),
    (`The "Mill"`, "has a quote that doesn't start an item"),
    (`"Mill" # by the gate`, "needs a comma or the line's end after a closing quote"),
    (`"Mill, Leeds, "Park, Leeds"`, "needs a comma or the line's end after a closing quote"),
    (`Mill, ""`, "has an empty name in quotes"),
    ("“\u{a0}\u{200b}”", "has an empty name in quotes"),
  )
  expect split("lesson Bo\ndropoff {list}")[0].items("dropoff") fails Mistake {
    line: 2,
    message: "\"dropoff\" {fault}",
  }
}

test "quotes mean nothing in a list of times" {
  items = split("lesson Bo\ntimes \"Mon, Tue”")[0].items("times")
  expect items.map(item => item.value) == [`"Mon`, "Tue”"]
}

// What a list of places means, or none if it's a mistake. A comma is outside quotes if an even
// number of them come before it.
fn places_meant(list: [Char]) -> List<Text>? {
  var items: List<Text> = [""], quote_count = 0
  for char in list {
    is_quote = char is '"' | '“' | '”'
    if is_quote { quote_count += 1 }
    if char == ',' and quote_count % 2 == 0 {
      items.push("")
    } else {
      items[items.size - 1].push_char(if is_quote { '"' } else { char })
    }
  }

  var names = List<Text>()
  for item in items {
    name = match item.trim().split('"').list() {
      [plain] => plain
      ["", quoted, ""] => quoted
      else => return none
    }

    if name.is_blank() { return none }
    names.push(name.words().list().join(" "))
  }

  names
}

test "every short list of places is read as it's meant, or refused" {
  chars: List<Char> = ['é', ' ', ',', '"', '“', '”']
  for size in 0..=7 {
    for number in 0..chars.size.pow(size) {
      list = List.filled_by(size, at => chars[number / chars.size.pow(at) % chars.size])
      lesson = split("lesson Bo\npickup " + list.map(char => "{char}").join(""))[0]
      items = lesson.items("pickup") catch mistake {
        expect places_meant(list) is none and mistake.line == 2
        expect mistake.message.contains("quote") or mistake.message.ends_with("an empty item")
        continue
      }

      expect places_meant(list) == items.map(item => item.value)
    }
  }
}

test "a single value has to be given once" {
  lesson = split("lesson Bo\ncar manual\ncar automatic\nlength 1h")[0]
  expect lesson.required("length").value == "1h"
  expect lesson.required("car") fails Mistake {
    line: 3,
    message: `"car" was already given on line 2`,
  }

  expect lesson.required("times") fails Mistake { line: 1, .. }
}

test "words after \"school\" are refused, and not dropped" {
  (text, line, found) = each(
    ("school travel 1h", 1, "travel 1h"),
    ("lesson Bo\ndropoff Mill\n  School Lane", 3, "Lane"),
  )
  expect split(text) fails Mistake {
    line,
    message: "expected \"school\" on a line by itself, but found \"{found}\" after it",
  }
}

test "a line that doesn't belong is refused" {
  expect split("cap 2h") fails Mistake {
    line: 1,
    message: `expected school, instructor, learner or lesson, but found "cap"`,
  }

  expect split("school\ncap 2h") fails Mistake {
    line: 2,
    message: `"cap" isn't one of the school's lines (break, travel, places)`,
  }

  expect split("\ninstructor") fails Mistake {
    line: 2,
    message: `"instructor" needs a person's name after it`,
  }

  expect split([10, 255]) fails Mistake { line: 2, message: "this isn't UTF-8 text" }
}
