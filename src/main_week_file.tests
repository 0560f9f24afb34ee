// Runs the command on weeks whose places, people or comments could be misread.
import server/scenarios
import ./main { Command, expect_mistake, expect_output }
import ./samples { bea_at_one, lesson_blocks, school }

const people = "instructor Ann\nmanual Mon 09:00-12:00\nlearner Bea\ncap 2h\nlearner Carl\ncap 2h\n"

test "two addresses in quotes don't chain at the name of their town" with scenarios {
  lessons = lesson_blocks([
    `Bea | 1h30m | manual | Mon 09:00-10:30 | "12 Elm Road, Leeds" | "12 Elm Road, Leeds"`,
    `Carl | 1h | manual | Mon 10:30-11:30 | "9 Oak Close, Leeds" | "9 Oak Close, Leeds"`,
  ])
  week = school + people + lessons
  expect_output(Command { week }, """
    Ann, Monday: 1h30m
      09:00-10:30  Bea  manual  12 Elm Road, Leeds -> 12 Elm Road, Leeds

    Not booked
      Carl, 1h manual (line 15): its places don't chain with the lessons around any free time

    Booked 1 of 2 lessons, 1h30m of 2h30m.

    """)
}

test "quotes of either kind aren't part of a place's name" with scenarios {
  lessons = lesson_blocks([
    `Bea | 1h | manual | Mon 09:00-10:00 | Mill | Station, “12 Elm Road, Leeds”`,
    `Carl | 1h | manual | Mon 10:00-11:00 | "12 elm road, leeds" , Park | "mill"`,
  ])
  week = school + people + lessons
  expect_output(Command { week }, """
    Ann, Monday: 2h
      09:00-10:00  Bea   manual  Mill -> 12 Elm Road, Leeds
      10:00-11:00  Carl  manual  12 Elm Road, Leeds -> Mill

    Booked 2 of 2 lessons, 2h of 2h.

    """)
}

test "an address with just one of its quotes is refused" with scenarios {
  (places, message) = each(
    (`"12 Elm Road, Leeds | Mill`, `line 13: "pickup" has a quote that's never closed`),
    (`Mill | 12 Elm Road, Leeds"`, `line 14: "dropoff" has a quote that doesn't start an item`),
  )
  lessons = lesson_blocks(["Bea | 1h | manual | Mon 09:00-10:00 | {places}"])
  week = school + people + lessons
  expect_mistake(Command { week }, message)
}

test "a place that isn't on the school's list is refused" with scenarios {
  listing = school + `places "12 Elm Road, Leeds", Mill` + "\n"
  (pickup, unknown) = each(
    ("12 Elm Road, Leeds", "12 Elm Road"),
    ("Mill # by the gate", "Mill # by the gate"),
    ("Leeds", "Leeds"),
  )
  lessons = lesson_blocks(["Bea | 1h | manual | Mon 09:00-10:00 | {pickup} | Mill"])
  week = listing + people + lessons
  expect_mistake(Command { week }, "line 14: \"{unknown}\" isn't one of the school's places")
}

test "an unlisted place is refused in an unbookable lesson, with the list last" with scenarios {
  lessons = lesson_blocks(["Bea | 1h | automatic | Mon 09:00-10:00 | Mill | Mill, Staton"])
  week = people + lessons + school + "places Mill, Station"
  expect_mistake(Command { week }, `line 12: "Staton" isn't one of the school's places`)
}

test "a place is printed as the school's list first spells it" with scenarios {
  lessons = lesson_blocks([
    `Bea | 1h | manual | Mon 09:00-10:00 | "12 elm road, leeds" | station`,
    `Carl | 1h | manual | Mon 10:00-11:00 | STATION | mill`,
  ])
  list = """
    places Station, "12 Elm Road, Leeds"
    places Mill, Park, station
    """
  week = people + lessons + school + list
  expect_output(Command { week }, """
    Ann, Monday: 2h
      09:00-10:00  Bea   manual  12 Elm Road, Leeds -> Station
      10:00-11:00  Carl  manual  Station -> Mill

    Booked 2 of 2 lessons, 2h of 2h.

    """)
}

test "a trainee isn't booked to teach herself" with scenarios {
  lessons = lesson_blocks(["ann | 1h | manual | Mon 09:00-10:00 | Mill | Mill"])
  trainee = "learner ann\ncap 1h\n"
  (entries, message) = each(
    (people + trainee, `line 9: "ann" is already on line 3`),
    (trainee + people, `line 5: "Ann" is already on line 3`),
  )
  week = school + entries + lessons
  expect_mistake(Command { week }, message)
}

test "an instructor's hours aren't given to another by a # before the heading" with scenarios {
  instructors = """
    instructor Ann
      manual Mon 09:00-12:00
    #Instructor Raj
      # off sick

      manual Mon 13:00-17:00

    """
  week = school + instructors + bea_at_one
  expect_mistake(
    Command { week },
    "line 5: this instructor is commented out, but line 8 below isn't",
  )
}

test "a remark after an instructor's name doesn't make a new person" with scenarios {
  week = school + "instructor Ann # off from Thursday\n  manual Mon 13:00-17:00\n" + bea_at_one
  expect_mistake(
    Command { week },
    `line 3: an instructor's name can't have a "#", so put a remark on a line of its own`,
  )
}
