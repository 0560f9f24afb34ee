// Runs the command on a week with no PLAN, and checks what's booked and why the rest isn't.
import server/scenarios { run_command }
import ./drawn
import ./main { Command, expect_output, with_files }
import ./printed
import ./samples { learner_blocks, lesson_blocks, school, week_text }
import ./week { Week }
import ./written

test "a lesson is refused for the break, for its length or for the car" with scenarios {
  instructor = "instructor Ann\nmanual Mon 09:00-13:00\nbreak 20m after 2h\n"
  lessons = lesson_blocks([
    "Bea | 2h | manual | Mon 09:00-11:00 | Mill | Park",
    "Carl | 1h | manual | Mon 11:00-12:19 | Park | Mill",
    "Dee | 2h30m | manual | Mon 09:00-13:00 | Mill | Mill",
    "Ed | 1h | automatic | Mon 09:00-13:00 | Park | Mill",
  ])
  learners = learner_blocks(["Bea", "Carl", "Dee", "Ed"], "4h")
  week = school + instructor + learners + lessons
  expect_output(Command { week }, """
    Ann, Monday: 2h
      09:00-11:00  Bea  manual  Mill -> Park

    Not booked
      Carl, 1h manual (line 20): wherever it would fit, the instructor would work too long without a break
      Dee, 2h30m manual (line 26): it's longer than any suitable instructor may work without a break
      Ed, 1h automatic (line 32): no instructor has that kind of car this week

    Booked 1 of 4 lessons, 2h of 6h30m.

    """)
}

test "a learner needs time to travel from one instructor to another" with scenarios {
  instructors = "instructor Ann\nmanual Mon 09:00-11:00\ninstructor Raj\nmanual Mon 11:00-13:00\n"
  lessons = lesson_blocks([
    "Bea | 2h | manual | Mon 09:00-11:00 | Mill | Park",
    "Bea | 1h | manual | Mon 11:00-12:19 | Pier | Mill",
  ])
  week = school + "travel 20m\n" + instructors + learner_blocks(["Bea"], "4h") + lessons
  expect_output(Command { week: week.replace("\n", "\r\n") }, """
    Ann, Monday: 2h
      09:00-11:00  Bea  manual  Mill -> Park

    Raj, Monday: no lessons

    Not booked
      Bea, 1h manual (line 16): wherever it would chain, the learner is in another lesson or within 20m of one elsewhere

    Booked 1 of 2 lessons, 2h of 3h.

    """)
}

test "a chain runs on over midnight, until there's been a night" with scenarios {
  instructor = "instructor Ann\nmanual Mon 22:00-24:00, Tue 00:00-02:00, Wed 09:00-10:00\n"
  lessons = lesson_blocks([
    "Bea | 2h | manual | Mon 22:00-24:00 | Mill | Park",
    "Carl | 30m | manual | Tue 00:00-00:59 | Pier | Pier",
    "Dee | 1h | manual | Wed 09:00-10:00 | Pier | Mill",
  ])
  week = school + instructor + learner_blocks(["Bea", "Carl", "Dee"], "4h") + lessons
  expect_output(Command { week }, """
    Ann, Monday: 2h
      22:00-24:00  Bea  manual  Mill -> Park

    Ann, Tuesday: no lessons

    Ann, Wednesday: 1h
      09:00-10:00  Dee  manual  Pier -> Mill

    Not booked
      Carl, 30m manual (line 17): its places don't chain with the lessons around any free time

    Booked 2 of 3 lessons, 3h of 3h30m.

    """)
}

test "--effort 0 is first come, first served" with scenarios {
  lessons = [
    "Bea | 1h | manual | Mon 09:00-10:00 | Mill | Park",
    "Carl | 2h | manual | Mon 09:00-11:00 | Mill | Mill",
  ]
  stdout = """
    Ann, Monday: 1h
      09:00-10:00  Bea  manual  Mill -> Park

    Not booked
      Carl, 2h manual (line 15): every suitable instructor is booked at its times

    Booked 1 of 2 lessons, 1h of 3h.

    """
  week = week_text(["Ann | Mon 09:00-11:00"], ["Bea", "Carl"], lessons)
  expect_output(Command { week, options: "--effort 0" }, stdout)
}

// Takes a week from the file's text to the printed text, and holds that against the rules.
fn expect_sound_output(week: Week, seed: Int, effort: Int) {
  file = written.file(week, seed, lists_places: seed % 2 == 1)
  with_files(file.text, () => {
    run = run_command("week --effort {effort}")
    expect run.exit_code == 0 and run.stderr == ""
    printed.expect_sound(file.meaning, run.stdout)
  })
}

test "what's printed keeps the rules, and accounts for every request" (seed: u32) with scenarios {
  set_time_limit(120s)
  expect_sound_output(drawn.ordinary_week(seed, 30 - Int(seed) % 31), seed, effort: 0)
  expect_sound_output(drawn.tiny_week(seed, 12, day: Int(seed) % 6), seed, effort: 0)
}

test "what's printed after a search keeps the rules" (seed: u32) with scenarios {
  set_time_limit(120s)
  expect_sound_output(drawn.ordinary_week(seed, 30), seed, effort: 1)
}
