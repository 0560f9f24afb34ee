// Short ways to write weeks and bookings in tests.
import ./times
import ./week { Booking, InstructorId, PlaceId, RequestId, Week }
import ./week_file

// A lesson's block, from a row such as "Bo | 1h | manual | Mon 09:00-12:00 | Mill | Park".
fn lesson_block(row: Str) -> Text {
  [learner, length, car, when, pickup, dropoff] = row.split('|').list() else panic("six cells")
  "lesson {learner}\nlength {length}\ncar {car}\ntimes {when}\npickup {pickup}\ndropoff {dropoff}\n"
}

pub fn lesson_blocks(rows: [Str]) -> Text { rows.map(row => lesson_block(row)).join("") }

pub fn learner_blocks(names: [Str], cap: Str) -> Text {
  names.map(name => "learner {name}\ncap {cap}\n").join("")
}

pub const school = "school\nbreak 30m after 3h\n"

pub const bea_at_one = """
  learner Bea
    cap 2h
  lesson Bea
    length 1h
    car manual
    times Mon 13:00-14:00
    pickup Mill
    dropoff Park

  """

// A whole file. An instructor is as in "Ann | Mon 09:00-12:00", and has a manual car. They need a
// break after 4h, and each learner's cap is 2h.
pub fn week_text(instructors: [Str], learners: [Str], lessons: [Str]) -> Text {
  "school\nbreak 30m after 4h\n"
    + instructors.map(row => instructor_block(row)).join("")
    + learner_blocks(learners, "2h")
    + lesson_blocks(lessons)
}

fn instructor_block(row: Str) -> Text {
  [name, hours] = row.split('|').list() else panic("two cells")
  "instructor {name.trim()}\nmanual {hours.trim()}\n"
}

// The file for Ann's Monday morning.
pub fn morning(learners: [Str], lessons: [Str]) -> Text {
  week_text(["Ann | Mon 09:00-12:00"], learners, lessons)
}

// `people` is the rest of the file, with ";" for a new line.
pub fn week_of(people: Str, lessons: [Str]) -> Week {
  week_file.parse(people.replace(";", "\n") + "\n" + lesson_blocks(lessons))
}

// `row` is as in "Ann | Mon 09:00-10:00 | Mill | Park".
pub fn booking(week: Week, request: Int, row: Str) -> Booking {
  [name, when, pickup, dropoff] = row.split('|').map(cell => cell.trim()) else panic("four cells")
  instructor = week.instructors.find_where(each => each.name == name) else panic("an instructor")
  Booking {
    request: RequestId(request),
    learner: week.requests[RequestId(request)].learner,
    instructor: InstructorId(instructor),
    span: (times.parse_spans(when) else panic("a span"))[0],
    pickup: place(week, pickup),
    dropoff: place(week, dropoff),
  }
}

fn place(week: Week, name: Str) -> PlaceId {
  PlaceId(week.places.find_where(each => each == name) else panic("a place"))
}
