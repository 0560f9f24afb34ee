// Reads one of a plan's lesson rows, such as "09:00-10:00  Bea  manual  Mill -> Park".
import unicode
import ./names { Names }
import ./promises { Lesson, Promise, Spelling }
import ./times { Span }
import ./week { InstructorId, LearnerId, PlaceId, Transmission, Week }

// The names that the week has.
pub data Known { learners: Names, instructors: Names, places: Names }

pub fn Known.new(week: Week) -> Known {
  Known {
    learners: Names.of(week.learners.map(each => each.name)),
    instructors: Names.of(week.instructors.map(each => each.name)),
    places: Names.of(week.places),
  }
}

// What a row says by itself. Its instructor and its day come from the heading above it.
pub type Row {
  hours: Span,  // These are on Monday, whatever the day.
  learner: Text,
  car: Transmission,
  trips: List<Trip>,  // A place's name may have an arrow of its own, which gives several readings.
} where not trips.is_empty()

pub data Heading { instructor: Text, day: Int }

data Trip { pickup: Text, dropoff: Text }

const between_cells = "  "

// Returns none if the line isn't a lesson row.
pub fn parse(known: Known, text: Str) -> Row? {
  cells = cells_of(text)
  if cells.size < 3 { return none }
  hours = try times.parse_hours(cells[0])
  (learner, car, places) = try cut_at_car(cells[1..])
  if not could_be_name(known.learners, learner) { return none }
  trips = read_trips(known.places, places)
  if trips.is_empty() { none } else { Row { hours, learner, car, trips } }
}

fn cells_of(text: Str) -> List<Str> {
  text.split_text(between_cells).map(cell => unicode.trim(cell)).filter(cell => not cell.is_empty())
}

// Returns what's before the car, the car, and what's after it. The learner's name usually fills one
// cell, but in an older plan it may have two spaces in a row.
fn cut_at_car(cells: [Str]) -> (Text, Transmission, Text)? {
  for at in 1..cells.size {
    car = read_car(cells[at]) else continue
    return (cells[..at].join(between_cells), car, cells[at + 1..].join(between_cells))
  }

  // A name that's all direction marks is printed as nothing. This comes last, since the first cell
  // could also be a learner called "manual".
  ("", try read_car(cells[0]), cells[1..].join(between_cells))
}

fn read_car(cell: Str) -> Transmission? { Transmission.from_name(cell.lower_ascii()) }

// Each way to cut the text into two places at an arrow, from left to right.
fn read_trips(places: Names, text: Str) -> List<Trip> {
  parts = text.split_text("->")
  var trips = List<Trip>()
  for arrow in 1..parts.size {
    trip = Trip {
      pickup: unicode.trim(parts[..arrow].join("->")),
      dropoff: unicode.trim(parts[arrow..].join("->")),
    }

    if could_be_name(places, trip.pickup) and could_be_name(places, trip.dropoff) {
      trips.push(trip)
    }
  }

  trips
}

// A row may name a person or a place that the week no longer has, but only in exactly one cell.
fn could_be_name(names: Names, text: Str) -> Bool {
  is_one_cell = not text.is_empty() and not text.contains(between_cells)
  is_one_cell or names.find_printed(text) is not none
}

// Takes the first reading that a request allows, or else the first of all.
pub fn Row.promise(self, week: Week, known: Known, heading: Heading, line: Int) -> Promise {
  readings = @trips.map(trip => {
    spelling = Spelling {
      learner: @learner,
      instructor: heading.instructor,
      pickup: trip.pickup,
      dropoff: trip.dropoff,
    }

    Promise { line, lesson: known.lesson(spelling, @hours.days_later(heading.day), @car), spelling }
  })

  // This saves looking through the requests for nearly every row.
  if readings.size == 1 { return readings[0] }
  readings.first_where(each => week.requests.any(request => each.lesson.is_allowed_by(request)))
    else readings[0]
}

fn Known.lesson(self, spelling: Spelling, span: Span, car: Transmission) -> Lesson {
  Lesson {
    learner: @learners.find_printed(spelling.learner).map(number => LearnerId(number)),
    instructor: @instructors.find_printed(spelling.instructor).map(number => InstructorId(number)),
    span,
    car,
    pickup: @places.find_printed(spelling.pickup).map(number => PlaceId(number)),
    dropoff: @places.find_printed(spelling.dropoff).map(number => PlaceId(number)),
  }
}
