// Reads the manager's file into a Week. README.md describes the format.
import ./blocks { Block, Field }
import ./input { Mistake }
import ./names { Names, name_key }
import ./times { Length, Minutes, Span }
import ./week {
  BreakRule, Instructor, Learner, LearnerId, PlaceId, Request, Shift, Transmission, Week,
}

const default_travel = 15

data School {
  breaks: BreakRule? = none,
  travel: Length = default_travel,
  places: Names = Names(),  // This is empty if the file doesn't list them.
}

// Fails with an `input.Mistake`. The blocks can come in any order.
pub fn parse(contents: [u8]) -> Week {
  // The planner takes an instructor and a learner to be two people.
  claim if succeeds {
    every instructor in result.instructors {
      every learner in result.learners { name_key(instructor.name) != name_key(learner.name) }
    }
  }

  all = blocks.split(contents)
  school = read_school(all.filter(block => block.kind == :school))
  instructors = all.filter(block => block.kind == :instructor)
  learners = all.filter(block => block.kind == :learner)
  people = all.filter(block => block.kind is :instructor | :learner)
  _ = distinct_names(people)
  prove every block in instructors { people.has(block) and block.kind == :instructor }
  prove every block in learners { people.has(block) and block.kind == :learner }
  prove every a in instructors {
    every b in learners { name_key(a.name) != name_key(b.name) }
  }

  learner_names = distinct_names(learners)

  var places = Names()
  Week {
    instructors: instructors.map(block => read_instructor(block, school)),
    learners: learners.map(block => read_learner(block)),
    requests: all
      .filter(block => block.kind == :lesson)
      .map(block => read_request(block, learner_names, school, edit places)),
    places: places.spellings,
    travel: school.travel,
  }
}

fn distinct_names(people: [Block]) -> Names {
  claim if succeeds {
    every a in people {
      every b in people { a == b or name_key(a.name) != name_key(b.name) }
    }
  }

  var names = Names()
  for at, person in people {
    invariant every a in people[..at] { names.by_key.has(name_key(a.name)) }
    invariant every a in people[..at] {
      every b in people[..at] { a == b or name_key(a.name) != name_key(b.name) }
    }

    if names.find(person.name) is some(earlier) {
      fail person.mistake("\"{person.name}\" is already on line {people[earlier].line}")
    }

    _ = names.intern(person.name)
  }

  names
}

fn read_school(schools: [Block]) -> School {
  block = schools.first() else return School {}
  if schools.get(1) is some(second) {
    fail second.mistake("the school is already on line {block.line}")
  }

  var school = School {}
  if block.optional("break") is some(field) { school.breaks = read_break_rule(field) }
  if block.optional("travel") is some(field) { school.travel = read_length(field) }
  for item in block.items("places") { _ = school.places.intern(item.value) }
  school
}

fn read_instructor(block: Block, school: School) -> Instructor {
  claim if succeeds { result.name == block.name }

  var shifts = List<Shift>()
  for car in Transmission.all {
    for span in read_spans(block.items(car.name)) { shifts.push(Shift { span, car }) }
  }

  breaks = if block.optional("break") is some(field) {
    read_break_rule(field)
  } else {
    school.breaks else fail block.mistake("this instructor or the school needs a \"break\" line")
  }

  Instructor { name: block.name, shifts, breaks }
}

fn read_learner(block: Block) -> Learner {
  claim if succeeds { result.name == block.name }

  field = block.required("cap")
  cap = times.parse_minutes(field.value) else fail expected(field, "a time such as 3h, up to 168h")
  Learner { name: block.name, cap }
}

fn read_request(block: Block, learners: Names, school: School, edit places: Names) -> Request {
  learner =
    learners.find(block.name) else fail block.mistake("there's no learner called \"{block.name}\"")
  Request {
    line: block.line,
    learner: LearnerId(learner),
    length: read_length(block.required("length")),
    car: read_car(block.required("car")),
    times: read_spans(block.required_items("times")),
    pickups: read_places(block.required_items("pickup"), school, edit places),
    dropoffs: read_places(block.required_items("dropoff"), school, edit places),
  }
}

fn read_car(field: Field) -> Transmission {
  Transmission.from_name(field.value.lower_ascii()) else fail expected(field, "manual or automatic")
}

fn read_length(field: Field) -> Length {
  parse_length(field.value)
    else fail expected(field, "a time such as 45m or 1h30m, from 1m to 168h")
}

fn parse_length(text: Str) -> Length? { Length.of(try times.parse_minutes(text)) }

fn read_break_rule(field: Field) -> BreakRule {
  parse_break_rule(field.value) else fail expected(field, "a rule such as 30m after 3h")
}

fn parse_break_rule(text: Str) -> BreakRule? {
  (length, some(after)) = text.cut_text(" after ") else return none
  BreakRule { length: try parse_length(length), after: try parse_length(after) }
}

fn read_spans(items: [Field]) -> List<Span> {
  times.merged(items.flat_map(item => {
    times.parse_spans(item.value) else fail expected(
      item,
      "days and hours in rising order, such as Sat 09:00-12:30 or Mon-Fri 09:00-17:00",
    )
  }))
}

fn read_places(items: [Field], school: School, edit places: Names) -> List<PlaceId> {
  Set.of(items.map(item => PlaceId(places.intern(read_place(item, school))))).keys()
}

// Returns the place as the school's list spells it. Without a list, any name is a place.
fn read_place(item: Field, school: School) -> Text {
  if school.places.spellings.is_empty() { return item.value }
  number = school.places.find(item.value)
    else fail item.mistake("\"{item.value}\" isn't one of the school's places")
  school.places.spellings[number]
}

fn expected(field: Field, wanted: Str) -> Mistake {
  field.mistake("expected {wanted}, but found \"{field.value}\"")
}
