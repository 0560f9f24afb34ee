// The printed plan: each instructor's days, the lessons that don't fit, any changes, and the
// totals.
import unicode
import ./changes { Changes }
import ./names { name_key, shown }
import ./planner { LeftOut, Plan }
import ./promises { Promise, Spelling }
import ./times { Span, minutes_text }
import ./week { Booking, Instructor, InstructorId, Transmission, Week }

// `promised` is none for a fresh plan.
pub fn text(week: Week, plan: Plan, promised: List<Promise>? = none) -> Text {
  var sections = List<Text>()
  for who: InstructorId, instructor in week.instructors {
    diary = plan.bookings.filter(booking => booking.instructor == who)
    for day in 0..times.days_per_week {
      shift = instructor.shifts.first_where(each => each.span.day() == day) else continue
      lessons = diary.filter(booking => booking.span.day() == day)
      sections.push(day_text(week, instructor, shift.span.day_name(), lessons))
    }
  }

  if not plan.left_out.is_empty() {
    lines = plan.left_out.map(each => "  {left_out_line(week, plan, each)}\n")
    sections.push("Not booked\n" + lines.join(""))
  }

  var totals = totals_text(week, plan)
  if promised is some(all) {
    changed = changes.between(all, plan.bookings.map(each => promises.lesson_of(week, each)))
    if not changed.was.is_empty() or not changed.now.is_empty() {
      sections.push(changes_text(week, plan, all, changed))
    }

    totals.add("Kept {all.size - changed.was.size} of {all.size.with_noun("promised lesson")}.\n")
  }

  sections.push(totals)
  sections.join("\n")
}

fn day_text(week: Week, instructor: Instructor, day_name: Str, lessons: [Booking]) -> Text {
  heading = "{shown(instructor.name)}, {day_name}"
  if lessons.is_empty() { return "{heading}: no lessons\n" }

  var rows = List<List<Text>>()
  for at, lesson in lessons {
    if at > 0 and lessons[at - 1].span.end < lesson.span.start {
      gap = Span { start: lessons[at - 1].span.end, end: lesson.span.start }
      label = if gap.minutes() >= instructor.breaks.length { "(break)" } else { "(wait)" }
      rows.push(["  {gap.hours_text()}", label])
    }

    rows.push([
      "  {lesson.span.hours_text()}",
      shown(week.learners[lesson.learner].name),
      week.requests[lesson.request].car.name,
      "{shown(week.places[lesson.pickup])} -> {shown(week.places[lesson.dropoff])}",
    ])
  }

  "{heading}: {minutes_text(total_minutes(lessons))}\n" + unicode.format_table(rows, [])
}

fn left_out_line(week: Week, plan: Plan, left_out: LeftOut) -> Text {
  request = week.requests[left_out.request]
  name = shown(week.learners[request.learner].name)
  lesson = "{minutes_text(request.length)} {request.car.name}"
  "{name}, {lesson} (line {request.line}): {reason_text(week, plan, left_out)}"
}

fn reason_text(week: Week, plan: Plan, left_out: LeftOut) -> Text {
  request = week.requests[left_out.request]
  match left_out.reason {
    :times_too_short => "none of its times is as long as the lesson"
    :times_passed => "its times have passed"
    :no_car => "no instructor has that kind of car this week"
    :no_shared_hours => "no instructor with that kind of car works long enough at its times"
    :too_long => "it's longer than any suitable instructor may work without a break"
    :over_cap => {
      cap = minutes_text(week.learners[request.learner].cap)
      booked = total_minutes(plan.bookings.filter(each => each.learner == request.learner))
      "it would exceed the weekly cap of {cap}, with {minutes_text(booked)} booked"
    }
    :instructors_busy => "every suitable instructor is booked at its times"
    :no_chain => "its places don't chain with the lessons around any free time"
    :learner_busy => "wherever it would chain, the learner is in another lesson or within "
      + "{minutes_text(week.travel)} of one elsewhere"
    :needs_break => "wherever it would fit, the instructor would work too long without a break"
  }
}

fn changes_text(week: Week, plan: Plan, promised: [Promise], changed: Changes) -> Text {
  plan_order = Set.of(promised.map(promise => name_key(promise.spelling.learner))).keys()
  used = changed.requests_of_kept(week, plan.bookings)

  // Each line goes with its place in the order: by learner, `was` before `now`, and then by time.
  var lines = List<((Int, Int, Int), Text)>()
  for promise in changed.was {
    lesson = promise.lesson
    rank = if lesson.learner is some(learner) {
      Int(learner)
    } else {
      key = name_key(promise.spelling.learner)
      week.learners.size + (plan_order.find(key) else panic("the promise is in the plan"))
    }

    reason = changes.why_lost(week, used, lesson).words
    line = "{change_line(promise.spelling, "was", lesson.span, lesson.car)} ({reason})"
    lines.push(((rank, 0, lesson.span.start), line))
  }

  for booking in plan.bookings {
    if used.has(booking.request) { continue }
    spelling = Spelling {
      learner: week.learners[booking.learner].name,
      instructor: week.instructors[booking.instructor].name,
      pickup: week.places[booking.pickup],
      dropoff: week.places[booking.dropoff],
    }

    line = change_line(spelling, "now", booking.span, week.requests[booking.request].car)
    lines.push(((Int(booking.learner), 1, booking.span.start), line))
  }

  "Changes\n" + lines.sorted_by(each => each.0).map(each => "  {each.1}\n").join("")
}

fn change_line(names: Spelling, verb: Str, span: Span, car: Transmission) -> Text {
  when = "{span.day_name().first_bytes(3)} {span.hours_text()}"
  instructor = shown(names.instructor)
  trip = "{shown(names.pickup)} -> {shown(names.dropoff)}"
  "{shown(names.learner)}: {verb} {when} with {instructor}, {car.name}, {trip}"
}

fn totals_text(week: Week, plan: Plan) -> Text {
  lessons = "{plan.bookings.size} of {week.requests.size.with_noun("lesson", "lessons")}"
  booked = minutes_text(plan.minutes())
  requested = minutes_text(week.requests.sum(request => Int(request.length)))
  "Booked {lessons}, {booked} of {requested}.\n"
}

fn total_minutes(bookings: [Booking]) -> Int { bookings.sum(booking => booking.span.minutes()) }
