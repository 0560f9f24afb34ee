// The printed plan: each instructor's days, the lessons that don't fit, and the totals.
import printf
import unicode
import ./planner { LeftOut, Plan }
import ./times { Span, minutes_text }
import ./week { Booking, Instructor, InstructorId, Week }

pub fn text(week: Week, plan: Plan) -> Text {
  var sections = List<Text>()
  for who: InstructorId, instructor in week.instructors {
    diary = plan.bookings.filter(booking => booking.instructor == who)
    for day in 0..times.days_per_week {
      shift = instructor.shifts.first_where(each => each.span.day() == day) else continue
      lessons = diary.filter(booking => booking.span.day() == day)
      sections.push(day_text(week, instructor, shift.span.day_name(), lessons))
    }
  }

  if not plan.left_out.is_empty() {
    lines = plan.left_out.map(each => "  {left_out_line(week, plan, each)}\n")
    sections.push("Not booked\n" + lines.join(""))
  }

  sections.push(totals_text(week, plan))
  sections.join("\n")
}

fn day_text(week: Week, instructor: Instructor, day_name: Str, lessons: [Booking]) -> Text {
  heading = "{printf.replace_control_chars(instructor.name)}, {day_name}"
  if lessons.is_empty() { return "{heading}: no lessons\n" }

  var rows = List<List<Text>>()
  for at, lesson in lessons {
    if at > 0 and lessons[at - 1].span.end < lesson.span.start {
      gap = Span { start: lessons[at - 1].span.end, end: lesson.span.start }
      label = if gap.minutes() >= instructor.breaks.length { "(break)" } else { "(wait)" }
      rows.push(["  {gap.hours_text()}", label])
    }

    rows.push([
      "  {lesson.span.hours_text()}",
      week.learners[lesson.learner].name,
      week.requests[lesson.request].car.name,
      "{week.places[lesson.pickup]} -> {week.places[lesson.dropoff]}",
    ])
  }

  "{heading}: {minutes_text(total_minutes(lessons))}\n" + unicode.format_table(rows, [])
}

fn left_out_line(week: Week, plan: Plan, left_out: LeftOut) -> Text {
  request = week.requests[left_out.request]
  name = printf.replace_control_chars(week.learners[request.learner].name)
  lesson = "{minutes_text(request.length)} {request.car.name}"
  "{name}, {lesson} (line {request.line}): {reason_text(week, plan, left_out)}"
}

fn reason_text(week: Week, plan: Plan, left_out: LeftOut) -> Text {
  request = week.requests[left_out.request]
  match left_out.reason {
    :times_too_short => "none of its times is as long as the lesson"
    :no_car => "no instructor has that kind of car this week"
    :no_shared_hours => "no instructor with that kind of car works long enough at its times"
    :too_long => "it's longer than any suitable instructor may work without a break"
    :over_cap => {
      cap = minutes_text(week.learners[request.learner].cap)
      booked = total_minutes(plan.bookings.filter(each => each.learner == request.learner))
      "it would exceed the weekly cap of {cap}, with {minutes_text(booked)} booked"
    }
    :instructors_busy => "every suitable instructor is booked at its times"
    :no_chain => "its places don't chain with the lessons around any free time"
    :learner_busy => "wherever it would chain, the learner is in another lesson or within "
      + "{minutes_text(week.travel)} of one elsewhere"
    :needs_break => "wherever it would fit, the instructor would work too long without a break"
  }
}

fn totals_text(week: Week, plan: Plan) -> Text {
  lessons = "{plan.bookings.size} of {week.requests.size.with_noun("lesson", "lessons")}"
  booked = minutes_text(plan.minutes())
  requested = minutes_text(week.requests.sum(request => Int(request.length)))
  "Booked {lessons}, {booked} of {requested}.\n"
}

fn total_minutes(bookings: [Booking]) -> Int { bookings.sum(booking => booking.span.minutes()) }

// A name as a lesson's row shows it, which is safe to send to a terminal.
pub fn cell_text(name: Str) -> Text { unicode.format_table([[name]], []).trim_suffix("\n") }
