// The printed plan: each instructor's days, the lessons that don't fit, any changes, and the
// totals.
import unicode
import ./changes
import ./names { shown }
import ./notices { Notice }
import ./planner { LeftOut, Plan }
import ./promises { Promise }
import ./times { Span, minutes_text }
import ./week { Booking, Instructor, InstructorId, Week, total_minutes }

// `promised` is none for a fresh plan.
pub fn text(week: Week, plan: Plan, promised: List<Promise>? = none) -> Text {
  var sections = List<Text>()
  for who: InstructorId, instructor in week.instructors {
    diary = plan.bookings.filter(booking => booking.instructor == who)
    for day in 0..times.days_per_week {
      shift = instructor.shifts.first_where(each => each.span.day() == day) else continue
      lessons = diary.filter(booking => booking.span.day() == day)
      sections.push(day_text(week, instructor, shift.span.day_name(), lessons))
    }
  }

  if not plan.left_out.is_empty() {
    lines = plan.left_out.map(each => "  {left_out_line(week, plan, each)}\n")
    sections.push("Not booked\n" + lines.join(""))
  }

  var totals = totals_text(week, plan)
  if promised is some(all) {
    changed = changes.between(all, plan.bookings.map(each => promises.lesson_of(week, each)))
    if not changed.was.is_empty() or not changed.now.is_empty() {
      told = notices.listed(week, all, plan.bookings, changed)
      sections.push("Changes\n" + told.map(each => "  {notice_line(each)}\n").join(""))
    }

    totals.add("Kept {all.size - changed.was.size} of {all.size.with_noun("promised lesson")}.\n")
  }

  sections.push(totals)
  sections.join("\n")
}

fn day_text(week: Week, instructor: Instructor, day_name: Str, lessons: [Booking]) -> Text {
  heading = "{shown(instructor.name)}, {day_name}"
  if lessons.is_empty() { return "{heading}: no lessons\n" }

  var rows = List<List<Text>>()
  for at, lesson in lessons {
    if at > 0 and lessons[at - 1].span.end < lesson.span.start {
      gap = Span { start: lessons[at - 1].span.end, end: lesson.span.start }
      label = if gap.minutes() >= instructor.breaks.length { "(break)" } else { "(wait)" }
      rows.push(["  {gap.hours_text()}", label])
    }

    rows.push([
      "  {lesson.span.hours_text()}",
      shown(week.learners[lesson.learner].name),
      week.requests[lesson.request].car.name,
      "{shown(week.places[lesson.pickup])} -> {shown(week.places[lesson.dropoff])}",
    ])
  }

  "{heading}: {minutes_text(total_minutes(lessons))}\n" + unicode.format_table(rows, [])
}

fn left_out_line(week: Week, plan: Plan, left_out: LeftOut) -> Text {
  request = week.requests[left_out.request]
  name = shown(week.learners[request.learner].name)
  lesson = "{minutes_text(request.length)} {request.car.name}"
  "{name}, {lesson} (line {request.line}): {reason_text(week, plan, left_out)}"
}

fn reason_text(week: Week, plan: Plan, left_out: LeftOut) -> Text {
  request = week.requests[left_out.request]
  match left_out.reason {
    :times_too_short => "none of its times is as long as the lesson"
    :times_passed => "its times have passed"
    :no_car => "no instructor has that kind of car this week"
    :no_shared_hours => "no instructor with that kind of car works long enough at its times"
    :too_long => "it's longer than any suitable instructor may work without a break"
    :over_cap => {
      cap = minutes_text(week.learners[request.learner].cap)
      booked = total_minutes(plan.bookings.filter(each => each.learner == request.learner))
      "it would exceed the weekly cap of {cap}, with {minutes_text(booked)} booked"
    }
    :instructors_busy => "every suitable instructor is booked at its times"
    :no_chain => "its places don't chain with the lessons around any free time"
    :learner_busy => "wherever it would chain, the learner is in another lesson or within "
      + "{minutes_text(week.travel)} of one elsewhere"
    :needs_break => "wherever it would fit, the instructor would work too long without a break"
  }
}

fn notice_line(notice: Notice) -> Text {
  (lesson, spelling) = (notice.lesson, notice.spelling)
  learner = shown(spelling.learner)
  when = "{lesson.span.day_name().first_bytes(3)} {lesson.span.hours_text()}"
  trip = "{shown(spelling.pickup)} -> {shown(spelling.dropoff)}"
  details = "{when} with {shown(spelling.instructor)}, {lesson.car.name}, {trip}"
  loss = notice.loss else return "{learner}: now {details}"
  "{learner}: was {details} ({loss.words})"
}

fn totals_text(week: Week, plan: Plan) -> Text {
  lessons = "{plan.bookings.size} of {week.requests.size.with_noun("lesson", "lessons")}"
  booked = minutes_text(total_minutes(plan.bookings))
  requested = minutes_text(week.requests.sum(request => Int(request.length)))
  "Booked {lessons}, {booked} of {requested}.\n"
}
