// Finds the pins that break a rule among themselves, and so the days that have to be kept whole.
import ./matching
import ./pinned { Choices }
import ./week { Booking, Instructor, RequestId, Week, total_minutes }

// The pins of each instructor's day on which none breaks a rule.
pub fn on_sound_days(week: Week, pins: [Booking], choices: Choices) -> Set<RequestId> {
  var at_fault = Set<RequestId>()
  for _, taken in pins.group_by(pin => pin.learner) {
    at_fault.extend(learner_faults(week, taken, choices))
  }

  for who, taught in pins.group_by(pin => pin.instructor) {
    diary = taught.sorted_by(pin => pin.span.start)
    at_fault.extend(diary_faults(week, week.instructors[who], diary))
  }

  spoiled_days = Set.of(
    pins.filter(pin => at_fault.has(pin.request)).map(pin => (pin.instructor, pin.span.day()))
  )
  sound = pins.filter(pin => not spoiled_days.has((pin.instructor, pin.span.day())))
  Set.of(sound.map(pin => pin.request))
}

// Those of one learner's pins that exceed their cap, clash, or compete for too few requests.
fn learner_faults(week: Week, pins: [Booking], choices: Choices) -> List<RequestId> {
  if total_minutes(pins) > week.learners[pins[0].learner].cap {
    return pins.map(pin => pin.request)
  }

  clashing =
    pins.filter(pin => pins.any(other => other != pin and not week.can_take_both(pin, other)))
  clashing.map(pin => pin.request) + matching.rivals(pins.map(pin => pin.request), choices)
}

// Those of one instructor's pins that overlap the next, don't chain with it, or leave no break.
fn diary_faults(week: Week, instructor: Instructor, diary: [Booking]) -> List<RequestId> {
  var faults = overworking(instructor, diary)
  for at in 1..diary.size {
    (a, b) = (diary[at - 1], diary[at])
    if a.span.end > b.span.start or not week.can_link(a, b) {
      faults.extend([a.request, b.request])
    }
  }

  faults
}

// The lessons that begin or end too long a time without a break. `diary` is in order of time.
pub fn overworking(instructor: Instructor, diary: [Booking]) -> List<RequestId> {
  var found = List<RequestId>(), first = 0, end = 0
  for at, lesson in diary {
    end = max(end, lesson.span.end)
    if diary.get(at + 1) is some(next) and next.span.start - end < instructor.breaks.length {
      continue
    }

    for each in diary[first..=at] {
      longest = max(each.span.end - diary[first].span.start, end - each.span.start)
      if longest > instructor.breaks.after { found.push(each.request) }
    }

    first = at + 1
  }

  found
}
