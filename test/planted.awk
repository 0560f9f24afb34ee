# Writes a week whose best schedule is known. Each instructor can teach at most 8h on each of five
# days, and lessons that fill them exactly are hidden among decoys. So the best is 40h each.
#
#     awk -v instructors=10 -v places=12 -v decoys=150 -v seed=1 -f planted.awk
function below(n) { seed = seed * 16807 % 2147483647; return int(seed / 7) % n }
function clock(minutes) { return sprintf("%02d:%02d", minutes / 60, minutes % 60) }
function some_place() { return "Place " below(places) }
function with_others(place) { return below(2) ? place : place ", " some_place() }
function some_length() { return 60 + 30 * below(3) }
function some_start(minutes) { return 540 + 30 * below((510 - minutes) / 30 + 1) }

function around(day, start, minutes) {
  return days[day + 1] " " clock(start - 30 * below(4)) "-" clock(start + minutes + 30 * below(4))
}

function request(learner, minutes, car, times, pickup, dropoff) {
  if (below(2)) times = times ", " around(below(5), some_start(minutes), minutes)
  requests[count++] = "lesson Learner " learner "\n  length " minutes "m\n  car " car \
    "\n  times " times "\n  pickup " with_others(pickup) "\n  dropoff " with_others(dropoff)
}

# Fills four hours. A learner's planted lessons are on different days, so they can't clash.
function plant(day, start, car,    left, minutes, learner, next_place) {
  for (left = 240; left > 0; left -= minutes) {
    do minutes = some_length(); while (minutes > left || left - minutes == 30)
    do learner = below(learners); while ((learner, day) in taken)
    taken[learner, day] = 1
    cap[learner] += minutes
    next_place = some_place()
    request(learner, minutes, car, around(day, start + 240 - left, minutes), place, next_place)
    place = next_place
  }
}

BEGIN {
  split("Mon Tue Wed Thu Fri", days)
  learners = 20 * instructors
  count = 0
  print "school\n  break 30m after 4h"
  for (who = 0; who < instructors; who++) {
    car = who % 3 == 2 ? "automatic" : "manual"
    print "instructor Instructor " who "\n  " car " Mon-Fri 09:00-17:30"
    for (day = 0; day < 5; day++) {
      place = some_place()
      plant(day, 540, car)
      plant(day, 810, car)
    }
  }

  for (n = 0; n < decoys; n++) {
    minutes = some_length()
    times = around(below(5), some_start(minutes), minutes)
    request(below(learners), minutes, below(3) ? "manual" : "automatic", times,
      some_place(), some_place())
  }

  for (n = 0; n < learners; n++) print "learner Learner " n "\n  cap " cap[n] + 60 * below(2) "m"
  for (; count > 0; count--) {
    n = below(count)
    print requests[n]
    requests[n] = requests[count - 1]
  }
}
