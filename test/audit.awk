# Holds a printed plan against the rules, from just the two texts, and fails at the first that's
# broken. It checks that each lesson left out has a reason, but not that the reason is true.
#
#     awk -f audit.awk WEEK PLAN
function fault(message) { print "audit: " message; failed = 1; exit 1 }
function check(holds, message) { if (!holds) fault(message ": " $0) }
function day_of(name) { return (index("mon tue wed thu fri sat sun", substr(name, 1, 3)) - 1) / 4 }
function clock(text,    part) { split(text, part, ":"); return 60 * part[1] + part[2] }

function minutes(text,    part) {
  return split(text, part, "h") == 2 ? 60 * part[1] + part[2] : text + 0
}

# Adds a list such as "Mon-Fri 09:00-17:00, Sat 09:00-13:00" to the hours that are kept under `key`.
function add_hours(key, list,    items, n, word, days, hours, last, day) {
  for (n = split(list, items, /, */); n > 0; n--) {
    split(items[n], word, " ")
    split(word[2], hours, "-")
    last = split(word[1], days, "-")
    for (day = day_of(days[1]); day <= day_of(days[last]); day++) {
      spans[key]++
      opens[key, spans[key]] = 1440 * day + clock(hours[1])
      closes[key, spans[key]] = 1440 * day + clock(hours[2])
    }
  }
}

# Whether the hours under `key`, which may touch or overlap, hold every minute of this time.
function covers(key, from, until,    n) {
  for (n = 1; n <= spans[key]; n++) {
    if (opens[key, n] <= from && from < closes[key, n]) {
      return until <= closes[key, n] || covers(key, closes[key, n], until)
    }
  }
  return 0
}

function suits(row, request) {
  return duration[request] == end[row] - start[row] && car[request] == row_car[row] &&
    (request, "pickup", pickup[row]) in places && (request, "dropoff", dropoff[row]) in places &&
    covers(request, start[row], end[row])
}

# A row doesn't name its request, so this finds it one, and moves earlier rows to others if it must.
function assign(row, round,    requests, n, request) {
  for (n = split(requests_of[pupil[row]], requests, " "); n > 0; n--) {
    request = requests[n]
    if (request in reported || tried[request] == round || !suits(row, request)) continue
    tried[request] = round
    if (!(request in row_of) || assign(row_of[request], round)) { row_of[request] = row; return 1 }
  }
  return 0
}

function can_follow(first, second) {
  return end[first] + (dropoff[first] == pickup[second] ? 0 : travel) <= start[second]
}

BEGIN { travel = 15 }
NF == 0 || $1 ~ /^#/ { next }

# The week. A request is known by its line.
FILENAME == ARGV[1] {
  $0 = tolower($0)
  value = $0
  sub(/^ *[a-z]+ */, "", value)
  if ($1 == "school" || $1 == "instructor" || $1 == "learner") owner = value
  else if ($1 == "lesson") {
    owner = FNR
    learner[owner] = value
    requests_of[value] = requests_of[value] " " owner
    request_count++
  }
  else if ($1 == "break") { rest[owner] = minutes($2); longest[owner] = minutes($4) }
  else if ($1 == "travel") travel = minutes(value)
  else if ($1 == "manual" || $1 == "automatic") add_hours(owner SUBSEP $1, value)
  else if ($1 == "cap") cap[owner] = minutes(value)
  else if ($1 == "length") { duration[owner] = minutes(value); requested += minutes(value) }
  else if ($1 == "car") car[owner] = value
  else if ($1 == "times") add_hours(owner, value)
  else for (n = split(value, items, /, */); n > 0; n--) places[owner, $1, items[n]] = 1
  next
}

# The plan. `owed` is the part of a heading's time that its lessons haven't yet made up.
{ $0 = tolower($0) }
/^[^ ]/ { check(owed == 0, "the day before this has the wrong total") }

/^not booked$/ { next }

/^booked .* of .*\.$/ {
  gsub(/,/, "")
  check($2 == rows + 0 && $4 == request_count + 0, "the counts are wrong")
  check(minutes($6) == booked && minutes($8) == requested, "the totals are wrong")
  has_totals = 1
  next
}

/^[^ ]/ {
  split($0, part, /, |: /)
  who = part[1]
  midnight = 1440 * day_of(part[2])
  owed = minutes(part[3])
  rule = who in rest ? who : ""
  last = 0
  next
}

/ \(line [0-9]+\): ./ {
  split($0, part, /^  |, | \(line |\): /)
  split(part[3], asked, " ")
  request = part[4]
  check(request in learner && !(request in reported), "this isn't a request, or is reported twice")
  check(part[2] == learner[request] && minutes(asked[1]) == duration[request] &&
    asked[2] == car[request], "this isn't the request on that line")
  reported[request] = 1
  reported_count++
  next
}

/^  [0-9:-]+  \((break|wait)\)$/ {
  split($1, part, "-")
  gap = clock(part[2]) - clock(part[1])
  check(($2 == "(break)") == (gap >= rest[rule]), "the gap has the wrong name")
  check(last && midnight + clock(part[1]) == shown_until, "the gap starts at the wrong time")
  shown_until += gap
  next
}

{
  check(split($0, cell, /  +| -> /) == 6, "this line can't be read")
  split(cell[2], part, "-")
  row = ++rows
  text[row] = $0
  start[row] = midnight + clock(part[1])
  end[row] = midnight + clock(part[2])
  pupil[row] = cell[3]; row_car[row] = cell[4]; pickup[row] = cell[5]; dropoff[row] = cell[6]

  check(covers(who SUBSEP cell[4], start[row], end[row]), "the instructor hasn't that car then")
  check(free_from[who] <= start[row], "the instructor is in another lesson")
  check(!last || shown_until == start[row], "a gap is missing")
  gap = start[row] - free_from[who]
  starts_afresh = !(who in left_at) || (!last && gap >= rest[rule] && gap >= travel)
  check(starts_afresh || left_at[who] == pickup[row], "the chain is broken")
  if (!(who in since) || gap >= rest[rule]) since[who] = start[row]
  check(end[row] - since[who] <= longest[rule], "the instructor needs a break")

  for (n = split(rows_of[cell[3]], others, " "); n > 0; n--) {
    check(can_follow(others[n], row) || can_follow(row, others[n]), "the learner can't be there")
  }
  rows_of[cell[3]] = rows_of[cell[3]] " " row
  used[cell[3]] += end[row] - start[row]
  check(used[cell[3]] <= cap[cell[3]], "the learner is over their cap")

  last = row
  left_at[who] = dropoff[row]
  free_from[who] = shown_until = end[row]
  booked += end[row] - start[row]
  owed -= end[row] - start[row]
}

END {
  if (failed) exit 1
  if (!has_totals) fault("the totals are missing")
  for (row = 1; row <= rows; row++) if (!assign(row, row)) fault("nobody asked for: " text[row])
  if (rows + reported_count != request_count) fault("a request is neither booked nor reported")
}
