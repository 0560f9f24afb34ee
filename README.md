# lessons

Plans a driving school's week. It fits as much lesson time as it can into the instructors' days,
chains each drop-off to the next pickup, and says why any other lesson doesn't fit.

    stet build -o lessons
    ./lessons examples/week.txt

```text
Ann Price, Monday: 5h30m
  09:00-11:00  Bea      manual  Elm Road -> College
  11:00-12:00  Ed       manual  College -> Station
  12:00-12:30  (break)
  12:30-14:00  Carl     manual  Station -> Station
  14:00-15:00  Ed       manual  Station -> Mill Lane
...
Not booked
  Carl, 1h manual (line 26): it would exceed the weekly cap of 2h, with 1h30m booked
  Fay, 1h automatic (line 82): its places don't chain with the lessons around any free time
  Bea, 1h manual (line 89): no instructor with that kind of car works long enough at its times

Booked 7 of 10 lessons, 11h of 14h.
```

A gap that's too short to be a break is shown as `(wait)`. The same file always gives the same plan.
A week of 400 requests takes about 4 seconds, and one of 4,000 from one to three minutes. `--effort
50` searches five times as long as the default of 10, and `--effort 0` is first come, first served.
No other effort books less time than that.

It exits with 0 once the plan is printed, even if some lessons don't fit, with 1 for a mistake in the
file, with 2 for a wrong command line or a file that can't be read, and with 3 if output was lost.

## Replanning

Once learners have their times, edit the week's file and hand back the plan that was printed. Here
Ed cancels his first lesson, and nothing that's waiting can take the car from College to Station.

    ./lessons examples/week.txt > plan.txt
    sed 40,46d examples/week.txt > edited.txt
    ./lessons edited.txt --keep plan.txt > new-plan.txt

```text
Ann Price, Monday: 2h30m
  12:30-14:00  Carl  manual  Station -> Station
  14:00-15:00  Ed    manual  Station -> Mill Lane
...
Changes
  Bea: was Mon 09:00-11:00 with Ann Price, manual, Elm Road -> College (no longer fits with the other lessons)
  Ed: was Mon 11:00-12:00 with Ann Price, manual, College -> Station (no longer asked for)

Booked 5 of 9 lessons, 8h of 13h.
Kept 5 of 7 promised lessons.
```

`Changes` is who to ring. Each promise that isn't kept has a `was` line, and each other lesson in
the new plan has a `now` line. Save the new plan under another name, since `> plan.txt` would empty
the old one before it's read.

Each lesson row in PLAN is a promise, which is kept if the new plan has the same learner, instructor,
day, hours, car and places. No promise outranks a rule. An instructor's day is always kept if its
promises that still suit the file break no rule, among themselves or with the rest. (NOTES.md has
one exception, for a chain that runs from one day to another.) Beyond that, the search aims to keep
the most promises, then to give learners the most of their promised time, and then to book the most
time. After a few edits it's several times quicker than a fresh plan, and it takes about as long as
one if everything has to move.

You may delete rows from PLAN, or add some under a day's heading, with two or more spaces between
columns. A row is a mistake if it's under `Not booked` or `Changes`, or if it repeats an earlier
one's learner, instructor, day, hours, car and places. Sums, gaps, blank lines and the rest of those
two sections are ignored. Any other line is a mistake, and so is a PLAN without its `Booked` line.
Either file may be `-`, but not both.

Adding or removing invisible characters in a name, as pasting and retyping can, never costs a promise.
Direction marks (U+061C, U+200E, U+200F, U+202A to U+202E and U+2066 to U+2069) are left out of every
name in a printed plan.

**If you delete one of two like requests, either promise may go,** unless you delete its row too,
or just one of the two lessons has begun.

## Midweek

Say what time it is with `--from`, and no new or moved lesson starts before then. It takes one day
and one time, in quotes, from `"Mon 00:00"` to `"Sun 24:00"`, and works with or without `--keep`.
Here it's noon on Monday, and Raj, who was free all morning, swaps this afternoon for tomorrow's.
Without `--from`, Dina would be moved to 09:00 today.

    sed 's/Mon 13:00-17:00/Mon 09:00-12:00, Tue 13:00-17:00/' examples/week.txt > edited.txt
    ./lessons edited.txt --keep plan.txt --from "Mon 12:00" > new-plan.txt

```text
...
Changes
  Dina: was Mon 13:00-15:00 with Raj Patel, automatic, Library -> College (the instructor isn't available)
  Dina: now Tue 13:00-15:00 with Raj Patel, automatic, Library -> Library
  Fay: was Mon 15:15-16:45 with Raj Patel, automatic, College -> Oak Close (the instructor isn't available)

Booked 6 of 10 lessons, 9h30m of 14h.
Kept 5 of 7 promised lessons.
```

A lesson in PLAN that starts earlier has begun, but one that starts at that very time hasn't. A begun
lesson stays as it is and counts as a kept promise, and any number of later promises give way to it.
Every day is still printed, and the totals and caps cover the whole week. A request is reported with
`its times have passed` if what's left of them is nowhere as long as the lesson, and the reasons
after that one speak only of the starts that are left.

**The file has to go on allowing the lessons that have begun.** Its rules cover the whole week, so
leave their requests, hours and rows in place. You can't tighten a cap, a break rule or the travel
time midweek beyond what those lessons meet. If they can't all stay, that's a mistake in PLAN, and no
plan is printed:

    lessons: plan.txt: line 3: this lesson has begun, but it can't stay (no longer asked for)

They're taken by start time, with ties in PLAN's order, and the line is that of the first that can't
stay along with those before it. PLAN's other mistakes are reported first.

- **For a no-show,** leave both the row and the request, since the day's chain runs through that
  lesson. To offer another, add a request, and raise the learner's cap if it needs the room.
- **For an instructor who's off midweek,** keep their block and the hours that they've worked, to the
  end of any lesson that's in progress. Cut only the hours to come, as from `Mon-Fri` to `Mon-Wed`.

## The file

```text
# A line that starts with # is a comment.
school
  break 30m after 3h
  travel 20m
  places "12 Elm Road, Leeds", Station
  places College

instructor Ann Price
  manual Mon-Fri 09:00-17:00
  automatic Sat 09:00-13:00

learner Bea
  cap 3h

lesson Bea
  length 1h30m
  car manual
  times Mon 09:00-12:00, Wed-Thu 14:00-18:00
  pickup "12 Elm Road, Leeds", Station
  dropoff College
```

| Under | Line | Meaning |
|-|-|-|
| `school` | `break` | After at most this much work, an instructor needs a gap this long. |
| | `travel` | How long it takes to get from one place to another between lessons. It's 15m if left out. |
| | `places` | Every place that a lesson may name. If it's left out, any name is a place. |
| `instructor` | `manual`, `automatic` | When they work with that kind of car. |
| | `break` | Their own rule, in place of the school's. One of the two is needed. |
| `learner` | `cap` | The most lesson time that they get in the week. |
| `lesson` | all five | One lesson for that learner. It lies within one of its `times`, and starts and ends at any of its places. |

Blocks can come in any order. Lists of times and places take commas, or the line can be repeated.
Use `-` in place of the file's name to read standard input. NOTES.md has the choices made where the
spec was silent.

### Comments

A comment takes a whole line. **A `#` anywhere in an instructor's name is a mistake,** so a remark
such as `# off from Thursday` needs a line of its own. In any other name, `#` is part of the name.

**To comment out an instructor, put `#` before every line of their block.** If a comment's first word,
after its `#` signs, is `instructor` in any case, the next line that's neither blank nor a comment has
to start a block, if there is one. Otherwise the comment's line is a mistake, since the lines below
it would go to the block above. Once an instructor's lessons have begun, see Midweek instead.

### People

Two people need different names, whatever their case, even if one is an instructor and the other a
learner. One person can't be planned in both roles, so a file that has `instructor Ann` and
`learner ann` is refused.

### Places

Places match by name, whatever their case, so write `12 Elm Road` and not `Home`.

**Put an address that has a comma in double quotes,** straight or curly. The `pickup` above is a
choice of two places, and without its quotes it would be three. The quotes aren't part of the name,
so `"Mill"` is `Mill`. Any other double quote in a list of places is a mistake, and so is an empty
name in quotes.

**List the school's places to have slips caught.** With a `places` line anywhere under `school`, a
pickup or drop-off that isn't on the list is a mistake, even in a lesson that could never be booked.
A place may be listed twice or never used, and it's printed as the list first spells it. The list
doesn't change what's booked.

**Without the list, an unquoted comma, a remark or a misspelling goes unnoticed.** Unquoted,
`12 Elm Road, Leeds` chains with `9 Oak Close, Leeds` at "Leeds", and `Mill # by the gate` and
`Staton` are new places. The list is read in the same way, so its addresses need their quotes too.

## What's proved, and what's tested

The proofs start once the week, PLAN and `--from` have been read, and stop before the plan is turned
into text. A lesson that was given, but whose row was deleted from PLAN, isn't known to them.

Every plan, fresh or replanned, is **checked on every run** before it's printed, and if a bug made it
fail, the program would stop and print no plan. That check is **proved** to pass a plan if, and only
if:

- each drop-off is that instructor's next pickup, unless that's on a later day, and the gap is at
  least as long as a break and at least as long as the travel time;
- no instructor or learner has two lessons at once, and learners get their travel time;
- each booking has its request's length, times and places, and an instructor who is working then
  with the right kind of car;
- no learner is over their cap;
- no instructor works longer than allowed without a gap that's long enough to be a break;
- each request is either booked or reported, exactly once;
- each lesson that starts before the `--from` time is one of the promises, unchanged;
- each promise that starts before that time is in the plan, unchanged;
- the bookings are listed by instructor and then by time, which the planner is proved to do.

These are **proved** of every plan, and need no check:

- Each reason under `Not booked` is true of the finished schedule. For one about the instructor's
  diary, the chain, the learner or the break, that means that every way to book the lesson, from the
  `--from` time on, is stopped by that rule or by an earlier one (NOTES.md has the order).
- No lesson that's left out could be added from the `--from` time on, with any instructor or between
  any places, without changing another booking.

The comparison behind `Changes` is **proved** to miss nothing: the promises, less the lost ones, plus
the new lessons, are exactly the new plan's lessons. No lesson is both lost and new, and no new one
starts before the `--from` time.

It's also **proved** that no week is read in which an instructor's name matches a learner's. Which
spellings match is only tested.

No proof shows that the planner always finishes with a plan, or that it keeps any promise that
hasn't begun. These are **only tested**:

- **That the planner's schedules pass the check, and that a reason names the last rule that the
  lesson got to.** Random weeks are compared with a slow model that tries every starting minute.
  They have up to 5 instructors, 12 learners and 30 lessons, and reach every reason on every day.
- **Reading the file and printing the plan.** Random weeks are written as files and run through the
  command. Every printed line is read back and held against the rules and the model.
- **Quotes and the list of places.** Every list of up to seven letters, spaces, commas and quotes is
  compared with a plain reading of the rule. In random files, a place that's left off the school's
  list has to be reported, and a full list has to change nothing but spellings.
- **That a replan keeps each day that breaks no rule.** Random weeks and their plans are edited, and
  replanned with and without a search. A slow model says which promises have to be kept.
- **That PLAN is refused only if its begun lessons can't all stay.** The same replans are run from
  random times. The model says whether they can, and if not, which line is reported and why.
- **Reading PLAN, handing both plans to the comparison, and printing `Changes`.** In random replans,
  and in scripted ones of up to 4,100 requests, PLAN's rows less the `was` lines plus the `now` lines
  have to be the new plan's rows. The order of those lines, their reasons and reading `--from` are
  tested by examples.
- **Rows that are repeated or out of place.** Random rows have to be refused just when they repeat
  one, and a row that's typed at any line of a printed plan has to be a promise or a mistake.
- **That invisible characters cost no promise.** Each one is added to names and taken out again, and
  random weeks with odd names are planned with one spelling and replanned with another.
- **A `#` on an instructor's lines.** In random files, commenting out a heading has to take away just
  that instructor or be refused, and a `#` anywhere else in it has to be refused.
- **Large weeks,** of up to 100 instructors and 4,100 requests. A script holds the printed lessons,
  gaps and totals against the file, and checks that each other request is reported. It doesn't
  judge the reasons.

The search isn't guaranteed to find the most lesson time. In the tests it never books less than first
come, first served, matches brute force on 199 of 200 tiny weeks, and gets 94% to 100% of the best on
tightly packed weeks for 3 to 30 instructors.

Nor is a replan guaranteed to be the best. In the tests it's never worse than with `--effort 0`, and
it matches brute force on all three aims in 300 tiny weeks, with and without a `--from` time.
