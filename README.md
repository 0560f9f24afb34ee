# lessons

`lessons` is a terminal command that plans a driving school's week. The office manager gives it a
file of instructors, learners and requested lessons. It fits as much lesson time as it can into the
instructors' days, so that each lesson starts where the one before it ended, and it says why any
other lesson doesn't fit. When something changes, it plans the week again, moves as few lessons as
it can, and says who has to be told.

To build it, run `stet build -o lessons` in this folder. The examples below run from here too, one
after another.

## Planning a week

This file has one instructor, who needs a 30-minute break after two hours of work. Three learners
each ask for one lesson, and each has a cap on their lesson time for the week.

```console
$ cat examples/small.txt
school
  break 30m after 2h

instructor Ann
  manual Mon-Tue 09:00-14:00

learner Bea
  cap 2h
learner Carl
  cap 2h
learner Dee
  cap 1h

lesson Bea
  length 2h
  car manual
  times Mon 09:00-11:00
  pickup Elm Road
  dropoff College

lesson Carl
  length 1h30m
  car manual
  times Mon 11:00-13:00
  pickup College, Library
  dropoff Station

lesson Dee
  length 30m
  car automatic
  times Mon-Tue 13:00-14:00
  pickup Station
  dropoff Station
```

Give the file's name to the command, and it prints the plan.

```console
$ ./lessons examples/small.txt
Ann, Monday: 3h30m
  09:00-11:00  Bea      manual  Elm Road -> College
  11:00-11:30  (break)
  11:30-13:00  Carl     manual  College -> Station

Ann, Tuesday: no lessons

Not booked
  Dee, 30m automatic (line 28): no instructor has that kind of car this week

Booked 2 of 3 lessons, 3h30m of 4h.
```

Carl is picked up at the College, because that's where Bea gets out. Lessons that are joined like
this are called a chain. A gap that's too short to be a break would be shown as `(wait)`. Dee's
lesson, which is on line 28 of the file, isn't booked because Ann has no automatic car. There's a
larger week to try in examples/week.txt.

The same file always gives the same plan. A week of 400 requests takes about 4 seconds, and one of
4,000 can take up to three minutes. With `--effort 50`, the search is five times as long as at
the default of 10. With `--effort 0`, there's no search, and lessons are booked first come, first
served. No other effort books less time than that.

## Replanning

Save the plan when you give the learners their times. If something changes, edit the week's file,
and hand the saved plan back with `--keep`. The saved plan is called PLAN below. Here Carl asks for
Tuesday in place of Monday.

```console
$ ./lessons examples/small.txt > plan.txt
$ sed 's/Mon 11:00-13:00/Tue 11:00-13:00/' examples/small.txt > edited.txt
$ ./lessons edited.txt --keep plan.txt
Ann, Monday: 2h
  09:00-11:00  Bea  manual  Elm Road -> College

Ann, Tuesday: 1h30m
  11:00-12:30  Carl  manual  College -> Station

Not booked
  Dee, 30m automatic (line 28): no instructor has that kind of car this week

Changes
  Carl: was Mon 11:30-13:00 with Ann, manual, College -> Station (no longer asked for)
  Carl: now Tue 11:00-12:30 with Ann, manual, College -> Station

Booked 2 of 3 lessons, 3h30m of 4h.
Kept 1 of 2 promised lessons.
```

`Changes` tells you whom to ring. Each lesson in PLAN is a promise, which is kept if the new plan
has a lesson with the same learner, instructor, day, hours, car and places. Each promise that isn't
kept has a `was` line, and each lesson that wasn't promised has a `now` line. Save the new plan
under another name, since `> plan.txt` would empty the old one before it's read.

No promise outranks a rule. An instructor's day is always kept if those of its promises that still
suit the file break no rule, among themselves or with the rest. (NOTES.md gives one exception, for a
chain that runs from one day to another.) Beyond that, the search aims first to keep the most
promises, then to give learners the most of their promised time, and then to book the most time.
After a few edits, a replan is several times quicker than a fresh plan. If everything has to move,
it takes about as long as one.

If you delete one of a learner's two like requests, either promise may go, unless you delete its row
from PLAN too, or just one of the two lessons has begun.

### Editing PLAN

You may delete rows from PLAN, or add some under a day's heading, with two or more spaces between
the columns. A row that names a person or a place that the week's file doesn't have is simply a
promise that can't be kept.

A row is a mistake if it's under `Not booked` or `Changes`, or if it repeats an earlier row's
learner, instructor, day, hours, car and places. Sums, gaps, blank lines and the rest of those two
sections are ignored. Any other line is a mistake, and so is a PLAN without its `Booked` line.

## Replanning midweek

Once the week is under way, say what time it is with `--from`, and no new or moved lesson will start
before then. Give it one day and one time, in quotes, from `"Mon 00:00"` to `"Sun 24:00"`. It works
with or without `--keep`. Here it's Tuesday morning, and Dee has settled for a manual car. Without
`--from`, she would be booked for yesterday.

```console
$ sed 's/car automatic/car manual/' examples/small.txt > edited.txt
$ ./lessons edited.txt --keep plan.txt --from "Tue 08:00"
Ann, Monday: 3h30m
  09:00-11:00  Bea      manual  Elm Road -> College
  11:00-11:30  (break)
  11:30-13:00  Carl     manual  College -> Station

Ann, Tuesday: 30m
  13:00-13:30  Dee  manual  Station -> Station

Changes
  Dee: now Tue 13:00-13:30 with Ann, manual, Station -> Station

Booked 3 of 3 lessons, 4h of 4h.
Kept 2 of 2 promised lessons.
```

A lesson in PLAN has begun if it starts before the `--from` time, but not if it starts at that very
time. A begun lesson stays as it is and counts as a kept promise, and any number of later promises
give way to it. Every day is still printed, and the totals and caps cover the whole week. If what's
left of a request's times is nowhere as long as the lesson, its reason is `its times have passed`.
The reasons about instructors' hours and other lessons speak only of the starts that are left.

**The file has to go on allowing the lessons that have begun.** Its rules cover the whole week, so
leave those lessons' requests, hours and rows in place. You can't tighten a cap, a break rule or the
travel time beyond what they meet. If they can't all stay, that's a mistake in PLAN, and no plan is
printed. Here Carl's request is moved to Tuesday while he's already in the car.

```console
$ sed 's/Mon 11:00-13:00/Tue 11:00-13:00/' examples/small.txt > edited.txt
$ ./lessons edited.txt --keep plan.txt --from "Mon 12:00"
lessons: plan.txt: line 4: this lesson has begun, but it can't stay (no longer asked for)
```

The begun lessons are taken by start time, with ties in PLAN's order, and the one that's reported is
the first that can't stay along with those before it. PLAN's other mistakes are reported first.

- **If a learner doesn't turn up,** leave both the row and the request, since the day's chain runs
  through that lesson. To offer them another, add a request, and raise their cap if it needs the
  room.
- **If an instructor is off for the rest of the week,** keep their block and the hours that they've
  worked, to the end of any lesson that's in progress. Cut only the hours to come, for instance by
  changing `Mon-Fri` to `Mon-Wed`.

## The week's file

The file is made of blocks, which can come in any order. Each block starts with one of the four
headings in this table, and goes on with the lines that belong under it.

| Heading | Line | Meaning |
|-|-|-|
| `school` | `break 30m after 3h` | After at most 3 hours of work, an instructor needs a gap of 30 minutes. |
| | `travel 20m` | It takes this long to get from one place to another between lessons. It's 15m if you leave it out. |
| | `places Station, College` | A lesson may name only these places. If you leave it out, any name is a place. |
| `instructor Ann Price` | `manual Mon-Fri 09:00-17:00` | She works at these times with a manual car. |
| | `automatic Sat 09:00-13:00` | She works at these times with an automatic car. |
| | `break 15m after 2h` | She has this rule in place of the school's. One of the two is needed. |
| `learner Bea` | `cap 3h` | She gets at most this much lesson time in the week. |
| `lesson Bea` | `length 1h30m` | Bea asks for one lesson of this length. A lesson needs all five of its lines. |
| | `car manual` | The car has to be of this kind, which is `manual` or `automatic`. |
| | `times Mon 09:00-12:00, Wed-Thu 14:00-18:00` | The lesson has to lie within one of these times. |
| | `pickup Station, College` | It may start at any of these places. |
| | `dropoff College` | It may end at any of these places. |

To list several times or places, put commas between them, or repeat the line. NOTES.md has the finer
rules.

### Comments

A line that starts with `#` is a comment, and a comment always takes a whole line. **A `#` anywhere
in an instructor's name is a mistake,** so a remark such as `# off from Thursday` needs a line of
its own. In any other name, `#` is part of the name.

**To comment out an instructor, put `#` before every line of their block.** If you hid only the
heading, their hours would go to the block above, so that's a mistake. To be exact, if a comment's
first word after its `#` signs is `instructor`, in any case, then the next line that's neither blank
nor a comment, if there is one, has to start a block. Once an instructor's lessons have begun, cut
their hours instead, as "Replanning midweek" says.

### Names

The names of people and places match whatever their case, and whatever invisible characters they
have. So adding or removing those characters, as pasting and retyping can, never costs a promise.
Direction marks (U+061C, U+200E, U+200F, U+202A to U+202E and U+2066 to U+2069) are left out of
every name in a printed plan.

Two people need different names, even if one is an instructor and the other a learner. One person
can't be planned in both roles, so a file that has `instructor Ann` and `learner ann` is refused.

### Places

Places with the same name are the same place, so write `12 Elm Road` and not `Home`.

**Put an address that has a comma in double quotes,** straight or curly. The line
`pickup "12 Elm Road, Leeds", Station` is a choice of two places, and without its quotes it would be
a choice of three. The quotes aren't part of the name, so `"Mill"` is `Mill`. Any other double quote
in a list of places is a mistake, and so is an empty name in quotes.

**List the school's places to have slips caught.** With a `places` line anywhere under `school`, a
pickup or drop-off that isn't on the list is a mistake, even in a lesson that could never be booked.
A place may be listed twice or never used, and it's printed as the list first spells it. The list
doesn't change what's booked.

**Without the list, an unquoted comma, a remark or a misspelling goes unnoticed.** Unquoted,
`12 Elm Road, Leeds` chains with `9 Oak Close, Leeds` at "Leeds", and `Mill # by the gate` and
`Staton` are new places. The list is read in the same way, so its addresses need their quotes too.

## Standard input and exit codes

To read the week's file or PLAN from standard input, give `-` as its name. They can't both be `-`.

The command exits with 0 once the plan is printed, even if some lessons don't fit. It exits with 1
for a mistake in either file, with 2 for a wrong command line or a file that can't be read, and with
3 if some of the output couldn't be written.

## Limits

- The search isn't guaranteed to find the most lesson time, or the best replan.
- Long lists of places slow the search. About 400 requests took 4 seconds, but they took 24 when
  each could end at any of 200 places, and over 80 when each could start at any of them too.
- Quotes mean nothing in PLAN, so a place that's typed there in quotes isn't recognized.
- PLAN doesn't say which request a lesson served. So if a learner has two like requests, a reason
  can mislead.
- If you delete a begun lesson's row from PLAN, it no longer counts toward the learner's cap.
- A place may have `->` in its name, but a row such as `A -> B -> C` can then be read in two ways.
  If the learner's requests allow both readings, the row can be misread, and that can cost a
  promise.

## What's proved, and what's only tested

The proofs start once the week, PLAN and `--from` have been read, and they stop before the plan is
turned into text. They know nothing of a lesson whose row was deleted from PLAN. To check them, run
`stet prove`.

Every plan, fresh or replanned, is **checked on every run** before it's printed. If a bug made it
fail, the program would stop and print no plan. That check is **proved** to pass a plan if, and only
if, all of these are true:

- Each drop-off is that instructor's next pickup, unless that pickup is on a later day, after a gap
  that's at least as long as a break and at least as long as the travel time.
- No instructor or learner has two lessons at once, and learners get their travel time.
- Each booked lesson has its request's length, times and places, and an instructor who is working
  then with the right kind of car.
- No learner is over their cap.
- No instructor works longer than is allowed without a gap that's long enough to be a break.
- Each request is either booked or reported, exactly once.
- Each lesson that starts before the `--from` time is one of the promises, unchanged.
- Each promise that starts before that time is in the plan, unchanged.
- The lessons are listed by instructor and then by time.

These things are **proved** as well:

- Each reason under `Not booked` is true of the schedule that's printed. If the reason is about the
  instructor's other lessons, the chain, the learner or the break, then every way to book the
  lesson, from the `--from` time on, is stopped by that rule or by an earlier one. NOTES.md gives
  the order.
- No lesson that's left out could be added from the `--from` time on, with any instructor or between
  any places, without changing another lesson.
- The comparison behind `Changes` misses nothing. The promises, less the lost ones, plus the new
  lessons, are exactly the new plan's lessons. No lesson is both lost and new, and no new one starts
  before the `--from` time.
- No week is accepted in which an instructor's name matches a learner's.

Everything else is **only tested**. To run the tests, use `stet test --scripts`.

- **Planning.** No proof shows that the planner always finishes with a plan that passes the check,
  or that a reason names the last rule that the lesson got to. Random weeks are compared with a slow
  model that tries every starting minute.
- **Replanning.** No proof shows that a promise is kept if it hasn't begun, or that PLAN is refused
  only when its begun lessons can't all stay. Random weeks and plans are edited and replanned, and a
  slow model says which promises have to be kept.
- **Reading and printing.** This covers both files, `--from`, which spellings of a name match, and
  the lines and reasons under `Changes`. Examples and random files are run through the command, and
  what it prints is read back and checked.
- **Large weeks.** Scripts plan and replan up to 100 instructors and 4,100 requests, and check the
  printed plans against the rules. They don't judge the reasons. Another script runs this page's
  examples.
- **How good the search is.** In the tests it never does worse than `--effort 0`. It matches the
  best possible plan in 199 of 200 tiny weeks, and the best possible replan in all of 300. It gets
  94% to 100% of the best on tightly packed weeks for 3 to 30 instructors.
