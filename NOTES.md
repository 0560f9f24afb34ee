# Notes

## Rules that must always hold
These hold of every plan, fresh or replanned, and no promise outranks them.

1. Where one learner gets out is where that instructor's next learner gets in, unless a night comes
   between them. A night is a gap over midnight that's as long as both a break and the `travel`
   time. Within a day the chain holds across every gap, breaks included.
2. No instructor and no learner is booked in two places at once, so no plan has the same name as
   both. A learner needs the `travel` time between a drop-off and a pickup somewhere else.
3. A lesson is what was asked for: the right transmission, length, times and places, with an
   instructor who is working then. It's booked only once, and is never split or shortened.
4. No learner gets more than their weekly cap, which is a time and not a number of lessons.
5. No instructor works too long without a break, and a gap that's too short isn't one, even over
   midnight. Such a gap is work, which is timed from the first pickup after a break to the last
   drop-off before the next.
6. Every lesson is either booked or reported with a true reason, and none is left out that could
   be added to the schedule as it's printed, at or after any `--from` time.
7. A quoted address is one place, and never chains with another by a part of its name.
8. If the file lists its places, no plan is printed while a lesson names any other.
9. The printed lessons that start before the `--from` time are exactly those of PLAN's that do,
   unchanged, however many later promises have to give way. These lessons have begun. If they can't
   all stay within these rules, that's a mistake in PLAN.
10. Take the promises that still suit the file. If those of one instructor's day break no rule, among
    themselves or with the rest, they're all kept, at any effort, even if giving them up would save
    more promises elsewhere. The exception is a chain that runs from day to day through promises that
    are lost. If it joins two such days, which takes a break or a `travel` time of over 24 hours, one
    may lose promises. If it joins such a day to a lesson that has begun, the day gives way.
11. No lesson changes without the manager being told: PLAN's lessons, less the `was` lines, plus the
    `now` lines, are exactly the new plan's. No lesson with a `was` line is in the new plan.
12. A printed plan, handed back with the same week however its names' invisible characters change, is
    accepted and keeps every promise. The exception is a place with `->` in its name, since
    `A -> B -> C` can be read in two ways. The first reading that one of the learner's requests allows
    is taken, so if they allow both, it can be the wrong one.

## Other rules that a user would notice

### Planning
- Hours and times lie within one day, from 00:00 to 24:00, so no lesson runs over midnight. Those
  of one day that touch or overlap are joined, an instructor's only if the car is the same kind.
  The week doesn't wrap round.
- Cars aren't shared. An instructor who has both kinds changes between them in no time.
- A learner may have several lessons in a day, and with different instructors.
- Where several reasons apply to a lesson, it gets the last rule that any instructor and time got
  to, in this order: the request's times, what's left of them, the car, the instructor's hours, the
  lesson's length, the cap, a free instructor, the chain, a free learner, the break.
- The reason about the car covers the whole week. If the hours with that car are all before
  `--from`, the reason is that nobody with it works long enough at the lesson's times.
- The search is weakest where the `travel` time is longer than a lesson, and where a chain runs over
  midnight, as every chain does if a break is longer than a night.
- Among schedules with the same lesson time the choice is arbitrary, and so is the choice among
  places that suit. The order of the file gives no priority, and work isn't shared out evenly.
- An instructor's days without hours aren't printed, and those with hours but no lessons say so.

### Names
- Names match whatever their kind of space or apostrophe. The first spelling is the one that's
  printed.
- A control character in a name is printed as U+FFFD, and matches that or any other control
  character. So two names that are printed alike are one name.
- Older plans have U+FFFD for a direction mark. If a name in PLAN has one, and matches no name in the
  file, it's matched without it.

### Reading the files
- Lines may end with LF, CR LF or CR. Only the first mistake that's found in a file is reported.
- Nothing may follow `school` on its line.
- Quotes have a meaning only in a list of places. Spaces just inside or outside them are ignored,
  but an invisible character outside them is a mistake. A quoted name with nothing visible is empty.
- A comment's `#` signs may have spaces between them, so `# # instructor Raj` is a commented heading.
  If several of those come before one line that starts no block, the first is reported.
- In PLAN, a lesson row belongs to the heading above it, and is a mistake if there's none. The
  `Not booked` and `Changes` sections run to the next line that isn't indented. A sum may be wrong,
  and a heading's may be left out, but other words in its place are a mistake.
- A missing `Booked` line is reported at PLAN's last line.

### Replanning
- For rule 10, if a learner's promises that suit the file exceed their cap, each of them breaks a
  rule with the rest. So does each that competes with others for too few requests.
- A learner's promised time counts all their rows in PLAN, even those that are no longer asked for.
- A `was` line spells the names as PLAN does, less any direction marks and repeated spaces, and the
  day, hours and car as the program does.
- A begun lesson that can't stay is `no longer asked for` if no request is left for it, however the
  earlier ones share theirs out. That reason comes first, and then the instructor's hours.
