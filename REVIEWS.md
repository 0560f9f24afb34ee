# Reviews

## 2027-01-06, at 1419545
No bug found. The first case for the owner, below, is a known gap that can do real harm.

### What I tried
- About 67,000 runs on random weeks, each planned and then edited and replanned three times, with
  and without `--from`. They had like requests, work over midnight, and rows deleted from PLAN or
  added to it. A checker of my own held the printed plans against rules 1 to 5 and 10 to 14 of
  NOTES.md, and checked that each request was booked or reported. None panicked or broke a rule.
- In 10,000 runs of the same kind, it also looked for a lost promise that one waiting lesson would
  have saved at the default effort, and found none.
- 53 odd names, each as an instructor, a learner and a place, printed and handed back as PLAN. They
  included `manual`, `Changes`, `A -> B`, other scripts, and invisible and control characters.
- The edges and misspellings of `--from`, an empty week, a PLAN that's cut short, each file doubled
  or given as the other, and the program's output piped back in.
- Weeks of up to 4,087 requests, with tight times and with open ones. The slowest run took 50s.

### For the owner to decide, worst first
1. **Should a lesson that has begun stay, even if the edited file no longer allows it?** This is the
   open question in NOTES.md. Your ticket says that it stays. Today it counts as never given, so a
   replan can book an instructor who is in the middle of it, and take a learner over their cap.
   - Ann works Mon 09:00-17:00, and PLAN has these rows:

         09:00-10:00  Bea   manual  Mill -> Park
         10:00-11:00  Carl  manual  Park -> Pier
         11:00-12:00  Dee   manual  Pier -> Park

     Dee's cap is 1h, and she asked for Mon 11:00-17:00, from Pier or Park. Delete Carl's request,
     since he's had his lesson, and add one for Ed at Mon 11:30-12:30, from Park to Park. With
     `--from "Mon 11:30"`, **Ann is given Ed at 11:30, while she's still teaching Dee.** Dee's lesson
     `no longer fits with the other lessons`, and she gets a second hour at 12:30.
   - An edit that's meant only for the days to come does it too. In a week of 402 requests, I changed
     `break 30m after 4h` to `after 3h`, and replanned from Thu 08:00. Of the 160 lessons already
     given, 54 got `was` lines, and two learners were booked an hour over their caps.
2. **Should a kept lesson stay with the request that it was booked for?** PLAN doesn't say which that
   was, so where two allow it, a reason can mislead. Both of these meet the tickets' words.
   - Bea asks for one lesson on Mon or Thu, and a like one on Mon or Fri, and is promised Mon and Thu.
     Ann then swaps Thu for Fri. The lesson rightly moves, but the `was` line says `no longer asked
     for`, though no request changed. A manager would expect `the instructor isn't available`.
   - Bea asks for one lesson on Mon-Fri, and then a like one on Mon, and is promised Mon and Thu. Ann
     drops Thu, and a replan from Thu 08:00 rightly reports the Mon-Fri request. Hand that plan back
     with nothing changed, and it reports the Mon one, with `its times have passed`. So nothing shows
     that Bea could still take a lesson on Thu or Fri.
3. **Should a row that's in PLAN twice be a mistake?** Today it's two promises, as NOTES.md says. If
   the plan for examples/week.txt is saved twice with `>>`, all seven lessons are kept, and yet each
   has a `was` line that says `no longer asked for`. Ringing round by that list would cancel them all.
4. **Should a lesson row under `Not booked` be a mistake?** Today it's ignored without a word, as
   README.md says. So a promise that's typed there isn't kept, and gets no `was` line.
