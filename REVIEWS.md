# Reviews

## 2027-01-06, at 1419545
No bug found. The first case for the owner, below, is a known gap that can do real harm.

### What I tried
- About 67,000 runs on random weeks, each planned and then edited and replanned three times, with
  and without `--from`. They had like requests, work over midnight, and rows deleted from PLAN or
  added to it. A checker of my own held the printed plans against rules 1 to 5 and 10 to 14 of
  NOTES.md, and checked that each request was booked or reported. None panicked or broke a rule.
- In 10,000 runs of the same kind, it also looked for a lost promise that one waiting lesson would
  have saved at the default effort, and found none.
- 53 odd names, each as an instructor, a learner and a place, printed and handed back as PLAN. They
  included `manual`, `Changes`, `A -> B`, other scripts, and invisible and control characters.
- The edges and misspellings of `--from`, an empty week, a PLAN that's cut short, each file doubled
  or given as the other, and the program's output piped back in.
- Weeks of up to 4,087 requests, with tight times and with open ones. The slowest run took 50s.

### For the owner to decide, worst first
1. **Should a lesson that has begun stay, even if the edited file no longer allows it?** This is the
   open question in NOTES.md. Your ticket says that it stays. Today it counts as never given, so a
   replan can book an instructor who is in the middle of it, and take a learner over their cap.
   - Ann works Mon 09:00-17:00, and PLAN has these rows:

         09:00-10:00  Bea   manual  Mill -> Park
         10:00-11:00  Carl  manual  Park -> Pier
         11:00-12:00  Dee   manual  Pier -> Park

     Dee's cap is 1h, and she asked for Mon 11:00-17:00, from Pier or Park. Delete Carl's request,
     since he's had his lesson, and add one for Ed at Mon 11:30-12:30, from Park to Park. With
     `--from "Mon 11:30"`, **Ann is given Ed at 11:30, while she's still teaching Dee.** Dee's lesson
     `no longer fits with the other lessons`, and she gets a second hour at 12:30.
   - An edit that's meant only for the days to come does it too. In a week of 402 requests, I changed
     `break 30m after 4h` to `after 3h`, and replanned from Thu 08:00. Of the 160 lessons already
     given, 54 got `was` lines, and two learners were booked an hour over their caps.
2. **Should a kept lesson stay with the request that it was booked for?** PLAN doesn't say which that
   was, so where two allow it, a reason can mislead. Both of these meet the tickets' words.
   - Bea asks for one lesson on Mon or Thu, and a like one on Mon or Fri, and is promised Mon and Thu.
     Ann then swaps Thu for Fri. The lesson rightly moves, but the `was` line says `no longer asked
     for`, though no request changed. A manager would expect `the instructor isn't available`.
   - Bea asks for one lesson on Mon-Fri, and then a like one on Mon, and is promised Mon and Thu. Ann
     drops Thu, and a replan from Thu 08:00 rightly reports the Mon-Fri request. Hand that plan back
     with nothing changed, and it reports the Mon one, with `its times have passed`. So nothing shows
     that Bea could still take a lesson on Thu or Fri.
3. **Should a row that's in PLAN twice be a mistake?** Today it's two promises, as NOTES.md says. If
   the plan for examples/week.txt is saved twice with `>>`, all seven lessons are kept, and yet each
   has a `was` line that says `no longer asked for`. Ringing round by that list would cancel them all.
4. **Should a lesson row under `Not booked` be a mistake?** Today it's ignored without a word, as
   README.md says. So a promise that's typed there isn't kept, and gets no `was` line.

## 2027-01-06, at f56ae16
One bug found.

### The bug
**A replan loses promises if a name had an invisible direction mark, and the edit leaves it spelled
without one.** Such marks come with pasted names and addresses. Here one request has U+202C after
`Station`. That request isn't booked, and is then cancelled. PLAN is just as it was printed.

    sed '30s/Station/&\xe2\x80\xac/' examples/week.txt > week.txt
    ./lessons week.txt > plan.txt
    sed 26,32d week.txt > edited.txt
    ./lessons edited.txt --keep plan.txt

- **The right answer** is `Kept 7 of 7` and no `Changes`, as it is without the mark. NOTES.md says
  that names match whatever their invisible characters, and the first plan did chain the two
  spellings as one place. Every promise still suits the file, so rule 11 keeps them all.
- **The program** prints `Kept 4 of 7`. The three lessons at Station, which PLAN shows as `Station�`,
  each get a `was` line with `no longer asked for`, and a `now` line for the same lesson.
- With `--from "Tue 08:00"`, those three have been given, and they vanish from the plan and its
  totals, against rule 14.
- It's the same if that request is only moved to the end of the file, or if the school gains a
  `places` list with a plain `Station`.
- It happens to people too. Plan with U+200E after `instructor Ann Price`, retype her name, and all
  five of her promises are lost as `the instructor isn't available`. U+202C after `learner Ed` loses
  both of his.
- For a place or an instructor, each of U+202A to U+202E and U+2066 to U+2069 does it. For an
  instructor, so do U+200E, U+200F and U+061C. U+00AD, U+200B, U+2060 and U+FEFF do no harm.
- In a week of 410 requests, cancelling the one that had the mark kept 240 of 280 promises, against
  278 without the mark. From Thu 08:00, it dropped 26 of the 170 lessons that had begun, against 2.

### What else I tried
- 12,000 plans and replans of small weeks, some with `--from`. A checker of my own agreed with every
  reason under `Not booked`, and with the words, order and reasons of 6,282 lines under `Changes`.
- 11,677 of those against brute force. Every fresh plan was the best, and every replan kept the most
  begun lessons and promises. Two replans gave a learner less of their promised time than they could,
  even at `--effort 200`. In both, the other end of a day that was too long should have given way.
- 32 weeks with home addresses and mixed lengths, against planning each day alone. All were within 3%.
- Replans of up to 440 requests that were built from a known answer. Where chains needed bridges of
  one, two or three lessons, the worst kept 100%, 99% and 95% of the promises. With every instructor
  replaced, the worst gave learners 90% of their promised time. None took much longer than a fresh plan.
- Tighter break rules in a week of 410 requests, long lists of places, and hand edits to both files.

### For the owner to decide, worst first
1. **Should `#` on an instructor's line be caught?** Both of these follow README.md, and exit with 0.
   - Put `#` before `instructor Raj Patel` in examples/week.txt, as if he were off sick. His hours and
     his break rule silently become Ann's, and she's given a `(break)` of 15m, where she needs 30m.
   - `instructor Ann Price # off from Thursday` is a new person. A replan from Tue 08:00 loses all
     five of Ann's promises, and her four Monday lessons count as never given.
2. **Should deleting a past row from PLAN cost other lessons that were given?** This is another way
   into the first case of the last review. README.md says that rows may be deleted, and warns only
   about the week's file. Delete Ed's 11:00 row from the example's plan, as if he hadn't come, and
   replan from Tue 08:00. Bea's Monday lesson `no longer fits`, and stops counting toward her cap.
3. **Will learners accept very many places?** README.md says that 400 requests take about 4 seconds.
   They took 24s when each could end at any of 200 places, and 82s when each could start at any of
   them too. `--effort 1` booked within an hour as much, in 2s and 10s.
4. **Should a place in PLAN be allowed quotes?** NOTES.md says that they mean nothing there, but the
   week's file teaches the habit. A row typed with `Station -> "Mill Lane"` isn't kept, and its `was`
   line says `no longer asked for`.
