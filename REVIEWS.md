# Reviews
The owner has since answered the points below. The program now refuses a lone daytime limit, a limit
that could never apply and an officer's `DELETE /me`, lets a password be changed, and names the
machine and the plan in `machine_in_use`. The other points stand as the program has them, and so
does a retry's 409 `already_done`.

## 2027-01-07, of 27801c6
**No bug was found.** Everything below was tried on the built server.

### What was tried
- About 99,000 random steps on 1,416 drawn sites, against a model written for this review: bookings,
  moves, changes of permit, assessments, timelines, trials, starts, fixes and groups, with barriers,
  calendars and kills. Every answer agreed.
- Misspelled, repeated and null fields, odd names and numbers, the years 1970 and 9999, and paging.
- An outsider, another foreman, a dismissed one, a deleted account whose name was taken again, and
  idempotency keys that were repeated across a kill.
- 24 bookings moved to one slot at once, of which one got it, and a kill during a move.
- 20 of the largest permits, 2,000 plans on one site, and up to 12 moves at once on the largest site.
- Data reached through a link, a second server on the same data, and a journal cut short. After a
  clean stop, the server refuses one that lacks a write. After a kill, it drops the torn end and
  logs that.

### For the owner to decide
README.md or NOTES.md allows each of these, but each could hurt a user. The levels are for TICKET.md's
saw and flat: 111 dB at (0, 0, 1), heard at 72.03 at (50, 0, 1). Barriers are at x = 10, with a `top`
of 5 and a `loss_db` of 20.

1. **Under `fixed`, a post counts as a hoarding.** One that's 2 cm wide takes the saw to 52.03, and
   it's booked at 20:00 under a limit of 60. Should `fixed` need a least width?
2. **A strict limit can go unused, with no warning.** With a calendar entry of 75 for Mondays before
   one of 60 for an exam on Monday 1 March, the saw is booked during the exam. It's also booked on a
   listed holiday when the only entry is 60 for `sun`. Should saving a permit point out an entry
   that never applies, or holidays that no entry uses?
3. **An officer who deletes their account deletes their sites,** with every foreman's plans and
   bookings. It took one `DELETE /me`, with no password just after signing in, and a site can't be
   handed over. Should that be refused while they have a site?
4. **Moves that are made together on a very large site can time out.** Each one that's saved makes
   the others be judged again. With 20,000 activities and every barrier in every line, one move took
   15 s. Of eight foremen's at once, four got 503 "it can't be done now" after two minutes, though all
   would fit. Those four plans were unchanged, and other sites weren't held up. With five barriers in
   the way, twelve at once all succeeded within 46 s. Should a site's moves and bookings take turns?
5. **A mistyped year gives up a booking's times.** A booking for March 2027 that's moved to
   `2026-03-02T10:00` gets 200 and shows `booked`, in the past, as the ticket allows.
6. **Any change of holidays unsettles every booking.** Adding 1 January 2030 made a booking in March
   2027 need a recheck.
7. **A hoarding that's entered in two parts loses most or all of its credit** at the joint, under
   `path_difference`. From y = −40 to 40, it gives 54.29 as one barrier, 66.11 as two that overlap by
   a meter, and 72.03 as two that meet on the line of sight. So quiet work is refused.
8. **A stranger can take anyone on as a foreman.** The stranger's site then shows in that person's
   list. Dismissing them also affects their other sites: a retry of an earlier write there got 409
   `already_done` in place of the new plan's id. Should a foreman have to accept?

## 2027-01-07, of 59a647c
This looked where the review above didn't. **It found one minor bug, which loses no data.** It found
no wrong level, verdict or booking. Everything below was tried on the built server.

### The bug: a large permit's reply isn't kept for a retry, though README.md says that it is
- **Input:** `POST /sites` twice, with the same body and `idempotency-key`. The permit has 100
  neighbors, each with 50 calendar entries of six limits, and its reply is 1.4 MB.
- **Right answer:** the first reply again, with the site's `id`. README.md says that such a reply "is
  kept for a day", and counts "11 MB for the largest permit".
- **What it did:** 201, and then 409 `already_done`, with no `id`. The largest permit does the same.
  With 30 entries each, the reply is 0.8 MB and the retry gets it. No second site is made, so the
  caller can find theirs in `GET /sites`. Either the program or that sentence could change.

### What was tried
- Five routes of upgrade, through builds of 27587ed, c238dc7 and 0190ef9 to this one, with 45 drawn
  sites each and bookings at every stage. Each plan kept its contents, its status was as README.md
  says, and the booked plans still passed together.
- Files that can't grow: moves got 507, and the booking was unchanged, after a restart too. And 25
  kills or stops during about 17,000 moves by six callers, which lost none that had been answered.
- 40 assessments, fixes, bookings and reads at once on the largest site, with five barriers in the way
  and names that differ only at their ends. All got 200 within 33 s, and the server peaked at 2.7 GB.
  Another site's requests took at most about 3 s.
- 1,500 drawn searches for groups among 13 to 100 machines. Each group that was sampled fit and was
  full, and no search gave up before 1,000 groups.
- 6,000 drawn distance steps, right on each and 1 cm short of it, at Hong Kong grid coordinates. The
  grid's corners, extreme formulas, and the loudest possible site, at 223.02 dB.
- Odd names of accounts and neighbors in paths and queries, another site's `next`, very long ids,
  calendars in the years 0 and 9999, logging out across a kill, guessing a password, and HOSTS.
- One move sent 16 times at once with one key, and a refused move retried with its key.
- README.md's session, as it's written.

### For the owner to decide
The documents allow each of these, or don't mention it. The saw and the flat are TICKET.md's, with
limits of 75 from 07:00 and 60 from 19:00.

1. **A daytime limit that's entered alone also covers the night.** The saw is refused at 02:00 on a
   Monday. After the officer adds an entry for `mon` with just 80 from 09:00, it's booked at 02:00.
   Ordinary `limits` of just 75 from 07:00 do the same. Should a single limit have to be from 00:00?
2. **A password can't be changed or reset.** A leaked one stays good. If an officer forgets theirs,
   nobody can change their sites' permits or foremen again. Should there be a way?
3. **A foreman can erase the record of work that's over.** A plan booked for last November was deleted
   by its author, and the officer's list kept no sign of it. Should only the officer do that?
4. **One foreman can fill a site.** With 20,000 activities in his drafts for last year, another's plan
   of one activity got 409 `site_full`. Old plans have to be deleted one at a time.
5. **An edit can undo a move, with no warning.** The officer moved a draft to 2 March. Its author then
   saved the copy that he'd read earlier, and it went back to the 1st. `if-match` is ignored.
6. **The combined fix can switch off far more than it needs to.** A generator of 108 dB runs all day,
   beside ten separate cuts of 113 dB. `combined` switches off all ten cuts, though `alternatives`
   shows that the generator alone would do. Should it use an alternative that has fewer changes?
7. **Two refusals don't say what to change.** Behind five booked activities of 106.5 dB, a plan of
   105 dB fails, and none of the listed contributors is its own. And `machine_in_use` names neither
   the machine nor the plan, of up to 500 and 2,000.
