# Reviews

## 2027-01-07, of 27801c6
**No bug was found.** Everything below was tried on the built server.

### What was tried
- About 99,000 random steps on 1,416 drawn sites, against a model written for this review: bookings,
  moves, changes of permit, assessments, timelines, trials, starts, fixes and groups, with barriers,
  calendars and kills. Every answer agreed.
- Misspelled, repeated and null fields, odd names and numbers, the years 1970 and 9999, and paging.
- An outsider, another foreman, a dismissed one, a deleted account whose name was taken again, and
  idempotency keys that were repeated across a kill.
- 24 bookings moved to one slot at once, of which one got it, and a kill during a move.
- 20 of the largest permits, 2,000 plans on one site, and up to 12 moves at once on the largest site.
- Data reached through a link, a second server on the same data, and a journal cut short. After a
  clean stop, the server refuses one that lacks a write. After a kill, it drops the torn end and
  logs that.

### For the owner to decide
README.md or NOTES.md allows each of these, but each could hurt a user. The levels are for TICKET.md's
saw and flat: 111 dB at (0, 0, 1), heard at 72.03 at (50, 0, 1). Barriers are at x = 10, with a `top`
of 5 and a `loss_db` of 20.

1. **Under `fixed`, a post counts as a hoarding.** One that's 2 cm wide takes the saw to 52.03, and
   it's booked at 20:00 under a limit of 60. Should `fixed` need a least width?
2. **A strict limit can go unused, with no warning.** With a calendar entry of 75 for Mondays before
   one of 60 for an exam on Monday 1 March, the saw is booked during the exam. It's also booked on a
   listed holiday when the only entry is 60 for `sun`. Should saving a permit point out an entry
   that never applies, or holidays that no entry uses?
3. **An officer who deletes their account deletes their sites,** with every foreman's plans and
   bookings. It took one `DELETE /me`, with no password just after signing in, and a site can't be
   handed over. Should that be refused while they have a site?
4. **Moves that are made together on a very large site can time out.** Each one that's saved makes
   the others be judged again. With 20,000 activities and every barrier in every line, one move took
   15 s. Of eight foremen's at once, four got 503 "it can't be done now" after two minutes, though all
   would fit. Those four plans were unchanged, and other sites weren't held up. With five barriers in
   the way, twelve at once all succeeded within 46 s. Should a site's moves and bookings take turns?
5. **A mistyped year gives up a booking's times.** A booking for March 2027 that's moved to
   `2026-03-02T10:00` gets 200 and shows `booked`, in the past, as the ticket allows.
6. **Any change of holidays unsettles every booking.** Adding 1 January 2030 made a booking in March
   2027 need a recheck.
7. **A hoarding that's entered in two parts loses most or all of its credit** at the joint, under
   `path_difference`. From y = −40 to 40, it gives 54.29 as one barrier, 66.11 as two that overlap by
   a meter, and 72.03 as two that meet on the line of sight. So quiet work is refused.
8. **A stranger can take anyone on as a foreman.** The stranger's site then shows in that person's
   list. Dismissing them also affects their other sites: a retry of an earlier write there got 409
   `already_done` in place of the new plan's id. Should a foreman have to accept?
