# Notes

## Rules that must always hold
1. A plan passes only if every neighbor is within that date's limit in every minute.
2. A barrier counts only where it crosses the line between machine and neighbor.
3. Adding a machine never lowers a predicted level.
4. Plans that are shown as booked are within the permit when they all run together, whenever they
   were booked.
5. A fix or a group of machines that the service offers really is within the permit.
6. Only a site's own people see it, and only its compliance officer changes its permit.
7. Under `path_difference`, a barrier never takes off more than the shortest way over or around it
   allows.
8. A start from `from` to `to` is offered exactly when the plan, moved there, is valid and could be
   booked.
9. A move changes only the times of the activities that it moves, all by the same amount, and
   touches no other plan.
10. A move that's refused leaves the plan and its booking exactly as they were.
11. A permit is saved only if each of its calendar entries could apply on some date from 1970 on,
    and each lone limit is from 00:00.
12. Deleting an account never deletes a site or a plan.
13. Once a password is changed, neither the old one nor an earlier token lets anyone in.

## Other rules
### Levels
- A limit applies to each minute, with every planned machine at its full loudness, and without
  background noise.
- A level that equals its limit passes. Each loss is rounded down to 0.01 dB and each total up, so
  a level is never below the formulas' own.
- A machine that would be heard below −50 dB counts as −50 dB.
- A line that only touches a barrier's end or top, or runs along it, isn't screened. So overlap two
  barriers where they meet at a corner.

### Permits
- A holiday changes nothing for a neighbor unless an entry of its calendar lists `holiday`.
- A permit is shown with empty `holidays` and `calendar` lists where it has none. Putting a permit
  without them removes any that it had.
- A permit that was stored with a slip can't be saved again as it is, even to rename its site.
- Someone who may not replace a permit gets 403 or 404, and isn't told of its slips. Of several
  slips, the first neighbor's is blamed, and its lone limits before its unused entries. Unused
  holidays come last, and any slip comes before `machine_in_use`.

### Bookings and moves
- Any change to a permit makes its booked plans need a recheck, even one that only reorders a list,
  or only touches dates on which nothing is booked. They keep their share of the budget meanwhile.
- A plan that has a booking can't be replaced until that's canceled. Moving it judges the whole plan
  again, even at its present start, where it may get 409 `over_limit` or lose its need of a recheck.
- Work may be offered a start, booked or moved in the past. It has to end by 9999-12-31T23:59.
- A trial that's spread over more than 31 days blames the change's `start` if it moves one activity,
  and `changes` if it moves several. It doesn't matter where it moves one that it switches off.

### Fixes and groups
- A fix's substitute is a quieter machine of the same `kind`, though a trial may name any machine.
  An activity's `alternatives` are the five loudest substitutes that would pass, and the most of its
  own machines that may stay on. The `combined` fix swaps machines before it switches any off. None
  of its changes is needless, but another fix might have fewer.
- A list of groups that isn't complete may lack the biggest ones, and any with a given machine. Ask
  about fewer machines to see those.

### People
- An officer takes on a foreman without asking them. A foreman's plans and bookings stay when they
  leave.
- A new account's name can't be an email address, or have an @ after its first character, since
  nothing here confirms an address. An account that already has such a name can't be a foreman.
- Where `DELETE /me` needs the password, a missing or wrong one gets 403 before any `has_sites`.
- A `new_password` may be the same as the old one. It then stays good, and only the tokens end.
