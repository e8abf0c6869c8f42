# Notes

## Open questions
- **Do Sundays and public holidays have their own limits?** Hong Kong's permits often say so, but
  SPEC.md speaks only of the time of day. So every day has the same limits.
- **Is a plan judged alone?** Two foremen's plans could each pass and be too loud together. So a
  plan is booked before it's worked, and is judged together with the site's other booked plans.
- **What becomes of booked plans when the permit changes?** They keep their share of the budget,
  and are shown as needing a recheck until they're booked again.
- **Does a limit apply to each minute, or to an average?** To each minute, with every planned
  machine at its full loudness. Background noise isn't counted.

## Rules that must always hold
1. A plan passes only if every neighbor is within its limit in every minute.
2. A barrier counts only where it crosses the line between machine and neighbor.
3. Adding a machine never lowers a predicted level.
4. Plans that are shown as booked are within the permit when they all run together.
5. A fix or a group of machines that the service offers really is within the permit.
6. Only a site's own people see it, and only its compliance officer changes its permit.
