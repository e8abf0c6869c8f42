# Construction Noise Budget

An HTTP service that predicts the noise of a building site's planned work at its neighbors. A
compliance officer stores the site's permit, and foremen submit plans. The service says which
periods fail and why, finds substitutes and switch-offs that would pass, lists the machines that
may run together, finds the times at which work may start, and books a plan, or moves its booking,
only if it fits beside those already booked.

## Running it

    stet build
    tmp/main        # listens on 127.0.0.1:8080, and keeps its data in data/

HOST, PORT and DATA change those, and HOSTS lists the names that it answers to.

**It's meant for a firm's own network.** Anyone who can reach it may sign up, and one account can
store about 450 MB of sites and plans, which are held in memory as well as on disk. Up to 100,000
replies to writes that have an `idempotency-key` may be kept for a day on top of that, each of up to
1 MiB. So a hostile account could fill the server.

This session uses the files in [demo/](demo), and needs curl and Python:

```sh
field() { python3 -c "import json, sys; print(json.load(sys.stdin)['$1'])"; }
token=$(curl -s 127.0.0.1:8080/join --json '{"name": "ann", "password": "a long password"}' | field token)
api() { path=$1; shift; curl -s -w '\n' -H "Authorization: Bearer $token" "127.0.0.1:8080$path" "$@"; }

site=/sites/$(api /sites --json @demo/site.json | field id)
plan=$site/plans/$(api $site/plans --json @demo/plan.json | field id)
api $plan/assessment        # fails at the school from 10:00 to 12:00, mostly from the breaker
api $plan/fixes             # the muffled breaker would do
api $plan/trial --json '{"changes": [{"activity": "Break slab", "machine": "Muffled breaker"}]}'
api $plan/starts --json '{"from": "2027-03-05T00:00", "to": "2027-03-06T23:59", "activities": ["Break slab"]}'
api $site/groups --json @demo/groups.json
sed 's/"Breaker"/"Muffled breaker"/' demo/plan.json | api $plan -X PUT --json @-
api $plan/booking -X POST   # "status":"booked"

# Rain puts the work back a day.
start=$(api $plan/starts --json '{"from": "2027-03-02T00:00", "to": "2027-03-02T23:59"}' | field nearest)
api $plan/move --json "{\"start\": \"$start\"}"   # "status":"booked", from 07:00 on 2 March
```

It opens data from earlier releases. A permit of theirs that has [a slip](#slips-in-a-permit) is
judged as before, and its bookings keep their status. The first release ignored the ways around
barriers. On a site with `path_difference` and a barrier, that release's bookings show
`needs_recheck` until they're booked again. To go back to an earlier release, restore a backup from
before the upgrade. The first two can't read a calendar, and the first may misread later bookings
even if it starts.

## Routes
`POST /join` and `POST /login` take a `name` and a `password`, and return a bearer `token`, which
the routes below need. There's also `POST /logout` and `GET /healthz`. **A forgotten password can't
be reset,** and an officer who can't log in can't change their sites.

An error has `error`, `message` and, if one input is at fault, `field`. A write to a site that's
retried within a day with the same `idempotency-key` isn't done twice. It usually gets the first
reply. But it gets 409 `already_done` if that reply was over 1 MiB, as a large permit's is, if memory
was short, or if the caller has since left or been dismissed from any site.

| Route | Who | What it does |
|-|-|-|
| `POST /password` | anyone | Changes your `password` to `new_password`, and replies as `/login` does. The old password and all earlier tokens stop working. A wrong `password` gets 403 `bad_password`, and a new one that `/join` would refuse gets 400 |
| `DELETE /me` | anyone | Deletes your account, but not your plans. It gets 409 `has_sites` while you're any site's officer. From ten minutes after logging in, it needs your `password` |
| `POST /sites`, `GET /sites` | anyone | Creates a site, whose officer you become, or lists yours |
| `GET /sites/:site` | its people | The site and its permit |
| `PUT`, `DELETE /sites/:site` | officer | Replaces the name and permit, or deletes the site and its plans. A permit that leaves out a planned machine gets 409 `machine_in_use`, which names one and a plan that uses it |
| `GET …/foremen` | its people | The foremen's names |
| `PUT`, `DELETE …/foremen/:name` | officer | Takes on or dismisses a foreman, who may also leave |
| `POST …/plans`, `GET …/plans` | its people | Saves a draft, or lists plans, newest first (`limit`, and `from` = the last `next`) |
| `GET …/plans/:id` | its people | The plan, and its `status`: `draft`, `booked` or `needs_recheck` |
| `PUT`, `DELETE …/plans/:id` | author, officer | Replaces a draft, or deletes a plan |
| `POST`, `DELETE …/plans/:id/booking` | author, officer | Books the plan (409 `over_limit` if it fails), or cancels that |
| `POST …/plans/:id/move` | author, officer | Moves the plan, or some of its `activities`, to `start`, along with any booking. See [Moving a plan](#moving-a-plan) |
| `GET …/plans/:id/assessment` | its people | The verdict, and each neighbor's first 100 failing periods, with their five loudest contributors |
| `GET …/plans/:id/timeline?neighbor=NAME` | its people | All of one neighbor's periods, 1,000 at a time (`from` = the last `next`) |
| `POST …/plans/:id/trial` | its people | The assessment with `changes` made, saving nothing. Each names an `activity`, and one or more of a new `machine`, `count` and `start`. A count of 0 switches it off. A move keeps its length, and gets 400 if the activities left on would spread over more than 31 days or beyond the year 9999 |
| `POST …/plans/:id/starts` | its people | The `windows` of starts from `from` to `to` at which the plan could be booked, and the `nearest` of them. See [When may it run?](#when-may-it-run) |
| `GET …/plans/:id/fixes` | its people | `alternatives`, each enough by itself, and a `combined` set of changes that passes |
| `POST …/groups` | its people | The `groups` of these `machines` that may run together from `start` to `end`, with no room for another. It stops at 1,000 groups or after a long search, and then `is_complete` is false |

Assessments, trials, starts, fixes and groups all count the site's booked plans too.

## The permit and the formulas
Positions are in meters and levels in dB(A), both with up to two decimal places. `z` is a height,
so give a tall building one neighbor for each floor that matters. Times are the site's own, with no
zone, and an activity stops just before its `end`. Each of a neighbor's `limits` lasts until the
next one's `from`, and the last goes on past midnight.

One machine is heard at `sound_power_db − distance loss − screening + facade_db`, and machines add
as energy.

| Formula | `type` | Its other fields, and the loss |
|-|-|-|
| `distance` | `logarithmic` | `db_at_1_m + db_per_tenfold × log10(meters)`, and at least 0 |
| `distance` | `steps` | `steps`, a table of `{from_m, loss_db}`. Before the first, it's 0 |
| `screening` | `fixed` | The barrier's `loss_db` |
| `screening` | `path_difference` | Maekawa's `10 log10(3 + 20 N)` at `frequency_hz`, up to the barrier's `loss_db` |

`path_difference` works out N from the shortest of three ways from machine to neighbor: over the
barrier's top, or around either end. The way around an end is the shortest one, in three dimensions,
that touches the upright line through that end.

Each barrier is judged by itself, and the best one in the way is credited and named in
`screened_by`. So an end counts as open even where another barrier joins or overlaps it, and levels
behind a joint may come out too high. **Enter a straight hoarding as one barrier.**

`fixed` ignores a barrier's width, and gives a post the same `loss_db` as a hoarding. So the officer
answers for that figure.

A permit has up to 100 neighbors, 100 barriers, 500 machines and 400 holidays, a calendar up to 50
entries, and a plan up to 500 activities within 31 days. A site holds 2,000 plans with 20,000
activities between them, and 100 foremen. An officer has up to 20 sites. With all those activities
in one month, an assessment takes about 2 s, or 15 to 20 s if every barrier is in every line of
sight. Booking a plan or moving its booking takes as long, fixes twice as long, and a search for
starts about 3 s longer.

## Limits by date
A permit may list `holidays`, such as `["2027-03-26", "2027-03-29"]`, and a neighbor may have a
`calendar` beside its ordinary `limits`. This is the demo's school:

```json
"calendar": [
  {"name": "Closed", "days": ["sat", "sun", "holiday"], "limits": [{"from": "00:00", "limit_db": 85}]},
  {"name": "Exams", "first": "2027-03-22", "last": "2027-03-31", "limits": [
    {"from": "08:00", "limit_db": 65}, {"from": "16:00", "limit_db": 85}
  ]}
]
```

An entry has `days`, a range from `first` to `last` with both included, or both, and then a date has
to match both. The days are `mon` to `sun` and `holiday`, and a holiday is also its day of the week.

**The first entry that matches a date gives its limits,** from midnight to midnight, whether they're
stricter or looser. So the school's exams leave out the weekend and the two holidays. Before a
list's first `from`, that same list's last limit applies, and not the previous day's. A period under
an entry gives its name as `calendar`. Changing `holidays` or a `calendar` is a change of permit, so
booked plans then need a recheck.

## Slips in a permit
Creating or replacing a site gets 400, and saves nothing, if its permit has one of these:

| Slip | `field` |
|-|-|
| A list of just one limit that isn't from 00:00. It would cover the night too | That list, such as `permit.neighbors[0].limits` |
| An entry that could give the limits on no date from 1970 on, whichever dates were holidays. Earlier entries take all its dates, or its range has none of its days | The first such entry, such as `permit.neighbors[0].calendar[1]` |
| `holidays`, when no neighbor has an entry that lists `holiday` | `permit.holidays` |

An entry that's only partly hidden is saved, so **put an exception before the general rule.**

## When may it run?
A search moves the named `activities` together, or the whole plan if there's no such list. They keep
their lengths and the gaps between them, and the others stay put. A start is when the earliest of
them would begin. Every minute from `from` to `to` is tried, and `to` may be 0 to 14 days after
`from`. It works if the whole plan would then pass beside the site's other bookings, and still be
within 31 days. Nothing is saved. The session above asks when the breaker may start on Friday or
Saturday, and gets:

```json
{"windows": [{"earliest": "2027-03-05T16:00", "latest": "2027-03-05T17:00"},
             {"earliest": "2027-03-06T07:00", "latest": "2027-03-06T17:00"}],
 "nearest": "2027-03-05T16:00"}
```

A window includes both of its ends. `nearest` is the start that's closest to the present one, or the
later of two, and it's left out if there's no window.

## Moving a plan
A move takes a `start`, and optionally `activities`, which move together as in a search. It saves
the plan, and replies with it as `GET` shows it. This takes the first start above:

```json
{"start": "2027-03-05T16:00", "activities": ["Break slab"]}
```

A draft stays a draft, even if it fails at its new times. A plan that's `booked` or `needs_recheck`
is judged there, beside the site's other bookings. If all of it passes, it's `booked` at the new
times, and the old ones are free for others. Otherwise the move gets 409 `over_limit`. A move that
would spread the plan over more than 31 days, or end it beyond the year 9999, gets 400 with `field`
`start`. A refused move leaves the plan and its booking as they were.

## What's proved, and what isn't
The numbers are those of the rules in NOTES.md.

1. **The verdict.** A stored plan passes exactly when, in every minute that it runs a machine, every
   neighbor is within that date's limit, by its calendar and the permit's holidays. Each activity of
   the plan and of the site's other bookings counts once, with its `count` and the loudness that the
   permit gives its machine. A trial is judged in the same way, with just the changes that it names,
   and with the bookings at its new times.
2. **Barriers.** A barrier takes nothing off unless the line from machine to neighbor goes through
   it, between its ends and below its top. Of those in the way, the best is credited, and never with
   more than its `loss_db`.
3. **Levels.** A period's `level_db`, `limit_db` and `calendar` are those of each of its minutes, and
   `loudest_db` is that of the noisiest minute in which the plan works. Adding an activity or
   raising a count, in the plan or in booked work, lowers neither `level_db` nor `loudest_db`. Each
   failure that's listed is over its limit, and a neighbor that fails has at least one.
4. **Bookings.** After any sequence of requests, moves included, the plans whose status is `booked`
   are within the permit when they all run together. That says nothing of plans that need a recheck.
   For someone who may book it, a plan is booked exactly when it passes, and other saves never wait
   while it's judged. A site from the first release keeps its permit, and its bookings stay `booked`
   just if it has `fixed` screening or no barrier.
5. **Offers.** Each of the `alternatives` makes the plan pass, and no fix moves work. Each of the
   `groups` would pass as a plan, even if the search gave up.
6. **Access.** Only a site's officer and foremen can open its permit, or its plans' names and
   activities. That check refuses anyone else in the same way whether or not the site exists. Only
   the officer changes a site or its foremen, though a foreman may leave. Only a plan's author or the
   officer changes it. A plan can't be changed and keep its booking, except by a move.
7. **The ways past a barrier.** This rule is only tested, as described below.
8. **Starts.** A start is offered exactly when it's from `from` to `to`, and the plan, moved there,
   would be within 31 days, end by the year 9999 and pass as in 1. The windows are in order, no two
   could be joined, and `nearest` is as described above.
9. **Moves.** A move changes just the times of the activities that it moves, all by the amount that
   puts the earliest at `start`, and it changes no other plan. The plan keeps its name, its author
   and its activities' order. A draft stays a draft, and a plan with a booking ends up `booked`.
10. **Refused moves.** A refused move changes nothing. For someone who may move it, a draft moves
    exactly when it has the named activities, and would still be within 31 days and end by the
    year 9999. A booking also has to pass as in 1. So a booking can be moved to just the starts that
    a search of those times offers, as long as the site hasn't changed since the search.
11. **Slips.** No request creates or changes a site and leaves its permit with one of the three
    slips. The check for them refuses no other permit.
12. **Deleted accounts.** The clean-up after a deleted account leaves every site and plan as it was.
    The step of `DELETE /me` that removes the account goes through only if it's no site's officer.
13. **Passwords.** This rule is only tested, as described below.

Where the proofs stop:
- They start from the losses that the formulas work out and from the table of each level's energy,
  and they end at the value that a route turns into JSON.
- They start from an empty store, and trust it to give back what was saved. Plans aren't judged
  again when data is loaded.
- They don't say that a request finishes. A booking or a move that would pass gets 503 after two
  minutes, if other changes to its site keep making it start again.

Checked as it runs: on every call, that the `combined` fix passes, and on every save, the limits on
foremen and sites. Rule 6's limits on who changes what, and on changing a plan that keeps its
booking, are checked on every save as well as proved.

Only tested:
- The formulas' arithmetic, the detour past a barrier and the table of energies. Reports are
  compared with a plain model in every minute, to within their rounding and a millionth of a
  decibel, on drawn permits with every formula, and with any heights, barriers, limits and calendars.
- Rule 7. On drawn barriers from 2 cm to tens of meters wide, the detour is compared with a search
  along each edge, and the credit with ways through open places all around the barrier.
- The rest of a report: its contributors and their levels, where periods are cut, the counts of
  failing minutes and periods, a neighbor's `margin_db`, and a timeline's pages.
- That no alternative or group is missed, that each group is full, `too_loud` and `is_complete`, and
  that the combined fix has no needless change. These are compared with trying every choice on
  small drawn sites, where searches for groups are also stopped early.
- Rule 13, across a restart, under faults, and beside a login or another change at the same time.
  Ending the old password and the tokens is the server library's work.
- Which trials and searches get 400, which error a refused move gets, which slip is blamed, and what
  a refusal's message says.
- That a `PUT` of a plan that has a booking is refused. The proofs would also let it replace the plan
  and cancel the booking.
- Reading times, dates and JSON, that each route passes on what it was asked and sends what was worked
  out, and that it lets the site's people do what they may.
- That a plan is judged again, and not refused, if its site changes while it's being booked or moved.
- That no reply tells an outsider of a site, a plan or a booking. Rule 6's proof doesn't cover
  reading a plan's author, `start`, `end` or whether it has a booking, or the list of foremen.
- That earlier releases' data opens. The first release's bookings stay `booked` only if their barriers
  still take off as much, and the rest need a recheck only once. Later releases' keep their
  status, even under a permit that has slips.
- That a machine in use stays in the permit, and that a booking or a move outlasts a crash.
