# Construction Noise Budget

This HTTP service predicts how loud a building site's planned work will be at the apartments and
schools around it, and checks that against the site's noise permit. It says when the work would be
too loud and why, finds quieter machines or other times that would do, and keeps track of the work
that's already agreed, so that several foremen can't together go over a limit.

## How it works
A site's compliance **officer** stores its **permit**: the neighbors and their limits by time of
day, the barriers, each machine's loudness, and the formulas for distance and screening. The officer
also takes on **foremen**. Together they're the site's people, and nobody else can see the site.

Any of them may save a **plan**, which is a list of **activities**. Each says which machine will
run, where and when. A plan **passes** if every neighbor is within its limit in every minute in
which the plan runs a machine. Its **assessment** gives that verdict, and lists the **periods** that
fail. A period ends when a machine starts or stops, or the neighbor's limit or calendar entry
changes.

A new plan is a **draft**, which has no effect on other plans. **Booking** it reserves its share of
the noise, and only works if it passes. From then on, its noise is counted whenever another plan is
judged. When the permit changes, each booked plan **needs a recheck** until it's booked again.

## Try it
Build the server and start it. It listens on 127.0.0.1:8080, and keeps its data in data/.

    stet build
    tmp/main

**It's meant for a firm's own network,** since anyone who can reach it may sign up. Read
[Running it for real](#running-it-for-real) before you let others use it.

The example's permit is in [demo/site.json](demo/site.json). It has two floors of an apartment
block, a school, a hoarding and six machines. In outline:

```text
{"name": "Kai Tak, lot 4", "permit": {
  "neighbors": [{"name": "Primary school", "at": {"x": 0, "y": 120, "z": 8}, "limits": [
    {"from": "08:00", "limit_db": 70}, {"from": "16:00", "limit_db": 85}], …}, …],
  "barriers": [{"name": "East hoarding", "loss_db": 10, "wall": {"from": …, "to": …, "top": 5}}],
  "machines": [{"name": "Breaker", "kind": "breaker", "sound_power_db": 117}, …],
  "formulas": {"distance": …, "screening": …, "facade_db": 3}, …}}
```

Its plan, in [demo/plan.json](demo/plan.json), runs a generator, an excavator and a breaker on a
Monday. An activity may also have a `count`, for several of the same machine.

```text
{"name": "Monday's groundworks", "activities": [
  …,
  {"name": "Break slab", "machine": "Breaker", "at": {"x": 0, "y": 0, "z": 0.5},
    "start": "2027-03-01T10:00", "end": "2027-03-01T12:00"}]}
```

In another terminal, run this from the project's folder. It signs up, stores the permit and the
plan, and asks for the assessment. It needs curl and Python.

```sh
field() { python3 -c "import json, sys; print(json.load(sys.stdin)['$1'])"; }
token=$(curl -s 127.0.0.1:8080/join --json '{"name": "ann", "password": "a long password"}' | field token)
api() { route=$1; shift; curl -s -w '\n' -H "Authorization: Bearer $token" "127.0.0.1:8080$route" "$@"; }

site=/sites/$(api /sites --json @demo/site.json | field id)
plan=$site/plans/$(api $site/plans --json @demo/plan.json | field id)
api $plan/assessment
```

The plan is 1.93 dB too loud at the school from 10:00 to 12:00, mostly because of the breaker:

```text
{"passes": false, "neighbors": [
  …,
  {"name": "Primary school", "passes": false, "loudest_db": 71.93, "margin_db": -1.93,
    "failing_minutes": 120, "failing_periods": 1, "failures": [
      {"start": "2027-03-01T10:00", "end": "2027-03-01T12:00",
        "level_db": 71.93, "limit_db": 70.00, "margin_db": -1.93, "contributors": [
          {"plan": …, "activity": "Break slab", "machine": "Breaker", "level_db": 70.40,
            "share_percent": 70.3}, …]}]}]}
```

Now find out what would pass, and book that:

```sh
api $plan/fixes   # The muffled breaker would do.

# Try it without saving it.
api $plan/trial --json '{"changes": [{"activity": "Break slab", "machine": "Muffled breaker"}]}'

# Ask when the loud breaker could run instead, and which machines may run together.
api $plan/starts --json '{"from": "2027-03-05T00:00", "to": "2027-03-06T23:59", "activities": ["Break slab"]}'
api $site/groups --json @demo/groups.json

# Save the plan with the muffled breaker, and book it.
sed 's/"Breaker"/"Muffled breaker"/' demo/plan.json | api $plan -X PUT --json @-
api $plan/booking -X POST   # "status":"booked"

# Rain puts the work back a day.
start=$(api $plan/starts --json '{"from": "2027-03-02T00:00", "to": "2027-03-02T23:59"}' | field nearest)
api $plan/move --json "{\"start\": \"$start\"}"   # "status":"booked", from 07:00 on 2 March
```

## Routes
`POST /join` and `POST /login` take a `name` and a `password`, and return a bearer `token`, which
the routes below need. There's also `POST /logout` and `GET /healthz`. **A forgotten password can't
be reset,** and an officer who can't log in can't change their sites.

An error has `error`, `message` and, if one input is at fault, `field`. In the table, `…` stands for
`/sites/:site`.

| Route | Who | What it does |
|-|-|-|
| `POST /password` | anyone | Changes your `password` to `new_password`, and replies as `/login` does. The old password and all earlier tokens stop working. A wrong `password` gets 403 `bad_password`, and a new one that `/join` would refuse gets 400 |
| `DELETE /me` | anyone | Deletes your account, but not your plans. It gets 409 `has_sites` while you're any site's officer. From ten minutes after logging in, it needs your `password` |
| `POST /sites`, `GET /sites` | anyone | Creates a site, whose officer you become, or lists yours |
| `GET /sites/:site` | its people | The site and its permit |
| `PUT`, `DELETE /sites/:site` | officer | Replaces the name and permit, or deletes the site and its plans. A permit that leaves out a planned machine gets 409 `machine_in_use`, which names one and a plan that uses it |
| `GET …/foremen` | its people | The foremen's names |
| `PUT`, `DELETE …/foremen/:name` | officer | Takes on or dismisses a foreman, who may also leave |
| `POST …/plans`, `GET …/plans` | its people | Saves a draft, or lists plans, newest first (`limit`, and `from` = the last `next`) |
| `GET …/plans/:id` | its people | The plan, and its `status`: `draft`, `booked` or `needs_recheck` |
| `PUT`, `DELETE …/plans/:id` | author, officer | Replaces a draft, or deletes a plan |
| `POST`, `DELETE …/plans/:id/booking` | author, officer | Books the plan (409 `over_limit` if it fails), or cancels that |
| `POST …/plans/:id/move` | author, officer | Moves the plan, or some of its `activities`, to `start`, along with any booking. See [Moving a plan](#moving-a-plan) |
| `GET …/plans/:id/assessment` | its people | The verdict, and each neighbor's first 100 failing periods, with their five loudest contributors |
| `GET …/plans/:id/timeline?neighbor=NAME` | its people | All of one neighbor's periods, 1,000 at a time (`from` = the last `next`) |
| `POST …/plans/:id/trial` | its people | The assessment with `changes` made, saving nothing. Each names an `activity`, and one or more of a new `machine`, `count` and `start`. A count of 0 switches it off. A move keeps its length, and gets 400 if the activities left on would spread over more than 31 days or beyond the year 9999 |
| `POST …/plans/:id/starts` | its people | The `windows` of starts from `from` to `to` at which the plan could be booked, and the `nearest` of them. See [When may it run?](#when-may-it-run) |
| `GET …/plans/:id/fixes` | its people | `alternatives`, each enough by itself, and a `combined` set of changes that passes |
| `POST …/groups` | its people | The `groups` of these `machines` that may run together from `start` to `end`, with no room for another. It stops at 1,000 groups or after a long search, and then `is_complete` is false |

Assessments, trials, starts, fixes and groups all count the site's booked plans too.

### Retries
A write to a site that's retried within a day with the same `idempotency-key` isn't done twice. If
it was refused the first time, it's tried afresh. Otherwise it usually gets the first reply, even if
that's out of date. So a booking's retry says `booked` though the booking has been canceled since,
and the plan stays a draft. There are two exceptions:
- A booking's retry gets 404 if the plan has been deleted, or the caller is no longer one of the
  site's people. A move's retry still gets its first reply after the plan is deleted.
- A retry gets 409 `already_done` if the first reply was over 1 MiB, as a large permit's is, if
  memory was short, or if the caller has since left or been dismissed from any site.

## The permit and the formulas
Positions are in meters and levels in dB(A), both with up to two decimal places. `z` is a height,
so give a tall building one neighbor for each floor that matters. Times are the site's own, with no
zone, and an activity stops just before its `end`. Each of a neighbor's `limits` lasts until the
next one's `from`, and the last goes on past midnight.

One machine is heard at `sound_power_db − distance loss − screening + facade_db`, and machines add
as energy.

| Formula | `type` | Its other fields, and the loss |
|-|-|-|
| `distance` | `logarithmic` | `db_at_1_m + db_per_tenfold × log10(meters)`, and at least 0 |
| `distance` | `steps` | `steps`, a table of `{from_m, loss_db}`. Before the first, it's 0 |
| `screening` | `fixed` | The barrier's `loss_db` |
| `screening` | `path_difference` | Maekawa's `10 log10(3 + 20 N)` at `frequency_hz`, up to the barrier's `loss_db` |

`path_difference` works out N from the shortest of three ways from machine to neighbor: over the
barrier's top, or around either end. The way around an end is the shortest one, in three dimensions,
that touches the upright line through that end.

Each barrier is judged by itself, and the best one in the way is credited and named in
`screened_by`. So an end counts as open even where another barrier joins or overlaps it, and levels
behind a joint may come out too high. **Enter a straight hoarding as one barrier.**

`fixed` ignores a barrier's width, and gives a post the same `loss_db` as a hoarding. So the officer
answers for that figure.

## Limits by date
A permit may list `holidays`, such as `["2027-03-26", "2027-03-29"]`, and a neighbor may have a
`calendar` beside its ordinary `limits`. This is the demo's school:

```json
"calendar": [
  {"name": "Closed", "days": ["sat", "sun", "holiday"], "limits": [{"from": "00:00", "limit_db": 85}]},
  {"name": "Exams", "first": "2027-03-22", "last": "2027-03-31", "limits": [
    {"from": "08:00", "limit_db": 65}, {"from": "16:00", "limit_db": 85}
  ]}
]
```

An entry has `days`, a range from `first` to `last` with both included, or both, and then a date has
to match both. The days are `mon` to `sun` and `holiday`, and a holiday is also its day of the week.

**The first entry that matches a date gives its limits,** from midnight to midnight, whether they're
stricter or looser. So the school's exams leave out the weekend and the two holidays. Before a
list's first `from`, that same list's last limit applies, and not the previous day's. A period under
an entry gives its name as `calendar`. Changing `holidays` or a `calendar` is a change of permit, so
booked plans then need a recheck.

## Slips in a permit
Creating or replacing a site gets 400, and saves nothing, if its permit has one of these:

| Slip | `field` |
|-|-|
| A list of just one limit that isn't from 00:00. It would cover the night too | That list, such as `permit.neighbors[0].limits` |
| An entry that could give the limits on no date from 1970 on, whichever dates were holidays. Earlier entries take all its dates, or its range has none of its days | The first such entry, such as `permit.neighbors[0].calendar[1]` |
| `holidays`, when no neighbor has an entry that lists `holiday` | `permit.holidays` |

An entry that's only partly hidden is saved, so **put an exception before the general rule.**

## When may it run?
A search moves the named `activities` together, or the whole plan if there's no such list. They keep
their lengths and the gaps between them, and the others stay put. A start is when the earliest of
them would begin. Every minute from `from` to `to` is tried, and `to` may be 0 to 14 days after
`from`. It works if the whole plan would then pass beside the site's other bookings, and still be
within 31 days. Nothing is saved. The example above asks when the breaker may start on Friday or
Saturday, and gets:

```json
{"windows": [{"earliest": "2027-03-05T16:00", "latest": "2027-03-05T17:00"},
             {"earliest": "2027-03-06T07:00", "latest": "2027-03-06T17:00"}],
 "nearest": "2027-03-05T16:00"}
```

A window includes both of its ends. `nearest` is the start that's closest to the present one, or the
later of two, and it's left out if there's no window.

## Moving a plan
A move takes a `start`, and optionally `activities`, which move together as in a search. It saves
the plan, and replies with it as `GET` shows it. This takes the first start above:

```json
{"start": "2027-03-05T16:00", "activities": ["Break slab"]}
```

A draft stays a draft, even if it fails at its new times. A plan that's `booked` or `needs_recheck`
is judged there, beside the site's other bookings. If all of it passes, it's `booked` at the new
times, and the old ones are free for others. Otherwise the move gets 409 `over_limit`. A move that
would spread the plan over more than 31 days, or end it beyond the year 9999, gets 400 with `field`
`start`. A refused move leaves the plan and its booking as they were.

## Running it for real
The variables HOST, PORT and DATA say where the server listens and keeps its data, and HOSTS lists
the names that it answers to.

A permit has up to 100 neighbors, 100 barriers, 500 machines and 400 holidays, a calendar up to 50
entries, and a plan up to 500 activities within 31 days. A site holds 2,000 plans with 20,000
activities between them, and 100 foremen. An officer has up to 20 sites. With all those activities
in one month, an assessment takes about 2 s, or 15 to 20 s if every barrier is in every line of
sight. Booking a plan or moving its booking takes as long, fixes twice as long, and a search for
starts about 3 s longer. If its site changes while a booking or a move is being judged, it's judged
again, and it gets 503 if that goes on for two minutes.

One account can store about 450 MB of sites and plans, which are held in memory as well as on disk.
Up to 100,000 replies to writes that have an `idempotency-key` may be kept for a day on top of that,
each of up to 1 MiB. Anyone may sign up, so **a hostile account could fill the server.**

### Upgrading
The server opens data from earlier releases. A permit of theirs that has
[a slip](#slips-in-a-permit) is judged as before, and its bookings keep their status. The first
release ignored the ways around barriers. So on a site with `path_difference` and a barrier, that
release's bookings show `needs_recheck` until they're booked again.

To go back to an earlier release, restore a backup from before the upgrade. The first two can't read
a calendar, and the first may misread later bookings even if it starts.

## What's proved, and what's only tested
What's proved holds for every input, and `stet prove` checks it. What's only tested has been tried
on chosen and random inputs, by `stet test --scripts`.

These are proved:
- **Verdicts.** A plan or a trial passes exactly when every neighbor is within that date's limit in
  every minute that it runs a machine, with the site's other bookings each counted once.
- **Levels.** A period's level, limit and calendar entry are those of each of its minutes, and
  `loudest_db` is the level of the plan's noisiest minute. Adding a machine lowers neither level.
  Each listed failure is over its limit, and a neighbor that fails has at least one.
- **Barriers.** A barrier counts only if the line from machine to neighbor goes through it. The best
  one is credited, and never with more than its `loss_db`.
- **Bookings.** After any requests, the plans shown as `booked` are within the permit when they all
  run together. That says nothing of plans that need a recheck. A plan is booked exactly when it
  passes, if the caller may book it, and other saves never wait while it's judged.
- **Fixes and groups.** Each of the `alternatives` makes the plan pass, no fix moves work, and each
  of the `groups` would pass as a plan.
- **Starts.** Within its times, a search offers exactly the starts at which the moved plan would be
  valid and pass. Its windows are in order and can't be joined, and `nearest` is the closest start.
- **Moves.** Until the site changes, a booking can be moved to just those starts, and a draft to any
  valid one. A move shifts only its own activities, all by the same amount, and touches no other
  plan. A refused move changes nothing.
- **Access.** Only a site's people can open its permit, or its plans' names and activities, and
  others are refused alike whether or not it exists. Only the officer changes a site or its foremen,
  though a foreman may leave. Only a plan's author or the officer changes it, and only a move can
  change it and keep its booking.
- **Slips.** No request saves a permit with a slip, and the check for them refuses no other permit.
- **Deleted accounts.** `DELETE /me` doesn't remove an officer's account, and the clean-up after a
  deleted account leaves every site and plan as it was.

The proofs start from the losses that the formulas give and from a table of each level's energy, and
end at the value that a route turns into JSON. They assume a store that starts empty and gives back
what was saved, since plans aren't judged again when data is loaded. They don't say that a request
finishes. That the `combined` fix passes is checked on every call, and the limits on foremen and
sites on every save.

These are only tested:
- The formulas' arithmetic, the table of energies, and that a barrier takes off no more than the
  shortest way over or around it allows. They're compared with a slow, plain model.
- The rest of a report: contributors, where periods are cut, counts, a neighbor's margin and pages.
- That no alternative or group is missed, that each group is full, that `too_loud` and `is_complete`
  are right, and that the combined fix has no needless change.
- That changing a password ends the old one and its tokens, which is the server library's work.
- That no reply tells an outsider of a site. The proof doesn't cover a plan's author, times or
  booking, or the list of foremen.
- Reading requests and sending replies, which error a refusal gets, and that the site's people can
  do what they may. That includes retries, which trials and searches get 400, and refusing to
  replace a booked plan or to drop a machine that's in use.
- That a plan is judged again if its site changes meanwhile, that a booking or a move outlasts a
  crash, and that earlier releases' data opens as described above.
