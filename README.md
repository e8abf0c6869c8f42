# Construction Noise Budget

An HTTP service that predicts the noise of a building site's planned work at its neighbors. A
compliance officer stores the site's permit, and foremen submit plans. The service says which
periods fail and why, finds substitutes and switch-offs that would pass, lists the machines that
may run together, and books a plan only if it fits beside those already booked.

## Running it

    stet build
    tmp/main        # listens on 127.0.0.1:8080, and keeps its data in data/

HOST, PORT and DATA change those, and HOSTS lists the names that it answers to. This session uses
the files in [demo/](demo), and needs curl and Python:

```sh
field() { python3 -c "import json, sys; print(json.load(sys.stdin)['$1'])"; }
token=$(curl -s 127.0.0.1:8080/join --json '{"name": "ann", "password": "a long password"}' | field token)
api() { path=$1; shift; curl -s -w '\n' -H "Authorization: Bearer $token" "127.0.0.1:8080$path" "$@"; }

site=/sites/$(api /sites --json @demo/site.json | field id)
plan=$site/plans/$(api $site/plans --json @demo/plan.json | field id)
api $plan/assessment        # fails at the school from 10:00 to 12:00, mostly from the breaker
api $plan/fixes             # the muffled breaker would do
api $plan/trial --json '{"changes": [{"activity": "Break slab", "machine": "Muffled breaker"}]}'
api $site/groups --json @demo/groups.json
sed 's/"Breaker"/"Muffled breaker"/' demo/plan.json | api $plan -X PUT --json @-
api $plan/booking -X POST   # "status":"booked"
```

## Routes
`POST /join` and `POST /login` take a `name` and a `password`, and return a bearer `token`, which
the routes below need. There's also `POST /logout`, `DELETE /me` and `GET /healthz`. An error has
`error`, `message` and, if one input is at fault, `field`.

| Route | Who | What it does |
|-|-|-|
| `POST /sites`, `GET /sites` | anyone | Creates a site, whose officer you become, or lists yours |
| `GET /sites/:site` | its people | The site and its permit |
| `PUT`, `DELETE /sites/:site` | officer | Replaces the name and permit, or deletes the site and its plans |
| `GET …/foremen` | its people | The foremen's names |
| `PUT`, `DELETE …/foremen/:name` | officer | Takes on or dismisses a foreman, who may also leave |
| `POST …/plans`, `GET …/plans` | its people | Saves a draft, or lists plans, newest first (`limit`, and `from` = the last `next`) |
| `GET …/plans/:id` | its people | The plan, and its `status`: `draft`, `booked` or `needs_recheck` |
| `PUT`, `DELETE …/plans/:id` | author, officer | Replaces a draft, or deletes a plan |
| `POST`, `DELETE …/plans/:id/booking` | author, officer | Books the plan (409 `over_limit` if it fails), or cancels that |
| `GET …/plans/:id/assessment` | its people | The verdict, and each neighbor's first 100 failing periods, with their five loudest contributors |
| `GET …/plans/:id/timeline?neighbor=NAME` | its people | All of one neighbor's periods, 1,000 at a time (`from` = the last `next`) |
| `POST …/plans/:id/trial` | its people | The assessment with `changes` made, saving nothing. Each names an `activity`, and a new `machine`, `count` or both. A count of 0 switches it off |
| `GET …/plans/:id/fixes` | its people | `alternatives`, each enough by itself, and a `combined` set of changes that passes |
| `POST …/groups` | its people | The largest `groups` of these `machines` that may run together from `start` to `end`. It stops at 1,000 groups or after a long search, and then `is_complete` is false |

Assessments, trials, fixes and groups all count the site's booked plans too.

## The permit and the formulas
Positions are in meters and levels in dB(A), both with up to two decimal places. `z` is a height,
so give a tall building one neighbor for each floor that matters. Times are the site's own, with no
zone, and an activity stops just before its `end`. Each of a neighbor's `limits` lasts until the
next one's `from`, and the last goes on past midnight.

One machine is heard at `sound_power_db − distance loss − screening + facade_db`, and machines add
as energy.

| Formula | `type` | Its other fields, and the loss |
|-|-|-|
| `distance` | `logarithmic` | `db_at_1_m + db_per_tenfold × log10(meters)`, and at least 0 |
| `distance` | `steps` | `steps`, a table of `{from_m, loss_db}`. Before the first, it's 0 |
| `screening` | `fixed` | The barrier's `loss_db` |
| `screening` | `path_difference` | Maekawa's `10 log10(3 + 20 N)` at `frequency_hz`, up to the barrier's `loss_db` |

A permit has up to 100 neighbors, 100 barriers and 500 machines, and a plan up to 500 activities
within 31 days. A site holds 2,000 plans with 20,000 activities between them, and 100 foremen. An
officer has up to 20 sites. With all those activities in one month, an assessment takes about 2 s,
or 14 s if every barrier is in every line of sight, and fixes take twice as long.

## What's proved, and what isn't
Proved, for every call that returns an answer:
- A plan passes exactly when, at every neighbor and in every minute that it runs a machine, the
  energy of its machines and the booked ones adds up to no more than the limit then in force.
- Booking refuses a plan unless it passes as the site stands at the moment it's saved.
- A barrier takes nothing off unless the line from machine to neighbor goes through it, between its
  ends and below its top. It never takes off more than its `loss_db`.
- Adding a machine never lowers the energy at any neighbor in any minute, and more energy never
  gives a lower level.
- A site's stored permit and plans can only be opened for its officer or one of its foremen.

Checked on every call: the `combined` fix passes. Checked on every save: only the officer changes a
site, only its author or the officer changes a plan, and a booked plan's contents don't change.

Only tested:
- The decibel arithmetic of the formulas, and that the best barrier in the way is the one credited.
- Reading times, looking up a machine's loudness or a person's role, and finding the booked work
  that overlaps a plan.
- The levels, periods and contributors in a report. Its levels are compared with a plain model in
  every minute.
- `alternatives` and `groups`, which are compared with trying every choice on small sites.
- That a changed permit marks booked plans for a recheck, that foremen who race can't both get the
  last of the budget, and that a booking outlasts a crash.
