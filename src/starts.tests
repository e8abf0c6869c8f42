import random
import server/scenarios { Reply, TestClient }
import ./clock { SiteTime }
import ./drawn { Site }
import ./plan { Activities, Activity }
import ./samples { dated_json, dated_permit, march, saw }
import ./scenes { book, hire, sign_up, site_json, submit, with_site }

fn at_time(time: Str) -> Minute { SiteTime.read(time)?.minute else panic("it isn't a time") }

fn text_of(found: Starts) -> List<Text> { found.windows.map(it => "{it.earliest} {it.latest}") }

// The windows on 1 March, for the activities with these names.
fn on_monday(own: [Activity], booked: [Activity], names: [Name]) -> List<Text> {
  job = Site { permit: dated_permit(), own, booked }.job()
  text_of(find(job, names, march("00:00").minute, march("23:59").minute))
    .map(window => window.replace("2027-03-01T", ""))
}

test "no start helps if the work that stays put fails by itself" {
  (moving, at_night) = (saw("A", "10:00", "12:00"), saw("B", "05T18:00", "05T19:01"))
  expect on_monday([moving, at_night], [], ["A"]) == []

  by_day = saw("B", "05T18:00", "05T19:00")
  expect on_monday([moving, by_day], [], ["A"]) == ["07:00 17:00"]
  expect on_monday([moving, by_day], [saw("C", "05T17:00", "05T18:01")], ["A"]) == []
}

test "a gap in the moved work may fall where booked work is already over the limit" {
  own = [saw("A", "10:00", "11:00"), saw("B", "12:00", "13:00")]
  booked = [Activity { ..saw("C", "09:00", "10:00"), count: 9 }]
  expect on_monday(own, booked, ["A", "B"]) == ["08:00 08:00", "10:00 16:00"]
}

test "starts run from the first time that can be written to the last that leaves room to end" {
  var permit = dated_permit()
  permit.neighbors[0].limits[1].limit_db = 75
  job = Site { permit, own: [saw("A", "10:00", "12:00")], booked: [] }.job()
  expect text_of(find(job, ["A"], 0, 60)) == ["1970-01-01T00:00 1970-01-01T01:00"]
  expect text_of(find(job, ["A"], at_time("9999-12-31T20:00"), last_minute))
    == ["9999-12-31T20:00 9999-12-31T21:59"]
  expect find(job, ["A"], last_minute, last_minute) == Starts { windows: [], nearest: none }
}

fn delayed(activity: Activity, minutes: Int) -> Activity {
  Activity {
    ..activity,
    start: SiteTime { minute: activity.start.minute + minutes },
    end: SiteTime { minute: activity.end.minute + minutes },
  }
}

data Search { site: Site, names: List<Name>, from: Minute, to: Minute }

// The moved work is sometimes days from where it's wanted. A faint activity that stays put is
// sometimes about 31 days before or after that.
fn drawn_search(seed: u64) -> Search {
  var site = drawn.site(seed), rng = random.new(~seed)
  site.own.truncate(1 + rng.below(4))
  names = site.own.filter(it => it.name == "0" or rng.below(2) == 0).map(it => it.name)
  away = [0, 0, -2000, 3000][rng.below(4)]
  site.own = site.own.map(it => if names.has(it.name) { delayed(it, away) } else { it })
  if away == 0 and rng.below(4) == 0 {
    site.permit.machines.push(permit.Machine { name: "lamp", kind: "lamp", sound_power_db: 0 })
    lamp = Activity { ..site.own[0], name: "lamp", machine: "lamp" }
    site.own.push(delayed(lamp, [-1, 1][rng.below(2)] * (plan.max_minutes - 45)))
  }

  from = drawn.night().start - 50 + rng.below(40)
  Search { site, names, from, to: from + rng.below(100) }
}

fn Search.present(self) -> Int {
  @site.own.filter(it => @names.has(it.name)).map(it => it.start.minute).min() else panic("one")
}

type Outcome = invalid | fails_permit | passes

// Moves the plan, and asks what saving and booking it would ask.
fn Search.outcome(self, start: Minute) -> Outcome {
  moved =
    @site.own.map(it => if @names.has(it.name) { delayed(it, start - @present()) } else { it })
  own = Activities.of(moved) else return :invalid
  if Site { ..@site, own }.job().passes() { :passes } else { :fails_permit }
}

test "under any permit, the starts are those that moving the plan to every minute finds" (
  seed: u64,
) {
  search = drawn_search(seed)
  found = find(search.site.job(), search.names, search.from, search.to)
  expected = List
    .filled_by(search.to - search.from + 1, at => search.from + at)
    .filter(start => search.outcome(start) is :passes)

  listed = found.windows.flat_map(
    it => List.filled_by(it.latest.minute - it.earliest.minute + 1, at => it.earliest.minute + at)
  )
  expect listed == expected
  expect found.windows.size == expected.count(start => not expected.has(start - 1))

  var nearest: Int? = none
  for start in expected {
    distance = (start - search.present()).abs()
    if nearest is some(best) and (best - search.present()).abs() < distance { continue }
    nearest = start
  }

  expect found.nearest?.minute == nearest
}

test "each kind of answer is drawn often" {
  var seen = Map<Text, Int>()
  for seed in 0..200 {
    search = drawn_search(u64(seed))
    found = find(search.site.job(), search.names, search.from, search.to)
    seen.increment("windows: {min(found.windows.size, 2)}")
    if found.windows.is_empty() { continue }
    seen.increment("all move: {search.names.size == search.site.own.size}")
    if [search.from, search.to].any(start => search.outcome(start) is :invalid) {
      seen.increment("cut off at 31 days")
    }
  }

  expect seen.size == 6 and seen.all((_, times) => times >= 5)
}

// The rest search through the server's route.

fn ask(client: TestClient, plan: Str, from: Str, to: Str, more: Str = "") -> Reply {
  client.post("{plan}/starts", "\{\"from\": \"2027-{from}\", \"to\": \"2027-{to}\"{more}}")
}

fn ask_monday(client: TestClient, plan: Str, more: Str = "") -> Reply {
  ask(client, plan, "03-01T00:00", "03-01T23:59", more)
}

// The windows and the nearest start, with 1 March and the year left out.
fn summary(reply: Reply) -> Text {
  windows = List.filled_by(reply.int_at("windows.size"), at => {
    "{reply.text_at("windows.{at}.earliest")} to {reply.text_at("windows.{at}.latest")}"
  })

  "{windows.join(", ")}; {reply.text_at("nearest")}".replace("2027-03-01T", "").replace("2027-", "")
}

const only_b: Str = `, "activities": ["B"]`

test "starts avoid other plans' bookings, and the later of two is the nearest" with scenarios {
  with_site(dated_json, (ann, site) => {
    booked = book(ann, site, [saw("A", "09:00", "13:00")])
    plan = submit(ann, site, [saw("A", "10:00", "12:00")])
    expect summary(ask_monday(ann, plan)) == "07:00 to 07:00, 13:00 to 17:00; 13:00"
    expect summary(ask_monday(ann, booked)) == "07:00 to 15:00; 09:00"
    expect ann.get(plan).text_at("start") == "2027-03-01T10:00"
  })
}

test "starts follow the bookings and the limits of other days" with scenarios {
  with_site(dated_json, (ann, site) => {
    _ = book(ann, site, [saw("A", "13T14:00", "13T15:00")])
    plan = submit(ann, site, [saw("A", "10:00", "12:00")])
    expect summary(ask(ann, plan, "03-13T12:00", "03-15T08:00"))
      == "03-13T12:00 to 03-13T12:00, 03-13T15:00 to 03-13T17:00, 03-14T09:00 to 03-14T11:00, "
        + "03-15T07:00 to 03-15T08:00; 03-13T12:00"

    // The booking begins after `to`, but the work would last until then.
    expect summary(ask(ann, plan, "03-13T12:00", "03-13T12:01"))
      == "03-13T12:00 to 03-13T12:00; 03-13T12:00"
  })
}

test "the named activities move together, and the others stay put" with scenarios {
  with_site(dated_json, (ann, site) => {
    clashing = submit(ann, site, [saw("A", "10:00", "12:00"), saw("B", "11:00", "12:00")])
    expect summary(ask_monday(ann, clashing, only_b)) == "07:00 to 09:00, 12:00 to 18:00; 12:00"
    expect ask_monday(ann, clashing).body == `{"windows":[]}`

    apart = submit(ann, site, [saw("A", "10:00", "12:00"), saw("B", "15:00", "16:00")])
    for more in ["", `, "activities": ["B", "A"]`] {
      expect summary(ask_monday(ann, apart, more)) == "07:00 to 13:00; 10:00"
    }
  })
}

test "no start stretches a plan beyond 31 days" with scenarios {
  with_site(dated_json, (ann, site) => {
    plan = submit(ann, site, [saw("A", "10:00", "12:00"), saw("B", "11:00", "12:00")])
    expect summary(ask(ann, plan, "04-01T00:00", "04-01T23:59", only_b))
      == "04-01T07:00 to 04-01T09:00; 04-01T07:00"
    expect summary(ask(ann, plan, "01-29T00:00", "01-29T23:59", only_b))
      == "01-29T12:00 to 01-29T18:00; 01-29T18:00"
  })
}

test "the work that stays put meets its own bookings, even those that need a recheck"
    with scenarios {
  with_site(dated_json, (ann, site) => {
    other = book(ann, site, [saw("A", "11:59", "13:00")])
    expect ann.put(site, site_json("Pier", dated_json.replace("55", "54"))).status() == 200
    plan = submit(ann, site, [saw("A", "10:00", "12:00"), saw("B", "15:00", "16:00")])
    expect ask(ann, plan, "03-09T10:00", "03-09T10:00", only_b).int_at("windows.size") == 0
    expect ann.delete("{other}/booking").status() == 204
    expect ask(ann, plan, "03-09T10:00", "03-09T10:00", only_b).int_at("windows.size") == 1
  })
}

test "a plan can be booked at each end of a window, and not a minute outside it" with scenarios {
  with_site(dated_json, (ann, site) => {
    _ = book(ann, site, [saw("A", "13T14:00", "13T15:00")])
    work = saw("A", "10:00", "12:00")
    reply = ask(ann, submit(ann, site, [work]), "03-13T00:00", "03-14T23:59")
    expect reply.int_at("windows.size") == 3
    for at in 0..3 {
      for (end, step, status) in [
        ("earliest", -1, 409),
        ("earliest", 0, 200),
        ("latest", 0, 200),
        ("latest", 1, 409),
      ] {
        minute = march(reply.text_at("windows.{at}.{end}").trim_prefix("2027-03-")).minute + step
        moved = work.moved_to(clock.SiteTime { minute }) else panic("it's in 2027")
        plan = submit(ann, site, [moved])
        expect ann.post("{plan}/booking", "").status() == status
        expect ann.delete(plan).status() == 204
      }
    }
  })
}

test "a search is for the site's people, up to 14 days and the plan's own activities"
    with scenarios {
  with_site(dated_json, (ann, site) => {
    plan = submit(ann, site, [saw("A", "10:00", "12:00")])
    expect ask_monday(hire(ann, site, "fai"), plan).status() == 200
    expect ask_monday(sign_up("bo"), plan).status() == 404
    expect ask_monday(ann, "{site}/plans/unknown").status() == 404

    for to in ["03-01T00:00", "03-15T00:00"] {
      expect ask(ann, plan, "03-01T00:00", to).status() == 200
    }

    for (to, more, field) in [
      ("03-15T00:01", "", "to"),
      ("02-28T23:59", "", "to"),
      ("02-29T00:00", "", "to"),
      ("03-02T00:00", `, "activities": ["A", "B"]`, "activities[1]"),
      ("03-02T00:00", `, "activities": ["A", "A"]`, "activities"),
      ("03-02T00:00", `, "activities": []`, "activities"),
    ] {
      reply = ask(ann, plan, "03-01T00:00", to, more)
      expect reply.status() == 400 and reply.text_at("field") == field
    }
  })
}
