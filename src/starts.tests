import random { Rng }
import ./clock { SiteTime }
import ./drawn { Site }
import ./plan { Activities, Activity }
import ./samples { dated_permit, march, saw }

fn at_time(time: Str) -> Minute { SiteTime.read(time)?.minute else panic("it isn't a time") }

fn text_of(found: Starts) -> List<Text> { found.windows.map(it => "{it.earliest} {it.latest}") }

// The windows on 1 March, for the activities with these names.
fn on_monday(own: [Activity], booked: [Activity], names: [Name]) -> List<Text> {
  job = Site { permit: dated_permit(), own, booked }.job()
  text_of(find(job, names, march("00:00").minute, march("23:59").minute))
    .map(window => window.replace("2027-03-01T", ""))
}

test "no start helps if the work that stays put fails by itself" {
  (moving, at_night) = (saw("A", "10:00", "12:00"), saw("B", "05T18:00", "05T19:01"))
  expect on_monday([moving, at_night], [], ["A"]) == []

  by_day = saw("B", "05T18:00", "05T19:00")
  expect on_monday([moving, by_day], [], ["A"]) == ["07:00 17:00"]
  expect on_monday([moving, by_day], [saw("C", "05T17:00", "05T18:01")], ["A"]) == []
}

test "a gap in the moved work may fall where booked work is already over the limit" {
  own = [saw("A", "10:00", "11:00"), saw("B", "12:00", "13:00")]
  booked = [Activity { ..saw("C", "09:00", "10:00"), count: 9 }]
  expect on_monday(own, booked, ["A", "B"]) == ["08:00 08:00", "10:00 16:00"]
}

test "starts run from the first time that can be written to the last that leaves room to end" {
  var permit = dated_permit()
  permit.neighbors[0].limits[1].limit_db = 75
  job = Site { permit, own: [saw("A", "10:00", "12:00")], booked: [] }.job()
  expect text_of(find(job, ["A"], 0, 60)) == ["1970-01-01T00:00 1970-01-01T01:00"]
  expect text_of(find(job, ["A"], at_time("9999-12-31T20:00"), last_minute))
    == ["9999-12-31T20:00 9999-12-31T21:59"]
  expect find(job, ["A"], last_minute, last_minute) == Starts { windows: [], nearest: none }
}

fn delayed(activity: Activity, minutes: Int) -> Activity {
  Activity {
    ..activity,
    start: SiteTime { minute: activity.start.minute + minutes },
    end: SiteTime { minute: activity.end.minute + minutes },
  }
}

data Search { site: Site, names: List<Name>, from: Minute, to: Minute }

// The moved work is sometimes days from where it's wanted. A faint activity that stays put is
// sometimes about 31 days before or after that.
fn drawn_search(seed: u64) -> Search {
  var site = drawn.site(seed), rng = random.new(~seed)
  site.own.truncate(1 + rng.below(4))
  names = site.own.filter(it => it.name == "0" or rng.below(2) == 0).map(it => it.name)
  away = [0, 0, -2000, 3000][rng.below(4)]
  site.own = site.own.map(it => if names.has(it.name) { delayed(it, away) } else { it })
  if away == 0 and rng.below(4) == 0 {
    site.permit.machines.push(permit.Machine { name: "lamp", kind: "lamp", sound_power_db: 0 })
    lamp = Activity { ..site.own[0], name: "lamp", machine: "lamp" }
    site.own.push(delayed(lamp, [-1, 1][rng.below(2)] * (plan.max_minutes - 45)))
  }

  from = drawn.night().start - 50 + rng.below(40)
  Search { site, names, from, to: from + rng.below(100) }
}

fn Search.present(self) -> Int {
  @site.own.filter(it => @names.has(it.name)).map(it => it.start.minute).min() else panic("one")
}

type Outcome = invalid | fails_permit | passes

// Moves the plan, and asks what saving and booking it would ask.
fn Search.outcome(self, start: Minute) -> Outcome {
  moved =
    @site.own.map(it => if @names.has(it.name) { delayed(it, start - @present()) } else { it })
  own = Activities.of(moved) else return :invalid
  if Site { ..@site, own }.job().passes() { :passes } else { :fails_permit }
}

test "under any permit, the starts are those that moving the plan to every minute finds" (
  seed: u64,
) {
  search = drawn_search(seed)
  found = find(search.site.job(), search.names, search.from, search.to)
  expected = List
    .filled_by(search.to - search.from + 1, at => search.from + at)
    .filter(start => search.outcome(start) is :passes)

  listed = found.windows.flat_map(
    it => List.filled_by(it.latest.minute - it.earliest.minute + 1, at => it.earliest.minute + at)
  )
  expect listed == expected
  expect found.windows.size == expected.count(start => not expected.has(start - 1))

  var nearest: Int? = none
  for start in expected {
    distance = (start - search.present()).abs()
    if nearest is some(best) and (best - search.present()).abs() < distance { continue }
    nearest = start
  }

  expect found.nearest?.minute == nearest
}

test "each kind of answer is drawn often" {
  var seen = Map<Text, Int>()
  for seed in 0..200 {
    search = drawn_search(u64(seed))
    found = find(search.site.job(), search.names, search.from, search.to)
    seen.increment("windows: {min(found.windows.size, 2)}")
    if found.windows.is_empty() { continue }
    seen.increment("all move: {search.names.size == search.site.own.size}")
    if [search.from, search.to].any(start => search.outcome(start) is :invalid) {
      seen.increment("cut off at 31 days")
    }
  }

  expect seen.size == 6 and seen.all((_, times) => times >= 5)
}
