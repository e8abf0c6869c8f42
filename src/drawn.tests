// Small sites that are drawn from a seed: formulas, neighbors, limits, calendars, barriers,
// machines and work.
import random { Rng }
import time { Date }
import ./calendar { Day, Entry }
import ./clock { SiteTime, Span, TimeOfDay }
import ./forecast { Job, runs_of }
import ./formulas { Barrier, Formulas, Logarithmic, PathDifference, Step, Steps }
import ./geometry { Meters, Point, Spot, Wall }
import ./model
import ./permit { Limit, Limits, Machine, Neighbor, Permit }
import ./plan { Activity }
import ./samples { march, sample_permit }
import ./sound { Decibels }

fn from_to(edit rng: Rng, low: Int, high: Int) -> Int { low + rng.below(high - low + 1) }

fn meters(edit rng: Rng, low: Int, high: Int) -> Meters { Meters(from_to(edit rng, low, high)) }

fn decibels(edit rng: Rng, low: Int, high: Int) -> Decibels {
  Decibels.units(from_to(edit rng, low * 100, high * 100))
}

// All that's drawn happens in these minutes, which go across midnight from Monday to Tuesday.
pub fn night() -> Span {
  Span { start: march("23:40").minute, end: march("02T00:23").minute }
}

// Times come in clusters, so that two are often equal or a minute apart.
fn minute(edit rng: Rng) -> Int { night().start + 10 * rng.below(5) + rng.below(2) }

pub fn span(edit rng: Rng) -> Span {
  (first, second) = (minute(edit rng), minute(edit rng))
  Span { start: min(first, second), end: max(first, second) + 1 }
}

pub fn point(edit rng: Rng) -> Point {
  Point { x: meters(edit rng, -20, 20), y: meters(edit rng, -20, 20), z: meters(edit rng, -3, 15) }
}

pub fn wall(edit rng: Rng) -> Wall {
  loop {
    (a, b) = (point(edit rng), point(edit rng))
    (from, to) = (Spot { x: a.x * 2, y: a.y * 2 }, Spot { x: b.x, y: b.y })
    if from != to { return Wall { from, to, top: meters(edit rng, 2, 14) } }
  }
}

// A wall that's in the way, at any angle. Each end is from a centimeter to tens of meters from the
// line, so it may be a post, a screen or a hoarding.
pub fn in_the_way(edit rng: Rng) -> (Wall, Point, Point) {
  loop {
    (a, b, part) = (point(edit rng), point(edit rng), from_to(edit rng, 1, 99))
    (x, y) =
      (a.x.units + (b.x - a.x).units * part / 100, a.y.units + (b.y - a.y).units * part / 100)
    (east, north) = (from_to(edit rng, -3, 3), from_to(edit rng, -3, 3))
    [from, to] = [-1, 1].map(side => {
      steps = side * Int(2).pow(rng.below(12))
      Spot { x: Meters.units(x + east * steps), y: Meters.units(y + north * steps) }
    }) else panic("there are two")

    if from == to { continue }
    drawn = Wall { from, to, top: meters(edit rng, 2, 14) }
    if drawn.crosses(a, b) { return (drawn, a, b) }
  }
}

fn any_formulas(edit rng: Rng) -> Formulas {
  curve = Logarithmic {
    db_at_1_m: decibels(edit rng, 5, 11),
    db_per_tenfold: decibels(edit rng, 15, 25),
  }

  // Nothing says that a table's losses rise with the distance, so these needn't.
  steps = List.filled_by(rng.below(5), at => Step {
    from_m: meters(edit rng, at * 10, at * 10 + 9),
    loss_db: decibels(edit rng, 25 + at * 3, 35 + at * 3),
  })

  maekawa = PathDifference { frequency_hz: from_to(edit rng, 20, 1000) }
  Formulas {
    distance: if rng.below(2) == 0 { :logarithmic(curve) } else { :steps(Steps { steps }) },
    screening: if rng.below(2) == 0 { :fixed } else { :path_difference(maekawa) },
    facade_db: decibels(edit rng, 0, 3),
  }
}

fn any_limits(edit rng: Rng) -> Limits {
  var starts = List.filled_by(from_to(edit rng, 1, 4), _ => minute(edit rng) % 1440).sorted()
  starts.dedup()
  starts.map(start => Limit {
    from: TimeOfDay { minute: start },
    limit_db: decibels(edit rng, 62, 80),
  })
}

// The night's two dates, and one on either side.
fn dates() -> List<Date> {
  List.filled_by(4, at => Date.from_day_number(night().start / 1440 - 1 + at))
}

fn entry(edit rng: Rng, name: Str) -> Entry {
  days = Day.all.filter(_ => rng.below(3) == 0)
  limits = any_limits(edit rng)
  if not days.is_empty() and rng.below(2) == 0 { return Entry { name, days, limits } }
  (one, other) = (dates()[rng.below(4)], dates()[rng.below(4)])
  var ranged = Entry { name, first: min(one, other), last: max(one, other), limits }
  if not days.is_empty() and rng.below(2) == 0 { ranged.days = days }
  ranged
}

fn neighbor(edit rng: Rng, name: Str) -> Neighbor {
  calendar = List.filled_by(rng.below(4), at => entry(edit rng, "entry {at}"))
  Neighbor { name, at: point(edit rng), limits: any_limits(edit rng), calendar }
}

// Most machines are of one kind, and some are equally loud.
pub fn any_permit(edit rng: Rng) -> Permit {
  Permit {
    neighbors: List.filled_by(from_to(edit rng, 1, 3), at => neighbor(edit rng, "block {at}")),
    barriers: List.filled_by(rng.below(5), at => Barrier {
      name: "wall {at}",
      wall: wall(edit rng),
      loss_db: decibels(edit rng, 0, 25),
    }),
    machines: List.filled_by(from_to(edit rng, 1, 12), at => Machine {
      name: "machine {at}",
      kind: if rng.below(4) == 0 { "saw" } else { "breaker" },
      sound_power_db: Decibels(from_to(edit rng, 80, 102)),
    }),
    formulas: any_formulas(edit rng),
    holidays: dates().filter(_ => rng.below(2) == 0),
  }
}

// One that gives the same limits, and that the server would save.
pub fn without_slips(permit: Permit) -> Permit {
  month = List.filled_by(31, at => Date.from_day_number(night().start / 1440 - 15 + at))
  neighbors = permit.neighbors.map(it => {
    calendar = model.entries_used(permit, it, month).map(listed => {
      Entry { ..listed, limits: from_midnight_if_alone(listed.limits) }
    })

    Neighbor { ..it, limits: from_midnight_if_alone(it.limits), calendar }
  })

  days = neighbors.flat_map(it => it.calendar).flat_map(it => it.days else [])
  Permit { ..permit, neighbors, holidays: if days.has(:holiday) { permit.holidays } else { [] } }
}

fn from_midnight_if_alone(limits: Limits) -> Limits {
  [only] = limits else return limits
  [Limit { ..only, from: TimeOfDay { minute: 0 } }]
}

// Work on the sample site is on a coarse grid, on both sides of the hoarding. It starts from 14:02
// or 20:02 in steps of 59 minutes, so it often meets the start of a limit.
fn sample_place(edit rng: Rng) -> Point {
  Point { x: meters(edit rng, -2, 5) * 70, y: meters(edit rng, -2, 2) * 4, z: 1 }
}

fn sample_span(edit rng: Rng) -> Span {
  start = march("14:02").minute + 360 * rng.below(2) + 59 * rng.below(8)
  Span { start, end: start + 59 * from_to(edit rng, 1, 4) }
}

// A `crowded` site has a drawn permit, and all its work is close by and within `night()`, so that
// barriers are often in the way and limits often matter. On the `sample` site, the neighbors are up
// to a kilometer away, and work lasts for hours.
pub type Layout = crowded | sample

pub fn work(
  edit rng: Rng,
  permit: Permit,
  least: Int,
  most: Int,
  layout: Layout = :crowded,
) -> List<Activity> {
  List.filled_by(from_to(edit rng, least, most), at => {
    during = if layout is :crowded { span(edit rng) } else { sample_span(edit rng) }
    Activity {
      name: "{at}",
      machine: permit.machines[rng.below(permit.machines.size)].name,
      count: from_to(edit rng, 1, 4),
      at: if layout is :crowded { point(edit rng) } else { sample_place(edit rng) },
      start: SiteTime { minute: during.start },
      end: SiteTime { minute: during.end },
    }
  })
}

pub data Site { permit: Permit, own: List<Activity>, booked: List<Activity> }

pub fn site(seed: u64, layout: Layout = :crowded) -> Site {
  var rng = random.new(seed)
  permit = if layout is :crowded { any_permit(edit rng) } else { sample_permit() }
  most_booked = if layout is :crowded { 3 } else { [2, 6][rng.below(2)] }
  Site {
    own: work(edit rng, permit, 1, 6, layout),
    booked: work(edit rng, permit, 0, most_booked, layout),
    permit,
  }
}

// Like `site`, with each layout in turn.
pub fn each_site(seed: u64) -> Site { site(seed, each(Layout.all)) }

// All of its work is within these minutes, whichever its layout.
pub fn working_hours() -> Span {
  Span { start: march("14:00").minute, end: march("02T08:00").minute }
}

pub fn Site.job(self) -> Job {
  Job {
    permit: @permit,
    own: runs_of(@permit, "own", @own),
    booked: runs_of(@permit, "other", @booked),
  }
}

test "each case that matters is drawn often" {
  var seen = Map<Text, Int>()
  for seed in 0..200 {
    drawn = site(u64(seed))
    Formulas { distance, screening, .. } = drawn.permit.formulas
    seen.increment("passes: {drawn.job().passes()}")
    for barrier in drawn.permit.barriers {
      for activity in drawn.own {
        sight = model.sight(barrier.wall, activity.at, drawn.permit.neighbors[0].at)
        seen.increment("{distance is :steps(_)}, {screening is :fixed}, {sight}")
      }
    }
  }

  // There are two verdicts, and three kinds of line for each of the four pairs of formulas.
  expect seen.size == 2 + 3 * 4 and seen.all((_, times) => times >= 10)
}

test "work on the sample site often passes, fails, is screened and crosses a limit's start" {
  var seen = Map<Text, Int>()
  for seed in 0..200 {
    drawn = site(u64(seed), :sample)
    seen.increment("passes: {drawn.job().passes()}")
    for activity in drawn.own + drawn.booked {
      expect working_hours().has(activity.start.minute) and working_hours().has(activity.end.minute)
      flats = drawn.permit.neighbors[0]
      seen.increment("{model.sight(drawn.permit.barriers[0].wall, activity.at, flats.at)}")
      for time in ["16:00", "19:00", "23:00"] {
        if activity.start.minute < march(time).minute < activity.end.minute { seen.increment(time) }
      }
    }
  }

  expect seen.size == 2 + 2 + 3 and seen.all((_, times) => times >= 10)
}

test "an entry often begins, ends, goes on or gives way to another at midnight" {
  var seen = Map<Text, Int>()
  for seed in 0..200 {
    permit = site(u64(seed)).permit
    for it in permit.neighbors {
      (before, after) =
        (model.entry(permit, it, night().start), model.entry(permit, it, night().end))
      seen.increment("{before is none}, {after is none}, {before == after}")
    }
  }

  expect seen.size == 5 and seen.all((_, times) => times >= 10)
}

test "each way past a wall is often the shortest" {
  var rng = random.new(0), times = [0, 0, 0]
  for _ in 0..200 {
    (drawn, a, b) = in_the_way(edit rng)
    times[model.ways_past(drawn, a, b).find_min_by(way => way) else panic("there are three")] += 1
  }

  expect times.all(it => it >= 20)
}
