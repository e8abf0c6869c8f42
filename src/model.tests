// A slow model of any permit, in floats, written from README.md. It calls none of the code that it
// checks. Its tests of sides and heights are exact for places in whole meters.
import time { Date }
import ./calendar { Entry }
import ./clock { SiteTime }
import ./formulas { Barrier }
import ./geometry { Point, Wall }
import ./permit { Neighbor, Permit }
import ./plan { Activity }
import ./sound { Decibels }

data Place { x: F64, y: F64, z: F64 }

fn place_of(point: Point) -> Place { Place { x: F64(point.x), y: F64(point.y), z: F64(point.z) } }

// The place on the wall's top edge that's this part of the way from one end to the other.
fn on_top(wall: Wall, part: F64) -> Place {
  Place {
    x: F64(wall.from.x) + part * F64(wall.to.x - wall.from.x),
    y: F64(wall.from.y) + part * F64(wall.to.y - wall.from.y),
    z: F64(wall.top),
  }
}

fn apart(a: Place, b: Place) -> F64 {
  ((a.x - b.x).powi(2) + (a.y - b.y).powi(2) + (a.z - b.z).powi(2)).sqrt()
}

// Its sign says which side of the line from a to b the place is on, and its size how far.
fn side(a: Place, b: Place, place: Place) -> F64 {
  (b.x - a.x) * (place.y - a.y) - (b.y - a.y) * (place.x - a.x)
}

pub type Sight = beside | over | blocked

pub fn sight(wall: Wall, machine: Point, neighbor: Point) -> Sight {
  (a, b, from, to) = (place_of(machine), place_of(neighbor), on_top(wall, 0.0), on_top(wall, 1.0))
  (a_side, b_side) = (side(from, to, a), side(from, to, b))
  if a_side * b_side >= 0.0 or side(a, b, from) * side(a, b, to) >= 0.0 { return :beside }
  if (a.z - from.z) * b_side.abs() + (b.z - from.z) * a_side.abs() < 0.0 { :blocked } else { :over }
}

// How much longer than the straight line the shortest ways past a wall are: over its top, and
// around each of its ends.
pub fn ways_past(wall: Wall, machine: Point, neighbor: Point) -> [F64; 3] {
  (a, b, from, to) = (place_of(machine), place_of(neighbor), on_top(wall, 0.0), on_top(wall, 1.0))
  [
    detour_by(a, b, part => on_top(wall, part)),
    detour_by(a, b, z => Place { ..from, z }),
    detour_by(a, b, z => Place { ..to, z }),
  ]
}

pub fn detour(wall: Wall, machine: Point, neighbor: Point) -> F64 {
  ways_past(wall, machine, neighbor).min() else panic("there are three")
}

// Searches a straight line for the shortest way from a to b that touches it.
fn detour_by(a: Place, b: Place, line: fn(F64) -> Place) -> F64 {
  var low = -10_000.0, high = 10_000.0
  for _ in 0..90 {
    (left, right) = ((2.0 * low + high) / 3.0, (low + 2.0 * high) / 3.0)
    is_left = by_way_of(a, line(left), b) < by_way_of(a, line(right), b)
    if is_left { high = right } else { low = left }
  }

  by_way_of(a, line(low), b) - apart(a, b)
}

fn by_way_of(a: Place, middle: Place, b: Place) -> F64 { apart(a, middle) + apart(middle, b) }

// What this barrier would take off if it were the only one. The first release went over the top
// only.
pub fn screening(
  permit: Permit,
  barrier: Barrier,
  machine: Point,
  neighbor: Point,
  over_top_only: Bool = false,
) -> F64 {
  if sight(barrier.wall, machine, neighbor) is not :blocked { return 0.0 }
  :path_difference(formula) = permit.formulas.screening else return F64(barrier.loss_db)
  half_wave = 343.0 / F64(formula.frequency_hz) / 2.0
  meters = if over_top_only {
    ways_past(barrier.wall, machine, neighbor)[0]
  } else {
    detour(barrier.wall, machine, neighbor)
  }

  fresnel_number = meters / half_wave
  min(10.0 * (3.0 + 20.0 * fresnel_number).log10(), F64(barrier.loss_db))
}

pub fn best_screening(permit: Permit, machine: Point, neighbor: Point) -> F64 {
  var best = 0.0
  for barrier in permit.barriers {
    best = max(best, screening(permit, barrier, machine, neighbor))
  }

  best
}

fn distance_loss(permit: Permit, meters: F64) -> F64 {
  var loss = 0.0
  match permit.formulas.distance {
    :logarithmic(formula) => if meters > 0.0 {
      loss = max(F64(formula.db_at_1_m) + F64(formula.db_per_tenfold) * meters.log10(), 0.0)
    }
    :steps(formula) => for step in formula.steps {
      if meters >= F64(step.from_m) { loss = F64(step.loss_db) }
    }
  }

  loss
}

// An activity, and the level that it makes by itself at some neighbor.
pub data Heard { activity: Activity, level: F64 }

pub fn hear(permit: Permit, neighbor: Neighbor, work: [Activity]) -> List<Heard> {
  work.map(activity => {
    [machine] = permit.machines.filter(it => it.name == activity.machine) else panic("there's one")
    one = F64(machine.sound_power_db)
      + F64(permit.formulas.facade_db)
      - distance_loss(permit, apart(place_of(activity.at), place_of(neighbor.at)))
      - best_screening(permit, activity.at, neighbor.at)
    Heard { activity, level: max(one, -50.0) + 10.0 * F64(activity.count).log10() }
  })
}

pub fn is_running(activity: Activity, minute: Int) -> Bool {
  activity.start.minute <= minute < activity.end.minute
}

// In silence, it's minus infinity.
pub fn level(heard: [Heard], minute: Int) -> F64 {
  var energy = 0.0
  for it in heard {
    if is_running(it.activity, minute) { energy += F64(10.0).pow(it.level / 10.0) }
  }

  10.0 * energy.log10()
}

// The first entry that matches the minute's date. Dates are compared as they're written.
pub fn entry(permit: Permit, neighbor: Neighbor, minute: Int) -> Entry? {
  if neighbor.calendar.is_empty() { return none }
  date = "{SiteTime { minute }}"[..10]
  weekday = ["thu", "fri", "sat", "sun", "mon", "tue", "wed"][minute / 1440 % 7]
  is_holiday = permit.holidays.any(holiday => "{holiday}" == date)
  for it in neighbor.calendar {
    if (it.first, it.last) is (some(first), some(last)) and not ("{first}" <= date <= "{last}") {
      continue
    }

    days = it.days else return it
    if days.any(day => day.name == weekday or (day.name == "holiday" and is_holiday)) { return it }
  }

  none
}

// The entries that give the limits on one of these dates, either as a holiday or not.
pub fn entries_used(permit: Permit, neighbor: Neighbor, dates: [Date]) -> List<Entry> {
  names = [Permit { ..permit, holidays: [] }, Permit { ..permit, holidays: dates }].flat_map(
    tried => {
      dates.filter_map(date => entry(tried, neighbor, date.day_number() * 1440)?.name)
    }
  )

  neighbor.calendar.filter(it => names.has(it.name))
}

// Of the date's own limits, the one that began most recently, as if every day had those.
pub fn limit(permit: Permit, neighbor: Neighbor, minute: Int) -> Decibels {
  limits = entry(permit, neighbor, minute)?.limits else neighbor.limits
  latest = limits.min_by(it => (minute - it.from.minute).floor_mod(1440))
  latest?.limit_db else panic("a neighbor has a limit")
}

// Whether a reported level is this exact one, apart from its rounding. That adds up to 0.01 dB for
// the total, and as much for each formula that has a logarithm.
pub fn is_rounded(permit: Permit, reported: Decibels, exact: F64) -> Bool {
  var most = 0.01
  if permit.formulas.distance is :logarithmic(_) { most += 0.01 }
  if permit.formulas.screening is :path_difference(_) { most += 0.01 }
  -1e-6 <= F64(reported) - exact <= most + 1e-6
}
