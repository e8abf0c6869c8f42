// What the claims mean by the noise of some work. None of this runs, and the code doesn't call it.
import time { Date }
import ./calendar { Day, Entry }
import ./clock { Minute, minutes_per_day }
import ./formulas { SoundPower }
import ./geometry { Point }
import ./permit { Neighbor, Permit, Permitted, limit_at }
import ./plan { Activity }
import ./sound { Decibels, Level }

// The sound power that the permit lists for this machine.
pub spec fn power_of(permit: Permit, name: Str) -> SoundPower {
  permit.machines.first_where(machine => machine.name == name)?.sound_power_db else 0
}

// The energy of one machine that's heard `gain` above its power, within the ends of the scale.
pub spec fn after_gain(power: SoundPower, gain: Decibels) -> Int {
  claim result > 0

  sound.energy_of(Decibels.units(min(max(power.units + gain.units, -50_00), 230_00)))
}

pub proof fn a_quieter_machine_has_no_more_energy(
  quiet: SoundPower,
  loud: SoundPower,
  gain: Decibels,
) {
  claim if quiet <= loud { after_gain(quiet, gain) <= after_gain(loud, gain) }
}

// The energy at this neighbor of one machine at `from`.
pub spec fn of_machine(permit: Permit, neighbor: Neighbor, from: Point, power: SoundPower) -> Int {
  claim result > 0

  after_gain(power, permit.formulas.path(permit.barriers, from, neighbor.at).gain)
}

pub spec fn of_activity(
  permit: Permit,
  neighbor: Neighbor,
  activity: Activity,
  power: SoundPower,
  minute: Int,
) -> Int {
  claim result >= 0
  claim (result > 0) == (activity.start.minute <= minute < activity.end.minute)

  if minute < activity.start.minute or minute >= activity.end.minute { return 0 }
  of_machine(permit, neighbor, activity.at, power) * activity.count
}

// The energy of all these activities in one minute, each with its own machine's power.
pub spec fn of_work(permit: Permit, neighbor: Neighbor, work: [Activity], minute: Int) -> Int {
  claim result >= 0
  claim (result > 0)
    == any activity in work { activity.start.minute <= minute < activity.end.minute }

  work.sum(it => of_activity(permit, neighbor, it, power_of(permit, it.machine), minute))
}

// Whether this name is for the day with this number. Day 0, 1 January 1970, was a Thursday.
spec fn names_day(name: Day, holidays: [Date], day: Int) -> Bool {
  match name {
    :thu => day.floor_mod(7) == 0
    :fri => day.floor_mod(7) == 1
    :sat => day.floor_mod(7) == 2
    :sun => day.floor_mod(7) == 3
    :mon => day.floor_mod(7) == 4
    :tue => day.floor_mod(7) == 5
    :wed => day.floor_mod(7) == 6
    :holiday => any holiday in holidays { holiday.day_number() == day }
  }
}

pub spec fn is_for(listed: Entry, holidays: [Date], day: Int) -> Bool {
  (if listed.first is some(first) { first.day_number() <= day })
    and (if listed.last is some(last) { day <= last.day_number() })
    and if listed.days is some(days) {
      any name in days { names_day(name, holidays, day) }
    }
}

pub spec fn entry_on(entries: [Entry], holidays: [Date], day: Int) -> Int? {
  entries.find_where(it => is_for(it, holidays, day))
}

// The index of the calendar's entry that's in force, if one is.
pub spec fn entry(permit: Permit, neighbor: Neighbor, minute: Minute) -> Int? {
  opaque

  claim if result is some(at) { 0 <= at < neighbor.calendar.size }

  entry_on(neighbor.calendar, permit.holidays, minute / minutes_per_day)
}

// The limit that's in force.
pub spec fn limit(permit: Permit, neighbor: Neighbor, minute: Minute) -> Permitted {
  opaque
  match entry(permit, neighbor, minute) {
    some(at) => limit_at(neighbor.calendar[at].limits, minute % minutes_per_day)
    none => limit_at(neighbor.limits, minute % minutes_per_day)
  }
}

// The energy of that limit.
pub spec fn allowed(permit: Permit, neighbor: Neighbor, minute: Minute) -> Int {
  claim result > 0

  sound.energy_of(limit(permit, neighbor, minute))
}

// Whether this is the lowest level on the scale that has at least this energy.
pub spec fn is_level_of(level: Decibels, energy: Int) -> Bool {
  sound.quietest <= level <= sound.loudest
    and every step: Level { (level <= step) == (energy <= sound.energy_of(step)) }
}

pub proof fn more_energy_is_never_lower(low: Decibels, less: Int, high: Decibels, more: Int) {
  about is_level_of(low, less), is_level_of(high, more)
  claim if is_level_of(low, less) and is_level_of(high, more) and less <= more { low <= high }

  if is_level_of(high, more) { prove more <= sound.energy_of(high) }
}
