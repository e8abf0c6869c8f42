// All that a compliance officer stores about a site's noise.
import json { Json }
import ./calendar { Calendar, Holidays }
import ./clock { MinuteOfDay, TimeOfDay }
import ./formulas { Barrier, Formulas, SoundPower }
import ./geometry { Point }
import ./names { Name, are_distinct }
import ./sound { Decibels }

pub data Permit is Json {
  neighbors: Neighbors,
  barriers: Barriers = [],
  machines: Machines,
  formulas: Formulas,
  holidays: Holidays = [],
}

// With no neighbor, every plan would pass.
pub type Neighbors = List<Neighbor>
  where 1 <= it.size <= 100 and are_distinct(it.map(neighbor => neighbor.name)),
    "must have 1 to 100 neighbors, with different names"

pub type Barriers = List<Barrier>
  where it.size <= 100 and are_distinct(it.map(barrier => barrier.name)),
    "must have up to 100 barriers, with different names"

pub type Machines = List<Machine>
  where it.size <= 500 and are_distinct(it.map(machine => machine.name)),
    "must have up to 500 machines, with different names"

// Machines of the same `kind` do the same job, so one can stand in for another.
pub data Machine is Json { name: Name, kind: Name, sound_power_db: SoundPower }

// `limits` are for the dates that no entry of its calendar matches.
pub data Neighbor is Json { name: Name, at: Point, limits: Limits, calendar: Calendar = [] }

// Each limit lasts until the next begins, and the last goes on past midnight until the first. So
// every minute has exactly one.
pub type Limits = List<Limit>
  where 1 <= it.size <= 48 and every i in 1..it.size { it[i - 1].from.minute < it[i].from.minute },
    "must have 1 to 48 limits, from the earliest time of day to the latest"

pub data Limit is Json { from: TimeOfDay, limit_db: Permitted }
pub type Permitted = Decibels where 0 <= it <= 150

pub fn limit_at(limits: Limits, minute: MinuteOfDay) -> Permitted {
  claim every i in 1..limits.size {
    if limits[i - 1].from.minute <= minute < limits[i].from.minute {
      result == limits[i - 1].limit_db
    }
  }

  claim if minute < limits[0].from.minute or minute >= limits[limits.size - 1].from.minute {
    result == limits[limits.size - 1].limit_db
  }

  begun = limits.partition_point(limit => limit.from.minute <= minute)
  limits[if begun == 0 { limits.size - 1 } else { begun - 1 }].limit_db
}

pub fn Permit.machine(self, name: Str) -> read Machine? {
  @machines.first_where(machine => machine.name == name)
}
