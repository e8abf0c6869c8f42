// Slips in a permit, which leave a neighbor with a limit that the officer can't have meant. A
// permit that has one isn't saved. Earlier releases did save them, so the permit's types can't rule
// them out, and the rest of the program judges such a permit as it's written.
import time { Date }
import ./calendar { Calendar, Entry, entry_on }
import ./clock { PlannedDay }
import ./noise
import ./permit { Limits, Neighbor, Permit }
import ./requests { blame }

// Whether the list's only limit would also be in force before the time that it gives.
spec fn reaches_back(limits: Limits) -> Bool { limits.size == 1 and limits[0].from.minute > 0 }

// Whether this entry would give the limits on some date that can be planned, with some holidays.
spec fn could_apply(entries: [Entry], at: Int) -> Bool {
  opaque
  any day: PlannedDay {
    any holidays: List<Date> { noise.entry_on(entries, holidays, day) == at }
  }
}

spec fn uses_holidays(permit: Permit) -> Bool {
  any neighbor in permit.neighbors {
    any entry in neighbor.calendar { entry.days is some(days) and days.has(:holiday) }
  }
}

spec fn has_none_for(neighbor: Neighbor) -> Bool {
  not reaches_back(neighbor.limits) and every at, entry in neighbor.calendar {
    not reaches_back(entry.limits) and could_apply(neighbor.calendar, at)
  }
}

pub spec fn has_none(permit: Permit) -> Bool {
  (permit.holidays.size == 0 or uses_holidays(permit))
    and every neighbor in permit.neighbors { has_none_for(neighbor) }
}

// Fails with 400, which blames a slip's field, if the permit has one.
pub fn refuse_any(permit: Permit) {
  claim succeeds == has_none(permit)

  for at, neighbor in permit.neighbors { check_neighbor(neighbor, "permit.neighbors[{at}]") }

  are_used = permit.neighbors.any(it => it.calendar.any(entry => entry.days?.has(:holiday) == true))
  if not permit.holidays.is_empty() and not are_used {
    fail blame("permit.holidays", "would change nothing, since no calendar entry lists holiday")
  }
}

fn check_neighbor(neighbor: Neighbor, field: Str) {
  claim succeeds == has_none_for(neighbor)

  check_limits(neighbor.limits, "{field}.limits")
  for at, entry in neighbor.calendar { check_limits(entry.limits, "{field}.calendar[{at}].limits") }

  if first_unused(neighbor.calendar) is some(at) {
    fail blame(
      "{field}.calendar[{at}]",
      "could never apply, since earlier entries take all its dates, or its range has none of its days in 1970 or later",
    )
  }
}

fn check_limits(limits: Limits, field: Str) {
  if limits is [only] and only.from.minute != 0 {
    fail blame(
      field,
      "has just one limit, which would last all day and night, so it must be from 00:00",
    )
  }
}

// The first entry that could give the limits on no date, whichever dates were holidays.
fn first_unused(entries: Calendar) -> Size? {
  claim every at in 0..(result else entries.size) { could_apply(entries, at) }
  claim if result is some(at) { at < entries.size and not could_apply(entries, at) }

  days = days_to_try(entries)
  var is_used = List.filled(entries.size, false)
  for done, day in days {
    invariant every at, used in is_used {
      used == any it in days[..done] { could_apply_on(entries, at, it) }
    }

    date = Date.from_day_number(day)
    if entry_on(entries, [], date) is some(at) { is_used[at] = true }
    if entry_on(entries, [date], date) is some(at) { is_used[at] = true }
  }

  prove every at, used in is_used { used == could_apply(entries, at) } by {
    those_days_are_enough(entries, at, days)
  }

  is_used.find(false)
}

// Until some range begins or ends, each week is like the one before. So it's enough to try the
// first week of all, and the week after each of those changes.
fn days_to_try(entries: Calendar) -> List<PlannedDay> {
  claim every day: PlannedDay {
    if follows_a_change(entries, day) { result.has(day) }
  }

  var days = week_from(0)
  for entry in entries {
    if entry.first is some(first) { days.append(week_from(first.day_number())) }
    if entry.last is some(last) { days.append(week_from(last.day_number() + 1)) }
  }

  days
}

fn week_from(start: Int) -> List<PlannedDay> {
  claim every day: PlannedDay {
    if start <= day < start + 7 { result.has(day) }
  }

  List.filled_by(7, at => start + at).filter_map(day => PlannedDay.of(day))
}

spec fn follows_a_change(entries: [Entry], day: Int) -> Bool {
  day < 7 or any entry in entries {
    (entry.first is some(first) and 0 <= day - first.day_number() < 7)
      or (entry.last is some(last) and 0 < day - last.day_number() <= 7)
  }
}

// Whether it would give the limits on this day, either as a holiday or not.
spec fn could_apply_on(entries: [Entry], at: Int, day: PlannedDay) -> Bool {
  noise.entry_on(entries, [], day) == at
    or noise.entry_on(entries, [Date.from_day_number(day)], day) == at
}

proof fn those_days_are_enough(entries: [Entry], at: Int, days: [PlannedDay]) {
  require every day: PlannedDay {
    if follows_a_change(entries, day) { days.has(day) }
  }

  claim could_apply(entries, at) == any day in days { could_apply_on(entries, at, day) }

  prove every day: PlannedDay {
    every holidays: List<Date> {
      if noise.entry_on(entries, holidays, day) == at {
        any it in days { could_apply_on(entries, at, it) }
      }
    }
  } by {
    if noise.entry_on(entries, holidays, day) == at { goes_back_to_a_change(entries, at, day) }
  }
}

proof fn goes_back_to_a_change(entries: [Entry], at: Int, day: PlannedDay) {
  require could_apply_on(entries, at, day)

  claim any earlier: PlannedDay {
    follows_a_change(entries, earlier) and could_apply_on(entries, at, earlier)
  }

  if not follows_a_change(entries, day) { goes_back_to_a_change(entries, at, day - 7) }
}
