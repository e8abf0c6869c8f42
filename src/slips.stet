// Slips in a permit, which leave a neighbor with a limit that the officer can't have meant. A
// permit that has one isn't saved. Earlier releases did save them, so the permit's types can't rule
// them out, and the rest of the program judges such a permit as it's written.
import error
import ./calendar { Entry, Holidays }
import ./clock { PlannedDay }
import ./noise
import ./permit { Limits, Permit }

// Whether the list's only limit would also be in force before the time that it gives.
spec fn reaches_back(limits: Limits) -> Bool { limits.size == 1 and limits[0].from.minute > 0 }

// Whether this entry would give the limits on some date that can be planned, with some holidays.
spec fn could_apply(entries: [Entry], at: Int) -> Bool {
  any day: PlannedDay {
    any holidays: Holidays { noise.entry_on(entries, holidays, day) == at }
  }
}

spec fn uses_holidays(permit: Permit) -> Bool {
  any neighbor in permit.neighbors {
    any entry in neighbor.calendar { entry.days is some(days) and days.has(:holiday) }
  }
}

pub spec fn has_none(permit: Permit) -> Bool {
  (permit.holidays.size == 0 or uses_holidays(permit)) and every neighbor in permit.neighbors {
    not reaches_back(neighbor.limits) and every at, entry in neighbor.calendar {
      not reaches_back(entry.limits) and could_apply(neighbor.calendar, at)
    }
  }
}

// Fails with 400, which blames a slip's field, if the permit has one.
pub fn refuse_any(permit: Permit) {
  claim succeeds == has_none(permit)

  for at, neighbor in permit.neighbors {
    check_limits(neighbor.limits, "permit.neighbors[{at}].limits")
    for index, entry in neighbor.calendar {
      check_limits(entry.limits, "permit.neighbors[{at}].calendar[{index}].limits")
    }
  }
}

fn check_limits(limits: Limits, field: Str) {
  if limits is [only] and only.from.minute != 0 {
    fail blame(
      field,
      "has just one limit, which would last all day and night, so it must be from 00:00",
    )
  }
}

fn blame(field: Str, take reason: error.Sentence) -> error.Error {
  error.with_field(error.bad_request(reason), field)
}
