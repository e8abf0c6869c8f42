// Slips in a permit, which leave a neighbor with a limit that the officer can't have meant. A
// permit that has one isn't saved. Earlier releases did save them, so the permit's types can't rule
// them out, and the rest of the program judges such a permit as it's written.
import error
import ./permit { Limits, Permit }

// Whether the list's only limit would also be in force before the time that it gives.
spec fn reaches_back(limits: Limits) -> Bool { limits.size == 1 and limits[0].from.minute > 0 }

pub spec fn has_none(permit: Permit) -> Bool {
  every neighbor in permit.neighbors {
    not reaches_back(neighbor.limits)
      and every entry in neighbor.calendar { not reaches_back(entry.limits) }
  }
}

// Fails with 400, which blames a slip's field, if the permit has one.
pub fn refuse_any(permit: Permit) {
  claim succeeds == has_none(permit)

  for at, neighbor in permit.neighbors {
    check_limits(neighbor.limits, "permit.neighbors[{at}].limits")
    for index, entry in neighbor.calendar {
      check_limits(entry.limits, "permit.neighbors[{at}].calendar[{index}].limits")
    }
  }
}

fn check_limits(limits: Limits, field: Str) {
  if limits is [only] and only.from.minute != 0 {
    fail blame(
      field,
      "has just one limit, which would last all day and night, so it must be from 00:00",
    )
  }
}

fn blame(field: Str, take reason: error.Sentence) -> error.Error {
  error.with_field(error.bad_request(reason), field)
}
