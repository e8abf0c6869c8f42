// Slips in a permit, which leave a neighbor with a limit that the officer can't have meant. A
// permit that has one isn't saved. Earlier releases did save them, so the permit's types can't rule
// them out, and the rest of the program judges such a permit as it's written.
import ./permit { Limits, Permit }

// Whether the list's only limit would also be in force before the time that it gives.
spec fn reaches_back(limits: Limits) -> Bool { limits.size == 1 and limits[0].from.minute > 0 }

pub spec fn has_none(permit: Permit) -> Bool {
  every neighbor in permit.neighbors {
    not reaches_back(neighbor.limits)
      and every entry in neighbor.calendar { not reaches_back(entry.limits) }
  }
}
