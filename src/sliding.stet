// Slides the noise of some work along the room that a neighbor has, a minute at a time.
import ./sound { Energy }

// Whether the work fits if its first minute is at `place`. Its idle minutes need no room.
pub spec fn fits_at(needed: [Energy], room: [Energy], place: Int) -> Bool {
  every at, energy in needed { energy <= 0 or has_room(room, place + at, energy) }
}

spec fn has_room(room: [Energy], at: Int, energy: Int) -> Bool {
  0 <= at < room.size and energy <= room[at]
}

spec fn has_room_in(room: [Energy], start: Int, end: Int, energy: Int) -> Bool {
  every at in start..end { has_room(room, at, energy) }
}

// Whether the work fits at each place from which it would end within `room`. It takes one pass over
// the places for each stretch in which the work is equally loud, however long that stretch is.
pub fn places_that_fit(needed: [Energy], room: [Energy]) -> List<Bool> {
  require needed.size <= room.size

  claim result.size == room.size - needed.size + 1
  claim every place, fits in result { fits == fits_at(needed, room, place) }

  var fits = List.filled(room.size - needed.size + 1, true), begun = 0
  for at, energy in needed {
    // The stretches before `begun` are done, and the minutes since then are as loud as this one.
    invariant begun <= at and (at < needed.size or begun == at)
    invariant every since in begun..at { needed[since] == needed[at] }
    invariant every place, ok in fits { ok == fits_at(needed[..begun], room, place) }

    if at + 1 < needed.size and needed[at + 1] == energy { continue }
    if energy > 0 { rule_out(edit fits, room, begun, at, energy) }
    begun = at + 1
  }

  fits
}

// Rules out each place at which the work's minutes from `first` to `last` lack room for `energy`.
fn rule_out(edit fits: List<Bool>, room: [Energy], first: Size, last: Size, energy: Energy) {
  require first <= last and last + fits.size <= room.size

  claim fits.size == (old fits).size
  claim every place, ok in fits {
    ok == ((old fits)[place] and has_room_in(room, place + first, place + last + 1, energy))
  }

  var latest_too_tight = -1
  for at in first..last + fits.size {
    // Every minute since `latest_too_tight` has room, so a place fails just if it covers that one.
    invariant latest_too_tight == -1
      or (first <= latest_too_tight < at and room[latest_too_tight] < energy)
    invariant has_room_in(room, max(latest_too_tight + 1, first), at, energy)

    if room[at] < energy { latest_too_tight = at }
    place = at - last
    if place >= 0 and latest_too_tight >= place + first { fits[place] = false }
  }
}
