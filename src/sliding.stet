// Slides the noise of some work along the room that a neighbor has, a minute at a time.
import ./sound { Energy }

// Whether the work fits if its first minute is at `place`. Its idle minutes need no room.
pub spec fn fits_at(needed: [Energy], room: [Energy], place: Int) -> Bool {
  every at, energy in needed { energy <= 0 or has_room(room, place + at, energy) }
}

spec fn has_room(room: [Energy], at: Int, energy: Int) -> Bool {
  0 <= at < room.size and energy <= room[at]
}

// Whether the work fits at each place from which it would end within `room`. It takes one pass over
// the places for each stretch in which the work is equally loud, however long that stretch is.
pub fn places_that_fit(needed: [Energy], room: [Energy]) -> List<Bool> {
  require needed.size <= room.size

  claim result.size == room.size - needed.size + 1
  claim every place, fits in result { fits == fits_at(needed, room, place) }

  var fits = List.filled(room.size - needed.size + 1, true), begun = 0
  for at, energy in needed {
    if at + 1 < needed.size and needed[at + 1] == energy { continue }
    if energy > 0 { rule_out(edit fits, room, begun, at, energy) }
    begun = at + 1
  }

  fits
}

// Rules out each place at which the work's minutes from `first` to `last` lack room for `energy`.
fn rule_out(edit fits: List<Bool>, room: [Energy], first: Size, last: Size, energy: Energy) {
  require first <= last and last + fits.size <= room.size

  var latest_too_tight = -1
  for at in first..last + fits.size {
    if room[at] < energy { latest_too_tight = at }
    place = at - last
    if place >= 0 and latest_too_tight >= place + first { fits[place] = false }
  }
}
