import random { Rng }
import ./calendar { Day }
import ./model
import ./permit { Neighbor }
import ./samples { dated_permit }

// Its ranges are within the 30 days from `first_day`, so they often meet, overlap or hide each
// other.
fn crowded_calendar(edit rng: Rng, first_day: Int) -> Calendar {
  limits = dated_permit().neighbors[0].limits
  List.filled_by(1 + rng.below(8), at => {
    days = Day.all.filter(_ => rng.below(2) == 0)
    if not days.is_empty() and rng.below(3) == 0 { return Entry { name: "{at}", days, limits } }
    [one, other] =
      [0, 1].map(_ => Date.from_day_number(first_day + rng.below(30))) else panic("two")
    var entry = Entry { name: "{at}", first: min(one, other), last: max(one, other), limits }
    if not days.is_empty() and rng.below(2) == 0 { entry.days = days }
    entry
  })
}

test "the entry that's blamed is the first that trying every date finds no use for" {
  // The ranges go across the start of 1970, are in 2027, or go up to the end of 9999.
  first_day = each(-5, 20_878, 2_932_867)
  days = List.filled_by(50, at => first_day - 10 + at).filter(day => 0 <= day <= 2_932_896)
  dates = days.map(day => Date.from_day_number(day))
  permit = dated_permit()
  var rng = random.new(0), refusals = 0
  for _ in 0..300 {
    entries = crowded_calendar(edit rng, first_day)
    used = model.entries_used(permit, Neighbor { ..permit.neighbors[0], calendar: entries }, dates)
    expect first_unused(entries) == entries.find_where(entry => not used.has(entry))
    if used.size < entries.size { refusals += 1 }
  }

  expect 60 <= refusals <= 240
}
