fn combined(levels: [Level]) -> Level { level_of(levels.sum(level => energy_of(level))) }

expect combined([70, 70]) == 73.02  // 73.0103, rounded up
expect combined([70, 60]) == 70.42
expect combined(List.filled(10, Level(60))) == 70

// However quiet the second machine is, it takes a neighbor at the limit over it.
expect combined([140, -50]) == 140.01

test "every level comes back from its energy" {
  for units in quietest.units..=loudest.units {
    level: Level = Decibels.units(units)
    expect level_of(energy_of(level)) == level
  }
}

type Heard = Decibels where -50 <= it <= 160

test "a sum is the textbook's, rounded up" (first: Heard, others: List<Heard>) {
  levels: List<Level> = ([first] + others).map(level => Level(level))
  exact = 10.0 * levels.sum(level => F64(10.0).pow(F64(level) / 10.0)).log10()
  expect -1e-6 <= F64(combined(levels)) - exact <= 0.01 + 1e-6
}
