test "work fits around a tight minute, and may reach the limit exactly" {
  expect places_that_fit([5, 5], [5, 9, 4, 5, 5]) == [true, false, false, true]
}

test "an idle minute fits where the room is already overspent" {
  expect places_that_fit([5, 0, 1], [5, -3, 1, 5]) == [true, false]
}

type Small = Int where -1 <= it <= 3

test "the places are those at which every working minute has room" (
  minutes: List<(Small, Small)>,
  later: List<Small>,
) {
  needed = minutes.map(it => Energy(it.0.abs() % 3))
  room = (minutes.map(it => it.1) + later).map(it => Energy(if it < 0 { it } else { it + 1 }))
  expected = List.filled_by(later.size + 1, place => {
    List
      .filled_by(needed.size, at => needed[at] == 0 or needed[at] <= room[place + at])
      .all(it => it)
  })

  expect places_that_fit(needed, room) == expected
}
