import ./samples { permit_json, sample_permit }

test "a limit begins on its minute, and the last one runs past midnight" {
  flats = sample_permit().neighbors[0].limits
  expect limit_at(flats, each(7 * 60, 19 * 60 - 1)) == 75
  expect limit_at(flats, 19 * 60) == 65
  expect limit_at(flats, each(23 * 60, 0, 7 * 60 - 1)) == 50
}

test "a permit that's ambiguous or out of range is refused" {
  (good, bad, path) = each(
    (`"School"`, `"Flats"`, "neighbors"),
    (`"19:00"`, `"07:00"`, "neighbors[0].limits"),
    (`"23:00"`, `"06:00"`, "neighbors[0].limits"),
    (`"crusher"`, `"saw"`, "machines"),
    (`"y": -5`, `"y": 5`, "barriers[0].wall"),
    ("122", "151", "machines[0].sound_power_db"),
    ("122", "122.001", "machines[0].sound_power_db"),
  )

  _ = json.decode<Permit>(permit_json.replace(good, bad)) catch e {
    expect e.path == path
    return
  }

  panic("it was accepted")
}
