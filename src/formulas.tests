import json
import random
import server/scenarios
import ./clock { TimeOfDay }
import ./drawn
import ./geometry { Coordinate, Point, Spot, Wall }
import ./permit { Limit, Machine, Neighbor, Permit }
import ./samples { running }
import ./scenes { submit, with_site }

const hemisphere: DistanceFormula = :logarithmic(Logarithmic { db_at_1_m: 8, db_per_tenfold: 20 })
const simple = Formulas { distance: hemisphere, screening: :fixed, facade_db: 3 }

fn at(x: Coordinate) -> Point { Point { x, y: 0, z: 1 } }

fn across(x: Coordinate, loss_db: Loss) -> Barrier {
  Barrier {
    name: "{x}",
    wall: Wall { from: Spot { x, y: -5 }, to: Spot { x, y: 5 }, top: 4 },
    loss_db,
  }
}

fn heard(formulas: Formulas, barriers: [Barrier], x: Coordinate) -> Level {
  formulas.path(barriers, at(0), at(x)).level(110)
}

test "sound falls with the logarithm of the distance" {
  expect heard(simple, [], 1) == 105
  expect heard(simple, [], 10) == 85
  expect heard(simple, [], 20) == 78.98  // 78.9794
  expect heard(simple, [], 100) == 65
  expect heard(simple, [], 1000) == 45
  expect heard(simple, [], 0.5) == 111.03  // 111.0206
}

test "a machine at the window is as loud as its sound power" {
  expect heard(simple, [], each(0, 0.01, 0.3)) == 113
}

test "the steepest formula isn't clamped, at a centimeter or across the whole grid" {
  steepest: DistanceFormula = :logarithmic(Logarithmic { db_at_1_m: 150, db_per_tenfold: 150 })
  (low, high) = (Coordinate(-1_000_000), Coordinate(1_000_000))
  farthest =
    geometry.distance(Point { x: low, y: low, z: low }, Point { x: high, y: high, z: high })
  expect steepest.loss(farthest) == 1130.93
  expect steepest.loss(0.01) == 0 and rounded_loss(150, 0.01) == -300
}

test "a loss that's a whole number of hundredths isn't rounded down" {
  // 19.9 dB for each tenfold is 6 dB for each doubling.
  distance: DistanceFormula = :logarithmic(Logarithmic { db_at_1_m: 8, db_per_tenfold: 19.9 })
  expect heard(Formulas { ..simple, distance }, [], 100) == 65.2
}

// A logarithm is a fraction only where the distance squared is a power of ten. So these are all the
// losses that can fall right on a hundredth, where the least error would round them wrongly.
test "each distance with an exact logarithm has its exact loss, at every slope" {
  for power in 0..=16 {
    side = Int(10).pow(power / 2)  // in centimeters
    (x, y) = if power % 2 == 0 { (side, 0) } else { (3 * side, side) }
    neighbor = Point { x: Meters.units(x), y: Meters.units(y), z: 1 }
    for slope in 0..=150_00 {
      formula = Logarithmic { db_at_1_m: 150, db_per_tenfold: Decibels.units(slope) }
      formulas = Formulas { ..simple, distance: :logarithmic(formula), facade_db: 0 }
      loss = max(150_00 + (slope * (power - 4)).floor_div(2), 0)
      expect formulas.open_air_gain(at(0), neighbor).units == -loss
    }
  }
}

test "a table of distances" {
  steps = Steps { steps: [Step { from_m: 1, loss_db: 8 }, Step { from_m: 30.1, loss_db: 38 }] }
  formulas = Formulas { ..simple, distance: :steps(steps) }
  expect heard(formulas, [], 0.99) == 113
  expect heard(formulas, [], 30.09) == 105
  expect heard(formulas, [], 30.1) == 75
  expect heard(formulas, [], 5000) == 75
}

test "only the best barrier in the way counts" {
  barriers = [across(5, 5), across(200, 20), across(20, 10), across(30, 7), across(-5, 20)]
  expect simple.path(barriers, at(0), at(100)) == SoundPath { gain: -55, barrier: 2 }
  expect simple.path(barriers, at(0), at(1)) == SoundPath { gain: -5, barrier: none }
}

test "Maekawa's formula, up to the barrier's own loss" {
  formulas = Formulas {
    ..simple,
    screening: :path_difference(PathDifference { frequency_hz: 343 }),
  }

  // The detour is 2 m, so the Fresnel number is 4, and 10 log10(83) is 19.1908.
  expect heard(formulas, [], 8) - heard(formulas, [across(4, 25)], 8) == 19.19
  expect heard(formulas, [], 8) - heard(formulas, [across(4, 15)], 8) == 15
}

test "a barrier never makes a machine louder, wherever they are" (
  formulas: Formulas,
  barriers: List<Barrier>,
  machine: Point,
  neighbor: Point,
  power: SoundPower,
) {
  in_the_open = formulas.path([], machine, neighbor).level(power)
  expect formulas.path(barriers, machine, neighbor).level(power) <= in_the_open <= power + 10
}

// This doesn't look for the shortest way, so it shares no idea of where that is with the model.
test "a barrier never takes off more than any open way past it allows" (
  seed: u64,
  frequency_hz: Hertz,
) {
  var rng = random.new(seed)
  formulas = Formulas { ..simple, screening: :path_difference(PathDifference { frequency_hz }) }
  (wall, machine, neighbor) = drawn.in_the_way(edit rng)
  path = formulas.path([Barrier { name: "Screen", wall, loss_db: 150 }], machine, neighbor)
  taken_off = F64(formulas.open_air_gain(machine, neighbor) - path.gain)

  // Try places in line with the wall, at any height, that are above it or not between its ends.
  for tenths in -10..=20 {
    x = F64(wall.from.x) + F64(wall.to.x - wall.from.x) * F64(tenths) / 10.0
    y = F64(wall.from.y) + F64(wall.to.y - wall.from.y) * F64(tenths) / 10.0
    for z in -3..=20 {
      if 0 < tenths < 10 and Meters(z) < wall.top { continue }
      way = [machine, neighbor].sum(
        end => (F64(end.x) - x).hypot(F64(end.y) - y).hypot(F64(end.z) - F64(z))
      )
      half_waves = (way - geometry.distance(machine, neighbor)) * F64(frequency_hz) / 171.5
      expect taken_off <= 10.0 * (3.0 + 20.0 * half_waves).log10() + 1e-6
    }
  }
}

// The rest put a breaker behind small screens and long hoardings, through the server's routes.

// It stands along x = 5, and the breaker is at the origin.
fn barrier(name: Str, from: Coordinate, to: Coordinate, top: Coordinate) -> Barrier {
  wall = Wall { from: Spot { x: 5, y: from }, to: Spot { x: 5, y: to }, top }
  Barrier { name, wall, loss_db: 20 }
}

const post = barrier("Post", -0.01, 0.01, 6)
const screen = barrier("Screen", -0.6, 0.6, 4)

fn flat_behind(barriers: [Barrier]) -> Permit {
  limits: List<Limit> = [Limit { from: TimeOfDay { minute: 0 }, limit_db: 70 }]
  Permit {
    neighbors: [Neighbor { name: "Flat", at: Point { x: 50, y: 0, z: 1 }, limits }],
    barriers,
    machines: [Machine { name: "breaker", kind: "breaker", sound_power_db: 117 }],
    formulas: Formulas {
      distance: :logarithmic(Logarithmic { db_at_1_m: 8, db_per_tenfold: 20 }),
      screening: :path_difference(PathDifference { frequency_hz: 500 }),
      facade_db: 3,
    },
  }
}

fn expect_heard(permit: Permit, loudest_db: Str, is_booked: Bool, screened_by: Str?) {
  with_site(json.encode(permit), (ann, site) => {
    plan = submit(ann, site, [running("breaker", "09:00", "10:00")])
    report = ann.get("{plan}/assessment")
    expect report.json_at("neighbors.0.loudest_db") == loudest_db
    expect report.json_at("passes") == "{is_booked}"

    timeline = ann.get("{plan}/timeline?neighbor=Flat")
    expect timeline.json_at("periods.0.level_db") == loudest_db
    match screened_by {
      some(name) => expect timeline.text_at("periods.0.contributors.0.screened_by") == name
      none => expect not timeline.contains("screened_by")
    }

    booking = ann.post("{plan}/booking", "")
    if is_booked {
      expect booking.text_at("status") == "booked"
    } else {
      expect booking.status() == 409 and booking.text_at("error") == "over_limit"
    }
  })
}

test "sound goes around a post or a small screen" with scenarios {
  expect_heard(flat_behind([]), "78.03", false, none)
  expect_heard(flat_behind([post]), "73.26", false, "Post")
  expect_heard(flat_behind([screen]), "70.77", false, "Screen")
}

test "a fixed loss ignores a barrier's width" with scenarios {
  var permit = flat_behind([screen])
  permit.formulas.screening = :fixed
  expect_heard(permit, "58.03", true, "Screen")
}

test "sound goes over a long hoarding" with scenarios {
  expect_heard(flat_behind([barrier("Hoarding", -40, 40, 4)]), "60.46", true, "Hoarding")
}

test "sound goes around a hoarding's near end, whichever that is" with scenarios {
  hoarding = each(barrier("Hoarding", -0.5, 40, 4), barrier("Hoarding", 40, -0.5, 4))
  expect_heard(flat_behind([hoarding]), "71.39", false, "Hoarding")
}

test "a line that only touches a hoarding's end isn't screened" with scenarios {
  expect_heard(flat_behind([barrier("Hoarding", 0, 40, 4)]), "78.03", false, none)
}

test "the way around an end climbs to an upper floor" with scenarios {
  var permit = flat_behind([barrier("Screen", -1, 3, 6)])
  permit.neighbors[0].at = Point { x: 50, y: 20, z: 21 }
  expect_heard(permit, "68.04", true, "Screen")
}

test "a low hoarding is a better barrier than a tall post" with scenarios {
  expect_heard(flat_behind([post, barrier("Hoarding", -40, 40, 2)]), "68.29", true, "Hoarding")
}

test "an end is open even where another barrier overlaps it" with scenarios {
  halves = [barrier("South", -40, 1, 4), barrier("North", -1, 40, 4)]
  expect_heard(flat_behind(halves), "68.29", true, "South")
}

test "trials, fixes and groups count the sound around a screen" with scenarios {
  var permit = flat_behind([screen])
  permit.machines.push(Machine { name: "muffled", kind: "breaker", sound_power_db: 116.5 })
  permit.machines.push(Machine { name: "crusher", kind: "breaker", sound_power_db: 116 })
  with_site(json.encode(permit), (ann, site) => {
    plan = submit(ann, site, [running("breaker", "09:00", "10:00")])
    muffled = `{"changes": [{"activity": "breaker", "machine": "muffled"}]}`
    expect ann.post("{plan}/trial", muffled).json_at("neighbors.0.loudest_db") == "70.27"
    expect ann.get("{plan}/fixes").json_at("combined.changes")
      == `[{"activity":"breaker","machine":"crusher"}]`

    wanted = `{"start": "2027-03-01T09:00", "end": "2027-03-01T10:00", "machines": [`
      + `{"name": "loud", "machine": "breaker", "at": {"x": 0, "y": 0, "z": 1}},`
      + `{"name": "quiet", "machine": "crusher", "at": {"x": 0, "y": 0, "z": 1}}]}`
    expect ann.post("{site}/groups", wanted).json_at("groups") == `[["quiet"]]`
  })
}
