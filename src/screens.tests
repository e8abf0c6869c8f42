// A breaker behind small screens and long hoardings, as the server's routes report it.
import json
import server/scenarios
import ./clock { TimeOfDay }
import ./formulas { Barrier, Formulas, Logarithmic, PathDifference }
import ./geometry { Coordinate, Point, Spot, Wall }
import ./permit { Limit, Machine, Neighbor, Permit }
import ./samples { running }
import ./scenes { submit, with_site }

with scenarios

// It stands along x = 5, and the breaker is at the origin.
fn barrier(name: Str, from: Coordinate, to: Coordinate, top: Coordinate) -> Barrier {
  wall = Wall { from: Spot { x: 5, y: from }, to: Spot { x: 5, y: to }, top }
  Barrier { name, wall, loss_db: 20 }
}

const post = barrier("Post", -0.01, 0.01, 6)
const screen = barrier("Screen", -0.6, 0.6, 4)

fn flat_behind(barriers: [Barrier]) -> Permit {
  limits: List<Limit> = [Limit { from: TimeOfDay { minute: 0 }, limit_db: 70 }]
  Permit {
    neighbors: [Neighbor { name: "Flat", at: Point { x: 50, y: 0, z: 1 }, limits }],
    barriers,
    machines: [Machine { name: "breaker", kind: "breaker", sound_power_db: 117 }],
    formulas: Formulas {
      distance: :logarithmic(Logarithmic { db_at_1_m: 8, db_per_tenfold: 20 }),
      screening: :path_difference(PathDifference { frequency_hz: 500 }),
      facade_db: 3,
    },
  }
}

fn expect_heard(permit: Permit, loudest_db: Str, is_booked: Bool, screened_by: Str?) {
  with_site(json.encode(permit), (ann, site) => {
    plan = submit(ann, site, [running("breaker", "09:00", "10:00")])
    report = ann.get("{plan}/assessment")
    expect report.json_at("neighbors.0.loudest_db") == loudest_db
    expect report.json_at("passes") == "{is_booked}"

    timeline = ann.get("{plan}/timeline?neighbor=Flat")
    expect timeline.json_at("periods.0.level_db") == loudest_db
    match screened_by {
      some(name) => expect timeline.text_at("periods.0.contributors.0.screened_by") == name
      none => expect not timeline.contains("screened_by")
    }

    booking = ann.post("{plan}/booking", "")
    if is_booked {
      expect booking.text_at("status") == "booked"
    } else {
      expect booking.status() == 409 and booking.text_at("error") == "over_limit"
    }
  })
}

test "sound goes around a post or a small screen" {
  expect_heard(flat_behind([]), "78.03", false, none)
  expect_heard(flat_behind([post]), "73.26", false, "Post")
  expect_heard(flat_behind([screen]), "70.77", false, "Screen")
}

test "a fixed loss ignores a barrier's width" {
  var permit = flat_behind([screen])
  permit.formulas.screening = :fixed
  expect_heard(permit, "58.03", true, "Screen")
}

test "sound goes over a long hoarding" {
  expect_heard(flat_behind([barrier("Hoarding", -40, 40, 4)]), "60.46", true, "Hoarding")
}

test "sound goes around a hoarding's near end, whichever that is" {
  hoarding = each(barrier("Hoarding", -0.5, 40, 4), barrier("Hoarding", 40, -0.5, 4))
  expect_heard(flat_behind([hoarding]), "71.39", false, "Hoarding")
}

test "a line that only touches a hoarding's end isn't screened" {
  expect_heard(flat_behind([barrier("Hoarding", 0, 40, 4)]), "78.03", false, none)
}

test "the way around an end climbs to an upper floor" {
  var permit = flat_behind([barrier("Screen", -1, 3, 6)])
  permit.neighbors[0].at = Point { x: 50, y: 20, z: 21 }
  expect_heard(permit, "68.04", true, "Screen")
}

test "a low hoarding is a better barrier than a tall post" {
  expect_heard(flat_behind([post, barrier("Hoarding", -40, 40, 2)]), "68.29", true, "Hoarding")
}

test "an end is open even where another barrier overlaps it" {
  halves = [barrier("South", -40, 1, 4), barrier("North", -1, 40, 4)]
  expect_heard(flat_behind(halves), "68.29", true, "South")
}

test "trials, fixes and groups count the sound around a screen" {
  var permit = flat_behind([screen])
  permit.machines.push(Machine { name: "muffled", kind: "breaker", sound_power_db: 116.5 })
  permit.machines.push(Machine { name: "crusher", kind: "breaker", sound_power_db: 116 })
  with_site(json.encode(permit), (ann, site) => {
    plan = submit(ann, site, [running("breaker", "09:00", "10:00")])
    muffled = `{"changes": [{"activity": "breaker", "machine": "muffled"}]}`
    expect ann.post("{plan}/trial", muffled).json_at("neighbors.0.loudest_db") == "70.27"
    expect ann.get("{plan}/fixes").json_at("combined.changes")
      == `[{"activity":"breaker","machine":"crusher"}]`

    wanted = `{"start": "2027-03-01T09:00", "end": "2027-03-01T10:00", "machines": [`
      + `{"name": "loud", "machine": "breaker", "at": {"x": 0, "y": 0, "z": 1}},`
      + `{"name": "quiet", "machine": "crusher", "at": {"x": 0, "y": 0, "z": 1}}]}`
    expect ann.post("{site}/groups", wanted).json_at("groups") == `[["quiet"]]`
  })
}
