// A site for the tests, whose numbers can be worked out by hand.
//
// From the origin, the flats are 100 m east and the school is 1,000 m north. So a machine there is
// heard at 45 dB below its power at the flats, and 65 dB below at the school. The hoarding takes
// 10 dB more from the flats for a machine at x = 200.
import json
import ./clock { SiteTime }
import ./forecast { Job, runs_of }
import ./geometry { Point }
import ./permit { Permit }
import ./plan { Activity }

pub const permit_json: Str = """
  \{
    "neighbors": [
      \{"name": "Flats", "at": \{"x": 100, "y": 0, "z": 1}, "limits": [
        \{"from": "07:00", "limit_db": 75},
        \{"from": "19:00", "limit_db": 65},
        \{"from": "23:00", "limit_db": 50}
      ]},
      \{"name": "School", "at": \{"x": 0, "y": 1000, "z": 1}, "limits": [
        \{"from": "08:00", "limit_db": 56},
        \{"from": "16:00", "limit_db": 90}
      ]}
    ],
    "barriers": [
      \{"name": "Hoarding", "loss_db": 10,
        "wall": \{"from": \{"x": 190, "y": -5}, "to": \{"x": 190, "y": 5}, "top": 4}}
    ],
    "machines": [
      \{"name": "breaker", "kind": "breaker", "sound_power_db": 122},
      \{"name": "muffled breaker", "kind": "breaker", "sound_power_db": 115},
      \{"name": "crusher", "kind": "breaker", "sound_power_db": 105},
      \{"name": "saw", "kind": "saw", "sound_power_db": 118},
      \{"name": "generator", "kind": "generator", "sound_power_db": 110},
      \{"name": "quiet generator", "kind": "generator", "sound_power_db": 95}
    ],
    "formulas": \{
      "distance": \{"type": "logarithmic", "db_at_1_m": 8, "db_per_tenfold": 20},
      "screening": \{"type": "fixed"},
      "facade_db": 3
    }
  }
  """

pub fn sample_permit() -> Permit { json.decode<Permit>(permit_json) }

// A site whose limits go by the date. 1 March 2027 is a Monday. From the origin, the flat hears a
// saw at 72.03 dB, two at 75.05 dB, and a quiet saw at 62.03 dB.
pub const dated_json: Str = """
  \{
    "holidays": ["2027-03-26"],
    "neighbors": [\{
      "name": "Flat", "at": \{"x": 50, "y": 0, "z": 1},
      "limits": [\{"from": "07:00", "limit_db": 75}, \{"from": "19:00", "limit_db": 60}],
      "calendar": [
        \{"name": "Sunday pour", "first": "2027-03-14", "last": "2027-03-14",
          "limits": [\{"from": "09:00", "limit_db": 75}, \{"from": "13:00", "limit_db": 60}]},
        \{"name": "Rest days", "days": ["sun", "holiday"],
          "limits": [\{"from": "07:00", "limit_db": 65}, \{"from": "19:00", "limit_db": 55}]},
        \{"name": "Exams", "days": ["tue", "fri"], "first": "2027-03-16", "last": "2027-03-26",
          "limits": [\{"from": "00:00", "limit_db": 70}]}
      ]
    }],
    "machines": [
      \{"name": "saw", "kind": "saw", "sound_power_db": 111},
      \{"name": "quiet saw", "kind": "saw", "sound_power_db": 101}
    ],
    "formulas": \{
      "distance": \{"type": "logarithmic", "db_at_1_m": 8, "db_per_tenfold": 20},
      "screening": \{"type": "fixed"},
      "facade_db": 3
    }
  }
  """

pub fn dated_permit() -> Permit { json.decode<Permit>(dated_json) }

// A time such as "09:00" on 1 March 2027, or such as "02T09:00" on another day of that month.
pub fn march(time: Str) -> SiteTime {
  day = if time.contains("T") { "" } else { "01T" }
  SiteTime.read("2027-03-{day}{time}") else panic("it isn't a time")
}

// One machine at the origin, in an activity that's named after it.
pub fn running(machine: Str, start: Str, end: Str) -> Activity {
  Activity {
    name: machine,
    machine,
    at: Point { x: 0, y: 0, z: 1 },
    start: march(start),
    end: march(end),
  }
}

pub fn saw(name: Str, start: Str, end: Str) -> Activity {
  Activity { ..running("saw", start, end), name }
}

pub fn sample_job(own: [Activity], booked: [Activity] = []) -> Job {
  permit = sample_permit()
  Job { own: runs_of(permit, "own", own), booked: runs_of(permit, "other", booked), permit }
}

// A request for groups on the sample site.
pub const two_machines: Str =
  `{"start": "2027-03-01T09:00", "end": "2027-03-01T12:00", "machines": [`
    + `{"name": "cutting", "machine": "saw", "at": {"x": 0, "y": 0, "z": 1}},`
    + `{"name": "lights", "machine": "generator", "at": {"x": 0, "y": 0, "z": 1}}]}`
