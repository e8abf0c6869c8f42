// Small generated jobs on the sample site, whose activities often overlap and cross a limit's
// start.
import ./clock { SiteTime }
import ./forecast { Job }
import ./geometry { Point }
import ./plan { Activity }
import ./samples { march, sample_job, sample_permit }

pub type Model = Int where 0 <= it < 6
pub type Few = Int where 1 <= it <= 4
pub type Place = Int where -2 <= it <= 5
pub type Side = Int where -2 <= it <= 2
pub type Slot = Int where 0 <= it < 8

// Slots are an hour apart, less a minute, from 14:02, and `is_late` moves one six hours on.
pub data Sketch {
  model: Model,
  count: Few,
  x: Place,
  y: Side,
  slot: Slot,
  slots: Few,
  is_late: Bool,
}

pub type Sketches = List<Sketch> where it.size <= 6

pub fn activities(sketches: [Sketch]) -> List<Activity> {
  machines = sample_permit().machines
  List.filled_by(sketches.size, at => {
    sketch = sketches[at]
    start = march("14:02").minute + sketch.slot * 59 + (if sketch.is_late { 360 } else { 0 })
    Activity {
      name: "{at}",
      machine: machines[sketch.model].name,
      count: sketch.count,
      at: Point { x: geometry.Meters(sketch.x * 70), y: geometry.Meters(sketch.y * 4), z: 1 },
      start: SiteTime { minute: start },
      end: SiteTime { minute: start + sketch.slots * 59 },
    }
  })
}

pub fn sketched_job(own: [Sketch], booked: [Sketch]) -> Job {
  sample_job(activities(own), activities(booked))
}
