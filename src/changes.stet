// Trying a plan with other machines or times, or with some switched off.
import json { Json }
import ./clock { Minute, SiteTime }
import ./forecast { Job, Run, noise_of }
import ./names { Name, are_distinct }
import ./noise
import ./permit { Neighbor, Permit }

pub type LeftOn = Int where 0 <= it <= 100

// Gives an activity another machine, count or start, or several. A count of 0 switches it off.
pub data Change is Json {
  activity: Name,
  machine: Name? = none,
  count: LeftOn? = none,
  start: SiteTime? = none,
}
  where machine is not none or count is not none or start is not none,
    "must have a machine, a count or a start"

pub type Changes = List<Change>
  where it.size <= 500 and are_distinct(it.map(change => change.activity)),
    "must have up to 500 changes, each to a different activity"

// The energy of a run in one minute, with the machine, count and start that these changes give it.
pub spec fn changed_noise(
  permit: Permit,
  neighbor: Neighbor,
  run: Run,
  changes: [Change],
  minute: Int,
) -> Int {
  claim result >= 0

  activity = run.activity
  change = changes.first_where(it => it.activity == activity.name)
  start = (change?.start else activity.start).minute
  if minute < start or minute - start >= activity.end.minute - activity.start.minute { return 0 }
  power = noise.power_of(permit, change?.machine else activity.machine)
  noise.of_machine(permit, neighbor, activity.at, power) * (change?.count else activity.count)
}

// Whether the job is within its permit once these changes are made.
pub spec fn would_pass(job: Job, changes: [Change]) -> Bool {
  every neighbor in job.permit.neighbors {
    every minute: Minute {
      own = job.own.sum(run => changed_noise(job.permit, neighbor, run, changes, minute))
      own == 0
        or own + noise_of(job.permit, neighbor, job.booked, minute)
          <= noise.allowed(job.permit, neighbor, minute)
    }
  }
}

// The caller has made sure that the permit has each of the new machines, and that each move is
// possible. The booked work stays as it is, so after a move it has to be gathered again.
pub fn applied(job: Job, changes: [Change]) -> Job {
  claim result.permit == job.permit and result.booked == job.booked
  claim every neighbor: Neighbor {
    every minute: Minute {
      noise_of(job.permit, neighbor, result.own, minute)
        == job.own.sum(run => changed_noise(job.permit, neighbor, run, changes, minute))
    }
  }

  claim result.is_within_permit() == would_pass(job, changes)

  Job { ..job, own: job.own.filter_map(run => changed(job.permit, run, changes)) }
}

// Returns none if it's switched off.
fn changed(permit: Permit, run: Run, changes: [Change]) -> Run? {
  claim every neighbor: Neighbor {
    every minute: Minute {
      changed_noise(permit, neighbor, run, changes, minute) == match result {
        some(kept) => noise.of_activity(permit, neighbor, kept.activity, kept.power, minute)
        none => 0
      }
    }
  }

  var activity = run.activity
  if changes.first_where(change => change.activity == run.activity.name) is some(change) {
    if change.machine is some(machine) { activity.machine = machine }
    if change.count is some(count) {
      if count == 0 { return none }
      activity.count = count
    }

    if change.start is some(start) {
      activity = activity.moved_to(start) else panic("it ends by the year 9999")
    }
  }

  forecast.run_of(permit, run.plan, activity)
}
