// Trying a plan with other machines, or with some switched off.
import json { Json }
import ./forecast { Job }
import ./names { Name, are_distinct }

pub type LeftOn = Int where 0 <= it <= 100

// Gives an activity another machine, another count or both. A count of 0 switches it off.
pub data Change is Json { activity: Name, machine: Name? = none, count: LeftOn? = none }
  where machine is not none or count is not none, "must have a machine or a count"

pub type Changes = List<Change>
  where it.size <= 500 and are_distinct(it.map(change => change.activity)),
    "must have up to 500 changes, each to a different activity"

// The caller has made sure that the permit has each of the new machines.
pub fn applied(job: Job, changes: [Change]) -> Job {
  kept = job.own.filter_map(run => {
    var activity = run.activity
    if changes.first_where(change => change.activity == run.activity.name) is some(change) {
      if change.machine is some(machine) { activity.machine = machine }
      if change.count is some(count) {
        if count == 0 { return none }
        activity.count = count
      }
    }

    forecast.run_of(job.permit, run.plan, activity)
  })

  Job { ..job, own: kept }
}
