// The job that a trial judges: a stored plan with some changes, beside what's booked at its times.
import error
import ./access { Viewer }
import ./changes { Change }
import ./forecast { Job }
import ./jobs
import ./plan
import ./requests { blame, check_machine }
import ./state { State }

// Fails with 400 if the changes don't suit the plan.
pub fn job_for(state: State, viewer: Viewer, id: Str, wanted: [Change]) -> Job {
  // It passes just when the changed plan is within the limits, with all the other bookings.
  claim if succeeds and state.spans_are_right() and jobs.alone(state, viewer, id) returns planned {
    permit = planned.permit
    result.is_within_permit()
      == jobs.fits_beside_bookings(state, viewer.site_id(), id, permit, (neighbor, minute) => {
        planned.own.sum(run => changes.changed_noise(permit, neighbor, run, wanted, minute))
      })
  }

  planned = jobs.alone(state, viewer, id)
  for index, change in wanted { check_change(planned, change, "changes[{index}]") }
  var job = changes.applied(planned, wanted)
  span = job.span() else return job
  if span.minutes() > plan.max_minutes {
    fail blame(at_fault(wanted), "spreads the plan over more than 31 days")
  }

  job.booked = jobs.booked_during(state, viewer, job.permit, span, id)
  job
}

fn check_change(job: Job, change: Change, field: Str) {
  named = job.own.find_where(run => run.activity.name == change.activity)
  at = error.check_field("{field}.activity", named, "isn't one of the plan's activities")
  if change.machine is some(machine) { check_machine(job.permit, machine, "{field}.machine") }
  if change.start is some(start) and change.count != 0 {
    moved = job.own[at].activity.moved_to(start)
    _ = error.check_field("{field}.start", moved, "takes the activity beyond the year 9999")
  }
}

// The field to blame for a plan that's spread too far.
fn at_fault(wanted: [Change]) -> Text {
  moves = List
    .filled_by(wanted.size, at => at)
    .filter(at => wanted[at].start is not none and wanted[at].count != 0)
  if moves is [only] { "changes[{only}].start" } else { "changes" }
}
