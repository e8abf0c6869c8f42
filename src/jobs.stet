// Gathers what a prediction needs from a site's stored rows.
import ./access { Viewer }
import ./clock { Minute, Span }
import ./forecast { Job, Run, noise_of }
import ./noise
import ./permit { Neighbor, Permit }
import ./plan { Activity }
import ./state { Id, PlanRow, State }
import ./sums

// A stored plan, with its site's id and its own.
pub type StoredPlan = ((Text, Text), PlanRow)

pub spec fn is_other_booking(stored: StoredPlan, site_id: Str, except_id: Str?) -> Bool {
  stored.0.0 == site_id and except_id != stored.0.1 and stored.1.booked_under is not none
}

// The energy of the site's plans that hold a booking, apart from the plan `except_id`.
pub spec fn booked_noise(
  plans: [StoredPlan],
  site_id: Str,
  except_id: Str?,
  permit: Permit,
  neighbor: Neighbor,
  minute: Int,
) -> Int {
  plans.sum(stored => share(stored, site_id, except_id, permit, neighbor, minute))
}

pub spec fn share(
  stored: StoredPlan,
  site_id: Str,
  except_id: Str?,
  permit: Permit,
  neighbor: Neighbor,
  minute: Int,
) -> Int {
  claim result >= 0

  if is_other_booking(stored, site_id, except_id) {
    noise.of_work(permit, neighbor, stored.1.work(), minute)
  } else {
    0
  }
}

// Rule 1, in terms of the stored rows: whenever the plan runs a machine, every neighbor is within
// its limit, with all of the plan's activities and all of the site's other bookings.
pub spec fn plan_passes(state: State, site_id: Id, id: Id) -> Bool {
  state.plans.row((site_id, id)) is some(row) and work_passes(state, site_id, id, row.work())
}

// The same, if the plan had this work in place of its own.
pub spec fn work_passes(state: State, site_id: Id, id: Id, work: [Activity]) -> Bool {
  opaque
  site = state.site(site_id) else return false
  fits_beside_bookings(state, site_id, id, site.permit, (neighbor, minute) => {
    noise.of_work(site.permit, neighbor, work, minute)
  })
}

// Whether a plan that makes this much noise of its `own` is allowed, at every neighbor and in every
// minute, on top of the site's other bookings.
pub spec fn fits_beside_bookings(
  state: State,
  site_id: Str,
  id: Str,
  permit: Permit,
  own: fn(Neighbor, Minute) -> Int,
) -> Bool {
  every neighbor in permit.neighbors {
    every minute: Minute {
      others = booked_noise(state.plans.entries(), site_id, id, permit, neighbor, minute)
      own(neighbor, minute) == 0
        or own(neighbor, minute) + others <= noise.allowed(permit, neighbor, minute)
    }
  }
}

// Whether the job has the site's permit, and just the row's activities.
pub spec fn is_of_row(job: Job, state: State, site_id: Id, row: PlanRow) -> Bool {
  job.is_of_a_plan()
    and state.site(site_id) is some(site)
    and job.permit == site.permit
    and job.work() == row.work()
}

// Whether its noise, whenever it works, is that of the row and all the site's other bookings.
pub spec fn counts_bookings(job: Job, state: State, site_id: Id, id: Id, row: PlanRow) -> Bool {
  every neighbor: Neighbor {
    every minute: Minute {
      if job.is_working(minute) {
        job.noise(neighbor, minute)
          == noise.of_work(job.permit, neighbor, row.work(), minute)
            + booked_noise(state.plans.entries(), site_id, id, job.permit, neighbor, minute)
      }
    }
  }
}

// A plan's job with no booked work yet, for when the plan may be moved.
pub fn alone(state: State, viewer: Viewer, id: Str) -> Job {
  claim if succeeds {
    state.plans.row(viewer.key(id)) is some(row) and is_of_row(result, state, viewer.site_id(), row)
  }

  (permit, row) = (viewer.site(state).permit, viewer.plan_row(state, id))
  Job { own: forecast.runs_of(permit, id, viewer.plan(row).activities), booked: [], permit }
}

pub fn for_plan(state: State, viewer: Viewer, id: Str) -> Job {
  claim if succeeds {
    state.plans.row(viewer.key(id)) is some(row)
      and is_of_row(result, state, viewer.site_id(), row)
      and if state.spans_are_right() { counts_bookings(result, state, viewer.site_id(), id, row) }
  }

  // So the job passes just when the stored plan does.
  claim if succeeds and state.spans_are_right() {
    result.is_within_permit() == plan_passes(state, viewer.site_id(), id)
  }

  for_row(state, viewer, id, viewer.plan_row(state, id))
}

// The job that the plan `id` would have if it were stored as `row`, without its present booking.
pub fn for_row(state: State, viewer: Viewer, id: Str, row: PlanRow) -> Job {
  claim if succeeds { is_of_row(result, state, viewer.site_id(), row) }
  claim if succeeds and state.spans_are_right() and row.spans_its_work() {
    counts_bookings(result, state, viewer.site_id(), id, row)
  }

  claim if succeeds and state.spans_are_right() and row.spans_its_work() {
    result.is_within_permit() == work_passes(state, viewer.site_id(), id, row.work())
  }

  permit = viewer.site(state).permit
  own = forecast.runs_of(permit, id, viewer.plan(row).activities)
  job = Job { own, booked: booked_during(state, viewer, permit, row.span, id), permit }
  proof the_verdict_is_the_rows(job, state, viewer.site_id(), id, row)
  job
}

proof fn the_verdict_is_the_rows(job: Job, state: State, site_id: Id, id: Id, row: PlanRow) {
  claim if is_of_row(job, state, site_id, row) and counts_bookings(job, state, site_id, id, row) {
    job.is_within_permit() == work_passes(state, site_id, id, row.work())
  }
}

// The booked work in this span, apart from the plan `except_id`'s. A plan that needs a recheck
// still counts, since it may well be running.
pub fn booked_during(
  state: State,
  viewer: Viewer,
  permit: Permit,
  span: Span,
  except_id: Str? = none,
) -> List<Run> {
  claim every neighbor: Neighbor {
    every minute: Minute {
      if state.spans_are_right() and span.start <= minute < span.end {
        noise_of(permit, neighbor, result, minute) == booked_noise(
          state.plans.entries(),
          viewer.site_id(),
          except_id,
          permit,
          neighbor,
          minute,
        )
      }
    }
  }

  plans = state.plans.all().under(viewer.site_id()).to_list()

  // The walk has each of the site's rows once, so it adds up to the same as the whole table.
  spec all = state.plans.entries()
  prove sums.has_no_repeats(plans)
  prove sums.has_no_repeats(all)
  prove every stored in plans { sums.holds(all, stored) }
  prove every stored in all {
    if stored.0.0 == viewer.site_id() { sums.holds(plans, stored) }
  }

  prove every neighbor: Neighbor {
    every minute: Minute {
      booked_noise(plans, viewer.site_id(), except_id, permit, neighbor, minute)
        == booked_noise(all, viewer.site_id(), except_id, permit, neighbor, minute)
    }
  } by {
    sums.part_is_no_more(
      plans,
      all,
      it => share(it, viewer.site_id(), except_id, permit, neighbor, minute),
    )
    sums.part_is_no_more(
      all,
      plans,
      it => share(it, viewer.site_id(), except_id, permit, neighbor, minute),
    )
  }

  var runs = List<Run>()
  for done, ((_, id), row) in plans {
    invariant every neighbor: Neighbor {
      every minute: Minute {
        if state.spans_are_right() and span.start <= minute < span.end {
          noise_of(permit, neighbor, runs, minute)
            == booked_noise(plans[..done], viewer.site_id(), except_id, permit, neighbor, minute)
        }
      }
    }

    if except_id == id or row.booked_under is none or not row.span.overlaps(span) { continue }
    runs.append(runs_during(permit, id, viewer.plan(row).activities, span))
  }

  runs
}

fn runs_during(permit: Permit, id: Str, work: [Activity], span: Span) -> List<Run> {
  claim every neighbor: Neighbor {
    every minute in span.start..span.end {
      noise_of(permit, neighbor, result, minute) == noise.of_work(permit, neighbor, work, minute)
    }
  }

  forecast.runs_of(permit, id, work.filter(activity => activity.span().overlaps(span)))
}
