// Gathers what a prediction needs from a site's stored rows.
import ./access { Viewer }
import ./clock { Span }
import ./forecast { Job, Run }
import ./permit { Permit }
import ./state { State }

pub fn for_plan(state: State, viewer: Viewer, id: Str) -> Job {
  (permit, row) = (viewer.site(state).permit, viewer.plan_row(state, id))
  own = forecast.runs_of(permit, id, viewer.plan(row).activities)
  Job { own, booked: booked_during(state, viewer, permit, row.span, id), permit }
}

// The booked work in this span, apart from the plan `except_id`'s. A plan that needs a recheck
// still counts, since it may well be running.
pub fn booked_during(
  state: State,
  viewer: Viewer,
  permit: Permit,
  span: Span,
  except_id: Str? = none,
) -> List<Run> {
  var runs = List<Run>()
  for ((_, id), row) in state.plans.all().under(viewer.site_id()).to_list() {
    if except_id == id or row.booked_under is none or not row.span.overlaps(span) { continue }
    during = viewer.plan(row).activities.filter(activity => activity.span().overlaps(span))
    runs.append(forecast.runs_of(permit, id, during))
  }

  runs
}
