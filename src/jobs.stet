// Gathers what a prediction needs from a site's stored rows.
import ./access { Viewer }
import ./forecast { Job }
import ./state { State }

pub fn for_plan(state: State, viewer: Viewer, id: Str) -> Job {
  permit = viewer.site(state).permit
  own = forecast.runs_of(permit, id, viewer.plan(viewer.plan_row(state, id)).activities)
  Job { permit, own, booked: [] }
}
