// The route that moves a stored plan to another time.
import error
import json { Json }
import server/http { Request, Response, SignedIn }
import server/private_rows { Private }
import server/verbs { Verbs }
import ./access { Viewer }
import ./clock { SiteTime }
import ./plan
import ./plans
import ./predictions
import ./starts { Moving }
import ./state { database, PlanRow, State }

pub fn add_routes(edit router: http.Router<Text>) {
  router.with(predictions.slow, group => group.write("POST /sites/:site/plans/:id/move", move))
}

data Move is Json { start: SiteTime, activities: Moving? = none }

fn move(caller: SignedIn<Text>, request: Request, site: Str, id: Str, wanted: Move) -> Response {
  database.write(request, caller, (state, tx) => {
    viewer = access.writer_for(state, tx, site)
    row = moved_row(state, viewer, id, wanted)
    if row.booked_under is not none {
      fail error.conflict("Cancel its booking first.", code: "plan_booked")
    }

    state.plans.put(viewer.key(id), row)
    http.json_of(200, plans.in_full(state, viewer, tx.members, id))
  })
}

// The plan's row with its new times, for someone who may change it.
fn moved_row(state: State, viewer: Viewer, id: Str, wanted: Move) -> PlanRow {
  row = viewer.plan_row_to_change(state, id)
  stored = viewer.plan(row)
  names = starts.names_to_move(wanted.activities, stored.activities.map(it => it.name))
  moved = error.check_field(
    "start",
    stored.moved(names, wanted.start),
    "takes the plan over more than 31 days, or beyond the year 9999",
  )

  PlanRow {
    ..row,
    span: plan.span_of(moved.activities),
    plan: Private(viewer.site_id(), Frozen.of(moved)),
  }
}
