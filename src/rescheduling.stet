// The route that moves a stored plan to another time, along with any booking that it has.
import error
import json { Json }
import server/http { Request, Response, SignedIn }
import server/private_rows { Private }
import server/verbs { Verbs }
import ./access { Viewer }
import ./bookings { Verdict }
import ./clock { SiteTime }
import ./jobs
import ./plan
import ./plans
import ./predictions
import ./starts { Moving }
import ./state { database, PlanRow, State }

pub fn add_routes(edit router: http.Router<Text>) {
  router.with(predictions.slow, group => group.write("POST /sites/:site/plans/:id/move", move))
}

data Move is Json { start: SiteTime, activities: Moving? = none }

// The first try has no verdict, since a draft or a repeated request needs none. A plan that has a
// booking is then judged at its new times, and again whenever the site has changed meanwhile. That
// goes on until the request's time is up.
fn move(caller: SignedIn<Text>, request: Request, site: Str, id: Str, wanted: Move) -> Response {
  var verdict = Frozen<Verdict?>.of(none)
  loop {
    return try_move(
      caller, request, site, id, wanted, verdict,
    ) catch error.Error { status: 412, .. } {
      verdict = database.read(request, state => {
        viewer = access.viewer_for(state, caller, site)
        row = moved_row(state, viewer, id, wanted)
        Frozen.of(some(Verdict(jobs.for_row(state, viewer, id, row))))
      })

      continue
    }
  }
}

// Fails with 412, which no client sees, if it needs a new verdict.
fn try_move(
  caller: SignedIn<Text>,
  request: Request,
  site: Str,
  id: Str,
  wanted: Move,
  verdict: Frozen<Verdict?>,
) -> Response {
  database.write(request, caller, (state, tx) => {
    viewer = access.writer_for(state, tx, site)
    if not save_move(edit state, viewer, id, wanted, verdict) {
      tx.rollback()  // This lets the request write again.
      fail error.new(412, code: "needs_verdict")
    }

    http.json_of(200, plans.in_full(state, viewer, tx.members, id))
  })
}

// Returns false if the plan has a booking, and the verdict is missing or out of date.
fn save_move(edit state: State, viewer: Viewer, id: Str, wanted: Move, verdict: Verdict?) -> Bool {
  var row = moved_row(state, viewer, id, wanted)
  if row.booked_under is not none {
    judged = verdict else return false
    if judged.job != jobs.for_row(state, viewer, id, row) { return false }
    if not judged.passes {
      fail error.conflict("The plan would be over a limit. Search for starts.", code: "over_limit")
    }

    row.booked_under = viewer.site(state).revision
  }

  state.plans.put(viewer.key(id), row)
  true
}

// The plan's row with its new times, for someone who may change it.
fn moved_row(state: State, viewer: Viewer, id: Str, wanted: Move) -> PlanRow {
  row = viewer.plan_row_to_change(state, id)
  stored = viewer.plan(row)
  names = starts.names_to_move(wanted.activities, stored.activities.map(it => it.name))
  moved = error.check_field(
    "start",
    stored.moved(names, wanted.start),
    "takes the plan over more than 31 days, or beyond the year 9999",
  )

  PlanRow {
    ..row,
    span: plan.span_of(moved.activities),
    plan: Private(viewer.site_id(), Frozen.of(moved)),
  }
}
