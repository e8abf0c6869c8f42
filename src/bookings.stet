// Booking a plan, which gives it a share of the site's noise budget.
import error
import server/http { Request, Response, SignedIn }
import server/verbs { Verbs }
import ./access { Viewer }
import ./forecast { Job }
import ./jobs
import ./ledger
import ./plans
import ./predictions
import ./state { database, State }

pub fn add_routes(edit router: http.Router<Text>) {
  router.with(predictions.slow, group => group.write("POST /sites/:site/plans/:id/booking", book))
  router.write("DELETE /sites/:site/plans/:id/booking", cancel)
}

// A verdict that was worked out ahead of a change, so that other writers needn't wait for it.
pub type Verdict { pub readonly job: Job, pub readonly passes: Bool }
  claim @passes == @job.is_within_permit()

pub fn Verdict.new(take job: Job) -> Verdict { Verdict { passes: job.passes(), job } }

// If the site changes while the plan is being judged, it's judged again. That goes on until the
// request's time is up.
fn book(caller: SignedIn<Text>, request: Request, site: Str, id: Str) -> Response {
  loop {
    return judge_and_book(caller, request, site, id) catch error.Error { status: 412, .. } {
      continue
    }
  }
}

// Fails with 412, which no client sees, if its verdict is out of date.
fn judge_and_book(caller: SignedIn<Text>, request: Request, site: Str, id: Str) -> Response {
  verdict = database.read(request, state => {
    viewer = access.viewer_for(state, caller, site)
    _ = viewer.plan_row_to_change(state, id)
    Frozen.of(Verdict(jobs.for_plan(state, viewer, id)))
  })

  database.write(request, caller, (state, tx) => {
    viewer = access.writer_for(state, tx, site)
    if jobs.for_plan(state, viewer, id) != verdict.job {
      tx.rollback()  // This lets the request write again.
      fail error.new(412, code: "site_changed")
    }

    book_if_it_passes(edit state, viewer, id, verdict)
    http.json_of(200, plans.in_full(state, viewer, tx.members, id))
  })
}

fn book_if_it_passes(edit state: State, viewer: Viewer, id: Str, verdict: Verdict) {
  proved require jobs.for_plan(state, viewer, id) == verdict.job
  proved require if state.spans_are_right() {
    verdict.passes == jobs.plan_passes(state, viewer.site_id(), id)
  }

  claim if succeeds { jobs.for_plan(old state, viewer, id).is_within_permit() }

  // For someone who may book it, a plan is booked just when it passes.
  claim if (old state).spans_are_right() and viewer.plan_row_to_change(old state, id) succeeds {
    succeeds == jobs.plan_passes(old state, viewer.site_id(), id)
  }

  claim if succeeds {
    viewer.plan_row(state, id).status(viewer.site(state)) is :booked
  }

  var row = viewer.plan_row_to_change(state, id)
  if not verdict.passes {
    fail error.conflict("The plan is over a limit. See its assessment.", code: "over_limit")
  }

  row.booked_under = viewer.site(state).revision
  state.plans.put(viewer.key(id), row)
}

fn cancel(caller: SignedIn<Text>, request: Request, site: Str, id: Str) -> Response {
  database.write(request, caller, (state, tx) => {
    viewer = access.writer_for(state, tx, site)
    var row = viewer.plan_row_to_change(state, id)
    row.booked_under = none
    state.plans.put(viewer.key(id), row)
    http.empty(204)
  })
}
