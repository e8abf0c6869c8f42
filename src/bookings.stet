// Booking a plan, which gives it a share of the site's noise budget.
import error
import server/http { Request, Response, SignedIn }
import server/verbs { Verbs }
import ./access { Viewer }
import ./jobs
import ./requests
import ./state { database, State }
import ./verdicts { Verdict }

pub fn add_routes(edit router: http.Router<Text>) {
  router.with(requests.slow, group => group.write("POST /sites/:site/plans/:id/booking", book))
  router.write("DELETE /sites/:site/plans/:id/booking", cancel)
}

fn book(caller: SignedIn<Text>, request: Request, site: Str, id: Str) -> Response {
  verdicts.judge_and_save(
    caller,
    request,
    site,
    id,
    judging: :up_front,
    row_to_judge: (state, viewer) => viewer.plan_row_to_change(state, id),
    save: (state, viewer, verdict) => save_booking(edit state, viewer, id, verdict),
  )
}

// Returns false if the verdict is missing or out of date.
fn save_booking(edit state: State, viewer: Viewer, id: Str, verdict: Verdict?) -> Bool {
  claim if succeeds and result {
    jobs.for_plan(old state, viewer, id).is_within_permit()
      and viewer.plan_row(state, id).status(viewer.site(state)) is :booked
  }

  // For someone who may book it, a plan is booked just when it passes.
  claim if (old state).spans_are_right()
      and viewer.plan_row_to_change(old state, id) succeeds
      and jobs.for_plan(old state, viewer, id) returns job
      and verdict?.job == job {
    if jobs.plan_passes(old state, viewer.site_id(), id) { succeeds and result } else { fails }
  }

  row = viewer.plan_row_to_change(state, id)
  refusal: error.Sentence = "The plan is over a limit. See its assessment."
  verdicts.book_if_it_passes(edit state, viewer, id, row, verdict, refusal)
}

fn cancel(caller: SignedIn<Text>, request: Request, site: Str, id: Str) -> Response {
  database.write(request, caller, (state, tx) => {
    viewer = access.writer_for(state, tx, site)
    var row = viewer.plan_row_to_change(state, id)
    row.booked_under = none
    state.plans.put(viewer.key(id), row)
    http.empty(204)
  })
}
