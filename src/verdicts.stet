// Judging a plan and then saving it as booked, for both booking and moving. Rule 4 rests on this.
//
// Judging can take seconds, and every writer waits for a change. So a verdict is worked out in a
// read, and the change only checks that it's still about the same job.
import error
import server/http { Request, Response, SignedIn }
import ./access { Viewer }
import ./forecast { Job }
import ./jobs
import ./plan_replies
import ./state { database, PlanRow, State }

pub type Verdict { pub readonly job: Job, pub readonly passes: Bool }
  claim @passes == @job.is_within_permit()

fn Verdict.new(take job: Job) -> Verdict { Verdict { passes: job.passes(), job } }

// When a request first judges its plan. This shows in a retry, since it's the write that knows an
// idempotency key. Judging `up_front` can refuse the retry first, as with 404 for a plan that has
// been deleted since. With `if_needed`, the retry goes straight to the write.
pub type Judging = up_front | if_needed

// Calls `save` in a change, and replies with the plan. If `save` returns false, it needs a new
// verdict, so `row_to_judge` is judged and it's called again. That goes on until the request's time
// is up.
pub fn judge_and_save(
  caller: SignedIn<Text>,
  request: Request,
  site: Str,
  id: Str,
  judging: Judging,
  row_to_judge: pure fn(State, Viewer) -> PlanRow fails error.Error,
  save: pure fn(edit State, Viewer, Verdict?) -> Bool fails error.Error,
) -> Response {
  var needs_verdict = judging is :up_front
  loop {
    var verdict = Frozen<Verdict?>.of(none)
    if needs_verdict {
      verdict = database.read(request, state => {
        viewer = access.viewer_for(state, caller, site)
        Frozen.of(some(Verdict(jobs.for_row(state, viewer, id, row_to_judge(state, viewer)))))
      })
    }

    return database.write(request, caller, (state, tx) => {
      viewer = access.writer_for(state, tx, site)
      if not save(edit state, viewer, verdict) {
        tx.rollback()                               // This lets the request write again.
        fail error.new(412, code: "needs_verdict")  // No client sees this.
      }

      http.json_of(200, plan_replies.in_full(state, viewer, tx.members, id))
    }) catch error.Error { status: 412, .. } {
      needs_verdict = true
      continue
    }
  }
}

// Saves `row` as the plan `id`, booked under the present permit, or fails with 409 and `refusal`.
// Returns false, and saves nothing, if the verdict is missing or out of date.
pub fn book_if_it_passes(
  edit state: State,
  viewer: Viewer,
  id: Str,
  row: PlanRow,
  verdict: Verdict?,
  take refusal: error.Sentence,
) -> Bool {
  judged = verdict else return false
  if judged.job != jobs.for_row(state, viewer, id, row) { return false }
  if not judged.passes { fail error.conflict(refusal, code: "over_limit") }
  state.plans.put(viewer.key(id), PlanRow { ..row, booked_under: viewer.site(state).revision })
  true
}
