// The routes that store a site's plans.
import error
import json { Json }
import server/http { Created, Reply, Request, Response, SignedIn }
import server/private_rows { Private }
import server/verbs { Verbs }
import ./access { Viewer }
import ./plan { Plan }
import ./plan_replies { PlanReply, in_full, summary }
import ./requests { check_machine }
import ./state { database, PlanRow, State, max_activities, max_plans }

pub fn add_routes(edit router: http.Router<Text>) {
  router.read("GET /sites/:site/plans", list)
  router.read("GET /sites/:site/plans/:id", show)
  router.write("DELETE /sites/:site/plans/:id", delete)

  router.with(http.Options { max_body: 2_000_000 }, group => {
    group.write("POST /sites/:site/plans", create)
    group.write("PUT /sites/:site/plans/:id", update)
  })
}

type PageSize = Int where 1 <= it <= 200
data Wanted is http.Query { from: Text = "", limit: PageSize = 50 }
data PlanList is Json { plans: List<PlanReply>, next: Text? }

// Newest first.
fn list(caller: SignedIn<Text>, request: Request, site: Str, wanted: Wanted) -> PlanList {
  people = database.members()
  database.read(request, state => {
    viewer = access.viewer_for(state, caller, site)
    details = viewer.site(state)
    rows = state.plans.all().under(viewer.site_id()).reversed()
    page = rows.page(
      wanted.from,
      wanted.limit,
      ((_, id), row) => summary(viewer, details, people, id, row),
    )
    PlanList { plans: page.items, next: page.next }
  })
}

fn show(caller: SignedIn<Text>, request: Request, site: Str, id: Str) -> PlanReply {
  people = database.members()
  database.read(request, state => {
    in_full(state, access.viewer_for(state, caller, site), people, id)
  })
}

fn create(caller: SignedIn<Text>, request: Request, site: Str, body: Plan) -> Response {
  database.write(request, caller, (state, tx) => {
    viewer = access.writer_for(state, tx, site)
    id = tx.new_id()
    if state.plans.has(viewer.key(id)) { panic("a new id isn't in use") }
    save(edit state, viewer, id, tx.user_id, body)
    Created(in_full(state, viewer, tx.members, id)).respond()
  })
}

fn update(caller: SignedIn<Text>, request: Request, site: Str, id: Str, body: Plan) -> Response {
  database.write(request, caller, (state, tx) => {
    viewer = access.writer_for(state, tx, site)
    row = viewer.plan_row_to_change(state, id)
    if row.booked_under is not none {
      fail error.conflict("Cancel its booking first.", code: "plan_booked")
    }

    save(edit state, viewer, id, row.author, body)
    http.json_of(200, in_full(state, viewer, tx.members, id))
  })
}

fn delete(caller: SignedIn<Text>, request: Request, site: Str, id: Str) -> Response {
  database.write(request, caller, (state, tx) => {
    viewer = access.writer_for(state, tx, site)
    _ = viewer.plan_row_to_change(state, id)
    state.plans.remove(viewer.key(id))
    http.empty(204)
  })
}

fn save(edit state: State, viewer: Viewer, id: Str, author: Str, body: Plan) {
  permit = viewer.site(state).permit
  for index, activity in body.activities {
    check_machine(permit, activity.machine, "activities[{index}].machine")
  }

  row = PlanRow {
    author,
    span: plan.span_of(body.activities),
    size: body.activities.size,
    plan: Private(viewer.site_id(), Frozen.of(body)),
  }

  state.plans.put(viewer.key(id), row)

  // state.stet says why these quotas are tested here. Failing discards the `put`.
  sizes = state.plans.all().under(viewer.site_id()).values().map(stored => stored.size)
  if sizes.size > max_plans or sizes.sum() > max_activities {
    fail error.conflict("The site has too many plans. Delete some old ones.", code: "site_full")
  }
}
