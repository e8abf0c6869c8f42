// Who may do what. Handlers look inside stored rows only through these functions, and don't test
// the caller themselves.
import error
import server/http
import server/private_rows { Reader }
import server/saved_state { Tx }
import ./plan { Plan }
import ./state { PlanRow, Role, Site, State }

// One of a site's people. The fields are private, so a handler can't make one up.
pub check Viewer { reader: Reader, member_id: Text, role: Role }

pub fn viewer_for(state: State, caller: http.SignedIn<Text>, site_id: Str) -> Viewer {
  claim succeeds == (state.role(caller.id, site_id) is not none)
  claim if succeeds {
    result.site_id() == site_id and state.role(caller.id, site_id) == result.role()
  }

  admit(state, caller.id, site_id)
}

// The same, for whoever a change is made for.
pub fn writer_for(state: State, tx: Tx, site_id: Str) -> Viewer {
  claim succeeds == (state.role(tx.user_id, site_id) is not none)
  claim if succeeds {
    result.site_id() == site_id and state.role(tx.user_id, site_id) == result.role()
  }

  admit(state, tx.user_id, site_id)
}

// Someone else's site gets 404, as if it didn't exist.
fn admit(state: State, member_id: Str, site_id: Str) -> Viewer {
  role = error.found(state.role(member_id, site_id))
  Viewer { reader: private_rows.read_as(site_id), member_id, role }
}

// Whatever is stored, and whether or not the site exists, an outsider gets the same refusal.
pub proof fn outsiders_are_refused_alike(one: State, other: State, member_id: Text, site_id: Text) {
  require one.role(member_id, site_id) is none, other.role(member_id, site_id) is none

  claim admit(one, member_id, site_id) fails first
    and admit(other, member_id, site_id) fails second
    and identical(first, second)
}

pub fn Viewer.site_id(self) -> Str { @reader.owner }

pub fn Viewer.role(self) -> Role { @role }

pub fn Viewer.must_be_officer(self) {
  if @role is not :officer {
    fail error.forbidden("Only the officer may do that.", code: "not_allowed")
  }
}

// For what a foreman may do only to themselves.
pub fn Viewer.must_be_officer_or(self, member_id: Str) {
  if @member_id != member_id { @must_be_officer() }
}

pub fn Viewer.site(self, state: State) -> Site {
  row = error.found(state.sites.get(@site_id()))
  row.details.read(@reader) else panic("a site owns its details")
}

pub fn Viewer.key(self, plan_id: Str) -> (Text, Text) { (@site_id(), plan_id) }

// All of a site's people may see all of its plans, since they share one budget.
pub fn Viewer.plan_row(self, state: State, id: Str) -> PlanRow {
  error.found(state.plans.get(@key(id)))
}

pub fn Viewer.plan_row_to_change(self, state: State, id: Str) -> PlanRow {
  row = @plan_row(state, id)
  if @member_id != row.author and @role is not :officer {
    fail error.forbidden("Only the plan's author or the officer may do that.", code: "not_allowed")
  }

  row
}

pub fn Viewer.plan(self, row: PlanRow) -> Frozen<Plan> {
  row.plan.read(@reader) else panic("a site owns its plans")
}
