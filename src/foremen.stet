// The routes for a site's foremen, who are named by their accounts' names.
import error
import json { Json }
import server/http { Request, Response, SignedIn }
import server/verbs { Verbs }
import ./access
import ./state { database, Foreman }

pub fn add_routes(edit router: http.Router<Text>) {
  router.read("GET /sites/:site/foremen", list)
  router.write("PUT /sites/:site/foremen/:name", add)
  router.write("DELETE /sites/:site/foremen/:name", remove)
}

data ForemanList is Json { foremen: List<Text> }

fn list(caller: SignedIn<Text>, request: Request, site: Str) -> ForemanList {
  keys = database.read(request, state => {
    state.foremen.all().under(access.viewer_for(state, caller, site).site_id()).keys()
  })

  // An account that has just been deleted may still have its row.
  members = database.members()
  ForemanList { foremen: keys.filter_map(((_, id)) => members.get(id)?.name) }
}

fn add(caller: SignedIn<Text>, request: Request, site: Str, name: Str) -> Response {
  database.write(request, caller, (state, tx) => {
    access.writer_for(state, tx, site).must_be_officer()
    member = tx.members.by_name(name) else fail error.not_found("Nobody has that name.")
    if member.id == tx.user_id {
      fail error.conflict("You're the officer.", code: "is_officer")
    }

    state.foremen.put((site, member.id), Foreman {})
    http.empty(204)
  })
}

// The officer can dismiss a foreman, and a foreman can leave.
fn remove(caller: SignedIn<Text>, request: Request, site: Str, name: Str) -> Response {
  database.write(request, caller, (state, tx) => {
    viewer = access.writer_for(state, tx, site)
    member_id = error.found(tx.members.by_name(name)).id
    viewer.must_be_officer_or(member_id)
    if not state.foremen.has((site, member_id)) { fail error.not_found() }
    state.foremen.remove((site, member_id))
    tx.withhold_stored_responses(member_id)
    http.empty(204)
  })
}
