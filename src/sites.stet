// The routes for sites and their permits.
import json { Json }
import server/http { Created, Reply, Request, Response, SignedIn }
import server/private_rows { Private }
import server/verbs { Verbs }
import ./access { Viewer }
import ./names { Name }
import ./permit { Permit }
import ./slips
import ./state { database, Role, Site, SiteRow, State }

pub fn add_routes(edit router: http.Router<Text>) {
  router.read("GET /sites", list)
  router.read("GET /sites/:site", show)
  router.write("DELETE /sites/:site", delete)

  // With every calendar full, a permit is about 16 MB of JSON, or twice that if it's indented.
  // Reading that takes nearly all of a request's usual CPU time.
  router.with(http.Options { max_body: 35_000_000, cpu: 2s }, group => {
    group.write("POST /sites", create)
    group.write("PUT /sites/:site", update)
  })
}

data SiteBody is Json { name: Name, permit: Permit }
data SiteReply is Json { id: Text, name: Text, permit: Permit }
data SiteSummary is Json { id: Text, name: Text, role: Role }
data SiteList is Json { sites: List<SiteSummary> }

fn reply_for(id: Str, site: Site) -> SiteReply {
  SiteReply { id, name: site.name, permit: site.permit }
}

fn list(caller: SignedIn<Text>, request: Request) -> SiteList {
  database.read(request, state => {
    sites = state.sites_of(caller.id).map(id => {
      viewer = access.viewer_for(state, caller, id)
      SiteSummary { id, name: viewer.site(state).name, role: viewer.role() }
    })

    SiteList { sites }
  })
}

// It writes its JSON inside `database.read`, so that a large permit holds up no other request.
fn show(caller: SignedIn<Text>, request: Request, site: Str) -> Response {
  database.read(request, state => {
    http.json_of(200, reply_for(site, access.viewer_for(state, caller, site).site(state)))
  })
}

// Whoever creates a site is its compliance officer.
fn create(caller: SignedIn<Text>, request: Request, body: SiteBody) -> Response {
  database.write(request, caller, (state, tx) => {
    slips.refuse_any(body.permit)
    id = tx.new_id()
    details = Site { name: body.name, permit: body.permit }
    state.sites.insert(id, SiteRow { officer: tx.user_id, details: Private(id, details) })
    Created(reply_for(id, details)).respond()
  })
}

fn update(caller: SignedIn<Text>, request: Request, site: Str, body: SiteBody) -> Response {
  database.write(request, caller, (state, tx) => {
    viewer = access.writer_for(state, tx, site)
    viewer.must_be_officer()
    slips.refuse_any(body.permit)
    if machine_in_use(state, viewer, body.permit) is some(refusal) {
      return http.json(409, json.encode(refusal))
    }

    current = viewer.site(state)
    revision = if body.permit == current.permit { current.revision } else { current.revision + 1 }
    details = Site { name: body.name, permit: body.permit, revision }
    _ = state.sites.update(site, row => { row.details = Private(site, details) })
    http.json_of(200, reply_for(site, details))
  })
}

// It has the fields of any other error. An `error.Error` may be logged, so it can't hold a site's
// names.
data Refusal is Json { error: Text, message: Text }

// A plan can't be assessed without the loudness of each of its machines.
fn machine_in_use(state: State, viewer: Viewer, permit: Permit) -> Refusal? {
  listed = Set.of(permit.machines.map(machine => machine.name))
  for ((_, id), row) in state.plans.all().under(viewer.site_id()).to_list() {
    unlisted =
      viewer.plan(row).activities.first_where(it => not listed.has(it.machine)) else continue
    message = "Plan {id} uses \"{unlisted.machine}\", which this permit leaves out."
    return Refusal { error: "machine_in_use", message }
  }

  none
}

fn delete(caller: SignedIn<Text>, request: Request, site: Str) -> Response {
  database.write(request, caller, (state, tx) => {
    access.writer_for(state, tx, site).must_be_officer()
    state.remove_site(site)
    http.empty(204)
  })
}
