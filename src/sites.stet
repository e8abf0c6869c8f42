// The routes for sites.
import json { Json }
import server/http { Created, Reply, Request, Response, SignedIn }
import server/private_rows { Private }
import server/verbs { Verbs }
import ./state { database, Site, SiteRow }

pub fn add_routes(edit router: http.Router<Text>) { router.write("POST /sites", create) }

type Name = Text where 1 <= it.char_count() <= 80

data SiteBody is Json { name: Name }
data SiteReply is Json { id: Text, name: Text }

// Whoever creates a site is its compliance officer.
fn create(caller: SignedIn<Text>, request: Request, body: SiteBody) -> Response {
  database.write(request, caller, (state, tx) => {
    id = tx.new_id()
    site = Site { name: body.name }
    state.sites.insert(id, SiteRow { officer: tx.user_id, details: Private(id, site) })
    Created(SiteReply { id, name: site.name }).respond()
  })
}
