// Predicts the noise of a building site's planned work at its neighbors, and checks it against the
// site's permit. NOTES.md lists the rules that must always hold, and README.md what checks each.

import cores
import settings
import system
import server/auth
import server/config
import server/http
import server/members
import server/private_rows
import server/saved_state
import ./access
import ./accounts
import ./bookings
import ./foremen
import ./moves
import ./plans
import ./predictions
import ./sites
import ./state { database }
import ./timeline

// A site's rows can only be read for its own people. That takes this claim, and those on the two
// functions that it names.
claim never uses private_rows.read_as except [access.viewer_for, access.writer_for]

// A forecast can take seconds, and every writer waits for a change. So none is made in one.
claim before timeline.energy_by_minute(_, _) inside saved_state.Database.read { true }

fn add_routes(edit router: http.Router<Text>) {
  accounts.add_routes(edit router)
  sites.add_routes(edit router)
  foremen.add_routes(edit router)
  plans.add_routes(edit router)
  predictions.add_routes(edit router)
  bookings.add_routes(edit router)
  moves.add_routes(edit router)
  router.health("/healthz", () => true)
}

fn sign_in(request: http.SignInRequest) -> auth.SignIn<Text> {
  members.identify_caller(request, database.members())
}

// HOSTS lists the names that the server answers to, and DATA is the folder for its data.
fn main() {
  system.private_file_modes()  // so that this machine's other users can't read what it saves
  host = settings.host("HOST") else "127.0.0.1"
  port = settings.port("PORT") else 8080

  http_config = http.Config { max_body: 65_536 }

  // Check the settings first, since opening the data may upgrade it, and that can't be undone.
  http_config.validate(host)
  with saved_state.Store = database.open() {
    cores.each(config.core_count(port), _ => {
      http.serve(
        host,
        port,
        http_config,
        sign_in,
        http.coded_errors,
        add_routes,
        store: database.upkeep(),
      )
    })
  }
}
