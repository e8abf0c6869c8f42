// Signing up, logging in, changing a password and leaving.
import error
import unicode
import server/account
import server/http { Anyone, NoLimit, Request, Response, SignedIn }
import server/members
import server/saved_state { Tx }
import server/verbs { Verbs }
import ./state { database, State }

pub fn add_routes(edit router: http.Router<Text>) {
  router.write("POST /logout", log_out)

  // These hash a password, so they get a longer time limit.
  router.with(members.slow, group => {
    group.write("POST /join", join)
    group.write("POST /login", log_in)
    group.write("POST /password", change_password)
    group.write("DELETE /me", leave)
  })

  members.on_removed(edit router, database, State.remove_member)
}

// server/members limits these two itself. Give any other route that lets anyone write a rate limit
// (`stet doc http.Limit`).
fn join(_: Anyone<NoLimit>, request: Request) -> Response {
  login = members.login_in(request, "name")
  members.sign_up_and_log_in(request, login, database, (_, member) => {
    // Nobody is found by an address until it's confirmed, and this service sends no mail.
    if member.unconfirmed {
      fail error.bad_request("A name can't be an email address.", code: "bad_name")
    }

    member.to_member().to_response()
  })
}

fn log_in(_: Anyone<NoLimit>, request: Request) -> Response {
  members.log_in_by_name(request, database)
}

fn log_out(caller: SignedIn<Text>, request: Request) -> Response {
  members.log_out(request, caller, database)
}

// This ends all of the caller's sessions, and the reply has a new one's token.
fn change_password(caller: SignedIn<Text>, request: Request) -> Response {
  password = account.password_in(request)
  new_password = account.password_in(request, "new_password")
  if is_own_name(caller, request) {
    fail error.bad_request(
      "the password can't be the name that you sign in with",
      code: "bad_password",
    )
  }

  members.new_password(request, caller, password, new_password, database, (_, member) => {
    member.to_response()
  })
}

// Whether the new password is the caller's name. The library only tests that when they join.
fn is_own_name(caller: SignedIn<Text>, request: Request) -> Bool {
  // This fails on a NUL, which a password may have and a name may not.
  typed = account.text_in(request, "new_password") catch error.Error { status: 400, .. } {
    return false
  }

  database.members().get(caller.id) is some(member) and caseless(member.name) == caseless(typed)
}

// This has to compare a name with a password as `/join` does, which takes ß for ss, and Turkish's İ
// and ı for i. The library doesn't give its rule, so it was found by trying `/join`. The test "a
// new password is refused just if joining under that name would refuse it" keeps the two alike.
fn caseless(text: Str) -> Text {
  folded = unicode.fold_simple(unicode.nfc(unicode.trim(text)))
  folded.replace("ß", "ss").replace("İ", "i").replace("ı", "i")
}

// Ten minutes after logging in, a member has to send their password to do this.
fn leave(caller: SignedIn<Text>, request: Request) -> Response {
  password = account.password_if_sent(request)
  members.confirm_caller(request, caller, password, database, grace: 600s)
  database.write(request, caller, (state, tx) => {
    remove_unless_officer(state, edit tx)
    http.empty(204)
  })
}

// Only its officer can change a site, and it can't be handed over.
fn remove_unless_officer(state: State, edit tx: Tx) {
  claim if succeeds {
    every site_id: Text { state.sites.row(site_id)?.officer != (old tx).user_id }
  }

  if state.has_sites(tx.user_id) {
    fail error.conflict("Delete your sites first.", code: "has_sites")
  }

  members.remove_account(edit tx, tx.user_id, members.as_self(), database)
}
