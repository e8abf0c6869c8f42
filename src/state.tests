// These tests break each rule in `State.rules` on purpose, since the routes never do.
import ./samples { sample_permit }

// Whether the rules let `user_id` make this edit, when Ann is the officer of the site "pier".
fn is_allowed(user_id: Str, make_edit: fn(edit State)) -> Bool {
  var before = State {}
  put_site(edit before, "pier", "ann")
  var after = copy before, tx = saved_state.fake_tx(user_id, Moment.epoch())
  make_edit(edit after)
  saved_state.run_rules(before, after, edit tx)
  tx.broken_rule is none
}

fn put_site(edit state: State, id: Str, officer: Str) {
  details = Site { name: "Pier", permit: sample_permit() }
  state.sites.put(id, SiteRow { officer, details: Private(id, details) })
}

test "only its officer changes a site" {
  expect is_allowed("ann", state => state.sites.remove("pier"))
  expect not is_allowed("bo", state => state.sites.remove("pier"))
  expect not is_allowed("bo", state => put_site(edit state, "pier", "bo"))
  expect not is_allowed("bo", state => put_site(edit state, "tower", "ann"))
}

test "an officer has at most 20 sites" {
  expect is_allowed("ann", state => for i in 1..20 { put_site(edit state, "{i}", "ann") })
  expect not is_allowed("ann", state => for i in 1..21 { put_site(edit state, "{i}", "ann") })
}

test "an officer's sites go with their account, and nobody else's do" {
  var state = State {}, tx = saved_state.fake_tx("ann", Moment.epoch())
  put_site(edit state, "pier", "ann")
  put_site(edit state, "tower", "bo")
  state.remove_member(edit tx, "ann")
  expect state.sites.all().keys() == ["tower"]
}
