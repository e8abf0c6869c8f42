// These tests break each rule in `State.rules` on purpose, since the routes never do.
import ./samples { running, sample_permit }

// Whether the rules let `user_id` make this edit, when Ann is the officer of the site "pier", and
// Fai is its foreman. Each of them has a plan, whose id is their name.
fn is_allowed(user_id: Str, make_edit: fn(edit State)) -> Bool {
  var before = State {}
  put_site(edit before, "pier", "ann")
  before.foremen.put(("pier", "fai"), Foreman {})
  for author in ["ann", "fai"] { put_plan(edit before, author, author) }
  var after = copy before, tx = saved_state.fake_tx(user_id, Moment.epoch())
  make_edit(edit after)
  saved_state.run_rules(before, after, edit tx)
  tx.broken_rule is none
}

fn put_site(edit state: State, id: Str, officer: Str) {
  details = Site { name: "Pier", permit: sample_permit() }
  state.sites.put(id, SiteRow { officer, details: Private(id, details) })
}

fn put_plan(edit state: State, id: Str, author: Str) {
  activity = running("saw", "09:00", "10:00")
  plan = Private("pier", Frozen.of(Plan { name: "Works", activities: [activity] }))
  state.plans.put(("pier", id), PlanRow { author, span: activity.span(), size: 1, plan })
}

test "only its author or the officer changes a plan" {
  expect is_allowed(each("ann", "fai"), state => state.plans.remove(("pier", "fai")))
  expect not is_allowed(each("bo", "fai"), state => state.plans.remove(("pier", "ann")))
  expect is_allowed("fai", state => put_plan(edit state, "new", "fai"))
  expect not is_allowed("fai", state => put_plan(edit state, "new", "ann"))
  expect not is_allowed("bo", state => put_plan(edit state, "new", "bo"))
}

test "a booked plan is the one that was checked" {
  expect is_allowed("fai", state => _ =
    state.plans.update(("pier", "fai"), row => { row.booked_under = 1 }))
  louder = Frozen.of(Plan { name: "Works", activities: [running("breaker", "09:00", "10:00")] })
  expect not is_allowed("fai", state => _ = state.plans.update(("pier", "fai"), row => {
    row.booked_under = 1
    row.plan = Private("pier", louder)
  }))
}

test "only its officer changes a site" {
  expect is_allowed("ann", state => state.sites.remove("pier"))
  expect not is_allowed("bo", state => state.sites.remove("pier"))
  expect not is_allowed("bo", state => put_site(edit state, "pier", "bo"))
  expect not is_allowed("bo", state => put_site(edit state, "tower", "ann"))
}

test "only the officer changes who's a foreman, unless one leaves" {
  expect is_allowed("ann", state => state.foremen.put(("pier", "bo"), Foreman {}))
  expect not is_allowed(each("bo", "fai"), state => state.foremen.put(("pier", "bo"), Foreman {}))
  expect is_allowed(each("ann", "fai"), state => state.foremen.remove(("pier", "fai")))
  expect not is_allowed("bo", state => state.foremen.remove(("pier", "fai")))
}

test "a site has at most 100 foremen" {
  more = each(99, 100)
  allowed =
    is_allowed("ann", state => for i in 0..more { state.foremen.put(("pier", "{i}"), Foreman {}) })
  expect allowed == (more == 99)
}

test "an officer has at most 20 sites" {
  expect is_allowed("ann", state => for i in 1..20 { put_site(edit state, "{i}", "ann") })
  expect not is_allowed("ann", state => for i in 1..21 { put_site(edit state, "{i}", "ann") })
}

test "an officer's sites go with their account, and nobody else's do" {
  var state = State {}, tx = saved_state.fake_tx("ann", Moment.epoch())
  put_site(edit state, "pier", "ann")
  put_site(edit state, "tower", "bo")
  for key in [("pier", "fai"), ("tower", "fai"), ("tower", "ann")] {
    state.foremen.put(key, Foreman {})
  }

  put_plan(edit state, "first", "fai")
  state.remove_member(edit tx, "ann")
  expect state.plans.size() == 0
  expect state.foremen.all().keys() == [("tower", "fai")]
  expect state.sites.all().keys() == ["tower"]
}
