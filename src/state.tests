// These tests break each rule in `State.rules` on purpose, since the routes never do. The last ones
// load sites that the first release saved.
import bytes
import ./drawn
import ./model
import ./samples { running, sample_permit, saw }

// Whether the rules let `user_id` make this edit, when Ann is the officer of the site "pier", and
// Fai is its foreman. Each of them has a plan, whose id is their name.
fn is_allowed(user_id: Str, make_edit: fn(edit State)) -> Bool {
  is_allowed_after(_ => {}, user_id, make_edit)
}

fn is_allowed_after(set_up: fn(edit State), user_id: Str, make_edit: fn(edit State)) -> Bool {
  var before = State {}
  put_site(edit before, "pier", "ann")
  before.foremen.put(("pier", "fai"), Foreman {})
  for author in ["ann", "fai"] { put_plan(edit before, author, author) }
  set_up(edit before)
  var after = copy before, tx = saved_state.fake_tx(user_id, Moment.epoch())
  make_edit(edit after)
  saved_state.run_rules(before, after, edit tx)
  tx.broken_rule is none
}

fn put_site(edit state: State, id: Str, officer: Str) {
  details = Site { name: "Pier", permit: sample_permit() }
  state.sites.put(id, SiteRow { officer, details: Private(id, details) })
}

fn plan_row(author: Str, booked_under: Int? = none) -> PlanRow {
  activity = running("saw", "09:00", "10:00")
  plan = Private("pier", Frozen.of(Plan { name: "Works", activities: [activity] }))
  PlanRow { author, span: activity.span(), size: 1, plan, booked_under }
}

fn put_plan(edit state: State, id: Str, author: Str) {
  state.plans.put(("pier", id), plan_row(author))
}

test "only its author or the officer changes a plan" {
  expect is_allowed(each("ann", "fai"), state => state.plans.remove(("pier", "fai")))
  expect not is_allowed(each("bo", "fai"), state => state.plans.remove(("pier", "ann")))
  expect is_allowed("fai", state => put_plan(edit state, "new", "fai"))
  expect not is_allowed("fai", state => put_plan(edit state, "new", "ann"))
  expect not is_allowed("bo", state => put_plan(edit state, "new", "bo"))
}

test "a booked plan is the one that was checked" {
  expect is_allowed("fai", state => _ =
    state.plans.update(("pier", "fai"), row => { row.booked_under = 1 }))
  louder = Frozen.of(Plan { name: "Works", activities: [running("breaker", "09:00", "10:00")] })
  expect not is_allowed("fai", state => _ = state.plans.update(("pier", "fai"), row => {
    row.booked_under = 1
    row.plan = Private("pier", louder)
  }))
}

fn put_work(edit state: State, name: Str, activities: [Activity], booked_under: Int?) {
  contents = Private("pier", Frozen.of(Plan { name, activities }))
  state.plans.put(("pier", "fai"), PlanRow { ..plan_row("fai", booked_under), plan: contents })
}

test "a plan that keeps its booking may be moved, and not changed in any other way" {
  (a, b) = (saw("A", "10:00", "12:00"), saw("B", "15:00", "16:00"))
  (later_a, later_b) = (saw("A", "11:00", "13:00"), saw("B", "16:00", "17:00"))
  cases: List<(Str, List<Activity>, Bool)> = [
    ("Works", [later_a, later_b], true),
    ("Works", [a, later_b], true),
    ("Renamed", [later_a, later_b], false),
    ("Works", [later_a], false),
    ("Works", [later_b, later_a], false),
    ("Works", [later_a, saw("B", "17:00", "18:00")], false),
    ("Works", [saw("A", "11:00", "14:00"), b], false),
    ("Works", [Activity { ..later_a, count: 2 }, b], false),
    ("Works", [later_a, Activity { ..b, machine: "breaker" }], false),
  ]

  booked_under: Int? = each(none, 1)
  for (name, work, is_a_move) in cases {
    allowed = is_allowed_after(
      state => put_work(edit state, "Works", [a, b], booked_under),
      "fai",
      state => put_work(edit state, name, work, 1),
    )

    expect allowed == (is_a_move and booked_under is not none)
  }
}

test "only its officer changes a site" {
  expect is_allowed("ann", state => state.sites.remove("pier"))
  expect not is_allowed("bo", state => state.sites.remove("pier"))
  expect not is_allowed("bo", state => put_site(edit state, "pier", "bo"))
  expect not is_allowed("bo", state => put_site(edit state, "tower", "ann"))
}

test "only the officer changes who's a foreman, unless one leaves" {
  expect is_allowed("ann", state => state.foremen.put(("pier", "bo"), Foreman {}))
  expect not is_allowed(each("bo", "fai"), state => state.foremen.put(("pier", "bo"), Foreman {}))
  expect is_allowed(each("ann", "fai"), state => state.foremen.remove(("pier", "fai")))
  expect not is_allowed("bo", state => state.foremen.remove(("pier", "fai")))
}

test "a site has at most 100 foremen" {
  more = each(99, 100)
  allowed =
    is_allowed("ann", state => for i in 0..more { state.foremen.put(("pier", "{i}"), Foreman {}) })
  expect allowed == (more == 99)
}

test "an officer has at most 20 sites" {
  expect is_allowed("ann", state => for i in 1..20 { put_site(edit state, "{i}", "ann") })
  expect not is_allowed("ann", state => for i in 1..21 { put_site(edit state, "{i}", "ann") })
}

test "a removed member stops being a foreman, and every site and plan stays" {
  var state = State {}, tx = saved_state.fake_tx("ann", Moment.epoch())
  put_site(edit state, "pier", "ann")
  put_site(edit state, "tower", "bo")
  for key in [("pier", "fai"), ("tower", "fai"), ("tower", "ann")] {
    state.foremen.put(key, Foreman {})
  }

  put_plan(edit state, "first", "fai")
  state.remove_member(edit tx, "ann")
  expect state.plans.size() == 1
  expect state.foremen.all().keys() == [("pier", "fai"), ("tower", "fai")]
  expect state.sites.all().keys() == ["pier", "tower"]
}

fn reloaded<T: store.Row>(site: T) -> Site {
  var saved = List<u8>()
  bytes.write_row(site, edit saved)
  bytes.read_row<Site>(saved) else panic("it can't be read")
}

test "an old booking is shown as booked only if it had no more credit than it gets now" (
  seed: u64,
) {
  site = drawn.site(seed)
  loaded = reloaded(SiteV1 { name: "Pier", permit: site.permit, revision: 3 })
  if [1, 2, 3].all(revision => plan_row("ann", revision).status(loaded) is :needs_recheck) {
    return
  }

  for barrier in site.permit.barriers {
    for neighbor in site.permit.neighbors {
      for activity in site.own {
        then = model.screening(site.permit, barrier, activity.at, neighbor.at, over_top_only: true)
        expect then <= model.screening(site.permit, barrier, activity.at, neighbor.at)
      }
    }
  }
}

test "a site that this build saves is loaded as it was" (seed: u64) {
  site = Site { name: "Pier", permit: drawn.site(seed).permit, revision: 3 }
  expect reloaded(site) == site
}
