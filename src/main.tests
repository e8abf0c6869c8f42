// These tests run the real server on a simulated network, disk and clock.
import server/access_test { Customer }
import server/request_search
import server/scenarios { anonymous, as_user, day, kill, start, wait }
import server/two_worlds
import ./plan { Activity }
import ./samples { permit_json, running }
import ./scenes {
  add_site, hire, log_in, plan_json, send_login, sign_up, site_json, submit, try_booking, with_ann,
  with_server, with_site,
}

test "a site is made once for each idempotency key, even across a crash" with scenarios {
  with_ann(ann => {
    keyed = ann.with_header("idempotency-key", "k")
    site = add_site(keyed)
    kill()
    start([])
    expect add_site(keyed) == site
    expect ann.get("/sites").int_at("sites.size") == 1
  })
}

test "an officer stores, changes and deletes a permit" with scenarios {
  with_site(permit_json, (ann, site) => {
    expect ann.get(site).text_at("permit.neighbors.0.limits.1.from") == "19:00"

    expect ann.put(site, site_json("Pier", permit_json.replace("19:00", "18:30"))).status() == 200
    refused = ann.put(site, site_json("Pier", permit_json.replace("19:00", "25:00")))
    expect refused.status() == 400
    expect refused.text_at("field") == "permit.neighbors[0].limits[1].from"
    expect ann.get(site).text_at("permit.neighbors.0.limits.1.from") == "18:30"

    expect ann.delete(site).status() == 204
    expect ann.get(site).status() == 404
  })
}

test "a foreman reads the permit until dismissed, and can't change it" with scenarios {
  with_site(permit_json, (ann, site) => {
    (fai, gus) = (hire(ann, site, "fai"), hire(ann, site, "gus"))
    expect fai.get("/sites").text_at("sites.0.role") == "foreman"
    expect fai.get(site).status() == 200
    expect fai.put(site, site_json("Mine")).status() == 403
    expect fai.delete(site).status() == 403
    expect fai.delete("{site}/foremen/gus").status() == 403

    expect ann.delete("{site}/foremen/fai").status() == 204
    expect fai.get(site).status() == 404
    expect ann.get("{site}/foremen").text_at("foremen.0") == "gus"
    expect gus.delete("{site}/foremen/gus").status() == 204
    expect ann.get("{site}/foremen").int_at("foremen.size") == 0
  })
}

test "an email address isn't a name, since no officer could take it on" with scenarios {
  with_server(() => {
    expect send_login("/join", "chan@example.com").status() == 400
    expect anonymous()
        .post("/login", "name=chan@example.com&password=a+long+password", :form)
        .status()
      == 401
  })
}

test "whoever can sign up can be taken on and dismissed, by the name that they gave"
    with scenarios {
  set_time_limit(120s)
  with_site(permit_json, (ann, site) => {
    marks = List.filled_by(95, at => "{Char(u8(32 + at))}").filter(mark => not mark[0].is_letter())
    names = marks.flat_map(mark => ["{mark}fai", "f{mark}ai", "fai{mark}"])
    joined = (names + ["陳大文", "..", "%2F", "fai@pier.hk"]).filter(
      name => send_login("/join", name).status() == 200
    )
    expect joined.has("陳大文") and joined.has("f ai")
    for name in joined {
      foreman = "{site}/foremen/{name.percent_encode()}"
      expect (name, ann.put(foreman, "").status()) == (name, 204)
      expect ann.get("{site}/foremen").text_at("foremen.0") == name
      expect ann.delete(foreman).status() == 204
    }
  })
}

test "a foreman stores plans, and can change only their own" with scenarios {
  with_site(permit_json, (ann, site) => {
    (fai, gus) = (hire(ann, site, "fai"), hire(ann, site, "gus"))
    plan = submit(fai, site, [running("saw", "09:00", "12:00")])
    longer = plan_json([running("saw", "09:00", "02T12:00")])
    expect gus.put(plan, longer).status() == 403 and gus.delete(plan).status() == 403
    expect ann.put(plan, longer).text_at("author") == "fai"
    expect gus.get("{site}/plans").text_at("plans.0.end") == "2027-03-02T12:00"
    expect gus.get(plan).text_at("activities.0.machine") == "saw"

    without_saw = site_json("Pier", permit_json.replace("saw", "drill"))
    expect ann.put(site, without_saw).text_at("error") == "machine_in_use"
    expect fai.delete(plan).status() == 204
    expect ann.put(site, without_saw).status() == 200
  })
}

test "a plan that can't be assessed is refused" with scenarios {
  with_site(permit_json, (ann, site) => {
    good = plan_json([running("saw", "09:00", "12:00"), running("crusher", "13:00", "14:00")])
    for (from, to, field) in [
      ("saw", "drill", "activities[0].machine"),
      ("T12:00", "T09:00", "activities[0]"),
      ("crusher", "saw", "activities"),
      ("03-01T14:00", "04-01T09:01", "activities"),
    ] {
      reply = ann.post("{site}/plans", good.replace(from, to))
      expect reply.status() == 400 and reply.text_at("field") == field
    }

    expect ann.post("{site}/plans", good.replace("03-01T14:00", "04-01T09:00")).status() == 201
  })
}

test "a plan is assessed by the permit as it is now" with scenarios {
  with_site(permit_json, (ann, site) => {
    plan = submit(ann, site, [running("saw", "18:00", "20:00")])
    report = ann.get("{plan}/assessment")
    expect report.json_at("passes") == "false"
    expect report.text_at("neighbors.0.failures.0.start") == "2027-03-01T19:00"
    expect report.json_at("neighbors.0.failures.0.margin_db") == "-8.00"
    expect ann.get("{plan}/timeline?neighbor=Flats").int_at("periods.size") == 2
    expect ann.get("{plan}/timeline?neighbor=Zoo").status() == 400

    expect ann.put(site, site_json("Pier", permit_json.replace("19:00", "20:00"))).status() == 200
    expect ann.get("{plan}/assessment").json_at("passes") == "true"
  })
}

test "a trial tests changes without saving them" with scenarios {
  with_site(permit_json, (ann, site) => {
    plan = submit(ann, site, [running("breaker", "09:00", "10:00")])
    quieter = `{"changes": [{"activity": "breaker", "machine": "crusher"}]}`
    expect ann.post("{plan}/trial", quieter).json_at("neighbors.0.loudest_db") == "60.00"
    off = `{"changes": [{"activity": "breaker", "count": 0}]}`
    expect ann.post("{plan}/trial", off).json_at("passes") == "true"
    expect ann.get("{plan}/assessment").json_at("passes") == "false"

    expect ann.post("{plan}/trial", quieter.replace("crusher", "x")).text_at("field")
      == "changes[0].machine"
    expect ann.post("{plan}/trial", off.replace("breaker", "x")).text_at("field")
      == "changes[0].activity"
  })
}

test "a fix that's offered passes as a trial" with scenarios {
  with_site(permit_json, (ann, site) => {
    plan = submit(ann, site, [running("breaker", "09:00", "10:00")])
    changes = ann.get("{plan}/fixes").json_at("combined.changes")
    expect changes == `[{"activity":"breaker","machine":"muffled breaker"}]`
    expect ann.post("{plan}/trial", "\{\"changes\": {changes}}").json_at("passes") == "true"
  })
}

const two_machines: Str = `{"start": "2027-03-01T09:00", "end": "2027-03-01T12:00", "machines": [`
  + `{"name": "cutting", "machine": "saw", "at": {"x": 0, "y": 0, "z": 1}},`
  + `{"name": "lights", "machine": "generator", "at": {"x": 0, "y": 0, "z": 1}}]}`

test "groups of machines fit in what the booked plans leave" with scenarios {
  with_site(permit_json, (ann, site) => {
    plan = submit(ann, site, [running("saw", "11:00", "13:00")])
    expect ann.post("{site}/groups", two_machines).json_at("groups") == `[["cutting","lights"]]`
    expect ann.post("{plan}/booking", "").status() == 200
    expect ann.post("{site}/groups", two_machines).json_at("groups") == `[["lights"]]`

    expect ann.post("{site}/groups", two_machines.replace("saw", "x")).text_at("field")
      == "machines[0].machine"
    expect ann.post("{site}/groups", two_machines.replace("12:00", "09:00")).status() == 400
  })
}

test "an old session needs the password to delete the account" with scenarios {
  with_ann(ann => {
    wait(day)
    expect ann.delete("/me").status() == 403
    expect ann.call("DELETE", "/me", `{"password":"ann password"}`).status() == 204
  })
}

// The tests below find each route by themselves, and copy the requests that this sends.
fn set_up_customer(name: Str) -> Customer {
  passwords = "password={name}+password&new_password={name}+password"
  expect sign_up(name).post("/password", passwords, :form).status() == 200
  (officer, spare) = (log_in(name), log_in(name))
  site = add_site(officer, "{name}'s pier")
  steps = `"steps", "steps": [{"from_m": 1, "loss_db": 8}, {"from_m": 100, "loss_db": 48}]`
  by_steps = permit_json.replace(`"logarithmic", "db_at_1_m": 8, "db_per_tenfold": 20`, steps)
  by_detour = permit_json.replace(`"fixed"`, `"path_difference", "frequency_hz": 500`)
  expect officer.post("/sites", site_json("{name}'s tower", by_steps)).status() == 201
  by_both = by_steps.replace(`"fixed"`, `"path_difference", "frequency_hz": 500`)
  exams = `"calendar": [{"name": "NAME's exams", "days": ["holiday"], "first": "2027-03-16",`
    + `"last": "2027-03-26", "limits": [{"from": "00:00", "limit_db": 70}]}], "limits"`
  dated = permit_json
    .replace(`"limits"`, exams.replace("NAME", name))
    .replace(`"machines"`, `"holidays": ["2027-03-26"], "machines"`)
  expect officer.post("/sites", site_json("{name}'s school", dated)).status() == 201
  for permit in [dated[..], by_both[..], by_steps[..], by_detour[..], permit_json] {
    expect officer.put(site, site_json("{name}'s pier", permit)).status() == 200
  }

  (foreman, dismissed) = (hire(officer, site, "{name}fai"), hire(officer, site, "{name}gus"))
  digging = Activity { ..running("breaker", "09:00", "10:00"), name: "{name}'s trench" }
  work = [digging, running("generator", "09:00", "12:00")]
  plan = submit(foreman, site, work, "{name}'s works")
  expect foreman.put(plan, plan_json(work, "{name}'s digging")).status() == 200
  expect foreman.get("{plan}/timeline?neighbor=Flats&from=2027-03-01T09:30").status() == 200

  trial = `{"changes": [{"activity": "generator", "machine": "quiet generator", "count": 2,`
    + `"start": "2027-03-01T09:30"}]}`
  expect foreman.post("{plan}/trial", trial).status() == 200
  search = `{"from": "2027-03-01T09:00", "to": "2027-03-01T10:00", "activities": ["generator"]}`
  expect foreman.post("{plan}/starts", search).status() == 200
  move = `{"start": "2027-03-01T09:30", "activities": ["generator"]}`
  expect foreman.post("{plan}/move", move).status() == 200
  expect foreman.post("{site}/groups", two_machines.replace("cutting", name)).status() == 200
  quiet = submit(foreman, site, [running("generator", "09:00", "12:00")], "{name}'s power")
  expect foreman.post("{quiet}/booking", "").status() == 200
  expect foreman.post("{quiet}/move", move).status() == 200

  Customer {
    people: [officer, foreman],
    refused: [(foreman, "PUT DELETE /sites/:site"), (foreman, "PUT /sites/:site/foremen/:name")],
    leavers: [
      (spare, spare.new_request("POST", "/logout", "")),
      (dismissed, officer.new_request("DELETE", "{site}/foremen/{name}gus", "")),
    ],
  }
}

test "each route keeps sites apart" with scenarios {
  set_time_limit(5m)

  // A foreman may work at several sites, so any officer can take on any account.
  access_test.run(with_server, set_up_customer, [
    :shared_input("PUT /sites/:site/foremen/:name", "name"),
  ])
}

test "no sequence of requests breaks a rule" (seed: request_search.Seed) with scenarios {
  request_search.run(with_server, seed, set_up_customer)
}

// The next test tries every word and number of its scene in every input, so this has few of them.
const small_permit: Str = `{"neighbors": [{"name": "saw", "at": {"x": 0, "y": 0, "z": 0},`
  + `"limits": [{"from": "00:00", "limit_db": 1}]}],`
  + `"machines": [{"name": "saw", "kind": "saw", "sound_power_db": 1}],`
  + `"formulas": {"distance": {"type": "steps", "steps": []}, "screening": {"type": "fixed"},`
  + `"facade_db": 0}}`

test "nobody else can tell that Ann has a site, with a booked plan" with scenarios {
  set_time_limit(5m)
  two_worlds.run(with_server, worlds => {
    changed =
      sign_up("bo").post("/password", "password=bo+password&new_password=bo+password", :form)
    (ann, bo) = (sign_up("ann"), as_user("bo").with_login(changed))
    site = add_site(bo, "Tower", small_permit)
    work = [running("saw", "09:00", "10:00")]
    plan = submit(bo, site, work)
    expect bo.put(plan, plan_json(work)).status() == 200
    expect bo.get("{plan}/timeline?neighbor=saw&from=2027-03-01T09:00").status() == 200
    move = `{"changes": [{"activity": "saw", "start": "2027-03-01T09:00"}]}`
    expect bo.post("{plan}/trial", move).status() == 200
    search = `{"from": "2027-03-01T09:00", "to": "2027-03-01T09:00"}`
    expect bo.post("{plan}/starts", search).status() == 200
    expect bo.post("{plan}/move", `{"start": "2027-03-01T09:00"}`).status() == 200
    expect bo.put(site, site_json("Tower", small_permit)).status() == 200
    booking = worlds.secretly(owner: ann, outsiders: [bo, anonymous()], () => {
      try_booking(ann, add_site(ann, "Pier", small_permit), work)
    })

    expect booking.text_at("status") == "booked"
  })
}
