// Tests of all the routes together. Each route's own tests are beside its file.
import server/access_test { Customer }
import server/request_search
import server/scenarios { anonymous, as_user }
import server/two_worlds
import ./plan { Activity }
import ./samples { permit_json, running, two_machines }
import ./scenes {
  add_site, hire, log_in, plan_json, sign_up, site_json, submit, try_booking, with_server,
}

// The tests below find each route by themselves, and copy the requests that this sends.
fn set_up_customer(name: Str) -> Customer {
  passwords = "password={name}+password&new_password={name}+password"
  expect sign_up(name).post("/password", passwords, :form).status() == 200
  (officer, spare) = (log_in(name), log_in(name))
  site = add_site(officer, "{name}'s pier")
  steps = `"steps", "steps": [{"from_m": 1, "loss_db": 8}, {"from_m": 100, "loss_db": 48}]`
  by_steps = permit_json.replace(`"logarithmic", "db_at_1_m": 8, "db_per_tenfold": 20`, steps)
  by_detour = permit_json.replace(`"fixed"`, `"path_difference", "frequency_hz": 500`)
  expect officer.post("/sites", site_json("{name}'s tower", by_steps)).status() == 201
  by_both = by_steps.replace(`"fixed"`, `"path_difference", "frequency_hz": 500`)
  exams = `"calendar": [{"name": "NAME's exams", "days": ["holiday"], "first": "2027-03-16",`
    + `"last": "2027-03-26", "limits": [{"from": "00:00", "limit_db": 70}]}], "limits"`
  dated = permit_json
    .replace(`"limits"`, exams.replace("NAME", name))
    .replace(`"machines"`, `"holidays": ["2027-03-26"], "machines"`)
  expect officer.post("/sites", site_json("{name}'s school", dated)).status() == 201
  for permit in [dated[..], by_both[..], by_steps[..], by_detour[..], permit_json] {
    expect officer.put(site, site_json("{name}'s pier", permit)).status() == 200
  }

  (foreman, dismissed) = (hire(officer, site, "{name}fai"), hire(officer, site, "{name}gus"))
  digging = Activity { ..running("breaker", "09:00", "10:00"), name: "{name}'s trench" }
  work = [digging, running("generator", "09:00", "12:00")]
  plan = submit(foreman, site, work, "{name}'s works")
  expect foreman.put(plan, plan_json(work, "{name}'s digging")).status() == 200
  expect foreman.get("{plan}/timeline?neighbor=Flats&from=2027-03-01T09:30").status() == 200

  trial = `{"changes": [{"activity": "generator", "machine": "quiet generator", "count": 2,`
    + `"start": "2027-03-01T09:30"}]}`
  expect foreman.post("{plan}/trial", trial).status() == 200
  search = `{"from": "2027-03-01T09:00", "to": "2027-03-01T10:00", "activities": ["generator"]}`
  expect foreman.post("{plan}/starts", search).status() == 200
  move = `{"start": "2027-03-01T09:30", "activities": ["generator"]}`
  expect foreman.post("{plan}/move", move).status() == 200
  expect foreman.post("{site}/groups", two_machines.replace("cutting", name)).status() == 200
  quiet = submit(foreman, site, [running("generator", "09:00", "12:00")], "{name}'s power")
  expect foreman.post("{quiet}/booking", "").status() == 200
  expect foreman.post("{quiet}/move", move).status() == 200

  Customer {
    people: [officer, foreman],
    refused: [(foreman, "PUT DELETE /sites/:site"), (foreman, "PUT /sites/:site/foremen/:name")],
    leavers: [
      (spare, spare.new_request("POST", "/logout", "")),
      (dismissed, officer.new_request("DELETE", "{site}/foremen/{name}gus", "")),
    ],
  }
}

test "each route keeps sites apart" with scenarios {
  set_time_limit(5m)

  // A foreman may work at several sites, so any officer can take on any account.
  access_test.run(with_server, set_up_customer, [
    :shared_input("PUT /sites/:site/foremen/:name", "name"),
  ])
}

test "no sequence of requests breaks a rule" (seed: request_search.Seed) with scenarios {
  request_search.run(with_server, seed, set_up_customer)
}

// The next test tries every word and number of its scene in every input, so this has few of them.
const small_permit: Str = `{"neighbors": [{"name": "saw", "at": {"x": 0, "y": 0, "z": 0},`
  + `"limits": [{"from": "00:00", "limit_db": 1}]}],`
  + `"machines": [{"name": "saw", "kind": "saw", "sound_power_db": 1}],`
  + `"formulas": {"distance": {"type": "steps", "steps": []}, "screening": {"type": "fixed"},`
  + `"facade_db": 0}}`

test "nobody else can tell that Ann has a site, with a booked plan" with scenarios {
  set_time_limit(5m)
  two_worlds.run(with_server, worlds => {
    changed =
      sign_up("bo").post("/password", "password=bo+password&new_password=bo+password", :form)
    (ann, bo) = (sign_up("ann"), as_user("bo").with_login(changed))
    site = add_site(bo, "Tower", small_permit)
    work = [running("saw", "09:00", "10:00")]
    plan = submit(bo, site, work)
    expect bo.put(plan, plan_json(work)).status() == 200
    expect bo.get("{plan}/timeline?neighbor=saw&from=2027-03-01T09:00").status() == 200
    move = `{"changes": [{"activity": "saw", "start": "2027-03-01T09:00"}]}`
    expect bo.post("{plan}/trial", move).status() == 200
    search = `{"from": "2027-03-01T09:00", "to": "2027-03-01T09:00"}`
    expect bo.post("{plan}/starts", search).status() == 200
    expect bo.post("{plan}/move", `{"start": "2027-03-01T09:00"}`).status() == 200
    expect bo.put(site, site_json("Tower", small_permit)).status() == 200
    booking = worlds.secretly(owner: ann, outsiders: [bo, anonymous()], () => {
      try_booking(ann, add_site(ann, "Pier", small_permit), work)
    })

    expect booking.text_at("status") == "booked"
  })
}
