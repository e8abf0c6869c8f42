// Steps that the server's tests share.
import json
import server/scenarios { Reply, TestClient, anonymous, as_user }
import ./main
import ./plan { Activity, Plan }
import ./samples { dated_json, permit_json }

pub fn sign_up(name: Str) -> TestClient {
  as_user(name).with_login(anonymous().post("/join", "name={name}&password={name}+password", :form))
}

pub fn log_in(name: Str) -> TestClient {
  as_user(name)
    .with_login(anonymous().post("/login", "name={name}&password={name}+password", :form))
}

pub fn site_json(name: Str, permit: Str = permit_json) -> Text {
  "\{\"name\": {json.quote(name)}, \"permit\": {permit}}"
}

// Returns the new site's path.
pub fn add_site(officer: TestClient, name: Str = "Pier") -> Text {
  "/sites/{officer.post("/sites", site_json(name)).text_at("id")}"
}

// Runs a scene that's given the officer and the path of a site whose limits go by the date.
pub fn with_dated_site(scene: fn(TestClient, Str)) {
  scenarios.run(main.main, () => {
    ann = sign_up("ann")
    scene(ann, "/sites/{ann.post("/sites", site_json("Pier", dated_json)).text_at("id")}")
  })
}

pub fn hire(officer: TestClient, site: Str, name: Str) -> TestClient {
  foreman = sign_up(name)
  expect officer.put("{site}/foremen/{name}", "").status() == 204
  foreman
}

pub fn plan_json(activities: [Activity], name: Str = "Works") -> Text {
  json.encode(Plan { name, activities })
}

// Returns the new plan's path.
pub fn submit(foreman: TestClient, site: Str, activities: [Activity], name: Str = "Works") -> Text {
  "{site}/plans/{foreman.post("{site}/plans", plan_json(activities, name)).text_at("id")}"
}

// Submits a plan and books it. Returns its path.
pub fn book(foreman: TestClient, site: Str, activities: [Activity]) -> Text {
  plan = submit(foreman, site, activities)
  expect foreman.post("{plan}/booking", "").status() == 200
  plan
}

// With no `names`, it moves the whole plan.
pub fn move_to(client: TestClient, plan: Str, time: Str, names: [Text] = []) -> Reply {
  var body = json.object().put("start", time)
  if not names.is_empty() { body = body.put("activities", names) }
  client.post("{plan}/move", body.finish())
}
