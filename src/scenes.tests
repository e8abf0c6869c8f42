// Steps that the server's tests share.
import json
import server/scenarios { Reply, TestClient, anonymous, as_user }
import ./main
import ./plan { Activity, Plan }
import ./samples { permit_json }

pub fn sign_up(name: Str) -> TestClient {
  as_user(name).with_login(anonymous().post("/join", "name={name}&password={name}+password", :form))
}

pub fn log_in(name: Str) -> TestClient {
  as_user(name)
    .with_login(anonymous().post("/login", "name={name}&password={name}+password", :form))
}

// Posts any name and password to /join or /login.
pub fn send_login(path: Str, name: Str, password: Str = "a long password") -> Reply {
  anonymous().post(path, json.object().put("name", name).put("password", password).finish())
}

pub fn site_json(name: Str, permit: Str = permit_json) -> Text {
  "\{\"name\": {json.quote(name)}, \"permit\": {permit}}"
}

// Returns the new site's path.
pub fn add_site(officer: TestClient, name: Str = "Pier", permit: Str = permit_json) -> Text {
  "/sites/{officer.post("/sites", site_json(name, permit)).text_at("id")}"
}

// Runs a scene on a new server.
pub fn with_server(scene: fn()) { scenarios.run(main.main, scene) }

// The same, once Ann has signed up.
pub fn with_ann(scene: fn(TestClient)) { with_server(() => scene(sign_up("ann"))) }

// The same, once she's the officer of a site with this permit. The scene is also given its path.
pub fn with_site(permit: Str, scene: fn(TestClient, Str)) {
  with_ann(ann => scene(ann, add_site(ann, permit: permit)))
}

pub fn hire(officer: TestClient, site: Str, name: Str) -> TestClient {
  foreman = sign_up(name)
  expect officer.put("{site}/foremen/{name}", "").status() == 204
  foreman
}

pub fn plan_json(activities: [Activity], name: Str = "Works") -> Text {
  json.encode(Plan { name, activities })
}

// Returns the new plan's path.
pub fn submit(foreman: TestClient, site: Str, activities: [Activity], name: Str = "Works") -> Text {
  "{site}/plans/{foreman.post("{site}/plans", plan_json(activities, name)).text_at("id")}"
}

// Submits a plan and books it. Returns its path.
pub fn book(foreman: TestClient, site: Str, activities: [Activity]) -> Text {
  plan = submit(foreman, site, activities)
  expect foreman.post("{plan}/booking", "").status() == 200
  plan
}

// Submits a plan and tries to book it.
pub fn try_booking(foreman: TestClient, site: Str, activities: [Activity]) -> Reply {
  foreman.post("{submit(foreman, site, activities)}/booking", "")
}

// With no `names`, it moves the whole plan.
pub fn move_to(client: TestClient, plan: Str, time: Str, names: [Text] = []) -> Reply {
  var body = json.object().put("start", time)
  if not names.is_empty() { body = body.put("activities", names) }
  client.post("{plan}/move", body.finish())
}
