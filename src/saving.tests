// Saving permits that have slips, and ones that only look as if they do.
import json
import server/scenarios { Reply, TestClient }
import ./samples { running }
import ./scenes { hire, sign_up, site_json, submit, with_dated_site }

with scenarios

const day_and_night: Str = `[{"from": "07:00", "limit_db": 75}, {"from": "19:00", "limit_db": 60}]`

fn just(limit_db: Int, from: Str = "00:00") -> Text {
  "[\{\"from\": \"{from}\", \"limit_db\": {limit_db}}]"
}

// A flat that hears the saw at 72.03 dB.
fn flat(calendar: [Text], limits: Str = day_and_night, name: Str = "Flat") -> Text {
  "\{\"name\": \"{name}\", \"at\": \{\"x\": 50, \"y\": 0, \"z\": 1}, \"limits\": {limits},"
    + "\"calendar\": [{calendar.join(",")}]}"
}

fn on_days(days: [Text], limits: Str = just(60)) -> Text {
  "\{\"name\": \"{days.join(" ")}\", \"days\": {json.encode(days)}, \"limits\": {limits}}"
}

fn site_with(neighbors: [Text], holidays: [Text] = []) -> Text {
  rest = `"machines": [{"name": "saw", "kind": "saw", "sound_power_db": 111}], "formulas": {`
    + `"distance": {"type": "logarithmic", "db_at_1_m": 8, "db_per_tenfold": 20},`
    + `"screening": {"type": "fixed"}, "facade_db": 3}`
  lists = "\"neighbors\": [{neighbors.join(",")}], \"holidays\": {json.encode(holidays)}"
  site_json("Tower", "\{{lists}, {rest}}")
}

// Creating a site and replacing one are refused alike, and save nothing.
fn expect_refused(ann: TestClient, site: Str, body: Str, field: Str) {
  (listed, shown) = (ann.get("/sites").body, ann.get(site).body)
  (created, replaced) = (ann.post("/sites", body), ann.put(site, body))
  expect created.status() == 400 and created.text_at("field") == field
  expect replaced.status() == 400 and replaced.body == created.body
  expect ann.get("/sites").body == listed and ann.get(site).body == shown
}

fn expect_saved(ann: TestClient, site: Str, body: Str) {
  expect ann.post("/sites", body).status() == 201
  expect ann.put(site, body).status() == 200
}

fn book_saw(ann: TestClient, site: Str, start: Str, end: Str) -> Reply {
  ann.post("{submit(ann, site, [running("saw", start, end)])}/booking", "")
}

test "a lone limit has to be from 00:00" {
  with_dated_site((ann, site) => {
    mondays = flat([on_days(["mon"], just(80, from: "09:00"))])
    expect_refused(ann, site, site_with([mondays]), "permit.neighbors[0].calendar[0].limits")
    by_day = flat([], just(75, from: "07:00"))
    expect_refused(ann, site, site_with([by_day]), "permit.neighbors[0].limits")
    expect_saved(ann, site, site_with([flat([], just(75))]))

    both = `[{"from": "09:00", "limit_db": 80}, {"from": "19:00", "limit_db": 60}]`
    expect_saved(ann, site, site_with([flat([on_days(["mon"], both)])]))
    refused = book_saw(ann, site, "02:00", "03:00")
    expect refused.status() == 409 and refused.text_at("error") == "over_limit"
  })
}

test "the lone limit that's blamed may be any neighbor's, in any entry" {
  with_dated_site((ann, site) => {
    late = just(80, from: each("00:01", "23:59"))
    ordinary = [flat([]), flat([], late, "School")]
    expect_refused(ann, site, site_with(ordinary), "permit.neighbors[1].limits")
    calendar = [on_days(["sat"]), on_days(["sun"]), on_days(["mon"], late)]
    dated = [flat([]), flat(calendar, name: "School")]
    expect_refused(ann, site, site_with(dated), "permit.neighbors[1].calendar[2].limits")
  })
}

test "someone who may not replace a permit is told that, whatever slips theirs has" {
  with_dated_site((ann, site) => {
    body = site_with([flat([], just(75, from: "07:00"))])
    expect hire(ann, site, "fai").put(site, body).status() == 403
    expect sign_up("bo").put(site, body).status() == 404
  })
}
