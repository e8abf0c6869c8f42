import json
import random { Rng }
import server/scenarios { TestClient }
import ./calendar { Day }
import ./model
import ./permit { Neighbor }
import ./samples { dated_json, dated_permit, running }
import ./scenes { hire, sign_up, site_json, submit, try_booking, with_site }

// Its ranges are within the 30 days from `first_day`, so they often meet, overlap or hide each
// other.
fn crowded_calendar(edit rng: Rng, first_day: Int) -> Calendar {
  limits = dated_permit().neighbors[0].limits
  List.filled_by(1 + rng.below(8), at => {
    days = Day.all.filter(_ => rng.below(2) == 0)
    if not days.is_empty() and rng.below(3) == 0 { return Entry { name: "{at}", days, limits } }
    [one, other] =
      [0, 1].map(_ => Date.from_day_number(first_day + rng.below(30))) else panic("two")
    var entry = Entry { name: "{at}", first: min(one, other), last: max(one, other), limits }
    if not days.is_empty() and rng.below(2) == 0 { entry.days = days }
    entry
  })
}

test "the entry that's blamed is the first that trying every date finds no use for" {
  // The ranges go across the start of 1970, are in 2027, or go up to the end of 9999.
  first_day = each(-5, 20_878, 2_932_867)
  days = List.filled_by(50, at => first_day - 10 + at).filter(day => 0 <= day <= 2_932_896)
  dates = days.map(day => Date.from_day_number(day))
  permit = dated_permit()
  var rng = random.new(0), refusals = 0
  for _ in 0..300 {
    entries = crowded_calendar(edit rng, first_day)
    used = model.entries_used(permit, Neighbor { ..permit.neighbors[0], calendar: entries }, dates)
    expect first_unused(entries) == entries.find_where(entry => not used.has(entry))
    if used.size < entries.size { refusals += 1 }
  }

  expect 60 <= refusals <= 240
}

// The rest save permits that have slips, and ones that only look as if they do.

const day_and_night: Str = `[{"from": "07:00", "limit_db": 75}, {"from": "19:00", "limit_db": 60}]`

fn just(limit_db: Int, from: Str = "00:00") -> Text {
  "[\{\"from\": \"{from}\", \"limit_db\": {limit_db}}]"
}

// A flat that hears the saw at 72.03 dB.
fn flat(calendar: [Text], limits: Str = day_and_night, name: Str = "Flat") -> Text {
  "\{\"name\": \"{name}\", \"at\": \{\"x\": 50, \"y\": 0, \"z\": 1}, \"limits\": {limits},"
    + "\"calendar\": [{calendar.join(",")}]}"
}

fn on_days(days: [Text], limits: Str = just(60)) -> Text {
  "\{\"name\": \"{days.join(" ")}\", \"days\": {json.encode(days)}, \"limits\": {limits}}"
}

// With no `days`, it's for all of those dates.
fn on_dates(first: Str, last: Str, days: [Text] = []) -> Text {
  dates = "\"first\": \"{first}\", \"last\": \"{last}\""
  when = if days.is_empty() { dates } else { "{dates}, \"days\": {json.encode(days)}" }
  "\{\"name\": \"{first} {last}\", {when}, \"limits\": {just(60)}}"
}

fn in_march(first: Int, last: Int, days: [Text] = []) -> Text {
  on_dates("2027-03-{first.zero_pad(2)}", "2027-03-{last.zero_pad(2)}", days)
}

fn site_with(neighbors: [Text], holidays: [Text] = []) -> Text {
  rest = `"machines": [{"name": "saw", "kind": "saw", "sound_power_db": 111}], "formulas": {`
    + `"distance": {"type": "logarithmic", "db_at_1_m": 8, "db_per_tenfold": 20},`
    + `"screening": {"type": "fixed"}, "facade_db": 3}`
  lists = "\"neighbors\": [{neighbors.join(",")}], \"holidays\": {json.encode(holidays)}"
  site_json("Tower", "\{{lists}, {rest}}")
}

// Creating a site and replacing one are refused alike, and save nothing.
fn expect_refused(ann: TestClient, site: Str, body: Str, field: Str) {
  (listed, shown) = (ann.get("/sites").body, ann.get(site).body)
  (created, replaced) = (ann.post("/sites", body), ann.put(site, body))
  expect created.status() == 400 and created.text_at("field") == field
  expect replaced.status() == 400 and replaced.body == created.body
  expect ann.get("/sites").body == listed and ann.get(site).body == shown
}

fn expect_saved(ann: TestClient, site: Str, body: Str) {
  expect ann.post("/sites", body).status() == 201
  expect ann.put(site, body).status() == 200
}

test "a lone limit has to be from 00:00" with scenarios {
  with_site(dated_json, (ann, site) => {
    mondays = flat([on_days(["mon"], just(80, from: "09:00"))])
    expect_refused(ann, site, site_with([mondays]), "permit.neighbors[0].calendar[0].limits")
    by_day = flat([], just(75, from: "07:00"))
    expect_refused(ann, site, site_with([by_day]), "permit.neighbors[0].limits")
    expect_saved(ann, site, site_with([flat([], just(75))]))

    both = `[{"from": "09:00", "limit_db": 80}, {"from": "19:00", "limit_db": 60}]`
    expect_saved(ann, site, site_with([flat([on_days(["mon"], both)])]))
    refused = try_booking(ann, site, [running("saw", "02:00", "03:00")])
    expect refused.status() == 409 and refused.text_at("error") == "over_limit"
  })
}

test "the lone limit that's blamed may be any neighbor's, in any entry" with scenarios {
  with_site(dated_json, (ann, site) => {
    late = just(80, from: each("00:01", "23:59"))
    ordinary = [flat([]), flat([], late, "School")]
    expect_refused(ann, site, site_with(ordinary), "permit.neighbors[1].limits")
    calendar = [on_days(["sat"]), on_days(["sun"]), on_days(["mon"], late)]
    dated = [flat([]), flat(calendar, name: "School")]
    expect_refused(ann, site, site_with(dated), "permit.neighbors[1].calendar[2].limits")
  })
}

test "an exam that's hidden by Mondays is refused, unless it has another date" with scenarios {
  with_site(dated_json, (ann, site) => {
    (mondays, exam) = (on_days(["mon"], just(75)), in_march(1, 1))
    expect_refused(ann, site, site_with([flat([mondays, exam])]), "permit.neighbors[0].calendar[1]")

    expect_saved(ann, site, site_with([flat([exam, mondays])]))
    expect try_booking(ann, site, [running("saw", "10:00", "11:00")]).status() == 409

    expect_saved(ann, site, site_with([flat([mondays, in_march(1, 2)])]))
    expect try_booking(ann, site, [running("saw", "10:00", "11:00")]).status() == 200
    expect try_booking(ann, site, [running("saw", "02T10:00", "02T11:00")]).status() == 409
  })
}

test "an entry that could apply on no date is refused" with scenarios {
  with_site(dated_json, (ann, site) => {
    week = on_days(["mon", "tue", "wed", "thu", "fri", "sat", "sun"])
    calendars: List<List<Text>> = [
      [on_days(["sat", "sun"]), on_days(["sun"])],
      [in_march(1, 3), in_march(4, 5), in_march(2, 5)],
      [week, on_days(["holiday"])],
      [in_march(3, 8, ["tue"])],
      [on_days(["holiday"]), in_march(1, 31, ["holiday"])],
      [on_dates("1970-01-01", "9999-12-27"), on_days(["mon"])],
      [on_dates("1927-03-01", "1927-03-31")],
    ]

    for calendar in calendars {
      field = "permit.neighbors[0].calendar[{calendar.size - 1}]"
      expect_refused(ann, site, site_with([flat(calendar)]), field)
    }
  })
}

test "an entry that could apply on one date is saved, whichever dates are holidays" with scenarios {
  with_site(dated_json, (ann, site) => {
    calendars: List<List<Text>> = [
      [in_march(1, 3), in_march(5, 5), in_march(2, 5)],
      [on_days(["sun"]), on_days(["holiday"])],
      [on_dates("1970-01-01", "9999-12-24"), on_days(["mon"])],
      [on_dates("1970-01-06", "9999-12-31"), on_days(["mon"])],
      [on_dates("0000-01-01", "1970-01-01")],
      [on_dates("9999-12-31", "9999-12-31", ["fri"])],
    ]

    for calendar in calendars { expect_saved(ann, site, site_with([flat(calendar)])) }
    listed = flat([on_days(["holiday"]), in_march(1, 1)])
    expect_saved(ann, site, site_with([listed], ["2027-03-01"]))
  })
}

test "the first entry that could never apply is the one that's blamed" with scenarios {
  with_site(dated_json, (ann, site) => {
    calendar = [in_march(1, 9), in_march(2, 2), on_days(["sun"]), in_march(3, 3)]
    neighbors = [flat([in_march(2, 2)]), flat(calendar, name: "B"), flat(calendar, name: "C")]
    expect_refused(ann, site, site_with(neighbors), "permit.neighbors[1].calendar[1]")
  })
}

test "holidays are refused unless some neighbor's entry lists them" with scenarios {
  with_site(dated_json, (ann, site) => {
    holidays: List<Text> = ["2027-03-01"]
    expect_refused(ann, site, site_with([flat([on_days(["sun"])])], holidays), "permit.holidays")
    expect_refused(ann, site, site_with([flat([in_march(1, 1)])], holidays), "permit.holidays")
    expect_refused(ann, site, site_with([flat([])], holidays), "permit.holidays")

    (resting, school) = (flat([on_days(["sun", "holiday"])]), flat([], name: "School"))
    permits: List<List<Text>> = [[resting], [resting, school], [school, resting]]
    for neighbors in permits {
      expect_saved(ann, site, site_with(neighbors, holidays))
      expect try_booking(ann, site, [running("saw", "10:00", "11:00")]).status() == 409
    }
  })
}

test "a lone limit is blamed first, then an entry, then holidays, and then a machine in use"
    with scenarios {
  with_site(dated_json, (ann, site) => {
    _ = submit(ann, site, [running("saw", "10:00", "12:00")])
    mondays = on_days(["mon"], just(75))
    twice = [mondays, mondays.replace(`"name": "mon"`, `"name": "again"`)]
    cases: List<(List<Text>, Str)> = [
      (
        twice + [on_days(["tue"], just(75, from: "09:00"))],
        "permit.neighbors[0].calendar[2].limits",
      ),
      (twice, "permit.neighbors[0].calendar[1]"),
      ([], "permit.holidays"),
    ]

    for (calendar, field) in cases {
      body = site_with([flat(calendar)], ["2027-03-01"]).replace("saw", "drill")
      expect_refused(ann, site, body, field)
    }

    in_use = ann.put(site, site_with([flat([])]).replace("saw", "drill"))
    expect in_use.status() == 409 and in_use.text_at("error") == "machine_in_use"
  })
}

test "someone who may not replace a permit is told that, whatever slips theirs has" with scenarios {
  with_site(dated_json, (ann, site) => {
    body = site_with([flat([], just(75, from: "07:00"))])
    expect hire(ann, site, "fai").put(site, body).status() == 403
    expect sign_up("bo").put(site, body).status() == 404
  })
}
