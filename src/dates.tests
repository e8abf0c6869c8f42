// Work on a site whose limits go by the date, as the server's routes report it.
import server/scenarios { kill, start }
import ./samples { dated_json, running }
import ./scenes { site_json, submit, with_site }

with scenarios

test "a saw is judged by its date's limit" {
  with_site(dated_json, (ann, site) => {
    for (day, passes, limit, entry) in [
      ("06", true, "75.00", ""),
      ("09", true, "75.00", ""),
      ("17", true, "75.00", ""),
      ("30", true, "75.00", ""),
      ("14", true, "75.00", "Sunday pour"),
      ("07", false, "65.00", "Rest days"),
      ("26", false, "65.00", "Rest days"),
      ("16", false, "70.00", "Exams"),
      ("19", false, "70.00", "Exams"),
    ] {
      plan = submit(ann, site, [running("saw", "{day}T10:00", "{day}T12:00")])
      report = ann.get("{plan}/assessment")
      expect report.json_at("passes") == "{passes}"
      expect ann.post("{plan}/trial", `{"changes": []}`).body == report.body

      timeline = ann.get("{plan}/timeline?neighbor=Flat")
      expect timeline.int_at("periods.size") == 1
      expect timeline.json_at("periods.0.level_db") == "72.03"
      expect timeline.json_at("periods.0.limit_db") == limit
      if entry == "" {
        expect not timeline.contains("calendar")
      } else {
        expect timeline.text_at("periods.0.calendar") == entry
      }

      if not passes {
        expect report.json_at("neighbors.0.failures") == timeline.json_at("periods")
      }

      expect ann.post("{plan}/booking", "").status() == if passes { 200 } else { 409 }
    }
  })
}

test "an entry begins at midnight, with its own last limit and a new period" {
  (eve, day, limit, entry) =
    each(("06", "07", "55.00", "Rest days"), ("13", "14", "60.00", "Sunday pour"))
  with_site(dated_json, (ann, site) => {
    plan = submit(ann, site, [running("saw", "{eve}T23:00", "{day}T01:00")])
    timeline = ann.get("{plan}/timeline?neighbor=Flat")
    expect timeline.int_at("periods.size") == 2
    expect timeline.text_at("periods.0.end") == "2027-03-{day}T00:00"
    expect timeline.json_at("periods.0.limit_db") == "60.00"
    expect not timeline.json_at("periods.0").contains("calendar")
    expect timeline.json_at("periods.1.limit_db") == limit
    expect timeline.text_at("periods.1.calendar") == entry
  })
}

test "bookings, fixes and groups keep to a Sunday's limit" {
  with_site(dated_json, (ann, site) => {
    plan = submit(ann, site, [running("saw", "07T10:00", "07T12:00")])
    refused = ann.post("{plan}/booking", "")
    expect refused.status() == 409 and refused.text_at("error") == "over_limit"

    fixes = ann.get("{plan}/fixes")
    expect fixes.json_at("alternatives")
      == `[{"activity":"saw","machine":"quiet saw"},{"activity":"saw","count":0}]`
    expect fixes.json_at("combined.changes") == `[{"activity":"saw","machine":"quiet saw"}]`

    wanted = `{"start": "2027-03-07T10:00", "end": "2027-03-07T12:00", "machines": [`
      + `{"name": "saw", "machine": "saw", "at": {"x": 0, "y": 0, "z": 1}}]}`
    expect ann.post("{site}/groups", wanted).json_at("too_loud") == `["saw"]`
    expect ann.post("{site}/groups", wanted.replace("03-07", "03-06")).json_at("too_loud") == "[]"
  })
}

test "a change to the holidays or to a calendar is a change of permit" {
  (from, to) = each((`["2027-03-26"]`, `["2027-03-26", "2027-03-01"]`), (`"sun"`, `"mon"`))
  with_site(dated_json, (ann, site) => {
    plan = submit(ann, site, [running("saw", "10:00", "12:00")])
    expect ann.post("{plan}/booking", "").text_at("status") == "booked"
    kill()
    start([])
    expect ann.get(plan).text_at("status") == "booked"
    for same in [dated_json, ann.get(site).json_at("permit")[..]] {
      expect ann.put(site, site_json("Pier", same)).status() == 200
      expect ann.get(plan).text_at("status") == "booked"
    }

    expect ann.put(site, site_json("Pier", dated_json.replace(from, to))).status() == 200
    expect ann.get(plan).text_at("status") == "needs_recheck"
    expect ann.post("{plan}/booking", "").status() == 409
  })
}

test "a permit with a bad date, day or range gets 400" {
  with_site(dated_json, (ann, site) => {
    for (good, bad, field) in [
      (`["2027-03-26"]`, `["2027-02-29"]`, "permit.holidays[0]"),
      (`"sun"`, `"sunday"`, "permit.neighbors[0].calendar[1].days[0]"),
      (`"last": "2027-03-14",`, "", "permit.neighbors[0].calendar[0]"),
    ] {
      reply = ann.put(site, site_json("Pier", dated_json.replace(good, bad)))
      expect reply.status() == 400 and reply.text_at("field") == field
    }
  })
}
