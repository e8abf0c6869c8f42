import server/scenarios { kill, start }
import ./permit { Permit }
import ./samples { dated_json, dated_permit, running }
import ./scenes { site_json, submit, with_site }

fn name_on(date: Str, permit: Permit = dated_permit()) -> Text? {
  entries = permit.neighbors[0].calendar
  day = Date.parse(date) else panic("it isn't a date")
  entry_on(entries, permit.holidays, day).map(at => entries[at].name)
}

test "the first entry that matches a date is its entry" {
  expect name_on("2027-03-14") == "Sunday pour"
  expect name_on(each("2027-03-07", "2027-03-21", "2027-03-26")) == "Rest days"
  expect name_on(each("2027-03-16", "2027-03-19", "2027-03-23")) == "Exams"
  expect name_on(each("2027-03-12", "2027-03-13", "2027-03-15", "2027-03-17", "2027-03-30")) is none
}

test "a holiday is also its day of the week, and a range includes its last date" {
  permit = json.decode<Permit>(dated_json.replace(`"sun", "holiday"`, `"sun"`))
  expect name_on("2027-03-26", permit) == "Exams"
}

test "each day's name is for that day of the week" {
  at = each(0..7)
  day = ["mon", "tue", "wed", "thu", "fri", "sat", "sun"][at]
  permit = json.decode<Permit>(dated_json.replace(`"sun", "holiday"`, `"` + day + `"`))
  for date in 0..7 {
    expect (name_on("2027-03-0{date + 1}", permit) == "Rest days") == (date == at)
  }
}

test "the first and last dates that can be planned have their days of the week" {
  expect name_on(each("1970-01-04", "9999-12-26")) == "Rest days"
  expect name_on(each("1970-01-01", "9999-12-31")) is none
}

// The path of the field at fault, or none if the permit is accepted.
fn fault(permit: Str) -> Text? {
  _ = json.decode<Permit>(permit) catch e { return e.path }
  none
}

test "a calendar or a holiday that's unclear is refused" {
  pour = `"first": "2027-03-14", "last": "2027-03-14",`
  (good, bad, path) = each(
    (`["2027-03-26"]`, `["2027-02-29"]`, "holidays[0]"),
    (`["2027-03-26"]`, `["2027-3-26"]`, "holidays[0]"),
    (`["2027-03-26"]`, `["2027-03-26T00:00"]`, "holidays[0]"),
    (`["2027-03-26"]`, `[20903]`, "holidays[0]"),
    (`["2027-03-26"]`, `["2027-03-26", "2027-03-26"]`, "holidays"),
    (`"Exams"`, `"Rest days"`, "neighbors[0].calendar"),
    (`"sun"`, `"sunday"`, "neighbors[0].calendar[1].days[0]"),
    (`"sun"`, `"holiday"`, "neighbors[0].calendar[1].days"),
    (`["tue", "fri"]`, `[]`, "neighbors[0].calendar[2].days"),
    (`"13:00"`, `"09:00"`, "neighbors[0].calendar[0].limits"),
    (`"2027-03-16"`, `"2027-03-32"`, "neighbors[0].calendar[2].first"),
    (`"2027-03-16"`, `"2027-03-27"`, "neighbors[0].calendar[2]"),
    (`"first": "2027-03-16",`, "", "neighbors[0].calendar[2]"),
    (`"last": "2027-03-26",`, "", "neighbors[0].calendar[2]"),
    (pour, "", "neighbors[0].calendar[0]"),
  )

  expect fault(dated_json.replace(good, bad)) == path
}

test "a permit has up to 400 holidays, and a calendar up to 50 entries" {
  extra = each(0, 1)
  dates = List.filled_by(400 + extra, day => Date.from_day_number(day))
  expect fault(dated_json.replace(`["2027-03-26"]`, json.encode(dates)))
    == if extra == 0 { none } else { "holidays" }

  entry = dated_permit().neighbors[0].calendar[0]
  more = List.filled_by(47 + extra, at => json.encode(Entry { ..entry, name: "{at}" })).join(",")
  expect fault(dated_json.replace(`"calendar": [`, `"calendar": [` + more + ","))
    == if extra == 0 { none } else { "neighbors[0].calendar" }
}

// The rest plan work on the dated site, through the server's routes.

test "a saw is judged by its date's limit" with scenarios {
  with_site(dated_json, (ann, site) => {
    for (day, passes, limit, entry) in [
      ("06", true, "75.00", ""),
      ("09", true, "75.00", ""),
      ("17", true, "75.00", ""),
      ("30", true, "75.00", ""),
      ("14", true, "75.00", "Sunday pour"),
      ("07", false, "65.00", "Rest days"),
      ("26", false, "65.00", "Rest days"),
      ("16", false, "70.00", "Exams"),
      ("19", false, "70.00", "Exams"),
    ] {
      plan = submit(ann, site, [running("saw", "{day}T10:00", "{day}T12:00")])
      report = ann.get("{plan}/assessment")
      expect report.json_at("passes") == "{passes}"
      expect ann.post("{plan}/trial", `{"changes": []}`).body == report.body

      timeline = ann.get("{plan}/timeline?neighbor=Flat")
      expect timeline.int_at("periods.size") == 1
      expect timeline.json_at("periods.0.level_db") == "72.03"
      expect timeline.json_at("periods.0.limit_db") == limit
      if entry == "" {
        expect not timeline.contains("calendar")
      } else {
        expect timeline.text_at("periods.0.calendar") == entry
      }

      if not passes {
        expect report.json_at("neighbors.0.failures") == timeline.json_at("periods")
      }

      expect ann.post("{plan}/booking", "").status() == if passes { 200 } else { 409 }
    }
  })
}

test "an entry begins at midnight, with its own last limit and a new period" with scenarios {
  (eve, day, limit, entry) =
    each(("06", "07", "55.00", "Rest days"), ("13", "14", "60.00", "Sunday pour"))
  with_site(dated_json, (ann, site) => {
    plan = submit(ann, site, [running("saw", "{eve}T23:00", "{day}T01:00")])
    timeline = ann.get("{plan}/timeline?neighbor=Flat")
    expect timeline.int_at("periods.size") == 2
    expect timeline.text_at("periods.0.end") == "2027-03-{day}T00:00"
    expect timeline.json_at("periods.0.limit_db") == "60.00"
    expect not timeline.json_at("periods.0").contains("calendar")
    expect timeline.json_at("periods.1.limit_db") == limit
    expect timeline.text_at("periods.1.calendar") == entry
  })
}

test "bookings, fixes and groups keep to a Sunday's limit" with scenarios {
  with_site(dated_json, (ann, site) => {
    plan = submit(ann, site, [running("saw", "07T10:00", "07T12:00")])
    refused = ann.post("{plan}/booking", "")
    expect refused.status() == 409 and refused.text_at("error") == "over_limit"

    fixes = ann.get("{plan}/fixes")
    expect fixes.json_at("alternatives")
      == `[{"activity":"saw","machine":"quiet saw"},{"activity":"saw","count":0}]`
    expect fixes.json_at("combined.changes") == `[{"activity":"saw","machine":"quiet saw"}]`

    wanted = `{"start": "2027-03-07T10:00", "end": "2027-03-07T12:00", "machines": [`
      + `{"name": "saw", "machine": "saw", "at": {"x": 0, "y": 0, "z": 1}}]}`
    expect ann.post("{site}/groups", wanted).json_at("too_loud") == `["saw"]`
    expect ann.post("{site}/groups", wanted.replace("03-07", "03-06")).json_at("too_loud") == "[]"
  })
}

test "a change to the holidays or to a calendar is a change of permit" with scenarios {
  (from, to) = each((`["2027-03-26"]`, `["2027-03-26", "2027-03-01"]`), (`"sun"`, `"mon"`))
  with_site(dated_json, (ann, site) => {
    plan = submit(ann, site, [running("saw", "10:00", "12:00")])
    expect ann.post("{plan}/booking", "").text_at("status") == "booked"
    kill()
    start([])
    expect ann.get(plan).text_at("status") == "booked"
    for same in [dated_json, ann.get(site).json_at("permit")[..]] {
      expect ann.put(site, site_json("Pier", same)).status() == 200
      expect ann.get(plan).text_at("status") == "booked"
    }

    expect ann.put(site, site_json("Pier", dated_json.replace(from, to))).status() == 200
    expect ann.get(plan).text_at("status") == "needs_recheck"
    expect ann.post("{plan}/booking", "").status() == 409
  })
}

test "a permit with a bad date, day or range gets 400" with scenarios {
  with_site(dated_json, (ann, site) => {
    for (good, bad, field) in [
      (`["2027-03-26"]`, `["2027-02-29"]`, "permit.holidays[0]"),
      (`"sun"`, `"sunday"`, "permit.neighbors[0].calendar[1].days[0]"),
      (`"last": "2027-03-14",`, "", "permit.neighbors[0].calendar[0]"),
    ] {
      reply = ann.put(site, site_json("Pier", dated_json.replace(good, bad)))
      expect reply.status() == 400 and reply.text_at("field") == field
    }
  })
}
