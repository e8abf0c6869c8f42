import server/scenarios
import ./samples { dated_json, permit_json, running, two_machines }
import ./scenes { site_json, submit, with_site }

with scenarios

test "a trial with nothing left on has no levels, and a plan that passes needs no fixes" {
  with_site(dated_json, (ann, site) => {
    plan = submit(ann, site, [running("saw", "10:00", "12:00")])
    silent = ann.post("{plan}/trial", `{"changes": [{"activity": "saw", "count": 0}]}`)
    expect silent.json_at("passes") == "true"
    expect silent.json_at("neighbors.0")
      == `{"name":"Flat","passes":true,"failing_minutes":0,"failing_periods":0,"failures":[]}`

    fixes = ann.get("{plan}/fixes")
    expect fixes.json_at("alternatives") == "[]" and fixes.json_at("combined.changes") == "[]"
    expect fixes.json_at("combined.assessment") == ann.get("{plan}/assessment").body
    expect fixes.json_at("combined.assessment.neighbors.0.loudest_db") == "72.03"
    expect fixes.json_at("combined.assessment.neighbors.0.margin_db") == "2.97"
  })
}

test "a plan is assessed by the permit as it is now" {
  with_site(permit_json, (ann, site) => {
    plan = submit(ann, site, [running("saw", "18:00", "20:00")])
    report = ann.get("{plan}/assessment")
    expect report.json_at("passes") == "false"
    expect report.text_at("neighbors.0.failures.0.start") == "2027-03-01T19:00"
    expect report.json_at("neighbors.0.failures.0.margin_db") == "-8.00"
    expect ann.get("{plan}/timeline?neighbor=Flats").int_at("periods.size") == 2
    expect ann.get("{plan}/timeline?neighbor=Zoo").status() == 400

    expect ann.put(site, site_json("Pier", permit_json.replace("19:00", "20:00"))).status() == 200
    expect ann.get("{plan}/assessment").json_at("passes") == "true"
  })
}

test "a fix that's offered passes as a trial" {
  with_site(permit_json, (ann, site) => {
    plan = submit(ann, site, [running("breaker", "09:00", "10:00")])
    changes = ann.get("{plan}/fixes").json_at("combined.changes")
    expect changes == `[{"activity":"breaker","machine":"muffled breaker"}]`
    expect ann.post("{plan}/trial", "\{\"changes\": {changes}}").json_at("passes") == "true"
  })
}

test "groups of machines fit in what the booked plans leave" {
  with_site(permit_json, (ann, site) => {
    plan = submit(ann, site, [running("saw", "11:00", "13:00")])
    expect ann.post("{site}/groups", two_machines).json_at("groups") == `[["cutting","lights"]]`
    expect ann.post("{plan}/booking", "").status() == 200
    expect ann.post("{site}/groups", two_machines).json_at("groups") == `[["lights"]]`

    expect ann.post("{site}/groups", two_machines.replace("saw", "x")).text_at("field")
      == "machines[0].machine"
    expect ann.post("{site}/groups", two_machines.replace("12:00", "09:00")).status() == 400
  })
}
