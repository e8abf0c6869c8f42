import server/scenarios
import ./samples { dated_json, running }
import ./scenes { submit, with_site }

with scenarios

test "a trial with nothing left on has no levels, and a plan that passes needs no fixes" {
  with_site(dated_json, (ann, site) => {
    plan = submit(ann, site, [running("saw", "10:00", "12:00")])
    silent = ann.post("{plan}/trial", `{"changes": [{"activity": "saw", "count": 0}]}`)
    expect silent.json_at("passes") == "true"
    expect silent.json_at("neighbors.0")
      == `{"name":"Flat","passes":true,"failing_minutes":0,"failing_periods":0,"failures":[]}`

    fixes = ann.get("{plan}/fixes")
    expect fixes.json_at("alternatives") == "[]" and fixes.json_at("combined.changes") == "[]"
    expect fixes.json_at("combined.assessment") == ann.get("{plan}/assessment").body
    expect fixes.json_at("combined.assessment.neighbors.0.loudest_db") == "72.03"
    expect fixes.json_at("combined.assessment.neighbors.0.margin_db") == "2.97"
  })
}
