import server/scenarios
import ./samples { dated_json, permit_json, running, saw }
import ./scenes { hire, plan_json, site_json, submit, with_site }

with scenarios

test "plans are listed newest first, a page at a time, without their activities" {
  with_site(dated_json, (ann, site) => {
    for name in ["First", "Second", "Third"] {
      _ = submit(ann, site, [saw("A", "10:00", "12:00")], name)
    }

    page = ann.get("{site}/plans?limit=2")
    expect page.int_at("plans.size") == 2
    expect page.text_at("plans.0.name") == "Third" and page.text_at("plans.1.name") == "Second"
    rest = ann.get("{site}/plans?limit=2&from={page.text_at("next").percent_encode()}")
    expect rest.int_at("plans.size") == 1 and rest.text_at("plans.0.name") == "First"
    expect not rest.body.contains(`"next"`)
    expect not page.contains("activities") and not rest.contains("activities")

    for (limit, status) in [(200, 200), (0, 400), (201, 400)] {
      expect ann.get("{site}/plans?limit={limit}").status() == status
    }
  })
}

test "a foreman stores plans, and can change only their own" {
  with_site(permit_json, (ann, site) => {
    (fai, gus) = (hire(ann, site, "fai"), hire(ann, site, "gus"))
    plan = submit(fai, site, [running("saw", "09:00", "12:00")])
    longer = plan_json([running("saw", "09:00", "02T12:00")])
    expect gus.put(plan, longer).status() == 403 and gus.delete(plan).status() == 403
    expect ann.put(plan, longer).text_at("author") == "fai"
    expect gus.get("{site}/plans").text_at("plans.0.end") == "2027-03-02T12:00"
    expect gus.get(plan).text_at("activities.0.machine") == "saw"

    without_saw = site_json("Pier", permit_json.replace("saw", "drill"))
    expect ann.put(site, without_saw).text_at("error") == "machine_in_use"
    expect fai.delete(plan).status() == 204
    expect ann.put(site, without_saw).status() == 200
  })
}

test "a plan that can't be assessed is refused" {
  with_site(permit_json, (ann, site) => {
    good = plan_json([running("saw", "09:00", "12:00"), running("crusher", "13:00", "14:00")])
    for (from, to, field) in [
      ("saw", "drill", "activities[0].machine"),
      ("T12:00", "T09:00", "activities[0]"),
      ("crusher", "saw", "activities"),
      ("03-01T14:00", "04-01T09:01", "activities"),
    ] {
      reply = ann.post("{site}/plans", good.replace(from, to))
      expect reply.status() == 400 and reply.text_at("field") == field
    }

    expect ann.post("{site}/plans", good.replace("03-01T14:00", "04-01T09:00")).status() == 201
  })
}
