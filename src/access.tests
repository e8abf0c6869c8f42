import server/scenarios
import ./samples { permit_json, running }
import ./scenes { book, hire, move_to, plan_json, sign_up, site_json, submit, with_site }

with scenarios

test "a foreman is told who may change another's plan, and who may change the site" {
  with_site(permit_json, (ann, site) => {
    (bob, gus) = (hire(ann, site, "bob"), hire(ann, site, "gus"))
    work = [running("saw", "09:00", "10:00")]
    plan = book(bob, site, work)
    for reply in [
      gus.put(plan, plan_json(work)),
      gus.delete(plan),
      gus.post("{plan}/booking", ""),
      move_to(gus, plan, "2027-03-01T11:00"),
      gus.delete("{plan}/booking"),
    ] {
      expect reply.status() == 403 and reply.text_at("error") == "not_allowed"
      expect reply.text_at("message") == "Only the plan's author or the officer may do that."
    }

    for reply in [gus.put(site, site_json("Mine")), gus.delete("{site}/foremen/bob")] {
      expect reply.status() == 403 and reply.text_at("error") == "not_allowed"
      expect reply.text_at("message") == "Only the officer may do that."
    }
  })
}

test "a refusal names just the people who could have done it" {
  (method, target, body): (Str, Str, Text) = each(
    ("PUT", "SITE", site_json("Tower")),
    ("DELETE", "SITE", ""),
    ("PUT", "SITE/foremen/hon", ""),
    ("PUT", "PLAN", plan_json([running("saw", "10:00", "11:00")])),
    ("DELETE", "PLAN", ""),
    ("POST", "PLAN/booking", ""),
    ("DELETE", "PLAN/booking", ""),
    ("POST", "PLAN/move", `{"start": "2027-03-01T11:00"}`),
  )

  role = each("author", "officer")
  with_site(permit_json, (ann, site) => {
    _ = sign_up("hon")
    (bob, gus) = (hire(ann, site, "bob"), hire(ann, site, "gus"))
    plan = submit(bob, site, [running("saw", "09:00", "10:00")])
    path = target.replace("SITE", site).replace("PLAN", plan)
    message = gus.call(method, path, body).text_at("message")
    asked = if role == "author" { bob } else { ann }
    expect message.contains(role) == (asked.call(method, path, body).status() < 300)
  })
}
