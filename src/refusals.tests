// Refusals, which have to tell people what to do.
import server/scenarios
import ./main
import ./samples { permit_json, running }
import ./scenes { add_site, book, hire, move_to, plan_json, sign_up, site_json, submit }

with scenarios

test "a foreman is told who may change another's plan, and who may change the site" {
  scenarios.run(main.main, () => {
    ann = sign_up("ann")
    site = add_site(ann)
    (bob, gus) = (hire(ann, site, "bob"), hire(ann, site, "gus"))
    work = [running("saw", "09:00", "10:00")]
    plan = book(bob, site, work)
    for reply in [
      gus.put(plan, plan_json(work)),
      gus.delete(plan),
      gus.post("{plan}/booking", ""),
      move_to(gus, plan, "2027-03-01T11:00"),
      gus.delete("{plan}/booking"),
    ] {
      expect reply.status() == 403 and reply.text_at("error") == "not_allowed"
      expect reply.text_at("message") == "Only the plan's author or the officer may do that."
    }

    for reply in [gus.put(site, site_json("Mine")), gus.delete("{site}/foremen/bob")] {
      expect reply.status() == 403 and reply.text_at("error") == "not_allowed"
      expect reply.text_at("message") == "Only the officer may do that."
    }
  })
}

test "an officer is told which machine is in use, and by which plan" {
  scenarios.run(main.main, () => {
    ann = sign_up("ann")
    site = add_site(ann)
    plan = submit(hire(ann, site, "bob"), site, [running("saw", "09:00", "10:00")])
    id = ann.get(plan).text_at("id")
    reply = ann.put(site, site_json("Pier", permit_json.replace("saw", "drill")))
    expect reply.status() == 409 and reply.text_at("error") == "machine_in_use"
    expect reply.text_at("message") == "Plan {id} uses \"saw\", which this permit leaves out."
  })
}
