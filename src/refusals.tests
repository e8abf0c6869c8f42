// Refusals, which have to tell people what to do.
import json
import random
import server/scenarios { Reply, TestClient }
import ./names { Name }
import ./permit { Machine, Machines, Permit }
import ./plan { Activity }
import ./samples { permit_json, running, sample_permit, saw }
import ./scenes { book, hire, move_to, plan_json, sign_up, site_json, submit, with_site }

with scenarios

test "a foreman is told who may change another's plan, and who may change the site" {
  with_site(permit_json, (ann, site) => {
    (bob, gus) = (hire(ann, site, "bob"), hire(ann, site, "gus"))
    work = [running("saw", "09:00", "10:00")]
    plan = book(bob, site, work)
    for reply in [
      gus.put(plan, plan_json(work)),
      gus.delete(plan),
      gus.post("{plan}/booking", ""),
      move_to(gus, plan, "2027-03-01T11:00"),
      gus.delete("{plan}/booking"),
    ] {
      expect reply.status() == 403 and reply.text_at("error") == "not_allowed"
      expect reply.text_at("message") == "Only the plan's author or the officer may do that."
    }

    for reply in [gus.put(site, site_json("Mine")), gus.delete("{site}/foremen/bob")] {
      expect reply.status() == 403 and reply.text_at("error") == "not_allowed"
      expect reply.text_at("message") == "Only the officer may do that."
    }
  })
}

test "an officer is told which machine is in use, and by which plan" {
  with_site(permit_json, (ann, site) => {
    plan = submit(hire(ann, site, "bob"), site, [running("saw", "09:00", "10:00")])
    id = ann.get(plan).text_at("id")
    reply = ann.put(site, site_json("Pier", permit_json.replace("saw", "drill")))
    expect reply.status() == 409 and reply.text_at("error") == "machine_in_use"
    expect reply.text_at("message") == "Plan {id} uses \"saw\", which this permit leaves out."
  })
}

test "a refusal names just the people who could have done it" {
  (method, target, body): (Str, Str, Text) = each(
    ("PUT", "SITE", site_json("Tower")),
    ("DELETE", "SITE", ""),
    ("PUT", "SITE/foremen/hon", ""),
    ("PUT", "PLAN", plan_json([running("saw", "10:00", "11:00")])),
    ("DELETE", "PLAN", ""),
    ("POST", "PLAN/booking", ""),
    ("DELETE", "PLAN/booking", ""),
    ("POST", "PLAN/move", `{"start": "2027-03-01T11:00"}`),
  )

  role = each("author", "officer")
  with_site(permit_json, (ann, site) => {
    _ = sign_up("hon")
    (bob, gus) = (hire(ann, site, "bob"), hire(ann, site, "gus"))
    plan = submit(bob, site, [running("saw", "09:00", "10:00")])
    path = target.replace("SITE", site).replace("PLAN", plan)
    message = gus.call(method, path, body).text_at("message")
    asked = if role == "author" { bob } else { ann }
    expect message.contains(role) == (asked.call(method, path, body).status() < 300)
  })
}

test "whatever machines are called, the one that's named is left out, and the plan uses it" (
  seed: u64,
  name: Name,
) {
  var rng = random.new(seed)
  odd: List<Name> = [name, `8" \ saw`, "\{plan}", "\{machine}", "new\nline", "鋸".repeat(80)]
  machines = Set.of(odd).keys().map(it => Machine { name: it, kind: "saw", sound_power_db: 90 })
  with_site(permit_json, (ann, site) => {
    expect put_machines(ann, site, machines).status() == 200
    var uses = List<(Text, Text)>()
    for _ in 0..3 {
      work = List.filled_by(2, at => {
        machine = machines[rng.below(machines.size)].name
        Activity { ..saw("{at}", "09:00", "10:00"), machine }
      })

      id = ann.get(submit(ann, site, work)).text_at("id")
      for it in work { uses.push((id, it.machine)) }
    }

    kept = machines.filter(_ => rng.below(3) > 0)
    missing = uses.filter(((_, machine)) => kept.all(it => it.name != machine))
    reply = put_machines(ann, site, kept)
    expect reply.status() == if missing.is_empty() { 200 } else { 409 }
    if missing.is_empty() { return }
    message = reply.text_at("message")
    expect missing.any(
      ((id, machine)) => message.contains(id) and message.contains("\"{machine}\"")
    )
  })
}

fn put_machines(officer: TestClient, site: Str, machines: Machines) -> Reply {
  officer.put(site, site_json("Pier", json.encode(Permit { ..sample_permit(), machines })))
}
