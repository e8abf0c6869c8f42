import json
import random
import server/scenarios { Reply, TestClient, kill, start }
import ./names { Name }
import ./permit { Machine, Machines, Permit }
import ./plan { Activity }
import ./samples { permit_json, running, sample_permit, saw }
import ./scenes { add_site, hire, site_json, submit, with_ann, with_site }

with scenarios

test "a site is made once for each idempotency key, even across a crash" {
  with_ann(ann => {
    keyed = ann.with_header("idempotency-key", "k")
    site = add_site(keyed)
    kill()
    start([])
    expect add_site(keyed) == site
    expect ann.get("/sites").int_at("sites.size") == 1
  })
}

test "an officer stores, changes and deletes a permit" {
  with_site(permit_json, (ann, site) => {
    expect ann.get(site).text_at("permit.neighbors.0.limits.1.from") == "19:00"

    expect ann.put(site, site_json("Pier", permit_json.replace("19:00", "18:30"))).status() == 200
    refused = ann.put(site, site_json("Pier", permit_json.replace("19:00", "25:00")))
    expect refused.status() == 400
    expect refused.text_at("field") == "permit.neighbors[0].limits[1].from"
    expect ann.get(site).text_at("permit.neighbors.0.limits.1.from") == "18:30"

    expect ann.delete(site).status() == 204
    expect ann.get(site).status() == 404
  })
}

test "an officer is told which machine is in use, and by which plan" {
  with_site(permit_json, (ann, site) => {
    plan = submit(hire(ann, site, "bob"), site, [running("saw", "09:00", "10:00")])
    id = ann.get(plan).text_at("id")
    reply = ann.put(site, site_json("Pier", permit_json.replace("saw", "drill")))
    expect reply.status() == 409 and reply.text_at("error") == "machine_in_use"
    expect reply.text_at("message") == "Plan {id} uses \"saw\", which this permit leaves out."
  })
}

test "whatever machines are called, the one that's named is left out, and the plan uses it" (
  seed: u64,
  name: Name,
) {
  var rng = random.new(seed)
  odd: List<Name> = [name, `8" \ saw`, "\{plan}", "\{machine}", "new\nline", "鋸".repeat(80)]
  machines = Set.of(odd).keys().map(it => Machine { name: it, kind: "saw", sound_power_db: 90 })
  with_site(permit_json, (ann, site) => {
    expect put_machines(ann, site, machines).status() == 200
    var uses = List<(Text, Text)>()
    for _ in 0..3 {
      work = List.filled_by(2, at => {
        machine = machines[rng.below(machines.size)].name
        Activity { ..saw("{at}", "09:00", "10:00"), machine }
      })

      id = ann.get(submit(ann, site, work)).text_at("id")
      for it in work { uses.push((id, it.machine)) }
    }

    kept = machines.filter(_ => rng.below(3) > 0)
    missing = uses.filter(((_, machine)) => kept.all(it => it.name != machine))
    reply = put_machines(ann, site, kept)
    expect reply.status() == if missing.is_empty() { 200 } else { 409 }
    if missing.is_empty() { return }
    message = reply.text_at("message")
    expect missing.any(
      ((id, machine)) => message.contains(id) and message.contains("\"{machine}\"")
    )
  })
}

fn put_machines(officer: TestClient, site: Str, machines: Machines) -> scenarios.Reply {
  officer.put(site, site_json("Pier", json.encode(Permit { ..sample_permit(), machines })))
}
