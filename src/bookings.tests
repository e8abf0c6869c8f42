import tasks
import server/scenarios { TestClient, kill, start }
import ./main
import ./samples { permit_json, running }
import ./scenes { add_site, hire, plan_json, sign_up, site_json, submit }

with scenarios

fn status_of(client: TestClient, plan: Str) -> Text { client.get(plan).text_at("status") }

// A saw makes 73 dB at the flats, so their limit of 75 dB has room for only one.
fn submit_saw(foreman: TestClient, site: Str) -> Text {
  submit(foreman, site, [running("saw", "09:00", "12:00")])
}

test "a booked plan takes its share of the budget, until it's canceled" {
  scenarios.run(main.main, () => {
    ann = sign_up("ann")
    site = add_site(ann)
    (fai, gus) = (hire(ann, site, "fai"), hire(ann, site, "gus"))
    (first, second) = (submit_saw(fai, site), submit_saw(gus, site))
    expect gus.get("{second}/assessment").json_at("passes") == "true"
    expect gus.post("{first}/booking", "").status() == 403
    expect fai.post("{first}/booking", "").text_at("status") == "booked"

    kill()
    start([])
    expect fai.get("{first}/assessment").json_at("passes") == "true"  // It isn't counted twice.
    expect gus.post("{second}/booking", "").text_at("error") == "over_limit"
    expect gus.get("{second}/assessment").contains(fai.get(first).text_at("id"))
    expect status_of(gus, second) == "draft"

    expect gus.delete("{first}/booking").status() == 403
    expect ann.delete("{first}/booking").status() == 204
    expect gus.post("{second}/booking", "").status() == 200
  })
}

test "a booked plan can't be edited" {
  scenarios.run(main.main, () => {
    ann = sign_up("ann")
    plan = submit_saw(ann, add_site(ann))
    expect ann.post("{plan}/booking", "").status() == 200
    louder = plan_json([running("breaker", "09:00", "12:00")])
    expect ann.put(plan, louder).text_at("error") == "plan_booked"
  })
}

test "after the permit changes, a booked plan needs a recheck, and still counts" {
  scenarios.run(main.main, () => {
    ann = sign_up("ann")
    site = add_site(ann)
    (first, second) = (submit_saw(ann, site), submit_saw(ann, site))
    expect ann.post("{first}/booking", "").status() == 200
    expect ann.put(site, site_json("Renamed")).status() == 200
    expect status_of(ann, first) == "booked"

    expect ann.put(site, site_json("Pier", permit_json.replace("75", "72"))).status() == 200
    expect status_of(ann, first) == "needs_recheck"
    expect ann.post("{first}/booking", "").status() == 409

    expect ann.put(site, site_json("Pier")).status() == 200
    expect ann.post("{second}/booking", "").status() == 409
    expect ann.post("{first}/booking", "").text_at("status") == "booked"
  })
}

test "when foremen race for the last of the budget, one of them gets it" {
  scenarios.run(main.main, () => {
    ann = sign_up("ann")
    site = add_site(ann)
    foremen = ["fai", "gus", "hon"].map(name => hire(ann, site, name))
    paths = foremen.map(foreman => submit_saw(foreman, site))
    statuses = simulate(
      only: [],
      () => tasks.map_index(3, i => foremen[i].post("{paths[i]}/booking", "").status()),
    )
    expect statuses.sorted() == [200, 409, 409]
  })
}

test "a plan that's made too loud while it's being booked isn't left booked" {
  scenarios.run(main.main, () => {
    ann = sign_up("ann")
    site = add_site(ann)
    plan = submit_saw(ann, site)
    (path, body) = each(
      (plan, plan_json([running("breaker", "09:00", "12:00")])),
      (site, site_json("Pier", permit_json.replace("75", "72"))),
    )

    _ = simulate(only: [], () => tasks.map_index(2, i => {
      if i == 0 { ann.post("{plan}/booking", "") } else { ann.put(path, body) }
    }))

    passes = ann.get("{plan}/assessment").json_at("passes") == "true"
    expect (status_of(ann, plan) == "booked") == passes
  })
}

test "whatever fails, an acknowledged booking is kept, and the budget isn't given twice" {
  scenarios.run(main.main, () => {
    ann = sign_up("ann")
    site = add_site(ann)
    paths = [submit_saw(ann, site), submit_saw(ann, site)]
    replies = simulate(() => tasks.map_index(2, i => ann.post("{paths[i]}/booking", "")))
    for i, reply in replies {
      if reply.end is :status(200) { expect status_of(ann, paths[i]) == "booked" }
    }

    expect paths.count(path => status_of(ann, path) == "booked") <= 1
  })
}
