// Leaving, as the server's routes report it.
import tasks
import server/scenarios { day, kill, start, wait }
import ./main
import ./samples { running }
import ./scenes { add_site, book, hire, sign_up, site_json }

with scenarios

test "an officer can't delete their account while they have a site, and a foreman can" {
  scenarios.run(main.main, () => {
    ann = sign_up("ann")
    site = add_site(ann)
    bob = hire(ann, site, "bob")
    plan = book(bob, site, [running("saw", "09:00", "12:00")])
    shown = ann.get(plan).body

    refused = ann.delete("/me")
    expect refused.status() == 409 and refused.text_at("error") == "has_sites"
    wait(1m)
    expect ann.get(plan).body == shown
    kill()
    start([])
    expect ann.get(plan).body == shown and bob.get(plan).text_at("status") == "booked"

    expect bob.delete("/me").status() == 204
    wait(1m)
    expect bob.get("/sites").status() == 401
    expect ann.get(plan).text_at("status") == "booked"
    expect ann.get("{site}/foremen").int_at("foremen.size") == 0

    expect ann.delete(site).status() == 204
    expect ann.delete("/me").status() == 204
    expect ann.get("/sites").status() == 401
  })
}

test "the password doesn't let an officer leave until their last site is deleted" {
  scenarios.run(main.main, () => {
    ann = sign_up("ann")
    sites = [add_site(ann), add_site(ann)]
    wait(day)
    expect ann.delete("/me").status() == 403
    expect ann.call("DELETE", "/me", `{"password":"not her password"}`).status() == 403
    for site in sites {
      expect ann.call("DELETE", "/me", `{"password":"ann password"}`).status() == 409
      expect ann.delete(site).status() == 204
    }

    expect ann.call("DELETE", "/me", `{"password":"ann password"}`).status() == 204
  })
}

test "of creating a site and deleting the account at once, just one is done" {
  scenarios.run(main.main, () => {
    ann = sign_up("ann")
    statuses = simulate(only: [], () => tasks.map_index(2, i => {
      if i == 0 {
        ann.post("/sites", site_json("Pier")).status()
      } else {
        ann.delete("/me").status()
      }
    }))

    expect statuses == [201, 409] or statuses == [401, 204]
    if statuses[0] == 201 { expect ann.get("/sites").int_at("sites.size") == 1 }
  })
}
