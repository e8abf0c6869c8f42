// Leaving and changing a password, as the server's routes report it.
import json
import tasks
import server/scenarios { Reply, TestClient, anonymous, as_user, day, kill, start, wait }
import ./samples { dated_json, permit_json, running }
import ./scenes {
  add_site, book, hire, send_login, sign_up, site_json, with_ann, with_server, with_site,
}

with scenarios

test "an officer can't delete their account while they have a site, and a foreman can" {
  with_site(permit_json, (ann, site) => {
    bob = hire(ann, site, "bob")
    plan = book(bob, site, [running("saw", "09:00", "12:00")])
    shown = ann.get(plan).body

    refused = ann.delete("/me")
    expect refused.status() == 409 and refused.text_at("error") == "has_sites"
    wait(1m)
    expect ann.get(plan).body == shown
    kill()
    start([])
    expect ann.get(plan).body == shown and bob.get(plan).text_at("status") == "booked"

    expect bob.delete("/me").status() == 204
    wait(1m)
    expect bob.get("/sites").status() == 401
    expect ann.get(plan).text_at("status") == "booked"
    expect ann.get("{site}/foremen").int_at("foremen.size") == 0

    expect ann.delete(site).status() == 204
    expect ann.delete("/me").status() == 204
    expect ann.get("/sites").status() == 401
  })
}

test "someone who takes a deleted account's name doesn't get its site or its plans" {
  with_site(dated_json, (ann, site) => {
    bob = hire(ann, site, "bob")
    plan = book(bob, site, [running("saw", "10:00", "12:00")])
    expect bob.delete("/me").status() == 204
    expect ann.get(plan).text_at("status") == "booked" and not ann.get(plan).contains("author")

    namesake = sign_up("bob")
    expect namesake.get(plan).status() == 404
    expect ann.put("{site}/foremen/bob", "").status() == 204
    expect namesake.delete("{plan}/booking").status() == 403
    expect ann.delete("{plan}/booking").status() == 204
  })
}

test "the password doesn't let an officer leave until their last site is deleted" {
  with_ann(ann => {
    sites = [add_site(ann), add_site(ann)]
    wait(day)
    expect ann.delete("/me").status() == 403
    expect ann.call("DELETE", "/me", `{"password":"not her password"}`).status() == 403
    for site in sites {
      expect ann.call("DELETE", "/me", `{"password":"ann password"}`).status() == 409
      expect ann.delete(site).status() == 204
    }

    expect ann.call("DELETE", "/me", `{"password":"ann password"}`).status() == 204
  })
}

test "of creating a site and deleting the account at once, just one is done" {
  with_ann(ann => {
    statuses = simulate(only: [], () => tasks.map_index(2, i => {
      if i == 0 {
        ann.post("/sites", site_json("Pier")).status()
      } else {
        ann.delete("/me").status()
      }
    }))

    expect statuses == [201, 409] or statuses == [401, 204]
    if statuses[0] == 201 { expect ann.get("/sites").int_at("sites.size") == 1 }
  })
}

fn send_change(client: TestClient, password: Str, new_password: Str) -> Reply {
  client.post(
    "/password",
    json.object().put("password", password).put("new_password", new_password).finish(),
  )
}

fn is_let_in(client: TestClient) -> Bool {
  status = client.get("/sites").status()
  expect status == 200 or status == 401
  status == 200
}

test "a new password ends the old one and every earlier token, and nobody else's" {
  with_ann(first => {
    earlier = [first, scenes.log_in("ann"), scenes.log_in("ann")]
    (site, bo) = (add_site(earlier[0]), sign_up("bo"))
    login = send_login("/login", "ann", "ann password")
    changed = send_change(earlier[1], "ann password", "a better password")
    expect changed.status() == 200
    expect changed.body.replace(changed.text_at("token"), login.text_at("token")) == login.body

    ann = as_user("ann").with_login(changed)
    for _ in 0..2 {
      expect not earlier.any(client => is_let_in(client))
      expect send_login("/login", "ann", "ann password").status() == 401
      expect send_login("/login", "ann", "a better password").status() == 200
      expect ann.put(site, site_json("Renamed")).status() == 200
      expect is_let_in(bo)
      kill()
      start([])
    }
  })
}

test "a change of password that's refused changes nothing" {
  with_ann(ann => {
    tokens = [ann, scenes.log_in("ann")]
    wrong = send_change(tokens[1], "not her password", "a better password")
    expect wrong.status() == 403 and wrong.text_at("error") == "bad_password"
    expect send_change(anonymous(), "ann password", "a better password").status() == 401
    expect tokens[1].post("/password", `{"new_password": "a better password"}`).status() == 400
    expect tokens[1].post("/password", `{"password": "ann password"}`).status() == 400

    weak: List<Text> = ["abc", "", "7 chars", "password", "12345678", "x".repeat(4097)]
    for password in weak {
      expect send_login("/join", "bo", password).status() == 400
      expect send_change(tokens[1], "ann password", password).status() == 400
    }

    expect tokens.all(client => is_let_in(client))
    expect send_login("/login", "ann", "a better password").status() == 401
    expect send_login("/login", "ann", "ann password").status() == 200
  })
}

test "a new password is refused just if joining under that name would refuse it" {
  (name, password) = each(
    ("Ann Chan", "Ann Chan"),
    ("Ann Chan", "ANN CHAN"),
    ("Ann Chan", " ann chan\u{3000}"),
    ("Ann Chan", "Ann  Chan"),
    ("Ann Chan", "Ann Chan\u{0}"),
    ("Ann Chan", "bo cheung"),
    ("Élise Chan", "E\u{301}lise Chan"),
    ("Strauß Bau", "STRAUSS BAU"),
    ("İpek Chan", "ipek chan"),
    ("Işık Chan", "IŞIK CHAN"),
    ("ﬁona Chan", "fiona chan"),
  )

  with_server(() => {
    expect send_login("/join", "bo cheung", "a long password").status() == 200
    joined = send_login("/join", name, password)
    if joined.status() == 200 {
      expect as_user("joined").with_login(joined).delete("/me").status() == 204
    }

    ann = as_user("ann").with_login(send_login("/join", name, "a long password"))
    expect send_change(ann, "a long password", password).status() == joined.status()
    expect is_let_in(ann) == (joined.status() == 400)
  })
}

test "a thief who logs in while the password is being changed is left with no way in" {
  with_ann(ann => {
    replies = simulate(only: [], () => tasks.map_index(2, i => {
      if i == 0 {
        send_change(ann, "ann password", "a better password")
      } else {
        send_login("/login", "ann", "ann password")
      }
    }))

    expect is_let_in(as_user("ann").with_login(replies[0]))
    if replies[1].status() != 401 {
      expect not is_let_in(as_user("thief").with_login(replies[1]))
    }
  })
}

test "of two changes of password at once, just one is made" {
  with_ann(ann => {
    tokens = [ann, scenes.log_in("ann")]
    replies = simulate(only: [], () => tasks.map_index(2, i => {
      send_change(tokens[i], "ann password", "new password {i}")
    }))

    expect replies.count(reply => reply.status() == 200) == 1
    for i, reply in replies {
      expect (send_login("/login", "ann", "new password {i}").status() == 200)
        == (reply.status() == 200)
    }
  })
}

test "whatever fails, a password and its tokens end together, and do once that's acknowledged" {
  with_ann(ann => {
    reply = simulate(() => send_change(ann, "ann password", "a better password"))
    is_changed = send_login("/login", "ann", "a better password").status() == 200
    expect send_login("/login", "ann", "ann password").status()
      == if is_changed { 401 } else { 200 }
    expect is_let_in(ann) == not is_changed
    if reply.end is :status(200) { expect is_changed }
  })
}

test "an email address isn't a name, since no officer could take it on" {
  with_server(() => {
    expect send_login("/join", "chan@example.com").status() == 400
    expect anonymous()
        .post("/login", "name=chan@example.com&password=a+long+password", :form)
        .status()
      == 401
  })
}

test "an old session needs the password to delete the account" {
  with_ann(ann => {
    wait(day)
    expect ann.delete("/me").status() == 403
    expect ann.call("DELETE", "/me", `{"password":"ann password"}`).status() == 204
  })
}
