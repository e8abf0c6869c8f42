// Moving plans, as the server's route does it.
import tasks
import server/scenarios { Reply, TestClient, kill, start }
import ./plan { Activity }
import ./samples { dated_json, saw }
import ./scenes {
  book, hire, move_to, plan_json, sign_up, site_json, submit, try_booking, with_site,
}

with scenarios

fn a() -> Activity { saw("A", "10:00", "12:00") }

fn b() -> Activity { saw("B", "15:00", "16:00") }

// A plan's status, start and end, with 1 March and the year left out. `at` is its place in a list.
fn summary(reply: Reply, at: Str = "") -> Text {
  "{reply.text_at("{at}status")} from {reply.text_at("{at}start")} to {reply.text_at("{at}end")}"
    .replace("2027-03-01T", "")
    .replace("2027-", "")
}

fn has_work(reply: Reply, work: List<Activity>) -> Bool {
  reply.json_at("activities") == json.encode(work)
}

test "a draft moves as a whole, and stays a draft" {
  with_site(dated_json, (ann, site) => {
    plan = submit(ann, site, [a(), b()], "Slab")
    reply = move_to(ann, plan, "2027-03-02T08:00")
    expect reply.status() == 200 and reply.body == ann.get(plan).body
    expect has_work(reply, [saw("A", "02T08:00", "02T10:00"), saw("B", "02T13:00", "02T14:00")])
    expect summary(reply) == "draft from 03-02T08:00 to 03-02T14:00"
    expect summary(ann.get("{site}/plans"), "plans.0.") == summary(reply)
    expect plan == "{site}/plans/{reply.text_at("id")}" and reply.text_at("name") == "Slab"
  })
}

test "the named activities move, and the others stay put and keep their place in the list" {
  with_site(dated_json, (ann, site) => {
    plan = submit(ann, site, [a(), b()])
    reply = move_to(ann, plan, "2027-03-01T07:00", ["B"])
    expect has_work(reply, [a(), saw("B", "07:00", "08:00")])
    expect summary(reply) == "draft from 07:00 to 12:00"
    expect has_work(move_to(ann, plan, "2027-03-01T08:00"), [
      saw("A", "11:00", "13:00"),
      saw("B", "08:00", "09:00"),
    ])
  })
}

test "a draft may be moved into the past, and to where it fails" {
  with_site(dated_json, (ann, site) => {
    plan = submit(ann, site, [a()])
    expect summary(move_to(ann, plan, "1970-01-01T00:00"))
      == "draft from 1970-01-01T00:00 to 1970-01-01T02:00"
    expect ann.get("{plan}/assessment").json_at("passes") == "false"
  })
}

test "a move can't spread a plan over more than 31 days, or end it beyond the year 9999" {
  (names, too_late, latest): (List<Text>, Str, Str) = each(
    (["B"], "2027-04-01T09:01", "2027-04-01T09:00"),
    ([], "9999-12-31T18:00", "9999-12-31T17:59"),
  )

  with_site(dated_json, (ann, site) => {
    plan = submit(ann, site, [a(), b()])
    before = ann.get(plan).body
    refused = move_to(ann, plan, too_late, names)
    expect refused.status() == 400 and refused.text_at("field") == "start"
    expect ann.get(plan).body == before
    expect move_to(ann, plan, latest, names).status() == 200
  })
}

test "only its author or the officer moves a plan, which keeps its author" {
  with_site(dated_json, (ann, site) => {
    (fai, gus) = (hire(ann, site, "fai"), hire(ann, site, "gus"))
    plan = submit(fai, site, [a()])
    expect move_to(gus, plan, "2027-03-01T13:00").status() == 403
    expect move_to(sign_up("bo"), plan, "2027-03-01T13:00").status() == 404
    expect move_to(ann, "{site}/plans/unknown", "2027-03-01T13:00").status() == 404
    expect has_work(fai.get(plan), [a()])

    reply = move_to(ann, plan, "2027-03-01T13:00")
    expect reply.status() == 200 and reply.text_at("author") == "fai"
    expect summary(move_to(fai, plan, "2027-03-01T14:00")) == "draft from 14:00 to 16:00"
  })
}

test "a move needs a start, and different names from the plan" {
  with_site(dated_json, (ann, site) => {
    plan = submit(ann, site, [a()])
    for (body, field) in [
      (`{}`, "start"),
      (`{"start": "2027-02-29T10:00"}`, "start"),
      (`{"start": "2027-03-01T13:00", "activities": []}`, "activities"),
      (`{"start": "2027-03-01T13:00", "activities": ["A", "A"]}`, "activities"),
      (`{"start": "2027-03-01T13:00", "activities": ["A", "B"]}`, "activities[1]"),
    ] {
      reply = ann.post("{plan}/move", body)
      expect reply.status() == 400 and reply.text_at("field") == field
    }

    expect has_work(ann.get(plan), [a()])
  })
}

fn failing_level(client: TestClient, plan: Str) -> Text {
  client.get("{plan}/assessment").json_at("neighbors.0.failures.0.level_db")
}

test "a booking goes with its plan, and frees the times that it left" {
  with_site(dated_json, (ann, site) => {
    (first, second) = (book(ann, site, [a()]), submit(ann, site, [a()]))
    expect failing_level(ann, second) == "75.05"
    reply = move_to(ann, first, "2027-03-01T13:00")
    expect summary(reply) == "booked from 13:00 to 15:00" and reply.body == ann.get(first).body

    expect summary(ann.get(second)) == "draft from 10:00 to 12:00"
    expect ann.get("{second}/assessment").json_at("passes") == "true"
    expect ann.post("{second}/booking", "").status() == 200
    expect failing_level(ann, submit(ann, site, [saw("A", "14:00", "15:00")])) == "75.05"

    kill()
    start([])
    expect summary(ann.get(first)) == "booked from 13:00 to 15:00"
    replaced = ann.put(first, plan_json([a()]))
    expect replaced.status() == 409 and replaced.text_at("error") == "plan_booked"
  })
}

test "a booking doesn't clash with its own old times, and may be moved to where it is" {
  with_site(dated_json, (ann, site) => {
    plan = book(ann, site, [a()])
    reply = move_to(ann, plan, "2027-03-01T11:00")
    expect summary(reply) == "booked from 11:00 to 13:00"
    again = move_to(ann, plan, "2027-03-01T11:00")
    expect again.status() == 200 and again.body == reply.body and ann.get(plan).body == reply.body
  })
}

// Gives the flat a limit of 70 dB for all of 1 March, which a saw is over.
fn quiet_monday() -> Text {
  entry = `"calendar": [{"name": "Quiet", "first": "2027-03-01", "last": "2027-03-01",`
    + `"limits": [{"from": "00:00", "limit_db": 70}]},`
  site_json("Pier", dated_json.replace(`"calendar": [`, entry))
}

test "a plan that needs a recheck is booked again at a start that a search found" {
  with_site(dated_json, (ann, site) => {
    plan = book(ann, site, [a()])
    expect ann.put(site, quiet_monday()).status() == 200
    expect ann.get(plan).text_at("status") == "needs_recheck"
    search = `{"from": "2027-03-01T00:00", "to": "2027-03-02T23:59"}`
    nearest = ann.post("{plan}/starts", search).text_at("nearest")
    expect nearest == "2027-03-02T07:00"
    expect summary(move_to(ann, plan, nearest)) == "booked from 03-02T07:00 to 03-02T09:00"
  })
}

// Expects 409 `over_limit`, and that the plan is then shown as it was.
fn expect_over_limit(client: TestClient, plan: Str, time: Str, names: [Text] = []) {
  before = client.get(plan).body
  refused = move_to(client, plan, time, names)
  expect refused.status() == 409 and refused.text_at("error") == "over_limit"
  expect client.get(plan).body == before
}

test "a booking isn't moved to where it would fail, and keeps its old times" {
  with_site(dated_json, (ann, site) => {
    plan = book(ann, site, [a(), b()])
    _ = book(ann, site, [saw("C", "09T10:00", "09T12:00")])
    expect_over_limit(ann, plan, "2027-03-01T13:01")         // B would end after 19:00.
    expect_over_limit(ann, plan, "2027-03-07T10:00")         // It's a Sunday.
    expect_over_limit(ann, plan, "2027-03-09T11:59")         // A would meet the other booking.
    expect_over_limit(ann, plan, "2027-03-01T11:59", ["B"])  // B would meet A.
    expect move_to(ann, plan, "9999-12-31T18:00").status() == 400

    expect summary(ann.get(plan)) == "booked from 10:00 to 16:00"
    expect try_booking(ann, site, [b()]).status() == 409
  })
}

test "a plan that needs a recheck moves only if all of it then passes" {
  with_site(dated_json, (ann, site) => {
    (plan, other) =
      (book(ann, site, [a(), b()]), book(ann, site, [saw("C", "02T07:00", "02T08:00")]))
    expect ann.put(site, quiet_monday()).status() == 200
    expect_over_limit(ann, plan, "2027-03-01T10:00")
    expect_over_limit(ann, plan, "2027-03-02T10:00", ["B"])  // A would still fail.
    expect_over_limit(ann, plan, "2027-03-02T07:59")         // The other plan keeps its share.
    expect ann.get(plan).text_at("status") == "needs_recheck"

    expect summary(move_to(ann, plan, "2027-03-02T08:00"))
      == "booked from 03-02T08:00 to 03-02T14:00"
    expect ann.get(other).text_at("status") == "needs_recheck"
    expect move_to(ann, other, "2027-03-02T07:00").text_at("status") == "booked"
  })
}

test "a repeat under the same idempotency key gets the first reply, and moves nothing" {
  with_site(dated_json, (ann, site) => {
    plan = book(ann, site, [a(), b()])
    keyed = ann.with_header("idempotency-key", "k")
    first = move_to(keyed, plan, "2027-03-01T17:00", ["B"])
    expect summary(first) == "booked from 10:00 to 18:00"

    // The same move would now spread the plan over more than 31 days.
    later = move_to(ann, plan, "2027-05-03T10:00")
    expect move_to(keyed, plan, "2027-03-01T17:00", ["B"]).body == first.body
    expect ann.get(plan).body == later.body
  })
}

test "a move that was refused is judged again when it's repeated under the same key" {
  with_site(dated_json, (ann, site) => {
    (first, second) = (book(ann, site, [a()]), book(ann, site, [saw("A", "14:00", "16:00")]))
    keyed = ann.with_header("idempotency-key", "k")
    refused = move_to(keyed, second, "2027-03-01T10:00")
    expect refused.status() == 409 and refused.text_at("error") == "over_limit"

    expect ann.delete(first).status() == 204
    expect move_to(keyed, second, "2027-03-01T10:00").status() == 200
    expect summary(ann.get(second)) == "booked from 10:00 to 12:00"
  })
}

test "when moves and a booking race for the same time, one of them gets it" {
  with_site(dated_json, (ann, site) => {
    plans = [book(ann, site, [a()]), book(ann, site, [b()])]
    draft = submit(ann, site, [saw("C", "07:00", "08:00")])
    statuses = simulate(only: [], () => tasks.map_index(3, i => {
      if i == 2 { return ann.post("{draft}/booking", "").status() }
      move_to(ann, plans[i], "2027-03-01T07:00").status()
    }))

    expect statuses.sorted() == [200, 409, 409]
    for i, present in ["2027-03-01T10:00", "2027-03-01T15:00"] {
      shown = ann.get(plans[i])
      expect shown.text_at("status") == "booked"
      expect shown.text_at("start") == if statuses[i] == 200 { "2027-03-01T07:00" } else { present }
    }
  })
}

test "two moves of one plan's different activities at once both take effect" {
  with_site(dated_json, (ann, site) => {
    plan = book(ann, site, [a(), b()])
    wanted = [("2027-03-01T07:00", "A"), ("2027-03-01T17:00", "B")]
    statuses = simulate(only: [], () => tasks.map_index(2, i => {
      keyed = ann.with_header("idempotency-key", "{i}")
      move_to(keyed, plan, wanted[i].0, [wanted[i].1]).status()
    }))

    expect statuses == [200, 200]
    expect has_work(ann.get(plan), [saw("A", "07:00", "09:00"), saw("B", "17:00", "18:00")])
    expect ann.get(plan).text_at("status") == "booked"
  })
}

// Moves the plan while `other` runs. Returns the two statuses, and then how the plan is shown.
fn race(client: TestClient, plan: Str, time: Str, other: fn() -> Reply) -> Text {
  statuses = simulate(only: [], () => tasks.map_index(2, i => {
    if i == 0 { move_to(client, plan, time).status() } else { other().status() }
  }))

  "{statuses[0]} {statuses[1]} {summary(client.get(plan))}"
}

test "a move that races with a booking, a canceling or a new permit comes before it or after it" {
  rival = each("booking", "canceling", "permit")
  with_site(dated_json, (ann, site) => {
    plan = if rival == "booking" { submit(ann, site, [a()]) } else { book(ann, site, [a()]) }
    match rival {
      "booking" => expect race(
        ann,
        plan,
        "2027-03-01T20:00",
        () => ann.post("{plan}/booking", ""),
      ) is "200 409 draft from 20:00 to 22:00" | "409 200 booked from 10:00 to 12:00"
      "canceling" => expect race(ann, plan, "2027-03-01T13:00", () => ann.delete("{plan}/booking"))
        == "200 204 draft from 13:00 to 15:00"
      else => expect race(
        ann,
        plan,
        "2027-03-01T13:00",
        () => ann.put(site, quiet_monday()),
      ) is "200 200 needs_recheck from 13:00 to 15:00" | "409 200 needs_recheck from 10:00 to 12:00"
    }
  })
}

test "whatever fails, a plan is booked at its old times or its new ones, and an answer is kept" {
  with_site(dated_json, (ann, site) => {
    plan = book(ann, site, [a()])
    reply = simulate(() => move_to(ann, plan, "2027-03-01T13:00"))
    shown = summary(ann.get(plan))
    expect shown is "booked from 10:00 to 12:00" | "booked from 13:00 to 15:00"
    if reply.end is :status(200) { expect shown == "booked from 13:00 to 15:00" }
  })
}
