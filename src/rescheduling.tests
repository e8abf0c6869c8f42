// Moving plans, as the server's route does it.
import server/scenarios { Reply, TestClient }
import ./plan { Activity }
import ./samples { saw }
import ./scenes { hire, sign_up, submit, with_dated_site }

with scenarios

fn a() -> Activity { saw("A", "10:00", "12:00") }

fn b() -> Activity { saw("B", "15:00", "16:00") }

fn move_to(client: TestClient, plan: Str, start: Str, names: [Text] = []) -> Reply {
  var body = json.object().put("start", start)
  if not names.is_empty() { body = body.put("activities", names) }
  client.post("{plan}/move", body.finish())
}

// A plan's status, start and end, with 1 March and the year left out. `at` is its place in a list.
fn summary(reply: Reply, at: Str = "") -> Text {
  "{reply.text_at("{at}status")} from {reply.text_at("{at}start")} to {reply.text_at("{at}end")}"
    .replace("2027-03-01T", "")
    .replace("2027-", "")
}

fn has_work(reply: Reply, work: List<Activity>) -> Bool {
  reply.json_at("activities") == json.encode(work)
}

test "a draft moves as a whole, and stays a draft" {
  with_dated_site((ann, site) => {
    plan = submit(ann, site, [a(), b()], "Slab")
    reply = move_to(ann, plan, "2027-03-02T08:00")
    expect reply.status() == 200 and reply.body == ann.get(plan).body
    expect has_work(reply, [saw("A", "02T08:00", "02T10:00"), saw("B", "02T13:00", "02T14:00")])
    expect summary(reply) == "draft from 03-02T08:00 to 03-02T14:00"
    expect summary(ann.get("{site}/plans"), "plans.0.") == summary(reply)
    expect plan == "{site}/plans/{reply.text_at("id")}" and reply.text_at("name") == "Slab"
  })
}

test "the named activities move, and the others stay put and keep their place in the list" {
  with_dated_site((ann, site) => {
    plan = submit(ann, site, [a(), b()])
    reply = move_to(ann, plan, "2027-03-01T07:00", ["B"])
    expect has_work(reply, [a(), saw("B", "07:00", "08:00")])
    expect summary(reply) == "draft from 07:00 to 12:00"
    expect has_work(move_to(ann, plan, "2027-03-01T08:00"), [
      saw("A", "11:00", "13:00"),
      saw("B", "08:00", "09:00"),
    ])
  })
}

test "a draft may be moved into the past, and to where it fails" {
  with_dated_site((ann, site) => {
    plan = submit(ann, site, [a()])
    expect summary(move_to(ann, plan, "1970-01-01T00:00"))
      == "draft from 1970-01-01T00:00 to 1970-01-01T02:00"
    expect ann.get("{plan}/assessment").json_at("passes") == "false"
  })
}

test "a move can't spread a plan over more than 31 days, or end it beyond the year 9999" {
  (names, too_late, latest): (List<Text>, Str, Str) = each(
    (["B"], "2027-04-01T09:01", "2027-04-01T09:00"),
    ([], "9999-12-31T18:00", "9999-12-31T17:59"),
  )

  with_dated_site((ann, site) => {
    plan = submit(ann, site, [a(), b()])
    before = ann.get(plan).body
    refused = move_to(ann, plan, too_late, names)
    expect refused.status() == 400 and refused.text_at("field") == "start"
    expect ann.get(plan).body == before
    expect move_to(ann, plan, latest, names).status() == 200
  })
}

test "only its author or the officer moves a plan, which keeps its author" {
  with_dated_site((ann, site) => {
    (fai, gus) = (hire(ann, site, "fai"), hire(ann, site, "gus"))
    plan = submit(fai, site, [a()])
    expect move_to(gus, plan, "2027-03-01T13:00").status() == 403
    expect move_to(sign_up("bo"), plan, "2027-03-01T13:00").status() == 404
    expect move_to(ann, "{site}/plans/unknown", "2027-03-01T13:00").status() == 404
    expect has_work(fai.get(plan), [a()])

    reply = move_to(ann, plan, "2027-03-01T13:00")
    expect reply.status() == 200 and reply.text_at("author") == "fai"
    expect summary(move_to(fai, plan, "2027-03-01T14:00")) == "draft from 14:00 to 16:00"
  })
}

test "a move needs a start, and different names from the plan" {
  with_dated_site((ann, site) => {
    plan = submit(ann, site, [a()])
    for (body, field) in [
      (`{}`, "start"),
      (`{"start": "2027-02-29T10:00"}`, "start"),
      (`{"start": "2027-03-01T13:00", "activities": []}`, "activities"),
      (`{"start": "2027-03-01T13:00", "activities": ["A", "A"]}`, "activities"),
      (`{"start": "2027-03-01T13:00", "activities": ["A", "B"]}`, "activities[1]"),
    ] {
      reply = ann.post("{plan}/move", body)
      expect reply.status() == 400 and reply.text_at("field") == field
    }

    expect has_work(ann.get(plan), [a()])
  })
}
