import json
import server/scenarios { Reply, TestClient }
import ./clock
import ./samples { dated_json, permit_json, running, saw }
import ./scenes { book, submit, with_site }

with scenarios

fn try_changes(client: TestClient, plan: Str, wanted: [Change]) -> Reply {
  client.post("{plan}/trial", "\{\"changes\": {json.encode(wanted)}}")
}

fn move(activity: Str, start: Str) -> Change {
  Change { activity, start: clock.SiteTime.read(start) else panic("it isn't a time") }
}

test "a trial moves an activity, and saves nothing" {
  with_site(dated_json, (ann, site) => {
    booked = book(ann, site, [saw("A", "09:00", "13:00")])
    plan = submit(ann, site, [saw("A", "10:00", "12:00")])
    after =
      ann.post("{plan}/trial", `{"changes": [{"activity": "A", "start": "2027-03-01T13:00"}]}`)
    expect after.json_at("passes") == "true"

    early = try_changes(ann, plan, [move("A", "2027-03-01T12:59")])
    expect early.json_at("passes") == "false" and early.int_at("neighbors.0.failing_minutes") == 1
    expect early.json_at("neighbors.0.failures.0.level_db") == "75.05"
    expect ann.get(plan).text_at("start") == "2027-03-01T10:00"

    // A plan's own booking doesn't count against it.
    expect try_changes(ann, booked, [move("A", "2027-03-01T10:00")]).json_at("passes") == "true"
  })
}

test "a moved activity meets the bookings and the limits of its new time" {
  with_site(dated_json, (ann, site) => {
    _ = book(ann, site, [saw("A", "13T14:00", "13T15:00")])
    plan = submit(ann, site, [saw("A", "10:00", "12:00")])
    clash = try_changes(ann, plan, [move("A", "2027-03-13T13:00")])
    expect clash.int_at("neighbors.0.failures.size") == 1
    expect clash.text_at("neighbors.0.failures.0.start") == "2027-03-13T14:00"
    expect clash.text_at("neighbors.0.failures.0.end") == "2027-03-13T15:00"

    sunday = move("A", "2027-03-07T10:00")
    expect try_changes(ann, plan, [sunday]).text_at("neighbors.0.failures.0.calendar")
      == "Rest days"
    for (count, passes) in [(1, "true"), (2, "false")] {
      quieter = Change { ..sunday, machine: "quiet saw", count }
      expect try_changes(ann, plan, [quieter]).json_at("passes") == passes
    }
  })
}

test "the activities that are left on have to stay within 31 days" {
  with_site(dated_json, (ann, site) => {
    plan = submit(ann, site, [saw("A", "10:00", "12:00"), saw("B", "11:00", "12:00")])
    expect try_changes(ann, plan, [move("B", "2027-04-01T09:00")]).json_at("passes") == "true"

    late = move("B", "2027-04-01T09:01")
    refused: List<(List<Change>, Str)> = [
      ([late], "changes[0].start"),
      ([Change { activity: "A", count: 2 }, late], "changes[1].start"),
      ([move("B", "2027-01-29T11:59")], "changes[0].start"),
      ([move("A", "2027-03-01T09:00"), late], "changes"),
    ]

    for (wanted, field) in refused {
      reply = try_changes(ann, plan, wanted)
      expect reply.status() == 400 and reply.text_at("field") == field
    }

    for wanted in [
      [late, Change { activity: "A", count: 0 }],
      [Change { ..late, count: 0 }, Change { activity: "A", count: 1 }],
      [late, move("A", "2027-03-01T10:01")],
    ] {
      expect try_changes(ann, plan, wanted).json_at("passes") == "true"
    }
  })
}

test "an activity that's left on has to end in the year 9999" {
  with_site(dated_json, (ann, site) => {
    plan = submit(ann, site, [saw("A", "10:00", "12:00")])
    last = try_changes(ann, plan, [move("A", "9999-12-31T21:59")])
    expect last.text_at("neighbors.0.failures.0.end") == "9999-12-31T23:59"

    beyond = move("A", "9999-12-31T22:00")
    refused = try_changes(ann, plan, [beyond])
    expect refused.status() == 400 and refused.text_at("field") == "changes[0].start"
    expect try_changes(ann, plan, [Change { ..beyond, count: 0 }]).json_at("passes") == "true"
  })
}

test "a change has to change something" {
  with_site(dated_json, (ann, site) => {
    plan = submit(ann, site, [saw("A", "10:00", "12:00")])
    for (rest, field) in [
      ("", "changes[0]"),
      (`, "start": "2027-02-29T10:00"`, "changes[0].start"),
    ] {
      reply = ann.post("{plan}/trial", `{"changes": [{"activity": "A"` + rest + "}]}")
      expect reply.status() == 400 and reply.text_at("field") == field
    }
  })
}

test "a trial tests changes without saving them" {
  with_site(permit_json, (ann, site) => {
    plan = submit(ann, site, [running("breaker", "09:00", "10:00")])
    quieter = `{"changes": [{"activity": "breaker", "machine": "crusher"}]}`
    expect ann.post("{plan}/trial", quieter).json_at("neighbors.0.loudest_db") == "60.00"
    off = `{"changes": [{"activity": "breaker", "count": 0}]}`
    expect ann.post("{plan}/trial", off).json_at("passes") == "true"
    expect ann.get("{plan}/assessment").json_at("passes") == "false"

    expect ann.post("{plan}/trial", quieter.replace("crusher", "x")).text_at("field")
      == "changes[0].machine"
    expect ann.post("{plan}/trial", off.replace("breaker", "x")).text_at("field")
      == "changes[0].activity"
  })
}
