// Searches for starts, as the server's route answers them.
import server/scenarios { Reply, TestClient }
import ./clock
import ./samples { dated_json, march, saw }
import ./scenes { book, hire, sign_up, site_json, submit, with_site }

with scenarios

fn ask(client: TestClient, plan: Str, from: Str, to: Str, more: Str = "") -> Reply {
  client.post("{plan}/starts", "\{\"from\": \"2027-{from}\", \"to\": \"2027-{to}\"{more}}")
}

fn on_monday(client: TestClient, plan: Str, more: Str = "") -> Reply {
  ask(client, plan, "03-01T00:00", "03-01T23:59", more)
}

// The windows and the nearest start, with 1 March and the year left out.
fn summary(reply: Reply) -> Text {
  windows = List.filled_by(reply.int_at("windows.size"), at => {
    "{reply.text_at("windows.{at}.earliest")} to {reply.text_at("windows.{at}.latest")}"
  })

  "{windows.join(", ")}; {reply.text_at("nearest")}".replace("2027-03-01T", "").replace("2027-", "")
}

const only_b: Str = `, "activities": ["B"]`

test "starts avoid other plans' bookings, and the later of two is the nearest" {
  with_site(dated_json, (ann, site) => {
    booked = book(ann, site, [saw("A", "09:00", "13:00")])
    plan = submit(ann, site, [saw("A", "10:00", "12:00")])
    expect summary(on_monday(ann, plan)) == "07:00 to 07:00, 13:00 to 17:00; 13:00"
    expect summary(on_monday(ann, booked)) == "07:00 to 15:00; 09:00"
    expect ann.get(plan).text_at("start") == "2027-03-01T10:00"
  })
}

test "starts follow the bookings and the limits of other days" {
  with_site(dated_json, (ann, site) => {
    _ = book(ann, site, [saw("A", "13T14:00", "13T15:00")])
    plan = submit(ann, site, [saw("A", "10:00", "12:00")])
    expect summary(ask(ann, plan, "03-13T12:00", "03-15T08:00"))
      == "03-13T12:00 to 03-13T12:00, 03-13T15:00 to 03-13T17:00, 03-14T09:00 to 03-14T11:00, "
        + "03-15T07:00 to 03-15T08:00; 03-13T12:00"

    // The booking begins after `to`, but the work would last until then.
    expect summary(ask(ann, plan, "03-13T12:00", "03-13T12:01"))
      == "03-13T12:00 to 03-13T12:00; 03-13T12:00"
  })
}

test "the named activities move together, and the others stay put" {
  with_site(dated_json, (ann, site) => {
    clashing = submit(ann, site, [saw("A", "10:00", "12:00"), saw("B", "11:00", "12:00")])
    expect summary(on_monday(ann, clashing, only_b)) == "07:00 to 09:00, 12:00 to 18:00; 12:00"
    expect on_monday(ann, clashing).body == `{"windows":[]}`

    apart = submit(ann, site, [saw("A", "10:00", "12:00"), saw("B", "15:00", "16:00")])
    for more in ["", `, "activities": ["B", "A"]`] {
      expect summary(on_monday(ann, apart, more)) == "07:00 to 13:00; 10:00"
    }
  })
}

test "no start stretches a plan beyond 31 days" {
  with_site(dated_json, (ann, site) => {
    plan = submit(ann, site, [saw("A", "10:00", "12:00"), saw("B", "11:00", "12:00")])
    expect summary(ask(ann, plan, "04-01T00:00", "04-01T23:59", only_b))
      == "04-01T07:00 to 04-01T09:00; 04-01T07:00"
    expect summary(ask(ann, plan, "01-29T00:00", "01-29T23:59", only_b))
      == "01-29T12:00 to 01-29T18:00; 01-29T18:00"
  })
}

test "the work that stays put meets its own bookings, even those that need a recheck" {
  with_site(dated_json, (ann, site) => {
    other = book(ann, site, [saw("A", "11:59", "13:00")])
    expect ann.put(site, site_json("Pier", dated_json.replace("55", "54"))).status() == 200
    plan = submit(ann, site, [saw("A", "10:00", "12:00"), saw("B", "15:00", "16:00")])
    expect ask(ann, plan, "03-09T10:00", "03-09T10:00", only_b).int_at("windows.size") == 0
    expect ann.delete("{other}/booking").status() == 204
    expect ask(ann, plan, "03-09T10:00", "03-09T10:00", only_b).int_at("windows.size") == 1
  })
}

test "a plan can be booked at each end of a window, and not a minute outside it" {
  with_site(dated_json, (ann, site) => {
    _ = book(ann, site, [saw("A", "13T14:00", "13T15:00")])
    work = saw("A", "10:00", "12:00")
    reply = ask(ann, submit(ann, site, [work]), "03-13T00:00", "03-14T23:59")
    expect reply.int_at("windows.size") == 3
    for at in 0..3 {
      for (end, step, status) in [
        ("earliest", -1, 409),
        ("earliest", 0, 200),
        ("latest", 0, 200),
        ("latest", 1, 409),
      ] {
        minute = march(reply.text_at("windows.{at}.{end}").trim_prefix("2027-03-")).minute + step
        moved = work.moved_to(clock.SiteTime { minute }) else panic("it's in 2027")
        plan = submit(ann, site, [moved])
        expect ann.post("{plan}/booking", "").status() == status
        expect ann.delete(plan).status() == 204
      }
    }
  })
}

test "a search is for the site's people, up to 14 days and the plan's own activities" {
  with_site(dated_json, (ann, site) => {
    plan = submit(ann, site, [saw("A", "10:00", "12:00")])
    expect on_monday(hire(ann, site, "fai"), plan).status() == 200
    expect on_monday(sign_up("bo"), plan).status() == 404
    expect on_monday(ann, "{site}/plans/unknown").status() == 404

    for to in ["03-01T00:00", "03-15T00:00"] {
      expect ask(ann, plan, "03-01T00:00", to).status() == 200
    }

    for (to, more, field) in [
      ("03-15T00:01", "", "to"),
      ("02-28T23:59", "", "to"),
      ("02-29T00:00", "", "to"),
      ("03-02T00:00", `, "activities": ["A", "B"]`, "activities[1]"),
      ("03-02T00:00", `, "activities": ["A", "A"]`, "activities"),
      ("03-02T00:00", `, "activities": []`, "activities"),
    ] {
      reply = ask(ann, plan, "03-01T00:00", to, more)
      expect reply.status() == 400 and reply.text_at("field") == field
    }
  })
}
