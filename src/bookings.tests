import json
import random
import tasks
import server/scenarios { TestClient, kill, start }
import ./clock { SiteTime }
import ./drawn
import ./model
import ./permit { Permit }
import ./plan { Activity }
import ./samples { dated_json, permit_json, running }
import ./scenes {
  add_site, hire, move_to, plan_json, site_json, submit, try_booking, with_ann, with_site,
}
import ./state { Status }

with scenarios

fn status_of(client: TestClient, plan: Str) -> Text { client.get(plan).text_at("status") }

// A saw makes 73 dB at the flats, so their limit of 75 dB has room for only one.
fn submit_saw(foreman: TestClient, site: Str) -> Text {
  submit(foreman, site, [running("saw", "09:00", "12:00")])
}

test "a booked plan takes its share of the budget, until it's canceled" {
  with_site(permit_json, (ann, site) => {
    (fai, gus) = (hire(ann, site, "fai"), hire(ann, site, "gus"))
    (first, second) = (submit_saw(fai, site), submit_saw(gus, site))
    expect gus.get("{second}/assessment").json_at("passes") == "true"
    expect gus.post("{first}/booking", "").status() == 403
    expect fai.post("{first}/booking", "").text_at("status") == "booked"

    kill()
    start([])
    expect fai.get("{first}/assessment").json_at("passes") == "true"  // It isn't counted twice.
    expect gus.post("{second}/booking", "").text_at("error") == "over_limit"
    expect gus.get("{second}/assessment").contains(fai.get(first).text_at("id"))
    expect status_of(gus, second) == "draft"

    expect gus.delete("{first}/booking").status() == 403
    expect ann.delete("{first}/booking").status() == 204
    expect gus.post("{second}/booking", "").status() == 200
  })
}

test "booked plans add up, to refuse one that would fit beside each of them" {
  with_site(permit_json, (ann, site) => {
    // Ten generators reach the flats' limit exactly.
    generator = running("generator", "09:00", "12:00")
    for (count, status) in [(4, 200), (4, 200), (3, 409), (2, 200), (1, 409)] {
      expect try_booking(ann, site, [Activity { ..generator, count }]).status() == status
    }
  })
}

test "one minute of overlap with a booked plan counts, at either end" {
  with_site(permit_json, (ann, site) => {
    for (from, to, status) in [
      ("10:00", "12:00", 200),
      ("09:00", "10:01", 409),
      ("11:59", "13:00", 409),
      ("11:00", "11:01", 409),
      ("09:00", "10:00", 200),
      ("12:00", "13:00", 200),
      ("02T10:00", "02T12:00", 200),
    ] {
      expect try_booking(ann, site, [running("saw", from, to)]).status() == status
    }
  })
}

test "a clash counts wherever it comes in either plan" {
  (lights, clash) = (running("generator", "09:00", "10:00"), running("saw", "20T15:00", "20T16:00"))
  quiet = running("quiet generator", "05T09:00", each("05T10:00", "30T10:00"))
  long = each([lights, quiet, clash], [lights, clash, quiet], [clash, quiet, lights])
  short = [running("saw", "20T15:59", "20T17:00")]
  with_ann(ann => {
    (pier, tower) = (add_site(ann), add_site(ann))
    expect try_booking(ann, pier, long).status() == 200
      and try_booking(ann, pier, short).status() == 409

    // The other site's booking doesn't count here.
    expect try_booking(ann, tower, short).status() == 200
      and try_booking(ann, tower, long).status() == 409
  })
}

data ModelPlan { path: Text, work: List<Activity>, status: Status = :draft }

fn work_of(listed: [ModelPlan], counts: fn(ModelPlan) -> Bool) -> List<Activity> {
  listed.filter(it => counts(it)).flat_map(it => it.work)
}

fn would_pass(permit: Permit, listed: [ModelPlan], path: Str, own: [Activity]) -> Bool {
  booked = work_of(listed, it => it.status is not :draft and it.path != path)
  drawn.Site { permit, own, booked }.job().passes()
}

fn moved_by_hand(work: [Activity], names: [Text], time: SiteTime) -> List<Activity> {
  present = work.filter(it => names.has(it.name)).map(it => it.start.minute).min() else panic("one")
  var moved = copy work
  for edit it in moved {
    if not names.has(it.name) { continue }
    it = Activity {
      ..it,
      start: SiteTime { minute: it.start.minute - present + time.minute },
      end: SiteTime { minute: it.end.minute - present + time.minute },
    }
  }

  moved
}

test "bookings agree with a plain list, and those shown as booked fit together" (seed: u64) {
  set_time_limit(120s)
  with_ann(ann => {
    var rng = random.new(seed), listed = List<ModelPlan>()
    var permit = drawn.without_slips(drawn.any_permit(edit rng))
    site = add_site(ann, permit: json.encode(permit))
    for _ in 0..21 {
      while listed.size < 4 {
        work = drawn.work(edit rng, permit, 1, 3)
        listed.push(ModelPlan { path: submit(ann, site, work), work })
      }

      at = rng.below(listed.size)
      chosen = listed[at]
      match rng.below(16) {
        0 => {
          expect ann.delete(chosen.path).status() == 204
          _ = listed.remove(at)
        }
        1 => {
          expect ann.delete("{chosen.path}/booking").status() == 204
          listed[at].status = :draft
        }
        2 => {
          work = drawn.work(edit rng, permit, 1, 3)
          status = ann.put(chosen.path, plan_json(work)).status()
          expect status == if chosen.status is :draft { 200 } else { 409 }
          if chosen.status is :draft { listed[at].work = work }
        }
        3 => {
          for edit machine in permit.machines { machine.sound_power_db += 1 }
          expect ann.put(site, site_json("Pier", json.encode(permit))).status() == 200
          for edit it in listed {
            if it.status is :booked { it.status = :needs_recheck }
          }
        }
        4..=7 => {
          names = chosen.work.filter(it => it.name == "0" or rng.below(2) == 0).map(it => it.name)
          time = SiteTime { minute: drawn.span(edit rng).start }
          work = moved_by_hand(chosen.work, names, time)
          moves = chosen.status is :draft or would_pass(permit, listed, chosen.path, work)
          expect move_to(ann, chosen.path, "{time}", names).status()
            == if moves { 200 } else { 409 }
          if moves { listed[at].work = work }
          if moves and chosen.status is :needs_recheck { listed[at].status = :booked }
          for it in listed {
            expect ann.get(it.path).json_at("activities") == json.encode(it.work)
          }
        }
        else => {
          passes = would_pass(permit, listed, chosen.path, chosen.work)
          expect ann.post("{chosen.path}/booking", "").status() == if passes { 200 } else { 409 }
          if passes { listed[at].status = :booked }
        }
      }

      shown = ann.get("{site}/plans")
      for index, it in listed.reversed() {
        expect shown.text_at("plans.{index}.status") == it.status.name
      }

      last_end = work_of(listed, _ => true).map(it => it.end.minute).max() else panic("one")
      for neighbor in permit.neighbors {
        heard = model.hear(permit, neighbor, work_of(listed, it => it.status is :booked))
        for minute in drawn.night().start..max(drawn.night().end, last_end) {
          expect model.level(heard, minute) <= F64(model.limit(permit, neighbor, minute)) + 1e-6
        }
      }
    }
  })
}

test "a booked plan can't be edited" {
  with_site(permit_json, (ann, site) => {
    plan = submit_saw(ann, site)
    expect ann.post("{plan}/booking", "").status() == 200
    louder = plan_json([running("breaker", "09:00", "12:00")])
    expect ann.put(plan, louder).text_at("error") == "plan_booked"
  })
}

test "after the permit changes, a booked plan needs a recheck, and still counts" {
  with_site(permit_json, (ann, site) => {
    (first, second) = (submit_saw(ann, site), submit_saw(ann, site))
    expect ann.post("{first}/booking", "").status() == 200
    expect ann.put(site, site_json("Renamed")).status() == 200
    expect status_of(ann, first) == "booked"

    expect ann.put(site, site_json("Pier", permit_json.replace("75", "72"))).status() == 200
    expect status_of(ann, first) == "needs_recheck"
    expect ann.post("{first}/booking", "").status() == 409

    expect ann.put(site, site_json("Pier")).status() == 200
    expect ann.post("{second}/booking", "").status() == 409
    expect ann.post("{first}/booking", "").text_at("status") == "booked"
  })
}

test "a booking's retry gets the first reply, and doesn't book a plan that was canceled since" {
  with_site(dated_json, (ann, site) => {
    plan = submit(ann, site, [running("saw", "10:00", "12:00")])
    keyed = ann.with_header("idempotency-key", "k")
    first = keyed.post("{plan}/booking", "")
    expect ann.delete("{plan}/booking").status() == 204

    retry = keyed.post("{plan}/booking", "")
    expect retry.status() == 200 and retry.body == first.body
    expect retry.text_at("status") == "booked" and status_of(ann, plan) == "draft"
  })
}

test "once a plan is deleted, its move's retry gets the first reply, and its booking's gets 404" {
  with_site(dated_json, (ann, site) => {
    plan = submit(ann, site, [running("saw", "10:00", "12:00")])
    (booker, mover) =
      (ann.with_header("idempotency-key", "book"), ann.with_header("idempotency-key", "move"))
    expect booker.post("{plan}/booking", "").status() == 200
    moved = move_to(mover, plan, "2027-03-02T10:00")
    expect ann.delete(plan).status() == 204

    retry = move_to(mover, plan, "2027-03-02T10:00")
    expect retry.status() == 200 and retry.body == moved.body
    expect booker.post("{plan}/booking", "").status() == 404
  })
}

test "when foremen race for the last of the budget, one of them gets it" {
  with_site(permit_json, (ann, site) => {
    foremen = ["fai", "gus", "hon"].map(name => hire(ann, site, name))
    paths = foremen.map(foreman => submit_saw(foreman, site))
    statuses = simulate(
      only: [],
      () => tasks.map_index(3, i => foremen[i].post("{paths[i]}/booking", "").status()),
    )
    expect statuses.sorted() == [200, 409, 409]
  })
}

test "a plan that's made too loud while it's being booked isn't left booked" {
  with_site(permit_json, (ann, site) => {
    plan = submit_saw(ann, site)
    (path, body) = each(
      (plan, plan_json([running("breaker", "09:00", "12:00")])),
      (site, site_json("Pier", permit_json.replace("75", "72"))),
    )

    _ = simulate(only: [], () => tasks.map_index(2, i => {
      if i == 0 { ann.post("{plan}/booking", "") } else { ann.put(path, body) }
    }))

    passes = ann.get("{plan}/assessment").json_at("passes") == "true"
    expect (status_of(ann, plan) == "booked") == passes
  })
}

test "whatever fails, an acknowledged booking is kept, and the budget isn't given twice" {
  with_site(permit_json, (ann, site) => {
    paths = [submit_saw(ann, site), submit_saw(ann, site)]
    replies = simulate(() => tasks.map_index(2, i => ann.post("{paths[i]}/booking", "")))
    for i, reply in replies {
      if reply.end is :status(200) { expect status_of(ann, paths[i]) == "booked" }
    }

    expect paths.count(path => status_of(ann, path) == "booked") <= 1
  })
}

test "when many foremen book at once and all of them fit, each gets their booking" {
  with_site(permit_json, (ann, site) => {
    paths = List.filled_by(6, _ => submit(ann, site, [running("generator", "09:00", "12:00")]))
    statuses = simulate(only: [], () => tasks.map_index(paths.size, i => {
      ann.with_header("idempotency-key", "{i}").post("{paths[i]}/booking", "").status()
    }))

    expect statuses.all(status => status == 200)
    expect paths.all(path => status_of(ann, path) == "booked")
  })
}
