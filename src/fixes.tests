import ./drawn { Site }
import ./plan { Activity }
import ./samples { running, sample_job }

fn swap_for(activity: Str, machine: Str) -> Change { Change { activity, machine } }

fn keep(activity: Str, count: Int) -> Change { Change { activity, count } }

test "a plan that passes needs no changes" {
  fixes = find(sample_job([running("saw", "09:00", "10:00")]))
  expect fixes.alternatives == [] and fixes.combined.changes == []
}

test "a quieter machine of the same kind is preferred to switching off" {
  // 77 dB and 73 dB, where the limit is 75 dB. With the muffled breaker's 70 dB, it's 74.77 dB.
  fixes = find(sample_job([running("breaker", "09:00", "10:00"), running("saw", "09:00", "12:00")]))
  expect fixes.alternatives
    == [swap_for("breaker", "muffled breaker"), swap_for("breaker", "crusher"), keep("breaker", 0)]
  expect fixes.combined.changes == [swap_for("breaker", "muffled breaker")]
  expect fixes.combined.assessment.neighbors[0].loudest_db == 74.77
}

test "failures at different times take a change each" {
  saws = Activity { ..running("saw", "09:00", "10:00"), count: 3 }
  fixes = find(sample_job([saws, running("generator", "22:00", "23:30")]))
  expect fixes.alternatives == []
  expect fixes.combined.changes == [keep("saw", 1), swap_for("generator", "quiet generator")]
}

test "when booked work leaves no room, the plan's own is switched off" {
  fixes =
    find(sample_job([running("crusher", "09:00", "10:00")], [running("breaker", "09:59", "11:00")]))
  expect fixes.alternatives == [keep("crusher", 0)]
    and fixes.combined.changes == [keep("crusher", 0)]
}

// The verdict once these changes are made, without `changes.applied`.
fn passes_with(site: Site, made: [Change]) -> Bool {
  var own = copy site.own
  for change in made {
    at = own.find_where(activity => activity.name == change.activity) else panic("it's unknown")
    if change.machine is some(machine) { own[at].machine = machine }
    if change.count is some(count) {
      if count == 0 { _ = own.remove(at) } else { own[at].count = count }
    }
  }

  Site { ..site, own }.job().passes()
}

// For each activity, the five loudest substitutes that pass, and the most machines that may stay
// on.
fn every_single_fix(site: Site) -> List<Change> {
  var found = List<Change>()
  for activity in site.own {
    [planned] = site.permit.machines.filter(it => it.name == activity.machine) else panic("one")
    swaps = site.permit.machines
      .filter(it => it.kind == planned.kind)
      .sorted_by(it => -it.sound_power_db)
      .map(it => swap_for(activity.name, it.name))
    fewer = List.filled_by(activity.count, count => keep(activity.name, count))
    found.extend(swaps.filter(change => passes_with(site, [change])).first_items(5))
    found.extend(fewer.filter(change => passes_with(site, [change])).last_items(1))
  }

  found
}

test "under any permit, the alternatives are those that trying every change finds" (seed: u64) {
  site = drawn.each_site(seed)
  expected = if site.job().passes() { List<Change>() } else { every_single_fix(site) }
  expect find(site.job()).alternatives == expected
}

test "under any permit, the combined fix passes, and needs each of its changes in full" (
  seed: u64,
) {
  site = drawn.each_site(seed)
  together = find(site.job()).combined.changes
  expect passes_with(site, together)
  for needed in together {
    others = together.filter(change => change != needed)
    expect not passes_with(site, others)
    if needed.count is some(count) {
      expect not passes_with(site, others + [Change { ..needed, count: count + 1 }])
    }
  }
}

test "a fix may reach the limit exactly" {
  fixes = find(sample_job([Activity { ..running("generator", "09:00", "10:00"), count: 11 }]))
  expect fixes.alternatives == [swap_for("generator", "quiet generator"), keep("generator", 10)]
}
