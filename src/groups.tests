import ./drawn
import ./geometry { Point }
import ./plan { Activity }
import ./samples { running, sample_job }

fn groups_of(wanted: [Activity], booked: [Activity] = []) -> Groups {
  job = sample_job(wanted, booked)
  find(job.permit, job.booked, plan.span_of(wanted), job.own)
}

fn by_day(machines: [Str]) -> List<Activity> {
  machines.map(machine => running(machine, "09:00", "12:00"))
}

test "the groups are the largest that may run together" {
  // At the flats they make 77, 73, 70 and 65 dB, and the limit is 75 dB.
  found = groups_of(by_day(["breaker", "saw", "muffled breaker", "generator"]))
  expect found.too_loud == ["breaker"] and found.is_complete
  expect found.groups.sorted()
    == [["muffled breaker", "generator"], ["saw", "generator"], ["saw", "muffled breaker"]]
}

test "a group has to suit the tightest minute, with what's booked" {
  found = groups_of(by_day(["saw", "generator"]), booked: [running("saw", "11:59", "13:00")])
  expect found == Groups { groups: [["generator"]], too_loud: ["saw"], is_complete: true }
}

test "a search says when it has left groups out" {
  // Any five of these pairs of generators reach the limit.
  pair = Activity { ..running("generator", "09:00", "12:00"), count: 2 }
  (count, expected) = each((12, 792), (13, 1_000))
  found = groups_of(List.filled_by(count, at => Activity { ..pair, name: "{at}" }))
  expect found.groups.size == expected and found.is_complete == (count == 12)
  expect found.groups.all(group => group.size == 5)
}

test "many machines that always fit don't hide the groups of the others" {
  // Each pump makes 58 dB at the flats. Only one saw or one light at a time suits the school.
  quiet = running("quiet generator", "09:00", "12:00")
  pumps = List.filled_by(16, at => Activity {
    ..quiet,
    name: "pump {at}",
    at: Point { x: 58, y: 0, z: 1 },
  })

  lights =
    ["light 1", "light 2"].map(name => Activity { ..quiet, name, at: Point { x: 0, y: 940, z: 1 } })
  saws = ["saw 1", "saw 2"].map(name => Activity { ..running("saw", "09:00", "12:00"), name })
  found = groups_of(lights + saws + pumps)
  expect found.groups.sorted()
    == (lights + saws).map(one => ([one] + pumps).map(activity => "{activity.name}"))
  expect found.is_complete
}

// Finds the groups by giving every set of machines to the verdict that a plan gets.
fn full_groups(permit: Permit, wanted: [Activity], booked: [Activity]) -> List<List<Text>> {
  // Each set of machines is a mask of bits.
  subsets = List.filled_by(1 << wanted.size, mask => {
    List
      .filled_by(wanted.size, at => at)
      .filter(at => ((mask >> at) & 1) == 1)
      .map(at => wanted[at])
  })

  passes = subsets.map(subset => drawn.Site { permit, own: subset, booked }.job().passes())
  var expected = List<List<Text>>()
  for mask in 1..subsets.size {
    joined = List.filled_by(wanted.size, at => mask | (1 << at))
    if passes[mask] and joined.all(larger => larger == mask or not passes[larger]) {
      expected.push(subsets[mask].map(activity => activity.name))
    }
  }

  expected
}

// A drawn site, with all of its own work moved to its first activity's span.
fn drawn_request(seed: u64) -> (drawn.Site, Span) {
  var site = drawn.each_site(seed)
  Activity { start, end, .. } = site.own[0]
  site.own = site.own.map(activity => Activity { ..activity, start, end })
  (site, plan.span_of(site.own))
}

test "under any permit, the groups and the machines that are too loud are the verdict's" (
  seed: u64,
) {
  (site, span) = drawn_request(seed)
  job = site.job()
  found = find(job.permit, job.booked, span, job.own)
  expect found.is_complete
  expect found.groups.sorted() == full_groups(site.permit, site.own, site.booked).sorted()
  expect found.groups.map(group => -group.size).is_sorted()

  failing = site.own.filter(alone => not drawn.Site { ..site, own: [alone] }.job().passes())
  expect found.too_loud == failing.map(activity => activity.name)
}

test "a search's work depends only on the machines that some group leaves out" (seed: u64) {
  (site, span) = drawn_request(seed)
  job = site.job()
  expected = full_groups(site.permit, site.own, site.booked)
  contested = site.own.count(it => 0 < expected.count(group => group.has(it.name)) < expected.size)
  found = find(job.permit, job.booked, span, job.own, Effort { max_steps: 1 << contested })
  expect found.is_complete and found.groups.sorted() == expected.sorted()
}

test "wherever a search gives up, its groups are right and it says if any is missing" (seed: u64) {
  (site, span) = drawn_request(seed)
  job = site.job()
  all = find(job.permit, job.booked, span, job.own)
  for limit in 0..24 {
    few_steps = find(job.permit, job.booked, span, job.own, Effort { max_steps: limit })
    few_groups = find(job.permit, job.booked, span, job.own, Effort { max_groups: limit })
    for found in [few_steps, few_groups] {
      expect found.groups.all(group => all.groups.has(group)) and found.too_loud == all.too_loud
      expect Set.of(found.groups).size == found.groups.size
      if found.is_complete { expect found == all }
    }

    expect few_groups.groups.size == min(limit, all.groups.size)
    expect few_groups.is_complete == (limit >= all.groups.size)

    // The first group takes one step.
    fit_alone = site.own.size - all.too_loud.size
    expect few_steps.groups.is_empty() == (fit_alone == 0 or limit == 0)
  }
}

test "a search that runs out of steps keeps the groups that it has" {
  job = sample_job(by_day(["saw", "muffled breaker", "generator"]))
  found = find(job.permit, [], job.own[0].activity.span(), job.own, Effort { max_steps: 1 })
  expect found
    == Groups { groups: [["muffled breaker", "generator"]], too_loud: [], is_complete: false }
}
