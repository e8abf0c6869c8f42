import ./plan { Activity }
import ./samples { march, running, sample_job }
import ./sketches { Sketches, activities }

fn groups_of(wanted: [Activity], booked: [Activity] = []) -> Groups {
  job = sample_job(wanted, booked)
  find(job.permit, job.booked, plan.span_of(wanted), job.own)
}

fn by_day(machines: [Str]) -> List<Activity> {
  machines.map(machine => running(machine, "09:00", "12:00"))
}

test "the groups are the largest that may run together" {
  // At the flats they make 77, 73, 70 and 65 dB, and the limit is 75 dB.
  found = groups_of(by_day(["breaker", "saw", "muffled breaker", "generator"]))
  expect found.too_loud == ["breaker"] and found.is_complete
  expect found.groups.sorted()
    == [["muffled breaker", "generator"], ["saw", "generator"], ["saw", "muffled breaker"]]
}

test "a group has to suit the tightest minute, with what's booked" {
  found = groups_of(by_day(["saw", "generator"]), booked: [running("saw", "11:59", "13:00")])
  expect found == Groups { groups: [["generator"]], too_loud: ["saw"], is_complete: true }
}

test "a search says when it has left groups out" {
  // Any five of these pairs of generators reach the limit.
  pair = Activity { ..running("generator", "09:00", "12:00"), count: 2 }
  (count, expected) = each((12, 792), (13, 1_000))
  found = groups_of(List.filled_by(count, at => Activity { ..pair, name: "{at}" }))
  expect found.groups.size == expected and found.is_complete == (count == 12)
  expect found.groups.all(group => group.size == 5)
}

test "the groups are the passing sets that nothing can join" (
  own: Sketches,
  booked: Sketches,
  is_night: Bool,
) {
  if own.is_empty() { return }  // A request has to name a machine.
  (start, end) = if is_night { ("22:30", "23:30") } else { ("15:30", "16:30") }
  wanted =
    activities(own).map(activity => Activity { ..activity, start: march(start), end: march(end) })
  others = activities(booked.first_items(2))

  // Each set of machines is a mask of bits.
  subsets = List.filled_by(1 << wanted.size, mask => {
    List
      .filled_by(wanted.size, at => at)
      .filter(at => ((mask >> at) & 1) == 1)
      .map(at => wanted[at])
  })

  passes = subsets.map(subset => sample_job(subset, others).passes())
  var expected = List<List<Text>>()
  for mask in 1..subsets.size {
    joined = List.filled_by(wanted.size, at => mask | (1 << at))
    if passes[mask] and joined.all(larger => larger == mask or not passes[larger]) {
      expected.push(subsets[mask].map(activity => activity.name))
    }
  }

  found = groups_of(wanted, others)
  expect found.is_complete and found.groups.sorted() == expected.sorted()
}
