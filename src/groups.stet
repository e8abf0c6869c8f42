// Finds which machines may run together.
import json { Json }
import ./budget { Budget, Load, Reach, fits }
import ./clock { Span }
import ./forecast { Job, Run, noise_of }
import ./noise
import ./permit { Permit }
import ./sound { Energy }
import ./sums

// The number of groups can grow exponentially with the number of machines, so a search gives up
// after this many, or this many steps. 12 machines never need more of either, however many others
// are in every group.
pub data Effort { max_groups: Size = 1_000, max_steps: Size = 100_000 }

// Each group may run for the whole span, and has no room for another of the machines. Any part of
// a group may run too. `too_loud` may not even run alone. Unless `is_complete`, there may be more.
pub data Groups is Json { groups: List<List<Text>>, too_loud: List<Text>, is_complete: Bool }

// Whether a plan of the runs with these names would pass.
pub spec fn may_run(permit: Permit, booked: [Run], runs: [Run], names: [Text]) -> Bool {
  Job { permit, own: named(runs, names), booked }.is_within_permit()
}

pub spec fn named(runs: [Run], names: [Text]) -> [Run] {
  runs.filter(run => names.has(run.activity.name))
}

pub fn find(
  permit: Permit,
  booked: [Run],
  span: Span,
  runs: [Run],
  effort: Effort = Effort {},
) -> Groups {
  proved require forecast.have_different_names(runs)
  proved require every run in runs { run.activity.span() == span }

  claim every group in result.groups { may_run(permit, booked, runs, group) }

  room = Budget(permit, booked, [span]).room(span)
  var options = List<Option>(), too_loud = List<Text>()
  for at, run in runs {
    invariant every option in options { option.is_true(permit, runs) }

    load = Reach(permit, run.activity.at).load(run.power, run.activity.count)
    if fits(load, room) {
      options.push(Option { at, load })
    } else {
      too_loud.push(run.activity.name)
    }
  }

  if options.is_empty() { return Groups { groups: [], too_loud, is_complete: true } }

  // With the quietest first, a group leaves out fewer, so there are fewer to try.
  options.sort_by(option => option.load.sum())
  var search = Search { effort }
  search.explore(options, room, taken: [], open: List.filled_by(options.size, at => at), tried: [])

  groups = search.found.map(group => names_of(group, options, runs))
  prove every at in 0..groups.size { may_run(permit, booked, runs, groups[at]) } by {
    group_may_run(permit, booked, span, runs, options, room, search.found[at], groups[at])
  }

  Groups {
    groups: groups.sorted_by(group => -group.size),
    too_loud,
    is_complete: not search.has_given_up,
  }
}

// A run that fits alone, and its index.
data Option { at: Size, load: Load }

spec fn Option.is_true(self, permit: Permit, runs: [Run]) -> Bool {
  run = runs.get(@at) else return false
  @load.size == permit.neighbors.size and every at, neighbor in permit.neighbors {
    @load[at] == noise.of_machine(permit, neighbor, run.activity.at, run.power) * run.activity.count
  }
}

// In the order that they were asked for.
fn names_of(group: [Size], options: [Option], runs: [Run]) -> List<Text> {
  claim are_from(result, group, options, runs)

  group.map(option => options[option].at).sorted().map(at => runs[at].activity.name)
}

spec fn are_from(names: [Text], group: [Size], options: [Option], runs: [Run]) -> Bool {
  (every option in group { option < options.size and options[option].at < runs.size })
    and every name in names {
      any option in group { runs[options[option].at].activity.name == name }
    }
}

// The energy of these options together, at the neighbor with this index.
spec fn total(group: [Size], options: [Option], neighbor: Int) -> Int {
  group.sum(option => options.get(option)?.load.get(neighbor) else 0)
}

proof fn group_may_run(
  permit: Permit,
  booked: [Run],
  span: Span,
  runs: [Run],
  options: [Option],
  room: [Energy],
  group: [Size],
  names: [Text],
) {
  require forecast.have_different_names(runs), every run in runs { run.activity.span() == span }
  require every option in options { option.is_true(permit, runs) }
  require are_from(names, group, options, runs), room.size == permit.neighbors.size
  require every at, energy in room { total(group, options, at) <= max(energy, 0) }
  require every at, energy in room {
    every minute in span.start..span.end {
      energy <= budget.spare(permit, permit.neighbors[at], booked, minute)
    }
  }

  claim may_run(permit, booked, runs, names)

  chosen = group.map(option => runs[options[option].at])
  prove sums.has_no_repeats(named(runs, names))
  prove every run in named(runs, names) { sums.holds(chosen, run) }
  prove every at, neighbor in permit.neighbors {
    every minute in span.start..span.end {
      noise_of(permit, neighbor, named(runs, names), minute) <= total(group, options, at)
    }
  } by {
    sums.part_is_no_more(
      named(runs, names),
      chosen,
      run => noise.of_activity(permit, neighbor, run.activity, run.power, minute),
    )
    prove noise_of(permit, neighbor, chosen, minute) == total(group, options, at)
  }
}

// Each of `found` has indexes of options.
type Search {
  effort: Effort,
  found: List<List<Size>> = [],
  steps: Int = 0,
  has_given_up: Bool = false,
}

// Finds the groups that have all of `taken`, which leave this room, and any of `open`. Those with
// one of `tried` have been found already.
// allow(may-not-terminate): each call has fewer that are open, and a request has at most 100.
fn Search.explore(
  edit self,
  options: [Option],
  room: [Energy],
  taken: [Size],
  open: [Size],
  tried: [Size],
) {
  claim every group in @found {
    (old @found).has(group) or adds_at_most(room, group, taken, options)
  }

  @steps += 1
  if @steps > @effort.max_steps { @has_given_up = true }
  if @has_given_up { return }

  (added, spare) = fill(options, open, room)
  if not tried.any(option => fits(options[option].load, spare)) {
    if @found.size == @effort.max_groups {
      @has_given_up = true
    } else {
      @found.push(taken + added)
    }
  }

  // Any other group has an option that this one left out, so only those need trying.
  var untried = open.filter(option => fits(options[option].load, room)), done = copy tried
  for option in untried.filter(it => not added.has(it)).reversed() {
    invariant every group in @found {
      (old @found).has(group) or adds_at_most(room, group, taken, options)
    }

    untried.retain(it => it != option)
    @explore(options, minus(room, options[option].load), taken + [option], untried, done)
    done.push(option)
  }
}

// Whether `group` makes no more than `room` beyond what `taken` makes.
spec fn adds_at_most(room: [Energy], group: [Size], taken: [Size], options: [Option]) -> Bool {
  every at, energy in room {
    total(group, options, at) <= total(taken, options, at) + max(energy, 0)
  }
}

// Takes each of `open` that still fits. Returns those, and the room that they leave.
fn fill(options: [Option], open: [Size], room: [Energy]) -> (List<Size>, Load) {
  claim every at, energy in room { total(result.0, options, at) <= max(energy, 0) }

  var added = List<Size>(), spare = copy room
  for option in open {
    invariant spare.size == room.size and every at, energy in room {
      total(added, options, at) == energy - spare[at] and spare[at] >= min(energy, 0)
    }

    if not fits(options[option].load, spare) { continue }
    added.push(option)
    spare = minus(spare, options[option].load)
  }

  (added, spare)
}

fn minus(room: [Energy], load: [Energy]) -> Load {
  List.filled_by(room.size, at => room[at] - load[at])
}
