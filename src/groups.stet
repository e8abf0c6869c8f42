// Finds which machines may run together.
import json { Json }
import ./budget { Budget, Load, Reach, fits }
import ./clock { Span }
import ./forecast { Job, Run, noise_of }
import ./noise
import ./permit { Permit }
import ./sound { Energy }
import ./sums

// The number of groups can grow exponentially with the number of machines, so a search gives up
// after this many, or this many steps. 12 machines never need more of either.
pub data Effort { max_groups: Size = 1_000, max_steps: Size = 100_000 }

// Each group may run for the whole span, and has no room for another of the machines. Any part of
// a group may run too. `too_loud` may not even run alone. Unless `is_complete`, there may be more.
pub data Groups is Json { groups: List<List<Text>>, too_loud: List<Text>, is_complete: Bool }

// Whether a plan of the runs with these names would pass.
pub spec fn may_run(permit: Permit, booked: [Run], runs: [Run], names: [Text]) -> Bool {
  Job { permit, own: named(runs, names), booked }.is_within_permit()
}

pub spec fn named(runs: [Run], names: [Text]) -> [Run] {
  runs.filter(run => names.has(run.activity.name))
}

pub fn find(
  permit: Permit,
  booked: [Run],
  span: Span,
  runs: [Run],
  effort: Effort = Effort {},
) -> Groups {
  proved require forecast.have_different_names(runs)
  proved require every run in runs { run.activity.span() == span }

  claim every group in result.groups { may_run(permit, booked, runs, group) }

  room = Budget(permit, booked, [span]).room(span)
  var options = List<Option>(), too_loud = List<Text>()
  for at, run in runs {
    invariant every option in options { option.is_true(permit, runs) }

    load = Reach(permit, run.activity.at).load(run.power, run.activity.count)
    if fits(load, room) {
      options.push(Option { at, load })
    } else {
      too_loud.push(run.activity.name)
    }
  }

  if options.is_empty() { return Groups { groups: [], too_loud, is_complete: true } }

  // With the loudest first, a dead end shows sooner.
  options.sort_by(option => -option.load.sum())
  var search = Search { rest: totals_from(options), effort }
  search.decide(options, 0, room)

  groups = search.found.map(group => names_of(group, options, runs))
  prove every at in 0..groups.size { may_run(permit, booked, runs, groups[at]) } by {
    group_may_run(permit, booked, span, runs, options, room, search.found[at], groups[at])
  }

  Groups {
    groups: groups.sorted_by(group => -group.size),
    too_loud,
    is_complete: not search.has_given_up,
  }
}

// A run that fits alone, and its index.
data Option { at: Size, load: Load }

spec fn Option.is_true(self, permit: Permit, runs: [Run]) -> Bool {
  run = runs.get(@at) else return false
  @load.size == permit.neighbors.size and every at, neighbor in permit.neighbors {
    @load[at] == noise.of_machine(permit, neighbor, run.activity.at, run.power) * run.activity.count
  }
}

// In the order that they were asked for.
fn names_of(group: [Size], options: [Option], runs: [Run]) -> List<Text> {
  claim are_from(result, group, options, runs)

  group.map(option => options[option].at).sorted().map(at => runs[at].activity.name)
}

spec fn are_from(names: [Text], group: [Size], options: [Option], runs: [Run]) -> Bool {
  (every option in group { option < options.size and options[option].at < runs.size })
    and every name in names {
      any option in group { runs[options[option].at].activity.name == name }
    }
}

// The energy of these options together, at the neighbor with this index.
spec fn total(group: [Size], options: [Option], neighbor: Int) -> Int {
  group.sum(option => options.get(option)?.load.get(neighbor) else 0)
}

proof fn group_may_run(
  permit: Permit,
  booked: [Run],
  span: Span,
  runs: [Run],
  options: [Option],
  room: [Energy],
  group: [Size],
  names: [Text],
) {
  require forecast.have_different_names(runs), every run in runs { run.activity.span() == span }
  require every option in options { option.is_true(permit, runs) }
  require are_from(names, group, options, runs), room.size == permit.neighbors.size
  require every at, energy in room { total(group, options, at) <= max(energy, 0) }
  require every at, energy in room {
    every minute in span.start..span.end {
      energy <= budget.spare(permit, permit.neighbors[at], booked, minute)
    }
  }

  claim may_run(permit, booked, runs, names)

  chosen = group.map(option => runs[options[option].at])
  prove sums.has_no_repeats(named(runs, names))
  prove every run in named(runs, names) { sums.holds(chosen, run) }
  prove every at, neighbor in permit.neighbors {
    every minute in span.start..span.end {
      noise_of(permit, neighbor, named(runs, names), minute) <= total(group, options, at)
    }
  } by {
    sums.part_is_no_more(
      named(runs, names),
      chosen,
      run => noise.of_activity(permit, neighbor, run.activity, run.power, minute),
    )
    prove noise_of(permit, neighbor, chosen, minute) == total(group, options, at)
  }
}

// Item i is the load of all the options from i on. The last is of none.
fn totals_from(options: [Option]) -> List<Load> {
  var totals = List.filled(options.size + 1, options[0].load.map(_ => Energy(0)))
  for at, option in reverse options {
    totals[at] = List.filled_by(option.load.size, i => option.load[i] + totals[at + 1][i])
  }

  totals
}

// `taken` and `found` have indexes of options. `passed_over` has those that fitted but were left
// out.
type Search {
  rest: List<Load>,
  effort: Effort,
  taken: List<Size> = [],
  passed_over: List<Size> = [],
  found: List<List<Size>> = [],
  steps: Int = 0,
  has_given_up: Bool = false,
}

// Tries the option `next` both in and out of the group, given the room that the earlier ones left.
// allow(may-not-terminate): each call decides one more option, and a request has at most 100.
fn Search.decide(edit self, options: [Option], next: Size, room: [Energy]) {
  claim @taken == old @taken
  claim every group in @found {
    (old @found).has(group) or every at, energy in room {
      total(group, options, at) <= total(@taken, options, at) + max(energy, 0)
    }
  }

  @steps += 1
  if @steps > @effort.max_steps { @has_given_up = true }
  if @has_given_up { return }

  // If one that was left out would fit beside all the rest, no group down this path is full.
  spare = minus(room, @rest[next])
  if @passed_over.any(option => fits(options[option].load, spare)) { return }

  if next == options.size {
    if @found.size == @effort.max_groups { @has_given_up = true } else { @found.push(@taken) }
    return
  }

  if not fits(options[next].load, room) { return @decide(options, next + 1, room) }

  @taken.push(next)
  @decide(options, next + 1, minus(room, options[next].load))
  _ = @taken.pop()

  @passed_over.push(next)
  @decide(options, next + 1, room)
  _ = @passed_over.pop()
}

fn minus(room: [Energy], load: [Energy]) -> Load {
  List.filled_by(room.size, at => room[at] - load[at])
}
