// Finds which machines may run together.
import json { Json }
import ./budget { Budget, Load, Reach, fits }
import ./clock { Span }
import ./forecast { Run }
import ./permit { Permit }
import ./sound { Energy }

// The number of groups can grow exponentially with the number of machines, so a search gives up
// after this many, or this many steps. 12 machines never need more of either.
pub data Effort { max_groups: Size = 1_000, max_steps: Size = 100_000 }

// Each group may run for the whole span, and has no room for another of the machines. Any part of
// a group may run too. `too_loud` may not even run alone. Unless `is_complete`, there may be more.
pub data Groups is Json { groups: List<List<Text>>, too_loud: List<Text>, is_complete: Bool }

pub fn find(
  permit: Permit,
  booked: [Run],
  span: Span,
  runs: [Run],
  effort: Effort = Effort {},
) -> Groups {
  room = Budget(permit, booked, [span]).room(span)
  var options = List<Option>(), too_loud = List<Text>()
  for at, run in runs {
    load = Reach(permit, run.activity.at).load(run.power, run.activity.count)
    if fits(load, room) {
      options.push(Option { at, load })
    } else {
      too_loud.push(run.activity.name)
    }
  }

  if options.is_empty() { return Groups { groups: [], too_loud, is_complete: true } }

  // With the loudest first, a dead end shows sooner.
  options.sort_by(option => -option.load.sum())
  var search = Search { rest: totals_from(options), options, effort }
  search.decide(0, room)

  groups = search.found.map(group => group.sorted()).sorted_by(group => -group.size)
  Groups {
    groups: groups.map(group => group.map(at => runs[at].activity.name)),
    too_loud,
    is_complete: not search.has_given_up,
  }
}

// A run that fits alone, and its index.
data Option { at: Size, load: Load }

// Item i is the load of all the options from i on. The last is of none.
fn totals_from(options: [Option]) -> List<Load> {
  var totals = List.filled(options.size + 1, options[0].load.map(_ => Energy(0)))
  for at, option in reverse options {
    totals[at] = List.filled_by(option.load.size, i => option.load[i] + totals[at + 1][i])
  }

  totals
}

// `taken` has indexes of runs. `passed_over` has those of the options that fitted but were left
// out.
type Search {
  options: List<Option>,
  rest: List<Load>,
  effort: Effort,
  taken: List<Size> = [],
  passed_over: List<Size> = [],
  found: List<List<Size>> = [],
  steps: Int = 0,
  has_given_up: Bool = false,
}

// Tries the option `next` both in and out of the group, given the room that the earlier ones left.
// allow(may-not-terminate): each call decides one more option, and a request has at most 100.
fn Search.decide(edit self, next: Size, room: [Energy]) {
  @steps += 1
  if @steps > @effort.max_steps { @has_given_up = true }
  if @has_given_up { return }

  // If one that was left out would fit beside all the rest, no group down this path is full.
  spare = minus(room, @rest[next])
  if @passed_over.any(option => fits(@options[option].load, spare)) { return }

  if next == @options.size {
    if @found.size == @effort.max_groups { @has_given_up = true } else { @found.push(@taken) }
    return
  }

  if not fits(@options[next].load, room) { return @decide(next + 1, room) }

  @taken.push(@options[next].at)
  @decide(next + 1, minus(room, @options[next].load))
  _ = @taken.pop()

  @passed_over.push(next)
  @decide(next + 1, room)
  _ = @passed_over.pop()
}

fn minus(room: [Energy], load: [Energy]) -> Load {
  List.filled_by(room.size, at => room[at] - load[at])
}
