// Finds quieter substitutes, or machines to switch off, that would let a job pass.
import json { Json }
import ./assessment { Assessment }
import ./budget { Budget, Load, Reach, fits }
import ./changes { Change }
import ./forecast { Job, Run }
import ./permit { Machine, Permit }
import ./sound { Energy }
import ./plan
import ./names

const max_substitutes = 5  // that are listed for an activity. Any quieter one would do too.

// Any one of `alternatives` is enough by itself, and there may be none. `combined` always works.
pub data Fixes is Json { alternatives: List<Change>, combined: Fix }

// Changes to make together, and the job's assessment once they're made.
pub data Fix { changes: List<Change>, assessment: Assessment }

// An activity, and its machine followed by the quieter ones of its kind, from loudest to quietest.
type Candidate { run: Run, reach: Reach, models: List<Machine> }

fn Candidate.new(permit: Permit, run: Run) -> Candidate {
  planned = permit.machine(run.activity.machine) else panic("the permit has every planned machine")
  quieter = permit.machines.filter(
    machine => machine.kind == planned.kind and machine.sound_power_db < run.power
  )
  Candidate {
    run,
    reach: Reach(permit, run.activity.at),
    models: [planned] + quieter.sorted_by(machine => -machine.sound_power_db),
  }
}

fn Candidate.load(self, model: Size, count: plan.Count) -> Load {
  @reach.load(@models[model].sound_power_db, count)
}

// How many machines of this model fit, up to the number that was planned.
fn Candidate.most_that_fit(self, model: Size, room: [Energy]) -> changes.LeftOn {
  var most = i128(@run.activity.count)
  for at, energy in @load(model, 1) { most = min(most, room[at] / energy) }
  Int(most)
}

// The loudest model of which `count` fit, or the number of models if there's none.
fn Candidate.first_that_fits(self, count: plan.Count, room: [Energy]) -> Size {
  @models.partition_point(model => not fits(@reach.load(model.sound_power_db, count), room))
}

// Returns none if that's what was planned.
fn Candidate.change_to(self, model: Size, count: changes.LeftOn) -> Change? {
  machine: names.Name? = if model > 0 and count > 0 { @models[model].name } else { none }
  fewer: changes.LeftOn? = if count < @run.activity.count { count } else { none }
  if machine is none and fewer is none { return none }
  Change { activity: @run.activity.name, machine, count: fewer }
}

// The job has to have some work of its own. If it already passes, there's nothing to change.
pub fn find(job: Job) -> Fixes {
  claim assessment.assess(changes.applied(job, result.combined.changes)).passes
  claim changes.would_pass(job, result.combined.changes)

  candidates = job.own.map(run => Candidate(job.permit, run))
  unspent = Budget(job.permit, job.booked, job.own.map(run => run.activity.span()))
  together = combined(candidates, unspent)

  // The search only proposes. The verdict is the same one that any plan gets.
  after = assessment.assess(changes.applied(job, together))
  if not after.passes { panic("the combined fix doesn't pass") }
  Fixes {
    alternatives: alternatives(candidates, unspent),
    combined: Fix { changes: together, assessment: after },
  }
}

fn alternatives(candidates: [Candidate], take budget: Budget) -> List<Change> {
  for candidate in candidates {
    budget.spend(candidate.run.activity.span(), candidate.load(0, candidate.run.activity.count))
  }

  overspent = budget.overspent() else return []
  var found = List<Change>()
  for candidate in candidates {
    (span, count) = (candidate.run.activity.span(), candidate.run.activity.count)
    if span.start > overspent.start or span.end < overspent.end { continue }

    // This is the room that it would have if it were switched off.
    var room = budget.room(span)
    for at, energy in candidate.load(0, count) { room[at] += energy }
    if room.any(energy => energy < 0) { continue }

    first = candidate.first_that_fits(count, room)
    for model in first..min(first + max_substitutes, candidate.models.size) {
      found.push(candidate.change_to(model, count) else panic("the planned machine doesn't fit"))
    }

    found.push(
      candidate.change_to(0, candidate.most_that_fit(0, room)) else panic("they don't all fit")
    )
  }

  found
}

// Keeps as much running as it can, and then swaps as little as it can. None of the changes could be
// left out, but another set might have fewer.
fn combined(candidates: [Candidate], take budget: Budget) -> List<Change> {
  var quietest_first = List.filled_by(candidates.size, at => (candidates[at].least_load(), at))
  quietest_first.sort()

  // First let each activity in with its quietest model, and as many of them as fit.
  var counts = List.filled(candidates.size, changes.LeftOn(0))
  for (_, at) in quietest_first {
    candidate = candidates[at]
    (span, quietest) = (candidate.run.activity.span(), candidate.models.size - 1)
    counts[at] = candidate.most_that_fit(quietest, budget.room(span))
    if counts[at] > 0 { budget.spend(span, candidate.load(quietest, counts[at])) }
  }

  // Then use what's left to bring each back toward its planned model.
  var models = List.filled(candidates.size, Size(0))
  for (_, at) in quietest_first {
    (candidate, count) = (candidates[at], counts[at])
    if count == 0 { continue }
    span = candidate.run.activity.span()
    budget.refund(span, candidate.load(candidate.models.size - 1, count))
    models[at] = candidate.first_that_fits(count, budget.room(span))
    budget.spend(span, candidate.load(models[at], count))
  }

  List
    .filled_by(candidates.size, at => at)
    .filter_map(at => candidates[at].change_to(models[at], counts[at]))
}

// What its quietest model makes at the neighbor who hears it most.
fn Candidate.least_load(self) -> Energy {
  @load(@models.size - 1, @run.activity.count).max() else panic("a permit has a neighbor")
}
