// Finds quieter substitutes, or machines to switch off, that would let a job pass.
import json { Json }
import ./assessment { Assessment }
import ./budget { Budget, Load, Reach, fits }
import ./changes { Change }
import ./clock { Minute, Span }
import ./forecast { Job, Run, noise_of }
import ./noise
import ./permit { Machine, Permit }
import ./sound { Energy }
import ./plan
import ./names

const max_substitutes = 5  // that are listed for an activity. Any quieter one would do too.

// Any one of `alternatives` is enough by itself, and there may be none. `combined` always works.
pub data Fixes is Json { alternatives: List<Change>, combined: Fix }

// Changes to make together, and the job's assessment once they're made.
pub data Fix { changes: List<Change>, assessment: Assessment }

// An activity, and its machine followed by the quieter ones of its kind, from loudest to quietest.
type Candidate { run: Run, reach: Reach, models: List<Machine>, permit: ProofOnly<Permit> }
  claim @reach.is_from(@permit, @run.activity.at)
  claim @run.power == noise.power_of(@permit, @run.activity.machine)
  claim @models.size > 0 and @models[0].sound_power_db == @run.power
  claim every model in @models { model.sound_power_db == noise.power_of(@permit, model.name) }
  claim every j in 0..@models.size {
    every i in 0..j { @models[j].sound_power_db <= @models[i].sound_power_db }
  }

fn Candidate.new(permit: Permit, run: Run) -> Candidate {
  proved require run.power == noise.power_of(permit, run.activity.machine)

  claim result.run == run and result.permit == permit

  planned = permit.machine(run.activity.machine) else panic("the permit has every planned machine")
  quieter = permit.machines.filter(
    machine => machine.kind == planned.kind and machine.sound_power_db < run.power
  )
  Candidate {
    run,
    reach: Reach(permit, run.activity.at),
    models: [planned] + quieter.sorted_by(machine => -machine.sound_power_db),
    permit: proof_only(permit),
  }
}

fn Candidate.load(self, model: Size, count: plan.Count) -> Load {
  @reach.load(@models[model].sound_power_db, count)
}

// How many machines of this model fit, up to the number that was planned.
fn Candidate.most_that_fit(self, model: Size, room: [Energy]) -> changes.LeftOn {
  claim result <= @run.activity.count
  claim if every energy in room { energy >= 0 } {
    @reach.has_room(@models[model].sound_power_db, result, room)
  }

  var most = i128(@run.activity.count)
  for at, energy in @load(model, 1) { most = min(most, room[at] / energy) }
  Int(most)
}

// The loudest model of which `count` fit, or the number of models if there's none.
fn Candidate.first_that_fits(self, count: plan.Count, room: [Energy]) -> Size {
  require room.size == @reach.size()

  claim if result < @models.size { @reach.has_room(@models[result].sound_power_db, count, room) }

  @models.partition_point(model => not fits(@reach.load(model.sound_power_db, count), room))
}

// Returns none if that's what was planned.
fn Candidate.change_to(self, model: Size, count: changes.LeftOn) -> Change? {
  machine: names.Name? = if model > 0 and count > 0 { @models[model].name } else { none }
  fewer: changes.LeftOn? = if count < @run.activity.count { count } else { none }
  if machine is none and fewer is none { return none }
  Change { activity: @run.activity.name, machine, count: fewer }
}

// The job has to have some work of its own. If it already passes, there's nothing to change.
pub fn find(job: Job) -> Fixes {
  proved require job.is_of_a_plan()

  claim every change in result.alternatives { changes.would_pass(job, [change]) }

  // The job only has the bookings at its own times, so a move couldn't be judged.
  claim every change in result.alternatives + result.combined.changes { change.start is none }

  // These two hold because of the check below.
  claim assessment.assess(changes.applied(job, result.combined.changes)).passes
  claim changes.would_pass(job, result.combined.changes)

  candidates = job.own.map(run => Candidate(job.permit, run))
  unspent = Budget(job.permit, job.booked, job.own.map(run => run.activity.span()))
  together = combined(candidates, unspent)

  // The search only proposes. The verdict is the same one that any plan gets.
  after = assessment.assess(changes.applied(job, together))
  if not after.passes { panic("the combined fix doesn't pass") }
  Fixes {
    alternatives: alternatives(job, candidates, spend_all(job, candidates, unspent)),
    combined: Fix { changes: together, assessment: after },
  }
}

spec fn are_for(candidates: [Candidate], job: Job) -> Bool {
  candidates.size == job.own.size
    and every at, it in candidates { it.run == job.own[at] and it.permit == job.permit }
}

// Whether the budget has no more than what the booked work and these runs leave.
spec fn is_left_by(left: Budget, job: Job, runs: [Run]) -> Bool {
  left.neighbors() == job.permit.neighbors.size
    and (every run in job.own { left.has_span(run.activity.span()) })
    and every at, neighbor in job.permit.neighbors {
      every minute: Minute {
        if left.covers(minute) {
          left.left_at(minute, at) + noise_of(job.permit, neighbor, runs, minute)
            <= budget.spare(job.permit, neighbor, job.booked, minute)
        }
      }
    }
}

fn spend_all(job: Job, candidates: [Candidate], take left: Budget) -> Budget {
  proved require are_for(candidates, job) and is_left_by(left, job, [])

  claim is_left_by(result, job, job.own)

  for done, candidate in candidates {
    invariant is_left_by(left, job, job.own[..done])

    left.spend(candidate.run.activity.span(), candidate.load(0, candidate.run.activity.count))
  }

  left
}

fn alternatives(job: Job, candidates: [Candidate], left: Budget) -> List<Change> {
  proved require job.is_of_a_plan() and are_for(candidates, job) and is_left_by(left, job, job.own)

  claim every change in result { change.start is none and changes.would_pass(job, [change]) }

  overspent = left.overspent() else return []
  var found = List<Change>()
  for at, candidate in candidates {
    room = candidate.room_if_off(job, left, overspent) else continue
    fitting = candidate.changes_that_fit(room)
    prove every change in fitting { changes.would_pass(job, [change]) } by {
      one_change_is_enough(job, at, change, room)
    }

    found.append(fitting)
  }

  found
}

// Whether the job would pass if this run made only as much noise as `room`.
spec fn is_room_for(job: Job, run: Run, room: [Energy]) -> Bool {
  room.size == job.permit.neighbors.size and every at, neighbor in job.permit.neighbors {
    every minute: Minute {
      others = noise_of(job.permit, neighbor, job.own, minute)
        - noise.of_activity(job.permit, neighbor, run.activity, run.power, minute)
      others + (if run.activity.span().has(minute) { room[at] } else { 0 })
        <= budget.spare(job.permit, neighbor, job.booked, minute)
    }
  }
}

// The room that it would have if it were switched off, or none if the job would still fail.
fn Candidate.room_if_off(self, job: Job, left: Budget, overspent: Span) -> Load? {
  proved require @permit == job.permit and job.own.has(@run)
  proved require is_left_by(left, job, job.own) and left.is_only_overspent_in(overspent)

  claim if result is some(room) {
    is_room_for(job, @run, room) and every energy in room { energy >= 0 }
  }

  span = @run.activity.span()
  if span.start > overspent.start or span.end < overspent.end { return none }
  var room = left.room(span)
  load = @load(0, @run.activity.count)
  for at, energy in load { room[at] += energy }
  if room.any(energy => energy < 0) { return none }
  prove every minute: Minute {
    if job.is_working(minute) { left.covers(minute) }
  }

  room
}

// Whether this change is to `run`, and leaves it where it is and no louder than `room`.
spec fn fits_after(permit: Permit, run: Run, change: Change, room: [Energy]) -> Bool {
  power = noise.power_of(permit, change.machine else run.activity.machine)
  change.activity == run.activity.name
    and change.start is none
    and room.size == permit.neighbors.size
    and every at, neighbor in permit.neighbors {
      noise.of_machine(permit, neighbor, run.activity.at, power)
          * (change.count else run.activity.count)
        <= room[at]
    }
}

fn Candidate.changes_that_fit(self, room: [Energy]) -> List<Change> {
  proved require room.size == @permit.neighbors.size and every energy in room { energy >= 0 }

  claim every change in result { fits_after(@permit, @run, change, room) }

  count = @run.activity.count
  first = @first_that_fits(count, room)
  var found = List<Change>()
  for model in first..min(first + max_substitutes, @models.size) {
    invariant every change in found { fits_after(@permit, @run, change, room) }

    proof budget.a_quieter_machine_fits_too(
      @reach,
      @models[model].sound_power_db,
      @models[first].sound_power_db,
      count,
      room,
    )
    found.push(@change_to(model, count) else panic("the planned machine doesn't fit"))
  }

  found.push(@change_to(0, @most_that_fit(0, room)) else panic("they don't all fit"))
  found
}

proof fn one_change_is_enough(job: Job, at: Size, change: Change, room: [Energy]) {
  require job.is_of_a_plan(), at < job.own.size
  require is_room_for(job, job.own[at], room), fits_after(job.permit, job.own[at], change, room)

  claim changes.would_pass(job, [change])

  (permit, run) = (job.permit, job.own[at])
  prove every neighbor in permit.neighbors {
    every minute: Minute {
      job.own.sum(it => changes.changed_noise(permit, neighbor, it, [change], minute))
        == noise_of(permit, neighbor, job.own, minute)
          - noise.of_activity(permit, neighbor, run.activity, run.power, minute)
          + changes.changed_noise(permit, neighbor, run, [change], minute)
    }
  } by {
    sum_without(job.own, at, it => changes.changed_noise(permit, neighbor, it, [change], minute))
    sum_without(
      job.own,
      at,
      it => noise.of_activity(permit, neighbor, it.activity, it.power, minute),
    )
    sum_same(
      job.own.without(at),
      it => changes.changed_noise(permit, neighbor, it, [change], minute),
      it => noise.of_activity(permit, neighbor, it.activity, it.power, minute),
    )
  }
}

// Keeps as much running as it can, and then swaps as little as it can. None of the changes could be
// left out, but another set might have fewer.
fn combined(candidates: [Candidate], take budget: Budget) -> List<Change> {
  claim every change in result { change.start is none }

  var quietest_first = List.filled_by(candidates.size, at => (candidates[at].least_load(), at))
  quietest_first.sort()

  // First let each activity in with its quietest model, and as many of them as fit.
  var counts = List.filled(candidates.size, changes.LeftOn(0))
  for (_, at) in quietest_first {
    candidate = candidates[at]
    (span, quietest) = (candidate.run.activity.span(), candidate.models.size - 1)
    counts[at] = candidate.most_that_fit(quietest, budget.room(span))
    if counts[at] > 0 { budget.spend(span, candidate.load(quietest, counts[at])) }
  }

  // Then use what's left to bring each back toward its planned model.
  var models = List.filled(candidates.size, Size(0))
  for (_, at) in quietest_first {
    (candidate, count) = (candidates[at], counts[at])
    if count == 0 { continue }
    span = candidate.run.activity.span()
    budget.refund(span, candidate.load(candidate.models.size - 1, count))
    models[at] = candidate.first_that_fits(count, budget.room(span))
    budget.spend(span, candidate.load(models[at], count))
  }

  List
    .filled_by(candidates.size, at => at)
    .filter_map(at => candidates[at].change_to(models[at], counts[at]))
}

// What its quietest model makes at the neighbor who hears it most.
fn Candidate.least_load(self) -> Energy {
  @load(@models.size - 1, @run.activity.count).max() else panic("a permit has a neighbor")
}
