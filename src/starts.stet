// Finds when some of a plan's activities may start, if they move together and the rest stay put.
import ./access { Viewer }
import ./calendar { Schedule }
import ./clock { Minute, Span, last_minute }
import ./forecast { Job, Run }
import ./jobs
import ./move_terms { earliest_start, is_a_plan_after, moved_noise, passes_after, suits }
import ./names { Name }
import ./permit { Neighbor }
import ./plan { NamesToMove }
import ./sliding
import ./sound
import ./state { State }
import ./timeline
import ./windows { Starts }

// Whether the plan `id`, whose job this is, would pass beside the site's other bookings after a
// move.
pub spec fn fits_once_moved(
  state: State,
  site_id: Str,
  id: Str,
  job: Job,
  names: [Name],
  delay: Int,
) -> Bool {
  jobs.fits_beside_bookings(state, site_id, id, job.permit, (neighbor, minute) => {
    moved_noise(job, neighbor, names, delay, minute)
  })
}

// The starts for the activities that `plan.names_to_move` picks.
pub fn for_plan(
  state: State,
  viewer: Viewer,
  id: Str,
  names: NamesToMove?,
  from: Minute,
  to: Minute,
) -> Starts {
  // Rule 8, in terms of the stored rows.
  claim if succeeds and state.spans_are_right() and jobs.alone(state, viewer, id) returns planned {
    moving: [Name] = names else planned.own.map(run => run.activity.name)
    present = earliest_start(planned.work(), moving)
    windows.are_apart(result.windows) and result.has_nearest_to(present) and every start: Minute {
      windows.offers(result.windows, start)
        == (from <= start <= to
          and is_a_plan_after(planned.work(), moving, start - present)
          and fits_once_moved(state, viewer.site_id(), id, planned, moving, start - present))
    }
  }

  var job = jobs.alone(state, viewer, id)
  spec alone = job
  moving = plan.names_to_move(names, job.own.map(run => run.activity.name))
  planned = job.span() else panic("a plan has an activity")
  reach = Span {
    start: min(planned.start, from),
    end: max(planned.end, min(to + planned.minutes(), last_minute)),
  }

  job.booked = jobs.booked_during(state, viewer, job.permit, reach, id)

  // Wherever the work may go, the job has all the bookings.
  spec present = earliest_start(job.work(), moving)
  prove moving.has(moving[0]) and any run in job.own { run.activity.name == moving[0] }
  prove every start in from..=to {
    every neighbor: Neighbor {
      every minute: Minute {
        if is_a_plan_after(job.work(), moving, start - present)
            and moved_noise(job, neighbor, moving, start - present, minute) != 0 {
          reach.has(minute)
        }
      }
    }
  } by {
    move_terms.where_work_may_be(job, neighbor, moving, planned, start, minute)
  }

  prove every start in from..=to {
    if state.spans_are_right() and is_a_plan_after(job.work(), moving, start - present) {
      fits_once_moved(state, viewer.site_id(), id, alone, moving, start - present)
        == every neighbor in job.permit.neighbors {
          passes_after(job, neighbor, moving, start - present)
        }
    }
  }

  find(job, moving, from, to)
}

// At least one of the job's activities has to be named. The job needs the booked work of its own
// times, and of those that it could move to.
fn find(job: Job, names: [Name], from: Minute, to: Minute) -> Starts {
  claim windows.are_apart(result.windows)
    and result.has_nearest_to(earliest_start(job.work(), names))
  claim every start: Minute {
    delay = start - earliest_start(job.work(), names)
    windows.offers(result.windows, start)
      == (from <= start <= to
        and is_a_plan_after(job.work(), names, delay)
        and every neighbor in job.permit.neighbors { passes_after(job, neighbor, names, delay) })
  }

  moving = job.own.filter(run => names.has(run.activity.name))
  staying = Job { ..job, own: job.own.filter(run => not names.has(run.activity.name)) }
  (present, fixed) = (plan.span_of(moving.map(run => run.activity)), staying.span())

  prove present.start == earliest_start(job.work(), names)
  prove every start: Minute {
    stays_valid(start, start + present.minutes(), fixed)
      == is_a_plan_after(job.work(), names, start - present.start)
  }

  var offered = List<Minute>()
  for start in from..to + 1 {
    invariant offered.is_sorted()
    invariant every it: Minute {
      offered.has(it)
        == (from <= it < start and is_a_plan_after(job.work(), names, it - present.start))
    }

    if stays_valid(start, start + present.minutes(), fixed) { offered.push(start) }
  }

  for done, neighbor in job.permit.neighbors {
    invariant offered.is_sorted()
    invariant every start: Minute {
      offered.has(start)
        == (from <= start <= to
          and is_a_plan_after(job.work(), names, start - present.start)
          and every earlier in job.permit.neighbors[..done] {
            passes_after(job, earlier, names, start - present.start)
          })
    }

    if offered.is_empty() { break }
    reach = Span { start: from, end: min(to + present.minutes(), last_minute) }
    passes = passing_starts(staying, moving, present, reach, neighbor)
    prove every delay: Int {
      suits(staying, moving, neighbor, delay) == passes_after(job, neighbor, names, delay)
    } by {
      move_terms.splitting_keeps_the_verdict(job, names, staying, moving, neighbor, delay)
    }

    keep_passing(edit offered, passes, from)
  }

  windows.report(offered, present.start)
}

// `passes` has a verdict for each minute from `from` on.
fn keep_passing(edit offered: List<Minute>, passes: [Bool], from: Minute) {
  claim if (old offered).is_sorted() { offered.is_sorted() }
  claim every start: Minute {
    offered.has(start) == ((old offered).has(start) and passes.get(start - from) == true)
  }

  offered.retain(start => passes[start - from])
}

// Whether it's still a plan, with the moved work from `start` up to `end` and the rest in `fixed`.
fn stays_valid(start: Minute, end: Int, fixed: Span?) -> Bool {
  if end > last_minute { return false }
  rest = fixed else return end - start <= plan.max_minutes
  max(end, rest.end) - min(start, rest.start) <= plan.max_minutes
}

// Whether this neighbor is within its limits, for each start that keeps the moved work in `reach`.
fn passing_starts(
  staying: Job,
  moving: [Run],
  present: Span,
  reach: Span,
  neighbor: Neighbor,
) -> List<Bool> {
  proved require every run in moving {
    present.start <= run.activity.start.minute and run.activity.end.minute <= present.end
  }

  claim result.size == reach.minutes() - present.minutes() + 1
  claim every place, passes in result {
    passes == suits(staying, moving, neighbor, reach.start + place - present.start)
  }

  // The moved work only adds noise, so no start can help what fails without it.
  heard = staying.forecast(neighbor)
  if not heard.passes {
    return List.filled(reach.minutes() - present.minutes() + 1, false)
  }

  schedule = Schedule(staying.permit, neighbor, reach)
  taken = timeline.energy_by_minute(heard.own + heard.booked, reach)
  room = List.filled_by(taken.size, at => {
    sound.energy_of(schedule.at(neighbor, reach.start + at).limit) - taken[at]
  })

  needed = timeline.energy_by_minute(forecast.sources(staying.permit, neighbor, moving), present)
  prove every place in 0..=room.size - needed.size {
    sliding.fits_at(needed, room, place)
      == suits(staying, moving, neighbor, reach.start + place - present.start)
  } by {
    move_terms.sliding_gives_the_verdict(
      staying, moving, neighbor, present, reach, needed, room, place,
    )
  }

  sliding.places_that_fit(needed, room)
}
