// Finds when some of a plan's activities may start, if they move together and the rest stay put.
import error
import ./access { Viewer }
import ./calendar { Schedule }
import ./clock { Minute, Span, last_minute }
import ./forecast { Job, Run, noise_of }
import ./jobs
import ./names { Name, are_distinct }
import ./noise
import ./permit { Neighbor, Permit }
import ./plan
import ./sliding
import ./sound
import ./state { State }
import ./timeline
import ./windows { Starts }

pub type Moving = List<Name>
  where 1 <= it.size and are_distinct(it), "must have one or more different names"

// With no `names`, the whole plan moves. Fails with 400 if one of them isn't in the plan.
pub fn for_plan(
  state: State,
  viewer: Viewer,
  id: Str,
  names: Moving?,
  from: Minute,
  to: Minute,
) -> Starts {
  var job = jobs.alone(state, viewer, id)
  all = job.own.map(run => run.activity.name)
  moving: List<Name> = names else all
  for index, name in moving {
    _ = error.check_field(
      "activities[{index}]",
      all.find(name),
      "isn't one of the plan's activities",
    )
  }

  planned = job.span() else panic("a plan has an activity")
  reach = Span {
    start: min(planned.start, from),
    end: max(planned.end, min(to + planned.minutes(), last_minute)),
  }

  job.booked = jobs.booked_during(state, viewer, job.permit, reach, id)
  find(job, moving, from, to)
}

// At least one of the job's activities has to be named. The job needs the booked work of its own
// times, and of those that it could move to.
fn find(job: Job, names: [Name], from: Minute, to: Minute) -> Starts {
  moving = job.own.filter(run => names.has(run.activity.name))
  staying = Job { ..job, own: job.own.filter(run => not names.has(run.activity.name)) }
  (present, fixed) = (plan.span_of(moving.map(run => run.activity)), staying.span())

  var offered = List<Minute>()
  for start in from..=to {
    if stays_valid(start, start + present.minutes(), fixed) { offered.push(start) }
  }

  for neighbor in job.permit.neighbors {
    if offered.is_empty() { break }
    reach = Span { start: from, end: min(to + present.minutes(), last_minute) }
    passes = passing_starts(staying, moving, present, reach, neighbor)
    offered.retain(start => passes[start - from])
  }

  windows.report(offered, present.start)
}

// Whether it's still a plan, with the moved work from `start` up to `end` and the rest in `fixed`.
fn stays_valid(start: Minute, end: Int, fixed: Span?) -> Bool {
  if end > last_minute { return false }
  rest = fixed else return true
  max(end, rest.end) - min(start, rest.start) <= plan.max_minutes
}

// Whether this neighbor is within its limits, for each start that keeps the moved work in `reach`.
fn passing_starts(
  staying: Job,
  moving: [Run],
  present: Span,
  reach: Span,
  neighbor: Neighbor,
) -> List<Bool> {
  // The moved work only adds noise, so no start can help what fails without it.
  heard = staying.forecast(neighbor)
  if not heard.passes {
    return List.filled(reach.minutes() - present.minutes() + 1, false)
  }

  schedule = Schedule(staying.permit, neighbor, reach)
  taken = timeline.energy_by_minute(heard.own + heard.booked, reach)
  room = List.filled_by(taken.size, at => {
    sound.energy_of(schedule.at(neighbor, reach.start + at).limit) - taken[at]
  })

  needed = timeline.energy_by_minute(forecast.sources(staying.permit, neighbor, moving), present)
  sliding.places_that_fit(needed, room)
}
