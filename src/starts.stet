// Finds when some of a plan's activities may start, if they move together and the rest stay put.
import ./calendar
import ./clock { Minute, Span, last_minute }
import ./forecast { Job, Run, noise_of }
import ./noise
import ./permit { Neighbor, Permit }
import ./plan
import ./sliding
import ./sound
import ./timeline
import ./windows { Starts }

// At least one of the job's activities has to be named. The job needs the booked work of its own
// times, and of those that it could move to.
pub fn find(job: Job, names: [Text], from: Minute, to: Minute) -> Starts {
  moving = job.own.filter(run => names.has(run.activity.name))
  staying = Job { ..job, own: job.own.filter(run => not names.has(run.activity.name)) }
  (present, fixed) = (plan.span_of(moving.map(run => run.activity)), staying.span())

  var offered = List<Minute>()
  for start in from..=to {
    if stays_valid(start, start + present.minutes(), fixed) { offered.push(start) }
  }

  for neighbor in job.permit.neighbors {
    if offered.is_empty() { break }
    reach = Span { start: from, end: min(to + present.minutes(), last_minute) }
    passes = passing_starts(staying, moving, present, reach, neighbor)
    offered.retain(start => passes[start - from])
  }

  windows.report(offered, present.start)
}

// Whether it's still a plan, with the moved work from `start` up to `end` and the rest in `fixed`.
fn stays_valid(start: Minute, end: Int, fixed: Span?) -> Bool {
  if end > last_minute { return false }
  rest = fixed else return true
  max(end, rest.end) - min(start, rest.start) <= plan.max_minutes
}

// Whether this neighbor is within its limits, for each start that keeps the moved work in `reach`.
fn passing_starts(
  staying: Job,
  moving: [Run],
  present: Span,
  reach: Span,
  neighbor: Neighbor,
) -> List<Bool> {
  // The moved work only adds noise, so no start can help what fails without it.
  heard = staying.forecast(neighbor)
  if not heard.passes {
    return List.filled(reach.minutes() - present.minutes() + 1, false)
  }

  limits = calendar.limits_during(staying.permit, neighbor, reach)
  taken = timeline.energy_by_minute(heard.own + heard.booked, reach)
  room = List.filled_by(taken.size, at => sound.energy_of(limits[at].limit) - taken[at])
  needed = timeline.energy_by_minute(forecast.sources(staying.permit, neighbor, moving), present)
  sliding.places_that_fit(needed, room)
}
