// The routes that predict noise, and save nothing. Each writes its JSON inside `database.read`,
// since a large reply would otherwise hold up other requests.
import error
import json { Json }
import server/http { Request, Response, SignedIn }
import server/verbs { Verbs }
import ./access
import ./assessment
import ./changes { Changes }
import ./clock { SiteTime, Span }
import ./fixes
import ./forecast
import ./geometry { Point }
import ./groups
import ./jobs
import ./names { Name, are_distinct }
import ./plan { Activity, Count, NamesToMove }
import ./requests { blame, check_machine }
import ./starts
import ./state { database }
import ./trials

pub fn add_routes(edit router: http.Router<Text>) {
  router.with(requests.slow, group => {
    group.read("GET /sites/:site/plans/:id/assessment", assess)
    group.read("GET /sites/:site/plans/:id/timeline", show_timeline)
    group.read("GET /sites/:site/plans/:id/fixes", find_fixes)
    group.read("POST /sites/:site/plans/:id/trial", try_changes)
    group.read("POST /sites/:site/plans/:id/starts", find_starts)
    group.read("POST /sites/:site/groups", find_groups)
  })
}

fn assess(caller: SignedIn<Text>, request: Request, site: Str, id: Str) -> Response {
  database.read(request, state => {
    http.json_of(
      200,
      assessment.assess(jobs.for_plan(state, access.viewer_for(state, caller, site), id)),
    )
  })
}

data WhichNeighbor is http.Query { neighbor: Text, from: SiteTime? }

fn show_timeline(
  caller: SignedIn<Text>,
  request: Request,
  site: Str,
  id: Str,
  which: WhichNeighbor,
) -> Response {
  database.read(request, state => {
    job = jobs.for_plan(state, access.viewer_for(state, caller, site), id)
    named = job.permit.neighbors.find_where(neighbor => neighbor.name == which.neighbor)
    at = error.check_field("neighbor", named, "isn't one of the permit's neighbors")
    http.json_of(200, assessment.timeline_at(job, job.permit.neighbors[at], which.from))
  })
}

data Trial is Json { changes: Changes }

fn try_changes(
  caller: SignedIn<Text>,
  request: Request,
  site: Str,
  id: Str,
  trial: Trial,
) -> Response {
  database.read(request, state => {
    job = trials.job_for(state, access.viewer_for(state, caller, site), id, trial.changes)
    http.json_of(200, assessment.assess(job))
  })
}

fn find_fixes(caller: SignedIn<Text>, request: Request, site: Str, id: Str) -> Response {
  database.read(request, state => {
    http.json_of(200, fixes.find(jobs.for_plan(state, access.viewer_for(state, caller, site), id)))
  })
}

const max_search_minutes = 14 * clock.minutes_per_day

data StartsWanted is Json { from: SiteTime, to: SiteTime, activities: NamesToMove? = none }

fn find_starts(
  caller: SignedIn<Text>,
  request: Request,
  site: Str,
  id: Str,
  wanted: StartsWanted,
) -> Response {
  (from, to) = (wanted.from.minute, wanted.to.minute)
  database.read(request, state => {
    viewer = access.viewer_for(state, caller, site)
    if not (0 <= to - from <= max_search_minutes) {
      fail blame("to", "must be 0 to 14 days after from")
    }

    http.json_of(200, starts.for_plan(state, viewer, id, wanted.activities, from, to))
  })
}

data Placed { name: Name, machine: Name, count: Count = 1, at: Point }

type Candidates = List<Placed>
  where 1 <= it.size <= 100 and are_distinct(it.map(placed => placed.name)),
    "must have 1 to 100 machines, with different names"

data GroupsWanted is Json { start: SiteTime, end: SiteTime, machines: Candidates }
  where 0 < end.minute - start.minute <= plan.max_minutes,
    "must end after it starts, and within 31 days"

fn find_groups(
  caller: SignedIn<Text>,
  request: Request,
  site: Str,
  wanted: GroupsWanted,
) -> Response {
  GroupsWanted { start, end, machines } = wanted
  database.read(request, state => {
    viewer = access.viewer_for(state, caller, site)
    permit = viewer.site(state).permit
    for index, placed in machines {
      check_machine(permit, placed.machine, "machines[{index}].machine")
    }

    runs = machines.map(placed => {
      Placed { name, machine, count, at } = placed
      forecast.run_of(permit, "", Activity { name, machine, count, at, start, end })
    })

    span = Span { start: start.minute, end: end.minute }
    http.json_of(
      200,
      groups.find(permit, jobs.booked_during(state, viewer, permit, span), span, runs),
    )
  })
}
