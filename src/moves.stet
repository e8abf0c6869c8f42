// The route that moves a stored plan to another time, along with any booking that it has.
import error
import json { Json }
import server/http { Request, Response, SignedIn }
import server/private_rows { Private }
import server/verbs { Verbs }
import ./access { Viewer }
import ./clock { Minute, SiteTime }
import ./jobs
import ./move_terms { earliest_start, is_a_plan_after, is_moved }
import ./names { Name }
import ./plan { NamesToMove, Plan }
import ./requests
import ./starts
import ./state { Id, PlanRow, State }
import ./verdicts { Verdict }
import ./windows

pub fn add_routes(edit router: http.Router<Text>) {
  router.with(requests.slow, group => group.write("POST /sites/:site/plans/:id/move", move))
}

pub data Move is Json { start: SiteTime, activities: NamesToMove? = none }

// Whether `now` is `was` with just the times changed, as the move asks.
spec fn is_moved_row(now: PlanRow, was: PlanRow, wanted: Move) -> Bool {
  names: [Name] = wanted.activities else was.work().map(it => it.name)
  delay = wanted.start.minute - earliest_start(was.work(), names)
  is_moved(now.work(), was.work(), names, delay)
    and (now.name(), now.author, now.size) == (was.name(), was.author, was.size)
}

// Only a plan that has a booking is judged, at its new times.
fn move(caller: SignedIn<Text>, request: Request, site: Str, id: Str, wanted: Move) -> Response {
  verdicts.judge_and_save(
    caller,
    request,
    site,
    id,
    judging: :if_needed,
    row_to_judge: (state, viewer) => moved_row(state, viewer, id, wanted),
    save: (state, viewer, verdict) => save_move(edit state, viewer, id, wanted, verdict),
  )
}

// Returns false if the plan has a booking, and the verdict is missing or out of date.
fn save_move(edit state: State, viewer: Viewer, id: Str, wanted: Move, verdict: Verdict?) -> Bool {
  spec key = viewer.key(id)

  // Rule 10.
  claim if fails or not result { identical(state, old state) }

  // Rule 9.
  claim identical(state.sites, (old state).sites) and identical(state.foremen, (old state).foremen)
  claim state.plans.differs_only_at((old state).plans, key)
  claim if succeeds and result {
    (old state).plans.row(key) is some(was)
      and state.plans.row(key) is some(now)
      and is_moved_row(now, was, wanted)
      and (now.booked_under is none) == (was.booked_under is none)
      and if state.site(key.0) is some(site) { now.status(site) is not :needs_recheck }
  }

  // A valid move is refused just if the plan has a booking, and would fail at its new times.
  claim if (old state).spans_are_right()
      and moved_row(old state, viewer, id, wanted) returns moved {
    if moved.booked_under is none {
      succeeds and result
    } else if jobs.for_row(old state, viewer, id, moved) returns job and verdict?.job == job {
      (succeeds and result) == jobs.work_passes(old state, viewer.site_id(), id, moved.work())
    } else {
      fails or not result
    }
  }

  row = moved_row(state, viewer, id, wanted)
  if row.booked_under is not none {
    refusal: error.Sentence = "The plan would be over a limit. Search for starts."
    return verdicts.book_if_it_passes(edit state, viewer, id, row, verdict, refusal)
  }

  state.plans.put(viewer.key(id), row)
  true
}

// The plan's row with its new times, for someone who may change it.
fn moved_row(state: State, viewer: Viewer, id: Str, wanted: Move) -> PlanRow {
  claim if succeeds {
    state.plans.row(viewer.key(id)) is some(was)
      and is_moved_row(result, was, wanted)
      and result.booked_under == was.booked_under
      and result.spans_its_work()
  }

  claim if viewer.plan_row_to_change(state, id) returns was {
    named: [Name] = wanted.activities else was.work().map(it => it.name)
    succeeds
      == ((every name in named {
        any it in was.work() { it.name == name }
      })
        and is_a_plan_after(
          was.work(),
          named,
          wanted.start.minute - earliest_start(was.work(), named),
        ))
  }

  row = viewer.plan_row_to_change(state, id)
  stored = viewer.plan(row)
  names = plan.names_to_move(wanted.activities, stored.activities.map(it => it.name))
  moved = error.check_field(
    "start",
    stored.moved(names, wanted.start),
    "takes the plan over more than 31 days, or beyond the year 9999",
  )

  prove row.work() == stored.activities
  prove is_moved(
    moved.activities,
    row.work(),
    names,
    wanted.start.minute - earliest_start(row.work(), names),
  )
  with_plan(row, viewer.site_id(), moved)
}

fn with_plan(row: PlanRow, site_id: Str, contents: Plan) -> PlanRow {
  claim result.work() == contents.activities and result.name() == contents.name
  claim result.spans_its_work()

  PlanRow {
    ..row,
    span: plan.span_of(contents.activities),
    plan: Private(site_id, Frozen.of(contents)),
  }
}

// A search offers just the starts that a booking can be moved to.
pub proof fn moves_agree_with_searches(
  state: State,
  viewer: Viewer,
  id: Id,
  wanted: Move,
  from: Minute,
  to: Minute,
) {
  require state.spans_are_right(), from <= wanted.start.minute <= to

  claim if viewer.plan_row_to_change(state, id) succeeds
      and jobs.alone(state, viewer, id) succeeds
      and starts.for_plan(state, viewer, id, wanted.activities, from, to) returns found {
    is_offered = windows.offers(found.windows, wanted.start.minute)
    (if moved_row(state, viewer, id, wanted) fails { not is_offered })
      and if moved_row(state, viewer, id, wanted) returns moved {
        is_offered == jobs.work_passes(state, viewer.site_id(), id, moved.work())
      }
  }

  if jobs.alone(state, viewer, id) returns planned {
    named: [Name] = wanted.activities else planned.own.map(run => run.activity.name)
    delay = wanted.start.minute - earliest_start(planned.work(), named)
    prove planned.own.map(run => run.activity.name) == planned.work().map(it => it.name)
    if moved_row(state, viewer, id, wanted) returns moved {
      move_terms.moved_work_is_as_loud(planned, moved.work(), named, delay)
      prove jobs.work_passes(state, viewer.site_id(), id, moved.work())
        == starts.fits_once_moved(state, viewer.site_id(), id, planned, named, delay)
    }
  }
}
