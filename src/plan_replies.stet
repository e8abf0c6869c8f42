// A stored plan as it's shown, by the routes that list, save, book or move it.
import json { Json }
import server/members { Members }
import ./access { Viewer }
import ./clock { SiteTime }
import ./plan { Activity }
import ./state { PlanRow, Site, State, Status }

// A list leaves out `activities`, and `author` is left out once that account has been deleted.
pub data PlanReply is Json {
  id: Text,
  name: Text,
  status: Status,
  author: Text?,
  start: SiteTime,
  end: SiteTime,
  activities: List<Activity>? = none,
}

pub fn summary(viewer: Viewer, site: Site, people: Members, id: Str, row: PlanRow) -> PlanReply {
  PlanReply {
    id,
    name: viewer.plan(row).name,
    status: row.status(site),
    author: people.get(row.author)?.name,
    start: SiteTime { minute: row.span.start },
    end: SiteTime { minute: row.span.end },
  }
}

pub fn in_full(state: State, viewer: Viewer, people: Members, id: Str) -> PlanReply {
  row = viewer.plan_row(state, id)
  PlanReply {
    ..summary(viewer, viewer.site(state), people, id, row),
    activities: viewer.plan(row).activities,
  }
}
