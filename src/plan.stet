// What a foreman submits: which machines will run where and when.
import error
import json { Json }
import ./clock { Minute, SiteTime, Span }
import ./geometry { Point }
import ./move_terms { earliest_start, is_a_plan_after, is_later, is_moved, is_some_move }
import ./names { Name, are_distinct }

pub const max_minutes = 31 * clock.minutes_per_day

pub type Count = Int where 1 <= it <= 100

// `count` machines of one model, running in one place from `start` until just before `end`.
pub data Activity is Json {
  name: Name,
  machine: Name,
  count: Count = 1,
  at: Point,
  start: SiteTime,
  end: SiteTime,
} where start.minute < end.minute, "must end after it starts"

pub fn Activity.span(self) -> Span { Span { start: @start.minute, end: @end.minute } }

// Keeps its length. Returns none if it would then end after the last time that can be written.
pub fn Activity.moved_to(self, start: SiteTime) -> Activity? {
  end = try Minute.of(start.minute + @span().minutes())
  Activity { ..self, start, end: SiteTime { minute: end } }
}

// The same, by a number of minutes, which is negative for an earlier time.
pub fn Activity.delayed(self, minutes: Int) -> Activity? {
  claim every other: Activity { (result == other) == is_later(other, self, minutes) }

  @moved_to(SiteTime { minute: try Minute.of(@start.minute + minutes) })
}

pub type Activities = List<Activity>
  where 1 <= it.size <= 500
      and are_distinct(it.map(activity => activity.name))
      and span_of(it).minutes() <= max_minutes,
    "must have 1 to 500 activities, with different names, within 31 days"

pub data Plan is Json { name: Name, activities: Activities }

pub type NamesToMove = List<Name>
  where 1 <= it.size and are_distinct(it), "must have one or more different names"

// With no `names`, `all` of the plan's activities move. Fails with 400 if one isn't in the plan.
pub fn names_to_move(names: NamesToMove?, all: List<Name>) -> List<Name> {
  claim if succeeds { result == (names else all) }
  claim succeeds == every name in (names else all) { all.has(name) }

  moving: List<Name> = names else all
  for index, name in moving {
    _ = error.check_field(
      "activities[{index}]",
      all.find(name),
      "isn't one of the plan's activities",
    )
  }

  moving
}

// Moves the named activities together, so that the earliest begins at `start`. At least one has to
// be named. Returns none if the plan would spread over more than 31 days, or beyond the year 9999.
pub fn Plan.moved(self, names: [Name], start: SiteTime) -> Plan? {
  claim if result is some(now) {
    now.name == @name
      and is_moved(
        now.activities,
        @activities,
        names,
        start.minute - earliest_start(@activities, names),
      )
  }

  claim if result is some(now) { is_some_move(now.activities, @activities) }
  claim (result is not none)
    == is_a_plan_after(@activities, names, start.minute - earliest_start(@activities, names))

  delay = start.minute - span_of(@activities.filter(it => names.has(it.name))).start
  prove delay == start.minute - earliest_start(@activities, names)
  var activities = List<Activity>()
  for done, activity in @activities {
    invariant is_moved(activities, @activities[..done], names, delay)

    activities.push(if names.has(activity.name) { try activity.delayed(delay) } else { activity })
  }

  prove every at in 0..activities.size {
    is_later(activities[at], @activities[at], 0) or is_later(activities[at], @activities[at], delay)
  }

  prove is_some_move(activities, @activities)
  prove activities.map(it => it.name) == @activities.map(it => it.name)
  Plan { name: @name, activities: try Activities.of(activities) }
}

// Whether this is `was` with nothing changed but some activities' times, all by the same amount.
pub fn Plan.is_a_move_of(self, was: Plan) -> Bool {
  claim result == (@name == was.name and is_some_move(@activities, was.activities))

  (now, before) = (@activities, was.activities)
  if @name != was.name or now.size != before.size { return false }
  delays = List.filled_by(now.size, at => now[at].start.minute - before[at].start.minute)
  delay = delays.first_where(it => it != 0) else 0
  every at in 0..now.size {
    now[at] == before[at] or before[at].delayed(delay) == now[at]
  }
}

// From the first start to the last end.
pub fn span_of(activities: [Activity]) -> Span {
  require not activities.is_empty()

  claim every activity in activities {
    result.start <= activity.start.minute and activity.end.minute <= result.end
  }

  claim any activity in activities { activity.start.minute == result.start }
  claim any activity in activities { activity.end.minute == result.end }

  var span = activities[0].span()
  for activity in activities {
    span = Span {
      start: min(span.start, activity.start.minute),
      end: max(span.end, activity.end.minute),
    }
  }

  span
}
