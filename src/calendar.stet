// Which of a neighbor's limits are in force on which dates.
import json { Json }
import time { Date }
import ./clock { Minute, Span, minutes_per_day }
import ./names { Name, are_distinct }
import ./noise
import ./permit { Limits, Neighbor, Permit, Permitted, limit_at }

pub type Holidays = List<Date>
  where it.size <= 400 and Set.of(it).size == it.size, "must have up to 400 different dates"

pub type Calendar = List<Entry>
  where it.size <= 50 and are_distinct(it.map(entry => entry.name)),
    "must have up to 50 entries, with different names"

// Limits for some `days`, for the dates from `first` to `last`, or for those days in that range.
pub data Entry is Json {
  name: Name,
  days: Days? = none,
  first: Date? = none,
  last: Date? = none,
  limits: Limits,
}
  where says_when(days is not none, first, last),
    "must have days, a range or both, and a range needs a first that isn't after its last"

fn says_when(has_days: Bool, first: Date?, last: Date?) -> Bool {
  match (first, last) {
    (some(from), some(to)) => from <= to
    (none, none) => has_days
    else => false
  }
}

pub type Day = mon | tue | wed | thu | fri | sat | sun | holiday

pub type Days = List<Day>
  where 1 <= it.size and Set.of(it).size == it.size, "must have one or more days, without repeats"

table day_of_week(weekday: Int) -> Day {
  1    => :mon
  2    => :tue
  3    => :wed
  4    => :thu
  5    => :fri
  6    => :sat
  else => :sun
}

// A holiday is also its day of the week.
fn Entry.matches(self, date: Date, is_holiday: Bool) -> Bool {
  if @first is some(first) and date.is_before(first) { return false }
  if @last is some(last) and date.is_after(last) { return false }
  days = @days else return true
  days.has(day_of_week(date.weekday())) or (is_holiday and days.has(:holiday))
}

// The index of the first entry that matches this date.
pub fn entry_on(calendar: [Entry], holidays: [Date], date: Date) -> Size? {
  claim result == noise.entry_on(calendar, holidays, date.day_number())

  is_holiday = holidays.has(date)
  calendar.find_where(entry => entry.matches(date, is_holiday))
}

// Which of a neighbor's entries each of some days has, so that it's found once for all its minutes.
pub type Schedule { first_day: Int, entries: List<Size?> }

pub spec fn Schedule.is_right(self, permit: Permit, neighbor: Neighbor, span: Span) -> Bool {
  @first_day == span.start / minutes_per_day
    and @entries.size == (span.end - 1) / minutes_per_day + 1 - @first_day
    and every at, entry in @entries {
      entry == noise.entry_on(neighbor.calendar, permit.holidays, @first_day + at)
    }
}

pub fn Schedule.new(permit: Permit, neighbor: Neighbor, span: Span) -> Schedule {
  claim result.is_right(permit, neighbor, span)

  (first_day, last_day) = (span.start / minutes_per_day, (span.end - 1) / minutes_per_day)
  entries = List.filled_by(last_day + 1 - first_day, at => {
    entry_on(neighbor.calendar, permit.holidays, Date.from_day_number(first_day + at))
  })

  Schedule { first_day, entries }
}

// `entry` is the index of the calendar's entry that gives the limit, if one does.
pub data InForce { limit: Permitted, entry: Size? }

pub fn Schedule.at(self, neighbor: Neighbor, minute: Minute) -> InForce {
  claim every permit: Permit {
    every span: Span {
      if @is_right(permit, neighbor, span) and span.has(minute) {
        result.limit == noise.limit(permit, neighbor, minute)
          and result.entry == noise.entry(permit, neighbor, minute)
      }
    }
  }

  entry = @entries[minute / minutes_per_day - @first_day]
  limits = if entry is some(at) { neighbor.calendar[at].limits } else { neighbor.limits }
  InForce { limit: limit_at(limits, minute % minutes_per_day), entry }
}
