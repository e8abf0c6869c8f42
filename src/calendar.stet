// Which dates an entry of a neighbor's calendar is for.
import json { Json }
import time { Date }
import ./names { Name, are_distinct }
import ./permit { Limits }

pub type Holidays = List<Date>
  where it.size <= 400 and Set.of(it).size == it.size, "must have up to 400 different dates"

pub type Calendar = List<Entry>
  where it.size <= 50 and are_distinct(it.map(entry => entry.name)),
    "must have up to 50 entries, with different names"

// Limits for some `days`, for the dates from `first` to `last`, or for those days in that range.
pub data Entry is Json {
  name: Name,
  days: Days? = none,
  first: Date? = none,
  last: Date? = none,
  limits: Limits,
}
  where says_when(days is not none, first, last),
    "must have days, a range or both, and a range needs a first that isn't after its last"

fn says_when(has_days: Bool, first: Date?, last: Date?) -> Bool {
  match (first, last) {
    (some(from), some(to)) => from <= to
    (none, none) => has_days
    else => false
  }
}

pub type Day = mon | tue | wed | thu | fri | sat | sun | holiday

pub type Days = List<Day>
  where 1 <= it.size and Set.of(it).size == it.size, "must have one or more days, without repeats"

table day_of_week(weekday: Int) -> Day {
  1    => :mon
  2    => :tue
  3    => :wed
  4    => :thu
  5    => :fri
  6    => :sat
  else => :sun
}

// A holiday is also its day of the week.
fn Entry.matches(self, date: Date, is_holiday: Bool) -> Bool {
  if @first is some(first) and date.is_before(first) { return false }
  if @last is some(last) and date.is_after(last) { return false }
  days = @days else return true
  days.has(day_of_week(date.weekday())) or (is_holiday and days.has(:holiday))
}

// The index of the first entry that matches this date.
pub fn entry_on(calendar: [Entry], holidays: [Date], date: Date) -> Size? {
  is_holiday = holidays.has(date)
  calendar.find_where(entry => entry.matches(date, is_holiday))
}
