// Times on the site's own clock, to the minute. Hong Kong has no daylight saving, so every day has
// the same minutes, and no time zone is needed.
import time

pub const minutes_per_day = 1440

pub type MinuteOfDay = Int where 0 <= it < minutes_per_day

// The number of a date that can be planned, from 1970 to 9999.
pub type PlannedDay = Int where 0 <= it < 2_932_897

// Minutes since the start of 1970, up to the end of 9999.
pub type Minute = Int where 0 <= it < 2_932_897 * minutes_per_day

pub const last_minute: Minute = 2_932_897 * minutes_per_day - 1

// Written as 19:30.
pub data TimeOfDay { minute: MinuteOfDay }

pub TimeOfDay is Shown, FromText {
  misfit = "must be a time of day from 00:00 to 23:59"

  fn text(self) -> Text { "{(@minute / 60).zero_pad(2)}:{(@minute % 60).zero_pad(2)}" }

  fn read(text: Str) -> TimeOfDay? {
    (hours, some(minutes)) = text.cut(':') else return none
    if hours.size != 2 or minutes.size != 2 { return none }
    (hour, minute) = (try hours.parse_digits(10), try minutes.parse_digits(10))
    if hour < 24 and minute < 60 { TimeOfDay { minute: Int(hour * 60 + minute) } } else { none }
  }
}

// Written as 2027-03-01T19:30.
pub data SiteTime { minute: Minute }

pub SiteTime is Shown, FromText {
  misfit = "must be a local time such as 2027-03-01T19:30"

  fn text(self) -> Text {
    date = time.Date.from_day_number(@minute / minutes_per_day)
    "{date}T{TimeOfDay { minute: @minute % minutes_per_day }}"
  }

  fn read(text: Str) -> SiteTime? {
    (date, some(time_of_day)) = text.cut('T') else return none
    day = (try time.Date.parse(date)).day_number()
    minute = day * minutes_per_day + (try TimeOfDay.read(time_of_day)).minute
    SiteTime { minute: try Minute.of(minute) }
  }
}

// The minutes from `start` up to `end`, which isn't one of them.
pub data Span { start: Minute, end: Minute } where start < end

pub fn Span.has(self, minute: Int) -> Bool { @start <= minute < @end }

pub fn Span.overlaps(self, other: Span) -> Bool { @start < other.end and other.start < @end }

pub fn Span.minutes(self) -> Int { @end - @start }
