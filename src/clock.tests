expect TimeOfDay.read("19:30") == TimeOfDay { minute: 1170 }
expect TimeOfDay.read(each("24:00", "07:60", "7:00", "+7:00", "07:00:00", "0700", "")) is none

expect SiteTime.read("1970-01-02T00:01") == SiteTime { minute: 1441 }
expect SiteTime.read("9999-12-31T23:59") == SiteTime { minute: last_minute }
expect SiteTime.read(each("2027-02-29T09:00", "1969-12-31T23:59", "2027-03-01")) is none

// A time with a zone would be misread as local, so it's refused.
expect SiteTime.read(each("2027-03-01T09:00Z", "2027-03-01T09:00+08:00")) is none

test "a time reads back as it's written" (at: SiteTime) { expect SiteTime.read("{at}") == at }

test "spans that only touch don't overlap" {
  morning = Span { start: 540, end: 720 }
  expect morning.has(540) and not morning.has(720)
  expect not morning.overlaps(Span { start: 720, end: 780 })
  expect morning.overlaps(Span { start: 719, end: 780 })
}
