import ./permit { Permit }
import ./samples { dated_json, dated_permit }

fn name_on(date: Str, permit: Permit = dated_permit()) -> Text? {
  entries = permit.neighbors[0].calendar
  day = Date.parse(date) else panic("it isn't a date")
  entry_on(entries, permit.holidays, day).map(at => entries[at].name)
}

test "the first entry that matches a date is its entry" {
  expect name_on("2027-03-14") == "Sunday pour"
  expect name_on(each("2027-03-07", "2027-03-21", "2027-03-26")) == "Rest days"
  expect name_on(each("2027-03-16", "2027-03-19", "2027-03-23")) == "Exams"
  expect name_on(each("2027-03-12", "2027-03-13", "2027-03-15", "2027-03-17", "2027-03-30")) is none
}

test "a holiday is also its day of the week, and a range includes its last date" {
  permit = json.decode<Permit>(dated_json.replace(`"sun", "holiday"`, `"sun"`))
  expect name_on("2027-03-26", permit) == "Exams"
}

test "each day's name is for that day of the week" {
  at = each(0..7)
  day = ["mon", "tue", "wed", "thu", "fri", "sat", "sun"][at]
  permit = json.decode<Permit>(dated_json.replace(`"sun", "holiday"`, `"` + day + `"`))
  for date in 0..7 {
    expect (name_on("2027-03-0{date + 1}", permit) == "Rest days") == (date == at)
  }
}

test "the first and last dates that can be planned have their days of the week" {
  expect name_on(each("1970-01-04", "9999-12-26")) == "Rest days"
  expect name_on(each("1970-01-01", "9999-12-31")) is none
}

// The path of the field at fault, or none if the permit is accepted.
fn fault(permit: Str) -> Text? {
  _ = json.decode<Permit>(permit) catch e { return e.path }
  none
}

test "a calendar or a holiday that's unclear is refused" {
  pour = `"first": "2027-03-14", "last": "2027-03-14",`
  (good, bad, path) = each(
    (`["2027-03-26"]`, `["2027-02-29"]`, "holidays[0]"),
    (`["2027-03-26"]`, `["2027-3-26"]`, "holidays[0]"),
    (`["2027-03-26"]`, `["2027-03-26T00:00"]`, "holidays[0]"),
    (`["2027-03-26"]`, `[20903]`, "holidays[0]"),
    (`["2027-03-26"]`, `["2027-03-26", "2027-03-26"]`, "holidays"),
    (`"Exams"`, `"Rest days"`, "neighbors[0].calendar"),
    (`"sun"`, `"sunday"`, "neighbors[0].calendar[1].days[0]"),
    (`"sun"`, `"holiday"`, "neighbors[0].calendar[1].days"),
    (`["tue", "fri"]`, `[]`, "neighbors[0].calendar[2].days"),
    (`"13:00"`, `"09:00"`, "neighbors[0].calendar[0].limits"),
    (`"2027-03-16"`, `"2027-03-32"`, "neighbors[0].calendar[2].first"),
    (`"2027-03-16"`, `"2027-03-27"`, "neighbors[0].calendar[2]"),
    (`"first": "2027-03-16",`, "", "neighbors[0].calendar[2]"),
    (`"last": "2027-03-26",`, "", "neighbors[0].calendar[2]"),
    (pour, "", "neighbors[0].calendar[0]"),
  )

  expect fault(dated_json.replace(good, bad)) == path
}

test "a permit has up to 400 holidays, and a calendar up to 50 entries" {
  extra = each(0, 1)
  dates = List.filled_by(400 + extra, day => Date.from_day_number(day))
  expect fault(dated_json.replace(`["2027-03-26"]`, json.encode(dates)))
    == if extra == 0 { none } else { "holidays" }

  entry = dated_permit().neighbors[0].calendar[0]
  more = List.filled_by(47 + extra, at => json.encode(Entry { ..entry, name: "{at}" })).join(",")
  expect fault(dated_json.replace(`"calendar": [`, `"calendar": [` + more + ","))
    == if extra == 0 { none } else { "neighbors[0].calendar" }
}
