import random
import ./clock { last_minute }
import ./drawn
import ./samples { march, sample_permit, saw }

fn two_saws() -> Plan {
  Plan { name: "Works", activities: [saw("A", "10:00", "12:00"), saw("B", "15:00", "16:00")] }
}

test "the earliest of the named activities sets the start, wherever it's listed" {
  expect two_saws().moved(["B", "A"], march("02T08:00"))?.activities
    == [saw("A", "02T08:00", "02T10:00"), saw("B", "02T13:00", "02T14:00")]
  expect two_saws().moved(["B"], march("07:00"))?.activities
    == [saw("A", "10:00", "12:00"), saw("B", "07:00", "08:00")]
}

test "a plan moves as far as times can be written" {
  for (minute, fits) in [
    (0, true),
    (last_minute - 360, true),
    (last_minute - 359, false),
    (last_minute - 299, false),  // B couldn't even start.
    (last_minute, false),
  ] {
    expect (two_saws().moved(["A", "B"], SiteTime { minute }) is not none) == fits
  }
}

test "moved work stays within 31 days of the rest, on either side" {
  (earliest, latest) = (march("12:00").minute - max_minutes, march("09:00").minute + max_minutes)
  for (minute, fits) in [
    (earliest - 1, false),
    (earliest, true),
    (latest, true),
    (latest + 1, false),
  ] {
    expect (two_saws().moved(["B"], SiteTime { minute }) is not none) == fits
  }
}

test "a move changes only the named activities' times, and moving back undoes it" (seed: u64) {
  var rng = random.new(seed)
  was = Plan { name: "Works", activities: drawn.work(edit rng, sample_permit(), 1, 6) }
  named = was.activities.filter(it => it.name == "0" or rng.below(2) == 0)
  names = named.map(it => it.name)
  present = named.map(it => it.start.minute).min() else panic("one is named")
  delay = rng.below(4001) - 2000
  now = was.moved(names, SiteTime { minute: present + delay }) else panic("it's within 31 days")

  expect now.name == was.name and now.activities.size == was.activities.size
  for at, before in was.activities {
    after = now.activities[at]
    later = if names.has(before.name) { delay } else { 0 }
    expect after.start.minute == before.start.minute + later
    expect after.end.minute == before.end.minute + later
    expect Activity { ..after, start: before.start, end: before.end } == before
  }

  expect now.is_a_move_of(was)
  expect now.moved(names, SiteTime { minute: present }) == was
}
