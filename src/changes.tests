import ./plan { Activity }
import ./samples { running, sample_job }

test "a change swaps an activity's machine or its count, and leaves the rest" {
  (breaker, saw) = (running("breaker", "09:00", "10:00"), running("saw", "09:00", "10:00"))
  job = sample_job([breaker, saw], booked: [saw])

  swapped = applied(job, [Change { activity: "breaker", machine: "crusher", count: 2 }])
  expect swapped == sample_job([Activity { ..breaker, machine: "crusher", count: 2 }, saw], [saw])

  // Another plan's activity may have the same name.
  expect applied(job, [Change { activity: "saw", count: 0 }]) == sample_job([breaker], [saw])
}

test "a move keeps an activity's length" {
  job = sample_job([running("saw", "09:00", "10:30")])
  expect applied(job, [Change { activity: "saw", start: samples.march("05T23:00") }])
    == sample_job([running("saw", "05T23:00", "06T00:30")])
}
