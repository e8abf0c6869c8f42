import ./samples { running, sample_job }

fn passes(own: [Activity], booked: [Activity] = []) -> Bool { sample_job(own, booked).passes() }

test "a level that equals the limit passes, and one minute over it fails" {
  expect passes([running("generator", "07:00", "23:00")])  // 65 dB, as in the evening's limit
  expect not passes([running("generator", "07:00", "23:01")])
  expect not passes([running("generator", "06:59", "23:00")])
}

test "ten machines are ten decibels louder than one" {
  expect passes([Activity { ..running("generator", "09:00", "10:00"), count: 10 }])
  expect not passes([Activity { ..running("generator", "09:00", "10:00"), count: 11 }])
}

test "machines that pass alone can fail together" {
  saw = running("saw", "09:00", "10:00")  // 73 dB
  expect passes([saw, running("saw", "10:00", "11:00")])
  expect not passes([saw, running("saw", "09:59", "11:00")])
  expect not passes([saw], booked: [running("saw", "06:00", "09:01")])
}

test "every neighbor counts" {
  // Behind the hoarding it's 67 dB at the flats, but 56.83 dB at the school.
  screened = Activity { ..running("breaker", "16:00", "17:00"), at: Point { x: 200, y: 0, z: 1 } }
  expect passes([screened])
  expect not passes([Activity { ..screened, start: samples.march("15:59") }])
}

test "a plan isn't blamed for the minutes in which it runs nothing" {
  around_noon = [running("saw", "09:00", "11:00"), running("saw", "13:00", "15:00")]
  expect passes(around_noon, booked: [running("breaker", "11:00", "13:00")])
  expect passes([], booked: [running("breaker", "11:00", "13:00")])
}
