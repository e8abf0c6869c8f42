import ./formulas
import ./state
import ./geometry { Point }
import ./plan { Activity }
import ./samples { march, running, sample_job }

test "a failure has its period, its level and its contributors, loudest first" {
  screened = Activity { ..running("breaker", "17:00", "18:00"), at: Point { x: 200, y: 0, z: 1 } }
  job = sample_job(
    [screened, running("saw", "16:00", "17:30")],
    [running("generator", "17:15", "23:00"), running("muffled breaker", "17:10", "17:20")],
  )
  report = assess(job)
  [flats, school] = report.neighbors else panic("there are two")
  expect not report.passes and not flats.passes and school.passes
  expect flats.failing_minutes == 10 and flats.failing_periods == 2
  expect flats.loudest_db == 75.82 and flats.margin_db == -0.82

  worst = flats.failures[1]
  expect (worst.start, worst.end, worst.limit_db) == (march("17:15"), march("17:20"), 75)
  expect worst.contributors.map(it => "{it.plan} {it.activity} {it.level_db} {it.share_percent}")
    == [
      "own saw 73.00 52.3",
      "other muffled breaker 70.00 26.2",
      "own breaker 67.00 13.1",
      "other generator 65.00 8.3",
    ]
  expect worst.contributors.map(it => it.screened_by else "") == ["", "", "Hoarding", ""]
}

test "a night's failure is one period, across midnight" {
  [night] = assess(sample_job([running("generator", "20:00", "02T08:00")])).neighbors[0].failures
    else panic("one")
  expect (night.start, night.end) == (march("23:00"), march("02T07:00"))
}

test "failures that aren't listed are still counted, and are in the timeline" {
  job = sample_job(List.filled_by(120, at => {
    start = march("09:00").minute + at * 2
    Activity {
      ..running("breaker", "09:00", "09:01"),
      start: SiteTime { minute: start },
      end: SiteTime { minute: start + 1 },
    }
  }))

  flats = assess(job).neighbors[0]
  expect flats.failures.size == 100
    and flats.failing_periods == 120
    and flats.failing_minutes == 120
  expect timeline_at(job, job.permit.neighbors[0]).size == 120
}

test "the loudest work that a site can hold is still on the scale" {
  most = forecast.energy_heard(formulas.SoundPath { gain: 10, barrier: none }, 150, 100)
  expect sound.level_of(most * state.max_activities) == 223.02
}
