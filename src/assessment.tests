import ./drawn
import ./model
import ./formulas
import ./state
import ./geometry { Point }
import ./plan { Activity }
import ./samples { march, running, sample_job }
import ./names

test "a failure has its period, its level and its contributors, loudest first" {
  screened = Activity { ..running("breaker", "17:00", "18:00"), at: Point { x: 200, y: 0, z: 1 } }
  job = sample_job(
    [screened, running("saw", "16:00", "17:30")],
    [running("generator", "17:15", "23:00"), running("muffled breaker", "17:10", "17:20")],
  )
  report = assess(job)
  [flats, school] = report.neighbors else panic("there are two")
  expect not report.passes and not flats.passes and school.passes
  expect flats.failing_minutes == 10 and flats.failing_periods == 2
  expect flats.loudest_db == 75.82 and flats.margin_db == -0.82

  worst = flats.failures[1]
  expect (worst.start, worst.end, worst.limit_db) == (march("17:15"), march("17:20"), 75)
  expect worst.contributors.map(it => "{it.plan} {it.activity} {it.level_db} {it.share_percent}")
    == [
      "own saw 73.00 52.3",
      "other muffled breaker 70.00 26.2",
      "own breaker 67.00 13.1",
      "other generator 65.00 8.3",
    ]
  expect worst.contributors.map(it => it.screened_by else "") == ["", "", "Hoarding", ""]
}

test "a night's failure is one period, across midnight" {
  [night] = assess(sample_job([running("generator", "20:00", "02T08:00")])).neighbors[0].failures
    else panic("one")
  expect (night.start, night.end) == (march("23:00"), march("02T07:00"))
}

test "failures that aren't listed are still counted, and are in the timeline" {
  job = sample_job(List.filled_by(120, at => {
    start = march("09:00").minute + at * 2
    Activity {
      ..running("breaker", "09:00", "09:01"),
      start: SiteTime { minute: start },
      end: SiteTime { minute: start + 1 },
    }
  }))

  flats = assess(job).neighbors[0]
  expect flats.failures.size == 100
    and flats.failing_periods == 120
    and flats.failing_minutes == 120

  first = timeline_at(job, job.permit.neighbors[0], page_size: 100)
  rest = timeline_at(job, job.permit.neighbors[0], first.next, 100)
  expect first.periods == flats.failures and first.next == march("12:20")
  expect rest.periods.size == 20 and rest.next is none
}

test "the loudest work that a site can hold is still on the scale" {
  most = forecast.energy_heard(formulas.SoundPath { gain: 10, barrier: none }, 150, 100)
  expect sound.level_of(most * state.max_activities) == 223.02
}

test "under any permit, a report is the model's in every minute" (seed: u64) {
  var site = drawn.each_site(seed)
  if each(false, true) { site.own.clear() }  // A trial may switch everything off.
  (permit, report) = (site.permit, assess(site.job()))
  for at, neighbor in permit.neighbors {
    periods = timeline_at(site.job(), neighbor).periods
    heard = model.hear(permit, neighbor, site.own + site.booked)
    var failing_minutes = 0
    for minute in drawn.working_hours().start..drawn.working_hours().end {
      covering = periods.filter(period => period.start.minute <= minute < period.end.minute)
      is_working = site.own.any(activity => model.is_running(activity, minute))
      expect covering.size == (if is_working { 1 } else { 0 })
      [period] = covering else continue
      expect model.is_rounded(permit, period.level_db, model.level(heard, minute))
      expect period.limit_db == model.limit(permit, neighbor, minute)
      expect period.calendar == model.entry(permit, neighbor, minute)?.name
      expect period.margin_db == period.limit_db - period.level_db
      if period.level_db > period.limit_db { failing_minutes += 1 }
    }

    failures = periods.filter(period => period.level_db > period.limit_db)
    expect report.neighbors[at] == NeighborReport {
      name: neighbor.name,
      passes: failing_minutes == 0,
      loudest_db: periods.map(period => period.level_db).max(),
      margin_db: periods.map(period => period.margin_db).min(),
      failing_minutes,
      failing_periods: failures.size,
      failures,
    }
  }
}

test "a period's contributors are the model's five loudest, each with its best barrier" (
  seed: u64,
) {
  site = drawn.site(seed)
  (permit, neighbor) = (site.permit, site.permit.neighbors[0])
  heard = model.hear(permit, neighbor, site.own + site.booked)
  for period in timeline_at(site.job(), neighbor).periods {
    last = period.end.minute - 1
    loudest_first =
      heard.filter(it => model.is_running(it.activity, last)).sorted_by(it => -it.level)
    expect period.contributors.size == min(loudest_first.size, 5)
    expect names.are_distinct(period.contributors.map(it => "{it.plan} {it.activity}"))
    for rank, contributor in period.contributors {
      of_plan = if contributor.plan == "own" {
        heard[..site.own.size]
      } else {
        heard[site.own.size..]
      }

      named =
        of_plan.first_where(it => it.activity.name == contributor.activity) else panic("unknown")
      expect model.is_running(named.activity, last)
        and contributor.machine == named.activity.machine
      expect model.is_rounded(permit, contributor.level_db, named.level)
      expect model.is_rounded(permit, contributor.level_db, loudest_first[rank].level)

      // Rounding the losses moves a share by under 0.12, and rounding the share by 0.05.
      share = 100.0 * F64(10.0).pow((named.level - model.level(heard, last)) / 10.0)
      expect (F64(contributor.share_percent) - share).abs() < 0.17

      credited = permit.barriers
        .filter(barrier => contributor.screened_by == barrier.name)
        .sum(barrier => model.screening(permit, barrier, named.activity.at, neighbor.at))
      expect model.best_screening(permit, named.activity.at, neighbor.at) - credited < 0.01
      expect (credited > 0.0) == (contributor.screened_by is not none)
    }
  }
}

test "the loudest and the faintest machines can be reported" {
  (power, loss, expected) = each((150, 0, 200), (0, 150, -10))
  var permit = samples.sample_permit()
  permit.machines[0].sound_power_db = Decibels(power)
  permit.formulas.facade_db = 10
  permit.formulas.distance =
    :logarithmic(formulas.Logarithmic { db_at_1_m: Decibels(loss), db_per_tenfold: 0 })
  own = List.filled(100, Activity { ..running("breaker", "09:00", "10:00"), count: 100 })
  job = drawn.Site { permit, own, booked: [] }.job()
  period = timeline_at(job, job.permit.neighbors[0]).periods[0]
  expect period.level_db == Decibels(expected) and period.contributors[0].share_percent == 1
}
