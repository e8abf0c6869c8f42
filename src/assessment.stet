// A job's forecast, as it's reported: the periods that fail, and who contributes most to each.
import json { Json }
import ./clock { SiteTime }
import ./forecast { Forecast, Job }
import ./permit { Neighbor }
import ./sound { Decibels }
import ./timeline { Period }

const max_failures = 100  // for each neighbor, whose timeline has them all
const max_contributors = 5

pub data Assessment is Json { passes: Bool, neighbors: List<NeighborReport> }

// `margin_db` is the least room below a limit, so it's negative for a neighbor that fails. It and
// `loudest_db` are left out if nothing runs. `failures` has the earliest of the failing periods.
pub data NeighborReport {
  name: Text,
  passes: Bool,
  loudest_db: Decibels?,
  margin_db: Decibels?,
  failing_minutes: Int,
  failing_periods: Int,
  failures: List<PeriodReport>,
}

pub data PeriodReport is Json {
  start: SiteTime,
  end: SiteTime,
  level_db: Decibels,
  limit_db: Decibels,
  margin_db: Decibels,
  contributors: List<Contributor>,
}

pub type Percent = Decimal(1)

// `level_db` is what the activity would make alone, and its share is of the period's energy.
pub data Contributor {
  plan: Text,
  activity: Text,
  machine: Text,
  level_db: Decibels,
  share_percent: Percent,
  screened_by: Text?,
}

pub fn assess(job: Job) -> Assessment {
  claim result.passes == job.is_within_permit()

  neighbors = job.permit.neighbors.map(neighbor => report_neighbor(job, neighbor))
  Assessment { passes: neighbors.all(neighbor => neighbor.passes), neighbors }
}

fn report_neighbor(job: Job, neighbor: Neighbor) -> NeighborReport {
  claim result.passes == job.is_within_limits(neighbor)

  heard = job.forecast(neighbor)
  failing = heard.periods.filter(period => not period.is_within_limit())
  NeighborReport {
    name: neighbor.name,
    passes: heard.passes,
    loudest_db: heard.periods
      .map(period => period.energy)
      .max()
      .map(energy => sound.level_of(energy)),
    margin_db: heard.periods.map(period => margin(period)).min(),
    failing_minutes: failing.sum(period => period.span.minutes()),
    failing_periods: failing.size,
    failures: report_periods(job, neighbor, heard, failing.first_items(max_failures)),
  }
}

// `next` is the start of the first period that didn't fit on this page.
pub data Timeline is Json { periods: List<PeriodReport>, next: SiteTime? }

// The periods in which the job's own work runs, whether or not they fail, that end after `from`.
pub fn timeline_at(
  job: Job,
  neighbor: Neighbor,
  from: SiteTime? = none,
  page_size: Size = 1_000,
) -> Timeline {
  heard = job.forecast(neighbor)
  wanted = heard.periods.filter(period => period.span.end > (from?.minute else 0))
  Timeline {
    periods: report_periods(job, neighbor, heard, wanted.first_items(page_size)),
    next: wanted.get(page_size).map(period => SiteTime { minute: period.span.start }),
  }
}

fn margin(period: Period) -> Decibels {
  claim (result >= 0) == period.is_within_limit()

  period.limit - sound.level_of(period.energy)
}

fn report_periods(
  job: Job,
  neighbor: Neighbor,
  heard: Forecast,
  periods: [Period],
) -> List<PeriodReport> {
  if periods.is_empty() { return [] }
  var loudest_first =
    List.filled_by(heard.own.size + heard.booked.size, at => (at, heard.source(at)))
  loudest_first.sort_by(((_, source)) => -source.energy)

  periods.map(period => {
    var contributors = List<Contributor>()
    for (at, source) in loudest_first {
      if not source.span.has(period.span.start) { continue }
      run = job.run(at)
      path = forecast.path_to(job.permit, neighbor, run.activity.at)
      share =
        source.energy.mul_div(1000, period.energy, :half_even) else panic("it's part of the whole")
      contributors.push(Contributor {
        plan: run.plan,
        activity: run.activity.name,
        machine: run.activity.machine,
        level_db: sound.level_of(source.energy),
        share_percent: Percent.units(Int(share)),
        screened_by: path.barrier.map(barrier => job.permit.barriers[barrier].name),
      })

      if contributors.size == max_contributors { break }
    }

    PeriodReport {
      start: SiteTime { minute: period.span.start },
      end: SiteTime { minute: period.span.end },
      level_db: sound.level_of(period.energy),
      limit_db: period.limit,
      margin_db: margin(period),
      contributors,
    }
  })
}
