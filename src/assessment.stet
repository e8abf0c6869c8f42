// A job's forecast, as it's reported: the periods that fail, and who contributes most to each.
import json { Json }
import ./clock { Minute, SiteTime }
import ./forecast { Forecast, Job }
import ./noise
import ./permit { Neighbor }
import ./sound { Decibels }
import ./timeline { Period, Source }

const max_failures = 100  // for each neighbor, whose timeline has them all
const max_contributors = 5

pub data Assessment is Json { passes: Bool, neighbors: List<NeighborReport> }

// `margin_db` is the least room below a limit, so it's negative for a neighbor that fails. It and
// `loudest_db` are left out if nothing runs. `failures` has the earliest of the failing periods.
pub data NeighborReport {
  name: Text,
  passes: Bool,
  loudest_db: Decibels?,
  margin_db: Decibels?,
  failing_minutes: Int,
  failing_periods: Int,
  failures: List<PeriodReport>,
}

// `calendar` names the entry that gives the limit, if one does.
pub data PeriodReport is Json {
  start: SiteTime,
  end: SiteTime,
  level_db: Decibels,
  limit_db: Decibels,
  calendar: Text?,
  margin_db: Decibels,
  contributors: List<Contributor>,
}

pub type Percent = Decimal(1)

// `level_db` is what the activity would make alone, and its share is of the period's energy.
pub data Contributor {
  plan: Text,
  activity: Text,
  machine: Text,
  level_db: Decibels,
  share_percent: Percent,
  screened_by: Text?,
}

// Its level, its limit and its entry are those of each of its minutes.
pub spec fn PeriodReport.is_true(self, job: Job, neighbor: Neighbor) -> Bool {
  @start.minute < @end.minute
    and @margin_db.units == @limit_db.units - @level_db.units
    and every minute in @start.minute..@end.minute {
      job.is_working(minute)
        and noise.is_level_of(@level_db, job.noise(neighbor, minute))
        and @limit_db == noise.limit(job.permit, neighbor, minute)
        and @names(neighbor, noise.entry(job.permit, neighbor, minute))
    }
}

spec fn PeriodReport.names(self, neighbor: Neighbor, entry: Int?) -> Bool {
  at = entry else return @calendar is none
  neighbor.calendar.get(at) is some(listed) and @calendar == listed.name
}

// Whether this is the level of the noisiest minute in which the job works, or none if it never
// does.
pub spec fn is_loudest(loudest_db: Decibels?, job: Job, neighbor: Neighbor) -> Bool {
  level = loudest_db else return every minute: Minute { not job.is_working(minute) }
  any peak: Minute {
    is_peak(job, neighbor, peak) and noise.is_level_of(level, job.noise(neighbor, peak))
  }
}

pub spec fn is_peak(job: Job, neighbor: Neighbor, peak: Minute) -> Bool {
  job.is_working(peak) and every minute: Minute {
    if job.is_working(minute) { job.noise(neighbor, minute) <= job.noise(neighbor, peak) }
  }
}

pub spec fn NeighborReport.is_true(self, job: Job, neighbor: Neighbor) -> Bool {
  @name == neighbor.name
    and @passes == job.is_within_limits(neighbor)
    and @passes == (@failures.size == 0)
    and is_loudest(@loudest_db, job, neighbor)
    and every failure in @failures { failure.is_true(job, neighbor) and failure.margin_db < 0 }
}

pub fn assess(job: Job) -> Assessment {
  claim result.passes == job.is_within_permit()
  claim result.neighbors.size == job.permit.neighbors.size
  claim every at, report in result.neighbors { report.is_true(job, job.permit.neighbors[at]) }

  neighbors = job.permit.neighbors.map(neighbor => report_neighbor(job, neighbor))
  Assessment { passes: neighbors.all(neighbor => neighbor.passes), neighbors }
}

fn report_neighbor(job: Job, neighbor: Neighbor) -> NeighborReport {
  claim result.is_true(job, neighbor)

  heard = job.forecast(neighbor)
  loudest_db = loudest(heard.periods)
  prove is_loudest(loudest_db, job, neighbor) by {
    if heard.periods.max_by(period => period.energy) is some(peak) {
      prove is_peak(job, neighbor, peak.span.start)
    }
  }

  failing = heard.periods.filter(period => not period.is_within_limit())
  NeighborReport {
    name: neighbor.name,
    passes: heard.passes,
    loudest_db,
    margin_db: heard.periods.map(period => margin(period)).min(),
    failing_minutes: failing.sum(period => period.span.minutes()),
    failing_periods: failing.size,
    failures: report_periods(job, neighbor, heard, failing.first_items(max_failures)),
  }
}

fn loudest(periods: [Period]) -> Decibels? {
  sound.level_of((try periods.max_by(period => period.energy)).energy)
}

// `next` is the start of the first period that didn't fit on this page.
pub data Timeline is Json { periods: List<PeriodReport>, next: SiteTime? }

// The periods in which the job's own work runs, whether or not they fail, that end after `from`.
pub fn timeline_at(
  job: Job,
  neighbor: Neighbor,
  from: SiteTime? = none,
  page_size: Size = 1_000,
) -> Timeline {
  claim every period in result.periods { period.is_true(job, neighbor) }

  // The last page has all the working minutes that are left.
  claim every minute: Minute {
    if result.next is none and job.is_working(minute) and minute >= (from?.minute else 0) {
      any period in result.periods { period.start.minute <= minute < period.end.minute }
    }
  }

  heard = job.forecast(neighbor)
  wanted = heard.periods.filter(period => period.span.end > (from?.minute else 0))
  Timeline {
    periods: report_periods(job, neighbor, heard, wanted.first_items(page_size)),
    next: wanted.get(page_size).map(period => SiteTime { minute: period.span.start }),
  }
}

fn margin(period: Period) -> Decibels {
  claim (result >= 0) == period.is_within_limit()

  period.limit - sound.level_of(period.energy)
}

fn report_periods(
  job: Job,
  neighbor: Neighbor,
  heard: Forecast,
  periods: [Period],
) -> List<PeriodReport> {
  claim result.size == periods.size
  claim every at, report in result { report.shows(neighbor, periods[at]) }

  if periods.is_empty() { return [] }
  var loudest_first =
    List.filled_by(heard.own.size + heard.booked.size, at => (at, heard.source(at)))
  loudest_first.sort_by(((_, source)) => -source.energy)

  periods.map(
    period => report_period(
      neighbor,
      period,
      main_contributors(job, neighbor, loudest_first, period),
    )
  )
}

fn report_period(
  neighbor: Neighbor,
  period: Period,
  take contributors: List<Contributor>,
) -> PeriodReport {
  claim result.shows(neighbor, period)

  PeriodReport {
    start: SiteTime { minute: period.span.start },
    end: SiteTime { minute: period.span.end },
    level_db: sound.level_of(period.energy),
    limit_db: period.limit,
    calendar: period.entry.map(at => neighbor.calendar[at].name),
    margin_db: margin(period),
    contributors,
  }
}

spec fn PeriodReport.shows(self, neighbor: Neighbor, period: Period) -> Bool {
  @start.minute == period.span.start
    and @end.minute == period.span.end
    and noise.is_level_of(@level_db, period.energy)
    and @limit_db == period.limit
    and @names(neighbor, period.entry)
    and @margin_db.units == @limit_db.units - @level_db.units
    and (@margin_db >= 0) == period.is_within_limit()
}

// `loudest_first` has each of the job's sources, with the index of its run.
fn main_contributors(
  job: Job,
  neighbor: Neighbor,
  loudest_first: [(Int, Source)],
  period: Period,
) -> List<Contributor> {
  var contributors = List<Contributor>()
  for (at, source) in loudest_first {
    if not source.span.has(period.span.start) { continue }
    run = job.run(at)
    path = forecast.path_to(job.permit, neighbor, run.activity.at)
    share =
      source.energy.mul_div(1000, period.energy, :half_even) else panic("it's part of the whole")
    contributors.push(Contributor {
      plan: run.plan,
      activity: run.activity.name,
      machine: run.activity.machine,
      level_db: sound.level_of(source.energy),
      share_percent: Percent.units(Int(share)),
      screened_by: path.barrier.map(barrier => job.permit.barriers[barrier].name),
    })

    if contributors.size == max_contributors { break }
  }

  contributors
}

pub proof fn adding_a_machine_never_lowers_loudest_db(job: Job, more: Job, at: Size) {
  require more.adds_to(job), at < job.permit.neighbors.size

  claim if assess(job) returns before and assess(more) returns after {
    if before.neighbors[at].loudest_db is some(low) {
      after.neighbors[at].loudest_db is some(high) and low <= high
    }
  }

  neighbor = job.permit.neighbors[at]
  prove every minute: Minute {
    if job.is_working(minute) {
      more.is_working(minute) and job.noise(neighbor, minute) <= more.noise(neighbor, minute)
    }
  } by {
    forecast.more_machines_make_more_noise(job, more, neighbor, minute)
  }
}

// `assess` and `timeline_at` claim that each of their periods is true, so this covers any two of
// theirs that share a minute.
pub proof fn adding_a_machine_never_lowers_level_db(
  job: Job,
  more: Job,
  neighbor: Neighbor,
  before: PeriodReport,
  after: PeriodReport,
  minute: Minute,
) {
  require more.adds_to(job), before.is_true(job, neighbor), after.is_true(more, neighbor)
  require before.start.minute <= minute < before.end.minute
  require after.start.minute <= minute < after.end.minute

  claim before.level_db <= after.level_db

  forecast.more_machines_make_more_noise(job, more, neighbor, minute)
}
