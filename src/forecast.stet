// Predicts the noise of some work at a permit's neighbors.
import ./clock { Minute, Span }
import ./formulas { SoundPath, SoundPower }
import ./geometry { Point }
import ./noise
import ./permit { Neighbor, Permit }
import ./plan { Activity, Count }
import ./sound { Energy }
import ./timeline { Period, Source, energy_at }

// An activity, with its machine's loudness. `plan` is the id of the plan that it's from.
pub data Run { plan: Text, activity: Activity, power: SoundPower }

// The energy of all these runs at a neighbor, in one minute.
pub spec fn noise_of(permit: Permit, neighbor: Neighbor, runs: [Run], minute: Int) -> Int {
  claim result >= 0
  claim (result > 0) == any run in runs {
    run.activity.start.minute <= minute < run.activity.end.minute
  }

  runs.sum(run => noise.of_activity(permit, neighbor, run.activity, run.power, minute))
}

pub spec fn have_different_names(runs: [Run]) -> Bool {
  runs.all_distinct(run => run.activity.name)
}

// The caller has made sure that the permit has this machine.
pub fn run_of(permit: Permit, plan: Str, activity: Activity) -> Run {
  claim result.plan == plan and result.activity == activity
  claim result.power == noise.power_of(permit, activity.machine)
  claim any machine in permit.machines {
    machine.name == activity.machine and machine.sound_power_db == result.power
  }

  machine = permit.machine(activity.machine) else panic("the permit has every planned machine")
  Run { plan, activity, power: machine.sound_power_db }
}

pub fn runs_of(permit: Permit, plan: Str, activities: [Activity]) -> List<Run> {
  claim result.map(run => run.activity) == activities
  claim every run in result { run.power == noise.power_of(permit, run.activity.machine) }
  claim every neighbor: Neighbor {
    every minute: Minute {
      noise_of(permit, neighbor, result, minute)
        == noise.of_work(permit, neighbor, activities, minute)
    }
  }

  activities.map(activity => run_of(permit, plan, activity))
}

pub fn path_to(permit: Permit, neighbor: Neighbor, from: Point) -> SoundPath {
  permit.formulas.path(permit.barriers, from, neighbor.at)
}

pub fn energy_heard(path: SoundPath, power: SoundPower, count: Count) -> Energy {
  claim result > 0
  claim result == noise.after_gain(power, path.gain) * count

  sound.energy_of(path.level(power)) * count
}

// How each of these runs is heard at a neighbor.
pub fn sources(permit: Permit, neighbor: Neighbor, runs: [Run]) -> List<Source> {
  claim result.size == runs.size
  claim every at in 0..runs.size {
    activity = runs[at].activity
    result[at].span.start == activity.start.minute
      and result[at].span.end == activity.end.minute
      and result[at].energy
        == energy_heard(path_to(permit, neighbor, activity.at), runs[at].power, activity.count)
  }

  claim every minute: Int {
    energy_at(result, minute) == noise_of(permit, neighbor, runs, minute)
  }

  runs.map(run => Source {
    span: run.activity.span(),
    energy: energy_heard(path_to(permit, neighbor, run.activity.at), run.power, run.activity.count),
  })
}

// The work to be judged, which is `own`, and the work that's already booked around it.
pub data Job { permit: Permit, own: List<Run>, booked: List<Run> }

// The activities of its own work, for claims.
pub spec fn Job.work(self) -> [Activity] { @own.map(run => run.activity) }

// What's true of a stored plan's job, and lets a change name one of its runs.
pub spec fn Job.is_of_a_plan(self) -> Bool {
  have_different_names(@own)
    and every run in @own { run.power == noise.power_of(@permit, run.activity.machine) }
}

// The job's own runs are counted first, and then the booked ones.
pub fn Job.run(self, at: Size) -> read Run {
  if at < @own.size { @own[at] } else { @booked[at - @own.size] }
}

// From the first start of the job's own work to its last end, or none if it has none.
pub fn Job.span(self) -> Span? {
  claim every run in @own {
    result is some(span)
      and span.start <= run.activity.start.minute
      and run.activity.end.minute <= span.end
  }

  if @own.is_empty() { return none }
  plan.span_of(@own.map(run => run.activity))
}

// What it means to pass, for one neighbor: whenever any of the job's own work is running, the
// energy of all that's running is no more than that of the limit in force.
pub spec fn Job.is_within_limits(self, neighbor: Neighbor) -> Bool {
  every minute: Minute {
    if @is_working(minute) {
      @noise(neighbor, minute) <= noise.allowed(@permit, neighbor, minute)
    }
  }
}

pub spec fn Job.is_within_permit(self) -> Bool {
  every neighbor in @permit.neighbors { @is_within_limits(neighbor) }
}

pub spec fn Job.is_working(self, minute: Int) -> Bool {
  any run in @own {
    run.activity.start.minute <= minute < run.activity.end.minute
  }
}

pub spec fn Job.noise(self, neighbor: Neighbor, minute: Int) -> Int {
  noise_of(@permit, neighbor, @own, minute) + noise_of(@permit, neighbor, @booked, minute)
}

// Whether `more` is `runs` with another put in anywhere, or with a higher count for one of them.
pub spec fn has_more_machines(more: [Run], runs: [Run]) -> Bool {
  any at in 0..more.size { runs == more.without(at) or has_higher_count(more, runs, at) }
}

pub spec fn has_higher_count(more: [Run], runs: [Run], at: Int) -> Bool {
  (some(was), some(now)) = (runs.get(at), more.get(at)) else return false
  more == runs.with_item_at(at, now)
    and now.power == was.power
    and now.activity.count > was.activity.count
    and (now.activity.at, now.activity.start, now.activity.end)
      == (was.activity.at, was.activity.start, was.activity.end)
}

// Whether this is `job` with machines added to its own work or to the booked work.
pub spec fn Job.adds_to(self, job: Job) -> Bool {
  @permit == job.permit
    and ((has_more_machines(@own, job.own) and @booked == job.booked)
      or (has_more_machines(@booked, job.booked) and @own == job.own))
}

pub proof fn more_machines_make_more_noise(job: Job, more: Job, neighbor: Neighbor, minute: Int) {
  require more.adds_to(job)

  claim job.noise(neighbor, minute) <= more.noise(neighbor, minute)
  claim if job.is_working(minute) { more.is_working(minute) }

  // The machines were added to one list or the other.
  more_runs_make_more_noise(job.permit, neighbor, job.own, more.own, minute)
  more_runs_make_more_noise(job.permit, neighbor, job.booked, more.booked, minute)
}

proof fn more_runs_make_more_noise(
  permit: Permit,
  neighbor: Neighbor,
  runs: [Run],
  more: [Run],
  minute: Int,
) {
  claim if has_more_machines(more, runs) {
    noise_of(permit, neighbor, runs, minute) <= noise_of(permit, neighbor, more, minute)
  }
}

// Whether the job works throughout this period, with the period's energy, limit and entry.
pub spec fn Job.has_period(self, neighbor: Neighbor, period: Period) -> Bool {
  every minute in period.span.start..period.span.end {
    @is_working(minute)
      and period.energy == @noise(neighbor, minute)
      and period.limit == noise.limit(@permit, neighbor, minute)
      and period.entry == noise.entry(@permit, neighbor, minute)
  }
}

// What one neighbor hears. `own` and `booked` are in the order of the job's runs.
pub data Forecast { own: List<Source>, booked: List<Source>, periods: List<Period>, passes: Bool }

// The source for `Job.run(at)`.
pub fn Forecast.source(self, at: Size) -> Source {
  if at < @own.size { @own[at] } else { @booked[at - @own.size] }
}

pub fn Job.forecast(self, neighbor: Neighbor) -> Forecast {
  claim result.passes == @is_within_limits(neighbor)
  claim every minute: Int {
    energy_at(result.own, minute) + energy_at(result.booked, minute) == @noise(neighbor, minute)
  }

  claim result.passes == every period in result.periods { period.is_within_limit() }
  claim every period in result.periods { @has_period(neighbor, period) }
  claim every minute: Minute {
    if @is_working(minute) {
      any period in result.periods { timeline.is_on(period.span, minute) }
    }
  }

  (own, booked) = (sources(@permit, neighbor, @own), sources(@permit, neighbor, @booked))
  periods = match @span() {
    some(span) => timeline.periods(@permit, neighbor, own, booked, span)
    none => List<Period>()
  }

  passes = periods.all(period => period.is_within_limit())
  Forecast { own, booked, periods, passes }
}

pub fn Job.passes(self) -> Bool {
  claim result == @is_within_permit()

  @permit.neighbors.all(neighbor => @forecast(neighbor).passes)
}
