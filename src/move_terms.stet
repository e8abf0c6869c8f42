// What the claims mean by moving some of a plan's activities together. None of this runs.
import ./clock { Minute, Span, last_minute }
import ./forecast { Job, Run, noise_of }
import ./names { Name }
import ./noise
import ./permit { Neighbor }
import ./plan { Activity }
import ./sliding
import ./sound { Energy }

// When the earliest of the named activities begins.
pub spec fn earliest_start(work: [Activity], names: [Name]) -> Int {
  work.filter(it => names.has(it.name)).map(it => it.start.minute).min() else 0
}

// Whether `now` is `was`, in the same order, with just the named activities `delay` minutes later.
pub spec fn is_moved(now: [Activity], was: [Activity], names: [Name], delay: Int) -> Bool {
  now.size == was.size
    and every at in 0..was.size { is_later(now[at], was[at], delay_of(was[at], names, delay)) }
}

// Whether there's any such move from `was` to `now`.
pub spec fn is_some_move(now: [Activity], was: [Activity]) -> Bool {
  now.size == was.size and any delay: Int {
    every at in 0..was.size {
      is_later(now[at], was[at], 0) or is_later(now[at], was[at], delay)
    }
  }
}

pub spec fn is_later(now: Activity, was: Activity, minutes: Int) -> Bool {
  now.start.minute == was.start.minute + minutes
    and now.end.minute == was.end.minute + minutes
    and (now.name, now.machine, now.count, now.at) == (was.name, was.machine, was.count, was.at)
}

// How much later this activity is, if the named ones are `delay` minutes later.
pub spec fn delay_of(activity: Activity, names: [Name], delay: Int) -> Int {
  if names.has(activity.name) { delay } else { 0 }
}

// Whether the work would end by the year 9999, and be within 31 days, after that move.
pub spec fn is_a_plan_after(work: [Activity], names: [Name], delay: Int) -> Bool {
  every one in work {
    every other in work {
      start = one.start.minute + delay_of(one, names, delay)
      end = other.end.minute + delay_of(other, names, delay)
      0 <= start and end <= last_minute and end - start <= plan.max_minutes
    }
  }
}

// The energy of the job's own work in one minute, after that move.
pub spec fn moved_noise(
  job: Job,
  neighbor: Neighbor,
  names: [Name],
  delay: Int,
  minute: Int,
) -> Int {
  job.own.sum(run => {
    noise.of_activity(
      job.permit,
      neighbor,
      run.activity,
      run.power,
      minute - delay_of(run.activity, names, delay),
    )
  })
}

pub spec fn passes_after(job: Job, neighbor: Neighbor, names: [Name], delay: Int) -> Bool {
  every minute: Minute {
    own = moved_noise(job, neighbor, names, delay, minute)
    own == 0
      or own + noise_of(job.permit, neighbor, job.booked, minute)
        <= noise.allowed(job.permit, neighbor, minute)
  }
}

pub proof fn moved_work_is_as_loud(job: Job, now: [Activity], names: [Name], delay: Int) {
  require job.is_of_a_plan(), is_moved(now, job.work(), names, delay)

  claim every neighbor: Neighbor {
    every minute: Minute {
      noise.of_work(job.permit, neighbor, now, minute)
        == moved_noise(job, neighbor, names, delay, minute)
    }
  }
}

// The same, once the work has been split into what stays and what moves.
pub spec fn suits(staying: Job, moving: [Run], neighbor: Neighbor, delay: Int) -> Bool {
  every minute: Minute { suits_in(staying, moving, neighbor, delay, minute) }
}

spec fn suits_in(
  staying: Job,
  moving: [Run],
  neighbor: Neighbor,
  delay: Int,
  minute: Minute,
) -> Bool {
  moved = noise_of(staying.permit, neighbor, moving, minute - delay)
  (moved == 0 and not staying.is_working(minute))
    or moved + staying.noise(neighbor, minute) <= noise.allowed(staying.permit, neighbor, minute)
}

pub proof fn splitting_keeps_the_verdict(
  job: Job,
  names: [Name],
  staying: Job,
  moving: [Run],
  neighbor: Neighbor,
  delay: Int,
) {
  require staying.permit == job.permit, staying.booked == job.booked
  require staying.own == job.own.filter(run => not names.has(run.activity.name))
  require moving == job.own.filter(run => names.has(run.activity.name))

  claim suits(staying, moving, neighbor, delay) == passes_after(job, neighbor, names, delay)

  permit = job.permit
  prove every minute: Minute {
    moved_noise(job, neighbor, names, delay, minute)
      == noise_of(permit, neighbor, staying.own, minute)
        + noise_of(permit, neighbor, moving, minute - delay)
  } by {
    filter_sum(
      job.own,
      run => names.has(run.activity.name),
      run => noise.of_activity(permit, neighbor, run.activity, run.power, minute - delay),
    )
    filter_sum(
      job.own,
      run => not names.has(run.activity.name),
      run => noise.of_activity(permit, neighbor, run.activity, run.power, minute),
    )
  }
}

// If what stays passes by itself, only the minutes of the moved work need looking at.
pub proof fn sliding_gives_the_verdict(
  staying: Job,
  moving: [Run],
  neighbor: Neighbor,
  present: Span,
  reach: Span,
  needed: [Energy],
  room: [Energy],
  place: Size,
) {
  require staying.is_within_limits(neighbor), place + needed.size <= room.size
  require needed.size == present.minutes(), room.size == reach.minutes()
  require every run in moving {
    present.start <= run.activity.start.minute and run.activity.end.minute <= present.end
  }

  require every at, energy in needed {
    energy == noise_of(staying.permit, neighbor, moving, present.start + at)
  }

  require every at, energy in room {
    energy
      == noise.allowed(staying.permit, neighbor, reach.start + at)
        - staying.noise(neighbor, reach.start + at)
  }

  claim sliding.fits_at(needed, room, place)
    == suits(staying, moving, neighbor, reach.start + place - present.start)
}

// After a move, the work is where it was, or within the plan's length of the new start.
pub proof fn where_work_may_be(
  job: Job,
  neighbor: Neighbor,
  names: [Name],
  planned: Span,
  start: Int,
  minute: Int,
) {
  require any run in job.own { names.has(run.activity.name) }
  require every run in job.own {
    planned.start <= run.activity.start.minute and run.activity.end.minute <= planned.end
  }

  spec delay = start - earliest_start(job.work(), names)
  claim if is_a_plan_after(job.work(), names, delay)
      and moved_noise(job, neighbor, names, delay, minute) != 0 {
    planned.has(minute) or start <= minute < min(start + planned.minutes(), last_minute)
  }

  prove every run in job.own {
    if names.has(run.activity.name) {
      earliest_start(job.work(), names) <= run.activity.start.minute
    }
  }
}
