// How much more noise each neighbor can take. Searches use it to try many sets of machines without
// going through every minute again.
import ./calendar { Schedule }
import ./clock { Minute, Span }
import ./forecast { Run, noise_of }
import ./formulas { SoundPath, SoundPower }
import ./geometry { Point }
import ./noise
import ./permit { Neighbor, Permit }
import ./plan { Count }
import ./sound { Energy }
import ./timeline

// An energy for each neighbor, in the permit's order.
pub type Load = List<Energy>

// The paths from one place to each neighbor.
pub type Reach { paths: List<SoundPath> }

pub spec fn Reach.is_from(self, permit: Permit, from: Point) -> Bool {
  @paths.size == permit.neighbors.size
    and every at, path in @paths { path == forecast.path_to(permit, permit.neighbors[at], from) }
}

pub fn Reach.new(permit: Permit, from: Point) -> Reach {
  claim result.is_from(permit, from)

  Reach { paths: permit.neighbors.map(neighbor => forecast.path_to(permit, neighbor, from)) }
}

pub fn Reach.size(self) -> Size { @paths.size }

pub fn Reach.load(self, power: SoundPower, count: Count) -> Load {
  claim result.size == @paths.size
  claim every at, energy in result { energy == noise.after_gain(power, @paths[at].gain) * count }

  @paths.map(path => forecast.energy_heard(path, power, count))
}

pub spec fn Reach.has_room(self, power: SoundPower, count: Int, room: [Energy]) -> Bool {
  @paths.size <= room.size
    and every at, path in @paths { noise.after_gain(power, path.gain) * count <= room[at] }
}

pub proof fn a_quieter_machine_fits_too(
  reach: Reach,
  quiet: SoundPower,
  loud: SoundPower,
  count: Count,
  room: [Energy],
) {
  require quiet <= loud, reach.has_room(loud, count, room)

  claim reach.has_room(quiet, count, room)

  prove every path in reach.paths {
    noise.after_gain(quiet, path.gain) * count <= noise.after_gain(loud, path.gain) * count
  } by {
    noise.a_quieter_machine_has_no_more_energy(quiet, loud, path.gain)
  }
}

pub fn fits(load: [Energy], room: [Energy]) -> Bool {
  claim result == (load.size <= room.size and every at, energy in load { energy <= room[at] })

  for at, energy in load {
    if energy > room[at] { return false }
  }

  true
}

// The energy that booked work leaves for a plan in this minute.
pub spec fn spare(permit: Permit, neighbor: Neighbor, booked: [Run], minute: Minute) -> Int {
  max(noise.allowed(permit, neighbor, minute) - noise_of(permit, neighbor, booked, minute), 0)
}

// Time is cut into stretches, and `left[i]` is what's left in the tightest minute from `cuts[i]` up
// to `cuts[i + 1]`. It goes below zero when too much is spent.
pub type Budget { cuts: List<Minute>, left: List<Load> }
  claim @left.size > 0 and @cuts.size == @left.size + 1 and @cuts.is_sorted()
  claim every stretch in @left { stretch.size == @left[0].size }

pub spec fn Budget.neighbors(self) -> Int { @left.first()?.size else 0 }

pub spec fn Budget.has_span(self, span: Span) -> Bool {
  @cuts.has(span.start) and @cuts.has(span.end)
}

pub spec fn Budget.covers(self, minute: Int) -> Bool { is_between(@cuts, minute) }

pub spec fn Budget.has_cuts_of(self, other: Budget) -> Bool { @cuts == other.cuts }

// What it says is left in this minute, at the neighbor with this index.
pub spec fn Budget.left_at(self, minute: Int, neighbor: Int) -> Int {
  @left.get(stretch_with(@cuts, minute))?.get(neighbor) else 0
}

spec fn is_between(cuts: [Minute], minute: Int) -> Bool {
  cuts.size > 1 and cuts[0] <= minute < cuts[cuts.size - 1]
}

spec fn stretch_with(cuts: [Minute], minute: Int) -> Int {
  opaque

  claim if is_between(cuts, minute) {
    0 <= result < cuts.size - 1 and cuts[result] <= minute < cuts[result + 1]
  }

  cuts.find_last_where(cut => cut <= minute) else 0
}

// What the booked work leaves. Only these spans may be asked about or spent in.
pub fn Budget.new(permit: Permit, booked: [Run], spans: [Span]) -> Budget {
  require not spans.is_empty()

  claim result.neighbors() == permit.neighbors.size
  claim every span in spans { result.has_span(span) }
  claim every at, neighbor in permit.neighbors {
    every minute: Minute {
      if result.covers(minute) {
        result.left_at(minute, at) <= spare(permit, neighbor, booked, minute)
      }
    }
  }

  cuts = cuts_for(spans)
  var left = List.filled(cuts.size - 1, Load())
  for done, neighbor in permit.neighbors {
    invariant left.size == cuts.size - 1 and every stretch in left { stretch.size == done }
    invariant every at, stretch in left {
      every earlier in 0..done {
        is_spare(
          stretch[earlier],
          permit,
          permit.neighbors[earlier],
          booked,
          cuts[at],
          cuts[at + 1],
        )
      }
    }

    add_neighbor(edit left, tightest(permit, neighbor, booked, cuts))
  }

  Budget { cuts, left }
}

fn cuts_for(spans: [Span]) -> List<Minute> {
  claim result.is_sorted()
  claim every span in spans { result.has(span.start) and result.has(span.end) }

  var cuts: List<Minute> = spans.map(span => span.start) + spans.map(span => span.end)
  cuts.sort()
  cuts.dedup()
  cuts
}

// Whether this much is spare in each minute from `start` up to `end`.
spec fn is_spare(
  energy: Int,
  permit: Permit,
  neighbor: Neighbor,
  booked: [Run],
  start: Minute,
  end: Minute,
) -> Bool {
  every minute in start..end { energy <= spare(permit, neighbor, booked, minute) }
}

// What's spare at one neighbor in the tightest minute of each stretch.
fn tightest(permit: Permit, neighbor: Neighbor, booked: [Run], cuts: [Minute]) -> List<Energy> {
  claim result.size == cuts.size - 1
  claim every at, least in result {
    is_spare(least, permit, neighbor, booked, cuts[at], cuts[at + 1])
  }

  whole = Span { start: cuts[0], end: cuts[cuts.size - 1] }
  taken = timeline.energy_by_minute(forecast.sources(permit, neighbor, booked), whole)
  schedule = Schedule(permit, neighbor, whole)
  var found = List<Energy>()
  for at in 0..cuts.size - 1 {
    var least = sound.energy_of(sound.loudest)
    for minute in cuts[at]..cuts[at + 1] {
      invariant every earlier in cuts[at]..minute {
        least <= spare(permit, neighbor, booked, earlier)
      }

      limit = sound.energy_of(schedule.at(neighbor, minute).limit)
      least = min(least, limit - taken[minute - whole.start])
    }

    // Where booked work is already over, nothing more fits, but running nothing still does.
    found.push(max(least, 0))
  }

  found
}

fn add_neighbor(edit left: List<Load>, energies: [Energy]) {
  require energies.size == left.size

  claim left.size == energies.size
  claim every at, stretch in left { stretch == (old left)[at] + [energies[at]] }

  for at, energy in energies { left[at].push(energy) }
}

// The index of the stretch that begins at this minute.
fn Budget.stretch(self, minute: Minute) -> Int {
  claim every other: Int {
    if @cuts.has(minute) and @covers(other) {
      (other < minute) == (stretch_with(@cuts, other) < result)
    }
  }

  @cuts.partition_point(cut => cut < minute)
}

// The most that could be added throughout this span.
pub fn Budget.room(self, span: Span) -> Load {
  claim result.size == @neighbors()
  claim if @has_span(span) {
    every minute in span.start..span.end {
      @covers(minute) and every at, energy in result { energy <= @left_at(minute, at) }
    }
  }

  first = @stretch(span.start)
  var room = @left[first]
  for next in first + 1..@stretch(span.end) {
    invariant every stretch in first..next {
      every at, energy in room { energy <= @left[stretch][at] }
    }

    lower_to(edit room, @left[next])
  }

  room
}

fn lower_to(edit room: Load, most: [Energy]) {
  require most.size == room.size

  claim room.size == most.size
  claim every at, energy in room { energy == min((old room)[at], most[at]) }

  for at, energy in most { room[at] = min(room[at], energy) }
}

pub fn Budget.spend(edit self, span: Span, load: [Energy]) {
  claim @has_cuts_of(old self) and @neighbors() == (old self).neighbors()
  claim every at, energy in load {
    every minute: Minute {
      if @has_span(span) and @covers(minute) {
        @left_at(minute, at)
          == (old self).left_at(minute, at) - (if span.has(minute) { energy } else { 0 })
      }
    }
  }

  (first, end) = (@stretch(span.start), @stretch(span.end))
  for next in first..end {
    // The load has come off the stretches that are done, and the others are as they were.
    invariant every stretch, left in @left {
      was = (old @left)[stretch]
      if first <= stretch < next { is_difference(left, was, load) } else { left == was }
    }

    subtract(edit @left[next], load)
  }
}

spec fn is_difference(left: [Energy], room: [Energy], load: [Energy]) -> Bool {
  left.size == room.size
    and left.size == load.size
    and every at, energy in left { energy == room[at] - load[at] }
}

fn subtract(edit room: Load, load: [Energy]) {
  require load.size == room.size

  claim is_difference(room, old room, load)

  for at, energy in load { room[at] -= energy }
}

pub fn Budget.refund(edit self, span: Span, load: [Energy]) {
  @spend(span, load.map(energy => -energy))
}

pub spec fn Budget.is_only_overspent_in(self, overspent: Span?) -> Bool {
  every at in 0..@neighbors() {
    every minute: Minute {
      if @covers(minute) and @left_at(minute, at) < 0 {
        overspent is some(span) and span.has(minute)
      }
    }
  }
}

// From the first minute that's overspent to the last, or none if none is.
pub fn Budget.overspent(self) -> Span? {
  claim @is_only_overspent_in(result)

  first = try @left.find_where(stretch => stretch.any(energy => energy < 0))
  last = try @left.find_last_where(stretch => stretch.any(energy => energy < 0))
  Span { start: @cuts[first], end: @cuts[last + 1] }
}
