// How much more noise each neighbor can take. Searches use it to try many sets of machines without
// going through every minute again.
import ./clock { Minute, Span, minutes_per_day }
import ./forecast { Run }
import ./formulas { SoundPath, SoundPower }
import ./geometry { Point }
import ./permit { Permit }
import ./plan { Count }
import ./sound { Energy }
import ./timeline

// An energy for each neighbor, in the permit's order.
pub type Load = List<Energy>

// The paths from one place to each neighbor.
pub type Reach { paths: List<SoundPath> }

pub fn Reach.new(permit: Permit, from: Point) -> Reach {
  Reach { paths: permit.neighbors.map(neighbor => forecast.path_to(permit, neighbor, from)) }
}

pub fn Reach.load(self, power: SoundPower, count: Count) -> Load {
  @paths.map(path => forecast.energy_heard(path, power, count))
}

pub fn fits(load: [Energy], room: [Energy]) -> Bool {
  for at, energy in load {
    if energy > room[at] { return false }
  }

  true
}

// Time is cut into stretches, and `left[i]` is what's left in the tightest minute from `cuts[i]` up
// to `cuts[i + 1]`. It goes below zero when too much is spent.
pub type Budget { cuts: List<Minute>, left: List<Load> }

// What the booked work leaves. Only these spans may be asked about or spent in.
pub fn Budget.new(permit: Permit, booked: [Run], spans: [Span]) -> Budget {
  require not spans.is_empty()

  var cuts: List<Minute> = spans.map(span => span.start) + spans.map(span => span.end)
  cuts.sort()
  cuts.dedup()
  whole = Span { start: cuts[0], end: cuts[cuts.size - 1] }

  var left = List.filled(cuts.size - 1, Load())
  for neighbor in permit.neighbors {
    taken = timeline.energy_by_minute(forecast.sources(permit, neighbor, booked), whole)
    for at in 0..left.size {
      var least = sound.energy_of(sound.loudest)
      for minute in cuts[at]..cuts[at + 1] {
        limit = sound.energy_of(neighbor.limit_at(minute % minutes_per_day))
        least = min(least, limit - taken[minute - whole.start])
      }

      // Where booked work is already over, nothing more fits, but running nothing still does.
      left[at].push(max(least, 0))
    }
  }

  Budget { cuts, left }
}

// The index of the stretch that begins at this minute.
fn Budget.stretch(self, minute: Minute) -> Int { @cuts.partition_point(cut => cut < minute) }

// The most that could be added throughout this span.
pub fn Budget.room(self, span: Span) -> Load {
  first = @stretch(span.start)
  var room = @left[first]
  for stretch in @left[first + 1..@stretch(span.end)] {
    for at, energy in stretch { room[at] = min(room[at], energy) }
  }

  room
}

pub fn Budget.spend(edit self, span: Span, load: [Energy]) {
  for stretch in @stretch(span.start)..@stretch(span.end) {
    for at, energy in load { @left[stretch][at] -= energy }
  }
}

pub fn Budget.refund(edit self, span: Span, load: [Energy]) {
  @spend(span, load.map(energy => -energy))
}

// From the first minute that's overspent to the last, or none if none is.
pub fn Budget.overspent(self) -> Span? {
  first = try @left.find_where(stretch => stretch.any(energy => energy < 0))
  last = try @left.find_last_where(stretch => stretch.any(energy => energy < 0))
  Span { start: @cuts[first], end: @cuts[last + 1] }
}
