// What one neighbor hears over time, once it's known how loud each activity is there.
import ./calendar { Schedule }
import ./clock { Span }
import ./noise
import ./permit { Neighbor, Permit, Permitted }
import ./sound { Energy }

// One activity, as it's heard at the neighbor.
pub data Source { span: Span, energy: Energy } where energy > 0

pub spec fn is_on(span: Span, minute: Int) -> Bool { span.start <= minute < span.end }

pub spec fn any_is_on(sources: [Source], minute: Int) -> Bool {
  any source in sources { is_on(source.span, minute) }
}

// The energies of all the sources that are on in this minute, added up.
pub spec fn energy_at(sources: [Source], minute: Int) -> Int {
  claim result >= 0
  claim (result > 0) == any_is_on(sources, minute)

  sources.sum(source => if is_on(source.span, minute) { source.energy } else { 0 })
}

// The energy in each minute of `span`. It notes each start and stop and then keeps a running total,
// so a long activity costs no more than a short one.
pub fn energy_by_minute(sources: [Source], span: Span) -> List<Energy> {
  claim result.size == span.end - span.start
  claim every at in 0..result.size { result[at] == energy_at(sources, span.start + at) }

  var energies = List.filled(span.minutes(), Energy(0))
  for done, source in sources {
    invariant energies[0] == energy_at(sources[..done], span.start)
    invariant every at in 1..energies.size {
      energies[at]
        == energy_at(sources[..done], span.start + at)
          - energy_at(sources[..done], span.start + at - 1)
    }

    if not source.span.overlaps(span) { continue }
    energies[max(source.span.start - span.start, 0)] += source.energy
    if source.span.end < span.end { energies[source.span.end - span.start] -= source.energy }
  }

  for next in 1..energies.size {
    invariant every at in 0..next { energies[at] == energy_at(sources, span.start + at) }
    invariant every at in next..energies.size {
      energies[at] == energy_at(sources, span.start + at) - energy_at(sources, span.start + at - 1)
    }

    energies[next] += energies[next - 1]
  }

  energies
}

// Some minutes in which the same machines run, under the same limit and calendar entry.
pub data Period { span: Span, energy: Energy, limit: Permitted, entry: Size? }

pub fn Period.is_within_limit(self) -> Bool { @energy <= sound.energy_of(@limit) }

// Divides the minutes of `span` in which any of `own` is on into periods. `others` add to the noise
// in those minutes.
pub fn periods(
  permit: Permit,
  neighbor: Neighbor,
  own: [Source],
  others: [Source],
  span: Span,
) -> List<Period> {
  claim every period in result {
    every minute in period.span.start..period.span.end {
      is_on(span, minute)
        and any_is_on(own, minute)
        and period.energy == energy_at(own, minute) + energy_at(others, minute)
        and period.limit == noise.limit(permit, neighbor, minute)
        and period.entry == noise.entry(permit, neighbor, minute)
    }
  }

  claim every minute in span.start..span.end {
    if any_is_on(own, minute) {
      any period in result { is_on(period.span, minute) }
    }
  }

  (own_energy, other_energy) = (energy_by_minute(own, span), energy_by_minute(others, span))
  schedule = Schedule(permit, neighbor, span)
  is_switch = switches(own + others, span)
  var found = List<Period>()
  for minute in span.start..span.end {
    at = minute - span.start
    if own_energy[at] == 0 { continue }
    in_force = schedule.at(neighbor, minute)
    now = Period {
      span: Span { start: minute, end: minute + 1 },
      energy: own_energy[at] + other_energy[at],
      limit: in_force.limit,
      entry: in_force.entry,
    }

    if is_switch[at] or found.is_empty() or not found[found.size - 1].goes_on_as(now) {
      found.push(now)
    } else {
      found[found.size - 1].span.end = now.span.end
    }
  }

  found
}

fn Period.goes_on_as(self, next: Period) -> Bool {
  @span.end == next.span.start
    and @energy == next.energy
    and @limit == next.limit
    and @entry == next.entry
}

// For each minute of `span`, whether a source starts or stops. The energy alone wouldn't show one
// machine taking over from another that's as loud.
fn switches(sources: [Source], span: Span) -> List<Bool> {
  var is_switch = List.filled(span.minutes(), false)
  for source in sources {
    for minute in [source.span.start, source.span.end] {
      if span.has(minute) { is_switch[minute - span.start] = true }
    }
  }

  is_switch
}
