// The proof that plans which are shown as booked are within the permit when they all run together.
// It's true of an empty store, and `State.rules` has every change prove that it stays true.
import ./clock { Minute }
import ./jobs { StoredPlan }
import ./noise
import ./permit { Neighbor }
import ./state { Id, Site, State }
import ./sums

pub spec fn booked_plans_fit(state: State) -> Bool {
  every site_id: Text {
    if state.site(site_id) is some(site) { site_fits(state, site_id, site) }
  }
}

pub spec fn site_fits(state: State, site_id: Str, site: Site) -> Bool {
  every neighbor in site.permit.neighbors {
    every minute: Minute {
      state.plans.entries().sum(stored => shown_noise(stored, site_id, site, neighbor, minute))
        <= noise.allowed(site.permit, neighbor, minute)
    }
  }
}

// A plan's energy, if it's one of this site's and is shown as booked.
pub spec fn shown_noise(
  stored: StoredPlan,
  site_id: Str,
  site: Site,
  neighbor: Neighbor,
  minute: Int,
) -> Int {
  claim result >= 0

  (key, row) = stored
  if key.0 != site_id or row.status(site) is not :booked { return 0 }
  noise.of_work(site.permit, neighbor, row.work(), minute)
}

// Otherwise a later permit could make an old booking look current.
pub spec fn no_booking_is_ahead(state: State) -> Bool {
  every key: (Text, Text) {
    if state.plans.row(key)?.booked_under is some(revision) {
      state.site(key.0) is some(site) and revision <= site.revision
    }
  }
}

pub spec fn is_valid(state: State) -> Bool {
  state.spans_are_right() and no_booking_is_ahead(state) and booked_plans_fit(state)
}

pub proof fn an_empty_store_is_valid() { claim is_valid(State {}) }

// What a route has to show: any plan that's shown as booked afterward has the permit that it had,
// and either is untouched or has just passed.
pub spec fn books_only_what_passes(before: State, after: State) -> Bool {
  every key: (Text, Text) {
    if after.plans.row(key) is some(row)
        and after.site(key.0) is some(site)
        and row.status(site) is :booked {
      had_permit(before, key.0, site)
        and (identical(before.plans.row(key), after.plans.row(key))
          or has_just_passed(before, after, key))
    }
  }
}

pub spec fn had_permit(before: State, site_id: Id, site: Site) -> Bool {
  before.site(site_id) is some(was) and was.permit == site.permit and was.revision == site.revision
}

// It passed with the work that it has now. Two plans that each pass may be too loud together, so no
// other plan may have changed.
pub spec fn has_just_passed(before: State, after: State, key: (Id, Id)) -> Bool {
  opaque
  after.plans.row(key) is some(now)
    and jobs.work_passes(before, key.0, key.1, now.work())
    and every other: (Text, Text) {
      other == key or identical(before.plans.row(other), after.plans.row(other))
    }
}

pub proof fn booked_plans_still_fit(before: State, after: State) {
  claim if booked_plans_fit(before) and books_only_what_passes(before, after) {
    booked_plans_fit(after)
  }

  if booked_plans_fit(before) and books_only_what_passes(before, after) {
    prove every site_id: Text {
      if after.site(site_id) is some(site) { site_fits(after, site_id, site) }
    } by {
      if after.site(site_id) is some(now) { site_still_fits(before, after, site_id, now) }
    }
  }
}

proof fn site_still_fits(before: State, after: State, site_id: Text, site: Site) {
  require booked_plans_fit(before), books_only_what_passes(before, after)
  require after.site(site_id) == site

  claim site_fits(after, site_id, site)

  (earlier, plans) = (before.plans.entries(), after.plans.entries())
  newly_booked = plans.first_where(
    ((key, row)) => key.0 == site_id
      and row.status(site) is :booked
      and not identical(before.plans.row(key), some(row))
  )
  prove every neighbor in site.permit.neighbors {
    every minute: Minute {
      plans.sum(it => shown_noise(it, site_id, site, neighbor, minute))
        <= noise.allowed(site.permit, neighbor, minute)
    }
  } by {
    if newly_booked is some(new) and shown_noise(new, site_id, site, neighbor, minute) > 0 {
      new_booking_fits(before, after, new, site, neighbor, minute)
    } else {
      old_bookings_fit(before, after, site_id, site, neighbor, minute)
    }
  }
}

// In a minute when only untouched plans run, it's no louder than it was.
proof fn old_bookings_fit(
  before: State,
  after: State,
  site_id: Id,
  site: Site,
  neighbor: Neighbor,
  minute: Minute,
) {
  require booked_plans_fit(before), site.permit.neighbors.has(neighbor)
  require every it in after.plans.entries() {
    if shown_noise(it, site_id, site, neighbor, minute) > 0 {
      had_permit(before, site_id, site) and identical(before.plans.row(it.0), some(it.1))
    }
  }

  claim after.plans.entries().sum(it => shown_noise(it, site_id, site, neighbor, minute))
    <= noise.allowed(site.permit, neighbor, minute)

  earlier = before.plans.entries()
  if had_permit(before, site_id, site) and before.site(site_id) is some(was) {
    sums.part_is_no_more(
      after.plans.entries(),
      earlier,
      it => shown_noise(it, site_id, site, neighbor, minute),
    )
    sum_same(
      earlier,
      it => shown_noise(it, site_id, site, neighbor, minute),
      it => shown_noise(it, site_id, was, neighbor, minute),
    )
  }
}

// In a minute when the new plan runs, its verdict counted every other plan that's shown as booked.
proof fn new_booking_fits(
  before: State,
  after: State,
  new: StoredPlan,
  site: Site,
  neighbor: Neighbor,
  minute: Minute,
) {
  require has_just_passed(before, after, new.0), identical(after.plans.row(new.0), some(new.1))
  require before.site(new.0.0)?.permit == site.permit, site.permit.neighbors.has(neighbor)
  require shown_noise(new, new.0.0, site, neighbor, minute) > 0

  claim after.plans.entries().sum(it => shown_noise(it, new.0.0, site, neighbor, minute))
    <= noise.allowed(site.permit, neighbor, minute)

  (site_id, id) = new.0
  earlier = before.plans.entries()
  others = earlier.filter(it => it.0 != new.0)
  sums.part_is_no_more(
    after.plans.entries(),
    others + [new],
    it => shown_noise(it, site_id, site, neighbor, minute),
  )
  prove others.sum(it => shown_noise(it, site_id, site, neighbor, minute))
    <= jobs.booked_noise(earlier, site_id, id, site.permit, neighbor, minute)
  prove noise.of_work(site.permit, neighbor, new.1.work(), minute)
      + jobs.booked_noise(earlier, site_id, id, site.permit, neighbor, minute)
    <= noise.allowed(site.permit, neighbor, minute)
}
