// The stored data, and the rules that every change to it follows.
import server/private_rows { Private }
import server/saved_state { Tx }
import server/store
import ./access
import ./clock { Span }
import ./ledger
import ./permit { Permit }
import ./plan { Activity, Plan }
import ./slips

// `State.rules` enforces these two, since an index counts them cheaply.
pub const max_sites = 20     // for each officer
pub const max_foremen = 100  // for each site

// `save` in plans.stet enforces these, since only it adds plans or activities. Counting activities
// reads all of a site's plans, which a rule would do at each booking and move too. And its refusal
// is `site_full`, while a rule can't choose its code.
pub const max_plans = 2_000        // for each site
pub const max_activities = 20_000  // in all of a site's plans

// `revision` goes up whenever the permit changes, or a release raises the levels that it gives.
pub data Site { name: Text, permit: Permit, revision: Int = 1 }

pub Site is store.Row {
  version = 2

  // The store calls this each time that it loads an old row, and gets the same revision each time.
  // So a plan that has been booked again stays booked.
  fn upgrade(take old: SiteV1) -> Site {
    claim result.name == old.name and result.permit == old.permit

    // A plan stays booked just if it was, and no detour could have helped it.
    claim every row: PlanRow {
      if row.booked_under is some(revision) and revision <= old.revision {
        (row.status(result) is :booked)
          == (revision == old.revision
            and (old.permit.formulas.screening is :fixed or old.permit.barriers.size == 0))
      }
    }

    had_detours =
      old.permit.formulas.screening is :path_difference(_) and not old.permit.barriers.is_empty()
    revision = if had_detours { old.revision + 1 } else { old.revision }
    Site { name: old.name, permit: old.permit, revision }
  }
}

// A site from when `path_difference` only went over a barrier's top. Its revision counts changes
// from 1, so there's room for another.
data SiteV1 { name: Text, permit: Permit, revision: Int = 1 } where revision < Int.max_value()
pub SiteV1 is store.Row

// The site's id owns `details`, so they can only be read through access.stet.
pub data SiteRow { officer: Text, details: Private<Site> }

// What it holds, for claims.
pub spec fn SiteRow.site(self) -> Site? { @details.read(private_rows.read_as(@details.owner)) }

pub data SiteIndexes { officer: store.Index<Text> }

pub SiteIndexes is store.Indexes<Text, SiteRow> {
  fn add_keys(edit self, _id: Text, site: SiteRow) { @officer.add(site.officer) }
}

pub type Role = officer | foreman

// Its key says it all: the site, and the member.
pub data Foreman {}

pub data ForemanIndexes { member: store.Index<Text> }

pub ForemanIndexes is store.Indexes<(Text, Text), Foreman> {
  fn add_keys(edit self, key: (Text, Text), _foreman: Foreman) { @member.add(key.1) }
}

// Its key is the site and the plan's id. `size` is the number of activities. `booked_under` is the
// revision of the permit that it passed when it was booked, or none for a draft.
pub data PlanRow {
  author: Text,
  span: Span,
  size: Size,
  plan: Private<Frozen<Plan>>,
  booked_under: Int? = none,
}

// The activities that it holds, for claims.
pub spec fn PlanRow.work(self) -> [Activity] {
  stored = @plan.read(private_rows.read_as(@plan.owner)) else return []
  stored.activities
}

pub spec fn PlanRow.name(self) -> Str {
  stored = @plan.read(private_rows.read_as(@plan.owner)) else return ""
  stored.name
}

pub spec fn PlanRow.spans_its_work(self) -> Bool {
  every it in @work() {
    @span.start <= it.start.minute and it.end.minute <= @span.end
  }
}

pub type Status = draft | booked | needs_recheck

pub fn PlanRow.status(self, site: Site) -> Status {
  revision = @booked_under else return :draft
  if revision == site.revision { :booked } else { :needs_recheck }
}

pub type State {
  pub sites: store.Table<Text, SiteRow, store.InMemory, SiteIndexes> = store.Table(),
  pub foremen: store.Table<(Text, Text), Foreman, store.InMemory, ForemanIndexes> = store.Table(),
  pub plans: store.Table<(Text, Text), PlanRow> = store.Table(),
}

pub State is store.Tables

pub const database = saved_state.Database<State>.new()

// A proof's texts have no limit, but a table's keys do.
pub type Id = Text where it.size <= 1 << 48

pub spec fn State.site(self, site_id: Id) -> Site? { (try @sites.row(site_id)).site() }

pub spec fn State.spans_are_right(self) -> Bool {
  every key: (Text, Text) {
    if @plans.row(key) is some(row) { row.spans_its_work() }
  }
}

pub fn State.role(self, member_id: Str, site_id: Str) -> Role? {
  // The rules and the routes both call this, so only these claims would notice a mistake in it.
  claim (result == :officer) == (@sites.row(site_id)?.officer == member_id)
  claim (result == :foreman)
    == (@sites.row(site_id) is some(site)
      and site.officer != member_id
      and @foremen.row((site_id, member_id)) is not none)

  officer = try @sites.read(site_id, site => site.officer)
  if officer == member_id { return :officer }
  if @foremen.has((site_id, member_id)) { :foreman } else { none }
}

pub fn State.sites_of(self, member_id: Str) -> List<Text> {
  as_foreman = @foremen.all_with_key(it => it.member, member_id).keys().map(key => key.0)
  @sites.all_with_key(it => it.officer, member_id).keys() + as_foreman
}

pub fn State.has_sites(self, officer: Str) -> Bool {
  claim result == any site_id: Text { @sites.row(site_id)?.officer == officer }

  not @sites.all_with_key(it => it.officer, officer).keys().is_empty()
}

pub fn State.remove_site(edit self, site_id: Str) {
  // A new table won't compile until it's listed here.
  State { sites: _, foremen: _, plans: _ } = self
  @sites.remove(site_id)
  _ = @foremen.remove_range(:under(site_id))
  _ = @plans.remove_range(:under(site_id))
}

// A foreman's plans stay with the site. The library calls this as that member.
pub fn State.remove_member(edit self, edit tx: Tx, _member_id: Str) {
  claim identical(@sites, old @sites) and identical(@plans, old @plans)

  for key in @foremen.all_with_key(it => it.member, tx.user_id).keys() { @foremen.remove(key) }
}

pub State is saved_state.Stored {
  keeps_members = true

  fn rules(before: State, after: State, edit tx: Tx) {
    // A new table won't compile until it's listed here.
    State { sites: _, foremen: _, plans: _ } = after

    keep_access_rules(before, after, edit tx)
    keep_booking_rule(before, after, edit tx)
    guard_quotas(before, after, edit tx)

    // These two rules are about all the stored rows, so they're only proved, and never run. The
    // `if` leaves out the tests that break rules on purpose. package.stet lets no route skip them.
    if not tx.skips_proof {
      proved require saves_no_slips(before, after)

      // Booked plans fit together.
      proved require if ledger.is_valid(before) { ledger.books_only_what_passes(before, after) }
      proof ledger.booked_plans_still_fit(before, after)
      proved require if ledger.is_valid(before) { ledger.is_valid(after) }
    }
  }
}

// This and the next are inline, so that each route has to prove their `proved require`s.
inline fn keep_access_rules(before: State, after: State, edit tx: Tx) {
  by_officer = after.sites.all_old_rows(before.sites, site => site.officer == tx.user_id)
    and after.sites.all_new_values(before.sites, site => site.officer, id => id == tx.user_id)
  kept_by_officer = tx.keeps_rule("only its officer changes a site", by_officer)
  proved require kept_by_officer

  hired_by_officer = after.foremen.all_changes(before.foremen, ((site_id, member_id), _, now) => {
    before.role(tx.user_id, site_id) == :officer or (now is none and member_id == tx.user_id)
  })

  kept_hired_by_officer =
    tx.keeps_rule("only the officer changes who's a foreman, unless one leaves", hired_by_officer)
  proved require kept_hired_by_officer

  by_author = after.plans.all_changes(before.plans, ((site_id, _), was, now) => {
    match before.role(tx.user_id, site_id) {
      some(:officer) => true
      some(:foreman) =>
        (was?.author else tx.user_id) == tx.user_id and (now?.author else tx.user_id) == tx.user_id
      none => false
    }
  })

  kept_by_author = tx.keeps_rule("only its author or the officer changes a plan", by_author)
  proved require kept_by_author
}

inline fn keep_booking_rule(before: State, after: State, edit tx: Tx) {
  booked_as_stored = after.plans.all_changes(before.plans, ((site_id, _), was, now) => {
    now?.booked_under is none
      or now?.plan == was?.plan
      or is_moved_booking(before, tx, site_id, was, now)
  })

  kept_booked_as_stored =
    tx.keeps_rule("a booked plan is the one that was checked, or a move of it", booked_as_stored)
  proved require kept_booked_as_stored
}

// Whether the plan had a booking already, and has only been moved.
fn is_moved_booking(before: State, tx: Tx, site_id: Str, was: PlanRow?, now: PlanRow?) -> Bool {
  (some(earlier), some(later)) = (was, now) else return false
  viewer = access.writer_for(before, tx, site_id) catch _ { return false }
  earlier.booked_under is not none and viewer.plan(later).is_a_move_of(viewer.plan(earlier))
}

// An honest request can break these, and then gets 409 with the message.
fn guard_quotas(before: State, after: State, edit tx: Tx) {
  few_foremen = after.foremen.all_changes(
    before.foremen,
    ((site_id, _), _, _) => after.foremen.count_under(site_id) <= max_foremen,
  )
  tx.guard_rule(
    "a site's foremen are limited",
    few_foremen,
    message: "The site has too many foremen.",
  )

  few_sites = after.sites.count_by(it => it.officer, tx.user_id) <= max_sites
  tx.guard_rule("an officer's sites are limited", few_sites, message: "You have too many sites.")
}

// A site that's left alone may still have slips from an earlier release.
spec fn saves_no_slips(before: State, after: State) -> Bool {
  every site_id: Text {
    if after.site(site_id) is some(site) {
      identical(before.sites.row(site_id), after.sites.row(site_id)) or slips.has_none(site.permit)
    }
  }
}
