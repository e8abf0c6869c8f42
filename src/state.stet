// The stored data, and the rules that every change to it follows.
import server/private_rows { Private }
import server/saved_state { Tx }
import server/store
import ./permit { Permit }

pub const max_sites = 20  // for each officer

pub data Site { name: Text, permit: Permit }

// The site's id owns `details`, so they can only be read through access.stet.
pub data SiteRow { officer: Text, details: Private<Site> }

pub data SiteIndexes { officer: store.Index<Text> }

pub SiteIndexes is store.Indexes<Text, SiteRow> {
  fn add_keys(edit self, _id: Text, site: SiteRow) { @officer.add(site.officer) }
}

pub type State {
  pub sites: store.Table<Text, SiteRow, store.InMemory, SiteIndexes> = store.Table(),
}

pub State is store.Tables

pub const database = saved_state.Database<State>.new()

pub fn State.works_at(self, member_id: Str, site_id: Str) -> Bool {
  @sites.get(site_id) is some(site) and site.officer == member_id
}

// An officer's sites go with their account. The library calls this as that member.
pub fn State.remove_member(edit self, edit tx: Tx, _member_id: Str) {
  State { sites: _ } = self  // A new table won't compile until it's listed here.
  for site_id in @sites.all_with_key(it => it.officer, tx.user_id).keys() { @sites.remove(site_id) }
}

pub State is saved_state.Stored {
  keeps_members = true

  fn rules(before: State, after: State, edit tx: Tx) {
    State { sites } = after  // A new table won't compile until it's listed here.

    by_officer = sites.all_old_rows(before.sites, site => site.officer == tx.user_id)
      and sites.all_new_values(before.sites, site => site.officer, id => id == tx.user_id)
    tx.guard_rule("only its officer changes a site", by_officer)

    few_sites = sites.count_by(it => it.officer, tx.user_id) <= max_sites
    tx.guard_rule("an officer's sites are limited", few_sites, message: "You have too many sites.")
  }
}
