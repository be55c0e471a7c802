// Who may see and do what. State's tables are private, so queries and mutations get their rows from
// these functions. The whole desk shares the almanac, so reading takes only a User, which shows
// that the caller has signed in.
part of state

pub fn is_lead(rank: Int) -> Bool {
  // The rules and the code both call this, so only this claim would notice a mistake in it.
  claim if rank == Role.analyst.rank() { not result }
  claim if rank == Role.lead.rank() or rank == Role.admin.rank() { result }

  rank >= Role.lead.rank()
}

// ## Regions

pub fn State.all_regions(self, _user: User) -> List<(Text, Region)> {
  @regions.all().map(row => (row.key(), row.value().region))
}

pub fn State.region(self, _user: User, id: Str) -> SavedRegion {
  @regions.get(id) else fail no_such_region()
}

fn no_such_region() -> calls.CallError { calls.not_found("There's no such region.") }

pub fn State.put_region(edit self, tx: saved_state.Tx, id: Str, take changed: Region) {
  if not is_lead(tx.role) {
    fail calls.forbidden("Only a desk lead can set up a region.")
  }

  if @regions.find(it => it.name, unicode.name_key(changed.name)) is some((other_id, other))
      and other_id != id {
    fail calls.invalid("There's already a region called {other.region.name}.", field: "name")
  }

  @regions.put(id, SavedRegion { region: changed, changed_by: tx.user_id, changed_at: tx.now })
}

// ## Entries

// Returns a region's entries with their ids, whatever their status.
pub fn State.entries_in(self, _user: User, region_id: Str) -> List<(Text, Entry)> {
  @entries.all_with_key(it => it.region, region_id).to_list()
}
