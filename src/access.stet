// Who may see and do what. State's tables are private, so queries and mutations get their rows from
// these functions. The whole desk shares the almanac, so reading takes only a User, which shows
// that the caller has signed in.
part of state

pub fn is_lead(rank: Int) -> Bool {
  // The rules and the code both call this, so only this claim would notice a mistake in it.
  claim if rank == Role.analyst.rank() { not result }
  claim if rank == Role.lead.rank() or rank == Role.admin.rank() { result }

  rank >= Role.lead.rank()
}

// ## Regions

pub fn State.all_regions(self, _user: User) -> List<(Text, Region)> {
  @regions.all().map(row => (row.key(), row.value().region))
}

pub fn State.region(self, _user: User, id: Str) -> SavedRegion {
  claim if succeeds { @regions.row(id) == result } else { not @regions.has(id) }

  @regions.get(id) else fail no_such_region()
}

fn no_such_region() -> calls.CallError { calls.not_found("There's no such region.") }

pub fn State.put_region(edit self, tx: saved_state.Tx, id: Str, take changed: Region) {
  if not is_lead(tx.role) {
    fail calls.forbidden("Only a desk lead can set up a region.")
  }

  if @regions.find(it => it.name, region_key(changed.name)) is some((other_id, other))
      and other_id != id {
    fail calls.invalid("There's already a region called {other.region.name}.", field: "name")
  }

  @regions.put(id, SavedRegion { region: changed, changed_by: tx.user_id, changed_at: tx.now })
}

// ## Entries

// Gives `summary` the id and the row of each of a region's entries, whatever its status. It takes
// them one at a time, since all of their histories may not fit in a request's memory.
pub fn State.entries_in<T: Owned>(
  self,
  _user: User,
  region_id: Str,
  summary: fn(Str, Entry) -> T,
) -> List<T> {
  @entries.all_with_key(it => it.region, region_id).map(row => summary(row.key(), row.value()))
}

// Returns the first `limit` of the entries that are waiting in any region, oldest first.
pub fn State.waiting(self, _user: User, limit: Int) -> List<(Text, Entry)> {
  @entries.all_with_key(it => it.status, Status.waiting.name).limit(limit).to_list()
}

pub fn State.waiting_count(self, _user: User) -> Int {
  @entries.count_by(it => it.status, Status.waiting.name)
}

pub fn State.waiting_count_in(self, _user: User, region_id: Str) -> Int {
  @entries.count_by(it => it.region_and_status, (Text(region_id), Text(Status.waiting.name)))
}

pub fn State.entry(self, _user: User, id: Str) -> Entry {
  @entries.get(id) else fail no_such_entry()
}

fn no_such_entry() -> calls.CallError { calls.not_found("There's no such entry.") }

// The page offers these, so that it has no button that the server would refuse.
pub fn allowed_actions(user: User, saved: Entry) -> List<Action> {
  Action.all.filter(action => refusal(user.id, user.role, saved, action) is none)
}

// This comes before anything is entered, and refuses them even if there'd be nothing to confirm.
pub fn check_may_confirm_now(tx: saved_state.Tx) {
  if not is_lead(tx.role) {
    fail calls.forbidden("Only a desk lead can confirm an entry, so nothing was entered.")
  }
}

// Returns the entry if the change's author may do `action` to it. Otherwise it says why not.
fn State.entry_to(self, tx: saved_state.Tx, id: Str, action: Action) -> Entry {
  saved = @entries.get(id) else fail no_such_entry()
  if refusal(tx.user_id, tx.role, saved, action) is some(reason) { fail calls.forbidden(reason) }
  saved
}

fn refusal(user_id: Str, rank: Int, saved: Entry, action: Action) -> Text? {
  // The rules would all hold if everything were refused, so this claims exactly who may do what.
  spec is_waiting = saved.status == :waiting
  spec is_sole_author = saved.entered_by.has(user_id)
    and every id in saved.entered_by { id == user_id }
  claim (result is none) == match action {
    :correct => is_waiting and (is_lead(rank) or is_sole_author)
    :withdraw => is_waiting and saved.entered_by.has(user_id)
    :confirm | :reject => is_waiting and is_lead(rank)
    :retract => saved.status == :confirmed and is_lead(rank)
  }

  if saved.status == :waiting and action == :retract { return "That entry hasn't been confirmed." }
  if saved.status != (if action == :retract { Status.confirmed } else { Status.waiting }) {
    return "That entry has already been {saved.status.name}."
  }

  is_theirs = saved.entered_by.has(user_id)
  is_only_theirs = is_theirs and saved.entered_by.all(id => id == user_id)
  Text(try role_refusal(action, is_lead(rank), is_theirs, is_only_theirs))
}

// The first row that matches wins.
table role_refusal(action: Action, by_lead: Bool, is_theirs: Bool, is_only_theirs: Bool) -> Str? {
  :withdraw | _     | true  | _     => none
  :withdraw | _     | false | _     => "You can only withdraw what you entered."
  _         | true  | _     | _     => none
  :correct  | false | _     | true  => none
  :correct  | false | _     | false => "Someone else entered this, so ask a desk lead to correct it."
  _         | false | _     | _     => "Only a desk lead can decide that."
}

// ## Results

// Labels and comparisons read the entries only through this.
pub fn State.almanac(self, user: User, region_id: Str) -> Almanac {
  claim succeeds == @regions.has(region_id)
  claim if succeeds {
    @regions.row(region_id)?.region.weekend == result.weekend
      and (every period in result.periods {
        any id: Text {
          @entries.row(id) is some(saved) and counts_in(region_id, saved, result.weekend, period)
        }
      })
  }

  claim if succeeds {
    every id: Text {
      if @entries.row(id) is some(saved)
          and saved.region_id == region_id
          and saved.status == :confirmed {
        almanac.are_all_in(saved, result.periods)
      }
    }
  }

  claim if succeeds {
    every kind: Kind, date: time.Date {
      result.records(kind, date.day_number())
        == (@has_confirmed(region_id, kind, date)
          or (kind == :holiday and result.has_day_off(date.day_number())))
    }
  }

  weekend = @region(user, region_id).region.weekend
  Almanac(weekend, @confirmed_in(region_id))
}

fn State.confirmed_in(self, region_id: Str) -> List<Entry> {
  claim every saved in result {
    saved.region_id == region_id and any id: Text { @entries.row(id) == saved }
  }

  claim every id: Text {
    if @entries.row(id) is some(saved)
        and saved.region_id == region_id
        and saved.status == :confirmed {
      result.has(saved)
    }
  }

  key = (Text(region_id), Text(Status.confirmed.name))
  rows = @entries.all_with_key(it => it.region_and_status, key).to_list()
  prove every row in rows {
    @entries.row(row.0) == some(row.1) and row.1.region_id == region_id
  }

  rows.map(row => row.1)
}

// ## What the claims mean

pub spec fn State.region_row(self, id: Str) -> Region? { @regions.row(id)?.region }

pub spec fn State.entry_row(self, id: Str) -> Entry? { @entries.row(id) }

pub spec fn State.has_same_entries_but(self, earlier: State, id: Str) -> Bool {
  every other: Text {
    other == id or identical(@entry_row(other), earlier.entry_row(other))
  }
}

spec fn counts_in(region_id: Str, saved: Entry, weekend: Weekend, period: Period) -> Bool {
  saved.region_id == region_id
    and saved.status == :confirmed
    and almanac.follows_from(saved, weekend, period)
}

pub spec fn State.has_confirmed(self, region_id: Str, kind: Kind, date: time.Date) -> Bool {
  any id: Text {
    @entries.row(id) is some(saved)
      and saved.region_id == region_id
      and almanac.marks(saved, kind, date)
  }
}
