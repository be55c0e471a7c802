// What the server saves. Rows are held in memory, and each change is synced to a log on disk before
// the reply is sent. access.stet says who may see and do what, and rules.stet has the rules that
// every change has to follow. The other parts make the changes to entries.
part access, correcting, deciding, entering, entering_lists, rules, twins

import calls
import time
import server/backend { User }
import server/members
import server/saved_state
import server/store
import ../share/dates { Day, Year }
import ../share/entry { Action, Facts, Kind, Note, Reason, Span, Status }
import ../share/name_keys { name_key, region_key }
import ../share/region { Region, Weekend }
import ../share/yearly { Yearly, Years }
import ./almanac { Almanac, Period }
import ./duplicates { Twin }
import ./roles { Role }

// A form shows the message that follows each `where`.
pub type UserName = Text
  where not it.is_blank() and it.char_count() <= 100, "Enter a name of up to 100 characters."

// A lead may set all that's in `region`, and nothing else.
pub data SavedRegion { region: Region, changed_by: Text, changed_at: Moment }

pub data RegionIndexes { name: store.Index<Text> }

pub RegionIndexes is store.Indexes<Text, SavedRegion> {
  fn add_keys(edit self, _id: Text, saved: SavedRegion) {
    @name.add_unique(region_key(saved.region.name))
  }
}

pub type Step =
  | entered
  | entered_again
  | corrected(was: Facts)
  | withdrew
  | confirmed
  | rejected
  | retracted
  | retracted_years(Years)

// One line of an entry's history.
pub data Event { user_id: Text, at: Moment, step: Step, note: Note }

fn event(tx: saved_state.Tx, step: Step, note: Note) -> Event {
  Event { user_id: tx.user_id, at: tx.now, step, note }
}

pub data Entry {
  region_id: Text,
  facts: Facts,
  status: Status = :waiting,
  entered_by: List<Text>,  // User ids, in the order that they entered it.
  history: List<Event>,
  retracted_years: List<Year> = [],  // These aren't in `facts`, which stay as they were confirmed.
}

pub fn Entry.spans(self) -> List<Span> { @facts.spans(@retracted_years) }

pub spec fn Entry.gives(self, span: Span) -> Bool { @facts.gives(span, @retracted_years) }

// Entries with the same identity are about the same thing. A yearly holiday has one for each date.
pub type Identity = (Text, Text, time.Date, time.Date, Text)

fn identity(region_id: Str, kind: Kind, key: Str, span: Span) -> Identity {
  (Text(region_id), Text(kind.name), span.first, span.last, Text(key))
}

pub data EntryIndexes {
  region: store.Index<Text>,
  status: store.Index<Text>,
  region_and_status: store.Index<(Text, Text)>,
  identity: store.Index<Identity>,
}

pub EntryIndexes is store.Indexes<Text, Entry> {
  fn add_keys(edit self, _id: Text, saved: Entry) {
    @region.add(saved.region_id)
    @status.add(saved.status.name)
    @region_and_status.add((saved.region_id, Text(saved.status.name)))

    // The store refuses any change that would leave two open entries for the same thing.
    if saved.status.is_open { add_identities(edit @identity, saved) }
  }
}

fn add_identities(edit index: store.Index<Identity>, saved: Entry) {
  claim every it: Identity {
    index.has(it) == ((old index).has(it) or has_identity(saved, it))
  }

  key = name_key(saved.facts.name)
  all = saved.spans().map(span => identity(saved.region_id, saved.facts.kind, key, span))
  for done, next in all {
    invariant every it: Identity {
      index.has(it) == ((old index).has(it) or all[..done].has(it))
    }

    index.add_unique(next)
  }
}

spec fn has_identity(saved: Entry, it: Identity) -> Bool {
  any span: Span {
    saved.gives(span)
      and it == identity(saved.region_id, saved.facts.kind, name_key(saved.facts.name), span)
  }
}

// Only the names are public. Other modules get the rest of the rows from access.stet.
pub type State {
  // By user id. Show these to others, and not email addresses.
  pub names: store.Table<Text, UserName> = store.Table(),
  regions: store.Table<Text, SavedRegion, store.InMemory, RegionIndexes> = store.Table(),  // by id
  entries: store.Table<Text, Entry, store.InMemory, EntryIndexes> = store.Table(),         // by id
}

pub State is store.Tables

// Saves a change to an entry, with the line of history that says what happened.
fn State.record(edit self, id: Str, take changed: Entry, take happened: Event) {
  changed.history.push(happened)
  @entries.put(id, changed)
}

pub const database = saved_state.Database<State>.new()

// Users sign in with an email address that they've shown is theirs. Their session is in a cookie.
pub const store_options: saved_state.Options = saved_state.Options {
  members: members.Options {
    token_transport: :cookie,
    names: :confirmed_emails,
    top_role: Role.admin.rank(),  // So that an admin who leaves can be removed by another.
  },
}
