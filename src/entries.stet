// The holidays, school breaks and disruptions that analysts enter.
import calls
import server/backend { Tx, User }
import ../share/details { Details }
import ../share/entry { Facts, Note, Status }
import ./account
import ./state { State }

pub type Outcome = state.Outcome

// An entry as someone saw it. A decision passes this back, and is refused if it's out of date.
pub data SeenEntry { key id: Text, facts: Facts, status: Status }

pub data ListedEntry { entry: SeenEntry, entered_by: List<Text> }

pub data Entered { id: Text, outcome: Outcome }

pub fn seen(id: Str, saved: state.Entry) -> SeenEntry {
  SeenEntry { id, facts: saved.facts, status: saved.status }
}

pub fn listed(db: State, id: Str, saved: state.Entry) -> ListedEntry {
  entered_by = saved.entered_by.map(user_id => account.name_of(db, user_id))
  ListedEntry { entry: seen(id, saved), entered_by }
}

// Gives all of a region's entries, in the order that they were entered.
export query list(user: User, db: State, region_id: Text) -> List<ListedEntry> {
  db.entries_in(user, region_id).map(((id, saved)) => listed(db, id, saved))
}

export mutation enter(
  edit db: State,
  edit tx: Tx,
  region_id: Text,
  details: Details,
  note: Note,
) -> Entered {
  (id, outcome) = db.enter(edit tx, region_id, facts_of(details), note)
  Entered { id, outcome }
}

pub fn facts_of(details: Details) -> Facts {
  details.facts() catch mistake { fail calls.invalid(mistake.message, field: mistake.field) }
}
