// The holidays, school breaks and disruptions that analysts enter.
import calls { Edit, Seen }
import server/backend { Tx, User }
import ../share/dates { Year }
import ../share/details { Details }
import ../share/entry { Action, Facts, Note, Reason, Status }
import ../share/pasted
import ./account
import ./duplicates
import ./state { State }

pub type Outcome = state.Outcome
pub type Tally = state.Tally

// An entry as someone saw it. A decision passes this back, and is refused if it's out of date.
pub data SeenEntry { key id: Text, facts: Facts, status: Status, retracted_years: List<Year> = [] }

pub data ListedEntry { entry: SeenEntry, entered_by: List<Text>, actions: List<Action> }

pub data HistoryLine { who: Text, at: Moment, step: state.Step, note: Text }

pub data EntryPage {
  listed: ListedEntry,
  region_id: Text,
  region_name: Text,
  history: List<HistoryLine>,
}

pub data Entered { id: Text, outcome: Outcome, is_newly_confirmed: Bool = false }

pub fn as_seen(id: Str, saved: state.Entry) -> SeenEntry {
  SeenEntry { id, facts: saved.facts, status: saved.status, retracted_years: saved.retracted_years }
}

fn listed(db: State, user: User, id: Str, saved: state.Entry) -> ListedEntry {
  entered_by = saved.entered_by.map(user_id => account.name_of(db, user_id))
  ListedEntry { entry: as_seen(id, saved), entered_by, actions: state.allowed_actions(user, saved) }
}

pub fn page_for(db: State, user: User, id: Str, saved: state.Entry) -> EntryPage {
  EntryPage {
    listed: listed(db, user, id, saved),
    region_id: saved.region_id,
    region_name: db.region(user, saved.region_id).region.name,
    history: saved.history.map(event => HistoryLine {
      who: account.name_of(db, event.user_id),
      at: event.at,
      step: event.step,
      note: event.note,
    }),
  }
}

export query one(user: User, db: State, id: Text) -> EntryPage {
  page_for(db, user, id, db.entry(user, id))
}

// Gives all of a region's entries, in the order that they were entered.
export query list(user: User, db: State, region_id: Text) -> List<ListedEntry> {
  db.entries_in(user, region_id, (id, saved) => listed(db, user, id, saved))
}

export mutation enter(
  edit db: State,
  edit tx: Tx,
  region_id: Text,
  details: Details,
  note: Note,
  confirm_now: Bool = false,
) -> Entered {
  claim succeeds
    == ((not confirm_now or state.is_lead(old tx.role))
      and details.facts() returns typed
      and (old db).region_row(region_id) is not none
      and (old db).has_room_for(region_id, typed))
  claim if succeeds { db.has_entered(tx.user_id, region_id, details.facts()) }
  claim if succeeds { db.has_same_entries_but(old db, result.id) } else { identical(db, old db) }
  claim if succeeds {
    result.is_newly_confirmed == db.has_newly_confirmed(old db, result.id)
  }

  claim if succeeds and result.outcome == :added { result.is_newly_confirmed == confirm_now }

  // A lead confirms all that they typed, and never an entry that gives more than that.
  claim if succeeds {
    result.is_newly_confirmed
      == (confirm_now
        and (old db).entry_row(result.id)?.status != Status.confirmed
        and db.gives_only(result.id, region_id, details.facts()))
  }

  if confirm_now { state.check_may_confirm_now(tx) }
  facts = facts_of(details)
  (id, outcome) = db.enter(edit tx, region_id, facts, note)
  Entered { id, outcome, is_newly_confirmed: confirm_now and db.confirm_typed(tx, id, facts) }
}

// Enters all of them, or none if any is wrong.
export mutation enter_many(
  edit db: State,
  edit tx: Tx,
  region_id: Text,
  all: List<Details>,
  note: Note,
  confirm_now: Bool = false,
) -> Tally {
  claim succeeds
    == ((not confirm_now or state.is_lead(old tx.role))
      and all.size <= 500
      and (every details in all { details.yearly is none and details.facts() returns _ })
      and (all.is_empty() or (old db).region_row(region_id) is not none))
  claim if succeeds {
    every details in all {
      if details.facts() returns facts { db.has_entered(tx.user_id, region_id, facts) }
    }
  }

  claim if succeeds and confirm_now {
    every details in all {
      if details.facts() returns facts { db.has_confirmed_row(region_id, facts) }
    }
  }

  // Nothing is confirmed that the lead didn't ask for, or didn't see.
  claim every id: Text {
    if succeeds and db.has_newly_confirmed(old db, id) {
      confirm_now and any details in all {
        if details.facts() returns facts { db.gives_only(id, region_id, facts) }
      }
    }
  }

  if confirm_now { state.check_may_confirm_now(tx) }
  if all.size > pasted.most_rows { fail calls.invalid(pasted.too_many()) }
  if all.any(details => details.yearly is not none) {
    fail calls.invalid("Enter each yearly holiday by itself.")
  }

  checked = all.map(details => facts_of(details))
  prove every i, details in all {
    if details.facts() returns facts { checked[i] == facts }
  }

  db.enter_all(edit tx, region_id, checked, note, confirm_now)
}

export mutation correct(
  user: User,
  edit db: State,
  edit tx: Tx,
  id: Text,
  change: Edit<Details>,
) -> Details {
  // What's saved is what was typed, over what the form began with.
  claim if succeeds {
    (old db).entry_row(id) is some(was)
      and change.over(Details(was.facts)) returns typed
      and db.entry_row(id) is some(now)
      and duplicates.is_as_typed(now.facts, typed.facts())
  }

  claim db.has_same_entries_but(old db, id)

  facts = facts_of(change.over(Details(db.entry(user, id).facts)))
  db.correct(tx, id, facts)
  Details(facts)
}

export mutation withdraw(user: User, edit db: State, edit tx: Tx, seen: Seen<SeenEntry>) {
  spec was_theirs = (old db).entry_row(seen.value.id)?.entered_by.has(old tx.user_id) == true
  claim succeeds
    == (was_theirs and seen.value.status == :waiting and stands_as(old db, seen.value, :waiting))
  claim if succeeds {
    db.entry_row(seen.value.id)?.entered_by.has(tx.user_id) == false
  }

  claim db.has_same_entries_but(old db, seen.value.id)

  check_current(db, user, seen)
  db.withdraw(tx, seen.value.id)
}

// Refuses a decision that was made on a screen that's out of date.
pub fn check_current(db: State, user: User, seen: Seen<SeenEntry>) {
  claim succeeds == stands_as(db, seen.value, seen.value.status)

  id = seen.value.id
  saved = db.entry(user, id)
  message = if saved.status == seen.value.status
      and saved.retracted_years != seen.value.retracted_years {
    "Some of that entry's years have been retracted since you saw it. Look at it again."
  } else if saved.status == :waiting or saved.status == seen.value.status {
    "That entry has been corrected since you saw it. Look at it again."
  } else {
    "That entry has already been {saved.status.name}."
  }

  seen.check_unchanged(as_seen(id, saved), message)
}

fn facts_of(details: Details) -> Facts {
  claim succeeds == (details.facts() returns _)
  claim if succeeds { result == details.facts() }

  details.facts() catch mistake { fail calls.invalid(mistake.message, field: mistake.field) }
}

// ## What the claims mean

// Whether the saved entry says just what was shown, and has this status.
pub spec fn stands_as(db: State, shown: SeenEntry, status: Status) -> Bool {
  db.entry_row(shown.id) is some(saved)
    and saved.facts == shown.facts
    and saved.retracted_years == shown.retracted_years
    and saved.status == status
}
