// The entries that are waiting, and a desk lead's decisions. Each takes an entry as the lead saw
// it.
import calls { Seen }
import time { Date }
import server/backend { Tx, User }
import ../share/entry { Reason, Span, Status }
import ../share/yearly { Years }
import ./almanac { Almanac }
import ./cautions { Other }
import ./entries { EntryPage, SeenEntry, check_current, stands_as }
import ./state { State }

pub type Caution = cautions.Caution

// `bridge_days` are those that confirming it would make.
pub data Pending { page: EntryPage, bridge_days: List<Date>, cautions: List<Caution> }

pub data Queue { oldest: List<Pending>, total: Int, may_decide: Bool }

const most_shown = 50

export query waiting_count(user: User, db: State) -> Int { db.waiting_count(user) }

export query queue(user: User, db: State) -> Queue {
  var oldest = List<Pending>(), regions = Map<Text, (Almanac, List<Other>)>()
  for (id, saved) in db.waiting(user, most_shown) {
    region_id = saved.region_id
    if not regions.has(region_id) {
      all = db.entries_in(user, region_id, (other_id, other) => Other(other_id, other))
      regions[region_id] = (db.almanac(user, region_id), all)
    }

    (confirmed, others) = regions.get(region_id) else panic("it has just been added")
    seniority = others.count(it => it.status == :confirmed and it.id < id)
    oldest.push(Pending {
      page: entries.page_for(db, user, id, saved),
      bridge_days: confirmed.bridges_made_by(saved, seniority),
      cautions: cautions.about(id, saved, others),
    })
  }

  Queue { oldest, total: db.waiting_count(user), may_decide: state.is_lead(user.role) }
}

// Confirms just the entries that the lead saw, or none if any of them has changed.
export mutation confirm_all(user: User, edit db: State, edit tx: Tx, seen: Seen<List<SeenEntry>>) {
  claim succeeds
    == (not seen.value.is_empty()
      and are_distinct(seen.value)
      and seen.value.all(shown => may_decide(old db, old tx.role, shown, :waiting)))
  claim if succeeds {
    every shown in seen.value { stands_as(db, shown, :confirmed) }
  }

  claim every id: Text {
    seen.value.any(shown => shown.id == id) or identical(db.entry_row(id), (old db).entry_row(id))
  }

  if seen.value.is_empty() { fail calls.invalid("There's nothing to confirm.") }
  current = seen.value.map(it => entries.as_seen(it.id, db.entry(user, it.id)))
  seen.check_unchanged(current, "One of those entries has changed since you saw it. Look again.")
  prove current == seen.value
  prove every shown in current { stands_as(db, shown, shown.status) }
  for done, shown in current {
    invariant every it in current[..done] {
      stands_as(db, it, :confirmed) and may_decide(old db, tx.role, it, :waiting)
    }

    invariant are_distinct(current[..done])
    invariant every id: Text {
      (was, now) = ((old db).entry_row(id), db.entry_row(id))
      identical(was, now)
        or ((was, now) is (some(before), some(after))
          and state.is_confirmation(before, after, tx.user_id, tx.now))
    }

    invariant every id: Text {
      current[..done].any(it => it.id == id) or identical(db.entry_row(id), (old db).entry_row(id))
    }

    db.confirm(tx, shown.id)
  }
}

export mutation confirm(user: User, edit db: State, edit tx: Tx, seen: Seen<SeenEntry>) {
  claim succeeds == may_decide(old db, old tx.role, seen.value, :waiting)
  claim if succeeds { stands_as(db, seen.value, :confirmed) }
  claim db.has_same_entries_but(old db, seen.value.id)

  check_current(db, user, seen)
  db.confirm(tx, seen.value.id)
}

export mutation reject(
  user: User,
  edit db: State,
  edit tx: Tx,
  seen: Seen<SeenEntry>,
  reason: Reason,
) {
  claim succeeds == may_decide(old db, old tx.role, seen.value, :waiting)
  claim if succeeds {
    stands_as(db, seen.value, :rejected) and last_note(db, seen.value.id) == reason
  }

  claim db.has_same_entries_but(old db, seen.value.id)

  check_current(db, user, seen)
  db.reject(tx, seen.value.id, reason)
}

export mutation retract(
  user: User,
  edit db: State,
  edit tx: Tx,
  seen: Seen<SeenEntry>,
  reason: Reason,
) {
  claim succeeds == may_decide(old db, old tx.role, seen.value, :confirmed)
  claim if succeeds {
    stands_as(db, seen.value, :retracted) and last_note(db, seen.value.id) == reason
  }

  claim db.has_same_entries_but(old db, seen.value.id)

  check_current(db, user, seen)
  db.retract(tx, seen.value.id, reason)
}

export mutation retract_years(
  user: User,
  edit db: State,
  edit tx: Tx,
  seen: Seen<SeenEntry>,
  years: Years,
  reason: Reason,
) {
  spec id = seen.value.id
  claim succeeds
    == (may_decide(old db, old tx.role, seen.value, :confirmed)
      and seen.value.facts.yearly is not none
      and any span: Span { gives(old db, id, span) and is_in(years, span) })
  claim if succeeds {
    every span: Span {
      gives(db, id, span) == (gives(old db, id, span) and not is_in(years, span))
    }
  }

  claim if succeeds {
    has_a_year_left = any span: Span { gives(db, id, span) }
    db.entry_row(id)?.status == (if has_a_year_left { Status.confirmed } else { :retracted })
      and last_note(db, id) == reason
  }

  claim db.has_same_entries_but(old db, id)

  check_current(db, user, seen)
  db.retract_years(tx, seen.value.id, years, reason)
  prove db.entry_row(id) is some(after)
    and (after.spans().is_empty() or gives(db, id, after.spans()[0]))
}

// ## What the claims mean

spec fn gives(db: State, id: Str, span: Span) -> Bool {
  db.entry_row(id) is some(saved) and saved.gives(span)
}

spec fn is_in(years: Years, span: Span) -> Bool {
  match years {
    :only(year) => span.first.year == year
    :onward(year) => span.first.year >= year
  }
}

// Whether a lead saw the entry with this status, and it's still just as they saw it.
spec fn may_decide(db: State, rank: Int, shown: SeenEntry, status: Status) -> Bool {
  state.is_lead(rank) and shown.status == status and stands_as(db, shown, status)
}

spec fn are_distinct(all: [SeenEntry]) -> Bool {
  every i, one in all {
    every j, other in all { i == j or one.id != other.id }
  }
}

spec fn last_note(db: State, id: Str) -> Text? { (try db.entry_row(id)).history.last()?.note }
