// A desk lead's decisions: to confirm, reject or retract an entry.
part of state

pub fn State.confirm(edit self, tx: saved_state.Tx, id: Str) {
  saved = @entry_to(tx, id, :confirm)
  @record(id, Entry { ..saved, status: :confirmed }, event(tx, :confirmed, ""))
}

// Confirms the entry that `typed` has just made or joined, and returns whether it did. A lead
// confirms only what they saw, so a yearly holiday that gives more than they typed goes on waiting.
pub fn State.confirm_typed(edit self, tx: saved_state.Tx, id: Str, typed: Facts) -> Bool {
  proved require is_lead(tx.role)
  claim @entries.differs_only_at(old @entries, id)
  claim succeeds
    and (old @entries).row(id) is some(was)
    and result == (was.status == :waiting and is_within(was, typed))
  claim if succeeds and (old @entries).row(id) is some(was) {
    @entries.row(id) is some(now)
      and if result { is_confirmation(was, now, tx.user_id, tx.now) } else { identical(now, was) }
  }

  saved = @entries.get(id) else panic("it has just been entered")
  if saved.status != :waiting or gives_more(saved, typed) { return false }
  @confirm(tx, id)
  true
}

fn gives_more(saved: Entry, typed: Facts) -> Bool {
  claim result != is_within(saved, typed)

  seen = typed.spans(retracted: [])
  saved.facts.day_off() != typed.day_off() or saved.spans().any(span => not seen.has(span))
}

pub fn State.reject(edit self, tx: saved_state.Tx, id: Str, reason: Reason) {
  saved = @entry_to(tx, id, :reject)
  @record(id, Entry { ..saved, status: :rejected }, event(tx, :rejected, reason))
}

pub fn State.retract(edit self, tx: saved_state.Tx, id: Str, reason: Reason) {
  saved = @entry_to(tx, id, :retract)
  @record(id, Entry { ..saved, status: :retracted }, event(tx, :retracted, reason))
}

// Takes some years from a yearly holiday, which is retracted if it has none left.
pub fn State.retract_years(edit self, tx: saved_state.Tx, id: Str, years: Years, reason: Reason) {
  claim if succeeds {
    @entries.row(id) is some(after)
      and after.status == if after.spans().is_empty() { Status.retracted } else { :confirmed }
  }

  var saved = @entry_to(tx, id, :retract)
  repeating = saved.facts.yearly else fail calls.invalid("That isn't a yearly holiday.")
  lost = years_to_lose(repeating, saved.retracted_years, years)
  if lost.is_empty() {
    fail calls.invalid("It has no date to retract then.", field: "year")
  }

  spec before = saved
  spec gone = repeating.pattern.date_in(lost[0])
  prove before.gives(Span.one_day(gone)) and years.has(gone.year)
  saved.retracted_years += lost
  prove every span: Span {
    saved.gives(span) == (before.gives(span) and not years.has(span.first.year))
  }

  left = saved.spans()
  if left.is_empty() { saved.status = :retracted }
  @record(id, saved, event(tx, :retracted_years(years), reason))
}

fn years_to_lose(repeating: Yearly, retracted: [Year], years: Years) -> List<Year> {
  claim every year: Year {
    result.has(year)
      == (years.has(year) and repeating.gives(repeating.pattern.date_in(year), retracted))
  }

  repeating.years()
    .filter(year => years.has(year) and repeating.date_in(year, retracted) is not none)
}

// ## What the claims mean

// Whether it was waiting, and all that has changed is its status and a line of history that says
// so.
pub spec fn is_confirmation(was: Entry, now: Entry, user_id: Str, at: Moment) -> Bool {
  kept = was.history.size
  was.status == :waiting
    and identical(now, Entry { ..was, status: :confirmed, history: now.history })
    and now.history.size == kept + 1
    and now.history[..kept] == was.history[..]
    and now.history[kept].step == :confirmed
    and now.history[kept].user_id == user_id
    and now.history[kept].at == at
}

pub spec fn State.has_newly_confirmed(self, earlier: State, id: Str) -> Bool {
  @entry_row(id)?.status == Status.confirmed and earlier.entry_row(id)?.status != Status.confirmed
}

// Whether someone who typed this has seen all that the entry gives.
pub spec fn State.gives_only(self, id: Str, region_id: Str, typed: Facts) -> Bool {
  @entries.row(id) is some(saved)
    and is_named_as(saved, region_id, typed)
    and is_within(saved, typed)
}

spec fn is_within(saved: Entry, typed: Facts) -> Bool {
  saved.facts.day_off() == typed.day_off() and every span: Span {
    if saved.gives(span) { typed.gives(span, retracted: []) }
  }
}
