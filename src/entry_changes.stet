// The changes that people make to entries. Each is added to the entry's history.
part of state

// What became of something that was entered.
pub type Outcome = added | merged | already_yours | already_confirmed

// How many entries a list added and confirmed, and how many of its rows are in one that's waiting.
pub data Tally { added: Int = 0, confirmed: Int = 0, rows_waiting: Int = 0 }

// Adds an entry, unless the region has an open one for the same thing. The caller's name then goes
// on that one. Returns the entry's id.
pub fn State.enter(
  edit self,
  edit tx: saved_state.Tx,
  region_id: Str,
  facts: Facts,
  note: Note,
) -> (Text, Outcome) {
  claim succeeds == ((old @regions).has(region_id) and (old self).has_room_for(region_id, facts))
  claim if succeeds {
    @entries.row(result.0) is some(saved)
      and (old self).is_all_in(saved, region_id, facts)
      and saved.entered_by.has(tx.user_id)
      and @entries.differs_only_at(old @entries, result.0)
  }

  claim if succeeds {
    is_only_entered((old @entries).row(result.0), @entries.row(result.0), tx.user_id, tx.now)
  }

  claim if succeeds {
    @entries.row(result.0) is some(saved)
      and saved.status.is_open
      and is_named_as(saved, region_id, facts)
  }

  // If the same thing has been entered already, no entry is added.
  claim every id: Text {
    if succeeds
        and (old @entries).row(id) is some(twin)
        and (old self).is_partly_in(twin, region_id, facts) {
      (old @entries).row(result.0) is not none
    }
  }

  // The note is never lost, and saying the same again leaves the entry as it was.
  claim if succeeds { has_said(@entries.row(result.0), tx.user_id, note) }
  claim if succeeds and has_said((old @entries).row(result.0), tx.user_id, note) {
    @entries.row(result.0) == (old @entries).row(result.0)
  }

  claim every span: Span {
    if succeeds and (old self).keeps(region_id, facts, span) {
      @has_just_one(region_id, facts, span, result.0)
    }
  }

  // A new entry says what was typed, and leaves out just the years that it has to.
  claim if succeeds and result.1 == :added {
    @entries.row(result.0) is some(saved)
      and duplicates.is_as_typed(saved.facts, facts)
      and every span: Span {
        saved.gives(span) == (old self).keeps(region_id, facts, span)
      }
  }

  claim if succeeds { @has_entered(tx.user_id, region_id, facts) }
  claim if succeeds {
    (result.1 == :added) == ((old @entries).row(result.0) is none)
  }

  if not @regions.has(region_id) { fail no_such_region() }
  settled = @settle_new(region_id, facts)
  if settled.joins is some(joined) {
    twin = @entries.get(joined.id) else panic("it has just been found")
    return (copy joined.id, @merge_into(tx, joined.id, twin, note))
  }

  new_id = tx.new_id()
  history: List<Event> = [event(tx, :entered, note)]
  @entries.insert(new_id, Entry {
    region_id,
    facts: settled.facts,
    entered_by: [tx.user_id],
    history,
  })

  (new_id, :added)
}

fn State.settle_new(self, region_id: Str, facts: Facts) -> duplicates.Settled {
  claim succeeds == @has_room_for(region_id, facts)
  claim if succeeds { duplicates.is_as_typed(result.facts, facts) }
  claim if succeeds {
    every span: Span {
      result.facts.gives(span, retracted: []) == @keeps(region_id, facts, span)
    }
  }

  claim if succeeds and result.joins is some(twin) {
    @entries.row(twin.id) is some(saved)
      and saved.status.is_open
      and @is_all_in(saved, region_id, facts)
  }

  claim every id: Text, span: Span {
    if succeeds
        and @keeps(region_id, facts, span)
        and @entries.row(id) is some(saved)
        and is_open_for(saved, region_id, facts, span) {
      result.joins?.id == id
    }
  }

  found = @twins(region_id, facts)
  prove every date: Day {
    if facts.yearly is some(typed) {
      is_taken = any it in found {
        it.date.year == date.year and it.facts.yearly is none and it.status == :confirmed
      }

      @keeps(region_id, facts, Span.one_day(date))
        == (typed.gives(date, retracted: []) and not is_taken)
    }
  }

  prove every twin in found {
    if facts.yearly is not none and @entries.row(twin.id) is some(saved) {
      has_each = every date: Day {
        if @keeps(region_id, facts, Span.one_day(date)) {
          any it in found { it.date == date and it.id == twin.id }
        }
      }

      has_each == @is_all_in(saved, region_id, facts)
    }
  }

  settled = duplicates.settle(facts, found, still_out: [])
  prove every span: Span {
    settled.facts.gives(span, retracted: []) == @keeps(region_id, facts, span)
  }

  prove every twin in found {
    if facts.yearly is not none and @keeps(region_id, facts, Span.one_day(twin.date)) {
      @entries.row(twin.id) is some(saved)
        and @is_all_in(saved, region_id, facts)
        and duplicates.has_same_day_off(saved.facts, facts)
    }
  }

  settled
}

// Returns the open entry, if there is one, for each date or run of days that `facts` gives.
fn State.twins(self, region_id: Str, facts: Facts) -> List<Twin> {
  claim every twin in result {
    any span: Span {
      facts.gives(span, retracted: []) and @is_twin(twin, region_id, facts, span)
    }
  }

  claim every span: Span {
    if facts.gives(span, retracted: []) { @is_listed(result, region_id, facts, span) }
  }

  claim duplicates.has_one_for_each_date(result)

  (key, spans) = (name_key(facts.name), facts.spans(retracted: []))
  var found = List<Twin>()
  for done, next in spans {
    invariant every span in spans[..done] { @is_listed(found, region_id, facts, span) }

    if @twin(region_id, facts, key, next) is some(twin) { found.push(twin) }
  }

  found
}

// `key` is the name's, so that it's worked out only once.
fn State.twin(self, region_id: Str, facts: Facts, key: Str, span: Span) -> Twin? {
  proved require key == name_key(facts.name)
  claim if result is some(twin) { @is_twin(twin, region_id, facts, span) }
  claim every id: Text {
    if @entries.row(id) is some(saved) and is_open_for(saved, region_id, facts, span) {
      result?.id == id
    }
  }

  (id, saved) = try @entries.find(it => it.identity, identity(region_id, facts.kind, key, span))
  Twin { date: span.first, id, facts: saved.facts, status: saved.status }
}

pub fn State.enter_all(
  edit self,
  edit tx: saved_state.Tx,
  region_id: Str,
  all: [Facts],
  note: Note,
  confirm_now: Bool,
) -> Tally {
  proved require all.all(facts => facts.yearly is none)
  proved require if confirm_now { is_lead(tx.role) }
  claim if succeeds {
    every facts in all { @has_entered(tx.user_id, region_id, facts) }
  }

  claim succeeds == (all.is_empty() or (old @regions).has(region_id))
  claim if succeeds and confirm_now {
    every facts in all { @has_confirmed_row(region_id, facts) }
  }

  claim every id: Text {
    if succeeds and @has_newly_confirmed(old self, id) {
      confirm_now and any facts in all { @gives_only(id, region_id, facts) }
    }
  }

  // It does nothing else, and the histories say what it did.
  claim identical(@regions, old @regions) and identical(@names, old @names)
  claim every id: Text {
    (was, now) = ((old @entries).row(id), @entries.row(id))
    if succeeds and not identical(was, now) {
      now?.region_id == region_id
        and has_line_for_each_change(was, now)
        and (is_only_entered(was, now, tx.user_id, tx.now)
          or (confirm_now and is_entered_and_confirmed(was, now, tx.user_id, tx.now)))
    }
  }

  var tally = Tally {}
  for done, facts in all {
    invariant every earlier in all[..done] { @has_entered(tx.user_id, region_id, earlier) }
    invariant tx.role == old tx.role
    invariant identical(@regions, old @regions) and (done == 0 or @regions.has(region_id))
    invariant every id: Text {
      is_only_entered((old @entries).row(id), @entries.row(id), tx.user_id, tx.now)
        or (confirm_now
          and has_said(@entries.row(id), tx.user_id, note)
          and is_entered_and_confirmed(
            (old @entries).row(id),
            @entries.row(id),
            tx.user_id,
            tx.now,
          ))
    }

    invariant every id: Text {
      identical((old @entries).row(id), @entries.row(id))
        or @entries.row(id)?.region_id == region_id
    }

    invariant if confirm_now {
      every earlier in all[..done] { @has_confirmed_row(region_id, earlier) }
    }

    invariant every id: Text {
      if @has_newly_confirmed(old self, id) {
        any typed in all { @gives_only(id, region_id, typed) }
      }
    }

    (id, outcome) = @enter(edit tx, region_id, facts, note)
    spec entered = @entries.row(id)
    prove entered is some(saved)
      and is_open_for(saved, region_id, facts, Span { first: facts.first, last: facts.last })
    prove if entered?.status == Status.waiting {
      is_only_entered((old @entries).row(id), entered, tx.user_id, tx.now)
    }

    if outcome == :added { tally.added += 1 }
    if confirm_now and @confirm_typed(tx, id, facts) {
      tally.confirmed += 1
    } else if outcome != :already_confirmed {
      tally.rows_waiting += 1
    }
  }

  prove every id: Text {
    has_line_for_each_change((old @entries).row(id), @entries.row(id))
  } by {
    entering_is_recorded((old @entries).row(id), @entries.row(id), tx.user_id, tx.now)
  }

  tally
}

fn State.merge_into(
  edit self,
  tx: saved_state.Tx,
  id: Str,
  take twin: Entry,
  note: Note,
) -> Outcome {
  is_new_to_it = not twin.entered_by.has(tx.user_id)
  outcome: Outcome = if twin.status == :confirmed {
    :already_confirmed
  } else if is_new_to_it {
    :merged
  } else {
    :already_yours
  }

  has_new_note =
    not note.is_blank() and not twin.history.any(it => it.user_id == tx.user_id and it.note == note)
  if is_new_to_it { twin.entered_by.push(tx.user_id) }
  if is_new_to_it or has_new_note { @record(id, twin, event(tx, :entered_again, note)) }
  outcome
}

pub fn State.correct(edit self, tx: saved_state.Tx, id: Str, facts: Facts) {
  claim if succeeds {
    @entries.row(id) is some(corrected)
      and duplicates.is_as_typed(corrected.facts, facts)
      and every span: Span {
        if corrected.gives(span) { @has_just_one(corrected.region_id, facts, span, id) }
      }
  }

  claim @entries.differs_only_at(old @entries, id)

  var saved = @entry_to(tx, id, :correct)
  settled = @settle_correction(id, saved, facts)
  if saved.facts == settled { return }

  before = replace(edit saved.facts, settled)
  @record(id, saved, event(tx, :corrected(before), ""))
}

// Returns what the entry is to say.
fn State.settle_correction(self, id: Str, saved: Entry, facts: Facts) -> Facts {
  claim if succeeds { duplicates.is_as_typed(result, facts) }
  claim every span: Span {
    if succeeds and result.gives(span, retracted: []) {
      @has_just_one(saved.region_id, facts, span, id)
    }
  }

  others = @twins(saved.region_id, facts).filter(it => it.id != id)
  settled = duplicates.settle(facts, others, duplicates.still_left_out(saved.facts, facts))
  if settled.joins is some(twin) { fail duplicates.would_repeat(twin) }
  settled.facts
}

// Takes the caller's name off an entry, which goes on waiting if anyone else has entered it too.
pub fn State.withdraw(edit self, tx: saved_state.Tx, id: Str) {
  claim if succeeds {
    @entries.row(id) is some(left)
      and not left.entered_by.has(tx.user_id)
      and left.status == if left.entered_by.is_empty() { Status.withdrawn } else { :waiting }
  }

  claim @entries.differs_only_at(old @entries, id)

  var saved = @entry_to(tx, id, :withdraw)
  saved.entered_by.retain(user_id => user_id != tx.user_id)
  if saved.entered_by.is_empty() { saved.status = :withdrawn }
  @record(id, saved, event(tx, :withdrew, ""))
}

pub fn State.confirm(edit self, tx: saved_state.Tx, id: Str) {
  saved = @entry_to(tx, id, :confirm)
  @record(id, Entry { ..saved, status: :confirmed }, event(tx, :confirmed, ""))
}

// Confirms the entry that `typed` has just made or joined, and returns whether it did. A lead
// confirms only what they saw, so a yearly holiday that gives more than they typed goes on waiting.
pub fn State.confirm_typed(edit self, tx: saved_state.Tx, id: Str, typed: Facts) -> Bool {
  proved require is_lead(tx.role)
  claim @entries.differs_only_at(old @entries, id)
  claim succeeds
    and (old @entries).row(id) is some(was)
    and result == (was.status == :waiting and is_within(was, typed))
  claim if succeeds and (old @entries).row(id) is some(was) {
    @entries.row(id) is some(now)
      and if result { is_confirmation(was, now, tx.user_id, tx.now) } else { identical(now, was) }
  }

  saved = @entries.get(id) else panic("it has just been entered")
  if saved.status != :waiting or gives_more(saved, typed) { return false }
  @confirm(tx, id)
  true
}

fn gives_more(saved: Entry, typed: Facts) -> Bool {
  claim result != is_within(saved, typed)

  seen = typed.spans(retracted: [])
  saved.facts.day_off() != typed.day_off() or saved.spans().any(span => not seen.has(span))
}

pub fn State.reject(edit self, tx: saved_state.Tx, id: Str, reason: Reason) {
  saved = @entry_to(tx, id, :reject)
  @record(id, Entry { ..saved, status: :rejected }, event(tx, :rejected, reason))
}

pub fn State.retract(edit self, tx: saved_state.Tx, id: Str, reason: Reason) {
  saved = @entry_to(tx, id, :retract)
  @record(id, Entry { ..saved, status: :retracted }, event(tx, :retracted, reason))
}

// Takes some years from a yearly holiday, which is retracted if it has none left.
pub fn State.retract_years(edit self, tx: saved_state.Tx, id: Str, years: Years, reason: Reason) {
  claim if succeeds {
    @entries.row(id) is some(after)
      and after.status == if after.spans().is_empty() { Status.retracted } else { :confirmed }
  }

  var saved = @entry_to(tx, id, :retract)
  repeating = saved.facts.yearly else fail calls.invalid("That isn't a yearly holiday.")
  lost = years_to_lose(repeating, saved.retracted_years, years)
  if lost.is_empty() {
    fail calls.invalid("It has no date to retract then.", field: "year")
  }

  spec before = saved
  spec gone = repeating.pattern.date_in(lost[0])
  prove before.gives(Span.one_day(gone)) and years.has(gone.year)
  saved.retracted_years += lost
  prove every span: Span {
    saved.gives(span) == (before.gives(span) and not years.has(span.first.year))
  }

  left = saved.spans()
  if left.is_empty() { saved.status = :retracted }
  @record(id, saved, event(tx, :retracted_years(years), reason))
}

fn years_to_lose(repeating: Yearly, retracted: [Year], years: Years) -> List<Year> {
  claim every year: Year {
    result.has(year)
      == (years.has(year) and repeating.gives(repeating.pattern.date_in(year), retracted))
  }

  repeating.years()
    .filter(year => years.has(year) and repeating.date_in(year, retracted) is not none)
}

fn State.record(edit self, id: Str, take changed: Entry, take happened: Event) {
  changed.history.push(happened)
  @entries.put(id, changed)
}

fn event(tx: saved_state.Tx, step: Step, note: Note) -> Event {
  Event { user_id: tx.user_id, at: tx.now, step, note }
}

// ## What the claims mean

// Whether no entry but `id` is open for this thing.
spec fn State.has_just_one(self, region_id: Str, facts: Facts, span: Span, id: Str) -> Bool {
  every other_id: Text {
    if @entries.row(other_id) is some(other) and is_open_for(other, region_id, facts, span) {
      other_id == id
    }
  }
}

spec fn State.is_twin(self, twin: Twin, region_id: Str, facts: Facts, span: Span) -> Bool {
  @entries.row(twin.id) is some(saved)
    and is_open_for(saved, region_id, facts, span)
    and twin.date == span.first
    and twin.facts == saved.facts
    and twin.status == saved.status
    and @has_just_one(region_id, facts, span, twin.id)
}

spec fn State.is_listed(self, listed: [Twin], region_id: Str, facts: Facts, span: Span) -> Bool {
  every id: Text {
    if @entries.row(id) is some(saved) and is_open_for(saved, region_id, facts, span) {
      any twin in listed { twin.id == id and twin.date == span.first }
    }
  }
}

spec fn makes_way(facts: Facts, saved: Entry) -> Bool {
  facts.yearly is not none and saved.facts.yearly is none and saved.status == :confirmed
}

// Whether this is one of its dates, and isn't to be left out.
spec fn State.keeps(self, region_id: Str, facts: Facts, span: Span) -> Bool {
  facts.gives(span, retracted: []) and not any id: Text {
    @entries.row(id) is some(saved)
      and is_open_for(saved, region_id, facts, span)
      and makes_way(facts, saved)
  }
}

spec fn State.is_all_in(self, saved: Entry, region_id: Str, facts: Facts) -> Bool {
  every span: Span {
    if @keeps(region_id, facts, span) { is_open_for(saved, region_id, facts, span) }
  }
}

spec fn State.is_partly_in(self, saved: Entry, region_id: Str, facts: Facts) -> Bool {
  any span: Span {
    @keeps(region_id, facts, span) and is_open_for(saved, region_id, facts, span)
  }
}

// A yearly holiday has to keep a year, and be able to join any entry that shares a date with it.
pub spec fn State.has_room_for(self, region_id: Str, facts: Facts) -> Bool {
  has_a_year = any span: Span { @keeps(region_id, facts, span) }
  may_join_each = every id: Text {
    if @entries.row(id) is some(saved) and @is_partly_in(saved, region_id, facts) {
      @is_all_in(saved, region_id, facts) and duplicates.has_same_day_off(saved.facts, facts)
    }
  }

  facts.yearly is none or (has_a_year and may_join_each)
}

// Whether each of its dates has an open entry, with this user's name on it unless it was left out.
pub spec fn State.has_entered(self, user_id: Str, region_id: Str, facts: Facts) -> Bool {
  every span: Span {
    if facts.gives(span, retracted: []) {
      any id: Text {
        @entries.row(id) is some(saved)
          and is_open_for(saved, region_id, facts, span)
          and (saved.entered_by.has(user_id) or makes_way(facts, saved))
      }
    }
  }
}

pub spec fn State.has_newly_confirmed(self, earlier: State, id: Str) -> Bool {
  @entry_row(id)?.status == Status.confirmed and earlier.entry_row(id)?.status != Status.confirmed
}

// Whether someone who typed this has seen all that the entry gives.
pub spec fn State.gives_only(self, id: Str, region_id: Str, typed: Facts) -> Bool {
  @entries.row(id) is some(saved)
    and is_named_as(saved, region_id, typed)
    and is_within(saved, typed)
}

spec fn is_named_as(saved: Entry, region_id: Str, typed: Facts) -> Bool {
  saved.region_id == region_id
    and saved.facts.kind == typed.kind
    and name_key(saved.facts.name) == name_key(typed.name)
}

spec fn is_within(saved: Entry, typed: Facts) -> Bool {
  saved.facts.day_off() == typed.day_off() and every span: Span {
    if saved.gives(span) { typed.gives(span, retracted: []) }
  }
}

// Whether the row's entry is confirmed, unless that's a yearly holiday which gives more.
pub spec fn State.has_confirmed_row(self, region_id: Str, row: Facts) -> Bool {
  any id: Text {
    @entries.row(id) is some(saved)
      and is_open_for(saved, region_id, row, Span { first: row.first, last: row.last })
      and (saved.status == :confirmed
        or (saved.facts.yearly is not none and not is_within(saved, row)))
  }
}

// Whether the entry has this user's name on it, and this note of theirs unless it's blank.
spec fn has_said(row: Entry?, user_id: Str, note: Note) -> Bool {
  saved = row else return false
  saved.entered_by.has(user_id)
    and (note.is_blank()
      or any line in saved.history { line.user_id == user_id and line.note == note })
}

spec fn is_open_for(saved: Entry, region_id: Str, facts: Facts, span: Span) -> Bool {
  saved.status is :waiting | :confirmed
    and saved.region_id == region_id
    and saved.facts.kind == facts.kind
    and saved.gives(span)
    and name_key(saved.facts.name) == name_key(facts.name)
}

// Whether all that has changed is its status, and one line of history that says so.
spec fn is_confirmation(was: Entry, now: Entry, user_id: Str, at: Moment) -> Bool {
  kept = was.history.size
  identical(now, Entry { ..was, status: :confirmed, history: now.history })
    and now.history.size == kept + 1
    and now.history[..kept] == was.history[..]
    and now.history[kept].step == :confirmed
    and now.history[kept].user_id == user_id
    and now.history[kept].at == at
}

// Whether all that has happened to an entry, if anything, is that this user has entered it. That
// changes neither what an existing one says nor where it stands.
spec fn is_only_entered(was: Entry?, now: Entry?, user_id: Str, at: Moment) -> Bool {
  if identical(was, now) { return true }
  after = now else return false
  kept = was?.history.size else 0
  has_their_lines = after.history.size > kept and every i in kept..after.history.size {
    line = after.history[i]
    line.user_id == user_id
      and line.at == at
      and line.step == if i == 0 and was is none { Step.entered } else { :entered_again }
  }

  is_signed(was, now, user_id)
    and has_their_lines
    and after.status.is_open
    and after.entered_by.has(user_id)
    and match was {
      none => after.status == :waiting and after.retracted_years.is_empty()
      some(before) => after.facts == before.facts
        and after.retracted_years == before.retracted_years
        and after.region_id == before.region_id
        and after.status == before.status
        and before.entered_by.all(id => after.entered_by.has(id))
    }
}

// Likewise, but it was new or waiting, and they've then confirmed it.
spec fn is_entered_and_confirmed(was: Entry?, now: Entry?, user_id: Str, at: Moment) -> Bool {
  after = now else return false
  (kept, last) = (was?.history.size else 0, after.history.size - 1)
  has_their_lines = every i in kept..=last {
    line = after.history[i]
    line.at == at
      and line.step
        == if i == last {
          Step.confirmed
        } else if i == 0 and was is none {
          :entered
        } else {
          :entered_again
        }
  }

  is_signed(was, now, user_id)
    and has_their_lines
    and after.status == :confirmed
    and after.entered_by.has(user_id)
    and match was {
      none => last > 0 and after.retracted_years.is_empty()
      some(before) => before.status == :waiting
        and after.facts == before.facts
        and after.retracted_years == before.retracted_years
        and after.region_id == before.region_id
        and (last > kept or after.entered_by == before.entered_by)
    }
}

proof fn entering_is_recorded(was: Entry?, now: Entry?, user_id: Str, at: Moment) {
  claim if is_only_entered(was, now, user_id, at)
      or is_entered_and_confirmed(was, now, user_id, at) {
    has_line_for_each_change(was, now)
  }

  steps = new_lines(was, now).map(line => line.step)
  if is_entered_and_confirmed(was, now, user_id, at) {
    prove steps[steps.size - 1] == :confirmed
    prove steps.size == 1 or steps[0] == if was is none { Step.entered } else { :entered_again }
  } else if is_only_entered(was, now, user_id, at) and not identical(was, now) {
    prove steps[0] == if was is none { Step.entered } else { :entered_again }
  }
}
