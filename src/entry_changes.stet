// The changes that people make to entries. Each is added to the entry's history.
part of state

// What became of something that was entered.
pub type Outcome = added | merged | already_yours | already_confirmed

// Adds an entry, unless the region has an open one for the same thing. The caller's name then goes
// on that one. Returns the entry's id.
pub fn State.enter(
  edit self,
  edit tx: saved_state.Tx,
  region_id: Str,
  facts: Facts,
  note: Note,
) -> (Text, Outcome) {
  if not @regions.has(region_id) { fail no_such_region() }
  if @entries.find(it => it.identity, identity(region_id, facts)) is some((id, twin)) {
    return (copy id, @merge_into(tx, id, twin, note))
  }

  new_id = tx.new_id()
  history: List<Event> = [event(tx, :entered, note)]
  @entries.insert(new_id, Entry { region_id, facts, entered_by: [tx.user_id], history })
  (new_id, :added)
}

fn State.merge_into(
  edit self,
  tx: saved_state.Tx,
  id: Str,
  take twin: Entry,
  note: Note,
) -> Outcome {
  is_new_to_it = not twin.entered_by.has(tx.user_id)
  outcome: Outcome = if twin.status == :confirmed {
    :already_confirmed
  } else if is_new_to_it {
    :merged
  } else {
    :already_yours
  }

  if is_new_to_it { twin.entered_by.push(tx.user_id) }
  if is_new_to_it or not note.is_blank() { @record(id, twin, event(tx, :entered_again, note)) }
  outcome
}

pub fn State.correct(edit self, tx: saved_state.Tx, id: Str, facts: Facts) {
  var saved = @entry_to(tx, id, :correct)
  if saved.facts == facts { return }
  if @entries.find(it => it.identity, identity(saved.region_id, facts)) is some((twin_id, _))
      and twin_id != id {
    fail calls.invalid("That has been entered already, so this entry would be a duplicate.")
  }

  before = replace(edit saved.facts, facts)
  @record(id, saved, event(tx, :corrected(before), ""))
}

// Takes the caller's name off an entry, which goes on waiting if anyone else has entered it too.
pub fn State.withdraw(edit self, tx: saved_state.Tx, id: Str) {
  var saved = @entry_to(tx, id, :withdraw)
  saved.entered_by.retain(user_id => user_id != tx.user_id)
  if saved.entered_by.is_empty() { saved.status = :withdrawn }
  @record(id, saved, event(tx, :withdrew, ""))
}

pub fn State.confirm(edit self, tx: saved_state.Tx, id: Str) {
  saved = @entry_to(tx, id, :confirm)
  @record(id, Entry { ..saved, status: :confirmed }, event(tx, :confirmed, ""))
}

pub fn State.reject(edit self, tx: saved_state.Tx, id: Str, reason: Note) {
  saved = @entry_to(tx, id, :reject)
  @record(id, Entry { ..saved, status: :rejected }, event(tx, :rejected, reason))
}

pub fn State.retract(edit self, tx: saved_state.Tx, id: Str, reason: Note) {
  saved = @entry_to(tx, id, :retract)
  @record(id, Entry { ..saved, status: :retracted }, event(tx, :retracted, reason))
}

fn State.record(edit self, id: Str, take changed: Entry, take happened: Event) {
  changed.history.push(happened)
  @entries.put(id, changed)
}

fn event(tx: saved_state.Tx, step: Step, note: Note) -> Event {
  Event { user_id: tx.user_id, at: tx.now, step, note }
}
