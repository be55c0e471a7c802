// The changes that people make to entries. Each is added to the entry's history.
part of state

// What became of something that was entered.
pub type Outcome = added | merged | already_yours | already_confirmed

// Adds an entry, unless the region has an open one for the same thing. The caller's name then goes
// on that one. Returns the entry's id.
pub fn State.enter(
  edit self,
  edit tx: saved_state.Tx,
  region_id: Str,
  facts: Facts,
  note: Note,
) -> (Text, Outcome) {
  if not @regions.has(region_id) { fail no_such_region() }
  if @entries.find(it => it.identity, identity(region_id, facts)) is some((id, twin)) {
    return (copy id, @merge_into(tx, id, twin, note))
  }

  new_id = tx.new_id()
  history: List<Event> = [event(tx, :entered, note)]
  @entries.insert(new_id, Entry { region_id, facts, entered_by: [tx.user_id], history })
  (new_id, :added)
}

fn State.merge_into(
  edit self,
  tx: saved_state.Tx,
  id: Str,
  take twin: Entry,
  note: Note,
) -> Outcome {
  is_new_to_it = not twin.entered_by.has(tx.user_id)
  outcome: Outcome = if twin.status == :confirmed {
    :already_confirmed
  } else if is_new_to_it {
    :merged
  } else {
    :already_yours
  }

  if is_new_to_it { twin.entered_by.push(tx.user_id) }
  if is_new_to_it or not note.is_blank() { @record(id, twin, event(tx, :entered_again, note)) }
  outcome
}

fn State.record(edit self, id: Str, take changed: Entry, take happened: Event) {
  changed.history.push(happened)
  @entries.put(id, changed)
}

fn event(tx: saved_state.Tx, step: Step, note: Note) -> Event {
  Event { user_id: tx.user_id, at: tx.now, step, note }
}
