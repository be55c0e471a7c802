// Correcting an entry that's waiting, or taking your name off it.
part of state

pub fn State.correct(edit self, tx: saved_state.Tx, id: Str, facts: Facts) {
  claim if succeeds {
    @entries.row(id) is some(corrected)
      and duplicates.is_as_typed(corrected.facts, facts)
      and every span: Span {
        if corrected.gives(span) { @has_just_one(corrected.region_id, facts, span, id) }
      }
  }

  claim @entries.differs_only_at(old @entries, id)

  var saved = @entry_to(tx, id, :correct)
  settled = @settle_correction(id, saved, facts)
  if saved.facts == settled { return }

  before = replace(edit saved.facts, settled)
  @record(id, saved, event(tx, :corrected(before), ""))
}

// Takes the caller's name off an entry, which goes on waiting if anyone else has entered it too.
pub fn State.withdraw(edit self, tx: saved_state.Tx, id: Str) {
  claim if succeeds {
    @entries.row(id) is some(left)
      and not left.entered_by.has(tx.user_id)
      and left.status == if left.entered_by.is_empty() { Status.withdrawn } else { :waiting }
  }

  claim @entries.differs_only_at(old @entries, id)

  var saved = @entry_to(tx, id, :withdraw)
  saved.entered_by.retain(user_id => user_id != tx.user_id)
  if saved.entered_by.is_empty() { saved.status = :withdrawn }
  @record(id, saved, event(tx, :withdrew, ""))
}
