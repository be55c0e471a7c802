// Entering one thing, which makes a new entry or joins the one that's there.
part of state

// What became of something that was entered.
pub type Outcome = added | merged | already_yours | already_confirmed

// Adds an entry, unless the region has an open one for the same thing. The caller's name then goes
// on that one. Returns the entry's id.
pub fn State.enter(
  edit self,
  edit tx: saved_state.Tx,
  region_id: Str,
  facts: Facts,
  note: Note,
) -> (Text, Outcome) {
  claim succeeds == ((old @regions).has(region_id) and (old self).has_room_for(region_id, facts))
  claim if succeeds {
    @entries.row(result.0) is some(saved)
      and (old self).is_all_in(saved, region_id, facts)
      and saved.entered_by.has(tx.user_id)
      and @entries.differs_only_at(old @entries, result.0)
  }

  claim if succeeds {
    (was, now) = ((old @entries).row(result.0), @entries.row(result.0))
    is_only_entered(was, now, tx.user_id, tx.now, may_confirm: false)
  }

  claim if succeeds {
    @entries.row(result.0) is some(saved)
      and saved.status.is_open
      and is_named_as(saved, region_id, facts)
  }

  // If the same thing has been entered already, no entry is added.
  claim every id: Text {
    if succeeds
        and (old @entries).row(id) is some(twin)
        and (old self).is_partly_in(twin, region_id, facts) {
      (old @entries).row(result.0) is not none
    }
  }

  // The note is never lost, and saying the same again leaves the entry as it was.
  claim if succeeds { has_said(@entries.row(result.0), tx.user_id, note) }
  claim if succeeds and has_said((old @entries).row(result.0), tx.user_id, note) {
    @entries.row(result.0) == (old @entries).row(result.0)
  }

  claim every span: Span {
    if succeeds and (old self).keeps(region_id, facts, span) {
      @has_just_one(region_id, facts, span, result.0)
    }
  }

  // A new entry says what was typed, and leaves out just the years that it has to.
  claim if succeeds and result.1 == :added {
    @entries.row(result.0) is some(saved)
      and duplicates.is_as_typed(saved.facts, facts)
      and every span: Span {
        saved.gives(span) == (old self).keeps(region_id, facts, span)
      }
  }

  claim if succeeds { @has_entered(tx.user_id, region_id, facts) }
  claim if succeeds {
    (result.1 == :added) == ((old @entries).row(result.0) is none)
  }

  if not @regions.has(region_id) { fail no_such_region() }
  settled = @settle_new(region_id, facts)
  if settled.joins is some(joined) {
    twin = @entries.get(joined.id) else panic("it has just been found")
    return (copy joined.id, @merge_into(tx, joined.id, twin, note))
  }

  new_id = tx.new_id()
  history: List<Event> = [event(tx, :entered, note)]
  @entries.insert(new_id, Entry {
    region_id,
    facts: settled.facts,
    entered_by: [tx.user_id],
    history,
  })

  (new_id, :added)
}

fn State.merge_into(
  edit self,
  tx: saved_state.Tx,
  id: Str,
  take twin: Entry,
  note: Note,
) -> Outcome {
  is_new_to_it = not twin.entered_by.has(tx.user_id)
  outcome: Outcome = if twin.status == :confirmed {
    :already_confirmed
  } else if is_new_to_it {
    :merged
  } else {
    :already_yours
  }

  has_new_note =
    not note.is_blank() and not twin.history.any(it => it.user_id == tx.user_id and it.note == note)
  if is_new_to_it { twin.entered_by.push(tx.user_id) }
  if is_new_to_it or has_new_note { @record(id, twin, event(tx, :entered_again, note)) }
  outcome
}

// ## What the claims mean

// Whether each of its dates has an open entry, with this user's name on it unless it was left out.
pub spec fn State.has_entered(self, user_id: Str, region_id: Str, facts: Facts) -> Bool {
  every span: Span {
    if facts.gives(span, retracted: []) {
      any id: Text {
        @entries.row(id) is some(saved)
          and is_open_for(saved, region_id, facts, span)
          and (saved.entered_by.has(user_id) or makes_way(facts, saved))
      }
    }
  }
}

// Whether the entry has this user's name on it, and this note of theirs unless it's blank.
spec fn has_said(row: Entry?, user_id: Str, note: Note) -> Bool {
  saved = row else return false
  saved.entered_by.has(user_id)
    and (note.is_blank()
      or any line in saved.history { line.user_id == user_id and line.note == note })
}

// Whether all that has happened to an entry, if anything, is that this user has entered it, and
// then confirmed it if `may_confirm`. Entering changes neither what an existing one says nor where
// it stands.
spec fn is_only_entered(
  was: Entry?,
  now: Entry?,
  user_id: Str,
  at: Moment,
  may_confirm: Bool,
) -> Bool {
  if identical(was, now) { return true }
  after = now else return false
  stood = was?.status else Status.waiting
  is_confirmed = may_confirm and stood == :waiting and after.status == :confirmed

  // Their lines are those from `kept` on. The ones before `entered` say that they entered it.
  kept = was?.history.size else 0
  entered = after.history.size - if is_confirmed { 1 } else { 0 }
  has_their_lines = after.history.size > kept and every i in kept..after.history.size {
    line = after.history[i]
    entering = if i == 0 and was is none { Step.entered } else { :entered_again }
    line.user_id == user_id
      and line.at == at
      and line.step == if i < entered { entering } else { :confirmed }
  }

  is_signed(was, now, user_id)
    and has_their_lines
    and after.status.is_open
    and (after.status == stood or is_confirmed)
    and after.entered_by.has(user_id)
    and match was {
      none => entered > 0 and after.retracted_years.is_empty()
      some(before) => after.facts == before.facts
        and after.retracted_years == before.retracted_years
        and after.region_id == before.region_id
        and before.entered_by.all(id => after.entered_by.has(id))
        and (entered > kept or after.entered_by == before.entered_by)
    }
}
