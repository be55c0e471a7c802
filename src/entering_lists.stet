// Entering a list in one change, and confirming it too if a lead asks.
part of state

// How many entries a list added and confirmed, and how many of its rows are in one that's waiting.
pub data Tally { added: Int = 0, confirmed: Int = 0, rows_waiting: Int = 0 }

pub fn State.enter_all(
  edit self,
  edit tx: saved_state.Tx,
  region_id: Str,
  all: [Facts],
  note: Note,
  confirm_now: Bool,
) -> Tally {
  proved require all.all(facts => facts.yearly is none)
  proved require if confirm_now { is_lead(tx.role) }
  claim if succeeds {
    every facts in all { @has_entered(tx.user_id, region_id, facts) }
  }

  claim succeeds == (all.is_empty() or (old @regions).has(region_id))
  claim if succeeds and confirm_now {
    every facts in all { @has_confirmed_row(region_id, facts) }
  }

  claim every id: Text {
    if succeeds and @has_newly_confirmed(old self, id) {
      confirm_now and any facts in all { @gives_only(id, region_id, facts) }
    }
  }

  // It does nothing else, and the histories say what it did.
  claim identical(@regions, old @regions) and identical(@names, old @names)
  claim every id: Text {
    (was, now) = ((old @entries).row(id), @entries.row(id))
    if succeeds and not identical(was, now) {
      now?.region_id == region_id
        and has_line_for_each_change(was, now)
        and (is_only_entered(was, now, tx.user_id, tx.now)
          or (confirm_now and is_entered_and_confirmed(was, now, tx.user_id, tx.now)))
    }
  }

  var tally = Tally {}
  for done, facts in all {
    invariant every earlier in all[..done] { @has_entered(tx.user_id, region_id, earlier) }
    invariant tx.role == old tx.role
    invariant identical(@regions, old @regions) and (done == 0 or @regions.has(region_id))
    invariant every id: Text {
      is_only_entered((old @entries).row(id), @entries.row(id), tx.user_id, tx.now)
        or (confirm_now
          and has_said(@entries.row(id), tx.user_id, note)
          and is_entered_and_confirmed(
            (old @entries).row(id),
            @entries.row(id),
            tx.user_id,
            tx.now,
          ))
    }

    invariant every id: Text {
      identical((old @entries).row(id), @entries.row(id))
        or @entries.row(id)?.region_id == region_id
    }

    invariant if confirm_now {
      every earlier in all[..done] { @has_confirmed_row(region_id, earlier) }
    }

    invariant every id: Text {
      if @has_newly_confirmed(old self, id) {
        any typed in all { @gives_only(id, region_id, typed) }
      }
    }

    (id, outcome) = @enter(edit tx, region_id, facts, note)
    spec entered = @entries.row(id)
    prove entered is some(saved)
      and is_open_for(saved, region_id, facts, Span { first: facts.first, last: facts.last })
    prove if entered?.status == Status.waiting {
      is_only_entered((old @entries).row(id), entered, tx.user_id, tx.now)
    }

    if outcome == :added { tally.added += 1 }
    if confirm_now and @confirm_typed(tx, id, facts) {
      tally.confirmed += 1
    } else if outcome != :already_confirmed {
      tally.rows_waiting += 1
    }
  }

  prove every id: Text {
    has_line_for_each_change((old @entries).row(id), @entries.row(id))
  } by {
    entering_is_recorded((old @entries).row(id), @entries.row(id), tx.user_id, tx.now)
  }

  tally
}

// ## What the claims mean

// Whether the row's entry is confirmed, unless that's a yearly holiday which gives more.
pub spec fn State.has_confirmed_row(self, region_id: Str, row: Facts) -> Bool {
  any id: Text {
    @entries.row(id) is some(saved)
      and is_open_for(saved, region_id, row, Span { first: row.first, last: row.last })
      and (saved.status == :confirmed
        or (saved.facts.yearly is not none and not is_within(saved, row)))
  }
}
