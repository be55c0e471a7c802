// Entering a list in one change, and confirming it too if a lead asks.
part of state

// How many entries a list added and confirmed, and how many of its rows are in one that's waiting.
pub data Tally { added: Int = 0, confirmed: Int = 0, rows_waiting: Int = 0 }

pub fn State.enter_all(
  edit self,
  edit tx: saved_state.Tx,
  region_id: Str,
  all: [Facts],
  note: Note,
  confirm_now: Bool,
) -> Tally {
  proved require all.all(facts => facts.yearly is none)
  proved require if confirm_now { is_lead(tx.role) }
  claim if succeeds {
    every facts in all { @has_entered(tx.user_id, region_id, facts) }
  }

  claim succeeds == (all.is_empty() or (old @regions).has(region_id))
  claim if succeeds and confirm_now {
    every facts in all { @has_confirmed_row(region_id, facts) }
  }

  claim every id: Text {
    if succeeds and @has_newly_confirmed(old self, id) {
      confirm_now and any facts in all { @gives_only(id, region_id, facts) }
    }
  }

  // It does nothing else, and the histories say what it did.
  claim identical(@regions, old @regions) and identical(@names, old @names)
  claim every id: Text {
    (was, now) = ((old @entries).row(id), @entries.row(id))
    if succeeds and not identical(was, now) {
      now?.region_id == region_id
        and @regions.has(region_id)
        and has_line_for_each_change(was, now)
        and is_only_entered(was, now, tx.user_id, tx.now, confirm_now)
    }
  }

  var tally = Tally {}
  for done, row in all {
    invariant tx.role == old tx.role
    invariant identical(@regions, old @regions) and (done == 0 or @regions.has(region_id))
    invariant @has_taken_rows(all[..done], tx.user_id, region_id, confirm_now)
    invariant @has_only_entered(old self, tx.user_id, tx.now, region_id, confirm_now)
    invariant @has_only_confirmed(old self, all, tx.user_id, region_id, note)

    (id, outcome) = @enter(edit tx, region_id, row, note)
    is_confirmed = confirm_now and @confirm_typed(tx, id, row)
    tally.count(outcome, is_confirmed)
  }

  prove every id: Text {
    has_line_for_each_change((old @entries).row(id), @entries.row(id))
  } by {
    entering_is_recorded((old @entries).row(id), @entries.row(id), tx.user_id, tx.now)
  }

  tally
}

fn Tally.count(edit self, outcome: Outcome, is_newly_confirmed: Bool) {
  if outcome == :added { @added += 1 }
  if is_newly_confirmed {
    @confirmed += 1
  } else if outcome != :already_confirmed {
    @rows_waiting += 1
  }
}

// ## What the claims mean

// Whether the row's entry is confirmed, unless that's a yearly holiday which gives more.
pub spec fn State.has_confirmed_row(self, region_id: Str, row: Facts) -> Bool {
  any id: Text {
    @entries.row(id) is some(saved)
      and is_open_for(saved, region_id, row, Span { first: row.first, last: row.last })
      and (saved.status == :confirmed
        or (saved.facts.yearly is not none and not is_within(saved, row)))
  }
}

// ## What holds after each row

// Whether each of these rows has been entered, and confirmed too if that was asked for.
spec fn State.has_taken_rows(
  self,
  rows: [Facts],
  user_id: Str,
  region_id: Str,
  confirm_now: Bool,
) -> Bool {
  are_entered = every row in rows { @has_entered(user_id, region_id, row) }
  are_confirmed = every row in rows { @has_confirmed_row(region_id, row) }
  are_entered and (are_confirmed or not confirm_now)
}

// Whether each entry that has changed is this region's, and has only been entered or confirmed.
spec fn State.has_only_entered(
  self,
  earlier: State,
  user_id: Str,
  at: Moment,
  region_id: Str,
  confirm_now: Bool,
) -> Bool {
  every id: Text {
    (was, now) = (earlier.entries.row(id), @entries.row(id))
    is_only_entered(was, now, user_id, at, confirm_now)
      and (identical(was, now) or (now?.region_id == region_id and @regions.has(region_id)))
  }
}

// Whether each entry that has been confirmed gives no more than one of the rows. It has the note
// already, so a later row that repeats it adds no line after the confirmation.
spec fn State.has_only_confirmed(
  self,
  earlier: State,
  rows: [Facts],
  user_id: Str,
  region_id: Str,
  note: Note,
) -> Bool {
  every id: Text {
    if @has_newly_confirmed(earlier, id) {
      has_said(@entries.row(id), user_id, note)
        and any row in rows { @gives_only(id, region_id, row) }
    }
  }
}

proof fn entering_is_recorded(was: Entry?, now: Entry?, user_id: Str, at: Moment) {
  claim if is_only_entered(was, now, user_id, at, may_confirm: true) {
    has_line_for_each_change(was, now)
  }

  if is_only_entered(was, now, user_id, at, may_confirm: true) {
    steps = new_lines(was, now).map(line => line.step)
    prove steps.size <= 1 or steps[0] == if was is none { Step.entered } else { :entered_again }
  }
}
