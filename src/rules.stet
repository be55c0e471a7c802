// The rules about saved data. They run after every change, whichever mutation or job made it, and
// nothing is saved if one is broken. state.tests breaks each of them on purpose.
part of state

pub State is saved_state.Stored {
  keeps_members = true
  keeps_jobs = true
  staff_role = Role.lead.rank()  // The lowest rank for an export that takes `Staff`.

  fn rules(before: State, after: State, edit tx: saved_state.Tx) {
    State { names, regions, entries } = after
    by_lead = is_lead(tx.role)

    only_own_name = names.all_changes(before.names, (member_id, _, _) => member_id == tx.user_id)
    tx.guard_rule("only a lead can set someone else's name", only_own_name or by_lead)

    regions_stay = regions.all_changes(before.regions, (_, _, new) => by_lead and new is not none)
    kept_regions = tx.keeps_rule("only a lead changes a region, and none is removed", regions_stay)
    proved require kept_regions

    signed = entries.all_changes(before.entries, (_, was, now) => is_signed(was, now, tx.user_id))
    kept_signed = tx.keeps_rule("an entry's history only grows, in the caller's own name", signed)
    proved require kept_signed

    in_order = entries.all_changes(before.entries, (_, was, now) => {
      may_move(was?.status, now?.status, by_lead)
    })

    kept_in_order =
      tx.keeps_rule("only a lead decides an entry, and a closed one stays so", in_order)
    proved require kept_in_order

    fixed = entries.all_changes(before.entries, (_, was, now) => {
      keeps_facts(was, now, tx.user_id, by_lead)
    })

    kept_fixed = tx.keeps_rule("only a waiting entry is corrected, by its author or a lead", fixed)
    proved require kept_fixed

    final = entries.all_changes(before.entries, (_, was, now) => keeps_years(was, now, by_lead))
    kept_final =
      tx.keeps_rule("only a lead retracts a year, for good, and the last ends the entry", final)
    proved require kept_final

    withdrawn_by_all = entries.all_new_values(
      before.entries,
      it => it.status == :withdrawn and not it.entered_by.is_empty(),
      is_still_wanted => not is_still_wanted,
    )
    kept_withdrawn = tx.keeps_rule("nobody withdraws an entry for someone else", withdrawn_by_all)
    proved require kept_withdrawn

    truthful =
      entries.all_changes(before.entries, (_, was, now) => has_true_lines(was, now, tx.now))
    kept_truthful =
      tx.keeps_rule("each new line of a history says what happened, and when", truthful)
    proved require kept_truthful

    recorded =
      entries.all_changes(before.entries, (_, was, now) => has_line_for_each_change(was, now))
    kept_recorded = tx.keeps_rule("all that happens to an entry is in its history", recorded)
    proved require kept_recorded

    explained = entries.all_changes(before.entries, (_, was, now) => {
      new_lines(was, now).all(
        line => line.step is not :rejected | :retracted | :retracted_years(_)
          or not line.note.is_blank()
      )
    })

    kept_explained = tx.keeps_rule("rejecting or retracting an entry takes a reason", explained)
    proved require kept_explained
  }

  fn invariants(before: State, after: State, edit checks: saved_state.Checks) {
    State { regions, entries, .. } = after

    in_region = entries.all_new_values(before.entries, it => it.region_id, id => regions.has(id))
    kept_in_region = checks.keeps_rule("an entry's region exists", in_region)
    proved require kept_in_region
  }
}

// Whether the entry is still there, its history has grown by this user's events alone, and nobody
// else's name has been put on it or taken off.
fn is_signed(was: Entry?, now: Entry?, user_id: Str) -> Bool {
  after = now else return false
  before = was
    else return after.entered_by.all(id => id == user_id)
      and after.history.size > 0
      and after.history.all(it => it.user_id == user_id)
  kept = before.history.size
  after.history.size > kept
    and after.history[..kept] == before.history[..]
    and after.history[kept..].all(it => it.user_id == user_id)
    and after.entered_by.all(id => id == user_id or before.entered_by.has(id))
    and before.entered_by.all(id => id == user_id or after.entered_by.has(id))
}

// An entry's status is none before it's added.
table may_move(was: Status?, now: Status?, by_lead: Bool) -> Bool {
  none             | some(:waiting)                      | _    => true
  none             | some(:confirmed)                    | true => true
  some(:waiting)   | some(:waiting) or some(:withdrawn)  | _    => true
  some(:waiting)   | some(:confirmed) or some(:rejected) | true => true
  some(:confirmed) | some(:confirmed)                    | _    => true
  some(:confirmed) | some(:retracted)                    | true => true
  _                | _                                   | _    => false
}

fn keeps_facts(was: Entry?, now: Entry?, user_id: Str, by_lead: Bool) -> Bool {
  (some(before), some(after)) = (was, now) else return true
  may_correct = before.status == :waiting
    and after.status == :waiting
    and (by_lead or before.entered_by.all(id => id == user_id))
  after.region_id == before.region_id and (after.facts == before.facts or may_correct)
}

fn keeps_years(was: Entry?, now: Entry?, by_lead: Bool) -> Bool {
  after = now else return true
  before = was else return after.retracted_years.is_empty()
  if after.retracted_years == before.retracted_years { return true }
  by_lead
    and before.status == :confirmed
    and before.retracted_years.all(year => after.retracted_years.has(year))
    and (after.status == :retracted) == after.spans().is_empty()
}

// `is_signed` refuses an entry that's removed, or whose history has lost lines.
fn new_lines(was: Entry?, now: Entry?) -> List<Event> {
  after = now else return []
  after.history[min(was?.history.size else 0, after.history.size)..]
}

fn has_true_lines(was: Entry?, now: Entry?, time_of_change: Moment) -> Bool {
  after = now else return true
  new_lines(was, now).all(line => line.at == time_of_change and has_happened(line, was, after))
}

fn has_happened(line: Event, was: Entry?, after: Entry) -> Bool {
  has_moved = was?.status != after.status
  is_on_it = after.entered_by.has(line.user_id)
  match line.step {
    :entered => was is none and is_on_it
    :entered_again => is_on_it
    :corrected(earlier) => was?.facts == earlier and after.facts != earlier
    :withdrew => was?.entered_by.has(line.user_id) == true and not is_on_it
    :confirmed => has_moved and after.status == :confirmed
    :rejected => has_moved and after.status == :rejected
    :retracted => has_moved and after.status == :retracted
    :retracted_years(years) => was is some(before) and has_lost_just(years, before, after)
  }
}

fn has_lost_just(years: Years, before: Entry, after: Entry) -> Bool {
  spec loses_one = any span: Span { before.gives(span) and years.has(span.first.year) }
  spec keeps_the_rest = every span: Span {
    if before.gives(span) { after.gives(span) != years.has(span.first.year) }
  }

  claim result == (after.retracted_years != before.retracted_years and loses_one and keeps_the_rest)

  (had, left) = (before.spans(), after.spans())
  after.retracted_years != before.retracted_years
    and had.any(span => years.has(span.first.year))
    and had.all(span => left.has(span) != years.has(span.first.year))
}

fn has_line_for_each_change(was: Entry?, now: Entry?) -> Bool {
  after = now else return true
  steps = new_lines(was, now).map(line => line.step)
  before = was else return steps.first() == Step.entered and steps.has(step_to(after.status))
  retracts_years = steps.any(step => step is :retracted_years(_))
  has_run_out = retracts_years and after.status == :retracted and after.spans().is_empty()
  (after.status == before.status or steps.has(step_to(after.status)) or has_run_out)
    and (after.retracted_years == before.retracted_years or retracts_years)
    and (after.facts == before.facts or steps.has(:corrected(before.facts)))
    and (after.entered_by.all(id => before.entered_by.has(id)) or steps.has(:entered_again))
    and (before.entered_by.all(id => after.entered_by.has(id)) or steps.has(:withdrew))
}

table step_to(status: Status) -> Step {
  :waiting   => :entered
  :confirmed => :confirmed
  :rejected  => :rejected
  :withdrawn => :withdrew
  :retracted => :retracted
}
