// The rules about saved data. They run after every change, whichever mutation, job or sign-up made
// it, and nothing is saved if one is broken. state.tests breaks each of them on purpose.
part of state

pub State is saved_state.Stored {
  keeps_members = true
  keeps_jobs = true
  staff_role = Role.lead.rank()  // The lowest rank for an export that takes `Staff`.

  fn rules(before: State, after: State, edit tx: saved_state.Tx) {
    State { names, regions, entries } = after
    by_lead = is_lead(tx.role)

    only_own_name = names.all_changes(before.names, (member_id, _, _) => member_id == tx.user_id)
    tx.guard_rule("only a lead can set someone else's name", only_own_name or by_lead)

    regions_stay = regions.all_changes(before.regions, (_, _, new) => by_lead and new is not none)
    kept_regions = tx.keeps_rule("only a lead changes a region, and none is removed", regions_stay)
    proved require kept_regions

    signed = entries.all_changes(before.entries, (_, was, now) => is_signed(was, now, tx.user_id))
    kept_signed = tx.keeps_rule("an entry's history only grows, in the caller's own name", signed)
    proved require kept_signed

    in_order = entries.all_changes(before.entries, (_, was, now) => {
      may_move(was?.status, now?.status, by_lead)
    })

    kept_in_order =
      tx.keeps_rule("only a lead decides an entry, and a closed one stays so", in_order)
    proved require kept_in_order

    fixed = entries.all_changes(before.entries, (_, was, now) => {
      keeps_facts(was, now, tx.user_id, by_lead)
    })

    kept_fixed = tx.keeps_rule("only a waiting entry is corrected, by its author or a lead", fixed)
    proved require kept_fixed

    withdrawn_by_all = entries.all_new_values(
      before.entries,
      it => it.status == :withdrawn and not it.entered_by.is_empty(),
      is_still_wanted => not is_still_wanted,
    )
    kept_withdrawn = tx.keeps_rule("nobody withdraws an entry for someone else", withdrawn_by_all)
    proved require kept_withdrawn
  }

  fn invariants(before: State, after: State, edit checks: saved_state.Checks) {
    State { regions, entries, .. } = after

    in_region = entries.all_new_values(before.entries, it => it.region_id, id => regions.has(id))
    kept_in_region = checks.keeps_rule("an entry's region exists", in_region)
    proved require kept_in_region
  }
}

// Whether the entry is still there, its history has grown by this user's events alone, and nobody
// else's name has been put on it or taken off.
fn is_signed(was: Entry?, now: Entry?, user_id: Str) -> Bool {
  after = now else return false
  before = was
    else return after.entered_by.all(id => id == user_id)
      and after.history.size > 0
      and after.history.all(it => it.user_id == user_id)
  kept = before.history.size
  after.history.size > kept
    and after.history[..kept] == before.history[..]
    and after.history[kept..].all(it => it.user_id == user_id)
    and after.entered_by.all(id => id == user_id or before.entered_by.has(id))
    and before.entered_by.all(id => id == user_id or after.entered_by.has(id))
}

// An entry's status is none before it's added.
table may_move(was: Status?, now: Status?, by_lead: Bool) -> Bool {
  none             | some(:waiting)                      | _    => true
  some(:waiting)   | some(:waiting) or some(:withdrawn)  | _    => true
  some(:waiting)   | some(:confirmed) or some(:rejected) | true => true
  some(:confirmed) | some(:confirmed)                    | _    => true
  some(:confirmed) | some(:retracted)                    | true => true
  _                | _                                   | _    => false
}

fn keeps_facts(was: Entry?, now: Entry?, user_id: Str, by_lead: Bool) -> Bool {
  (some(before), some(after)) = (was, now) else return true
  may_correct = before.status == :waiting
    and after.status == :waiting
    and (by_lead or before.entered_by.all(id => id == user_id))
  after.region_id == before.region_id and (after.facts == before.facts or may_correct)
}
