// The rules about saved data. They run after every change, whichever mutation, job or sign-up made
// it, and nothing is saved if one is broken. state.tests breaks each of them on purpose.
part of state

pub State is saved_state.Stored {
  keeps_members = true
  keeps_jobs = true
  staff_role = Role.lead.rank()  // The lowest rank for an export that takes `Staff`.

  fn rules(before: State, after: State, edit tx: saved_state.Tx) {
    State { names, regions } = after
    by_lead = is_lead(tx.role)

    only_own_name = names.all_changes(before.names, (member_id, _, _) => member_id == tx.user_id)
    tx.guard_rule("only a lead can set someone else's name", only_own_name or by_lead)

    regions_stay = regions.all_changes(before.regions, (_, _, new) => by_lead and new is not none)
    kept_regions = tx.keeps_rule("only a lead changes a region, and none is removed", regions_stay)
    proved require kept_regions
  }
}
