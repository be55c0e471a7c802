// These tests break each rule in rules.stet on purpose. The mutations never do, so nothing else
// would notice if a rule were weakened or removed.
import ./regions { region_named }

fn saved_region(name: Str) -> SavedRegion {
  SavedRegion { region: region_named(name), changed_by: "lea", changed_at: Moment.epoch() }
}

fn sample_state() -> State {
  var sample = State {}
  sample.regions.insert("north", saved_region("North"))
  sample
}

// Lea is a desk lead, and everyone else is an analyst.
fn is_allowed(user_id: Str, make_edit: fn(edit State)) -> Bool {
  before = sample_state()
  role: Role = if user_id == "lea" { :lead } else { :analyst }
  var after = copy before, tx = saved_state.fake_tx(user_id, Moment.epoch(), role.rank())
  make_edit(edit after)
  saved_state.run_rules(before, after, edit tx)
  tx.broken_rule is none
}

test "only a lead can set someone else's name" {
  expect is_allowed(each("ann", "lea"), current => current.names.put("ann", "Ann"))
  expect not is_allowed("bo", current => current.names.put("ann", "Ann"))
}

test "only a lead changes a region, and none is removed" {
  id = each("north", "south")
  expect is_allowed("lea", current => current.regions.put(id, saved_region("South")))
  expect not is_allowed("ann", current => current.regions.put(id, saved_region("South")))
  expect not is_allowed("lea", current => current.regions.remove("north"))
}
