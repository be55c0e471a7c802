// These tests break each rule in rules.stet on purpose. The mutations never do, so nothing else
// would notice if a rule were weakened or removed.
import ./entries { holiday }
import ./regions { region_named }

fn saved_region(name: Str) -> SavedRegion {
  SavedRegion { region: region_named(name), changed_by: "lea", changed_at: Moment.epoch() }
}

fn sample_state() -> State {
  var sample = State {}
  sample.regions.insert("north", saved_region("North"))
  sample.regions.insert("west", saved_region("West"))
  sample.entries.insert("waiting", entry_by("ann", "Ascension Day"))
  shared = Entry { ..entry_by("ann", "Father's Day"), entered_by: ["ann", "bo"] }
  sample.entries.insert("shared", shared)
  for status in [Status.confirmed, :rejected, :withdrawn, :retracted] {
    sample.entries.insert(status.name, Entry { ..entry_by("ann", status.title), status })
  }

  sample
}

fn entry_by(user_id: Str, name: Str) -> Entry {
  facts = holiday(name, "2027-05-06").facts()
  Entry { region_id: "north", facts, entered_by: [user_id], history: [event_by(user_id)] }
}

fn event_by(user_id: Str) -> Event {
  Event { user_id, at: Moment.epoch(), step: :entered, note: "" }
}

// Whether they may make this edit to an entry, if they add it to the history as they should.
fn may_edit(user_id: Str, id: Str, make_edit: fn(edit Entry)) -> Bool {
  is_allowed(user_id, current => {
    _ = current.entries.update(id, saved => {
      saved.history.push(event_by(user_id))
      make_edit(edit saved)
    })
  })
}

// Lea is a desk lead, and everyone else is an analyst.
fn is_allowed(user_id: Str, make_edit: fn(edit State)) -> Bool {
  before = sample_state()
  role: Role = if user_id == "lea" { :lead } else { :analyst }
  var after = copy before, tx = saved_state.fake_tx(user_id, Moment.epoch(), role.rank())
  make_edit(edit after)
  saved_state.run_rules(before, after, edit tx)
  tx.broken_rule is none
}

test "only a lead can set someone else's name" {
  expect is_allowed(each("ann", "lea"), current => current.names.put("ann", "Ann"))
  expect not is_allowed("bo", current => current.names.put("ann", "Ann"))
}

test "only a lead changes a region, and none is removed" {
  id = each("north", "south")
  expect is_allowed("lea", current => current.regions.put(id, saved_region("South")))
  expect not is_allowed("ann", current => current.regions.put(id, saved_region("South")))
  expect not is_allowed("lea", current => current.regions.remove("north"))
}

test "an entry's history only grows, in the caller's own name" {
  expect is_allowed("bo", current => current.entries.put("new", entry_by("bo", "May Day")))
  expect not is_allowed("bo", current => current.entries.put("new", entry_by("ann", "May Day")))
  expect not is_allowed(each("ann", "lea"), current => current.entries.remove("waiting"))

  expect may_edit("bo", "waiting", it => it.entered_by.push("bo"))
  expect not may_edit("bo", "waiting", it => it.entered_by.push("cy"))
  expect not may_edit("lea", "waiting", it => it.entered_by.clear())
  expect not may_edit("bo", "waiting", it => it.history.push(event_by("ann")))
  expect not may_edit("ann", "waiting", it => { it.history[0].note = "Reworded" })
  expect not may_edit("bo", "waiting", it => {
    it.entered_by.push("bo")
    it.history.truncate(1)
  })
}

test "an entry's region exists" {
  lost = Entry { ..entry_by("bo", "May Day"), region_id: "nowhere" }
  expect not is_allowed("bo", current => current.entries.put("new", lost))
}

test "only a lead decides an entry, and a closed one stays so" {
  for (id, status) in [
    ("waiting", Status.confirmed),
    ("waiting", :rejected),
    ("confirmed", :retracted),
  ] {
    expect may_edit("lea", id, it => { it.status = status })
    expect not may_edit("ann", id, it => { it.status = status })
  }

  for id in ["confirmed", "rejected", "withdrawn", "retracted"] {
    expect not may_edit("lea", id, it => { it.status = :waiting })
    expect may_edit("lea", id, it => { it.status = :confirmed }) == (id == "confirmed")
  }

  born_confirmed = Entry { ..entry_by("lea", "May Day"), status: :confirmed }
  expect not is_allowed("lea", current => current.entries.put("new", born_confirmed))
}

test "only a waiting entry is corrected, by its author or a lead" {
  expect may_edit(each("ann", "lea"), "waiting", it => { it.facts.name = "Other" })
  expect not may_edit("bo", each("waiting", "shared"), it => { it.facts.name = "Other" })
  expect not may_edit("lea", "confirmed", it => { it.facts.name = "Other" })
  expect not may_edit("lea", "waiting", it => { it.region_id = "west" })
  expect not may_edit("lea", "waiting", it => {
    it.facts.name = "Other"
    it.status = :confirmed
  })
}

test "nobody withdraws an entry for someone else" {
  for id in ["waiting", "shared"] {
    is_withdrawn = may_edit("ann", id, it => {
      it.entered_by.retain(user_id => user_id != "ann")
      it.status = :withdrawn
    })

    expect is_withdrawn == (id == "waiting")
  }
}
