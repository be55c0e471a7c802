// These tests break each rule in rules.stet on purpose. The mutations never do, so nothing else
// would notice if a rule were weakened or removed.
import ../share/examples { every_year, fixed, holiday, region_named }

fn saved_region(name: Str) -> SavedRegion {
  SavedRegion { region: region_named(name), changed_by: "lea", changed_at: Moment.epoch() }
}

pub fn with_two_regions() -> State {
  var sample = State {}
  sample.regions.insert("north", saved_region("North"))
  sample.regions.insert("west", saved_region("West"))
  sample
}

fn sample_state() -> State {
  var sample = with_two_regions()
  sample.entries.insert("waiting", entry_by("ann", "Ascension Day"))
  shared = Entry { ..entry_by("ann", "Father's Day"), entered_by: ["ann", "bo"] }
  sample.entries.insert("shared", shared)
  for status in [Status.confirmed, :rejected, :withdrawn, :retracted] {
    sample.entries.insert(status.name, Entry { ..entry_by("ann", status.title), status })
  }

  for status in [Status.waiting, :confirmed] {
    facts = every_year("{status.title} feast", fixed(1, :may), 2022, 2025).facts()
    retracted_years: List<Year> = if status == :confirmed { [2022] } else { [] }
    sample.entries.insert("yearly {status.name}", Entry {
      ..entry_by("ann", "Feast"),
      facts,
      status,
      retracted_years,
    })
  }

  sample
}

fn entry_by(user_id: Str, name: Str) -> Entry {
  facts = holiday(name, "2027-05-06").facts()
  Entry { region_id: "north", facts, entered_by: [user_id], history: [event_by(user_id)] }
}

fn event_by(user_id: Str, step: Step = :entered) -> Event {
  Event { user_id, at: Moment.epoch(), step, note: "Because" }
}

// Returns the first rule that's broken if they add `step` to an entry's history, and then edit it.
fn broken_by_step(user_id: Str, id: Str, step: Step, make_edit: fn(edit Entry)) -> Text? {
  broken_by(user_id, current => {
    _ = current.entries.update(id, saved => {
      saved.history.push(event_by(user_id, step))
      make_edit(edit saved)
    })
  })
}

fn broken_by_adding(user_id: Str, added: Entry) -> Text? {
  broken_by(user_id, current => current.entries.put("new", added))
}

// Lea is a desk lead, and everyone else is an analyst. Each test expects its own rule's name, since
// a bad edit often breaks a later rule too, which would hide a gap in this one.
fn broken_by(user_id: Str, make_edit: fn(edit State)) -> Text? {
  before = sample_state()
  role: Role = if user_id == "lea" { :lead } else { :analyst }
  var after = copy before, tx = saved_state.fake_tx(user_id, Moment.epoch(), role.rank())
  make_edit(edit after)
  saved_state.run_rules(before, after, edit tx)
  tx.broken_rule.map(broken => Text(broken.text()))
}

// The step that records a correction of this entry.
fn correction_of(id: Str) -> Step {
  :corrected(sample_state().entries.get(id)?.facts else panic("that isn't in the sample"))
}

fn rename(edit saved: Entry) { saved.facts.name = "Other" }

test "only a lead can set someone else's name" {
  rule = "only a lead can set someone else's name"
  expect broken_by(each("ann", "lea"), current => current.names.put("ann", "Ann")) is none
  expect broken_by("bo", current => current.names.put("ann", "Ann")) == rule
}

test "only a lead changes a region, and none is removed" {
  rule = "only a lead changes a region, and none is removed"
  id = each("north", "south")
  expect broken_by("lea", current => current.regions.put(id, saved_region("South"))) is none
  expect broken_by("ann", current => current.regions.put(id, saved_region("South"))) == rule
  expect broken_by("lea", current => current.regions.remove("north")) == rule
}

test "an entry's history only grows, in the caller's own name" {
  rule = "an entry's history only grows, in the caller's own name"
  expect broken_by_adding("bo", entry_by("bo", "May Day")) is none
  expect broken_by_adding("bo", entry_by("ann", "May Day")) == rule
  expect broken_by(each("ann", "lea"), current => current.entries.remove("waiting")) == rule

  again = Step.entered_again
  expect broken_by_step("bo", "waiting", again, it => it.entered_by.push("bo")) is none
  expect broken_by_step("bo", "waiting", again, it => it.entered_by.push("cy")) == rule
  expect broken_by_step("lea", "waiting", :withdrew, it => it.entered_by.clear()) == rule
  expect broken_by_step("bo", "waiting", again, it => it.history.push(event_by("ann"))) == rule
  expect broken_by_step("ann", "waiting", again, it => { it.history[0].note = "Reworded" }) == rule
  expect rule == broken_by_step("bo", "waiting", again, it => {
    it.entered_by.push("bo")
    it.history.truncate(1)
  })
}

test "an entry's region exists" {
  lost = Entry { ..entry_by("bo", "May Day"), region_id: "nowhere" }
  expect broken_by_adding("bo", lost) == "an entry's region exists"
}

const decisions: List<(Text, Status, Step)> = [
  ("waiting", :confirmed, :confirmed),
  ("waiting", :rejected, :rejected),
  ("confirmed", :retracted, :retracted),
]

fn decided_at_once(user_id: Str, status: Status, step: Step) -> Entry {
  Entry {
    ..entry_by(user_id, "May Day"),
    status,
    history: [event_by(user_id), event_by(user_id, step)],
  }
}

test "only a lead decides an entry, and a closed one stays so" {
  rule = "only a lead decides an entry, and a closed one stays so"
  for (id, status, step) in decisions {
    expect broken_by_step("lea", id, step, it => { it.status = status }) is none
    expect broken_by_step("ann", id, step, it => { it.status = status }) == rule
  }

  for id in ["confirmed", "rejected", "withdrawn", "retracted"] {
    expect broken_by_step("lea", id, :entered_again, it => { it.status = :waiting }) == rule
    confirming = broken_by_step("lea", id, :entered_again, it => {
      it.entered_by.push("lea")
      it.status = :confirmed
    })

    expect if id == "confirmed" { confirming is none } else { confirming == rule }
  }

  for (_, status, step) in decisions {
    expect broken_by_adding("ann", decided_at_once("ann", status, step)) == rule
    by_lead = broken_by_adding("lea", decided_at_once("lea", status, step))
    expect if status == :confirmed { by_lead is none } else { by_lead == rule }
  }
}

test "only a waiting entry is corrected, by its author or a lead" {
  rule = "only a waiting entry is corrected, by its author or a lead"
  step = correction_of("waiting")
  expect broken_by_step(each("ann", "lea"), "waiting", step, rename) is none
  for id in ["waiting", "shared"] {
    expect broken_by_step("bo", id, correction_of(id), rename) == rule
  }

  expect broken_by_step("lea", "confirmed", correction_of("confirmed"), rename) == rule
  expect broken_by_step("lea", "waiting", step, it => { it.region_id = "west" }) == rule
  expect rule == broken_by_step("lea", "waiting", step, it => {
    rename(edit it)
    it.status = :confirmed
  })
}

test "nobody withdraws an entry for someone else" {
  for id in ["waiting", "shared"] {
    broken = broken_by_step("ann", id, :withdrew, it => {
      it.entered_by.retain(user_id => user_id != "ann")
      it.status = :withdrawn
    })

    expect if id == "waiting" {
      broken is none
    } else {
      broken == "nobody withdraws an entry for someone else"
    }
  }
}

test "each new line of a history says what happened, and when" {
  rule = "each new line of a history says what happened, and when"
  steps: List<Step> = [
    :entered, :entered_again, correction_of("waiting"), :withdrew, :confirmed, :rejected,
    :retracted, :retracted_years(:only(2027)),
  ]
  for step in steps {
    // Nothing else happens here, and Lea's name isn't on these entries.
    for id in ["waiting", "confirmed"] {
      expect broken_by_step("lea", id, step, _ => {}) == rule
    }

    for (id, status, _) in decisions.filter(it => it.2 != step) {
      expect broken_by_step("lea", id, step, it => { it.status = status }) == rule
    }
  }

  expect broken_by_step("ann", "waiting", :withdrew, _ => {}) == rule
  expect broken_by_step("ann", "waiting", correction_of("shared"), rename) == rule
  expect broken_by_adding("bo", Entry { ..entry_by("bo", "May Day"), entered_by: [] }) == rule
  expect broken_by_adding("lea", decided_at_once("lea", :waiting, :confirmed)) == rule
  expect broken_by_step("ann", "waiting", :entered_again, it => { it.history[1].at -= 1h }) == rule
}

test "all that happens to an entry is in its history" {
  rule = "all that happens to an entry is in its history"

  // Each of these has a true line, and then does something else as well.
  for step in [Step.entered_again, :confirmed] {
    expect rule == broken_by_step("lea", "waiting", step, it => {
      it.entered_by.push("lea")
      it.status = :confirmed
    })
  }

  expect broken_by_step("ann", "waiting", :entered_again, rename) == rule
  expect rule == broken_by_step("ann", "waiting", correction_of("waiting"), it => {
    rename(edit it)
    it.entered_by.clear()
  })

  unannounced = Entry { ..entry_by("bo", "May Day"), history: [event_by("bo", :entered_again)] }
  expect broken_by_adding("bo", unannounced) == rule
  expect broken_by_adding("lea", Entry { ..entry_by("lea", "May Day"), status: :confirmed }) == rule
}

test "rejecting or retracting an entry takes a reason" {
  blank: Note = each("", " ")
  for (id, status, step) in decisions {
    broken = broken_by_step("lea", id, step, it => {
      it.status = status
      it.history[1].note = blank
    })

    expect if status == :confirmed {
      broken is none
    } else {
      broken == "rejecting or retracting an entry takes a reason"
    }
  }
}

// The confirmed yearly holiday runs from 2022 to 2025, and has lost 2022 already.
fn broken_by_retracting(
  said: Years,
  retracted: List<Year>,
  status: Status = :confirmed,
  user_id: Str = "lea",
) -> Text? {
  broken_by_step(user_id, "yearly confirmed", :retracted_years(said), it => {
    it.retracted_years = retracted
    it.status = status
  })
}

test "only a lead retracts a year, for good, and the last ends the entry" {
  rule = "only a lead retracts a year, for good, and the last ends the entry"
  expect broken_by_retracting(:only(2023), [2022, 2023]) is none
  expect broken_by_retracting(:onward(2023), [2022, 2023, 2024, 2025], :retracted) is none
  expect broken_by_retracting(:only(2023), [2022, 2023], user_id: "ann") == rule
  expect broken_by_retracting(:only(2023), [2023]) == rule
  expect broken_by_retracting(:only(2023), [2022, 2023], :retracted) == rule
  expect broken_by_retracting(:onward(2023), [2022, 2023, 2024, 2025]) == rule
  expect rule == broken_by_step(
    "lea",
    "yearly waiting",
    :retracted_years(:only(2023)),
    it => it.retracted_years.push(2023),
  )
  expect broken_by_adding("lea", Entry { ..entry_by("lea", "May Day"), retracted_years: [2023] })
    == rule
}

test "retracting a year takes a true line, with a reason" {
  untrue = "each new line of a history says what happened, and when"
  expect broken_by_retracting(each(:only(2022), :only(2024), :onward(2023)), [2022, 2023]) == untrue
  expect broken_by_retracting(:only(2023), [2022, 2023, 2024]) == untrue
  expect "all that happens to an entry is in its history"
    == broken_by_step("lea", "yearly confirmed", :entered_again, it => {
      it.entered_by.push("lea")
      it.retracted_years.push(2023)
    })

  expect "rejecting or retracting an entry takes a reason"
    == broken_by_step("lea", "yearly confirmed", :retracted_years(:only(2023)), it => {
      it.retracted_years.push(2023)
      it.history[1].note = " "
    })
}
