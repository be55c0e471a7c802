import server/scenarios { anonymous, kill, start }
import ../share/examples { date, disruption, holiday, school_break }
import ./helpers { add_region, invited, new_desk, race, race_rounds, seen_now, send_entry }
import ./main { play }

test "another name, date, kind or region makes another entry" with scenarios {
  play(() => {
    (_, lead, north) = new_desk()
    south = add_region(lead, "South")
    expect send_entry(lead, south, holiday("May Day", "2027-05-01")).outcome == :added
    for details in [
      holiday("May Day", "2027-05-01"),
      holiday("May Day", "2028-05-01"),
      holiday("Constitution Day", "2027-05-01"),
      disruption("May Day", "2027-05-01", "2027-05-01"),
      disruption("May Day", "2027-05-01", "2027-05-02"),
    ] {
      expect send_entry(lead, north, details).outcome == :added
    }

    expect lead.send(Server.entries.list(north)).size == 5
  })
}

test "four analysts who enter a holiday at the same moment get one entry" with scenarios {
  set_time_limit(2m)
  rounds = each(1, race_rounds)
  play(() => {
    (ann, _, north) = new_desk()
    analysts = [ann, invited("bo"), invited("cy"), invited("di")]
    simulate(only: [], () => {
      for round in 0..rounds {
        may_day = holiday("May Day", "{2027 + round}-05-01")
        outcomes = race(4, i => send_entry(analysts[i], north, may_day).outcome)
        expect outcomes.count(it => it == :added) == 1
      }

      listed = analysts[0].send(Server.entries.list(north))
      expect listed.size == rounds
      expect listed.all(it => it.entered_by.sorted() == ["ann", "bo", "cy", "di"])
    })
  })
}

test "an entry outlasts a restart, and a twin that's entered afterward joins it" with scenarios {
  play(() => {
    ((ann, _, north), bo) = (new_desk(), invited("bo"))
    id = send_entry(ann, north, holiday("May Day", "2027-05-01")).id
    kill()
    start([])
    expect send_entry(bo, north, holiday("May Day", "2027-05-01"))
      == Entered { id, outcome: :merged }
  })
}

test "an entry that makes no sense is refused, and so is a stranger's" with scenarios {
  play(() => {
    (ann, _, north) = new_desk()
    may_day = holiday("May Day", "2027-05-01")
    expect send_entry(ann, north, school_break("Summer", "2027-09-01", "2027-08-01")) fails e
      and e.message == "The last day can't be before the first."
    expect send_entry(ann, north, Details { ..may_day, last: date("2027-05-02") }) fails e
      and e.message == "A holiday is one day. Enter each of its days."
    expect send_entry(ann, north, holiday("???", "2027-05-01")) fails e
      and e.message == "Give it a name with a word in it."
    expect send_entry(ann, "nowhere", may_day) fails e and e.message == "There's no such region."
    expect send_entry(anonymous(), north, may_day) fails e and e.kind is :signed_out
    expect ann.send(Server.entries.list(north)).is_empty()
  })
}

test "an entry waits until everyone who entered it has withdrawn" with scenarios {
  play(() => {
    ((ann, _, north), bo) = (new_desk(), invited("bo"))
    may_day = holiday("May Day", "2027-05-01")
    id = send_entry(ann, north, may_day).id
    withdrawing = Server.entries.withdraw(seen_now(ann, id))
    expect bo.send(withdrawing) fails e and e.message == "You can only withdraw what you entered."

    _ = send_entry(bo, north, may_day)
    ann.send(withdrawing)
    expect seen_now(ann, id).value.status == :waiting
    bo.send(withdrawing)
    expect seen_now(ann, id).value.status == :withdrawn
    expect send_entry(ann, north, may_day).outcome == :added
  })
}

test "an analyst corrects only what's theirs alone, and never into a duplicate" with scenarios {
  play(() => {
    ((ann, lead, north), bo) = (new_desk(), invited("bo"))
    (may_day, typo) = (holiday("May Day", "2027-05-01"), holiday("May Dy", "2027-05-01"))
    (_, id) = (send_entry(bo, north, may_day), send_entry(ann, north, typo).id)
    expect ann.send(Server.entries.correct(id, Edit.of(typo, may_day))) fails e
      and e.message.contains("would be a duplicate")

    labour_day = holiday("Labour Day", "2027-05-01")
    expect bo.send(Server.entries.correct(id, Edit.of(typo, labour_day))) fails e
      and e.message == "Someone else entered this, so ask a desk lead to correct it."
    _ = ann.send(Server.entries.correct(id, Edit.of(typo, labour_day)))

    expect send_entry(bo, north, labour_day).id == id
    correcting = Server.entries.correct(id, Edit.of(labour_day, typo))
    expect ann.send(correcting) fails e and e.kind is :forbidden
    expect lead.send(correcting) == typo
  })
}
