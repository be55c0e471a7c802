import calls { Edit }
import test_tabs { css }
import server/scenarios { becomes_true, wait }
import ../share/details { Details }
import ../share/examples { every_year, from_easter, holiday }
import ./helpers {
  add_confirmed, add_region, id_of, invited, new_desk, race, race_rounds, seen_now, send_entry,
}
import ./main { play }
import ./people

test "only a lead confirms, rejects or retracts" with scenarios {
  play(() => {
    ((ann, _, north), lea) = (new_desk(), invited("lea", :lead))
    id = send_entry(ann, north, holiday("May Day", "2027-05-01")).id
    (waiting, refusal) = (seen_now(ann, id), "Only a desk lead can decide that.")
    expect ann.send(Server.entries.list(north))[0].actions == [:correct, :withdraw]
    expect lea.send(Server.entries.list(north))[0].actions == [:correct, :reject, :confirm]
    expect ann.send(Server.review.confirm(waiting)) fails e and e.message == refusal
    expect ann.send(Server.review.reject(waiting, "No")) fails e and e.message == refusal
    expect lea.send(Server.review.retract(waiting, "No")) fails e
      and e.message == "That entry hasn't been confirmed."

    lea.send(Server.review.confirm(waiting))
    confirmed = seen_now(ann, id)
    expect ann.send(Server.entries.list(north))[0].actions.is_empty()
    expect ann.send(Server.review.retract(confirmed, "No")) fails e and e.message == refusal
    lea.send(Server.review.retract(confirmed, "Not in this region"))
    expect seen_now(ann, id).value.status == :retracted
  })
}

test "a lead confirms only what they saw, and it can't change afterward" with scenarios {
  play(() => {
    (ann, lead, north) = new_desk()
    (first, second) = (holiday("May Day", "2027-05-01"), holiday("May Day", "2027-05-03"))
    id = send_entry(ann, north, first).id
    stale = seen_now(lead, id)
    _ = ann.send(Server.entries.correct(id, Edit.of(first, second)))
    expect lead.send(Server.review.confirm(stale)) fails e
      and e.message == "That entry has been corrected since you saw it. Look at it again."

    lead.send(Server.review.confirm(seen_now(lead, id)))
    for client in [copy ann, lead] {
      expect client.send(Server.entries.correct(id, Edit.of(second, first))) fails e
        and e.message == "That entry has already been confirmed."
    }

    expect ann.send(Server.entries.withdraw(seen_now(ann, id))) fails e
      and e.message == "That entry has already been confirmed."
    expect send_entry(invited("bo"), north, second).outcome == :already_confirmed
    expect seen_now(ann, id).value.status == :confirmed
  })
}

test "of a confirmation, a rejection and a withdrawal at once, just one is made" with scenarios {
  set_time_limit(2m)
  rounds = each(1, race_rounds)
  play(() => {
    ((ann, admin, north), lea) = (new_desk(), invited("lea", :lead))
    simulate(only: [], () => {
      for round in 0..rounds {
        id = send_entry(ann, north, holiday("May Day", "{2027 + round}-05-01")).id
        seen = seen_now(lea, id)
        racers = [
          lea.new_call(Server.review.confirm(seen)),
          admin.new_call(Server.review.reject(seen, "Wrong date")),
          ann.new_call(Server.entries.withdraw(seen)),
        ]

        have_won = race(3, i => racers[i].send().status() < 300)
        status = seen_now(lea, id).value.status
        expect have_won == [status == :confirmed, status == :rejected, status == :withdrawn]
        expect status != :waiting
      }
    })
  })
}

test "a confirmation that races a correction never confirms the corrected date" with scenarios {
  set_time_limit(2m)
  play(() => {
    (ann, lead, north) = new_desk()
    simulate(only: [], () => {
      var endings = Set<Status>()
      for round in 0..race_rounds {
        (first, third) =
          (holiday("May Day", "{2027 + round}-05-01"), holiday("May Day", "{2027 + round}-05-03"))
        id = send_entry(ann, north, first).id
        seen = seen_now(lead, id)
        racers = [
          if round % 2 == 0 {
            lead.new_call(Server.review.confirm(seen))
          } else {
            lead.new_call(Server.review.confirm_all(Seen.of([seen.value])))
          },
          ann.new_call(Server.entries.correct(id, Edit.of(first, third))),
        ]

        have_won = race(2, i => racers[i].send().status() < 300)
        now = seen_now(lead, id).value
        expect have_won == [now.status == :confirmed, now.status == :waiting]
        expect Details(now.facts) == if now.status == :confirmed { first } else { third }
        endings.add(now.status)
      }

      expect endings.size == 2  // Each has won at least once, so both orders were tried.
    })
  })
}

test "confirming several takes only those that were shown, and all of them or none" with scenarios {
  play(() => {
    (ann, lead, north) = new_desk()
    for year in 1970..2022 {
      _ = send_entry(ann, north, holiday("May Day", "{year}-05-01"))
    }

    queue = lead.send(Server.review.queue())
    expect queue.oldest.size == 50 and queue.total == 52
    shown = queue.oldest.map(it => it.page.listed.entry)
    expect ann.send(Server.review.confirm_all(Seen.of(shown))) fails e and e.kind is :forbidden

    ann.send(Server.entries.withdraw(Seen.of(shown[49])))
    expect lead.send(Server.review.confirm_all(Seen.of(shown))) fails e
      and e.code == "changed_elsewhere"
    expect lead.send(Server.review.waiting_count()) == 51
    lead.send(Server.review.confirm_all(Seen.of(shown.filter(it => it != shown[49]))))
    left = lead.send(Server.review.queue()).oldest
    expect left.map(it => Int(it.page.listed.entry.facts.first.year)) == [2020, 2021]
  })
}

test "a confirmation is saved once, even if the server crashes or its disk fails" with scenarios {
  set_time_limit(2m)
  play(() => {
    (_, lead, north) = new_desk()
    id = send_entry(lead, north, holiday("May Day", "2027-05-01")).id
    same_call = lead.with_header("idempotency-key", "first-confirmation")
    confirming = Server.review.confirm(seen_now(lead, id))
    _ = simulate(() => same_call.post_call(confirming))
    same_call.send(confirming)
    page = lead.send(Server.entries.one(id))
    expect page.listed.entry.status == :confirmed
    expect page.history.map(line => line.step) == [:entered, :confirmed]
  })
}

test "a lead who has been demoted can't confirm from a screen that's still open" with scenarios {
  play(() => {
    ((_, admin, north), lea) = (new_desk(), invited("lea", :lead))
    id = send_entry(lea, north, holiday("May Day", "2027-05-01")).id
    seen = seen_now(lea, id)
    admin.send(Server.people.set_role(id_of(admin, "lea"), :analyst))
    expect lea.send(Server.review.confirm(seen)) fails e
      and e.message == "Only a desk lead can decide that."
  })
}

// ## Through the page

test "a lead works through the queue, which says what each entry would do"
    with scenarios, test_tabs {
  play(() => {
    ((ann, lead, north), bo) = (new_desk(), invited("bo"))
    south = add_region(lead, "South")
    for analyst in [copy ann, bo] {
      _ = send_entry(analyst, north, holiday("Ascension", "2027-05-06"))
    }

    _ = send_entry(ann, south, holiday("May Day", "2027-05-01"))
    _ = send_entry(ann, south, holiday("Labour Day", "2027-05-01"))
    expect not ann.open_tab("/review").has_text(css("main"), "Confirm")

    tab = lead.open_tab("/review")
    expect tab.texts(css(".count")) == ["3"] and tab.is_visible("Entered by ann and bo")
    expect tab.texts(css(".queue p")) == [
      "North · Thu, May 6, 2027",
      "This makes Fri, May 7, 2027 a bridge day.",
      "South · Sat, May 1, 2027",
      "It shares a date with Labour Day. Are they the same thing?",
      "South · Sat, May 1, 2027",
      "It shares a date with May Day. Are they the same thing?",
    ]

    tab.click("Reject Labour Day 2027-05-01")
    tab.type("Why?", "We call it May Day")
    tab.click("Reject it")
    tab.click("Confirm these 2")
    tab.click("Confirm them")
    expect tab.is_visible("Nothing is waiting") and tab.count(css(".count")) == 0
    expect tab.is_visible("2 entries have been confirmed.")
    expect ann.send(Server.entries.list(south)).map(it => it.entry.status)
      == [:confirmed, :rejected]
  })
}

test "the review screen has the oldest 50, and says what confirming them does"
    with scenarios, test_tabs {
  set_time_limit(2m)
  play(() => {
    (ann, lead, north) = new_desk()
    for year in 1970..=2021 {
      _ = send_entry(ann, north, holiday("May Day", "{year}-05-01"))
    }

    tab = lead.open_tab("/review")
    expect tab.is_visible("These are the oldest 50 of 52. The rest follow as they're decided.")
    tab.click("Confirm these 50")
    expect tab.texts(css("dialog p")) == ["They'll count in labels and comparisons at once."]
  })
}

test "the review screen has a yearly holiday's pattern, dates and bridge days"
    with scenarios, test_tabs {
  play(() => {
    (ann, lead, north) = new_desk()
    for day in ["2022-05-26", "2023-05-18", "2024-05-09"] {
      _ = add_confirmed(lead, north, holiday("Ascension Day", day))
    }

    _ = send_entry(ann, north, every_year("Ascension Day", from_easter(39)))
    tab = lead.open_tab("/review")
    expect tab.texts(css(".queue p")) == [
      "North · 39 days after Western Easter, 2022 to 2099",
      "It leaves out 2022, 2023, and 2024, which had been entered singly.",
      "This makes 75 bridge days, from Fri, May 30, 2025 to Fri, May 22, 2099.",
    ]
    shown = tab.texts(css(".yearly-dates li"))
    expect shown.size == 75 and shown[..2] == ["Thu, May 29, 2025", "Thu, May 14, 2026"]

    tab.click("Confirm Ascension Day from 2022-05-26")
    tab.visit("/regions/{north}/entries")
    expect tab.count(css("tbody tr")) == 4
    expect tab.texts(css("tbody .pattern")) == ["39 days after Western Easter, 2025 to 2099"]
    expect tab.texts(css("tbody td"))[1..6]
      == ["Holiday", "Thu, May 29, 2025", "1", "Confirmed", "ann"]
  })
}

test "an entry's screen has the buttons for each person, and its history"
    with scenarios, test_tabs {
  play(() => {
    ((ann, _, north), lea) = (new_desk(), invited("lea", :lead))
    _ = ann.send(Server.entries.enter(north, holiday("May Day", "2027-05-02"), "From the gazette"))
    tab = ann.open_tab("/regions/{north}/entries")
    tab.click("May Day")
    expect tab.texts(css(".entry-buttons button")) == ["Correct", "Withdraw"]
    expect invited("bo").open_tab(tab.address()).count(css(".entry-buttons button")) == 0
    tab.click("Correct May Day 2027-05-02")
    tab.type("Date", "2027-05-01")
    tab.click("Save")

    office = lea.open_tab(tab.address())
    office.click("Confirm May Day 2027-05-01")
    expect office.is_visible("It counts in labels and comparisons.")
    office.click("Retract May Day 2027-05-01")
    office.type("Why?", "Abolished")
    office.click("Retract it")
    expect office.is_visible("Retracted")
    expect office.texts(css(".history p, .history blockquote")) == [
      "ann entered it",
      "From the gazette",
      "ann corrected it from May Day, holiday, Sun, May 2, 2027",
      "lea confirmed it",
      "lea retracted it",
      "Abolished",
    ]
  })
}

test "a lead whose screen is behind is told that the entry was withdrawn"
    with scenarios, test_tabs {
  play(() => {
    (ann, lead, north) = new_desk()
    id = send_entry(ann, north, holiday("May Day", "2027-05-01")).id
    (tab, office) = (ann.open_tab("/entries/{id}"), lead.open_tab("/entries/{id}"))
    office.set_network(:late_request(5s))
    office.click("Confirm May Day 2027-05-01")
    tab.click("Withdraw May Day 2027-05-01")
    tab.click(css("dialog button", text: "Withdraw"))
    expect becomes_true(15s, () => office.is_visible("That entry has already been withdrawn."))
    wait(10s)  // The late request has arrived by then.
    expect seen_now(ann, id).value.status == :withdrawn
  })
}
