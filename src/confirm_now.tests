// Leads who confirm as they enter, by ticking "Confirm it now" in Add an entry or Paste a list.
import calls { Edit }
import test_tabs { css }
import server/scenarios { TestClient, becomes_true, kill, start, wait }
import ../share/details { Details }
import ../share/examples { date, disruption, every_year, fixed, holiday, sample, school_break }
import ../share/pasted
import ./calendar
import ./entries { Entered, Tally }
import ./helpers {
  add_confirmed, add_region, all_rows, fill_in_holiday, fill_in_list, fit_dates, id_of, invited,
  labels_on, new_desk, race, race_rounds, seen_now, send_entry,
}
import ./main { play }
import ./people
import ./review

const not_a_lead = "Only a desk lead can confirm an entry, so nothing was entered."

fn send_ticked(lead: TestClient, region_id: Str, details: Details) -> Entered {
  lead.send(Server.entries.enter(region_id, details, "", confirm_now: true))
}

fn history_of(client: TestClient, id: Str) -> List<Text> {
  client.send(Server.entries.one(id)).history.map(line => "{line.who} {line.step}")
}

fn storm() -> Details { disruption("Storm", "2026-04-14", "2026-04-14") }

test "a storm that's confirmed as it's entered counts at once, and after a restart" with scenarios {
  play(() => {
    ((_, _, north), lea) = (new_desk(), invited("lea", each(:lead, :admin)))
    entered = send_ticked(lea, north, storm())
    expect entered.outcome == :added and entered.is_newly_confirmed
    if each(false, true) {
      kill()
      start([])
    }

    expect lea.send(Server.review.waiting_count()) == 0
    expect history_of(lea, entered.id) == ["lea entered", "lea confirmed"]
    expect fit_dates(lea, north, "2027-04-14")[..3] == ["2025-04-14", "2023-04-14", "2022-04-14"]
    stormy = all_rows(lea, north, "2027-04-14").first_where(it => it.date == date("2026-04-14"))
    expect stormy?.reasons.join("; ") == "Disrupted by Storm"
  })
}

test "a lead's storm waits if they don't ask, until they enter it again and do" with scenarios {
  play(() => {
    ((_, _, north), lea) = (new_desk(), invited("lea", :lead))
    id = send_entry(lea, north, storm()).id
    expect lea.send(Server.review.waiting_count()) == 1
    expect fit_dates(lea, north, "2027-04-14")[0] == "2026-04-14"

    expect send_ticked(lea, north, storm())
      == Entered { id, outcome: :already_yours, is_newly_confirmed: true }
    expect history_of(lea, id) == ["lea entered", "lea confirmed"]
  })
}

test "a colleague's waiting entry is joined and confirmed, and only once" with scenarios {
  play(() => {
    ((ann, admin, north), lea) = (new_desk(), invited("lea", :lead))
    epiphany = holiday("Epiphany", "2028-01-06")
    id = send_entry(ann, north, epiphany).id
    expect send_ticked(lea, north, epiphany)
      == Entered { id, outcome: :merged, is_newly_confirmed: true }
    [only] = ann.send(Server.entries.list(north)) else panic("there isn't just one")
    expect only.entered_by == ["ann", "lea"] and only.entry.status == :confirmed
    expect labels_on(ann, north, "2028-01-07") == "Working day, Bridge day"

    for lead in [lea, admin] {
      expect send_ticked(lead, north, epiphany) == Entered { id, outcome: :already_confirmed }
    }

    expect history_of(ann, id)
      == ["ann entered", "lea entered_again", "lea confirmed", "Admin entered_again"]
  })
}

test "a waiting yearly holiday is confirmed only by a lead who typed all of it" with scenarios {
  play(() => {
    (ann, lead, north) = new_desk()
    pattern = fixed(25, :december, each(:no, :next))
    id = send_entry(ann, north, every_year("Christmas Day", pattern)).id
    part = each(
      holiday("Christmas Day", "2022-12-25"),
      every_year("Christmas Day", pattern, 2023),
      every_year("Christmas Day", pattern, 2022, 2098),
    )
    expect send_ticked(lead, north, part) == Entered { id, outcome: :merged }
    expect history_of(ann, id) == ["ann entered", "Admin entered_again"]
    expect labels_on(ann, north, "2028-12-25") == "Working day"

    expect send_ticked(lead, north, every_year("christmas day", pattern)).is_newly_confirmed
    expect labels_on(ann, north, "2028-12-25") == "Christmas Day"
  })
}

test "a lead who types a yearly holiday's only date doesn't confirm its day off" with scenarios {
  play(() => {
    (ann, lead, north) = new_desk()
    pattern = fixed(25, :december, each(:no, :next, :nearest))
    id = send_entry(ann, north, every_year("Christmas Day", pattern, 2027, 2027)).id
    expect send_ticked(lead, north, holiday("Christmas Day", "2027-12-25"))
      == Entered { id, outcome: :merged, is_newly_confirmed: pattern.day_off() == :no }
    expect labels_on(ann, north, "2027-12-27") == "Working day"
  })
}

test "each kind of entry gives the labels and comparisons that it would through Review"
    with scenarios {
  play(() => {
    (_, lead, north) = new_desk()
    south = add_region(lead, "South")
    for details in [
      storm(),
      school_break("Winter", "2025-12-22", "2026-01-05"),
      holiday("Christmas Day", "2025-12-25"),  // The yearly one leaves this year out.
      every_year("Christmas Day", fixed(25, :december, :next)),
      every_year("Boxing Day", fixed(26, :december, :nearest)),
    ] {
      expect send_ticked(lead, north, details).is_newly_confirmed
      _ = add_confirmed(lead, south, details)
    }

    for year in 2025..=2027 {
      expect lead.send(Server.calendar.year(north, year))
        == lead.send(Server.calendar.year(south, year))
    }

    for day in ["2027-04-14", "2027-12-27", "2028-12-25"] {
      expect all_rows(lead, north, day) == all_rows(lead, south, day)
    }
  })
}

test "an analyst who asks is refused, whether the entry is new, waiting or confirmed"
    with scenarios {
  play(() => {
    (ann, lead, north) = new_desk()
    may_day = holiday("May Day", "2027-05-01")
    expect send_ticked(ann, north, may_day) fails e and e.message == not_a_lead
    expect ann.send(Server.entries.list(north)).is_empty()

    id = send_entry(lead, north, may_day).id
    expect send_ticked(ann, north, may_day) fails e and e.message == not_a_lead
    lead.send(Server.review.confirm(seen_now(lead, id)))
    expect send_ticked(ann, north, may_day) fails e and e.message == not_a_lead
    expect history_of(ann, id) == ["Admin entered", "Admin confirmed"]
  })
}

test "what's refused unticked is refused ticked, and confirms nothing" with scenarios {
  play(() => {
    (ann, lead, north) = new_desk()
    _ = send_entry(ann, north, holiday("May Day", "2027-05-01"))
    before = ann.send(Server.entries.list(north))
    expect send_ticked(lead, north, every_year("May Day", fixed(1, :may))) fails e
      and e.message.contains("is still waiting")
    expect send_ticked(lead, north, school_break("Summer", "2027-09-01", "2027-08-01")) fails e
      and e.message == "The last day can't be before the first."
    expect ann.send(Server.entries.list(north)) == before
  })
}

// ## Lists

fn paste_ticked(lead: TestClient, region_id: Str, rows: List<Details>) -> Tally {
  lead.send(Server.entries.enter_many(region_id, rows, "", confirm_now: true))
}

test "a list confirms what's new or waiting, once each, and nothing that it doesn't have"
    with scenarios {
  play(() => {
    (ann, lead, north) = new_desk()
    (epiphany, may_day) = (holiday("Epiphany", "2028-01-06"), holiday("May Day", "2027-05-01"))
    _ = add_confirmed(lead, north, may_day)
    for details in [
      copy epiphany,
      holiday("Epiphany", "2029-01-06"),
      every_year("Christmas Day", fixed(25, :december)),
    ] {
      _ = send_entry(ann, north, details)
    }

    rows: List<Details> = [
      storm(),
      epiphany,
      may_day,
      storm(),
      holiday("Christmas Day", "2027-12-25"),
    ]
    expect paste_ticked(lead, north, rows) == Tally { added: 1, confirmed: 2, rows_waiting: 1 }
    expect paste_ticked(lead, north, rows) == Tally { rows_waiting: 1 }
    expect ann.send(Server.entries.list(north)).map(it => history_of(ann, it.entry.id).join(", "))
      == [
        "Admin entered, Admin confirmed",
        "ann entered, Admin entered_again, Admin confirmed",
        "ann entered",
        "ann entered, Admin entered_again",
        "Admin entered, Admin confirmed",
      ]
  })
}

test "the sample is confirmed in one step, and no history grows when it's pasted again"
    with scenarios {
  play(() => {
    (_, lead, north) = new_desk()
    rows = pasted.read(sample.utf8_lossy()).entries.map(it => Details(it))
    expect paste_ticked(lead, north, rows) == Tally { added: 107, confirmed: 107 }
    expect paste_ticked(lead, north, rows) == Tally {}
    for it in lead.send(Server.entries.list(north)) {
      expect history_of(lead, it.entry.id) == ["Admin entered", "Admin confirmed"]
    }
  })
}

test "a list that's refused enters nothing and confirms nothing" with scenarios {
  play(() => {
    (ann, lead, north) = new_desk()
    may_day = holiday("May Day", "2027-05-01")
    _ = send_entry(ann, north, may_day)
    before = ann.send(Server.entries.list(north))
    for wrong in [holiday("?", "2027-05-02"), every_year("Feast", fixed(2, :may))] {
      expect paste_ticked(lead, north, [may_day, storm(), wrong]) fails e and e.kind is :invalid
    }

    expect paste_ticked(lead, north, List.filled(501, may_day)) fails e
      and e.message == "Enter up to 500 rows at a time."
    for size in [0, 1] {
      expect paste_ticked(ann, north, List.filled(size, storm())) fails e
        and e.message == not_a_lead
    }

    expect ann.send(Server.entries.list(north)) == before
  })
}

test "a crash never leaves a list entered but not confirmed" with scenarios {
  set_time_limit(2m)
  play(() => {
    (_, lead, north) = new_desk()
    same_call = lead.with_header("idempotency-key", "first-ticked-list")
    pasting = Server.entries.enter_many(
      north,
      [storm(), holiday("May Day", "2027-05-01")],
      "",
      confirm_now: true,
    )
    _ = simulate(() => same_call.post_call(pasting))
    statuses = lead.send(Server.entries.list(north)).map(it => it.entry.status)
    expect statuses is [] | [:confirmed, :confirmed]
    expect same_call.send(pasting) == Tally { added: 2, confirmed: 2 }
  })
}

test "two leads who race a correction confirm just the date that they typed, once" with scenarios {
  set_time_limit(2m)
  play(() => {
    ((ann, admin, north), lea) = (new_desk(), invited("lea", :lead))
    simulate(only: [], () => {
      for round in 0..race_rounds {
        (first, third) =
          (holiday("May Day", "{2027 + round}-05-01"), holiday("May Day", "{2027 + round}-05-03"))
        id = send_entry(ann, north, first).id
        racers = [
          lea.new_call(Server.entries.enter(north, first, "", confirm_now: true)),
          admin.new_call(Server.entries.enter_many(north, [first], "", confirm_now: true)),
          ann.new_call(Server.entries.correct(id, Edit.of(first, third))),
        ]

        have_won = race(3, i => racers[i].send().status() < 300)
        expect have_won == [true, true, seen_now(ann, id).value.status == :waiting]
      }

      confirmed = ann.send(Server.entries.list(north)).filter(it => it.entry.status == :confirmed)
      expect confirmed.size == race_rounds
      for it in confirmed {
        expect it.entry.facts.first.day == 1
        expect history_of(ann, it.entry.id).count(line => line.ends_with("confirmed")) == 1
      }
    })
  })
}

// ## Through the page

const box = "Confirm it now"

test "a lead enters a storm, which is confirmed only if they tick the box"
    with scenarios, test_tabs {
  play(() => {
    ((_, _, north), lea) = (new_desk(), invited("lea", :lead))
    tab = lea.open_tab("/regions/{north}?day=2027-04-14")
    tab.click("Add an entry")
    tab.click(css("dialog input[value=disruption]"))
    tab.type("First day", "2026-04-14")
    tab.type("Name", "Storm")
    is_ticked = each(true, false)
    if is_ticked { tab.click(box) }
    tab.click("Enter it")
    offered = tab.texts(css(".matches tbody td:first-child"))
    if is_ticked {
      expect tab.is_visible("Entered and confirmed. It counts from now on.")
      expect offered[..3] == ["Mon, Apr 14, 2025", "Fri, Apr 14, 2023", "Thu, Apr 14, 2022"]
      expect tab.count(css("nav .count")) == 0
    } else {
      expect tab.is_visible("Entered. It will count once a desk lead confirms it.")
      expect offered[0] == "Tue, Apr 14, 2026" and tab.texts(css("nav .count")) == ["1"]
    }

    tab.click("Add an entry")
    expect not tab.is_checked(box)
    tab.click(box)
    tab.click("Cancel")
    tab.click("Add an entry")
    expect not tab.is_checked(box)
  })
}

test "a yearly holiday that's entered with the box ticked gives its day off at once"
    with scenarios, test_tabs {
  play(() => {
    ((ann, _, north), lea) = (new_desk(), invited("lea", :lead))
    tab = lea.open_tab("/regions/{north}/entries")
    tab.click("Add an entry")
    tab.click("It comes every year")
    expect tab.value("First year") == "2022"
    tab.type("Name", "Christmas Day")
    tab.type("Pattern", "A fixed date")
    tab.type("Day", "25")
    tab.type("Month", "December")
    tab.type("If it falls on the weekend", "Next free day off")
    tab.click(box)
    tab.click("Enter it")
    expect labels_on(ann, north, "2027-12-27") == "Christmas Day (observed)"
  })
}

test "the message says where an entry that was there already now stands" with scenarios, test_tabs {
  set_time_limit(2m)
  play(() => {
    (ann, lead, north) = new_desk()
    _ = send_entry(ann, north, holiday("Epiphany", "2028-01-06"))
    _ = send_entry(lead, north, holiday("May Day", "2027-05-01"))
    _ = send_entry(ann, north, every_year("Christmas Day", fixed(25, :december)))
    tab = lead.open_tab("/regions/{north}/entries")
    for (name, day, message) in [
      ("Epiphany", "2028-01-06", "Your name is now on the same entry, and it's confirmed."),
      ("Epiphany", "2028-01-06", "That's in the almanac already, and has been confirmed."),
      ("May Day", "2027-05-01", "You'd entered that already, and now it's confirmed."),
      ("Christmas Day", "2027-12-25", "Your name is on it, but it's still waiting in Review."),
    ] {
      fill_in_holiday(tab, name, day)
      tab.press("tab")  // This closes the list of names.
      tab.click(box)
      tab.click("Enter it")
      expect tab.has_text(css("body"), message)
      expect tab.count(css("[data-kind=warning]")) == if name == "Christmas Day" { 1 } else { 0 }
    }

    expect tab.texts(css("tbody .status")) == ["Confirmed", "Confirmed", "Waiting"]
  })
}

test "a lead pastes the sample with the box ticked, twice" with scenarios, test_tabs {
  set_time_limit(2m)
  play(() => {
    ((ann, _, north), lea) = (new_desk(), invited("lea", :lead))
    hers = send_entry(ann, north, school_break("Autumn break", "2027-11-02", "2027-11-05")).id
    tab = lea.open_tab("/regions/{north}/entries")
    for count in [107, 0] {
      fill_in_list(tab, sample.utf8_lossy())
      expect not tab.is_checked(box)
      tab.click(box)
      tab.click("Enter 107 rows")
      expect tab.is_visible("{count} entries were new, and {count} were confirmed.")
      expect lea.send(Server.review.queue()).oldest.map(it => it.page.listed.entry.id) == [hers]
    }
  })
}

test "a list's message counts what's new, confirmed and left waiting, even if a reply is lost"
    with scenarios, test_tabs {
  play(() => {
    (ann, lead, north) = new_desk()
    _ = send_entry(ann, north, holiday("Epiphany", "2028-01-06"))
    _ = send_entry(ann, north, every_year("Noel", fixed(25, :december)))
    tab = lead.open_tab("/regions/{north}/entries")
    fill_in_list(
      tab,
      "holiday,Epiphany,2028-01-06\nholiday,Noel,2027-12-25\ndisruption,Storm,2026-04-14",
    )
    tab.click(box)
    tab.set_network(each(:ok, :lost_reply(1)))
    tab.click("Enter 3 rows")
    expect becomes_true(
      45s,
      () => tab.is_visible(
        "1 entry was new, and 2 were confirmed. 1 row is only part of a yearly holiday, which is still waiting in Review."
      ),
    )
  })
}

test "a list's message counts each row that's part of one waiting yearly holiday"
    with scenarios, test_tabs {
  play(() => {
    (ann, lead, north) = new_desk()
    _ = send_entry(ann, north, every_year("Noel", fixed(25, :december)))
    tab = lead.open_tab("/regions/{north}/entries")
    fill_in_list(tab, "holiday,Noel,2027-12-25\nholiday,Noel,2028-12-25")
    tab.click(box)
    tab.click("Enter 2 rows")
    expect tab.is_visible(
      "0 entries were new, and 0 were confirmed. 2 rows are each only part of a yearly holiday, which is still waiting in Review."
    )
  })
}

test "an analyst has no box, and nor has a correction" with scenarios, test_tabs {
  play(() => {
    (ann, lead, north) = new_desk()
    tab = ann.open_tab("/regions/{north}/entries")
    tab.click(each("Add an entry", "Paste a list"))
    expect tab.is_visible("Source or note (optional)") and not tab.is_visible(box)

    id = send_entry(ann, north, holiday("May Day", "2027-05-01")).id
    office = lead.open_tab("/entries/{id}")
    office.click("Correct May Day 2027-05-01")
    expect office.is_visible("Save") and not office.is_visible(box)
  })
}

test "a lead who is demoted after ticking the box is refused, until they untick it"
    with scenarios, test_tabs {
  play(() => {
    ((_, admin, north), lea) = (new_desk(), invited("lea", :lead))
    tab = lea.open_tab("/regions/{north}/entries")
    button = each("Enter it", "Enter 1 row")
    if button == "Enter it" {
      fill_in_holiday(tab, "May Day", "2027-05-01")
    } else {
      fill_in_list(tab, "holiday,May Day,2027-05-01")
    }

    tab.click(box)
    admin.send(Server.people.set_role(id_of(admin, "lea"), :analyst))
    wait(each(0s, 1m))  // The page has heard of it within a minute.
    tab.click(button)
    expect tab.is_visible(not_a_lead) and admin.send(Server.entries.list(north)).is_empty()

    tab.click(box)
    expect not tab.is_visible(box)
    tab.click(button)
    expect tab.texts(css("tbody .status")) == ["Waiting"]
  })
}

test "a list that was left half done isn't lost, but its tick never comes back"
    with scenarios, test_tabs {
  play(() => {
    (_, lead, north) = new_desk()
    tab = lead.open_tab("/regions/{north}/entries")
    (rows, is_ticked) = each(("holiday,May", true), ("holiday,May", false), ("", true))
    fill_in_list(tab, rows)
    if is_ticked { tab.click(box) }
    way = each("link", "back", "reload")
    if way == "reload" { tab.reload() } else { tab.click("Entries") }
    if way == "link" { tab.click("Paste a list") }
    if way == "back" { tab.back() }
    expect not tab.is_checked(box)
    if is_ticked {
      expect tab.screen().contains("You had typed: “{rows}”") != rows.is_empty()
    } else {
      expect tab.value(css("form textarea")) == rows
    }
  })
}
