// Entering a list. share/pasted.tests tries how its rows are read, and confirm_now.tests what's
// confirmed with it.
import test_tabs { css }
import server/scenarios
import ../share/examples { holiday }
import ./entries
import ./helpers { fill_in_list, invited, new_desk, send_entry }
import ./main { play }
import ./review

test "a list with a mistake in it, or one that's too long, enters nothing" with scenarios {
  play(() => {
    (ann, _, north) = new_desk()
    (good, bad) = (holiday("May Day", "2027-05-01"), holiday("?", "2027-05-02"))
    expect ann.send(Server.entries.enter_many(north, [good, bad], "")) fails e
      and e.kind is :invalid
    expect ann.send(Server.entries.enter_many(north, List.filled(501, good), "")) fails e
      and e.message == "Enter up to 500 rows at a time."
    expect ann.send(Server.entries.list(north)).is_empty()
  })
}

test "a note is kept once, however often its row is pasted" with scenarios {
  play(() => {
    (ann, _, north) = new_desk()
    rows = List.filled(3, holiday("May Day", "2027-05-01"))
    for note in ["From the gazette", "From the gazette", "Page 12"] {
      _ = ann.send(Server.entries.enter_many(north, rows, note))
    }

    history = ann.send(Server.review.queue()).oldest[0].page.history
    expect history.map(line => line.note) == ["From the gazette", "Page 12"]
  })
}

// ## Through the page

test "an analyst pastes a list, and what's there already isn't entered twice"
    with scenarios, test_tabs {
  play(() => {
    (ann, _, north) = new_desk()
    _ = send_entry(invited("bo"), north, holiday("May Day", "2027-05-01"))
    tab = ann.open_tab("/regions/{north}/entries")
    tab.click("Paste a list")
    rows = "holiday,may day,2027-05-01\ndisruption,Flood,2024-06-01,2024-06-05\n"
    tab.type(css("textarea"), "{rows}holiday,Unity Day,3 October")
    expect tab.is_visible("“holiday, Unity Day, 3 October”: Write dates like 2027-05-06.")
    expect tab.is_disabled("Enter 2 rows")
    expect tab.texts(css("tbody td"))[4..]
      == ["Flood", "Disruption", "Sat, Jun 1, 2024", "Wed, Jun 5, 2024"]

    tab.type(css("textarea"), "{rows}{rows}holiday,Unity Day,2027-10-03")
    tab.click("Enter 5 rows")
    expect tab.is_visible("2 new entries are waiting for a desk lead. 3 rows were there already.")
    expect tab.texts(css("tbody td:first-child")) == ["Unity Day", "May Day", "Flood"]
    expect tab.texts(css("tbody td:last-child")) == ["ann", "bo, ann", "ann"]
  })
}

test "the message counts one new entry, and then one row that was there already"
    with scenarios, test_tabs {
  play(() => {
    (ann, _, north) = new_desk()
    tab = ann.open_tab("/regions/{north}/entries")
    for message in [
      "1 new entry is waiting for a desk lead.",
      "0 new entries are waiting for a desk lead. 1 row was there already.",
    ] {
      fill_in_list(tab, "holiday,Epiphany,2028-01-06")
      tab.click("Enter 1 row")
      expect tab.is_visible(message)
    }
  })
}

test "the first eight problems are listed, and the rest are counted" with scenarios, test_tabs {
  play(() => {
    (ann, _, north) = new_desk()
    tab = ann.open_tab("/regions/{north}/entries")
    fill_in_list(tab, List.filled_by(10, i => "holiday,Day {i + 1},soon").join("\n"))
    first_eight =
      List.filled_by(8, i => "“holiday, Day {i + 1}, soon”: Write dates like 2027-05-06.")
    expect tab.texts(css(".paste .alert li")) == first_eight + ["And 2 more."]
  })
}

test "a ticked list with an impossible date is refused" with scenarios, test_tabs {
  play(() => {
    (_, lead, north) = new_desk()
    tab = lead.open_tab("/regions/{north}/entries")
    fill_in_list(tab, "holiday,One,2027-02-01\nholiday,Two,2027-02-02\nholiday,Three,2027-02-30")
    tab.click("Confirm it now")
    expect tab.is_visible("“holiday, Three, 2027-02-30”: Write dates like 2027-05-06.")
    expect tab.is_disabled("Enter 2 rows")
    tab.press_in("Source or note (optional)", "enter")
    expect lead.send(Server.entries.list(north)).is_empty()
  })
}

test "a ticked list with ditto marks is refused" with scenarios, test_tabs {
  play(() => {
    (_, lead, north) = new_desk()
    tab = lead.open_tab("/regions/{north}/entries")
    fill_in_list(
      tab,
      "disruption, Rail strike, 2024-01-10\ndisruption, \", 2024-01-24\ndisruption, \", 2024-03-07",
    )
    tab.click("Confirm it now")
    expect tab.texts(css(".paste .alert li")) == ["Line 2 has a quotation mark out of place."]
    expect tab.is_disabled("Enter 0 rows")
    tab.press_in("Source or note (optional)", "enter")
    expect lead.send(Server.entries.list(north)).is_empty()
  })
}

test "a ticked list with a row that lacks its name is refused, though Add an entry takes any name"
    with scenarios, test_tabs {
  play(() => {
    (_, lead, north) = new_desk()
    tab = lead.open_tab("/regions/{north}/entries")
    fill_in_list(tab, "holiday, Epiphany, 2028-01-06\ndisruption, 2024-01-24, 2024-01-29")
    tab.click("Confirm it now")
    expect tab.texts(css(".paste .alert li")) == [
      "“disruption, 2024-01-24, 2024-01-29”: Its name is missing. Put one between the kind and the first day.",
    ]
    expect tab.is_disabled("Enter 1 row")
    tab.press_in("Source or note (optional)", "enter")
    expect lead.send(Server.entries.list(north)).is_empty()
    expect send_entry(lead, north, holiday("2024-01-24", "2024-01-29")).outcome == :added
  })
}
