// The box "Confirm it now", in Add an entry and in Paste a list.
import test_tabs { css }
import server/scenarios { becomes_true, wait }
import ../share/examples { every_year, fixed, holiday, sample, school_break }
import ./confirm_now { not_a_lead }
import ./entries
import ./helpers { fill_in_holiday, fill_in_list, id_of, invited, labels_on, new_desk, send_entry }
import ./main { play }
import ./people
import ./review

const box = "Confirm it now"

test "a lead enters a storm, which is confirmed only if they tick the box"
    with scenarios, test_tabs {
  play(() => {
    ((_, _, north), lea) = (new_desk(), invited("lea", :lead))
    tab = lea.open_tab("/regions/{north}?day=2027-04-14")
    tab.click("Add an entry")
    tab.click(css("dialog input[value=disruption]"))
    tab.type("First day", "2026-04-14")
    tab.type("Name", "Storm")
    is_ticked = each(true, false)
    if is_ticked { tab.click(box) }
    tab.click("Enter it")
    offered = tab.texts(css(".matches tbody td:first-child"))
    if is_ticked {
      expect tab.is_visible("Entered and confirmed. It counts from now on.")
      expect offered[..3] == ["Mon, Apr 14, 2025", "Fri, Apr 14, 2023", "Thu, Apr 14, 2022"]
      expect tab.count(css("nav .count")) == 0
    } else {
      expect tab.is_visible("Entered. It will count once a desk lead confirms it.")
      expect offered[0] == "Tue, Apr 14, 2026" and tab.texts(css("nav .count")) == ["1"]
    }

    tab.click("Add an entry")
    expect not tab.is_checked(box)
    tab.click(box)
    tab.click("Cancel")
    tab.click("Add an entry")
    expect not tab.is_checked(box)
  })
}

test "a yearly holiday that's entered with the box ticked gives its day off at once"
    with scenarios, test_tabs {
  play(() => {
    ((ann, _, north), lea) = (new_desk(), invited("lea", :lead))
    tab = lea.open_tab("/regions/{north}/entries")
    tab.click("Add an entry")
    tab.click("It comes every year")
    expect tab.value("First year") == "2022"
    tab.type("Name", "Christmas Day")
    tab.type("Pattern", "A fixed date")
    tab.type("Day", "25")
    tab.type("Month", "December")
    tab.type("If it falls on the weekend", "Next free day off")
    tab.click(box)
    tab.click("Enter it")
    expect labels_on(ann, north, "2027-12-27") == "Christmas Day (observed)"
  })
}

test "the message says where an entry that was there already now stands" with scenarios, test_tabs {
  set_time_limit(2m)
  play(() => {
    (ann, lead, north) = new_desk()
    _ = send_entry(ann, north, holiday("Epiphany", "2028-01-06"))
    _ = send_entry(lead, north, holiday("May Day", "2027-05-01"))
    _ = send_entry(ann, north, every_year("Christmas Day", fixed(25, :december)))
    tab = lead.open_tab("/regions/{north}/entries")
    for (name, day, message) in [
      ("Epiphany", "2028-01-06", "Your name is now on the same entry, and it's confirmed."),
      ("Epiphany", "2028-01-06", "That's in the almanac already, and has been confirmed."),
      ("May Day", "2027-05-01", "You'd entered that already, and now it's confirmed."),
      ("Christmas Day", "2027-12-25", "Your name is on it, but it's still waiting in Review."),
    ] {
      fill_in_holiday(tab, name, day)
      tab.press("tab")  // This closes the list of names.
      tab.click(box)
      tab.click("Enter it")
      expect tab.has_text(css("body"), message)
    }

    expect tab.texts(css("tbody .status")) == ["Confirmed", "Confirmed", "Waiting"]
  })
}

test "a lead pastes the sample with the box ticked, twice" with scenarios, test_tabs {
  set_time_limit(2m)
  play(() => {
    ((ann, _, north), lea) = (new_desk(), invited("lea", :lead))
    hers = send_entry(ann, north, school_break("Autumn break", "2027-11-02", "2027-11-05")).id
    tab = lea.open_tab("/regions/{north}/entries")
    for count in [107, 0] {
      fill_in_list(tab, sample.utf8_lossy())
      expect not tab.is_checked(box)
      tab.click(box)
      tab.click("Enter 107 rows")
      expect tab.is_visible("{count} entries were new, and {count} were confirmed.")
      expect lea.send(Server.review.queue()).oldest.map(it => it.page.listed.entry.id) == [hers]
    }
  })
}

test "a list's message counts what's new, confirmed and left waiting, even if a reply is lost"
    with scenarios, test_tabs {
  play(() => {
    (ann, lead, north) = new_desk()
    _ = send_entry(ann, north, holiday("Epiphany", "2028-01-06"))
    _ = send_entry(ann, north, every_year("Noel", fixed(25, :december)))
    tab = lead.open_tab("/regions/{north}/entries")
    fill_in_list(
      tab,
      "holiday,Epiphany,2028-01-06\nholiday,Noel,2027-12-25\ndisruption,Storm,2026-04-14",
    )
    tab.click(box)
    tab.set_network(each(:ok, :lost_reply(1)))
    tab.click("Enter 3 rows")
    expect becomes_true(
      45s,
      () => tab.is_visible(
        "1 entry was new, and 2 were confirmed. 1 row is only part of a yearly holiday, which is still waiting in Review."
      ),
    )
  })
}

test "a ticked list with an impossible date is refused" with scenarios, test_tabs {
  play(() => {
    (_, lead, north) = new_desk()
    tab = lead.open_tab("/regions/{north}/entries")
    fill_in_list(tab, "holiday,One,2027-02-01\nholiday,Two,2027-02-02\nholiday,Three,2027-02-30")
    tab.click(box)
    expect tab.is_visible("“holiday, Three, 2027-02-30”: Write dates like 2027-05-06.")
    expect tab.is_disabled("Enter 2 rows")
    tab.press_in("Source or note (optional)", "enter")
    expect lead.send(Server.entries.list(north)).is_empty()
  })
}

test "a ticked list with ditto marks is refused" with scenarios, test_tabs {
  play(() => {
    (_, lead, north) = new_desk()
    tab = lead.open_tab("/regions/{north}/entries")
    fill_in_list(
      tab,
      "disruption, Rail strike, 2024-01-10\ndisruption, \", 2024-01-24\ndisruption, \", 2024-03-07",
    )
    tab.click(box)
    expect tab.texts(css(".paste .alert li")) == ["Line 2 has a quotation mark out of place."]
    expect tab.is_disabled("Enter 0 rows")
    tab.press_in("Source or note (optional)", "enter")
    expect lead.send(Server.entries.list(north)).is_empty()
  })
}

test "a ticked list with a row that lacks its name is refused, though Add an entry takes any name"
    with scenarios, test_tabs {
  play(() => {
    (_, lead, north) = new_desk()
    tab = lead.open_tab("/regions/{north}/entries")
    fill_in_list(tab, "holiday, Epiphany, 2028-01-06\ndisruption, 2024-01-24, 2024-01-29")
    tab.click(box)
    expect tab.texts(css(".paste .alert li")) == [
      "“disruption, 2024-01-24, 2024-01-29”: Its name is missing. Put one between the kind and the first day.",
    ]
    expect tab.is_disabled("Enter 1 row")
    tab.press_in("Source or note (optional)", "enter")
    expect lead.send(Server.entries.list(north)).is_empty()
    expect send_entry(lead, north, holiday("2024-01-24", "2024-01-29")).outcome == :added
  })
}

test "an analyst has no box, and nor has a correction" with scenarios, test_tabs {
  play(() => {
    (ann, lead, north) = new_desk()
    tab = ann.open_tab("/regions/{north}/entries")
    tab.click(each("Add an entry", "Paste a list"))
    expect tab.is_visible("Source or note (optional)") and not tab.is_visible(box)

    id = send_entry(ann, north, holiday("May Day", "2027-05-01")).id
    office = lead.open_tab("/entries/{id}")
    office.click("Correct May Day 2027-05-01")
    expect office.is_visible("Save") and not office.is_visible(box)
  })
}

test "a lead who is demoted after ticking the box is refused, until they untick it"
    with scenarios, test_tabs {
  play(() => {
    ((_, admin, north), lea) = (new_desk(), invited("lea", :lead))
    tab = lea.open_tab("/regions/{north}/entries")
    button = each("Enter it", "Enter 1 row")
    if button == "Enter it" {
      fill_in_holiday(tab, "May Day", "2027-05-01")
    } else {
      fill_in_list(tab, "holiday,May Day,2027-05-01")
    }

    tab.click(box)
    admin.send(Server.people.set_role(id_of(admin, "lea"), :analyst))
    wait(each(0s, 1m))  // The page has heard of it within a minute.
    tab.click(button)
    expect tab.is_visible(not_a_lead) and admin.send(Server.entries.list(north)).is_empty()

    tab.click(box)
    expect not tab.is_visible(box)
    tab.click(button)
    expect tab.texts(css("tbody .status")) == ["Waiting"]
  })
}

test "a list that was left half done isn't lost, but its tick never comes back"
    with scenarios, test_tabs {
  play(() => {
    (_, lead, north) = new_desk()
    tab = lead.open_tab("/regions/{north}/entries")
    (rows, is_ticked) = each(("holiday,May", true), ("holiday,May", false), ("", true))
    fill_in_list(tab, rows)
    if is_ticked { tab.click(box) }
    way = each("link", "back", "reload")
    if way == "reload" { tab.reload() } else { tab.click("Entries") }
    if way == "link" { tab.click("Paste a list") }
    if way == "back" { tab.back() }
    expect not tab.is_checked(box)
    if is_ticked {
      expect tab.screen().contains("You had typed: “{rows}”") != rows.is_empty()
    } else {
      expect tab.value(css("form textarea")) == rows
    }
  })
}
