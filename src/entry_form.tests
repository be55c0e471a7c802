// The form in Add an entry and in Correct.
import test_tabs { BrowserTab, css }
import server/scenarios { becomes_true, wait }
import ../share/details { Details }
import ../share/entry { Facts, Kind }
import ../share/examples { date, disruption, every_year, fixed, holiday, nth_weekday, school_break }
import ./entries
import ./helpers { add_confirmed, fill_in_holiday, invited, new_desk, seen_now, send_entry }
import ./main { play }
import ./review

test "an analyst enters a school break, after a mistake that's explained"
    with scenarios, test_tabs {
  play(() => {
    (ann, _, north) = new_desk()
    tab = ann.open_tab("/regions/{north}/entries")
    expect tab.is_visible("Nothing has been entered for this region yet.")
    fill_in_holiday(tab, "May Day", "2027-05-01")
    tab.click("Enter it")

    tab.click("Add an entry")
    tab.click("School break")
    tab.type("First day", "2027-08-02")
    tab.type("Last day (optional)", "2026-09-13")
    tab.type("Name", "Summer")
    tab.click("Enter it")
    expect tab.is_visible("The last day can't be before the first.")
    tab.type("Last day (optional)", "2027-09-13")
    tab.click("Enter it")
    expect tab.texts(css("tbody td")).chunks(6).map(row => row.join(" | ")) == [
      "Summer | School break | Mon, Aug 2, 2027 | 43 | Waiting | ann",
      "May Day | Holiday | Sat, May 1, 2027 | 1 | Waiting | ann",
    ]
  })
}

test "a break keeps its last day when its kind passes through Holiday" with scenarios, test_tabs {
  play(() => {
    (ann, _, north) = new_desk()
    id = send_entry(ann, north, disruption("Summer", "2027-08-02", "2027-09-13")).id
    tab = ann.open_tab("/entries/{id}")
    tab.click("Correct Summer 2027-08-02")
    for kind in ["holiday", "school_break"] { tab.click(css("input[value={kind}]")) }
    tab.click("Save")
    expect Details(seen_now(ann, id).value.facts)
      == school_break("Summer", "2027-08-02", "2027-09-13")
  })
}

test "whichever kinds are tried on the way, what was typed is saved under the last"
    with scenarios, test_tabs {
  set_time_limit(2m)
  kinds: List<Kind> = [
    each(:holiday, :disruption), each(:holiday, :school_break), each(:holiday, :disruption),
  ]
  play(() => {
    (ann, _, north) = new_desk()
    tab = ann.open_tab("/regions/{north}/entries")
    fill_in_holiday(tab, "Summer", "2027-08-02")
    tab.click(css("dialog input[value=school_break]"))
    tab.type("Last day (optional)", "2027-09-13")
    for kind in kinds { tab.click(css("dialog input[value={kind.name}]")) }
    tab.click("Enter it")

    last = date(if kinds[2] == :holiday { "2027-08-02" } else { "2027-09-13" })
    expect ann.send(Server.entries.list(north)).map(it => it.entry.facts)
      == [Facts { kind: kinds[2], name: "Summer", first: date("2027-08-02"), last }]
  })
}

test "Name offers each open name of the same kind once, in order" with scenarios, test_tabs {
  play(() => {
    (ann, lead, north) = new_desk()
    for details in [
      holiday("Christmas Eve", "2027-12-24"),
      holiday("Christmas Day", "2026-12-25"),
      holiday("Christmas Day", "2027-12-25"),
      school_break("Christmas break", "2027-12-23", "2028-01-05"),
    ] {
      _ = send_entry(ann, north, details)
    }

    market = send_entry(ann, north, holiday("Christmas Market", "2027-12-04")).id
    lead.send(Server.review.reject(seen_now(lead, market), "People work then"))
    tab = ann.open_tab("/regions/{north}/entries")
    tab.click("Add an entry")
    tab.type("Name", "christ")
    expect tab.texts(css("[role=option]")) == ["Christmas Day", "Christmas Eve"]
  })
}

test "the form points out a holiday that's there under another name" with scenarios, test_tabs {
  play(() => {
    (ann, _, north) = new_desk()
    tab = invited("bo").open_tab("/regions/{north}/entries")
    _ = send_entry(ann, north, holiday("Christmas Day", "2027-12-25"))
    fill_in_holiday(tab, "Xmas", "2027-12-25")
    tab.click("I mean Christmas Day")
    tab.click("Enter it")
    expect tab.has_text(css("body"), "A colleague had entered that already")
    expect tab.count(css("tbody tr")) == 1 and tab.is_visible("ann, bo")
  })
}

test "an analyst who enters a holiday twice is told so, and it waits for a colleague if she withdraws"
    with scenarios, test_tabs {
  play(() => {
    (ann, _, north) = new_desk()
    tab = ann.open_tab("/regions/{north}/entries")
    for message in [
      "Entered. It will count once a desk lead confirms it.",
      "You've entered that already, and it's still waiting for a desk lead.",
    ] {
      fill_in_holiday(tab, "May Day", "2027-05-01")
      tab.press("tab")  // This closes the list of names.
      tab.click("Enter it")
      expect tab.is_visible(message)
    }

    id = send_entry(invited("bo"), north, holiday("May Day", "2027-05-01")).id
    tab.visit("/entries/{id}")
    tab.click("Withdraw May Day 2027-05-01")
    tab.click(css("dialog button", text: "Withdraw"))
    expect tab.texts(css(".standing .status")) == ["Waiting"]
    expect tab.texts(css(".history p")) == ["ann entered it", "bo entered it too", "ann withdrew"]
  })
}

test "an entry is made once, whatever the network does" with scenarios, test_tabs {
  play(() => {
    (ann, _, north) = new_desk()
    tab = ann.open_tab("/regions/{north}/entries")
    fill_in_holiday(tab, "May Day", "2027-05-01")
    tab.set_network(each(:lost_request(1), :lost_reply(1), :repeat(5s)))
    tab.click("Enter it")
    expect becomes_true(45s, () => tab.has_text(css("body"), "Entered. It will count once"))
    wait(10s)  // A repeated request has arrived by then.
    expect ann.send(Server.entries.list(north)).size == 1
  })
}

// ## Yearly holidays

fn begin_yearly(tab: BrowserTab, name: Str, first_year: Str) {
  tab.click("Add an entry")
  tab.type("Date", "2027-05-01")  // This is set aside.
  tab.click("It comes every year")
  tab.type("Name", name)
  tab.type("First year", first_year)
  tab.type("Pattern", "A fixed date")
}

test "a new yearly holiday starts in the year that the records begin" with scenarios, test_tabs {
  play(() => {
    year = each(2022, 2024)
    (ann, _, north) = new_desk(records_begin: "{year}-01-01")
    tab = ann.open_tab("/regions/{north}/calendar")
    tab.click("Add an entry")
    expect not tab.is_checked("It comes every year")
    tab.click("It comes every year")
    expect tab.value("First year") == "{year}"
    tab.type("Pattern", "A weekday of a month")
    expect tab.count(css(".preview li")) == 2100 - year

    tab.type("Name", "Feast")
    tab.type("First year", "2030")
    for _ in 0..2 { tab.click("It comes every year") }
    tab.click("Enter it")
    expect ann.send(Server.entries.list(north)).map(it => Details(it.entry.facts))
      == [every_year("Feast", nth_weekday(:first, :monday, :january), 2030)]

    tab.click("Wed, Jan 6, 2027: Working day")
    tab.click(css(".day-sheet button", text: "Add an entry"))
    expect tab.value("Date") == "2027-01-06"
    tab.click("It comes every year")
    expect tab.value("First year") == "{year}"
  })
}

test "an analyst enters a fixed date, after mistakes that are explained" with scenarios, test_tabs {
  play(() => {
    (ann, lead, north) = new_desk()
    _ = add_confirmed(lead, north, holiday("King's Day", "2023-04-27"))
    tab = ann.open_tab("/regions/{north}/entries")
    begin_yearly(tab, "Kings Day", "2022")
    for (day, month) in [("29", "February"), ("31", "April")] {
      tab.type("Day", day)
      tab.type("Month", month)
      tab.click("Enter it")
      expect tab.has_text(css("dialog"), "Choose a date that every year has.")
    }

    tab.type("Day", "27")
    tab.type("Last year", "2021")
    tab.click("Enter it")
    expect tab.is_visible("The last year can't be before the first.")
    tab.type("Last year", "2025")
    tab.type("If it falls on the weekend", "Nearest free day off")
    expect tab.texts(css(".preview p, .preview li")) == [
      "27 April, 2022 to 2025, with the nearest free day off when it falls on the weekend",
      "It leaves out 2023, which had been entered singly.",
      "Wed, Apr 27, 2022",
      "Sat, Apr 27, 2024",
      "Sun, Apr 27, 2025",
    ]
    tab.click("Enter it")
    expect Details(ann.send(Server.entries.list(north))[1].entry.facts)
      == every_year("Kings Day", fixed(27, :april, :nearest), 2022, 2025)
  })
}

test "an analyst enters a weekday of a month, and corrects it to count from Easter"
    with scenarios, test_tabs {
  play(() => {
    (ann, _, north) = new_desk()
    tab = ann.open_tab("/regions/{north}/entries")
    begin_yearly(tab, "Feast", "2027")
    tab.type("Day", "half typed")
    tab.type("Pattern", "A weekday of a month")
    tab.type("Which", "The last")
    tab.type("Weekday", "Friday")
    tab.type("Month", "May")
    for kind in ["school_break", "disruption", "holiday"] {
      tab.click(css("dialog input[value={kind}]"))
    }

    tab.click("Enter it")
    expect ann.send(Server.entries.list(north)).map(it => Details(it.entry.facts))
      == [every_year("Feast", nth_weekday(:last, :friday, :may), 2027)]

    tab.click("Feast")
    tab.click("Correct Feast from 2027-05-28")
    tab.type("Pattern", "Counted from Easter")
    tab.type("Number of days", "71")
    tab.click("Save")
    expect tab.is_visible("Enter from 0 to 70 days.")
    tab.type("Number of days", "2")
    tab.type("Before or after", "Before")
    tab.type("Easter Sunday", "Orthodox")
    tab.click("Save")
    expect tab.texts(css("hgroup p, .yearly-dates li:first-child, .history p")) == [
      "2 days before Orthodox Easter, 2027 to 2099",
      "Fri, Apr 30, 2027",
      "ann entered it",
      "ann corrected it from Feast, holiday, The last Friday of May, 2027 to 2099",
    ]

    tab.click("Correct Feast from 2027-04-30")
    tab.click("It comes every year")
    tab.type("Date", "2027-04-30")
    tab.click("Save")
    expect tab.texts(css("hgroup p, .yearly-dates")) == ["Fri, Apr 30, 2027"]
  })
}

test "a correction's preview leaves a year out for as long as its date is the same"
    with scenarios, test_tabs {
  play(() => {
    (ann, lead, north) = new_desk()
    single = add_confirmed(lead, north, holiday("Epiphany", "2023-01-06"))
    id = send_entry(ann, north, every_year("Epiphany", fixed(6, :january), 2022, 2025)).id
    lead.send(Server.review.retract(seen_now(lead, single), "Not that year"))
    tab = ann.open_tab("/entries/{id}")
    tab.click("Correct Epiphany from 2022-01-06")
    preview = css(".preview .yearly-dates p, .preview li")
    at_first = tab.texts(preview)
    expect at_first == [
      "It leaves out 2023, which had been entered singly.",
      "Thu, Jan 6, 2022",
      "Sat, Jan 6, 2024",
      "Mon, Jan 6, 2025",
    ]

    tab.type("Day", "7")
    expect tab.texts(preview)
      == ["Fri, Jan 7, 2022", "Sat, Jan 7, 2023", "Sun, Jan 7, 2024", "Tue, Jan 7, 2025"]
    tab.type("Day", "6")
    expect tab.texts(preview) == at_first
  })
}

test "the form points out a yearly holiday under another name, and single ones to a yearly"
    with scenarios, test_tabs {
  play(() => {
    (ann, _, north) = new_desk()
    for details in [
      every_year("Christmas Day", fixed(25, :december)),
      holiday("Noel", "2020-12-25"),
      holiday("Noel", "2021-12-25"),
    ] {
      _ = send_entry(ann, north, details)
    }

    tab = ann.open_tab("/regions/{north}/entries")
    tab.click("Add an entry")
    tab.type("Date", "2031-12-25")
    expect tab.texts(css(".alert span")) == ["Christmas Day is already on that date."]
    tab.click("I mean Christmas Day")
    tab.click("It comes every year")
    tab.type("First year", "2020")
    tab.type("Pattern", "A fixed date")
    tab.type("Day", "25")
    tab.type("Month", "December")
    expect tab.texts(css(".alert span")) == ["Noel is already on one of those dates."]
  })
}
