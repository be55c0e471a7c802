// Yearly holidays, through the page.
import test_tabs { BrowserTab, css }
import server/scenarios
import ../share/details { Details }
import ../share/examples { every_year, fixed, from_easter, holiday, nth_weekday }
import ./entries
import ./helpers { add_confirmed, new_desk, seen_now, send_entry }
import ./main { play }
import ./review

test "the review screen has a yearly holiday's pattern, dates and bridge days"
    with scenarios, test_tabs {
  play(() => {
    (ann, lead, north) = new_desk()
    for day in ["2022-05-26", "2023-05-18", "2024-05-09"] {
      _ = add_confirmed(lead, north, holiday("Ascension Day", day))
    }

    _ = send_entry(ann, north, every_year("Ascension Day", from_easter(39)))
    tab = lead.open_tab("/review")
    expect tab.texts(css(".queue p")) == [
      "North · 39 days after Western Easter, 2022 to 2099",
      "It leaves out 2022, 2023, and 2024, which had been entered singly.",
      "This makes 75 bridge days, from Fri, May 30, 2025 to Fri, May 22, 2099.",
    ]
    shown = tab.texts(css(".yearly-dates li"))
    expect shown.size == 75 and shown[..2] == ["Thu, May 29, 2025", "Thu, May 14, 2026"]

    tab.click("Confirm Ascension Day from 2022-05-26")
    tab.visit("/regions/{north}/entries")
    expect tab.count(css("tbody tr")) == 4
    expect tab.texts(css("tbody .pattern")) == ["39 days after Western Easter, 2025 to 2099"]
    expect tab.texts(css("tbody td"))[1..6]
      == ["Holiday", "Thu, May 29, 2025", "1", "Confirmed", "ann"]
  })
}

test "the calendar has each year's date and day off, and outlines one that waits"
    with scenarios, test_tabs {
  play(() => {
    (ann, lead, north) = new_desk()
    _ = add_confirmed(lead, north, every_year("Christmas Day", fixed(25, :december, :next)))
    _ = send_entry(ann, north, every_year("Ascension Day", from_easter(39)))
    gone = add_confirmed(lead, north, every_year("Epiphany", fixed(6, :january)))
    lead.send(Server.review.retract_years(seen_now(lead, gone), :only(2027), "Not this year"))

    tab = ann.open_tab("/regions/{north}/calendar")
    expect tab.texts(css(".named-days li")) == ["25 Christmas Day", "27 Christmas Day (observed)"]
    expect tab.name_of(css("button.has-waiting"))
      == "Thu, May 6, 2027: Working day (an entry is waiting)"
    tab.click("Wed, Jan 6, 2027: Working day")
    expect tab.is_visible("Nothing has been entered for this day.")
    tab.click("Close")
    tab.click("Mon, Dec 27, 2027: Christmas Day (observed)")
    expect tab.texts(css("dialog p"))
      == ["It's the day off for a yearly holiday that falls on the weekend."]
    tab.click("Close")
    tab.click("Sat, Dec 25, 2027: Christmas Day, Weekend")
    expect tab.texts(css("dialog p, dialog li a, dialog li small")) == [
      "Christmas Day",
      "25 December, 2022 to 2099, with the next free day off when it falls on the weekend",
    ]
  })
}

// ## The form

fn begin_yearly(tab: BrowserTab, name: Str, first_year: Str) {
  tab.click("Add an entry")
  tab.type("Date", "2027-05-01")  // This is set aside.
  tab.click("It comes every year")
  tab.type("Name", name)
  tab.type("First year", first_year)
  tab.type("Pattern", "A fixed date")
}

test "a new yearly holiday starts in the year that the records begin" with scenarios, test_tabs {
  play(() => {
    year = each(2022, 2024)
    (ann, _, north) = new_desk(records_begin: "{year}-01-01")
    tab = ann.open_tab("/regions/{north}/calendar")
    tab.click("Add an entry")
    expect not tab.is_checked("It comes every year")
    tab.click("It comes every year")
    expect tab.value("First year") == "{year}"
    tab.type("Pattern", "A weekday of a month")
    expect tab.count(css(".preview li")) == 2100 - year

    tab.type("Name", "Feast")
    tab.type("First year", "2030")
    for _ in 0..2 { tab.click("It comes every year") }
    tab.click("Enter it")
    expect ann.send(Server.entries.list(north)).map(it => Details(it.entry.facts))
      == [every_year("Feast", nth_weekday(:first, :monday, :january), 2030)]

    tab.click("Wed, Jan 6, 2027: Working day")
    tab.click(css(".day-sheet button", text: "Add an entry"))
    expect tab.value("Date") == "2027-01-06"
    tab.click("It comes every year")
    expect tab.value("First year") == "{year}"
  })
}

test "an analyst enters a fixed date, after mistakes that are explained" with scenarios, test_tabs {
  play(() => {
    (ann, lead, north) = new_desk()
    _ = add_confirmed(lead, north, holiday("King's Day", "2023-04-27"))
    tab = ann.open_tab("/regions/{north}/entries")
    begin_yearly(tab, "Kings Day", "2022")
    for (day, month) in [("29", "February"), ("31", "April")] {
      tab.type("Day", day)
      tab.type("Month", month)
      tab.click("Enter it")
      expect tab.has_text(css("dialog"), "Choose a date that every year has.")
    }

    tab.type("Day", "27")
    tab.type("Last year", "2021")
    tab.click("Enter it")
    expect tab.is_visible("The last year can't be before the first.")
    tab.type("Last year", "2025")
    tab.type("If it falls on the weekend", "Nearest free day off")
    expect tab.texts(css(".preview p, .preview li")) == [
      "27 April, 2022 to 2025, with the nearest free day off when it falls on the weekend",
      "It leaves out 2023, which had been entered singly.",
      "Wed, Apr 27, 2022",
      "Sat, Apr 27, 2024",
      "Sun, Apr 27, 2025",
    ]
    tab.click("Enter it")
    expect Details(ann.send(Server.entries.list(north))[1].entry.facts)
      == every_year("Kings Day", fixed(27, :april, :nearest), 2022, 2025)
  })
}

test "an analyst enters a weekday of a month, and corrects it to count from Easter"
    with scenarios, test_tabs {
  play(() => {
    (ann, _, north) = new_desk()
    tab = ann.open_tab("/regions/{north}/entries")
    begin_yearly(tab, "Feast", "2027")
    tab.type("Day", "half typed")
    tab.type("Pattern", "A weekday of a month")
    tab.type("Which", "The last")
    tab.type("Weekday", "Friday")
    tab.type("Month", "May")
    for kind in ["school_break", "disruption", "holiday"] {
      tab.click(css("dialog input[value={kind}]"))
    }

    tab.click("Enter it")
    expect ann.send(Server.entries.list(north)).map(it => Details(it.entry.facts))
      == [every_year("Feast", nth_weekday(:last, :friday, :may), 2027)]

    tab.click("Feast")
    tab.click("Correct Feast from 2027-05-28")
    tab.type("Pattern", "Counted from Easter")
    tab.type("Number of days", "71")
    tab.click("Save")
    expect tab.is_visible("Enter from 0 to 70 days.")
    tab.type("Number of days", "2")
    tab.type("Before or after", "Before")
    tab.type("Easter Sunday", "Orthodox")
    tab.click("Save")
    expect tab.texts(css("hgroup p, .yearly-dates li:first-child, .history p")) == [
      "2 days before Orthodox Easter, 2027 to 2099",
      "Fri, Apr 30, 2027",
      "ann entered it",
      "ann corrected it from Feast, holiday, The last Friday of May, 2027 to 2099",
    ]

    tab.click("Correct Feast from 2027-04-30")
    tab.click("It comes every year")
    tab.type("Date", "2027-04-30")
    tab.click("Save")
    expect tab.texts(css("hgroup p, .yearly-dates")) == ["Fri, Apr 30, 2027"]
  })
}

test "the form points out a yearly holiday under another name, and single ones to a yearly"
    with scenarios, test_tabs {
  play(() => {
    (ann, _, north) = new_desk()
    for details in [
      every_year("Christmas Day", fixed(25, :december)),
      holiday("Noel", "2020-12-25"),
      holiday("Noel", "2021-12-25"),
    ] {
      _ = send_entry(ann, north, details)
    }

    tab = ann.open_tab("/regions/{north}/entries")
    tab.click("Add an entry")
    tab.type("Date", "2031-12-25")
    expect tab.texts(css(".alert span")) == ["Christmas Day is already on that date."]
    tab.click("I mean Christmas Day")
    tab.click("It comes every year")
    tab.type("First year", "2020")
    tab.type("Pattern", "A fixed date")
    tab.type("Day", "25")
    tab.type("Month", "December")
    expect tab.texts(css(".alert span")) == ["Noel is already on one of those dates."]
  })
}

// ## Retracting

test "a lead retracts a year, then the later ones, and then the rest" with scenarios, test_tabs {
  play(() => {
    (_, lead, north) = new_desk()
    id = add_confirmed(lead, north, every_year("Spring", nth_weekday(:last, :monday, :may)))
    tab = lead.open_tab("/entries/{id}")
    tab.click("Retract Spring from 2022-05-30")
    tab.type("Year", "2022")
    tab.click("Retract it")
    expect seen_now(lead, id).value.retracted_years.is_empty()  // It has no reason yet.
    tab.type("Why?", "Moved for the Jubilee")
    tab.click("Retract it")

    tab.click("Retract Spring from 2022-05-30")
    expect tab.texts(css("dialog option"))[..2] == ["Choose one", "2023"]
    tab.click("From a year onward")
    tab.type("Year", "2027")
    tab.type("Why?", "Abolished")
    tab.click("Retract it")
    expect tab.texts(css(".yearly-dates p, .yearly-dates li")) == [
      "It has been retracted for 2022 and 2027 to 2099.",
      "Mon, May 29, 2023",
      "Mon, May 27, 2024",
      "Mon, May 26, 2025",
      "Mon, May 25, 2026",
    ]

    tab.click("Retract Spring from 2022-05-30")
    tab.click("For every year")
    tab.type("Why?", "Wrong region")
    tab.click("Retract it")
    expect tab.is_visible("Retracted")
    expect tab.texts(css(".history p, .history blockquote"))[2..] == [
      "Admin retracted it for 2022",
      "Moved for the Jubilee",
      "Admin retracted it from 2027 onward",
      "Abolished",
      "Admin retracted it",
      "Wrong region",
    ]
  })
}
