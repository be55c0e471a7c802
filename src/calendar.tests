import test_tabs { css }
import server/scenarios { becomes_true }
import ../share/details { Details }
import ../share/entry { Kind }
import ../share/examples { date, disruption, every_year, fixed, from_easter, holiday, school_break }
import ./entries
import ./helpers { add_confirmed, add_region, new_desk, seen_now, send_entry }
import ./main { play }
import ./review

test "the calendar marks what's confirmed, and only outlines what's waiting"
    with scenarios, test_tabs {
  play(() => {
    (ann, lead, north) = new_desk()
    south = add_region(lead, "South")
    _ = add_confirmed(lead, north, holiday("Ascension Day", "2027-05-06"))
    _ = add_confirmed(lead, north, school_break("Whitsun", "2027-05-30", "2027-06-02"))
    _ = add_confirmed(lead, north, disruption("Strike", "2027-02-09", "2027-02-11"))
    _ = add_confirmed(lead, south, holiday("Statehood Day", "2027-08-10"))
    rumor = send_entry(ann, north, disruption("Rumor", "2027-02-10", "2027-02-10")).id
    ann.send(Server.entries.withdraw(seen_now(ann, rumor)))
    _ = send_entry(ann, north, holiday("Corpus Christi", "2027-05-27"))

    tab = ann.open_tab("/regions/{north}/calendar")
    expect tab.count(css("button.day")) == 365 and tab.count(css("button.is-weekend")) == 104
    expect tab.texts(css("button.is-holiday")) == ["6"]
    expect tab.texts(css("button.is-bridge_day")) == ["7"]
    expect tab.texts(css("button.in-break")) == ["30", "31", "1", "2"]
    expect tab.texts(css("button.disrupted")) == ["9", "10", "11"]
    expect tab.texts(css("button.has-waiting")) == ["27"]
    expect tab.texts(css(".named-days li")) == ["9 Strike", "6 Ascension Day", "7 Bridge day"]
    expect tab.name_of(css("button[aria-current=date]")) == "Mon, Mar 1, 2027: Working day"

    expect tab.count(css(".month:first-child .blank")) == 4  // January begins on a Friday.
    tab.press_in("Thu, May 6, 2027: Ascension Day", "arrowright")
    expect tab.is_focused("Fri, May 7, 2027: Working day, Bridge day")

    tab.click("Wed, Feb 10, 2027: Working day, Strike")
    expect tab.texts(css("dialog li a, dialog li small"))
      == ["Strike", "Tue, Feb 9, 2027 to Thu, Feb 11, 2027 (3 days)"]
    tab.click("Close")
    tab.click("Show 2028")
    expect tab.count(css("button.day")) == 366 and tab.count(css(".named-days li")) == 0
  })
}

test "the calendar has each year's date and day off, and outlines one that waits"
    with scenarios, test_tabs {
  play(() => {
    (ann, lead, north) = new_desk()
    _ = add_confirmed(lead, north, every_year("Christmas Day", fixed(25, :december, :next)))
    _ = send_entry(ann, north, every_year("Ascension Day", from_easter(39)))
    gone = add_confirmed(lead, north, every_year("Epiphany", fixed(6, :january)))
    lead.send(Server.review.retract_years(seen_now(lead, gone), :only(2027), "Not this year"))

    tab = ann.open_tab("/regions/{north}/calendar")
    expect tab.texts(css(".named-days li")) == ["25 Christmas Day", "27 Christmas Day (observed)"]
    expect tab.name_of(css("button.has-waiting"))
      == "Thu, May 6, 2027: Working day (an entry is waiting)"
    tab.click("Wed, Jan 6, 2027: Working day")
    expect tab.is_visible("Nothing has been entered for this day.")
    tab.click("Close")
    tab.click("Mon, Dec 27, 2027: Christmas Day (observed)")
    expect tab.texts(css("dialog p"))
      == ["It's the day off for a yearly holiday that falls on the weekend."]
    tab.click("Close")
    tab.click("Sat, Dec 25, 2027: Christmas Day, Weekend")
    expect tab.texts(css("dialog p, dialog li a, dialog li small")) == [
      "Christmas Day",
      "25 December, 2022 to 2099, with the next free day off when it falls on the weekend",
    ]
  })
}

test "an analyst enters a holiday from its day, whose label waits for a lead"
    with scenarios, test_tabs {
  play(() => {
    (ann, lead, north) = new_desk()
    tab = ann.open_tab("/regions/{north}/calendar?year=2026")
    tab.click("Thu, May 14, 2026: Working day")
    tab.click(css("dialog button", text: "Add an entry"))
    expect tab.value("Date") == "2026-05-14"
    tab.type("Name", "Ascension Day")
    tab.click("Enter it")
    expect tab.texts(css("dialog .tags .tag")) == ["Working day"] and tab.is_visible("Waiting")

    lead.open_tab("/review").click("Confirm Ascension Day 2026-05-14")
    expect becomes_true(15s, () => tab.texts(css("dialog .tags .tag")) == ["Ascension Day"])
    tab.visit("/regions/{north}/calendar?year=9999")
    expect tab.is_visible("The almanac runs from 1970 to 2099.")
  })
}

test "the desk lists each region's coming odd days, which lead to their comparisons"
    with scenarios, test_tabs {
  play(() => {
    (ann, lead, north) = new_desk()
    _ = add_region(lead, "South")
    _ = add_confirmed(lead, north, holiday("Today's holiday", "2027-03-01"))
    _ = add_confirmed(lead, north, school_break("Spring", "2027-05-03", "2027-05-14"))
    _ = add_confirmed(lead, north, holiday("Ascension Day", "2027-05-06"))
    _ = send_entry(ann, north, holiday("May Day", "2027-05-01"))

    tab = ann.open_tab("/")
    expect tab.texts(css(".odd-days time, .odd-days .tag")) == [
      "Mon, May 3, 2027", "School break",
      "Thu, May 6, 2027", "Ascension Day", "School break",
      "Fri, May 7, 2027", "Bridge day", "School break",
    ]
    expect tab.is_visible("No odd day has been confirmed for the coming year.")
    tab.click(css(".odd-days time", text: "Fri, May 7, 2027"))
    expect tab.address() == "/regions/{north}?day=2027-05-07"
  })
}

test "only the next six odd days are listed" with scenarios {
  play(() => {
    (_, lead, north) = new_desk()
    mondays = ["04-05", "04-12", "04-19", "04-26", "05-03", "05-10", "05-17"].map(it => "2027-{it}")
    for monday in mondays.reversed() { _ = add_confirmed(lead, north, holiday("Feast", monday)) }
    expect lead.send(Server.calendar.coming(north)).map(it => "{it.date}") == mondays[..6]
  })
}

test "what began today is still coming, and a strike in a school break is named"
    with scenarios, test_tabs {
  play(() => {
    (_, lead, north) = new_desk()
    south = add_region(lead, "South")
    _ = add_confirmed(lead, north, school_break("Spring", "2027-05-03", "2027-05-14"))
    _ = add_confirmed(lead, north, disruption("Strike", "2027-05-11", "2027-05-11"))
    for day in ["2027-03-01", "2027-03-02"] { _ = add_confirmed(lead, south, holiday("Eid", day)) }

    tab = lead.open_tab("/")
    expect not tab.is_visible("No odd day has been confirmed for the coming year.")
    tab.visit("/regions/{south}")
    expect tab.texts(css(".coming button")) == ["Mar 2 · Eid"]
    tab.visit("/regions/{north}")
    expect tab.texts(css(".coming button"))
      == ["May 3 · School break", "May 11 · School break, Strike"]
  })
}

// Each is a kind, how many days after today it begins, and how many more it lasts.
type Happenings = List<(Kind, Few, Few)> where it.size <= 4
type Few = Int where 0 <= it <= 3

test "each odd thing on the calendar's coming days is on a button, and nothing else is" (
  all: Happenings,
) with scenarios, test_tabs {
  set_time_limit(2m)
  play(() => {
    (_, lead, north) = new_desk()
    for number, (kind, start, length) in all {
      (name, first) = (Text("Thing {number}"), Text("2027-03-0{1 + start}"))
      last = if kind == :holiday { copy first } else { "2027-03-0{1 + start + length}" }
      details = Details { kind, name, first: date(first), last: date(last) }
      _ = add_confirmed(lead, north, details)
    }

    ahead = lead.send(Server.calendar.year(north, 2027)).months[2][1..]
    odd = ahead.flat_map(day => day.tags.filter(tag => tag.is_odd()).map(tag => Text(tag.text)))
    named = lead.open_tab("/regions/{north}")
      .texts(css(".coming button"))
      .flat_map(text => (text.cut_text(" · ").1 else "").split_text(", ").map(it => Text(it)))
    expect odd.all(it => named.has(it)) and named.all(it => odd.has(it))
  })
}
