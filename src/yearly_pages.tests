// Yearly holidays, through the page.
import test_tabs { css }
import server/scenarios
import ../share/yearly { fixed, from_easter }
import ./entries { every_year, holiday, seen_now, send_entry }
import ./main { play }
import ./review { add_confirmed }
import ./yearly_holidays { new_desk }

test "the review screen has a yearly holiday's pattern, dates and bridge days"
    with scenarios, test_tabs {
  play(() => {
    (ann, lead, north) = new_desk()
    for day in ["2022-05-26", "2023-05-18", "2024-05-09"] {
      _ = add_confirmed(lead, north, holiday("Ascension Day", day))
    }

    _ = send_entry(ann, north, every_year("Ascension Day", from_easter(39)))
    tab = lead.open_tab("/review")
    expect tab.texts(css(".queue p")) == [
      "North · 39 days after Western Easter, 2022 to 2099",
      "It leaves out 2022, 2023, and 2024, which had been entered singly.",
      "This makes 75 bridge days, from Fri, May 30, 2025 to Fri, May 22, 2099.",
    ]
    shown = tab.texts(css(".yearly-dates li"))
    expect shown.size == 75 and shown[..2] == ["Thu, May 29, 2025", "Thu, May 14, 2026"]

    tab.click("Confirm Ascension Day from 2022-05-26")
    tab.visit("/regions/{north}/entries")
    expect tab.count(css("tbody tr")) == 4
    expect tab.texts(css("tbody .pattern")) == ["39 days after Western Easter, 2025 to 2099"]
    expect tab.texts(css("tbody td"))[1..6]
      == ["Holiday", "Thu, May 29, 2025", "1", "Confirmed", "ann"]
  })
}

test "the calendar has each year's date and day off, and outlines one that waits"
    with scenarios, test_tabs {
  play(() => {
    (ann, lead, north) = new_desk()
    _ = add_confirmed(lead, north, every_year("Christmas Day", fixed(25, :december, :next)))
    _ = send_entry(ann, north, every_year("Ascension Day", from_easter(39)))
    gone = add_confirmed(lead, north, every_year("Epiphany", fixed(6, :january)))
    lead.send(Server.review.retract_years(seen_now(lead, gone), :only(2027), "Not this year"))

    tab = ann.open_tab("/regions/{north}/calendar")
    expect tab.texts(css(".named-days li")) == ["25 Christmas Day", "27 Christmas Day (observed)"]
    expect tab.name_of(css("button.has-waiting"))
      == "Thu, May 6, 2027: Working day (an entry is waiting)"
    tab.click("Wed, Jan 6, 2027: Working day")
    expect tab.is_visible("Nothing has been entered for this day.")
    tab.click("Close")
    tab.click("Mon, Dec 27, 2027: Christmas Day (observed)")
    expect tab.texts(css("dialog p"))
      == ["It's the day off for a yearly holiday that falls on the weekend."]
    tab.click("Close")
    tab.click("Sat, Dec 25, 2027: Christmas Day, Weekend")
    expect tab.texts(css("dialog p, dialog li a, dialog li small")) == [
      "Christmas Day",
      "25 December, 2022 to 2099, with the next free day off when it falls on the weekend",
    ]
  })
}
