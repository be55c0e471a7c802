// The example in README.md, which has to run as it's shown.
import test_tabs { css, open_tab }
import server/backend
import server/saved_state
import server/scenarios
import ../share/details { Details }
import ../share/examples { date, sample }
import ../share/pasted
import ./entries
import ./helpers { fill_in_list, sign_in_by_form }
import ./main { play }
import ./results { Question }
import ./roles { Role }
import ./state { with_two_regions }

test "README.md's first comparison gives the days and the reason that it shows"
    with scenarios, test_tabs {
  set_time_limit(2m)
  play(() => {
    tab = open_tab("/")
    sign_in_by_form(tab, "admin", "a-password")
    tab.click("Add a region")
    tab.type("Name", "Bavaria")
    tab.type("Time zone", "Berlin")
    tab.click(css("[role=option]", text: "Europe/Berlin"))
    tab.type("Records begin", "2022-01-01")
    tab.click("Add region")

    fill_in_list(tab, sample.utf8_lossy())
    tab.click("Confirm it now")
    tab.click("Enter 107 rows")
    tab.click("Compare")
    tab.type("Day to compare", "2027-05-07")
    expect tab.texts(css(".chosen .tag")) == ["Working day", "Bridge day"]
    expect tab.texts(css(".matches tbody td")) == [
      "Fri, May 10, 2024", "3 days later",
      "Fri, May 2, 2025", "5 days earlier",
      "Fri, May 15, 2026", "8 days later",
      "Fri, May 27, 2022", "20 days later",
      "Fri, May 30, 2025", "23 days later",
      "Fri, Jan 7, 2022", "120 days earlier",
      "Mon, Oct 2, 2023", "148 days later",
      "Fri, Oct 4, 2024", "150 days later",
      "Mon, Oct 31, 2022", "177 days later",
    ]

    tab.click("Only disrupted 1")
    expect tab.texts(css(".left-out tbody td"))
      == ["Fri, May 19, 2023", "12 days later", "Disrupted by Rail strike (made up)"]
  })
}

test "README.md's first comparison stays the same as time passes" {
  var db = with_two_regions(), tx = saved_state.fake_tx("lea", Moment.epoch(), Role.lead.rank())
  rows = pasted.read(sample.utf8_lossy()).entries.map(it => Details(it))
  _ = entries.enter_many(edit db, edit tx, "north", rows, "", confirm_now: true)
  question = Question { region_id: "north", day: date("2027-05-07") }
  answers = ["2027-01-01", "2027-03-01", "2027-05-07", "2027-05-08", "2099-12-31"].map(today => {
    now = Moment.epoch() + 24h * date(today).day_number()
    days = results.every_day(backend.fake_user("ann"), db, now, question)
    days.filter(it => it.verdict != :different)
  })

  expect answers[0].size == 10 and answers.all(it => it == answers[0])
}
