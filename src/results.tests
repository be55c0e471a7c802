import test_tabs { BrowserTab, css }
import server/scenarios { TestClient, anonymous, becomes_true, wait }
import ../share/examples { date, disruption, holiday, school_break }
import ./entries
import ./helpers { add_confirmed, add_region, all_rows, fit_dates, new_desk, seen_now, send_entry }
import ./main { play }
import ./review

// Each of its Ascension Days makes a bridge of the Friday. Its records begin with the first of
// them, in 2024, and the counts and the pictures below depend on that.
fn desk_with_bridges() -> (TestClient, TestClient, Text) {
  (ann, lead, north) = new_desk(records_begin: "2024-01-01")
  for details in [
    holiday("Ascension Day", "2024-05-09"),
    holiday("Ascension Day", "2025-05-29"),
    holiday("Ascension Day", "2026-05-14"),
    holiday("Ascension Day", "2027-05-06"),
    holiday("May Day", "2025-05-01"),
    holiday("Unity Day", "2024-10-03"),
    school_break("Whitsun", "2025-05-26", "2025-06-06"),
    disruption("Rail strike", "2026-05-15", "2026-05-18"),
  ] {
    _ = add_confirmed(lead, north, details)
  }

  (ann, lead, north)
}

test "a bridge day gets the undisrupted bridge days, and every other day has a reason"
    with scenarios {
  play(() => {
    (ann, _, north) = desk_with_bridges()
    expect fit_dates(ann, north, "2027-05-07") == ["2024-05-10", "2025-05-02", "2024-10-04"]

    rows = all_rows(ann, north, "2027-05-07")
    expect rows.size == 366 + 365 + 365 + 31 + 28
    expect rows.all(it => it.reasons.is_empty() == (it.verdict == :fit))
    reasons = Map.of(rows, it => ("{it.date}", it.reasons.join("; ")))
    expect reasons.get("2026-05-15") == "Disrupted by Rail strike"
    expect reasons.get("2025-05-30") == "In a school break"
    expect reasons.get("2024-05-09") == "A holiday: Ascension Day; Not a bridge day"
    expect reasons.get("2026-05-16") == "Disrupted by Rail strike; On a weekend; Not a bridge day"

    for_holiday = all_rows(ann, north, "2027-05-06")
    expect for_holiday.first_where(it => it.date == date("2024-05-10"))?.reasons.join("; ")
      == "A bridge day; Not Ascension Day"
    expect all_rows(anonymous(), north, "2027-05-07") fails e and e.kind is :signed_out
  })
}

test "a reason says which of the two days has the label" with scenarios {
  play(() => {
    (_, lead, north) = desk_with_bridges()
    _ = add_confirmed(lead, north, school_break("Summer", "2027-08-02", "2027-09-13"))
    reasons =
      Map.of(all_rows(lead, north, "2027-08-07"), it => ("{it.date}", it.reasons.join("; ")))
    expect reasons.get("2026-08-08") == "Not in a school break"
    expect reasons.get("2025-06-02") == "Not on a weekend"
    expect fit_dates(lead, north, "2027-08-07") == ["2025-06-01", "2025-05-31"]
  })
}

test "results change only when a lead confirms or retracts one of the region's entries"
    with scenarios {
  play(() => {
    (ann, lead, north) = desk_with_bridges()
    finding = Server.results.find(
      Question { region_id: north, day: date("2027-05-07") },
      Query {},
      Query {},
      none,
    )
    before = ann.send(finding)

    flood = disruption("Flood", "2024-05-10", "2024-05-10")
    _ = add_confirmed(lead, add_region(lead, "South"), flood)
    [waiting, rejected, withdrawn] = [
      flood,
      holiday("Extra day", "2027-05-07"),
      school_break("Spring", "2025-05-01", "2025-05-03"),
    ].map(details => send_entry(ann, north, details).id) else panic("there are three")
    expect ann.send(finding) == before
    lead.send(Server.review.reject(seen_now(lead, rejected), "Only a rumor"))
    ann.send(Server.entries.withdraw(seen_now(ann, withdrawn)))
    expect ann.send(finding) == before

    lead.send(Server.review.confirm(seen_now(lead, waiting)))
    expect fit_dates(ann, north, "2027-05-07") == ["2025-05-02", "2024-10-04"]
    lead.send(Server.review.retract(seen_now(lead, waiting), "It was the year before"))
    expect ann.send(finding) == before
  })
}

test "a day is offered once it has ended in the region, and not before" with scenarios {
  play(() => {
    (_, lead, north) = new_desk()
    wait(13h)  // It's 23:00 on 1 March in Berlin.
    expect not fit_dates(lead, north, "2027-03-03").has("2027-03-01")
    wait(90m)  // It's still 1 March in UTC.
    expect fit_dates(lead, north, "2027-03-03").has("2027-03-01")
  })
}

// The claims say that a page is a run of the list, and not which run.
test "the pages of each list have the download's days, each once and in its order" with scenarios {
  play(() => {
    (_, lead, north) = desk_with_bridges()
    question = Question { region_id: north, day: date("2027-05-08"), same_weekday: true }
    all = lead.send(Server.results.every_day(question))
    (fit, unfit) = (all.filter(it => it.verdict == :fit), all.filter(it => it.verdict != :fit))
    expect fit.size == 163 and unfit.map(it => "{it.date}") == ["2026-05-16", "2025-05-31"]

    page_size = each(10, 25)
    pages = fit.chunks(page_size).list()
    for index in 0..=pages.size {
      queries = (Query { page: index + 1, page_size }, Query { page: index + 1, page_size: 1 })
      found = lead.send(Server.results.find(question, queries.0, queries.1, none))

      // Asking for a page past the end gives the last one.
      expect found.matches.rows == pages[min(index, pages.size - 1)]
      expect found.left_out.rows == [unfit[min(index, 1)]]
    }
  })
}

// ## Through the page

fn rows_in(tab: BrowserTab, list: Str, columns: Int) -> List<Text> {
  tab.texts(css("{list} tbody td")).chunks(columns).map(cells => cells.join(" | "))
}

test "an analyst picks a bridge day, and reads its matches and what was left out"
    with scenarios, test_tabs {
  play(() => {
    (ann, _, north) = desk_with_bridges()
    tab = ann.open_tab("/regions/{north}")
    expect tab.value("Day to compare") == "2027-03-02"
    tab.type("Day to compare", "2027-05-07")
    expect tab.texts(css(".chosen h2, .chosen .tag"))
      == ["Friday, May 7, 2027", "Working day", "Bridge day"]
    expect tab.is_visible("3 comparison days") and tab.count(css(".notices p")) == 0
    expect rows_in(tab, ".matches", 2) == [
      "Fri, May 10, 2024 | 3 days later",
      "Fri, May 2, 2025 | 5 days earlier",
      "Fri, Oct 4, 2024 | 150 days later",
    ]
    expect rows_in(tab, ".left-out", 3)[..4] == [
      "Thu, May 7, 2026 | Same date | Not a bridge day",
      "Wed, May 7, 2025 | Same date | Not a bridge day",
      "Tue, May 7, 2024 | Same date | Not a bridge day",
      "Fri, May 8, 2026 | 1 day later | Not a bridge day",
    ]

    expect tab.texts(css(".segmented button"))
      == ["All 1,152", "Other labels 1,151", "Only disrupted 1"]
    tab.click(css(".left-out nav button", text: "2"))
    expect rows_in(tab, ".left-out", 3)[0] == "Tue, May 5, 2026 | 2 days earlier | Not a bridge day"
    tab.click("Only disrupted 1")
    tab.reload()
    expect rows_in(tab, ".left-out", 3)
      == ["Fri, May 15, 2026 | 8 days later | Disrupted by Rail strike"]

    tab.click("Copy the dates shown")
    expect tab.copied() == "2024-05-10\n2025-05-02\n2024-10-04"
    tab.click("Download every day as CSV")
    lines = tab.downloads()[0].text().lines().map(line => Text(line))
    expect lines.size == 1 + 1_155 and lines[2] == `"2025-05-02","-5","yes",""`
    expect lines[4] == "2026-05-07,0,no,Not a bridge day"
  })
}

test "a list with no days has its message, and no headings" with scenarios, test_tabs {
  play(() => {
    (ann, _, north) = new_desk()
    tab = ann.open_tab("/regions/{north}?day=2022-01-03")
    expect tab.is_visible("No undisrupted day on record has exactly these labels.")
    expect tab.count(css(".matches th")) == 0 and tab.count(css(".left-out th")) == 3
    tab.click("Only disrupted 0")
    expect tab.is_visible("No day was left out for that.") and tab.count(css("th")) == 0
  })
}

test "the download tells Excel that it's in UTF-8" with scenarios, test_tabs {
  play(() => {
    (_, lead, north) = new_desk()
    _ = add_confirmed(lead, north, holiday("Mariä Himmelfahrt", "2025-08-15"))
    tab = lead.open_tab("/regions/{north}")
    tab.click("Download every day as CSV")
    sheet = tab.downloads()[0].body
    expect sheet.contains("A holiday: Mariä Himmelfahrt") and sheet.starts_with("\u{FEFF}date,")
  })
}

test "an ordinary day's matches come in pages, and narrow to its weekday"
    with scenarios, test_tabs {
  play(() => {
    (ann, _, north) = desk_with_bridges()
    tab = ann.open_tab("/regions/{north}?day=2027-07-14")
    tab.click(css(".matches nav button", text: "2"))

    // The first ten are 14 July in 2026 and 2025, four days next to it, and four that are two off.
    expect rows_in(tab, ".matches", 2)[0] == "Fri, Jul 17, 2026 | 3 days later"
    tab.click("Only Wednesdays")
    expect rows_in(tab, ".matches", 2)[..3] == [
      "Wed, Jul 15, 2026 | 1 day later",
      "Wed, Jul 16, 2025 | 2 days later",
      "Wed, Jul 17, 2024 | 3 days later",
    ]
    tab.click("The day after")
    expect tab.is_visible("Thursday, July 15, 2027") and tab.is_checked("Only Thursdays")
  })
}

test "the screen says what might mislead, and follows a lead's decision" with scenarios, test_tabs {
  play(() => {
    (ann, lead, north) = desk_with_bridges()
    id = send_entry(ann, north, disruption("Flood", "2024-05-10", "2024-05-10")).id
    tab = ann.open_tab("/regions/{north}?day=2026-05-15")
    expect tab.is_visible("3 comparison days")
      and tab.texts(css(".notices p")) == [
        "This day has passed, so it's compared with the days before it.",
        "This day has a disruption of its own, which none of its comparison days had.",
        "1 entry for this region won't count until confirmed.",
      ]
    lead.send(Server.review.confirm(seen_now(lead, id)))
    expect becomes_true(15s, () => tab.is_visible("2 comparison days"))

    // Today hasn't passed, and a rejected entry isn't waiting.
    rumor = send_entry(ann, north, disruption("Rumor", "2024-05-10", "2024-05-10")).id
    lead.send(Server.review.reject(seen_now(lead, rumor), "It didn't happen"))
    tab.visit("/regions/{north}?day=2027-03-01")
    expect tab.count(css(".notices p")) == 0

    tab.type("Day to compare", "2028-01-03")
    expect tab.texts(css(".notices p"))
      == ["No holiday has been confirmed for 2028, so days there may be missing labels."]
    tab.type("Day to compare", "2100-01-03")
    expect tab.is_visible("Choose a date from 1970 to 2099.")
      and tab.is_visible("Monday, January 3, 2028")
  })
}

test "the picture puts each day in its year and place, across New Year too"
    with scenarios, test_tabs {
  play(() => {
    (ann, _, north) = desk_with_bridges()
    tab = ann.open_tab("/regions/{north}")
    tab.click("May 7 · Bridge day")
    expect tab.texts(css(".strip small")) == ["2026", "2025", "2024"]
    expect tab.count(css(".strip i")) == 3 * 57 and tab.count(css(".strip .fit")) == 2

    // The year is a strip's first child, so the chosen date is its 30th.
    expect tab.attribute(css(".strip:nth-child(1) .disrupted:nth-child(38)"), "data-tip")
      == "Fri, May 15, 2026: Disrupted by Rail strike"
    expect tab.attribute(css(".strip:nth-child(2) .fit:nth-child(25)"), "data-tip")
      == "Fri, May 2, 2025: Fit to compare"

    tab.visit("/regions/{north}?day=2028-01-03")
    expect tab.texts(css(".strip small")) == ["2027", "2026", "2025", "2024"]
    expect tab.count(css(".strip .unsearched")) == 26  // Those are before the records begin.
    expect tab.attribute(css(".strip:nth-child(1) i:nth-child(2)"), "data-tip")
      == "Sun, Dec 6, 2026: On a weekend"
  })
}

test "the picture has only the last ten years" with scenarios, test_tabs {
  play(() => {
    (ann, _, north) = new_desk(records_begin: "2010-01-01")
    tab = ann.open_tab("/regions/{north}?day=2027-04-14")
    expect tab.texts(css(".strip small")) == List.filled_by(10, ago => "{2026 - ago}")
  })
}
