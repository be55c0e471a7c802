// Entering and retracting yearly holidays. duplicates.tests has what they join or leave out, and
// days_off.tests has their days off.
import test_tabs { css }
import extra/data_table { Query }
import server/scenarios { TestClient, kill, start }
import ../share/details { Details }
import ../share/examples { date, every_year, fixed, from_easter, holiday, nth_weekday }
import ./entries { Entered }
import ./helpers { add_confirmed, labels_on, new_desk, seen_now, send_entry }
import ./main { play }
import ./results { Question }
import ./review

test "a yearly holiday counts in every year, once it's confirmed" with scenarios {
  play(() => {
    (ann, lead, north) = new_desk()
    id = send_entry(ann, north, every_year("Ascension Day", from_easter(39))).id
    expect labels_on(ann, north, "2028-05-25") == "Working day"
    lead.send(Server.review.confirm(seen_now(lead, id)))
    expect labels_on(ann, north, "2028-05-25") == "Ascension Day"
    expect labels_on(ann, north, "2028-05-26") == "Working day, Bridge day"

    question = Question { region_id: north, day: date("2028-05-25") }
    found = ann.send(Server.results.find(question, Query {}, Query {}, none))
    expect found.matches.rows.map(it => "{it.date}")
      == ["2022-05-26", "2025-05-29", "2023-05-18", "2026-05-14", "2024-05-09"]
    expect found.years_without_holidays.is_empty()
    expect send_entry(ann, north, holiday("ascension day", "2026-05-14"))
      == Entered { id, outcome: :already_confirmed }
  })
}

test "a yearly holiday that makes no sense is refused" with scenarios {
  play(() => {
    (ann, _, north) = new_desk()
    expect send_entry(ann, north, every_year("Feast", fixed(1, :may), 2022, 2021)) fails e
      and e.message == "The last year can't be before the first."
    feast = every_year("Feast", fixed(1, :may))
    for wrong in [
      Details { ..feast, kind: :disruption },
      Details { ..feast, first: date("2027-05-01") },
    ] {
      expect send_entry(ann, north, wrong) fails e
        and e.message.starts_with("Only a holiday can be yearly")
    }

    expect send_entry(ann, north, Details { name: "Feast" }) fails e
      and e.message == "Choose a date."
    expect ann.send(Server.entries.enter_many(north, [feast], "")) fails e
      and e.message == "Enter each yearly holiday by itself."
    expect ann.send(Server.entries.list(north)).is_empty()
  })
}

// The types rule these out, so they're sent as raw JSON.
test "a pattern or a year that's out of range is refused" with scenarios {
  play(() => {
    (ann, _, north) = new_desk()
    for (pattern, first_year, status) in [
      (`{"fixed":{"day":28,"month":"february"}}`, 1970, 200),
      (`{"fixed":{"day":29,"month":"february"}}`, 2022, 400),
      (`{"fixed":{"day":31,"month":"april"}}`, 2022, 400),
      (`{"fixed":{"day":30,"month":"april"}}`, 1969, 400),
      (`{"fixed":{"day":30,"month":"april"}}`, 2100, 400),
      (`{"easter":{"days":70}}`, 2099, 200),
      (`{"easter":{"days":71}}`, 2022, 400),
    ] {
      repeat = `{"pattern":` + pattern + `,"first_year":` + "{first_year}}"
      body =
        `{"region_id":"` + north + `","note":"","details":{"name":"Feast","yearly":` + repeat + "}}"
      expect ann.post("/_calls/entries/enter", body).status() == status
    }
  })
}

// ## Retracting

// A typed call can't have a blank reason, so a test of one has to send raw JSON.
fn entry_as_json(client: TestClient, id: Str) -> Text {
  page = client.post_call(Server.entries.one(id)).body
  rest = page.cut_text(`"entry":`).1 else panic("the page has its entry")
  rest.cut_text(`,"entered_by":`).0
}

test "a lead retracts one year and then the later ones, which outlasts a restart" with scenarios {
  play(() => {
    (ann, lead, north) = new_desk()
    name = "Spring Bank Holiday"
    id = add_confirmed(lead, north, every_year(name, nth_weekday(:last, :monday, :may)))
    whole = seen_now(lead, id)
    for_the_jubilee = Server.review.retract_years(whole, :only(2022), "Moved for the Jubilee")
    expect ann.send(for_the_jubilee) fails e and e.message == "Only a desk lead can decide that."
    unexplained = lead.post(
      "/_calls/review/retract_years",
      `{"years":{"only":2022},"reason":" ","seen":` + entry_as_json(lead, id) + "}",
    )
    expect unexplained.status() == 400 and unexplained.body.contains("Say why")

    lead.send(for_the_jubilee)
    single = send_entry(ann, north, holiday(name, "2022-05-30"))
    expect single.outcome == :added
    expect lead.send(Server.review.retract_years(whole, :onward(2027), "Abolished")) fails e
      and e.message.starts_with("Some of that entry's years have been retracted since you saw it.")
    lead.send(Server.review.retract_years(seen_now(lead, id), :onward(2027), "Abolished"))

    if each(false, true) {
      kill()
      start([])
    }

    expect ["2022-05-30", "2023-05-29", "2026-05-25", "2027-05-31", "2028-05-29"].map(
      day => labels_on(ann, north, day)
    ) == ["Working day", name, name, "Working day", "Working day"]
    expect seen_now(ann, single.id).value.status == :waiting
    expect ann.send(Server.entries.one(id)).history[2..].map(it => (it.step, it.note)) == [
      (:retracted_years(:only(2022)), "Moved for the Jubilee"),
      (:retracted_years(:onward(2027)), "Abolished"),
    ]
    expect send_entry(ann, north, every_year(name, nth_weekday(:last, :monday, :may), 2027)).outcome
      == :added
  })
}

test "a year that's gone gives no day off, and the last to go takes the entry with it"
    with scenarios {
  play(() => {
    (ann, lead, north) = new_desk()
    single = add_confirmed(lead, north, holiday("Christmas Day", "2022-12-25"))
    id = add_confirmed(lead, north, every_year("Christmas Day", fixed(25, :december, :next)))
    lead.send(Server.review.retract_years(seen_now(lead, id), :only(2027), "No"))
    for day in ["2022-12-26", "2027-12-27"] { expect labels_on(ann, north, day) == "Working day" }
    for year in [2021, 2022, 2027] {
      expect lead.send(Server.review.retract_years(seen_now(lead, id), :only(year), "No")) fails e
        and e.message == "It has no date to retract then."
    }

    expect lead.send(Server.review.retract_years(seen_now(lead, single), :only(2022), "No")) fails e
      and e.message == "That isn't a yearly holiday."
    lead.send(Server.review.retract_years(seen_now(lead, id), :onward(2024), "No"))
    expect seen_now(ann, id).value.status == :confirmed
    if each(false, true) {
      lead.send(Server.review.retract(seen_now(lead, id), "No"))
    } else {
      lead.send(Server.review.retract_years(seen_now(lead, id), :only(2023), "No"))
    }

    expect seen_now(ann, id).value.status == :retracted
      and labels_on(ann, north, "2023-12-25") == "Working day"
  })
}

// ## Through the page

test "a lead retracts a year, then the later ones, and then the rest" with scenarios, test_tabs {
  play(() => {
    (_, lead, north) = new_desk()
    id = add_confirmed(lead, north, every_year("Spring", nth_weekday(:last, :monday, :may)))
    tab = lead.open_tab("/entries/{id}")
    tab.click("Retract Spring from 2022-05-30")
    tab.type("Year", "2022")
    tab.click("Retract it")
    expect seen_now(lead, id).value.retracted_years.is_empty()  // It has no reason yet.
    tab.type("Why?", "Moved for the Jubilee")
    tab.click("Retract it")

    tab.click("Retract Spring from 2022-05-30")
    expect tab.texts(css("dialog option"))[..2] == ["Choose one", "2023"]
    tab.click("From a year onward")
    tab.type("Year", "2027")
    tab.type("Why?", "Abolished")
    tab.click("Retract it")
    expect tab.texts(css(".yearly-dates p, .yearly-dates li")) == [
      "It has been retracted for 2022 and 2027 to 2099.",
      "Mon, May 29, 2023",
      "Mon, May 27, 2024",
      "Mon, May 26, 2025",
      "Mon, May 25, 2026",
    ]

    tab.click("Retract Spring from 2022-05-30")
    tab.click("For every year")
    tab.type("Why?", "Wrong region")
    tab.click("Retract it")
    expect tab.is_visible("Retracted")
    expect tab.texts(css(".history p, .history blockquote"))[2..] == [
      "Admin retracted it for 2022",
      "Moved for the Jubilee",
      "Admin retracted it from 2027 onward",
      "Abolished",
      "Admin retracted it",
      "Wrong region",
    ]
  })
}
