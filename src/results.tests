import server/scenarios { TestClient, anonymous, wait }
import ./account { joined, signed_in }
import ./entries { disruption, holiday, school_break, seen_now, send_entry }
import ./main { play }
import ./regions { add_region, date }
import ./review { add_confirmed }

// A region whose records begin in 2024, and whose Ascension Days each make a bridge of the Friday.
pub fn add_sample_region(lead: TestClient) -> Text {
  north = add_region(lead, "North")
  for details in [
    holiday("Ascension Day", "2024-05-09"),
    holiday("Ascension Day", "2025-05-29"),
    holiday("Ascension Day", "2026-05-14"),
    holiday("Ascension Day", "2027-05-06"),
    holiday("May Day", "2025-05-01"),
    holiday("Unity Day", "2024-10-03"),
    school_break("Whitsun", "2025-05-26", "2025-06-06"),
    disruption("Rail strike", "2026-05-15", "2026-05-18"),
  ] {
    _ = add_confirmed(lead, north, details)
  }

  north
}

fn all_rows(client: TestClient, region_id: Str, day: Str) -> List<DayRow> {
  client.send(Server.results.every_day(Question { region_id, day: date(day) }))
}

fn fit_dates(client: TestClient, region_id: Str, day: Str) -> List<Text> {
  all_rows(client, region_id, day).filter(it => it.verdict == :fit).map(it => "{it.date}")
}

test "a bridge day gets the undisrupted bridge days, and every other day has a reason"
    with scenarios {
  play(() => {
    (ann, north) = (joined("ann"), add_sample_region(signed_in("admin")))
    expect fit_dates(ann, north, "2027-05-07") == ["2024-05-10", "2025-05-02", "2024-10-04"]

    rows = all_rows(ann, north, "2027-05-07")
    expect rows.size == 366 + 365 + 365 + 31 + 28
    expect rows.all(it => it.reasons.is_empty() == (it.verdict == :fit))
    reasons = Map.of(rows, it => ("{it.date}", it.reasons.join("; ")))
    expect reasons.get("2026-05-15") == "Disrupted by Rail strike"
    expect reasons.get("2025-05-30") == "In a school break"
    expect reasons.get("2024-05-09") == "A holiday: Ascension Day; Not a bridge day"
    expect reasons.get("2026-05-16") == "Disrupted by Rail strike; On a weekend; Not a bridge day"

    for_holiday = all_rows(ann, north, "2027-05-06")
    expect for_holiday.first_where(it => it.date == date("2024-05-10"))?.reasons.join("; ")
      == "A bridge day; Not Ascension Day"
    expect all_rows(anonymous(), north, "2027-05-07") fails e and e.kind is :signed_out
  })
}

test "results change only when a lead confirms or retracts one of the region's entries"
    with scenarios {
  play(() => {
    (ann, lead) = (joined("ann"), signed_in("admin"))
    north = add_sample_region(lead)
    finding = Server.results.find(
      Question { region_id: north, day: date("2027-05-07") },
      Query {},
      Query {},
      none,
    )
    before = ann.send(finding)

    flood = disruption("Flood", "2024-05-10", "2024-05-10")
    _ = add_confirmed(lead, add_region(lead, "South"), flood)
    [waiting, rejected, withdrawn] = [
      flood,
      holiday("Extra day", "2027-05-07"),
      school_break("Spring", "2025-05-01", "2025-05-03"),
    ].map(details => send_entry(ann, north, details).id) else panic("there are three")
    expect ann.send(finding) == before
    lead.send(Server.review.reject(seen_now(lead, rejected), "Only a rumor"))
    ann.send(Server.entries.withdraw(seen_now(ann, withdrawn)))
    expect ann.send(finding) == before

    lead.send(Server.review.confirm(seen_now(lead, waiting)))
    expect fit_dates(ann, north, "2027-05-07") == ["2025-05-02", "2024-10-04"]
    lead.send(Server.review.retract(seen_now(lead, waiting), "It was the year before"))
    expect ann.send(finding) == before
  })
}

test "a day is offered once it has ended in the region, and not before" with scenarios {
  play(() => {
    lead = signed_in("admin")
    north = add_region(lead, "North")
    wait(13h)  // It's 23:00 on 1 March in Berlin.
    expect not fit_dates(lead, north, "2027-03-03").has("2027-03-01")
    wait(90m)  // It's still 1 March in UTC.
    expect fit_dates(lead, north, "2027-03-03").has("2027-03-01")
  })
}
