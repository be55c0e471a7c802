// Leads who confirm as they enter.
import server/scenarios { TestClient, kill, start }
import ../share/details { Details }
import ../share/yearly { fixed }
import ./account { signed_in }
import ./entries { Entered, disruption, every_year, holiday, school_break, seen_now, send_entry }
import ./main { play }
import ./people { invited }
import ./regions { add_region, date }
import ./results { all_rows, fit_dates }
import ./review { add_confirmed }
import ./yearly_holidays { labels_on, new_desk }
import ./calendar

pub const not_a_lead = "Only a desk lead can confirm an entry, so nothing was entered."

fn send_ticked(lead: TestClient, region_id: Str, details: Details) -> Entered {
  lead.send(Server.entries.enter(region_id, details, "", confirm_now: true))
}

fn history_of(client: TestClient, id: Str) -> List<Text> {
  client.send(Server.entries.one(id)).history.map(line => "{line.who} {line.step}")
}

fn storm() -> Details { disruption("Storm", "2026-04-14", "2026-04-14") }

test "a storm that's confirmed as it's entered counts at once, and after a restart" with scenarios {
  play(() => {
    ((_, _, north), (lea, _)) = (new_desk(), invited("lea", each(:lead, :admin)))
    entered = send_ticked(lea, north, storm())
    expect entered.outcome == :added and entered.is_newly_confirmed
    if each(false, true) {
      kill()
      start([])
    }

    expect lea.send(Server.review.waiting_count()) == 0
    expect history_of(lea, entered.id) == ["lea entered", "lea confirmed"]
    expect fit_dates(lea, north, "2027-04-14")[..3] == ["2025-04-14", "2023-04-14", "2022-04-14"]
    stormy = all_rows(lea, north, "2027-04-14").first_where(it => it.date == date("2026-04-14"))
    expect stormy?.reasons.join("; ") == "Disrupted by Storm"
  })
}

test "a lead's storm waits if they don't ask, until they enter it again and do" with scenarios {
  play(() => {
    ((_, _, north), (lea, _)) = (new_desk(), invited("lea", :lead))
    id = send_entry(lea, north, storm()).id
    expect lea.send(Server.review.waiting_count()) == 1
    expect fit_dates(lea, north, "2027-04-14")[0] == "2026-04-14"

    expect send_ticked(lea, north, storm())
      == Entered { id, outcome: :already_yours, is_newly_confirmed: true }
    expect history_of(lea, id) == ["lea entered", "lea confirmed"]
  })
}

test "a colleague's waiting entry is joined and confirmed, and only once" with scenarios {
  play(() => {
    ((ann, admin, north), (lea, _)) = (new_desk(), invited("lea", :lead))
    epiphany = holiday("Epiphany", "2028-01-06")
    id = send_entry(ann, north, epiphany).id
    expect send_ticked(lea, north, epiphany)
      == Entered { id, outcome: :merged, is_newly_confirmed: true }
    [only] = ann.send(Server.entries.list(north)) else panic("there isn't just one")
    expect only.entered_by == ["ann", "lea"] and only.entry.status == :confirmed
    expect labels_on(ann, north, "2028-01-07") == "Working day, Bridge day"

    for lead in [lea, admin] {
      expect send_ticked(lead, north, epiphany) == Entered { id, outcome: :already_confirmed }
    }

    expect history_of(ann, id)
      == ["ann entered", "lea entered_again", "lea confirmed", "Admin entered_again"]
  })
}

test "a waiting yearly holiday is confirmed only by a lead who typed all of it" with scenarios {
  play(() => {
    (ann, lead, north) = new_desk()
    pattern = fixed(25, :december, each(:no, :next))
    id = send_entry(ann, north, every_year("Christmas Day", pattern)).id
    part = each(
      holiday("Christmas Day", "2022-12-25"),
      every_year("Christmas Day", pattern, 2023),
      every_year("Christmas Day", pattern, 2022, 2098),
    )
    expect send_ticked(lead, north, part) == Entered { id, outcome: :merged }
    expect history_of(ann, id) == ["ann entered", "Admin entered_again"]
    expect labels_on(ann, north, "2028-12-25") == "Working day"

    expect send_ticked(lead, north, every_year("christmas day", pattern)).is_newly_confirmed
    expect labels_on(ann, north, "2028-12-25") == "Christmas Day"
  })
}

test "a lead who types a yearly holiday's only date doesn't confirm its day off" with scenarios {
  play(() => {
    (ann, lead, north) = new_desk()
    pattern = fixed(25, :december, each(:no, :next, :nearest))
    id = send_entry(ann, north, every_year("Christmas Day", pattern, 2027, 2027)).id
    expect send_ticked(lead, north, holiday("Christmas Day", "2027-12-25"))
      == Entered { id, outcome: :merged, is_newly_confirmed: pattern.day_off() == :no }
    expect labels_on(ann, north, "2027-12-27") == "Working day"
  })
}

test "each kind of entry gives the labels and comparisons that it would through Review"
    with scenarios {
  play(() => {
    lead = signed_in("admin")
    (north, south) = (add_region(lead, "North"), add_region(lead, "South"))
    for details in [
      storm(),
      school_break("Winter", "2025-12-22", "2026-01-05"),
      holiday("Christmas Day", "2025-12-25"),  // The yearly one leaves this year out.
      every_year("Christmas Day", fixed(25, :december, :next)),
      every_year("Boxing Day", fixed(26, :december, :nearest)),
    ] {
      expect send_ticked(lead, north, details).is_newly_confirmed
      _ = add_confirmed(lead, south, details)
    }

    for year in 2025..=2027 {
      expect lead.send(Server.calendar.year(north, year))
        == lead.send(Server.calendar.year(south, year))
    }

    for day in ["2027-04-14", "2027-12-27", "2028-12-25"] {
      expect all_rows(lead, north, day) == all_rows(lead, south, day)
    }
  })
}

test "an analyst who asks is refused, whether the entry is new, waiting or confirmed"
    with scenarios {
  play(() => {
    (ann, lead, north) = new_desk()
    may_day = holiday("May Day", "2027-05-01")
    expect send_ticked(ann, north, may_day) fails e and e.message == not_a_lead
    expect ann.send(Server.entries.list(north)).is_empty()

    id = send_entry(lead, north, may_day).id
    expect send_ticked(ann, north, may_day) fails e and e.message == not_a_lead
    lead.send(Server.review.confirm(seen_now(lead, id)))
    expect send_ticked(ann, north, may_day) fails e and e.message == not_a_lead
    expect history_of(ann, id) == ["Admin entered", "Admin confirmed"]
  })
}

test "what's refused unticked is refused ticked, and confirms nothing" with scenarios {
  play(() => {
    (ann, lead, north) = new_desk()
    _ = send_entry(ann, north, holiday("May Day", "2027-05-01"))
    before = ann.send(Server.entries.list(north))
    expect send_ticked(lead, north, every_year("May Day", fixed(1, :may))) fails e
      and e.message.contains("is still waiting")
    expect send_ticked(lead, north, school_break("Summer", "2027-09-01", "2027-08-01")) fails e
      and e.message == "The last day can't be before the first."
    expect ann.send(Server.entries.list(north)) == before
  })
}
