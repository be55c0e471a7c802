// Which names are one, from entering them to the comparison that they give. share/name_keys.tests
// tries the keys themselves, on every character.
import server/scenarios
import ../share/examples { date, disruption, holiday }
import ./entries { Entered }
import ./helpers { add_confirmed, all_rows, fit_dates, invited, new_desk, seen_now, send_entry }
import ./main { play }
import ./review

test "two analysts who enter the same holiday get one entry, however they type it" with scenarios {
  play(() => {
    ((ann, _, north), bo) = (new_desk(), invited("bo"))
    first = send_entry(ann, north, holiday("New Year's Day", "2028-01-01"))
    second = send_entry(bo, north, holiday(" new years  day", "2028-01-01"))
    third = send_entry(ann, north, holiday("NEW YEAR’S DAY", "2028-01-01"))
    expect [first.outcome, second.outcome, third.outcome] == [:added, :merged, :already_yours]
    expect second.id == first.id and third.id == first.id

    [only] = ann.send(Server.entries.list(north)) else panic("there isn't just one")
    expect only.entry.facts.name == "New Year's Day" and only.entered_by == ["ann", "bo"]
  })
}

test "a name that's copied from a PDF or a chat joins the one that was typed" with scenarios {
  play(() => {
    ((ann, _, north), bo) = (new_desk(), invited("bo"))
    for (typed, copied) in [
      ("عيد", "\u{FECB}\u{FEF4}\u{FEAA}"),  // A PDF has each letter's joined shape.
      ("ガ", "\u{FF76}\u{FF9E}"),           // Half-width kana.
      ("Christmas", "Christmas\u{FE0F}"),   // What's left of a deleted emoji.
    ] {
      id = send_entry(ann, north, holiday(typed, "2027-05-01")).id
      expect send_entry(bo, north, holiday(copied, "2027-05-01"))
        == Entered { id, outcome: :merged }
    }

    expect send_entry(ann, north, holiday("\u{3164}", "2027-05-01")) fails e
      and e.message == "Give it a name with a word in it."
  })
}

test "spellings that merge on one date also match across the years" with scenarios {
  play(() => {
    (ann, lead, north) = new_desk()
    _ = add_confirmed(lead, north, holiday("DIA DE REYES", "2025-01-06"))
    _ = add_confirmed(lead, north, holiday("Día de Reyes 2", "2026-01-06"))
    id = add_confirmed(lead, north, holiday("¡Día de Reyes!", "2028-01-06"))
    expect send_entry(ann, north, holiday("Dia de Reyes", "2028-01-06")).id == id
    expect fit_dates(ann, north, "2028-01-06") == ["2025-01-06"]
  })
}

test "the days before and after a feast are two holidays" with scenarios {
  play(() => {
    (ann, lead, north) = new_desk()
    _ = add_confirmed(lead, north, holiday("Eid -1", "2025-06-05"))
    id = send_entry(ann, north, holiday("Eid +1", "2027-05-18")).id
    expect lead.send(Server.review.queue()).oldest[0].cautions == [:new_name]

    lead.send(Server.review.confirm(seen_now(lead, id)))
    expect fit_dates(ann, north, "2027-05-18").is_empty()
    other = all_rows(ann, north, "2027-05-18").first_where(it => it.date == date("2025-06-05"))
    expect other?.reasons.join("; ") == "A holiday: Eid -1; Not Eid +1"

    _ = add_confirmed(lead, north, holiday("eid＋ 1", "2026-05-28"))
    expect fit_dates(ann, north, "2027-05-18") == ["2026-05-28"]
  })
}

test "on one date, a symbol makes a second entry, but a minus sign or a backtick doesn't"
    with scenarios {
  play(() => {
    ((ann, _, north), bo, day) = (new_desk(), invited("bo"), "2026-04-14")
    for (hers, his, is_one) in [
      (disruption("Storm <5°", day, day), disruption("Storm >5°", day, day), false),
      (holiday("Eid -1", day), holiday("Eid −1", day), true),
      (holiday("New Year's Day", day), holiday("New Year`s Day", day), true),
    ] {
      expect (send_entry(ann, north, hers).id == send_entry(bo, north, his).id) == is_one
    }

    expect ann.send(Server.entries.list(north)).size == 4
  })
}
