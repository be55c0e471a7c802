import calls { Edit }
import server/scenarios { TestClient }
import ../share/examples { every_year, fixed, holiday, nth_weekday }
import ./entries { Entered }
import ./helpers { add_confirmed, invited, labels_on, new_desk, race, seen_now, send_entry }
import ./main { play }
import ./review

fn left_out(client: TestClient, id: Str) -> List<Year> {
  seen_now(client, id).value.facts.yearly?.left_out else panic("that isn't yearly")
}

test "a holiday joins a yearly one that has all its dates, and is refused if it shares only some"
    with scenarios {
  play(() => {
    (ann, _, north) = new_desk()
    (may_day, first_monday) = (fixed(1, :may), nth_weekday(:first, :monday, :may))
    id = send_entry(ann, north, every_year("Labour Day", may_day)).id
    expect send_entry(invited("bo"), north, every_year("labour day", may_day, 2025, 2030))
      == Entered { id, outcome: :merged }
    expect invited("cy")
        .send(Server.entries.enter_many(north, [holiday("LABOUR DAY", "2027-05-01")], "")).added
      == 0
    expect send_entry(ann, north, every_year("Labour Day", first_monday, 2023, 2023)).id == id

    in_the_way = "“Labour Day” (1 May, 2022 to 2099) already gives"
    expect send_entry(ann, north, every_year("Labour Day", may_day, 2020)) fails e
      and e.message == "{in_the_way} 1 May 2022, but not all of these dates."
    expect send_entry(ann, north, every_year("Labour Day", first_monday)) fails e
      and e.message == "{in_the_way} 1 May 2023, but not all of these dates."
    expect send_entry(ann, north, every_year("Labour Day", fixed(1, :may, :next))) fails e
      and e.message == "{in_the_way} 1 May 2022, with another choice of day off."

    [only] = ann.send(Server.entries.list(north)) else panic("there isn't just one")
    expect only.entry.facts == every_year("Labour Day", may_day, 2022, 2099).facts()
    expect only.entered_by == ["ann", "bo", "cy"]
    expect send_entry(ann, north, every_year("Labour Day", fixed(2, :may))).outcome == :added
  })
}

test "a yearly holiday leaves out the confirmed single ones for good, and waits for the others"
    with scenarios {
  play(() => {
    (ann, lead, north) = new_desk()
    _ = add_confirmed(lead, north, holiday("Epiphany", "2022-01-06"))
    second = add_confirmed(lead, north, holiday("Epiphany", "2023-01-06"))
    third = send_entry(ann, north, holiday("Epiphany", "2024-01-06")).id
    epiphany = every_year("Epiphany", fixed(6, :january))
    expect send_entry(ann, north, epiphany) fails e
      and e.message
        == "“Epiphany” on 6 January 2024 is still waiting. A desk lead has to decide that entry first."

    lead.send(Server.review.confirm(seen_now(lead, third)))
    expect send_entry(ann, north, every_year("Epiphany", fixed(6, :january), 2023, 2024)) fails e
      and e.message
        == "That leaves no year, since each has had an entry of its own, such as “Epiphany” on 6 January 2023."
    id = add_confirmed(lead, north, epiphany)
    expect left_out(ann, id) == [2022, 2023, 2024] and send_entry(ann, north, epiphany).id == id
    for day in ["2023-01-06", "2025-01-06"] { expect labels_on(ann, north, day) == "Epiphany" }

    lead.send(Server.review.retract(seen_now(lead, second), "Not that year"))
    expect labels_on(ann, north, "2023-01-06") == "Working day"
    expect send_entry(ann, north, holiday("Epiphany", "2023-01-06")).outcome == :added
  })
}

test "a correction leaves out years likewise, and only another name or date brings one back"
    with scenarios {
  play(() => {
    (ann, lead, north) = new_desk()
    single = add_confirmed(lead, north, holiday("Epiphany", "2023-01-06"))
    (typo, right) =
      (every_year("Epifany", fixed(6, :january)), every_year("Epiphany", fixed(6, :january)))
    id = send_entry(ann, north, typo).id
    expect ann.send(Server.entries.correct(id, Edit.of(typo, right))) == right
    expect left_out(ann, id) == [2023]

    lead.send(Server.review.retract(seen_now(lead, single), "Not that year"))
    _ = send_entry(ann, north, holiday("Epiphany", "2023-01-06"))
    later = every_year("EPIPHANY", fixed(6, :january), 2030)
    for change in [Edit.of(right, later), Edit.of(later, right), Edit.of(right, right)] {
      _ = ann.send(Server.entries.correct(id, change))
    }

    expect left_out(ann, id) == [2023] and ann.send(Server.entries.one(id)).history.size == 4
    emptied = every_year("Epiphany", fixed(6, :january), 2023, 2023)
    expect ann.send(Server.entries.correct(id, Edit.of(right, emptied))) fails e
      and e.message == "All of those years have been left out for good."
    other = each(copy typo, every_year("Epiphany", fixed(19, :january)))
    _ = ann.send(Server.entries.correct(id, Edit.of(right, other)))
    expect left_out(ann, id).is_empty()
  })
}

test "a correction is refused where an entry would join, and names the one in its way"
    with scenarios {
  play(() => {
    (ann, _, north) = new_desk()
    _ = send_entry(ann, north, every_year("Labour Day", fixed(1, :may)))
    typo = every_year("Labour Day", fixed(2, :may))
    id = send_entry(ann, north, typo).id
    for twin in [
      every_year("labour day", fixed(1, :may), 2030),
      holiday("labour day", "2030-05-01"),
    ] {
      expect ann.send(Server.entries.correct(id, Edit.of(typo, twin))) fails e
        and e.message.ends_with("would be a duplicate of “Labour Day” (1 May, 2022 to 2099).")
    }
  })
}

test "of three overlapping holidays that are entered at once, just one makes an entry"
    with scenarios {
  set_time_limit(2m)
  play(() => {
    (ann, lead, north) = new_desk()
    people = [copy ann, lead, invited("bo")]
    typed = [
      every_year("Labour Day", fixed(1, :may)),
      every_year("Labour Day", nth_weekday(:first, :monday, :may)),
      holiday("Labour Day", "2023-05-01"),
    ]
    simulate(only: [], () => {
      _ = race(3, i => people[i].post_call(Server.entries.enter(north, typed[i], "")).status())
      expect ann.send(Server.entries.list(north)).size == 1
    })
  })
}
