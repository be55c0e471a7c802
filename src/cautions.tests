import test_tabs { css }
import server/scenarios
import ../share/details { Details }
import ../share/examples { date, disruption, every_year, fixed, from_easter, holiday, school_break }
import ../share/yearly { DayOff }
import ./almanac { Almanac }
import ./helpers { add_confirmed, entry_of, fit_dates, new_desk, seen_now, send_entry }
import ./main { play }
import ./review

fn cautions_for(details: Details, others: [(Details, Status)]) -> List<Caution> {
  saved = entry_of(details, :waiting)
  var all = others.map(((other, status)) => Other("other", entry_of(other, status)))
  all.push(Other("own", saved))
  about("own", saved, all)
}

test "a lead is warned of a likely duplicate, wrong date or misspelling" {
  christmas = holiday("Christmas Day", "2027-12-25")
  last_year = holiday("christmas day", "2026-12-25")
  expect cautions_for(christmas, []).is_empty()
  expect cautions_for(christmas, [(last_year, :confirmed)]).is_empty()
  expect cautions_for(holiday("Xmas", "2027-12-25"), [(christmas, :confirmed)])
    == [:overlaps("Christmas Day"), :new_name]
  expect cautions_for(holiday("Christmas Day", "2027-12-15"), [(christmas, :waiting)])
    == [:also_on(date("2027-12-25"))]
  expect cautions_for(christmas, [(christmas, each(:rejected, :retracted))]) == [:turned_down]
  expect cautions_for(christmas, [(christmas, :withdrawn)]).is_empty()
}

test "only an entry of the same kind counts as overlapping" {
  summer = school_break("Summer", "2027-08-02", "2027-09-13")
  expect cautions_for(school_break("Late summer", "2027-09-13", "2027-09-20"), [
    (summer, :confirmed),
  ]) == [:overlaps("Summer")]
  expect cautions_for(school_break("Autumn", "2027-09-14", "2027-09-20"), [(summer, :confirmed)])
    .is_empty()
  expect cautions_for(disruption("Flood", "2027-09-01", "2027-09-02"), [(summer, :confirmed)])
    .is_empty()
}

test "an entry that overlaps many others names only the first few" {
  storms = [1, 2, 3, 4, 5].map(
    day => (disruption("Storm {day}", "2020-04-0{day}", "2020-04-0{day}"), Status.confirmed)
  )
  expect cautions_for(disruption("Lockdown", "2020-03-22", "2020-05-06"), storms)
    == [:overlaps("Storm 1"), :overlaps("Storm 2"), :overlaps("Storm 3")]
}

test "each date of a yearly holiday gets the cautions that a single one would" {
  ascension = every_year("Ascension Day", from_easter(39), 2000)
  may_day = every_year("May Day", fixed(1, :may), 2000)
  expect cautions_for(ascension, [(may_day, :waiting)]) == [:overlaps("May Day")]  // In 2008.
  expect cautions_for(every_year("Ascension Day", from_easter(39)), [(may_day, :waiting)])
    .is_empty()
  expect cautions_for(holiday("Himmelfahrt", "2027-05-06"), [(ascension, :confirmed)])
    == [:overlaps("Ascension Day"), :new_name]

  slip = holiday("Ascension Day", "2027-05-07")
  expect cautions_for(slip, [(ascension, :confirmed)]) == [:also_on(date("2027-05-06"))]
  expect cautions_for(ascension, [(slip, :confirmed)]) == [:also_on(date("2027-05-07"))]
  expect cautions_for(may_day, [(holiday("May Day", "2050-05-01"), :rejected)]) == [:turned_down]
}

test "a retracted year counts as turned down, and no longer overlaps" {
  shortened = Entry { ..entry_of(every_year("May Day", fixed(1, :may))), retracted_years: [2027] }
  others = [Other("other", shortened)]
  expect about("own", entry_of(holiday("May Day", "2027-05-01"), :waiting), others)
    == [:turned_down]
  expect about("own", entry_of(holiday("May Day", "2027-05-03"), :waiting), others).is_empty()
}

// This asks the almanac, which gives the labels that comparisons go by.
test "a name is called new just when no day in the almanac has it" {
  names = [
    "Noel",
    "Noel (observed)",
    "NOËL observed",
    "Noel (observed) (observed)",
    "Yule (observed)",
  ]
  (own, theirs, status) = (names[each(0..5)], names[each(0..2)], Status.all[each(0..5)])
  other = each(
    holiday(theirs, "2027-12-25"),
    disruption(theirs, "2027-12-25", "2027-12-25"),
    every_year(theirs, from_easter(0), 2023),
    every_year(theirs, fixed(25, :december, :no), 2023),
    every_year(theirs, fixed(25, :december, :next), 2023),
    every_year(theirs, fixed(25, :december, :nearest), 2023),
  )

  others: List<(Details, Status)> = [(holiday("Fair", "2027-05-01"), :confirmed), (other, status)]
  almanac = Almanac(:saturday_and_sunday, others.map(it => entry_of(it.0, it.1)))
  is_in_use = almanac.periods.any(it => it.kind == :holiday and it.key == name_key(own))
  expect cautions_for(holiday(own, "2022-12-26"), others).has(:new_name) == not is_in_use
}

test "a day off's name isn't new, even if the holiday never falls on a weekend in its years" {
  one_wednesday = every_year("Noel", fixed(25, :december, :next), 2024, 2024)
  expect cautions_for(holiday("Noel (observed)", "2022-12-26"), [(one_wednesday, :confirmed)]) == []
}

// ## Through the page

test "Review doesn't call a name new if a yearly holiday gives it to its days off"
    with scenarios, test_tabs {
  play(() => {
    ((ann, lead, north), day_off) = (new_desk(), each(DayOff.next, :no))
    _ = add_confirmed(lead, north, every_year("Christmas Day", fixed(25, :december, day_off), 2023))
    _ = send_entry(ann, north, holiday("Christmas Day (observed)", "2022-12-26"))
    tab = lead.open_tab("/review")
    cautions = tab.texts(css(".queue .hint.warning"))
    if day_off == :no {
      expect cautions
        == ["No confirmed holiday here has this name, so it won't match another year's."]
    } else {
      expect cautions == []
      tab.click("Confirm Christmas Day (observed) 2022-12-26")
      expect fit_dates(ann, north, "2027-12-27") == ["2022-12-26"]
    }
  })
}

test "a lead who confirms several is told how many have a caution" with scenarios, test_tabs {
  play(() => {
    (ann, lead, north) = new_desk()
    for name in ["May Day", "Labour Day"] {
      _ = send_entry(ann, north, holiday(name, "2027-05-01"))
    }

    tab = lead.open_tab("/review")
    tab.click("Confirm these 2")
    expect tab.texts(css("dialog p")) == ["There's a caution on 2 of them."]
  })
}

test "a yearly holiday's cautions speak of its dates" with scenarios, test_tabs {
  play(() => {
    (ann, lead, north) = new_desk()
    _ = add_confirmed(lead, north, holiday("Epiphany", "2027-01-06"))
    single = send_entry(ann, north, holiday("May Day", "2027-05-01")).id
    lead.send(Server.review.reject(seen_now(lead, single), "Not in this region"))
    _ = send_entry(ann, north, every_year("May Day", fixed(1, :may)))
    expect lead.open_tab("/review").texts(css(".queue .hint.warning")) == [
      "A lead has turned down this holiday on one of its dates before.",
      "No confirmed holiday here has this name, so it will match only its own dates.",
    ]
  })
}
