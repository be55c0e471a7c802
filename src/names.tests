// Which names are one, from entering them to the comparison that they give.
import test_tabs { css }
import server/scenarios
import ../share/examples { date, disruption, every_year, fixed, holiday }
import ../share/yearly { DayOff }
import ./entries
import ./helpers { add_confirmed, all_rows, fit_dates, invited, new_desk, seen_now, send_entry }
import ./main { play }
import ./review

test "the days before and after a feast are two holidays" with scenarios {
  play(() => {
    (ann, lead, north) = new_desk()
    _ = add_confirmed(lead, north, holiday("Eid -1", "2025-06-05"))
    id = send_entry(ann, north, holiday("Eid +1", "2027-05-18")).id
    expect lead.send(Server.review.queue()).oldest[0].cautions == [:new_name]

    lead.send(Server.review.confirm(seen_now(lead, id)))
    expect fit_dates(ann, north, "2027-05-18").is_empty()
    other = all_rows(ann, north, "2027-05-18").first_where(it => it.date == date("2025-06-05"))
    expect other?.reasons.join("; ") == "A holiday: Eid -1; Not Eid +1"

    _ = add_confirmed(lead, north, holiday("eid＋ 1", "2026-05-28"))
    expect fit_dates(ann, north, "2027-05-18") == ["2026-05-28"]
  })
}

test "on one date, a symbol makes a second entry, but a minus sign or a backtick doesn't"
    with scenarios {
  play(() => {
    ((ann, _, north), bo, day) = (new_desk(), invited("bo"), "2026-04-14")
    for (hers, his, is_one) in [
      (disruption("Storm <5°", day, day), disruption("Storm >5°", day, day), false),
      (holiday("Eid -1", day), holiday("Eid −1", day), true),
      (holiday("New Year's Day", day), holiday("New Year`s Day", day), true),
    ] {
      expect (send_entry(ann, north, hers).id == send_entry(bo, north, his).id) == is_one
    }

    expect ann.send(Server.entries.list(north)).size == 4
  })
}

test "Review doesn't call a name new if a yearly holiday gives it to its days off"
    with scenarios, test_tabs {
  play(() => {
    ((ann, lead, north), day_off) = (new_desk(), each(DayOff.next, :no))
    _ = add_confirmed(lead, north, every_year("Christmas Day", fixed(25, :december, day_off), 2023))
    _ = send_entry(ann, north, holiday("Christmas Day (observed)", "2022-12-26"))
    tab = lead.open_tab("/review")
    cautions = tab.texts(css(".queue .hint.warning"))
    if day_off == :no {
      expect cautions
        == ["No confirmed holiday here has this name, so it won't match another year's."]
    } else {
      expect cautions == []
      tab.click("Confirm Christmas Day (observed) 2022-12-26")
      expect fit_dates(ann, north, "2027-12-27") == ["2022-12-26"]
    }
  })
}
