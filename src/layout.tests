// Where things are on the comparison screen. These measure the page, so they run in Chromium.
import calls { Seen }
import test_tabs { BrowserTab, css }
import server/scenarios
import ../share/details { Details }
import ../share/examples { sample }
import ../share/pasted
import ./entries
import ./helpers { new_desk }
import ./main { play }
import ./review

fn comparing_in_sample(day: Str) -> BrowserTab {
  (ann, lead, north) = new_desk()
  rows = pasted.read(sample.utf8_lossy()).entries.map(it => Details(it))
  _ = ann.send(Server.entries.enter_many(north, rows, ""))
  while lead.send(Server.review.waiting_count()) > 0 {
    shown = lead.send(Server.review.queue()).oldest.map(it => it.page.listed.entry)
    lead.send(Server.review.confirm_all(Seen.of(shown)))
  }

  ann.open_tab("/regions/{north}?day={day}")
}

test "eight of the sample's comparison days show at 1280 by 800" with scenarios, test_tabs {
  set_time_limit(2m)
  play(() => {
    // The second has passed and was disrupted, so it has two notices.
    tab = comparing_in_sample(each("2027-05-14", "2023-05-15"))
    tab.resize(1280, 800)
    eighth = tab.bounding_boxes(css(".matches tbody tr"))[7]
    expect eighth.y + eighth.height <= 800.0
  })
}

test "on a phone, a day that's left out has just its date and its reason"
    with scenarios, test_tabs {
  set_time_limit(2m)
  play(() => {
    tab = comparing_in_sample("2027-05-14")
    tab.resize(390, 800)

    // A style sheet draws a cell's label, so only the room that it takes can be read.
    cell = ".left-out tbody tr:first-child td:last-child"
    (outer, reason) = (tab.bounding_box(css(cell)), tab.bounding_box(css("{cell} span")))
    expect reason.x - outer.x < 8.0 and reason.y - outer.y < 8.0
  })
}
