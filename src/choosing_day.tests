// Choosing the day on the comparison screen, while the server's replies are still on their way.
import test_tabs { BrowserTab, css }
import server/scenarios { wait }
import ./main { play }
import ./yearly_holidays { new_desk }

const field = "Day to compare"

fn comparing_14_april() -> BrowserTab {
  (ann, _, north) = new_desk()
  ann.open_tab("/regions/{north}?day=2027-04-14")
}

// A step that chooses no day asks for no comparison, so this is optional.
fn delay_next_comparison(tab: BrowserTab, delay: Duration) {
  tab.set_network(:late_reply(delay), only: "results/find", optional: true)
}

// Returns the field, the heading and the address's query, once the replies are in.
fn settled(tab: BrowserTab) -> (Text, Text, Text) {
  wait(5s)
  (tab.value(field), tab.texts(css(".chosen h2"))[0], Text(tab.address().cut('?').1 else ""))
}

test "a date that's typed faster than the replies come is the one that's compared"
    with scenarios, test_tabs {
  set_time_limit(2m)
  play(() => {
    tab = comparing_14_april()
    _ = tab.bounding_box(field)  // This moves to Chromium, where a date is typed a part at a time.
    tab.focus(field)
    delay = each(200ms, 700ms)
    for key in "10032028".chars {
      delay_next_comparison(tab, delay)
      tab.press("{key}")
      wait(150ms)
    }

    expect settled(tab) == ("2028-10-03", "Tuesday, October 3, 2028", "day=2028-10-03")
  })
}

test "every press of the day before or after counts, without waiting for its reply"
    with scenarios, test_tabs {
  play(() => {
    tab = comparing_14_april()
    for button in List.filled(7, "The day after") + List.filled(2, "The day before") {
      delay_next_comparison(tab, 1s)
      tab.click(button)
      wait(200ms)
    }

    expect settled(tab) == ("2027-04-19", "Monday, April 19, 2027", "day=2027-04-19")
  })
}
