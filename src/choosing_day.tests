// Choosing the day on the comparison screen, while the server's replies are still on their way.
import random { Rng }
import test_tabs { BrowserTab, css }
import time { Date }
import server/scenarios { wait }
import ../share/examples { date, holiday }
import ../share/yearly { Month }
import ./helpers { add_confirmed, new_desk }
import ./main { play }

const field = "Day to compare"

fn comparing_14_april() -> BrowserTab {
  (ann, lead, north) = new_desk()
  _ = add_confirmed(lead, north, holiday("Ascension Day", "2027-05-06"))
  ann.open_tab("/regions/{north}?day=2027-04-14")
}

// A step that chooses no day asks for no comparison, so this is optional.
fn delay_next_comparison(tab: BrowserTab, delay: Duration) {
  tab.set_network(:late_reply(delay), only: "results/find", optional: true)
}

// Starts at the month. The keys' replies take each of `delays` in turn.
fn type_keys(tab: BrowserTab, keys: Str, delays: [Duration]) {
  _ = tab.bounding_box(field)  // This moves to Chromium, where a date is typed a part at a time.
  tab.focus(field)
  for i in 0..keys.size {
    delay_next_comparison(tab, delays[i % delays.size])
    tab.press(keys[i..i + 1])
    wait(150ms)
  }
}

// Returns the field, the heading and the address's query, once the replies are in.
fn settled(tab: BrowserTab) -> (Text, Text, Text) {
  wait(5s)
  (tab.value(field), tab.texts(css(".chosen h2"))[0], Text(tab.address().cut('?').1 else ""))
}

test "a date that's typed faster than the replies come is the one that's compared"
    with scenarios, test_tabs {
  set_time_limit(2m)
  play(() => {
    tab = comparing_14_april()
    type_keys(tab, "10032028", [each(200ms, 700ms)])
    expect settled(tab) == ("2028-10-03", "Tuesday, October 3, 2028", "day=2028-10-03")
  })
}

test "every press of the day before or after counts, without waiting for its reply"
    with scenarios, test_tabs {
  play(() => {
    tab = comparing_14_april()
    for button in List.filled(7, "The day after") + List.filled(2, "The day before") {
      delay_next_comparison(tab, 1s)
      tab.click(button)
      wait(200ms)
    }

    expect settled(tab) == ("2027-04-19", "Monday, April 19, 2027", "day=2027-04-19")
  })
}

test "every press of a list's Next counts too" with scenarios, test_tabs {
  play(() => {
    tab = comparing_14_april()
    (list, query) = each((".matches", "page=4"), (".left-out", "left_page=4"))
    for _ in 0..3 {
      delay_next_comparison(tab, 1s)
      tab.click(css("{list} nav button:last-child"))
      wait(200ms)
    }

    expect settled(tab).2 == "day=2027-04-14&{query}"
    expect tab.texts(css("{list} nav [aria-current]")) == ["4"]

    // A page that's past either end stands for the one at that end.
    tab.visit(tab.address().replace("page=4", "page=999"))
    expect tab.attribute(css("{list} nav button:nth-last-child(2)"), "aria-current") == "page"
    tab.visit(tab.address().replace("page=999", "page=-1"))
    expect tab.texts(css("{list} nav [aria-current]")) == ["1"]
  })
}

// ## Any choices, and any delays
// Starting a server is most of a run's work, so there are few runs, and each draws many rounds.

// Some replies come before the next step, and others are overtaken by later ones.
fn any_delay(edit rng: Rng) -> Duration { 10ms * (1 + rng.below(150)) }

// The first and last days are drawn often, since there's no stepping past them.
fn any_day(edit rng: Rng) -> Date {
  (first, last) = (date("1970-01-01").day_number(), date("2099-12-31").day_number())
  Date.from_day_number([first, last, first + rng.below(last - first)][min(rng.below(8), 2)])
}

fn is_comparing(tab: BrowserTab, day: Date) -> Bool {
  (typed, heading, _) = settled(tab)
  month = Month.all[day.month - 1].title
  typed == "{day}" and heading.ends_with(", {month} {day.day}, {day.year}")
}

type Move = day_after | day_before | type_day | then_too_late | coming_up | link | narrow

test "the day compared is the last valid one chosen, however late each reply is"
    with scenarios, test_tabs {
  set_time_limit(2m)
  play(() => {
    tab = comparing_14_april()
    var rng = random.new(each(0, 1, 2)), last_valid = date("2027-04-14")
    for _ in 0..20 {
      for _ in 0..=rng.below(4) {
        (move, typed) = (Move.all[rng.below(Move.all.size)], any_day(edit rng))
        delay_next_comparison(tab, any_delay(edit rng))
        match move {
          :day_after => tab.click("The day after")
          :day_before => tab.click("The day before")
          :type_day => tab.type(field, "{typed}")
          :then_too_late => {
            tab.type(field, "{typed}")
            tab.type(field, "2400-{typed.month.zero_pad(2)}-{typed.day.zero_pad(2)}")
          }
          :coming_up => tab.click("May 7 · Bridge day")
          :link => {
            tab.click("Compare")
            wait(2s)  // The old screen is the one in use until a link's own has come.
          }
          :narrow => tab.click(css("[role=switch]"))
        }

        chosen: Date? = match move {
          :day_after => last_valid.plus_days(1)
          :day_before => last_valid.plus_days(-1)
          :type_day | :then_too_late => typed
          :coming_up => date("2027-05-07")
          :link => date("2027-03-02")  // It asks about tomorrow.
          :narrow => none
        }

        if chosen is some(day) and 1970 <= day.year <= 2099 { last_valid = day }
        wait(150ms)
      }

      tab.focus("Add an entry")  // A date that was refused stays until its field is left.
      expect is_comparing(tab, last_valid)
    }
  })
}

test "any date can be typed a key at a time, however late each reply is" with scenarios, test_tabs {
  set_time_limit(2m)
  play(() => {
    tab = comparing_14_april()
    var rng = random.new(each(0, 1, 2))
    for _ in 0..3 {
      day = any_day(edit rng)
      keys = "{day.month.zero_pad(2)}{day.day.zero_pad(2)}{day.year}"
      type_keys(tab, keys, List.filled_by(keys.size, _ => any_delay(edit rng)))
      expect is_comparing(tab, day)
      tab.focus("Add an entry")
    }
  })
}
