// The day off that a yearly holiday may give when it falls on a weekend.
import calls { Edit }
import time { Date }
import server/scenarios
import ../share/details { Details }
import ../share/examples { date, every_year, fixed, holiday, shifted }
import ../share/region { Region, Weekend }
import ../share/yearly { DayOff, Month }
import ./almanac { Almanac }
import ./calendar
import ./comparison { Search, compare }
import ./helpers {
  add_confirmed, almanac_of, entry_of, labels_on, new_desk, plain_is_weekend, seen_now, send_entry,
}
import ./main { play }
import ./regions
import ./review
import ./state { Entry }
import ./tagging { tagged }

// Where in May 2027 the day off for Sunday the 16th lands, if only Sundays are weekend days.
fn days_off_among(holidays: [Int], choice: DayOff) -> List<Int> {
  var all = holidays.map(day => holiday("Fair", "2027-05-{day.zero_pad(2)}"))
  all.push(every_year("Feast", fixed(16, :may, choice)))
  almanac = almanac_of(all, :sunday_only)
  may = date("2027-05-01").through(date("2027-05-31"))
  may
    .filter(it => almanac.labels(it.day_number()).has(:holiday("feastobserved")))
    .map(it => Int(it.day))
}

test "a tie goes to the later day, and there's no day off beyond seven days" {
  expect days_off_among([], each(:next, :nearest)) == [17] and days_off_among([], :no).is_empty()
  expect days_off_among([17], :nearest) == [15] and days_off_among([17], :next) == [18]
  expect days_off_among([17, 18, 19, 20, 21, 22], :next).is_empty()
  expect days_off_among([11, 12, 13, 14, 15, 17, 18, 19, 20, 21, 22], :nearest) == [10]
  expect days_off_among([10, 11, 12, 13, 14, 15, 17, 18, 19, 20, 21, 22], :nearest).is_empty()
}

test "a day off makes way for a holiday that's confirmed, and not for one that waits"
    with scenarios {
  play(() => {
    (ann, lead, north) = new_desk()
    _ = add_confirmed(lead, north, every_year("Christmas Day", fixed(25, :december, :next)))
    boxing_day = send_entry(ann, north, every_year("Boxing Day", fixed(26, :december, :next))).id
    expect labels_on(ann, north, "2022-12-26") == "Christmas Day (observed)"
    expect labels_on(ann, north, "2022-12-27") == "Working day"

    lead.send(Server.review.confirm(seen_now(lead, boxing_day)))
    expect labels_on(ann, north, "2022-12-26") == "Boxing Day"
    expect labels_on(ann, north, "2022-12-27") == "Christmas Day (observed)"
    expect labels_on(ann, north, "2027-12-25") == "Christmas Day, Weekend"
    expect labels_on(ann, north, "2027-12-27") == "Christmas Day (observed)"
    expect labels_on(ann, north, "2027-12-28") == "Boxing Day (observed)"

    before = ann.send(Server.calendar.year(north, 2027))
    _ = add_confirmed(lead, north, holiday("Christmas Day (observed)", "2027-12-27"))
    expect ann.send(Server.calendar.year(north, 2027)) == before
  })
}

test "the nearest day off may be in the year before, and follows the weekend" with scenarios {
  play(() => {
    (ann, lead, north) = new_desk()
    _ = add_confirmed(lead, north, every_year("New Year's Day", fixed(1, :january, :nearest)))
    for day in ["2027-12-31", "2023-01-02"] {
      expect labels_on(ann, north, day) == "New Year's Day (observed)"
    }

    was = lead.send(Server.regions.one(north)).region
    changed = Region { ..was, weekend: :friday_and_saturday }
    _ = lead.send(Server.regions.update(north, Edit.of(was, changed)))
    expect labels_on(ann, north, "2028-01-02") == "New Year's Day (observed)"
    expect labels_on(ann, north, "2027-12-31") == "Weekend"
    expect labels_on(ann, north, "2023-01-02") == "Working day"
  })
}

test "of two holidays on one date, the one that was entered first chooses first" with scenarios {
  play(() => {
    (ann, lead, north) = new_desk()
    older = send_entry(ann, north, every_year("Workers' Day", fixed(1, :may, :next))).id
    _ = add_confirmed(lead, north, every_year("Constitution Day", fixed(1, :may, :next)))
    lead.send(Server.review.confirm(seen_now(lead, older)))
    expect labels_on(ann, north, "2027-05-03") == "Workers' Day (observed)"
    expect labels_on(ann, north, "2027-05-04") == "Constitution Day (observed)"
  })
}

// ## A plain version, written from NOTES.md
// Its holidays crowd around New Year, so that they often want the same day off.

table Name       | text: Str {
  feast          | "Feast"
  fast           | "Fast"
  feast_observed | "Feast (observed)"
}

type Nudge = Int where -4 <= it <= 4
type DrawnYear = Int where 2021 <= it <= 2023

// It's yearly, from 2021 to 2023, unless it's `only_in` one year.
data Drawn { name: Name, nudge: Nudge, day_off: DayOff, only_in: DrawnYear?, is_waiting: Bool }

fn Drawn.dates(self) -> List<Date> {
  sample = shifted(date("2022-01-01"), @nudge)
  years = [2021, 2022, 2023].filter(year => @only_in is none or @only_in == year)
  years.filter_map(year => Date.of(year, sample.month, sample.day))
}

fn Drawn.entry(self) -> Entry {
  first = @dates()[0]
  details = if @only_in is none {
    every_year(@name.text, fixed(first.day, Month.all[first.month - 1], @day_off), 2021, 2023)
  } else {
    holiday(@name.text, "{first}")
  }

  entry_of(details, if @is_waiting { :waiting } else { :confirmed })
}

// The store refuses a second open entry for a holiday's name and date.
fn without_duplicates(drawn: [Drawn]) -> List<Drawn> {
  var kept = List<Drawn>()
  for it in drawn {
    if not kept.any(
      other => other.name == it.name and other.dates().any(day => it.dates().has(day))
    ) {
      kept.push(it)
    }
  }

  kept
}

fn as_single_holidays(drawn: [Drawn], weekend: Weekend) -> List<Details> {
  confirmed = drawn.filter(it => not it.is_waiting)
  holidays = confirmed.flat_map(it => it.dates().map(day => (day, Text(it.name.text))))
  var days_off = List<(Date, Text)>()
  for day in Set.of(holidays.map(it => it.0)).into_list().sorted() {
    for it in confirmed {
      if it.only_in is not none
          or it.day_off == :no
          or not it.dates().has(day)
          or not plain_is_weekend(weekend, day) {
        continue
      }

      name = "{it.name.text} (observed)"
      free = shifted(day, if it.day_off == :next { 1 } else { -7 })
        .through(shifted(day, 7))
        .filter(other => {
          not plain_is_weekend(weekend, other)
            and not days_off.any(taken => taken.0 == other)
            and not holidays.any(named => named.0 == other and named.1 != name)
        })

      by_nearness = free.reversed().sorted_by(other => time.days_between(day, other).abs())
      if by_nearness.first() is some(best) { days_off.push((best, name)) }
    }
  }

  Set.of(holidays + days_off).into_list().map(((day, name)) => holiday(name, "{day}"))
}

test "yearly holidays give the labels and comparisons that single ones would" (
  drawn: List<Drawn>,
  weekend: Weekend,
  nudge: Nudge,
) {
  set_time_limit(2m)
  kept = without_duplicates(drawn)
  (real, plain) = (
    Almanac(weekend, kept.map(it => it.entry())),
    almanac_of(as_single_holidays(kept, weekend), weekend),
  )
  for day in date("2020-12-01").through(date("2024-01-31")) {
    tags = tagged(real, day).tags
    expect tags == tagged(plain, day).tags and Set.of(tags).size == tags.size
  }

  search = Search {
    chosen: shifted(date("2023-01-01"), nudge),
    records_begin: date("2020-12-01").day_number(),
    today: date("2022-02-01").day_number(),
  }

  expect compare(real, search) == compare(plain, search)
}

test "the bridge days that are foreseen are those that confirming makes" (
  drawn: List<Drawn>,
  weekend: Weekend,
) {
  set_time_limit(2m)
  var all = without_duplicates(drawn).map(it => it.entry())
  place = all.find_where(it => it.status == :waiting) else return
  before = Almanac(weekend, all)
  told = before.bridges_made_by(all[place], place)
  all[place].status = :confirmed
  after = Almanac(weekend, all)
  expect told == date("2020-12-01").through(date("2024-01-31")).filter(it => {
    after.labels(it.day_number()).has(:bridge_day)
      and not before.labels(it.day_number()).has(:bridge_day)
  })
}
