import ../share/details { Details }
import ../share/entry { Status }
import ../share/examples { date, disruption, every_year, fixed, holiday, school_break, shifted }
import ../share/yearly { Month }
import ./comparison { Search, compare }
import ./helpers { almanac_of, entry_of, plain_is_weekend }
import ./tagging { tagged }

// The bridge days in May 2027, which begins on a Saturday.
fn bridges(holidays: [Int], weekend: Weekend = :saturday_and_sunday) -> List<Int> {
  almanac = almanac_of(holidays.map(day => holiday("Feast", "2027-05-{day.zero_pad(2)}")), weekend)
  may = date("2027-05-01").through(date("2027-05-31"))
  may.filter(it => almanac.labels(it.day_number()).has(:bridge_day)).map(it => Int(it.day))
}

test "a working day between a holiday and a weekend is a bridge day" {
  expect bridges([6]) == [7]       // Thursday
  expect bridges([11]) == [10]     // Tuesday
  expect bridges([9, 11]) == [10]  // The Sunday is a holiday, and still part of the weekend.
}

test "no other day is a bridge day" {
  expect bridges([each(3, 5, 7, 8, 9)]).is_empty()  // Monday, Wednesday, and Friday to Sunday
  expect bridges([6, 7]).is_empty()                 // The Friday is a holiday itself.
  expect bridges([10, 12]).is_empty()               // The Tuesday is between two holidays.
}

test "bridge days follow the region's own weekend" {
  expect bridges([5, 10], :friday_and_saturday) == [6, 9]
  expect bridges([4, 9], :thursday_and_friday) == [5, 8]
  expect bridges([6, 14], :sunday_only) == [15]
  expect bridges([5, 16], :friday_only) == [6, 15]
  expect bridges([6, 17], :saturday_only) == [7, 16]
}

test "a bridge reaches across New Year" {
  almanac = almanac_of([holiday("New Year's Day", "2030-01-01")])
  expect almanac.labels(date("2029-12-31").day_number()) == [:working_day, :bridge_day]
}

fn foreseen(confirmed: [Details], waiting: Details) -> List<Date> {
  almanac_of(confirmed).bridges_made_by(entry_of(waiting, :waiting), confirmed.size)
}

test "a lead is told only of the bridge days that an entry would add" {
  ascension = holiday("Ascension Day", "2027-05-06")
  expect foreseen([], ascension) == [date("2027-05-07")]
  expect foreseen([holiday("St George", "2027-05-06")], ascension).is_empty()
  expect foreseen([], disruption("Storm", "2027-05-06", "2027-05-06")).is_empty()

  // This pushes the day off for Saturday 1 May on to the Thursday.
  confirmed = [
    every_year("May Day", fixed(1, :may, :next)),
    holiday("Fair", "2027-05-03"),
    holiday("Fair", "2027-05-04"),
  ]
  expect foreseen(confirmed, holiday("Fair", "2027-05-05")) == [date("2027-05-07")]
}

test "a day has every label that applies, and a disruption isn't one" {
  almanac = almanac_of([
    holiday("May Day", "2027-05-01"),
    holiday("Saint Joseph", "2027-05-01"),
    school_break("Spring", "2027-05-01", "2027-05-03"),
    school_break("Spring, for primary schools", "2027-04-30", "2027-05-03"),
    disruption("Storm", "2027-05-04", "2027-05-04"),
  ])

  expect almanac.labels(date("2027-05-01").day_number())
    == [:holiday("mayday"), :holiday("saintjoseph"), :weekend, :school_break]
  expect almanac.labels(date(each("2027-04-30", "2027-05-03")).day_number())
    == [:working_day, :school_break]
  expect almanac.labels(date(each("2027-04-29", "2027-05-04")).day_number()) == [:working_day]
}

test "an entry that isn't confirmed gives no label" {
  status: Status = each(:waiting, :rejected, :withdrawn, :retracted)
  almanac =
    Almanac(:saturday_and_sunday, [entry_of(holiday("Ascension Day", "2027-05-06"), status)])
  expect almanac.labels(date(each("2027-05-06", "2027-05-07")).day_number()) == [:working_day]
}

// ## Days off

// Where in May 2027 the day off for Sunday the 16th lands, if only Sundays are weekend days.
fn days_off_among(holidays: [Int], choice: DayOff) -> List<Int> {
  var all = holidays.map(day => holiday("Fair", "2027-05-{day.zero_pad(2)}"))
  all.push(every_year("Feast", fixed(16, :may, choice)))
  almanac = almanac_of(all, :sunday_only)
  may = date("2027-05-01").through(date("2027-05-31"))
  may
    .filter(it => almanac.labels(it.day_number()).has(:holiday("feastobserved")))
    .map(it => Int(it.day))
}

test "a tie goes to the later day, and there's no day off beyond seven days" {
  expect days_off_among([], each(:next, :nearest)) == [17] and days_off_among([], :no).is_empty()
  expect days_off_among([17], :nearest) == [15] and days_off_among([17], :next) == [18]
  expect days_off_among([17, 18, 19, 20, 21, 22], :next).is_empty()
  expect days_off_among([11, 12, 13, 14, 15, 17, 18, 19, 20, 21, 22], :nearest) == [10]
  expect days_off_among([10, 11, 12, 13, 14, 15, 17, 18, 19, 20, 21, 22], :nearest).is_empty()
}

// ## A plain version, written from the rules for days off in NOTES.md
// Its holidays crowd around New Year, so that they often want the same day off.

table Name       | text: Str {
  feast          | "Feast"
  fast           | "Fast"
  feast_observed | "Feast (observed)"
}

type Nudge = Int where -4 <= it <= 4
type DrawnYear = Int where 2021 <= it <= 2023

// It's yearly, from 2021 to 2023, unless it's `only_in` one year.
data Drawn { name: Name, nudge: Nudge, day_off: DayOff, only_in: DrawnYear?, is_waiting: Bool }

fn Drawn.dates(self) -> List<Date> {
  sample = shifted(date("2022-01-01"), @nudge)
  years = [2021, 2022, 2023].filter(year => @only_in is none or @only_in == year)
  years.filter_map(year => Date.of(year, sample.month, sample.day))
}

fn Drawn.entry(self) -> Entry {
  first = @dates()[0]
  details = if @only_in is none {
    every_year(@name.text, fixed(first.day, Month.all[first.month - 1], @day_off), 2021, 2023)
  } else {
    holiday(@name.text, "{first}")
  }

  entry_of(details, if @is_waiting { :waiting } else { :confirmed })
}

// The store refuses a second open entry for a holiday's name and date.
fn without_duplicates(drawn: [Drawn]) -> List<Drawn> {
  var kept = List<Drawn>()
  for it in drawn {
    if not kept.any(
      other => other.name == it.name and other.dates().any(day => it.dates().has(day))
    ) {
      kept.push(it)
    }
  }

  kept
}

fn as_single_holidays(drawn: [Drawn], weekend: Weekend) -> List<Details> {
  confirmed = drawn.filter(it => not it.is_waiting)
  holidays = confirmed.flat_map(it => it.dates().map(day => (day, Text(it.name.text))))
  var days_off = List<(Date, Text)>()
  for day in Set.of(holidays.map(it => it.0)).into_list().sorted() {
    for it in confirmed {
      if it.only_in is not none
          or it.day_off == :no
          or not it.dates().has(day)
          or not plain_is_weekend(weekend, day) {
        continue
      }

      name = "{it.name.text} (observed)"
      free = shifted(day, if it.day_off == :next { 1 } else { -7 })
        .through(shifted(day, 7))
        .filter(other => {
          not plain_is_weekend(weekend, other)
            and not days_off.any(taken => taken.0 == other)
            and not holidays.any(named => named.0 == other and named.1 != name)
        })

      by_nearness = free.reversed().sorted_by(other => time.days_between(day, other).abs())
      if by_nearness.first() is some(best) { days_off.push((best, name)) }
    }
  }

  Set.of(holidays + days_off).into_list().map(((day, name)) => holiday(name, "{day}"))
}

test "yearly holidays give the labels and comparisons that single ones would" (
  drawn: List<Drawn>,
  weekend: Weekend,
  nudge: Nudge,
) {
  set_time_limit(2m)
  kept = without_duplicates(drawn)
  (real, plain) = (
    Almanac(weekend, kept.map(it => it.entry())),
    almanac_of(as_single_holidays(kept, weekend), weekend),
  )
  for day in date("2020-12-01").through(date("2024-01-31")) {
    tags = tagged(real, day).tags
    expect tags == tagged(plain, day).tags and Set.of(tags).size == tags.size
  }

  search = Search {
    chosen: shifted(date("2023-01-01"), nudge),
    records_begin: date("2020-12-01").day_number(),
    today: date("2022-02-01").day_number(),
  }

  expect compare(real, search) == compare(plain, search)
}

test "the bridge days that are foreseen are those that confirming makes" (
  drawn: List<Drawn>,
  weekend: Weekend,
) {
  set_time_limit(2m)
  var all = without_duplicates(drawn).map(it => it.entry())
  place = all.find_where(it => it.status == :waiting) else return
  before = Almanac(weekend, all)
  told = before.bridges_made_by(all[place], place)
  all[place].status = :confirmed
  after = Almanac(weekend, all)
  expect told == date("2020-12-01").through(date("2024-01-31")).filter(it => {
    after.labels(it.day_number()).has(:bridge_day)
      and not before.labels(it.day_number()).has(:bridge_day)
  })
}
