import ../share/details { Details }
import ../share/entry { Status }
import ../share/examples { date, disruption, every_year, fixed, holiday, school_break }
import ./helpers { almanac_of, entry_of }

// The bridge days in May 2027, which begins on a Saturday.
fn bridges(holidays: [Int], weekend: Weekend = :saturday_and_sunday) -> List<Int> {
  almanac = almanac_of(holidays.map(day => holiday("Feast", "2027-05-{day.zero_pad(2)}")), weekend)
  may = date("2027-05-01").through(date("2027-05-31"))
  may.filter(it => almanac.labels(it.day_number()).has(:bridge_day)).map(it => Int(it.day))
}

test "a working day between a holiday and a weekend is a bridge day" {
  expect bridges([6]) == [7]       // Thursday
  expect bridges([11]) == [10]     // Tuesday
  expect bridges([9, 11]) == [10]  // The Sunday is a holiday, and still part of the weekend.
}

test "no other day is a bridge day" {
  expect bridges([each(3, 5, 7, 8, 9)]).is_empty()  // Monday, Wednesday, and Friday to Sunday
  expect bridges([6, 7]).is_empty()                 // The Friday is a holiday itself.
  expect bridges([10, 12]).is_empty()               // The Tuesday is between two holidays.
}

test "bridge days follow the region's own weekend" {
  expect bridges([5, 10], :friday_and_saturday) == [6, 9]
  expect bridges([4, 9], :thursday_and_friday) == [5, 8]
  expect bridges([6, 14], :sunday_only) == [15]
  expect bridges([5, 16], :friday_only) == [6, 15]
  expect bridges([6, 17], :saturday_only) == [7, 16]
}

test "a bridge reaches across New Year" {
  almanac = almanac_of([holiday("New Year's Day", "2030-01-01")])
  expect almanac.labels(date("2029-12-31").day_number()) == [:working_day, :bridge_day]
}

fn foreseen(confirmed: [Details], waiting: Details) -> List<Date> {
  almanac_of(confirmed).bridges_made_by(entry_of(waiting, :waiting), confirmed.size)
}

test "a lead is told only of the bridge days that an entry would add" {
  ascension = holiday("Ascension Day", "2027-05-06")
  expect foreseen([], ascension) == [date("2027-05-07")]
  expect foreseen([holiday("St George", "2027-05-06")], ascension).is_empty()
  expect foreseen([], disruption("Storm", "2027-05-06", "2027-05-06")).is_empty()

  // This pushes the day off for Saturday 1 May on to the Thursday.
  confirmed = [
    every_year("May Day", fixed(1, :may, :next)),
    holiday("Fair", "2027-05-03"),
    holiday("Fair", "2027-05-04"),
  ]
  expect foreseen(confirmed, holiday("Fair", "2027-05-05")) == [date("2027-05-07")]
}

test "a day has every label that applies, and a disruption isn't one" {
  almanac = almanac_of([
    holiday("May Day", "2027-05-01"),
    holiday("Saint Joseph", "2027-05-01"),
    school_break("Spring", "2027-05-01", "2027-05-03"),
    school_break("Spring, for primary schools", "2027-04-30", "2027-05-03"),
    disruption("Storm", "2027-05-04", "2027-05-04"),
  ])

  expect almanac.labels(date("2027-05-01").day_number())
    == [:holiday("mayday"), :holiday("saintjoseph"), :weekend, :school_break]
  expect almanac.labels(date(each("2027-04-30", "2027-05-03")).day_number())
    == [:working_day, :school_break]
  expect almanac.labels(date(each("2027-04-29", "2027-05-04")).day_number()) == [:working_day]
}

test "an entry that isn't confirmed gives no label" {
  status: Status = each(:waiting, :rejected, :withdrawn, :retracted)
  almanac =
    Almanac(:saturday_and_sunday, [entry_of(holiday("Ascension Day", "2027-05-06"), status)])
  expect almanac.labels(date(each("2027-05-06", "2027-05-07")).day_number()) == [:working_day]
}
