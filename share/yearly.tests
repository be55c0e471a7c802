import ./examples { fixed, from_easter, nth_weekday }

test "each pattern gives the dates that a printed calendar has" {
  expect "{fixed(25, :december).date_in(2027)}" == "2027-12-25"
  expect "{nth_weekday(:fourth, :thursday, :november).date_in(2029)}" == "2029-11-22"
  expect "{nth_weekday(:last, :monday, :may).date_in(2027)}" == "2027-05-31"
  expect "{nth_weekday(:last, :tuesday, :february).date_in(2028)}" == "2028-02-29"
  expect "{from_easter(1, :orthodox).date_in(2027)}" == "2027-05-03"
  expect "{from_easter(-2).date_in(2038)}" == "2038-04-23"

  // Simple formulas put these three a week late.
  expect [1981, 2049, 2076].map(year => "{from_easter(0).date_in(year)}")
    == ["1981-04-19", "2049-04-18", "2076-04-19"]
}

test "every weekday of every month is the one that's found by counting" {
  for year in 1970..=2099 {
    for index, month in Month.all {
      days = List.filled_by(31, it => it + 1).filter_map(day => Date.of(year, index + 1, day))
      for place, weekday in Weekday.all {
        found = days.filter(it => it.weekday() == place + 1)
        expect Nth.all.map(nth => nth_weekday(nth, weekday, month).date_in(year))
          == found[..4] + found[found.size - 1..]
      }
    }
  }
}

// These are the two methods in Meeus's Astronomical Algorithms, with his letters. Each counts the
// days from 22 March.
fn meeus_gregorian(year: Int) -> Int {
  (a, b, c) = (year % 19, year / 100, year % 100)
  h = (19 * a + b - b / 4 - (b - (b + 8) / 25 + 1) / 3 + 15) % 30
  l = (32 + 2 * (b % 4) + 2 * (c / 4) - h - c % 4) % 7
  h + l - 7 * ((a + 11 * h + 22 * l) / 451)
}

fn meeus_julian(year: Int) -> Int {
  d = (19 * (year % 19) + 15) % 30
  d + (2 * (year % 4) + 4 * (year % 7) - d + 34) % 7
}

test "every day around both Easters agrees with Meeus, in every year" {
  for year in 1970..=2099 {
    start = day_of(year, :march, 22)
    for days in -70..=70 {
      expect start.plus_days(meeus_gregorian(year) + days) == from_easter(days).date_in(year)
      expect start.plus_days(meeus_julian(year) + 13 + days)
        == from_easter(days, :orthodox).date_in(year)
    }
  }
}
