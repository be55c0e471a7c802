// When a holiday that comes every year falls.
import time { Date }
import ./dates { Day, Year }

// February has no 29th here, since most years don't.
pub table Month | title: Str  | days: Int {
  january       | "January"   | 31
  february      | "February"  | 28
  march         | "March"     | 31
  april         | "April"     | 30
  may           | "May"       | 31
  june          | "June"      | 30
  july          | "July"      | 31
  august        | "August"    | 31
  september     | "September" | 30
  october       | "October"   | 31
  november      | "November"  | 30
  december      | "December"  | 31
}

pub table Weekday | title: Str {
  monday          | "Monday"
  tuesday         | "Tuesday"
  wednesday       | "Wednesday"
  thursday        | "Thursday"
  friday          | "Friday"
  saturday        | "Saturday"
  sunday          | "Sunday"
}

pub table Church | title: Str {
  western        | "Western"
  orthodox       | "Orthodox"
}

pub type Nth = first | second | third | fourth | last
pub type Side = before | after

// Which free day is given off when the date falls on a weekend.
pub type DayOff = no | next | nearest

pub type DaysFromEaster = Int where 0 <= it <= 70, "Enter from 0 to 70 days."

pub data FixedDate { day: Int, month: Month = :january, day_off: DayOff = :no }
  where 1 <= day <= month.days, "Choose a date that every year has."

pub data NthWeekday { nth: Nth = :first, weekday: Weekday = :monday, month: Month = :january }
pub data FromEaster { days: DaysFromEaster, side: Side = :after, church: Church = :western }

pub type Pattern = fixed(FixedDate) | weekday(NthWeekday) | easter(FromEaster)

// `left_out` has the years in which a confirmed single entry had its name and date already.
pub data Yearly { pattern: Pattern, first_year: Year, last_year: Year, left_out: List<Year> = [] }
  where first_year <= last_year

// The years that a lead retracts.
pub type Years = only(Year) | onward(Year)

pub fn Years.has(self, year: Int) -> Bool {
  match self {
    :only(it) => year == it
    :onward(it) => year >= it
  }
}

// Returns none for a year in which it gives no date. Here and below, `retracted` has the years that
// a lead has taken from it.
pub fn Yearly.date_in(self, year: Int, retracted: [Year]) -> Day? {
  claim every date: Date {
    (result == date) == (date.year == year and @gives(date, retracted))
  }

  if not (@first_year <= year <= @last_year) or @left_out.has(year) or retracted.has(year) {
    return none
  }

  @pattern.date_in(year)
}

pub fn Yearly.dates(self, retracted: [Year]) -> List<Day> {
  claim every date: Day { result.has(date) == @gives(date, retracted) }

  @years().filter_map(year => @date_in(year, retracted))
}

pub fn Yearly.years(self) -> List<Year> {
  claim every year: Year { result.has(year) == (@first_year <= year <= @last_year) }

  List.filled_by(@last_year - @first_year + 1, since => @first_year + since)
}

// Returns the years that it left out, and in which `corrected` falls on the same date.
pub fn Yearly.left_out_under(self, corrected: Pattern) -> List<Year> {
  @left_out.filter(year => @pattern.date_in(year) == corrected.date_in(year))
}

pub fn Yearly.years_in_words(self) -> Text {
  if @first_year == @last_year { "{@first_year} only" } else { "{@first_year} to {@last_year}" }
}

pub fn Pattern.in_words(self) -> Text {
  match self {
    :fixed(it) => "{it.day} {it.month.title}"
    :weekday(it) => "The {it.nth.name} {it.weekday.title} of {it.month.title}"
    :easter(it) if it.days == 0 => "{it.church.title} Easter Sunday"
    :easter(it) => "{it.days.with_noun("day", "days")} {it.side.name} {it.church.title} Easter"
  }
}

pub fn Pattern.day_off(self) -> DayOff {
  if self is :fixed(it) { it.day_off } else { :no }
}

pub fn Pattern.date_in(self, year: Year) -> Day {
  claim result.year == year
  claim match self {
    :fixed(it) => result.month == Int(it.month) + 1 and result.day == it.day
    :weekday(it) => result.month == Int(it.month) + 1
      and result.weekday() == Int(it.weekday) + 1
      and is_in_week(result, it.nth)
    :easter(it) => result.day_number() - easter_sunday(it.church, year).day_number()
      == if it.side == :before { -it.days } else { it.days }
  }

  match self {
    :fixed(it) => day_of(year, it.month, it.day)
    :weekday(it) => {
      first = day_of(year, it.month, 1)
      earliest = 1 + (Int(it.weekday) + 1 - first.weekday()).floor_mod(7)
      weeks = if it.nth == :last {
        (first.year_month().last_day().day - earliest) / 7
      } else {
        Int(it.nth)
      }

      day_of(year, it.month, earliest + 7 * weeks)
    }
    :easter(it) => {
      sunday = easter_sunday(it.church, year).day_number()
      Date.from_day_number(if it.side == :after { sunday + it.days } else { sunday - it.days })
    }
  }
}

fn day_of(year: Year, month: Month, day: Int) -> Day {
  Date.of(year, Int(month) + 1, day) else panic("that month has that day")
}

// Easter is the first Sunday after the full moon that the church's tables put on or after 21 March.
fn easter_sunday(church: Church, year: Year) -> Date {
  claim result.year == year and result.weekday() == 7
  claim day_of(year, :march, 22) <= result <= day_of(year, :may, 9)

  cycle = year % 19
  full_moon = match church {
    :western => {
      // These are the Gregorian tables for 1900 to 2199, whose two latest moons come a day early.
      days = (19 * cycle + 24) % 30
      day_of(year, :march, 21).day_number() + if days >= 28 { days - 1 } else { days }
    }

    // From 1900 to 2099, the Julian 21 March is our 3 April.
    :orthodox => day_of(year, :april, 3).day_number() + (19 * cycle + 15) % 30
  }

  Date.from_day_number(full_moon + 7 - Date.from_day_number(full_moon).weekday() % 7)
}

// ## What the claims mean

pub spec fn Yearly.gives(self, date: Date, retracted: [Year]) -> Bool {
  @first_year <= date.year <= @last_year
    and not @left_out.has(date.year)
    and not retracted.has(date.year)
    and @pattern.date_in(date.year) == date
}

spec fn is_in_week(date: Date, nth: Nth) -> Bool {
  match nth {
    :first => date.day <= 7
    :second => 8 <= date.day <= 14
    :third => 15 <= date.day <= 21
    :fourth => 22 <= date.day <= 28
    :last => date.day + 7 > time.month_length(date.year, date.month)
  }
}
