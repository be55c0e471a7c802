// Plain values for any test to use. The helpers that call the server are in src/helpers.tests.
import time { Date }
import ./dates { Year }
import ./details { Details, Repeat }
import ./region { Region }
import ./yearly { Church, DayOff, FixedDate, FromEaster, Month, Nth, NthWeekday, Pattern, Weekday }

pub fn date(text: Str) -> Date { Date.parse(text) else panic("that isn't a date") }

pub fn shifted(day: Date, days: Int) -> Date { day.plus_days(days) else panic("that's in range") }

// Its weekend is Saturday and Sunday. A comparison searches back to `records_begin`, so a test
// passes another date only if its answer depends on that.
pub fn region_named(name: Str, records_begin: Str = "2022-01-01") -> Region {
  Region { name, time_zone: "Europe/Berlin", records_begin: date(records_begin) }
}

// ## Entries, as someone types them

pub fn holiday(name: Str, day: Str) -> Details {
  Details { kind: :holiday, name, first: date(day) }
}

pub fn school_break(name: Str, first: Str, last: Str) -> Details {
  Details { kind: :school_break, name, first: date(first), last: date(last) }
}

pub fn disruption(name: Str, first: Str, last: Str) -> Details {
  Details { kind: :disruption, name, first: date(first), last: date(last) }
}

pub fn every_year(
  name: Str,
  pattern: Pattern,
  first_year: Year = 2022,
  last_year: Year? = none,
) -> Details {
  Details { name, yearly: Repeat { pattern, first_year, last_year } }
}

pub fn fixed(day: Int, month: Month, day_off: DayOff = :no) -> Pattern {
  :fixed(FixedDate { day, month, day_off })
}

pub fn nth_weekday(nth: Nth, weekday: Weekday, month: Month) -> Pattern {
  :weekday(NthWeekday { nth, weekday, month })
}

pub fn from_easter(days: Int, church: Church = :western) -> Pattern {
  :easter(FromEaster { days: days.abs(), side: if days < 0 { :before } else { :after }, church })
}

// The rows that README.md has a newcomer paste.
pub const sample: [u8] = embed "../sample/entries.csv"
