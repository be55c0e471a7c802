// A region's dates with their labels, a year at a time.
import calls
import time { Date }
import server/backend { Now, User }
import ../share/dates { first_year, last_year }
import ../share/tags { Tag }
import ./regions
import ./state { State }
import ./tagging { tagged }

pub type TaggedDay = tagging.TaggedDay

// `months` has each month's days, from January on.
pub data YearPage { year: Int, months: List<List<TaggedDay>> }

const most_coming = 6

// Gives the next odd days, from tomorrow on for a year. Whatever lasts several days is listed once,
// on the first of them that's still to come.
export query coming(user: User, db: State, now: Now, region_id: Text) -> List<TaggedDay> {
  claim succeeds == (db.region_row(region_id) is not none)
  claim if succeeds {
    every day in result { day == tagged(db.almanac(user, region_id), day.date) }
  }

  almanac = db.almanac(user, region_id)
  today = regions.today_in(db.region(user, region_id).region, now)
  var found = List<TaggedDay>(), previous = List<Tag>()
  for ahead in 1..=366 {
    day = tagged(almanac, Date.from_day_number(today.day_number() + ahead))
    if day.tags.any(tag => tag.is_odd() and not previous.has(tag)) { found.push(day) }
    if found.size == most_coming { break }
    previous = day.tags
  }

  found
}

// With no `asked`, this gives the year that it is in the region.
export query year(user: User, db: State, now: Now, region_id: Text, asked: Int?) -> YearPage {
  claim if asked is some(number) {
    succeeds == (1970 <= number <= 2099 and db.region_row(region_id) is not none)
  }

  claim if succeeds {
    result.months.size == 12 and (asked is none or asked == result.year)
  }

  claim if succeeds {
    every index, days in result.months { is_whole_month(days, result.year, index + 1) }
  }

  claim if succeeds {
    every days in result.months {
      every day in days { day == tagged(db.almanac(user, region_id), day.date) }
    }
  }

  shown = asked else regions.today_in(db.region(user, region_id).region, now).year
  if not (first_year <= shown <= last_year) {
    fail calls.not_found("The almanac runs from {first_year} to {last_year}.")
  }

  almanac = db.almanac(user, region_id)
  months = List.filled_by(12, index => {
    first = Date.of(shown, index + 1, 1) else panic("every month has a first day")
    first.through(first.year_month().last_day()).map(date => tagged(almanac, date))
  })

  YearPage { year: shown, months }
}

spec fn is_whole_month(days: [TaggedDay], year_shown: Int, month: Int) -> Bool {
  days.size == time.month_length(year_shown, month) and every index, day in days {
    day.date.year == year_shown and day.date.month == month and day.date.day == index + 1
  }
}
