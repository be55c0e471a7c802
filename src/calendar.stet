// A region's dates with their labels, a year at a time.
import calls
import time { Date }
import server/backend { Now, User }
import ../share/dates { first_year, last_year }
import ./regions
import ./state { State }
import ./tagging { tagged }

pub type TaggedDay = tagging.TaggedDay

// `months` has each month's days, from January on.
pub data YearPage { year: Int, months: List<List<TaggedDay>> }

// With no `asked`, this gives the year that it is in the region.
export query year(user: User, db: State, now: Now, region_id: Text, asked: Int?) -> YearPage {
  shown = asked else regions.today_in(db.region(user, region_id).region, now).year
  if not (first_year <= shown <= last_year) {
    fail calls.not_found("The almanac runs from {first_year} to {last_year}.")
  }

  almanac = db.almanac(user, region_id)
  months = List.filled_by(12, index => {
    first = Date.of(shown, index + 1, 1) else panic("every month has a first day")
    first.through(first.year_month().last_day()).map(date => tagged(almanac, date))
  })

  YearPage { year: shown, months }
}
