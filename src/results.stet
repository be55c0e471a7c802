// The answer to "which past days are fit to compare with this one?", as the page shows it.
import time { Date }
import extra/data_table { Query, ServerPage }
import server/backend { Now, User }
import ../share/dates { Day }
import ./almanac { Almanac }
import ./comparison { Comparison, Objection, PastDay, Search }
import ./regions
import ./state { State }
import ./tagging { TaggedDay, tag_for, tagged }

// With no `day`, the question is about tomorrow.
pub data Question { region_id: Text, day: Day? = none, same_weekday: Bool = false }

// A day is `disrupted` if it has the right labels, and is left out for that alone.
pub type Verdict = fit | disrupted | different

pub data DayRow { date: Date, offset: Int, verdict: Verdict, reasons: List<Text> }

// The days on each side of the chosen date in one year. One that wasn't searched is none.
pub data Strip { key year: Int, days: List<DayRow?> }

const strip_reach = 28
const most_strips = 10

pub data Counts { fit: Int, disrupted: Int, different: Int }

pub data Results {
  chosen: TaggedDay,
  has_passed: Bool,
  counts: Counts,
  matches: ServerPage<DayRow>,
  left_out: ServerPage<DayRow>,
  strips: List<Strip>,
  years_without_holidays: List<Int>,
}

data Answer { almanac: Almanac, search: Search, found: Comparison }

fn answer(db: State, user: User, now: Moment, question: Question) -> Answer {
  region = db.region(user, question.region_id).region
  today = regions.today_in(region, now).day_number()
  search = Search {
    chosen: question.day else Date.from_day_number(today + 1),
    records_begin: region.records_begin.day_number(),
    today,
    same_weekday: question.same_weekday,
  }

  almanac = db.almanac(user, question.region_id)
  found = comparison.compare(almanac, search)
  Answer { almanac, search, found }
}

// Gives a page of each list. `only` narrows the days that were left out.
export query find(
  user: User,
  db: State,
  now: Now,
  question: Question,
  matches: Query,
  left_out: Query,
  only: Verdict?,
) -> Results {
  answered = answer(db, user, now, question)
  Answer { almanac, search, found } = answered
  disrupted = found.left_out.count(past => verdict_on(past) == :disrupted)
  narrowed = found.left_out.filter(past => only is none or only == verdict_on(past))
  Results {
    chosen: tagged(almanac, search.chosen),
    has_passed: search.chosen.day_number() < search.today,
    counts: Counts {
      fit: found.matches.size,
      disrupted,
      different: found.left_out.size - disrupted,
    },
    matches: answered.page(found.matches, matches),
    left_out: answered.page(narrowed, left_out),
    strips: answered.strips(),
    years_without_holidays: answered.years_without_holidays(),
  }
}

// Gives every day that was searched, the matches first, for a spreadsheet.
export query every_day(user: User, db: State, now: Now, question: Question) -> List<DayRow> {
  answered = answer(db, user, now, question)
  (answered.found.matches + answered.found.left_out).map(past => answered.row(past))
}

fn verdict_on(past: PastDay) -> Verdict {
  if past.objections.is_empty() { return :fit }
  if past.objections.all(it => it is :disrupted(_)) { :disrupted } else { :different }
}

fn Answer.page(self, days: [PastDay], query: Query) -> ServerPage<DayRow> {
  page = query.page_of(days)
  ServerPage { rows: page.rows.map(past => @row(past)), total: page.total, query: page.query }
}

fn Answer.row(self, past: PastDay) -> DayRow {
  DayRow {
    date: Date.from_day_number(past.day),
    offset: past.offset,
    verdict: verdict_on(past),
    reasons: past.objections.filter_map(objection => @reason(past.day, objection)),
  }
}

fn Answer.reason(self, day: Int, objection: Objection) -> Text? {
  match objection {
    :disrupted(name) => "Disrupted by {name}"

    // If only one of two days is a working day, the other's weekend or holiday already says so.
    :has(:working_day) | :lacks(:working_day) => none
    :has(:weekend) => "On a weekend"
    :lacks(:weekend) => "Not on a weekend"
    :has(:bridge_day) => "A bridge day"
    :lacks(:bridge_day) => "Not a bridge day"
    :has(:school_break) => "In a school break"
    :lacks(:school_break) => "Not in a school break"
    :has(holiday) => "A holiday: {tag_for(@almanac, day, holiday).text}"
    :lacks(holiday) => "Not {tag_for(@almanac, @search.chosen.day_number(), holiday).text}"
  }
}

// Returns the latest years in which any day near the chosen date was searched, newest first.
fn Answer.strips(self) -> List<Strip> {
  near = (@found.matches + @found.left_out).filter(past => past.offset.abs() <= strip_reach)
  var by_year = Map<Int, List<DayRow?>>()
  for past in near {
    // The year is the anniversary's, so late December may be on the next year's strip.
    year = year_of(past.day - past.offset)
    edit days = by_year.get_or_insert(year, List.filled(2 * strip_reach + 1, none))
    days[past.offset + strip_reach] = @row(past)
  }

  var strips = by_year.map((year, days) => Strip { year, days }).sorted_by(strip => -strip.year)
  strips.truncate(most_strips)
  strips
}

// A year that nobody has filled in looks like nothing but working days and weekends.
fn Answer.years_without_holidays(self) -> List<Int> {
  holidays = @almanac.periods.filter(it => it.kind == :holiday)
  filled = Set.of(holidays.map(it => year_of(it.first)))
  last_searched = min(@search.today, @search.chosen.day_number()) - 1
  var years = List<Int>()
  for year in year_of(@search.records_begin)..=year_of(last_searched) { years.push(year) }
  if not years.has(@search.chosen.year) { years.push(@search.chosen.year) }
  years.filter(year => not filled.has(year))
}

fn year_of(day: time.DayNumber) -> Int { Date.from_day_number(day).year }
