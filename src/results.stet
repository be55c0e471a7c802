// The answer to "which past days are fit to compare with this one?", as the page shows it.
import time { Date }
import extra/data_table { Query, ServerPage }
import server/backend { Now, User }
import ../share/dates { Day }
import ../share/region { Region }
import ./almanac { Almanac }
import ./comparison { Comparison, Objection, PastDay, Search }
import ./regions
import ./state { State }
import ./tagging { TaggedDay, tag_for, tagged }

// With no `day`, the question is about tomorrow.
pub data Question { region_id: Text, day: Day? = none, same_weekday: Bool = false }

// A day is `disrupted` if it has the right labels, and is left out for that alone.
pub type Verdict = fit | disrupted | different

pub data DayRow { date: Date, offset: Int, verdict: Verdict, reasons: List<Text> }

// The days on each side of the chosen date in one year. One that wasn't searched is none.
pub data Strip { key year: Int, days: List<DayRow?> }

const strip_reach = 28
const most_strips = 10

pub data Counts { fit: Int, disrupted: Int, different: Int }

pub data Results {
  chosen: TaggedDay,
  has_passed: Bool,
  counts: Counts,
  matches: ServerPage<DayRow>,
  left_out: ServerPage<DayRow>,
  strips: List<Strip>,
  years_without_holidays: List<Int>,
}

data Answer { almanac: Almanac, search: Search, found: Comparison }

fn answer(db: State, user: User, now: Moment, question: Question) -> Answer {
  claim succeeds == (db.region_row(question.region_id) is not none)
  claim if succeeds {
    result.almanac == db.almanac(user, question.region_id)
      and db.region_row(question.region_id) is some(asked_about)
      and asks(question, asked_about, now, result.search)
      and result.found == comparison.compare(result.almanac, result.search)
  }

  claim if succeeds {
    every past in result.found.matches {
      is_safe_to_offer(db, result.almanac, now, question, Date.from_day_number(past.day))
    }
  }

  region = db.region(user, question.region_id).region
  today = regions.today_in(region, now).day_number()
  search = Search {
    chosen: question.day else Date.from_day_number(today + 1),
    records_begin: region.records_begin.day_number(),
    today,
    same_weekday: question.same_weekday,
  }

  almanac = db.almanac(user, question.region_id)
  found = comparison.compare(almanac, search)
  Answer { almanac, search, found }
}

// Gives a page of each list. `only` narrows the days that were left out.
export query find(
  user: User,
  db: State,
  now: Now,
  question: Question,
  matches: Query,
  left_out: Query,
  only: Verdict?,
) -> Results {
  spec asked = answer(db, user, now, question)
  spec wanted = asked.found.left_out.filter(past => only is none or only == verdict_on(past))
  claim succeeds == (db.region_row(question.region_id) is not none)
  claim if succeeds {
    result.chosen == tagged(asked.almanac, asked.search.chosen)
      and is_page_of(result.matches, matches, asked.found.matches)
      and is_page_of(result.left_out, left_out, wanted)
      and result.strips.all(strip => is_drawn_from(strip.days, asked.found))
  }

  claim if succeeds {
    result.counts.fit == asked.found.matches.size
      and result.counts.disrupted
        == asked.found.left_out.count(past => verdict_on(past) == :disrupted)
      and result.counts.different
        == asked.found.left_out.count(past => verdict_on(past) == :different)
  }

  claim if succeeds {
    every row in result.matches.rows {
      is_safe_to_offer(db, asked.almanac, now, question, row.date)
    }
  }

  claim if succeeds {
    every row in result.left_out.rows { not row.reasons.is_empty() }
  }

  answered = answer(db, user, now, question)
  Answer { almanac, search, found } = answered
  disrupted = found.left_out.count(past => verdict_on(past) == :disrupted)
  narrowed = found.left_out.filter(past => only is none or only == verdict_on(past))
  Results {
    chosen: tagged(almanac, search.chosen),
    has_passed: search.chosen.day_number() < search.today,
    counts: Counts {
      fit: found.matches.size,
      disrupted,
      different: found.left_out.size - disrupted,
    },
    matches: answered.page(found.matches, matches),
    left_out: answered.page(narrowed, left_out),
    strips: answered.strips(),
    years_without_holidays: answered.years_without_holidays(),
  }
}

// Gives every day that was searched, the matches first, for a spreadsheet.
export query every_day(user: User, db: State, now: Now, question: Question) -> List<DayRow> {
  spec found = answer(db, user, now, question).found
  claim succeeds == (db.region_row(question.region_id) is not none)
  claim if succeeds { show_each(result, found.matches + found.left_out) }
  claim if succeeds {
    every row in result {
      if row.verdict == :fit {
        is_safe_to_offer(db, answer(db, user, now, question).almanac, now, question, row.date)
      } else {
        not row.reasons.is_empty()
      }
    }
  }

  answered = answer(db, user, now, question)
  answered.rows(answered.found.matches + answered.found.left_out)
}

fn verdict_on(past: PastDay) -> Verdict {
  if past.objections.is_empty() { return :fit }
  if past.objections.all(it => it is :disrupted(_)) { :disrupted } else { :different }
}

fn Answer.page(self, days: [PastDay], query: Query) -> ServerPage<DayRow> {
  proved require days.all(past => is_explained(past))
  claim is_page_of(result, query, days)
  claim every row in result.rows {
    any past in days { shows(row, past) }
  }

  page = query.page_of(days)
  ServerPage { rows: @rows(page.rows), total: page.total, query: page.query }
}

fn Answer.rows(self, days: [PastDay]) -> List<DayRow> {
  proved require days.all(past => is_explained(past))
  claim show_each(result, days)

  days.map(past => @row(past))
}

fn Answer.row(self, past: PastDay) -> DayRow {
  claim if is_explained(past) { shows(result, past) }

  DayRow {
    date: Date.from_day_number(past.day),
    offset: past.offset,
    verdict: verdict_on(past),
    reasons: past.objections.filter_map(objection => @reason(past.day, objection)),
  }
}

fn Answer.reason(self, day: Int, objection: Objection) -> Text? {
  claim (result is none) == comparison.is_about_working(objection)

  match objection {
    :disrupted(name) => "Disrupted by {name}"

    // If only one of two days is a working day, the other's weekend or holiday already says so.
    :has(:working_day) | :lacks(:working_day) => none
    :has(:weekend) => "On a weekend"
    :lacks(:weekend) => "Not on a weekend"
    :has(:bridge_day) => "A bridge day"
    :lacks(:bridge_day) => "Not a bridge day"
    :has(:school_break) => "In a school break"
    :lacks(:school_break) => "Not in a school break"
    :has(holiday) => "A holiday: {tag_for(@almanac, day, holiday).text}"
    :lacks(holiday) => "Not {tag_for(@almanac, @search.chosen.day_number(), holiday).text}"
  }
}

// Returns the latest years in which any day near the chosen date was searched, newest first.
fn Answer.strips(self) -> List<Strip> {
  proved require (@found.matches + @found.left_out).all(past => is_explained(past))
  claim every strip in result { is_drawn_from(strip.days, @found) }

  near = (@found.matches + @found.left_out).filter(past => past.offset.abs() <= strip_reach)
  var by_year = Map<Int, List<DayRow?>>()
  for past in near {
    invariant every _, days in by_year { is_drawn_from(days, @found) }

    // The year is the anniversary's, so late December may be on the next year's strip.
    year = year_of(past.day - past.offset)
    edit days = by_year.get_or_insert(year, List.filled(2 * strip_reach + 1, none))
    days[past.offset + strip_reach] = @row(past)
  }

  var strips = by_year.map((year, days) => Strip { year, days }).sorted_by(strip => -strip.year)
  strips.truncate(most_strips)
  strips
}

// A year that nobody has filled in looks like nothing but working days and weekends.
fn Answer.years_without_holidays(self) -> List<Int> {
  holidays = @almanac.periods.filter(it => it.kind == :holiday)
  filled = Set.of(holidays.map(it => year_of(it.first)))
  last_searched = min(@search.today, @search.chosen.day_number()) - 1
  var years = List<Int>()
  for year in year_of(@search.records_begin)..=year_of(last_searched) { years.push(year) }
  if not years.has(@search.chosen.year) { years.push(@search.chosen.year) }
  years.filter(year => not filled.has(year))
}

fn year_of(day: time.DayNumber) -> Int { Date.from_day_number(day).year }

// ## What the claims mean

spec fn asks(question: Question, region: Region, now: Moment, search: Search) -> Bool {
  today = regions.today_in(region, now).day_number()
  search.today == today
    and search.chosen.day_number() == (question.day?.day_number() else today + 1)
    and search.records_begin == region.records_begin.day_number()
    and search.same_weekday == question.same_weekday
}

spec fn is_explained(past: PastDay) -> Bool {
  past.objections.is_empty() or past.objections.any(it => not comparison.is_about_working(it))
}

spec fn shows(row: DayRow, past: PastDay) -> Bool {
  row.date.day_number() == past.day
    and row.offset == past.offset
    and (row.verdict == :fit) == past.objections.is_empty()
    and (row.verdict == :different) == past.objections.any(it => it is :has(_) | :lacks(_))
    and row.reasons.size == past.objections.count(it => not comparison.is_about_working(it))
    and row.reasons.is_empty() == past.objections.is_empty()
}

spec fn show_each(rows: [DayRow], days: [PastDay]) -> Bool {
  rows.size == days.size and every i, row in rows { shows(row, days[i]) }
}

// Where a page starts is up to data_table, which the prover can't follow. results.tests tries that.
spec fn is_page_of(page: ServerPage<DayRow>, query: Query, days: [PastDay]) -> Bool {
  page.total == days.size
    and page.rows.size <= query.limit()
    and page.rows.is_empty() == days.is_empty()
    and any start in 0..=days.size - page.rows.size {
      show_each(page.rows, days[start..start + page.rows.size])
    }
}

// Whether each day in a strip is one of the comparison's, at its distance from the middle.
spec fn is_drawn_from(strip: [DayRow?], found: Comparison) -> Bool {
  every place, day in strip {
    if day is some(row) {
      row.offset == place - strip_reach
        and any past in found.matches + found.left_out { shows(row, past) }
    }
  }
}

// What would spoil a forecast, in terms of the saved entries and not of labels: a day that isn't
// over, one from before the records, a disrupted one, or a holiday in place of an ordinary day.
// A day off is no entry, so those come from `almanac`.
spec fn is_safe_to_offer(
  db: State,
  almanac: Almanac,
  now: Moment,
  question: Question,
  date: Date,
) -> Bool {
  id = question.region_id
  region = db.region_row(id) else return false
  region.records_begin <= date < regions.today_in(region, now)
    and not db.has_confirmed(id, :disruption, date)
    and if question.day is some(chosen) {
      (db.has_confirmed(id, :holiday, date) or almanac.has_day_off(date.day_number()))
        == (db.has_confirmed(id, :holiday, chosen) or almanac.has_day_off(chosen.day_number()))
    }
}
