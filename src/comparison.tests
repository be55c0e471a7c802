import ../share/details { Details }
import ../share/entry { Kind, Status }
import ../share/examples { date, disruption, holiday, shifted }
import ../share/region { Weekend }
import ./helpers { almanac_of, entry_of, plain_is_weekend }

fn search_for(chosen: Str, from: Str, today: Str) -> Search {
  (records_begin, now) = (date(from).day_number(), date(today).day_number())
  Search { chosen: date(chosen), records_begin, today: now }
}

fn dates_of(days: [PastDay]) -> List<Text> { days.map(it => "{Date.from_day_number(it.day)}") }

fn offset(chosen: Str, day: Str) -> Int { offset_in_year(date(chosen), date(day).day_number()) }

test "nearness goes round New Year, and allows for leap days" {
  expect offset("2028-01-02", "2025-12-30") == -3
  expect offset("2027-12-30", "2025-01-02") == 3
  expect offset("2027-03-01", "2024-03-01") == 0
  expect offset("2027-03-01", "2024-02-28") == -2
  expect offset("2027-03-01", "2025-02-28") == -1
  expect offset("2028-02-29", "2025-02-28") == 0
  expect offset("2028-02-29", "2024-02-28") == -1
}

test "of days that are equally near, the more recent comes first, in both lists" {
  almanac = almanac_of([disruption("Storm", "2026-03-10", "2026-03-10")])
  found = compare(almanac, search_for("2027-03-10", from: "2024-01-01", today: "2027-01-01"))
  expect dates_of(found.matches[..5])
    == ["2025-03-10", "2026-03-11", "2026-03-09", "2025-03-11", "2024-03-11"]
  expect dates_of(found.left_out[..4]) == ["2026-03-10", "2024-03-10", "2025-03-09", "2024-03-09"]
}

test "a holiday that moves is compared with itself, unless it was disrupted" {
  almanac = almanac_of([
    holiday("Good Friday", "2024-03-29"),
    holiday("good friday", "2025-04-18"),
    holiday("Good Friday", "2026-04-03"),
    holiday("Easter Monday", "2026-04-06"),
    holiday("Good Friday", "2027-03-26"),
    disruption("Rail strike", "2026-04-01", "2026-04-03"),
  ])

  found = compare(almanac, search_for("2027-03-26", from: "2024-01-01", today: "2027-03-01"))
  expect dates_of(found.matches) == ["2024-03-29", "2025-04-18"]
  [struck, monday] = ["2026-04-03", "2026-04-06"].map(day => {
    found.left_out.first_where(it => it.day == date(day).day_number())?.objections else []
  }) else panic("there are two")

  expect struck == [:disrupted("Rail strike")]
  expect monday == [:has(:holiday("eastermonday")), :lacks(:holiday("goodfriday"))]
}

test "only days before both today and the chosen day are searched" {
  almanac = almanac_of([])
  coming = compare(almanac, search_for("2027-03-10", from: "2027-03-01", today: "2027-03-03"))
  expect dates_of(coming.matches) == ["2027-03-02", "2027-03-01"]
  passed = compare(almanac, search_for("2027-03-02", from: "2027-03-01", today: "2027-03-10"))
  expect dates_of(passed.matches) == ["2027-03-01"]
  too_soon = compare(almanac, search_for("2027-03-10", from: "2027-03-05", today: "2027-03-03"))
  expect too_soon == Comparison { matches: [], left_out: [] }
}

// ## A plain version, written from SPEC.md
// Its entries crowd into the four weeks around each of three New Years, so that they often meet.

type Year = Int where 2024 <= it <= 2026
type Nudge = Int where -14 <= it <= 13
type Length = Int where 0 <= it <= 5
type Name = feast | fast
data Drawn { kind: Kind, name: Name, year: Year, nudge: Nudge, length: Length, is_waiting: Bool }

fn Drawn.details(self) -> Details {
  first = shifted(date("{@year}-01-01"), @nudge)
  last = if @kind == :holiday { first } else { shifted(first, @length) }
  Details { kind: @kind, name: @name.name, first, last }
}

fn plain_names(confirmed: [Details], kind: Kind, day: Date) -> List<Text> {
  found = confirmed.filter(
    it => it.kind == kind and it.first is some(first) and first <= day <= (it.last else first)
  )
  Set.of(found.map(it => Text(it.name))).into_list().sorted()
}

fn plain_labels(
  confirmed: [Details],
  weekend: Weekend,
  day: Date,
) -> (List<Text>, Bool, Bool, Bool) {
  holidays = plain_names(confirmed, :holiday, day)
  is_weekend = plain_is_weekend(weekend, day)
  is_squeezed = [-1, 1].any(side => {
    plain_is_weekend(weekend, shifted(day, side))
      and not plain_names(confirmed, :holiday, shifted(day, -side)).is_empty()
  })

  is_bridge = is_squeezed and holidays.is_empty() and not is_weekend
  (holidays, is_weekend, is_bridge, plain_names(confirmed, :school_break, day).is_empty())
}

fn plain_distance(chosen: Date, day: Date) -> Int {
  anniversaries = [2023, 2024, 2025, 2026].filter_map(it => Date.of(it, chosen.month, chosen.day))
  anniversaries.map(it => time.days_between(it, day).abs()).min() else panic("there are four")
}

test "the search agrees with a plain version" (
  drawn: List<Drawn>,
  weekend: Weekend,
  nudge: Nudge,
  same_weekday: Bool,
) {
  set_time_limit(2m)
  entries = drawn.map(it => {
    entry_of(it.details(), if it.is_waiting { Status.waiting } else { :confirmed })
  })

  confirmed = drawn.filter(it => not it.is_waiting).map(it => it.details())
  chosen = shifted(date("2026-01-01"), nudge)
  wanted = plain_labels(confirmed, weekend, chosen)
  searched = date("2023-12-20")
    .through(date("2025-01-10"))
    .reversed()
    .filter(day => { not same_weekday or day.weekday() == chosen.weekday() })
  fit = searched.filter(day => {
    plain_labels(confirmed, weekend, day) == wanted
      and plain_names(confirmed, :disruption, day).is_empty()
  })

  search = Search {
    ..search_for("{chosen}", from: "2023-12-20", today: "2025-01-11"),
    same_weekday,
  }

  found = compare(Almanac(weekend, entries), search)
  expect dates_of(found.matches)
    == fit.sorted_by(it => plain_distance(chosen, it)).map(it => "{it}")
  unfit = searched.filter(day => not fit.has(day))
  expect dates_of(found.left_out)
    == unfit.sorted_by(it => plain_distance(chosen, it)).map(it => "{it}")
}
