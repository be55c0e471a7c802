// Finds the past days that are fit to compare with a chosen one.
import time { Date, DayNumber }
import ./almanac { Almanac, Label }

pub data Search {
  chosen: Date,
  records_begin: DayNumber,
  today: DayNumber,
  same_weekday: Bool = false,
}

// Why a day is left out: a disruption's name, or a label that it and the chosen day don't share.
pub type Objection = disrupted(Text) | has(Label) | lacks(Label)

// `offset` is how many days later in the year it is than the chosen day.
pub data PastDay { day: DayNumber, offset: Int, objections: List<Objection> }

pub data Comparison { matches: List<PastDay>, left_out: List<PastDay> }

pub fn compare(almanac: Almanac, search: Search) -> Comparison {
  spec chosen = search.chosen.day_number()
  claim every past in result.matches {
    is_searched(search, past.day)
      and is_fit(almanac, chosen, past.day)
      and past.objections.is_empty()
  }

  claim every past in result.left_out {
    is_searched(search, past.day)
      and not is_fit(almanac, chosen, past.day)
      and not past.objections.is_empty()
      and are_the_objections(almanac, chosen, past.day, past.objections)
      and past.objections.any(objection => not is_about_working(objection))
  }

  claim every day: DayNumber {
    if is_searched(search, day) {
      result.matches.any(past => past.day == day) or result.left_out.any(past => past.day == day)
    }
  }

  claim every past in result.matches { past.offset == offset_in_year(search.chosen, past.day) }
  claim every past in result.left_out { past.offset == offset_in_year(search.chosen, past.day) }
  claim is_nearest_first(result.matches) and is_nearest_first(result.left_out)

  // A day that was listed twice would count double in whatever the analyst works out.
  claim has_no_repeats(result.matches + result.left_out)

  // Whatever the labels say, an analyst must never be handed a holiday to compare with a day that
  // isn't one, nor the other way round.
  claim every past in result.matches {
    almanac.records(:holiday, past.day) == almanac.records(:holiday, chosen)
  }

  judged = judge_each_day(almanac, search)
  Comparison {
    matches: nearest_first(judged.filter(past => past.objections.is_empty())),
    left_out: nearest_first(judged.filter(past => not past.objections.is_empty())),
  }
}

fn judge_each_day(almanac: Almanac, search: Search) -> List<PastDay> {
  claim result.all(past => is_judged(almanac, search, past))
  claim has_no_repeats(result)
  claim every day: DayNumber {
    if is_searched(search, day) { result.any(it => it.day == day) }
  }

  chosen = search.chosen.day_number()
  wanted = almanac.labels(chosen)
  var judged = List<PastDay>()
  for day in search.records_begin..min(search.today, chosen) {
    invariant judged.all(past => past.day < day and is_judged(almanac, search, past))
    invariant every earlier: DayNumber {
      if earlier < day and is_searched(search, earlier) { judged.any(it => it.day == earlier) }
    }

    if search.same_weekday and (chosen - day) % 7 != 0 { continue }
    offset = offset_in_year(search.chosen, day)
    objections = objections_to(almanac, chosen, wanted, day)
    proof objections_settle_it(almanac, chosen, day, objections)
    judged.push(PastDay { day, offset, objections })
  }

  judged
}

// `wanted` has the chosen day's labels, so that they're worked out only once.
fn objections_to(
  almanac: Almanac,
  chosen: DayNumber,
  wanted: List<Label>,
  day: DayNumber,
) -> List<Objection> {
  proved require every label: Label { wanted.has(label) == almanac.has_label(chosen, label) }
  claim are_the_objections(almanac, chosen, day, result)

  labels = almanac.labels(day)
  disruptions = almanac.on(day, :disruption).map(it => Objection.disrupted(it.name))
  extra = labels.filter(label => not wanted.has(label)).map(label => Objection.has(label))
  missing = wanted.filter(label => not labels.has(label)).map(label => Objection.lacks(label))

  prove every label: Label {
    extra.has(:has(label)) == is_true(almanac, chosen, day, :has(label))
  }

  prove every label: Label {
    missing.has(:lacks(label)) == is_true(almanac, chosen, day, :lacks(label))
  }

  disruptions + extra + missing
}

fn nearest_first(days: [PastDay]) -> List<PastDay> {
  claim result.all(past => days.has(past)) and days.all(past => result.has(past))
  claim if has_no_repeats(days) { has_no_repeats(result) and is_nearest_first(result) }

  days.sorted_by(past => (past.offset.abs(), -past.day))
}

// Counts the days to `day` from the closest anniversary of `chosen`, which may be across New Year.
pub fn offset_in_year(chosen: Date, day: DayNumber) -> Int {
  claim any date: Date {
    is_anniversary(chosen, date) and day - date.day_number() == result
  }

  claim every date: Date {
    if is_anniversary(chosen, date) { result.abs() <= (day - date.day_number()).abs() }
  }

  year = Date.from_day_number(day).year
  offsets = [year - 1, year, year + 1].filter_map(it => day - (try anniversary(chosen, it)))
  offsets.min_by(offset => offset.abs()) else panic("the day's own year has an anniversary")
}

// In a year with no 29 February, its anniversary is the 28th.
pub fn anniversary(chosen: Date, year: Int) -> DayNumber? {
  claim (result is not none) == (0 <= year <= 9999)
  claim if result is some(day) {
    Date.from_day_number(day).year == year and is_anniversary(chosen, Date.from_day_number(day))
  }

  claim every date: Date {
    if date.year == year and is_anniversary(chosen, date) { result == date.day_number() }
  }

  (try Date.of(year, chosen.month, 1)).with_day(chosen.day).day_number()
}

// ## What the claims mean

spec fn is_anniversary(chosen: Date, date: Date) -> Bool {
  is_moved = chosen.month == 2 and chosen.day == 29 and not time.is_leap_year(date.year)
  date.month == chosen.month and date.day == if is_moved { 28 } else { chosen.day }
}

// Of two days that are equally near, the more recent comes first.
spec fn is_nearest_first(days: [PastDay]) -> Bool {
  every i, one in days {
    every j, other in days {
      (near, far) = (one.offset.abs(), other.offset.abs())
      if i < j { near < far or (near == far and one.day > other.day) }
    }
  }
}

spec fn has_no_repeats(days: [PastDay]) -> Bool {
  every i, one in days {
    every j, other in days { i == j or one.day != other.day }
  }
}

pub spec fn is_searched(search: Search, day: Int) -> Bool {
  chosen = search.chosen.day_number()
  search.records_begin <= day < search.today
    and day < chosen
    and (not search.same_weekday or day.floor_mod(7) == chosen.floor_mod(7))
}

spec fn is_judged(almanac: Almanac, search: Search, past: PastDay) -> Bool {
  chosen = search.chosen.day_number()
  is_searched(search, past.day)
    and past.offset == offset_in_year(search.chosen, past.day)
    and past.objections.is_empty() == is_fit(almanac, chosen, past.day)
    and are_the_objections(almanac, chosen, past.day, past.objections)
    and (past.objections.is_empty() or past.objections.any(it => not is_about_working(it)))
    and (if past.objections.is_empty() {
      almanac.records(:holiday, past.day) == almanac.records(:holiday, chosen)
    })
}

pub spec fn is_fit(almanac: Almanac, chosen: DayNumber, day: DayNumber) -> Bool {
  not almanac.records(:disruption, day) and every label: Label {
    almanac.has_label(day, label) == almanac.has_label(chosen, label)
  }
}

// Whether `listed` has all the objections that are true of `day`, and no others.
spec fn are_the_objections(
  almanac: Almanac,
  chosen: DayNumber,
  day: DayNumber,
  listed: [Objection],
) -> Bool {
  every objection: Objection {
    listed.has(objection) == is_true(almanac, chosen, day, objection)
  }
}

pub spec fn is_about_working(objection: Objection) -> Bool {
  objection is :has(:working_day) | :lacks(:working_day)
}

spec fn is_true(almanac: Almanac, chosen: DayNumber, day: DayNumber, objection: Objection) -> Bool {
  match objection {
    :disrupted(name) => any it in almanac.periods {
      it.kind == :disruption and it.name == name and it.first <= day <= it.last
    }
    :has(label) => almanac.has_label(day, label) and not almanac.has_label(chosen, label)
    :lacks(label) => almanac.has_label(chosen, label) and not almanac.has_label(day, label)
  }
}

// ## Lemmas

proof fn objections_settle_it(
  almanac: Almanac,
  chosen: DayNumber,
  day: DayNumber,
  listed: [Objection],
) {
  require are_the_objections(almanac, chosen, day, listed)
  claim listed.is_empty() == is_fit(almanac, chosen, day)
  claim if listed.is_empty() {
    almanac.records(:holiday, day) == almanac.records(:holiday, chosen)
  } else {
    listed.any(objection => not is_about_working(objection))
  }

  prove every label: Label {
    almanac.has_label(day, label) == almanac.has_label(chosen, label)
      or listed.has(:has(label))
      or listed.has(:lacks(label))
  }

  prove every it in almanac.periods {
    if it.kind == :disruption and it.first <= day <= it.last { listed.has(:disrupted(it.name)) }
  }

  // If only one of two days is a working day, the other is on a weekend or is a holiday.
  prove almanac.has_label(day, :weekend) == almanac.has_label(chosen, :weekend)
    or listed.has(:has(:weekend))
    or listed.has(:lacks(:weekend))
  prove every it in almanac.periods {
    if it.kind == :holiday and (it.first <= day <= it.last or it.first <= chosen <= it.last) {
      almanac.records(:holiday, day) == almanac.records(:holiday, chosen)
        or listed.has(:has(:holiday(it.key)))
        or listed.has(:lacks(:holiday(it.key)))
    }
  }
}
