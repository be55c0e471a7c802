// A region's almanac has its weekend and its confirmed entries, and works out each day's labels.
// Days are numbered here, as by `Date.day_number`, so the day after `day` is `day + 1`.
part days_off

import time { Date, DayNumber }
import ../share/entry { Facts, Kind, Span }
import ../share/name_keys { name_key }
import ../share/region { Weekend }
import ../share/yearly { DayOff }
import ./state { Entry }

// A holiday is known by its name's key, so that it matches however it was spelled in another year.
pub type Label = working_day | weekend | bridge_day | school_break | holiday(key: Text)

// What a confirmed entry says of one run of days, or a day off that follows from one.
pub data Period {
  kind: Kind,
  name: Text,
  key: Text,
  first: DayNumber,
  last: DayNumber,
  is_day_off: Bool = false,
} where kind != :holiday or first == last

// Returns one period, or one for each date of a yearly holiday.
fn periods_of(saved: Entry) -> List<Period> {
  claim every period in result { is_from(saved, period) }
  claim every span: Span {
    if saved.gives(span) { result.any(it => says(it, saved.facts, span)) }
  }

  (kind, name, key) = (saved.facts.kind, saved.facts.name, name_key(saved.facts.name))
  saved.spans().map(span => Period {
    kind,
    name,
    key,
    first: span.first.day_number(),
    last: span.last.day_number(),
  })
}

pub type Almanac {
  pub readonly weekend: Weekend,
  pub readonly periods: List<Period>,
  owed: List<Owed>,
}
  claim every i, one in @periods {
    every j, other in @periods {
      if i < j { rank(one.kind, one.first) <= rank(other.kind, other.first) }
    }
  }

// Most periods are holidays, so those are kept in order of their day, for a binary search. The rest
// come before them, as they were entered.
fn rank(kind: Kind, day: Int) -> Int {
  if kind == :holiday { day } else { Int.min_value() }
}

fn arranged(weekend: Weekend, take periods: List<Period>, take owed: List<Owed>) -> Almanac {
  claim result.weekend == weekend
  claim every it: Period { result.periods.has(it) == (old periods).has(it) }

  periods.sort_by(it => rank(it.kind, it.first))
  Almanac { weekend, periods, owed }
}

// `entries` has the oldest first.
pub fn Almanac.new(weekend: Weekend, entries: [Entry]) -> Almanac {
  claim result.weekend == weekend
  claim every period in result.periods {
    any saved in entries {
      saved.status == :confirmed and follows_from(saved, weekend, period)
    }
  }

  claim every saved in entries {
    if saved.status == :confirmed { are_all_in(saved, result.periods) }
  }

  // The claims about labels are in terms of these two, so this ties them to what was entered.
  claim every kind: Kind, date: Date {
    is_entered = any saved in entries { marks(saved, kind, date) }
    is_day_off = kind == :holiday and result.has_day_off(date.day_number())
    result.records(kind, date.day_number()) == (is_entered or is_day_off)
  }

  claim every key: Text, date: Date {
    is_entered = any saved in entries {
      marks(saved, :holiday, date) and name_key(saved.facts.name) == key
    }

    is_day_off = any it in result.periods {
      it.is_day_off and it.first == date.day_number() and it.key == key
    }

    result.records_holiday(key, date.day_number()) == (is_entered or is_day_off)
  }

  // A day off is no use to anyone who wouldn't have worked that day.
  claim every date: Date {
    if result.has_day_off(date.day_number()) {
      not is_off(weekend, date.day_number())
        and not any saved in entries { marks(saved, :holiday, date) }
    }
  }

  confirmed = entries.filter(saved => saved.status == :confirmed)
  entered = periods_of_all(confirmed)
  prove every date: Date {
    every saved in entries {
      if marks(saved, :holiday, date) {
        any it in entered { it.kind == :holiday and it.first == date.day_number() }
      }
    }
  }

  prove every saved in entries {
    if saved.status == :confirmed { confirmed.has(saved) and are_all_in(saved, entered) }
  }

  spec given = entered
  made = with_days_off(weekend, entered, owed_by_all(confirmed, weekend))
  prove every it in given { made.periods.has(it) }
  made
}

fn periods_of_all(entries: [Entry]) -> List<Period> {
  claim every period in result {
    any saved in entries { is_from(saved, period) }
  }

  claim every saved in entries { are_all_in(saved, result) }

  var periods = List<Period>()
  for next in entries {
    invariant every period in periods {
      any saved in entries { is_from(saved, period) }
    }

    periods.append(periods_of(next))
  }

  periods
}

// Labels and comparisons are worked out from an Almanac alone, so an entry that leaves it as it was
// can't affect them.
pub proof fn unconfirmed_entries_change_nothing(
  weekend: Weekend,
  earlier: List<Entry>,
  unconfirmed: Entry,
  later: List<Entry>,
) {
  require unconfirmed.status != :confirmed and earlier.size + later.size < Size.max_items()
  claim Almanac(weekend, earlier + [unconfirmed] + later) == Almanac(weekend, earlier + later)
}

pub fn Almanac.labels(self, day: DayNumber) -> List<Label> {
  claim not result.is_empty()
  claim every label: Label { result.has(label) == @has_label(day, label) }

  var labels = @holiday_labels(day)
  if is_weekend(@weekend, day) {
    labels.push(:weekend)
  } else if labels.is_empty() {
    labels.push(:working_day)
    if @is_squeezed(day) { labels.push(:bridge_day) }
  }

  if @has(day, :school_break) { labels.push(:school_break) }
  labels
}

// Returns the days that would become bridge days if `waiting` were confirmed, which may also move
// another holiday's day off. `seniority` counts the confirmed entries that are older.
pub fn Almanac.bridges_made_by(self, waiting: Entry, seniority: Int) -> List<Date> {
  if waiting.facts.kind != :holiday { return [] }

  entered = @periods.filter(it => not it.is_day_off) + periods_of(waiting)

  // The sort is stable, so this one chooses before the next entry, which has the same seniority.
  supposed = with_days_off(@weekend, entered, owed_by(waiting, seniority, @weekend) + @owed)
  var bridges = Set<Int>()
  for it in supposed.periods {
    if it.kind != :holiday or @has(it.first, :holiday) { continue }
    for day in [it.first - 1, it.first + 1] {
      if supposed.labels(day).has(:bridge_day) and not @labels(day).has(:bridge_day) {
        bridges.add(day)
      }
    }
  }

  bridges.into_list().map(day => Date.from_day_number(day))
}

fn Almanac.holiday_labels(self, day: DayNumber) -> List<Label> {
  claim result.all(label => label is :holiday(_))
  claim result.is_empty() == not @records(:holiday, day)
  claim every key: Text { result.has(:holiday(key)) == @records_holiday(key, day) }

  @on(day, :holiday).map(holiday => Label.holiday(holiday.key))
}

// Returns the periods of one kind that include `day`.
pub fn Almanac.on(self, day: Int, kind: Kind) -> List<Period> {
  claim every it: Period {
    result.has(it) == (@periods.has(it) and it.covers(day, kind))
  }

  @with_rank(rank(kind, day)).filter(it => it.covers(day, kind))
}

fn Almanac.has(self, day: Int, kind: Kind) -> Bool {
  claim result == @records(kind, day)

  @with_rank(rank(kind, day)).any(it => it.covers(day, kind))
}

fn Almanac.with_rank(self, wanted: Int) -> [Period] {
  claim every it: Period {
    result.has(it) == (@periods.has(it) and rank(it.kind, it.first) == wanted)
  }

  start = @periods.partition_point(it => rank(it.kind, it.first) < wanted)
  end = @periods.partition_point(it => rank(it.kind, it.first) <= wanted)
  @periods[start..end]
}

fn Period.covers(self, day: Int, kind: Kind) -> Bool { @first <= day <= @last and @kind == kind }

fn Almanac.is_squeezed(self, day: Int) -> Bool {
  (is_weekend(@weekend, day + 1) and @has(day - 1, :holiday))
    or (is_weekend(@weekend, day - 1) and @has(day + 1, :holiday))
}

fn is_weekend(weekend: Weekend, day: Int) -> Bool {
  claim result == is_off(weekend, day)

  // Day 0 was a Thursday, and Monday is 1 here.
  is_weekend_day(weekend, (day + 3).floor_mod(7) + 1)
}

table is_weekend_day(weekend: Weekend, weekday: Int) -> Bool {
  :saturday_and_sunday | 6 or 7 => true
  :friday_and_saturday | 5 or 6 => true
  :thursday_and_friday | 4 or 5 => true
  :friday_only         | 5      => true
  :saturday_only       | 6      => true
  :sunday_only         | 7      => true
  _                    | _      => false
}

// ## What the claims mean
// These share nothing with the code above, so that one slip can't change both.

pub spec fn Almanac.has_label(self, day: Int, label: Label) -> Bool {
  is_working = not is_off(@weekend, day) and not @records(:holiday, day)
  follows_holiday = @records(:holiday, day - 1) and is_off(@weekend, day + 1)
  precedes_holiday = is_off(@weekend, day - 1) and @records(:holiday, day + 1)
  match label {
    :working_day => is_working
    :weekend => is_off(@weekend, day)
    :bridge_day => is_working and (follows_holiday or precedes_holiday)
    :school_break => @records(:school_break, day)
    :holiday(key) => @records_holiday(key, day)
  }
}

pub spec fn marks(saved: Entry, kind: Kind, date: Date) -> Bool {
  saved.status == :confirmed
    and saved.facts.kind == kind
    and any span: Span { saved.gives(span) and span.first <= date <= span.last }
}

spec fn says(period: Period, facts: Facts, span: Span) -> Bool {
  not period.is_day_off
    and period.kind == facts.kind
    and period.name == facts.name
    and period.key == name_key(facts.name)
    and period.first == span.first.day_number()
    and period.last == span.last.day_number()
}

pub spec fn follows_from(saved: Entry, weekend: Weekend, period: Period) -> Bool {
  if period.is_day_off {
    any owed: Owed { is_owed(saved, weekend, owed) and makes_up_for(period, owed) }
  } else {
    is_from(saved, period)
  }
}

spec fn is_from(saved: Entry, period: Period) -> Bool {
  any span: Span { saved.gives(span) and says(period, saved.facts, span) }
}

pub spec fn are_all_in(saved: Entry, periods: [Period]) -> Bool {
  every span: Span {
    if saved.gives(span) {
      any it in periods { says(it, saved.facts, span) }
    }
  }
}

pub spec fn Almanac.records(self, kind: Kind, day: Int) -> Bool {
  any it in @periods { it.kind == kind and it.first <= day and day <= it.last }
}

spec fn Almanac.records_holiday(self, key: Text, day: Int) -> Bool {
  any it in @periods {
    it.kind == :holiday and it.key == key and it.first <= day <= it.last
  }
}

spec fn is_off(weekend: Weekend, day: Int) -> Bool {
  // Days 0 to 3 were Thursday 1 to Sunday 4 January 1970.
  since = day.floor_mod(7)
  (thursday, friday, saturday, sunday) = (since == 0, since == 1, since == 2, since == 3)
  match weekend {
    :saturday_and_sunday => saturday or sunday
    :friday_and_saturday => friday or saturday
    :thursday_and_friday => thursday or friday
    :friday_only => friday
    :saturday_only => saturday
    :sunday_only => sunday
  }
}

// `is_off` counts its own way from day 0, so this holds it to the calendar's days of the week.
pub proof fn weekends_follow_the_calendar(weekend: Weekend, date: Date) {
  claim is_off(weekend, date.day_number()) == is_weekend_day(weekend, date.weekday())
}
