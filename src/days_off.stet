// The day off that a yearly holiday may give when it falls on a weekend. It's no entry, and is
// worked out afresh with each almanac.
part of almanac

// A weekend date that's owed a day off, with that day's name. `seniority` counts the confirmed
// entries that are older than its own.
data Owed { day: DayNumber, choice: DayOff, name: Text, key: Text, seniority: Int }

pub fn day_off_name(holiday: Str) -> Text { "{holiday} (observed)" }

fn owed_by(saved: Entry, seniority: Int, weekend: Weekend) -> List<Owed> {
  claim every it in result { is_owed(saved, weekend, it) }

  choice = saved.facts.day_off()
  if choice == :no { return [] }

  name = day_off_name(saved.facts.name)
  key = name_key(name)
  days = saved.spans().map(span => span.first.day_number()).filter(day => is_weekend(weekend, day))
  days.map(day => Owed { day, choice, name, key, seniority })
}

fn owed_by_all(confirmed: [Entry], weekend: Weekend) -> List<Owed> {
  claim every it in result {
    any saved in confirmed { is_owed(saved, weekend, it) }
  }

  List.filled_by(confirmed.size, i => owed_by(confirmed[i], i, weekend)).flat_map(it => it)
}

fn with_days_off(weekend: Weekend, take entered: List<Period>, take owed: List<Owed>) -> Almanac {
  proved require entered.all(it => not it.is_day_off)
  claim result.weekend == weekend
  claim every it: Period {
    (result.periods.has(it) and not it.is_day_off) == (old entered).has(it)
  }

  claim every it in result.periods {
    if it.is_day_off { is_fair(it, old owed, weekend, old entered) }
  }

  owed.sort_by(it => (it.day, it.seniority))
  without = arranged(weekend, entered, [])
  if owed.is_empty() { return without }

  days_off = without.days_off(owed)
  arranged(weekend, take without.periods + days_off, owed)
}

// Each of `owed` chooses in turn.
fn Almanac.days_off(self, owed: [Owed]) -> List<Period> {
  claim every period in result { is_fair(period, owed, @weekend, @periods) }

  var found = List<Period>(), taken = Set<Int>()
  for it in owed {
    day = @free_day(it, taken) else continue
    taken.add(day)

    // If a free day is a holiday, then an entry has given it this name already.
    if not @has(day, :holiday) {
      found.push(Period {
        kind: :holiday,
        name: it.name,
        key: it.key,
        first: day,
        last: day,
        is_day_off: true,
      })
    }
  }

  found
}

fn Almanac.free_day(self, owed: Owed, taken: Set<Int>) -> Int? {
  claim if result is some(day) { @could_give(owed, taken, day) }

  // It's the nearest that could be given, and the later on a tie.
  claim every other: Int {
    if @could_give(owed, taken, other) {
      result is some(day)
        and ((day - owed.day).abs() < (other - owed.day).abs()
          or ((day - owed.day).abs() == (other - owed.day).abs() and day >= other))
    }
  }

  for distance in 1..=7 {
    invariant every other: Int {
      if (other - owed.day).abs() < distance { not @could_give(owed, taken, other) }
    }

    (later, earlier) = (owed.day + distance, owed.day - distance)
    if @is_free(later, owed.key, taken) { return later }
    if owed.choice == :nearest and @is_free(earlier, owed.key, taken) { return earlier }
  }

  none
}

fn Almanac.is_free(self, day: Int, key: Str, taken: Set<Int>) -> Bool {
  not is_weekend(@weekend, day)
    and not taken.has(day)
    and @on(day, :holiday).all(it => it.key == key)
}

// ## What the claims mean

spec fn is_owed(saved: Entry, weekend: Weekend, owed: Owed) -> Bool {
  saved.facts.yearly is some(repeating)
    and repeating.pattern is :fixed(fixed)
    and fixed.day_off == owed.choice
    and owed.choice != :no
    and is_off(weekend, owed.day)
    and any span: Span { saved.gives(span) and span.first.day_number() == owed.day }
}

spec fn is_in_reach(owed: Owed, day: Int) -> Bool {
  1 <= day - owed.day <= 7 or (owed.choice == :nearest and 1 <= owed.day - day <= 7)
}

spec fn Almanac.could_give(self, owed: Owed, taken: Set<Int>, day: Int) -> Bool {
  is_in_reach(owed, day)
    and not is_off(@weekend, day)
    and not taken.has(day)
    and every it in @periods {
      if it.kind == :holiday and it.first == day { it.key == owed.key }
    }
}

spec fn makes_up_for(period: Period, owed: Owed) -> Bool {
  period.is_day_off and period.kind == :holiday and is_in_reach(owed, period.first)
}

// Whether it's the day off for one of `owed`, and would otherwise be a working day.
spec fn is_fair(period: Period, owed: [Owed], weekend: Weekend, entered: [Period]) -> Bool {
  (any it in owed { makes_up_for(period, it) })
    and not is_off(weekend, period.first)
    and not any it in entered { it.kind == :holiday and it.first == period.first }
}

pub spec fn Almanac.has_day_off(self, day: Int) -> Bool {
  any it in @periods { it.is_day_off and it.first == day }
}
