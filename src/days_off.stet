// The day off that a yearly holiday may give when it falls on a weekend. It's no entry, and is
// worked out afresh with each almanac.
part of almanac

// A weekend date that's owed a day off, with that day's name. `seniority` counts the confirmed
// entries that are older than its own.
data Owed { day: DayNumber, choice: DayOff, name: Text, key: Text, seniority: Int }

fn owed_by(saved: Entry, seniority: Int, weekend: Weekend) -> List<Owed> {
  choice = saved.facts.yearly?.pattern.day_off() else :no
  if choice == :no { return [] }

  name = "{saved.facts.name} (observed)"
  key = name_key(name)
  days = saved.spans().map(span => span.first.day_number()).filter(day => is_weekend(weekend, day))
  days.map(day => Owed { day, choice, name, key, seniority })
}

fn with_days_off(weekend: Weekend, take entered: List<Period>, take owed: List<Owed>) -> Almanac {
  owed.sort_by(it => (it.day, it.seniority))
  without = arranged(weekend, entered, [])
  if owed.is_empty() { return without }

  days_off = without.days_off(owed)
  arranged(weekend, take without.periods + days_off, owed)
}

// Each of `owed` chooses in turn.
fn Almanac.days_off(self, owed: [Owed]) -> List<Period> {
  var found = List<Period>(), taken = Set<Int>()
  for it in owed {
    day = @free_day(it, taken) else continue
    taken.add(day)

    // If a free day is a holiday, then an entry has given it this name already.
    if not @has(day, :holiday) {
      found.push(Period {
        kind: :holiday,
        name: it.name,
        key: it.key,
        first: day,
        last: day,
        is_day_off: true,
      })
    }
  }

  found
}

fn Almanac.free_day(self, owed: Owed, taken: Set<Int>) -> Int? {
  for distance in 1..=7 {
    (later, earlier) = (owed.day + distance, owed.day - distance)
    if @is_free(later, owed.key, taken) { return later }
    if owed.choice == :nearest and @is_free(earlier, owed.key, taken) { return earlier }
  }

  none
}

fn Almanac.is_free(self, day: Int, key: Str, taken: Set<Int>) -> Bool {
  not is_weekend(@weekend, day)
    and not taken.has(day)
    and @on(day, :holiday).all(it => it.key == key)
}
