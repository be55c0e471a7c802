// An entry as a person types it, which may not make sense yet.
import unicode
import ./dates { Day, Year }
import ./entry { EntryName, Facts, Kind }
import ./name_keys { words_key }
import ./yearly { Pattern, Yearly }

// `last` is left blank for a single day. A yearly holiday has `yearly` in place of both dates.
pub data Details {
  kind: Kind = :holiday,
  name: EntryName,
  first: Day? = none,
  last: Day? = none,
  yearly: Repeat? = none,
}

// `last_year` is left blank for a holiday that lasts as long as the almanac.
pub data Repeat { pattern: Pattern, first_year: Year, last_year: Year? = none }

pub data Mistake { field: Text, message: Text }

pub fn Details.new(facts: Facts) -> Details {
  Facts { kind, name, first, last, .. } = facts
  if facts.yearly is some(it) {
    last_year: Year? = if it.last_year == dates.last_year { none } else { it.last_year }
    return Details {
      kind,
      name,
      yearly: Repeat { pattern: it.pattern, first_year: it.first_year, last_year },
    }
  }

  Details { kind, name, first, last: if last == first { none } else { last } }
}

pub fn Details.facts(self) -> Facts fails Mistake {
  spec has_dates = match (@first, @yearly) {
    (some(day), none) =>
      @last is none or @last == day or (@kind != :holiday and day < (@last else day))
    (none, some(it)) =>
      @kind == :holiday and @last is none and it.first_year <= (it.last_year else 2099)
    else => false
  }

  spec has_name = EntryName.of(unicode.trim(@name)) is some(it) and not words_key(it).is_empty()
  claim succeeds == (has_dates and has_name)
  claim if succeeds { result.kind == @kind and result.name == unicode.trim(@name) }
  claim if succeeds {
    match @yearly {
      none => result.yearly is none
        and @first == result.first
        and result.last == (@last else result.first)
      some(it) => result.yearly is some(saved)
        and saved.pattern == it.pattern
        and saved.first_year == it.first_year
        and saved.last_year == (it.last_year else 2099)
        and saved.left_out.is_empty()
    }
  }

  if @yearly is some(repeat) {
    if @kind != :holiday or @first is not none or @last is not none {
      fail Mistake {
        field: "yearly",
        message: "Only a holiday can be yearly, and it then has no date of its own.",
      }
    }

    checked = repeat.checked() else fail Mistake {
      field: "yearly.last_year",
      message: "The last year can't be before the first.",
    }

    date = checked.pattern.date_in(checked.first_year)
    return Facts { kind: :holiday, name: @trimmed_name(), first: date, last: date, yearly: checked }
  }

  first = @first else fail Mistake { field: "first", message: "Choose a date." }
  last = @last else first
  if last < first {
    fail Mistake { field: "last", message: "The last day can't be before the first." }
  }

  if @kind == :holiday and last != first {
    fail Mistake { field: "last", message: "A holiday is one day. Enter each of its days." }
  }

  Facts { kind: @kind, name: @trimmed_name(), first, last }
}

// Returns none if its years are the wrong way round.
pub fn Repeat.checked(self) -> Yearly? {
  last_year = @last_year else dates.last_year
  if last_year < @first_year { return none }
  Yearly { pattern: @pattern, first_year: @first_year, last_year }
}

fn Details.trimmed_name(self) -> EntryName fails Mistake {
  name = EntryName.of(unicode.trim(@name)) else fail unnamed()
  if words_key(name).is_empty() { fail unnamed() }
  name
}

fn unnamed() -> Mistake {
  Mistake { field: "name", message: "Give it a name with a word in it." }
}
