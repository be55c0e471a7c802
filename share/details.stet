// An entry as a person types it, which may not make sense yet.
import unicode
import ./dates { Day }
import ./entry { EntryName, Facts, Kind }

// `last` is left blank for a single day.
pub data Details { kind: Kind = :holiday, name: EntryName, first: Day, last: Day? = none }

pub data Mistake { field: Text, message: Text }

pub fn Details.new(facts: Facts) -> Details {
  Facts { kind, name, first, last } = facts
  Details { kind, name, first, last: if last == first { none } else { last } }
}

pub fn Details.facts(self) -> Facts fails Mistake {
  spec has_dates =
    @last is none or @last == @first or (@kind != :holiday and @first < (@last else @first))
  spec has_name =
    EntryName.of(unicode.trim(@name)) is some(it) and not entry.rough_key(it).is_empty()
  claim succeeds == (has_dates and has_name)
  claim if succeeds {
    result.kind == @kind
      and result.name == unicode.trim(@name)
      and result.first == @first
      and result.last == (@last else @first)
  }

  last = @last else @first
  if last < @first {
    fail Mistake { field: "last", message: "The last day can't be before the first." }
  }

  if @kind == :holiday and last != @first {
    fail Mistake { field: "last", message: "A holiday is one day. Enter each of its days." }
  }

  name = EntryName.of(unicode.trim(@name)) else fail unnamed()
  if entry.rough_key(name).is_empty() { fail unnamed() }
  Facts { kind: @kind, name, first: @first, last }
}

fn unnamed() -> Mistake {
  Mistake { field: "name", message: "Give it a name with a word in it." }
}
