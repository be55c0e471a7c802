// An entry as a person types it, which may not make sense yet.
import unicode
import ./dates { Day }
import ./entry { EntryName, Facts, Kind }

// `last` is left blank for a single day.
pub data Details { kind: Kind = :holiday, name: EntryName, first: Day, last: Day? = none }

pub data Mistake { field: Text, message: Text }

pub fn Details.new(facts: Facts) -> Details {
  Facts { kind, name, first, last } = facts
  Details { kind, name, first, last: if last == first { none } else { last } }
}

pub fn Details.facts(self) -> Facts fails Mistake {
  last = @last else @first
  if last < @first {
    fail Mistake { field: "last", message: "The last day can't be before the first." }
  }

  if @kind == :holiday and last != @first {
    fail Mistake { field: "last", message: "A holiday is one day. Enter each of its days." }
  }

  name = EntryName.of(unicode.trim(@name)) else fail unnamed()
  if entry.name_key(name).is_empty() { fail unnamed() }
  Facts { kind: @kind, name, first: @first, last }
}

fn unnamed() -> Mistake {
  Mistake { field: "name", message: "Give it a name with a word in it." }
}
