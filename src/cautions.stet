// What a lead should know before confirming an entry. None of it stops them.
import time { Date }
import ../share/entry { Status }
import ./almanac { Period }
import ./state { Entry }

pub type Caution =
  | overlaps(name: Text)  // An open entry of the same kind shares a day with it.
  | also_on(day: Date)    // The same holiday is on another date that year.
  | turned_down           // The same thing was rejected or retracted before.
  | new_name              // No confirmed holiday has this name, which may be a misspelling.

// Another of the region's entries. Its Period is worked out once for the whole queue.
pub data Other { id: Text, period: Period, status: Status }

pub fn Other.new(id: Str, saved: Entry) -> Other {
  Other { id, period: Period(saved.facts), status: saved.status }
}

// A long entry can overlap hundreds of others, and a few make the point.
const most_clashes = 3

// `others` may include the entry itself. There may be very many, so this copies none of them.
pub fn about(id: Str, saved: Entry, others: [Other]) -> List<Caution> {
  period = Period(saved.facts)
  var cautions = List<Caution>(), was_turned_down = false, has_confirmed = false, is_known = false
  for other in others {
    if other.id == id or other.period.kind != period.kind { continue }
    if cautions.size < most_clashes and clash(period, other) is some(it) { cautions.push(it) }
    if other.status is :rejected | :retracted and is_twin(period, other.period) {
      was_turned_down = true
    }

    if other.status == :confirmed {
      has_confirmed = true
      if other.period.key == period.key { is_known = true }
    }
  }

  if was_turned_down { cautions.push(:turned_down) }
  if period.kind == :holiday and has_confirmed and not is_known { cautions.push(:new_name) }
  cautions
}

fn clash(period: Period, other: Other) -> Caution? {
  if not other.status.is_open { return none }
  theirs = other.period
  if theirs.first <= period.last and period.first <= theirs.last { return :overlaps(theirs.name) }

  their_day = Date.from_day_number(theirs.first)
  is_same_year = their_day.year == Date.from_day_number(period.first).year
  if period.kind == :holiday and theirs.key == period.key and is_same_year {
    :also_on(their_day)
  } else {
    none
  }
}

fn is_twin(a: Period, b: Period) -> Bool {
  a.key == b.key and a.first == b.first and a.last == b.last
}
