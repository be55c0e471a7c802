// What a lead should know before confirming an entry. None of it stops them.
import time { Date }
import ../share/entry { Status }
import ./almanac { Period }
import ./state { Entry }

pub type Caution =
  | overlaps(name: Text)  // An open entry of the same kind shares a day with it.
  | also_on(day: Date)    // The same holiday is on another date that year.
  | turned_down           // The same thing was rejected or retracted before.
  | new_name              // No confirmed holiday has this name, which may be a misspelling.

// Another of the region's entries. Its Period is worked out once for the whole queue.
pub data Other { id: Text, period: Period, status: Status }

pub fn Other.new(id: Str, saved: Entry) -> Other {
  Other { id, period: Period(saved.facts), status: saved.status }
}

// A long entry can overlap hundreds of others, and a few make the point.
const most_clashes = 3

// `others` may include the entry itself.
pub fn about(id: Str, saved: Entry, others: [Other]) -> List<Caution> {
  period = Period(saved.facts)
  alike = others.filter(it => it.id != id and it.period.kind == period.kind)
  var cautions = alike.filter_map(other => clash(period, other))
  cautions.truncate(most_clashes)
  if alike.any(it => it.status is :rejected | :retracted and is_twin(period, it.period)) {
    cautions.push(:turned_down)
  }

  confirmed = alike.filter(it => it.status == :confirmed)
  is_unknown = not confirmed.is_empty() and confirmed.all(it => it.period.key != period.key)
  if period.kind == :holiday and is_unknown { cautions.push(:new_name) }
  cautions
}

fn clash(period: Period, other: Other) -> Caution? {
  if not other.status.is_open { return none }
  theirs = other.period
  if theirs.first <= period.last and period.first <= theirs.last { return :overlaps(theirs.name) }

  their_day = Date.from_day_number(theirs.first)
  is_same_year = their_day.year == Date.from_day_number(period.first).year
  if period.kind == :holiday and theirs.key == period.key and is_same_year {
    :also_on(their_day)
  } else {
    none
  }
}

fn is_twin(a: Period, b: Period) -> Bool {
  a.key == b.key and a.first == b.first and a.last == b.last
}
