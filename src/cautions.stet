// What a lead should know before confirming an entry. None of it stops them.
import time { Date }
import ../share/entry { Kind, Span, Status }
import ../share/name_keys { name_key }
import ./almanac { day_off_name }
import ./state { Entry }

pub type Caution =
  | overlaps(name: Text)  // An open entry of the same kind shares a day with it.
  | also_on(day: Date)    // The same holiday is on another date that year.
  | turned_down           // The same thing was rejected or retracted before.
  | new_name              // No confirmed holiday or day off has its name. Is it misspelled?

// Another of the region's entries. Its key and dates are worked out once for the whole queue.
pub data Other {
  id: Text,
  kind: Kind,
  name: Text,
  key: Text,
  day_off_key: Text?,  // It's none unless the entry asks for days off.
  status: Status,
  open: List<Span>,
  turned_down: List<Span>,
}

pub fn Other.new(id: Str, saved: Entry) -> Other {
  (facts, status) = (saved.facts, saved.status)
  open: List<Span> = if status.is_open { saved.spans() } else { [] }
  turned_down = facts.spans(retracted: []).filter(span => {
    status is :rejected | :retracted or saved.retracted_years.has(span.first.year)
  })

  key = name_key(facts.name)
  day_off_key: Text? = if facts.day_off() == :no {
    none
  } else {
    name_key(day_off_name(facts.name))
  }

  Other { id, kind: facts.kind, name: facts.name, key, day_off_key, status, open, turned_down }
}

// A long entry can overlap hundreds of others, and a few make the point.
const most_clashes = 3

// `others` may include the entry itself. There may be very many, so this copies none of them.
pub fn about(id: Str, saved: Entry, others: [Other]) -> List<Caution> {
  own = Other(id, saved)
  var cautions = List<Caution>(), was_turned_down = false, has_confirmed = false, is_known = false
  for other in others {
    if other.id == id or other.kind != own.kind { continue }
    if cautions.size < most_clashes and clash(own, other) is some(it) { cautions.push(it) }
    if other.key == own.key and other.turned_down.any(span => own.open.has(span)) {
      was_turned_down = true
    }

    if other.status == :confirmed {
      has_confirmed = true
      if other.key == own.key or other.day_off_key == own.key { is_known = true }
    }
  }

  if was_turned_down { cautions.push(:turned_down) }
  if own.kind == :holiday and has_confirmed and not is_known { cautions.push(:new_name) }
  cautions
}

// Both lists of dates are in order, with at most one in a year, so this goes through them together.
fn clash(own: Other, other: Other) -> Caution? {
  var i = 0, j = 0
  while i < own.open.size and j < other.open.size {
    (ours, theirs) = (own.open[i], other.open[j])
    if theirs.first <= ours.last and ours.first <= theirs.last { return :overlaps(other.name) }
    if own.kind == :holiday and theirs.first.year == ours.first.year and other.key == own.key {
      return :also_on(theirs.first)
    }

    if ours.first < theirs.first { i += 1 } else { j += 1 }
  }

  none
}
