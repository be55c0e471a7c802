// What an entry in the almanac says, and where it stands.
import time
import ./dates { Day, Year }
import ./yearly { DayOff, Yearly }

pub table Kind | title: Str {
  holiday      | "Holiday"
  school_break | "School break"
  disruption   | "Disruption"
}

pub table Status | title: Str  | is_open: Bool {
  waiting        | "Waiting"   | true
  confirmed      | "Confirmed" | true
  rejected       | "Rejected"  | false
  withdrawn      | "Withdrawn" | false
  retracted      | "Retracted" | false
}

pub type EntryName = Text
  where not it.is_blank() and it.char_count() <= 80, "Enter a name of up to 80 characters."

pub type Note = Text where it.char_count() <= 500, "Keep this to 500 characters."

pub type Reason = Text
  where not it.is_blank() and it.char_count() <= 500, "Say why, in up to 500 characters."

// What someone might do to an entry that's already there.
pub type Action = correct | withdraw | reject | confirm | retract

// Both dates are included. A holiday is a single day, so two entries for it can't partly overlap.
//
// For a yearly holiday, `first` and `last` are just its pattern's date in its first year. That year
// may have been left out or retracted, so it may not give that date. Ask `spans` or `covers`.
pub data Facts { kind: Kind, name: EntryName, first: Day, last: Day, yearly: Yearly? = none }
  where first <= last
    and (kind != :holiday or first == last)
    and (yearly is none or kind == :holiday)

// A run of days, which includes both of these.
pub data Span { first: Day, last: Day }

pub fn Span.one_day(date: Day) -> Span { Span { first: date, last: date } }

// Returns its one run of days, or each date of a yearly holiday. Here and below, `retracted` has
// the years that a lead has taken from a yearly one. Only one that has been confirmed can have any.
pub fn Facts.spans(self, retracted: [Year]) -> List<Span> {
  claim every span: Span { result.has(span) == @gives(span, retracted) }

  repeating = @yearly else return [Span { first: @first, last: @last }]
  repeating.dates(retracted).map(date => Span.one_day(date))
}

pub spec fn Facts.gives(self, span: Span, retracted: [Year]) -> Bool {
  match @yearly {
    none => span.first == @first and span.last == @last
    some(it) => span.first == span.last and it.gives(span.first, retracted)
  }
}

pub fn Facts.day_off(self) -> DayOff {
  claim result == if @yearly?.pattern is some(:fixed(it)) { it.day_off } else { DayOff.no }

  @yearly?.pattern.day_off() else :no
}

pub fn Facts.covers(self, date: time.Date, retracted: [Year]) -> Bool {
  if @yearly is some(it) {
    it.date_in(date.year, retracted) == date
  } else {
    @first <= date <= @last
  }
}
