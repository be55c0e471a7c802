// What becomes of something that's entered or corrected, when open entries give its dates already.
import calls
import ../share/dates { Day, Year }
import ../share/entry { Facts, Span, Status }
import ../share/name_keys { name_key }
import ../share/yearly { Month, Yearly }

// An open entry that gives the same thing on `date`.
pub data Twin { date: Day, id: Text, facts: Facts, status: Status }

// `facts` has the years that it leaves out. It's an entry of its own if it `joins` none.
pub data Settled { facts: Facts, joins: Twin? }

// `twins` has one for each of its dates that's taken, earliest first. `still_out` has the years
// that it left out before it was corrected.
pub fn settle(typed: Facts, twins: [Twin], still_out: [Year]) -> Settled {
  proved require has_one_for_each_date(twins)

  yearly = typed.yearly else return Settled { facts: typed, joins: twins.first() }
  kept = leaving_out(yearly, twins, still_out)
  Settled { facts: Facts { ..typed, yearly: kept }, joins: to_join(kept, twins) }
}

fn Twin.is_confirmed_single(self) -> Bool { @facts.yearly is none and @status == :confirmed }

fn leaving_out(typed: Yearly, twins: [Twin], still_out: [Year]) -> Yearly {
  claim result == Yearly { ..typed, left_out: result.left_out }
  claim every date: Day {
    is_taken = any it in twins {
      it.date.year == date.year and it.facts.yearly is none and it.status == :confirmed
    }

    result.gives(date, retracted: []) == (typed.gives(date, still_out) and not is_taken)
  }

  taken = twins.filter(it => it.is_confirmed_single()).map(it => Year(it.date.year))
  Yearly {
    ..typed,
    left_out: typed.left_out + still_out + taken.filter(year => not still_out.has(year)),
  }
}

// Returns none if it's to be an entry of its own.
fn to_join(kept: Yearly, twins: [Twin]) -> Twin? {
  proved require has_one_for_each_date(twins)
  spec has_a_year = any date: Day { kept.gives(date, retracted: []) }
  spec may_join_each = every twin in twins {
    if kept.gives(twin.date, retracted: []) { may_join(kept, twin, twins) }
  }

  claim succeeds == (has_a_year and may_join_each)
  claim if succeeds {
    match result {
      some(twin) => twins.has(twin) and kept.gives(twin.date, retracted: [])
      none => every twin in twins { not kept.gives(twin.date, retracted: []) }
    }
  }

  dates = kept.dates(retracted: [])
  if dates.is_empty() {
    fail no_year_left(twins.first_where(it => it.is_confirmed_single()))
  }

  prove kept.gives(dates[0], retracted: [])

  rest = twins.filter(it => dates.has(it.date))
  if rest.first_where(it => it.facts.yearly is none) is some(waiting) {
    fail still_waiting(waiting)
  }

  other = rest.first() else return none
  if not dates.all(date => rest.any(it => it.date == date and it.id == other.id)) {
    fail shares_a_date(other, "but not all of these dates")
  }

  if other.facts.day_off() != kept.pattern.day_off() {
    fail shares_a_date(other, "with another choice of day off")
  }

  prove may_join(kept, other, twins)
  other
}

// A year is left out for good, unless a correction gives it another name or date.
pub fn still_left_out(was: Facts, typed: Facts) -> List<Year> {
  (some(before), some(after)) = (was.yearly, typed.yearly) else return []
  if name_key(was.name) == name_key(typed.name) { before.left_out_under(after.pattern) } else { [] }
}

pub fn would_repeat(twin: Twin) -> calls.CallError {
  calls.invalid(
    "That has been entered already, so this entry would be a duplicate of {named(twin.facts)}."
  )
}

fn no_year_left(single: Twin?) -> calls.CallError {
  twin = single else return calls.invalid("All of those years have been left out for good.")
  calls.invalid(
    "That leaves no year, since each has had an entry of its own, such as {named(twin.facts)}."
  )
}

fn still_waiting(twin: Twin) -> calls.CallError {
  calls.invalid("{named(twin.facts)} is still waiting. A desk lead has to decide that entry first.")
}

fn shares_a_date(twin: Twin, difference: Str) -> calls.CallError {
  calls.invalid("{named(twin.facts)} already gives {date_text(twin.date)}, {difference}.")
}

fn named(facts: Facts) -> Text {
  it = facts.yearly else return "“{facts.name}” on {date_text(facts.first)}"
  "“{facts.name}” ({it.pattern.in_words()}, {it.years_in_words()})"
}

fn date_text(date: Day) -> Text { "{date.day} {Month.all[date.month - 1].title} {date.year}" }

// ## What the claims mean

// Whether the two differ only in the years that they leave out.
pub spec fn is_as_typed(saved: Facts, typed: Facts) -> Bool {
  saved.kind == typed.kind
    and saved.name == typed.name
    and saved.first == typed.first
    and saved.last == typed.last
    and saved.yearly?.pattern == typed.yearly?.pattern
    and saved.yearly?.first_year == typed.yearly?.first_year
    and saved.yearly?.last_year == typed.yearly?.last_year
}

pub spec fn has_same_day_off(one: Facts, other: Facts) -> Bool {
  one.yearly is some(a) and other.yearly is some(b) and a.pattern.day_off() == b.pattern.day_off()
}

pub spec fn has_one_for_each_date(twins: [Twin]) -> Bool {
  every one in twins {
    every other in twins {
      (one.date != other.date or one.id == other.id)
        and (one.id != other.id or one.facts == other.facts)
    }
  }
}

spec fn may_join(kept: Yearly, twin: Twin, twins: [Twin]) -> Bool {
  twin.facts.yearly is some(theirs)
    and theirs.pattern.day_off() == kept.pattern.day_off()
    and every date: Day {
      if kept.gives(date, retracted: []) {
        any it in twins { it.date == date and it.id == twin.id }
      }
    }
}
