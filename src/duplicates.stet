// What becomes of something that's entered or corrected, when open entries give its dates already.
import calls
import ../share/dates { Day, Year }
import ../share/entry { Facts, Status, name_key }
import ../share/yearly { Month, Yearly }

// An open entry that gives the same thing on `date`.
pub data Twin { date: Day, id: Text, facts: Facts, status: Status }

// `facts` has the years that it leaves out. It's an entry of its own if it `joins` none.
pub data Settled { facts: Facts, joins: Twin? }

// `twins` has one for each of its dates that's taken, earliest first. `still_out` has the years
// that it left out before it was corrected.
pub fn settle(typed: Facts, twins: [Twin], still_out: [Year]) -> Settled {
  var yearly = typed.yearly else return Settled { facts: typed, joins: twins.first() }
  singles = twins.filter(it => it.facts.yearly is none and it.status == :confirmed)
  yearly.left_out =
    still_out + singles.map(it => Year(it.date.year)).filter(year => not still_out.has(year))

  dates = yearly.dates([])
  if dates.is_empty() { fail no_year_left(singles.first()) }

  facts = Facts { ..typed, yearly }
  rest = twins.filter(it => dates.has(it.date))
  if rest.first_where(it => it.facts.yearly is none) is some(waiting) {
    fail calls.invalid(
      "{named(waiting.facts)} is still waiting. A desk lead has to decide that entry first."
    )
  }

  other = rest.first() else return Settled { facts, joins: none }
  if not dates.all(date => rest.any(it => it.date == date and it.id == other.id)) {
    fail shares_a_date(other, "but not all of these dates")
  }

  if other.facts.yearly?.pattern.day_off() != yearly.pattern.day_off() {
    fail shares_a_date(other, "with another choice of day off")
  }

  Settled { facts, joins: other }
}

// A year is left out for good, unless a correction gives it another name or date.
pub fn still_left_out(was: Facts, typed: Facts) -> List<Year> {
  (some(before), some(after)) = (was.yearly, typed.yearly) else return []
  if name_key(was.name) == name_key(typed.name) { before.left_out_under(after.pattern) } else { [] }
}

pub fn would_repeat(twin: Twin) -> calls.CallError {
  calls.invalid(
    "That has been entered already, so this entry would be a duplicate of {named(twin.facts)}."
  )
}

fn no_year_left(single: Twin?) -> calls.CallError {
  twin = single else return calls.invalid("All of those years have been left out for good.")
  calls.invalid(
    "That leaves no year, since each has had an entry of its own, such as {named(twin.facts)}."
  )
}

fn shares_a_date(twin: Twin, difference: Str) -> calls.CallError {
  calls.invalid("{named(twin.facts)} already gives {date_text(twin.date)}, {difference}.")
}

fn named(facts: Facts) -> Text {
  it = facts.yearly else return "“{facts.name}” on {date_text(facts.first)}"
  "“{facts.name}” ({it.pattern.in_words()}, {it.years_in_words()})"
}

fn date_text(date: Day) -> Text { "{date.day} {Month.all[date.month - 1].title} {date.year}" }
