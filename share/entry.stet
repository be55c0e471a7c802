// What an entry in the almanac says, and where it stands.
import text_search
import time
import unicode
import ./dates { Day, Year }
import ./yearly { DayOff, Yearly }

pub table Kind | title: Str {
  holiday      | "Holiday"
  school_break | "School break"
  disruption   | "Disruption"
}

pub table Status | title: Str  | is_open: Bool {
  waiting        | "Waiting"   | true
  confirmed      | "Confirmed" | true
  rejected       | "Rejected"  | false
  withdrawn      | "Withdrawn" | false
  retracted      | "Retracted" | false
}

pub type EntryName = Text
  where not it.is_blank() and it.char_count() <= 80, "Enter a name of up to 80 characters."

pub type Note = Text where it.char_count() <= 500, "Keep this to 500 characters."

pub type Reason = Text
  where not it.is_blank() and it.char_count() <= 500, "Say why, in up to 500 characters."

// What someone might do to an entry that's already there.
pub type Action = correct | withdraw | reject | confirm | retract

// Both dates are included. A holiday is a single day, so two entries for it can't partly overlap.
// A yearly one has its pattern's date in its first year here, and `spans` has the dates that it
// gives.
pub data Facts { kind: Kind, name: EntryName, first: Day, last: Day, yearly: Yearly? = none }
  where first <= last
    and (kind != :holiday or first == last)
    and (yearly is none or kind == :holiday)

pub data Span { first: Day, last: Day }

// `retracted` has the years that a lead has taken from a yearly holiday.
pub fn Facts.spans(self, retracted: [Year]) -> List<Span> {
  claim every span: Span { result.has(span) == @gives(retracted, span) }

  repeating = @yearly else return [Span { first: @first, last: @last }]
  repeating.dates(retracted).map(date => Span { first: date, last: date })
}

pub spec fn Facts.gives(self, retracted: [Year], span: Span) -> Bool {
  match @yearly {
    none => span.first == @first and span.last == @last
    some(it) => span.first == span.last and it.gives(retracted, span.first)
  }
}

pub fn Facts.day_off(self) -> DayOff {
  claim result == if @yearly?.pattern is some(:fixed(it)) { it.day_off } else { DayOff.no }

  @yearly?.pattern.day_off() else :no
}

pub fn Facts.covers(self, date: time.Date, retracted: [Year]) -> Bool {
  if @yearly is some(it) {
    it.date_in(date.year, retracted) == date
  } else {
    @first <= date <= @last
  }
}

// Two names mean the same thing if their keys are equal, however they were typed.
pub fn name_key(name: Str) -> Text {
  rough = rough_key(unicode.nfc(name))
  if rough.is_ascii() { rough } else { rough_key(unicode.name_key(unicode.nfkc(rough))) }
}

// The page uses this for its hints, since `name_key` would add large tables to its download. It
// tells apart a few more names, such as Korean typed in syllables and letter by letter.
pub fn rough_key(name: Str) -> Text { without(text_search.fold(name), is_ignored) }

// Leaves out signs too. They tell names apart, but they're no name by themselves.
pub fn words_key(text: Str) -> Text { without(rough_key(text), is_sign) }

fn without(text: Str, is_dropped: fn(Char) -> Bool) -> Text {
  var kept = ""
  for char in text.chars {
    if not is_dropped(char) { kept.push_char(char) }
  }

  kept
}

// These are ASCII's symbols, apart from the backtick, which people type for an apostrophe.
fn is_sign(char: Char) -> Bool { char is '+' | '<' | '>' | '=' | '$' | '~' | '^' | '|' }

// The first and last code of each run of punctuation, in every script.
const punctuation: List<Int> = unicode.category_ranges("P") else panic("that's a category")

fn is_ignored(char: Char) -> Bool {
  // The first 160 codes are ASCII and the control characters.
  if char < '\u{A0}' {
    return not (char is 'a'..='z' | 'A'..='Z' | '0'..='9' or is_sign(char))
  }

  char.is_space()
    or unicode.is_default_ignorable(char)
    or char is '´' | 'ʼ' | '\u{2000}'..='\u{206F}'
    or is_punctuation(Int(char))
}

fn is_punctuation(code: Int) -> Bool {
  // An odd number of smaller codes means that a run has begun and not ended.
  smaller = punctuation.partition_point(it => it < code)
  smaller % 2 == 1 or punctuation.get(smaller) == code
}

expect name_key(" New  Year’s Day") == name_key("new years-day.")
expect name_key("Mariä Himmelfahrt") == name_key("MARIA HIMMELFAHRT")
expect name_key("Eid day 1") != name_key("Eid day 2")
expect name_key("春节") != name_key("中秋节")
expect name_key("?!").is_empty()
