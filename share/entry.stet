// What an entry in the almanac says, and where it stands.
import text_search
import time
import ./dates { Day }

pub table Kind | title: Str {
  holiday      | "Holiday"
  school_break | "School break"
  disruption   | "Disruption"
}

pub table Status | title: Str  | is_open: Bool {
  waiting        | "Waiting"   | true
  confirmed      | "Confirmed" | true
  rejected       | "Rejected"  | false
  withdrawn      | "Withdrawn" | false
  retracted      | "Retracted" | false
}

pub type EntryName = Text
  where not it.is_blank() and it.char_count() <= 80, "Enter a name of up to 80 characters."

pub type Note = Text where it.char_count() <= 500, "Keep this to 500 characters."

pub type Reason = Text
  where not it.is_blank() and it.char_count() <= 500, "Say why, in up to 500 characters."

// What someone might do to an entry that's already there.
pub type Action = correct | withdraw | reject | confirm | retract

// Both dates are included. A holiday is a single day, so two entries for it can't partly overlap.
pub data Facts { kind: Kind, name: EntryName, first: Day, last: Day }
  where first <= last and (kind != :holiday or first == last)

pub fn Facts.covers(self, date: time.Date) -> Bool { @first <= date <= @last }

// Two names mean the same thing if their keys are equal, however they were typed.
pub fn name_key(name: Str) -> Text {
  var key = ""
  for char in text_search.fold(name).chars {
    if not is_ignored(char) { key.push_char(char) }
  }

  key
}

fn is_ignored(char: Char) -> Bool {
  is_punctuation = char is '!'..='/' | ':'..='@' | '['..='`' | '{'..='~' | '´' | 'ʼ' | '«' | '»'

  // This range has the dashes, curly quotes and zero-width spaces that come with pasted text.
  is_punctuation or char.is_space() or char is '\u{2000}'..='\u{206F}' | '\u{AD}' | '\u{FEFF}'
}

expect name_key(" New  Year’s Day") == name_key("new years-day.")
expect name_key("Mariä Himmelfahrt") == name_key("MARIA HIMMELFAHRT")
expect name_key("Eid day 1") != name_key("Eid day 2")
expect name_key("春节") != name_key("中秋节")
expect name_key("?!").is_empty()
