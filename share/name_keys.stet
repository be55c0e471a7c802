// Two names are the same if their keys are equal. Each key has its own job:
// - `name_key` decides which entries are duplicates, and which holidays match across the years.
// - `region_key` decides which regions' names clash.
// - `hint_key` stands in for `name_key` in the form's hints, and decides nothing that's saved.
// - `words_key` decides whether a name has a word in it, and which kind a pasted cell names.
//
// The store has a unique index on each of the first two. If either comes to merge more names, rows
// that are already saved may collide, and the server then won't start. So take the same care with
// `simplified` and its helpers, which `name_key` is built on. To change just the hints, edit
// `hint_key`.
import text_search
import unicode

pub fn name_key(name: Str) -> Text {
  // Most names need only this pass. The rest need it first, since it takes out whatever stands
  // between the parts of a Korean syllable, which `nfkc` can then join.
  simple = simplified(unicode.nfc(name))
  if simple.is_ascii() { return simple }

  // `nfkc` also turns special shapes into plain characters, which can bring new spaces, punctuation
  // and accents, as ⑴ becomes (1). The second pass takes those out.
  simplified(unicode.name_key(unicode.nfkc(simple)))
}

// This is stricter than `name_key`, and merges only names that look alike apart from capitals. So
// accents, punctuation and the gaps between words all count, as in "Zone 1-2" and "Zone 12".
pub fn region_key(name: Str) -> Text {
  var visible = ""
  for char in name.chars {
    if not unicode.is_default_ignorable(char) { visible.push_char(char) }
  }

  unicode.name_key(unicode.words(visible).join(" "))
}

// `name_key` would add large tables to the page's download. This tells apart a few more names, such
// as Korean typed in syllables and letter by letter.
pub fn hint_key(name: Str) -> Text { simplified(name) }

// Leaves out signs too. They tell names apart, but they're no name by themselves.
pub fn words_key(text: Str) -> Text { without(simplified(text), is_sign) }

// Returns it in lower case, with no accents, spaces, punctuation or invisible characters.
fn simplified(text: Str) -> Text { without(text_search.fold(text), is_ignored) }

fn without(text: Str, is_dropped: fn(Char) -> Bool) -> Text {
  var kept = ""
  for char in text.chars {
    if not is_dropped(char) { kept.push_char(char) }
  }

  kept
}

// These are ASCII's symbols, apart from the backtick, which people type for an apostrophe.
fn is_sign(char: Char) -> Bool { char is '+' | '<' | '>' | '=' | '$' | '~' | '^' | '|' }

// The first and last code of each run of punctuation, in every script.
const punctuation: List<Int> = unicode.category_ranges("P") else panic("that's a category")

fn is_ignored(char: Char) -> Bool {
  // The first 160 codes are ASCII and the control characters.
  if char < '\u{A0}' {
    return not (char is 'a'..='z' | 'A'..='Z' | '0'..='9' or is_sign(char))
  }

  char.is_space()
    or unicode.is_default_ignorable(char)
    or char is '´' | 'ʼ' | '\u{2000}'..='\u{206F}'
    or is_punctuation(Int(char))
}

fn is_punctuation(code: Int) -> Bool {
  // An odd number of smaller codes means that a run has begun and not ended.
  smaller = punctuation.partition_point(it => it < code)
  smaller % 2 == 1 or punctuation.get(smaller) == code
}

expect name_key(" New  Year’s Day") == name_key("new years-day.")
expect name_key("Mariä Himmelfahrt") == name_key("MARIA HIMMELFAHRT")
expect name_key("Eid day 1") != name_key("Eid day 2")
expect name_key("春节") != name_key("中秋节")
expect name_key("?!").is_empty()

// Each of these needs one of `name_key`'s two passes.
expect name_key("\u{1100}\u{200B}\u{1161}") == name_key("가")
expect name_key("Eid ⑴") == name_key("Eid 1")
