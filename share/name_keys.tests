// `name_key` decides both which entries merge and which holidays match. These tests hold it to
// NOTES.md: names are the same if they differ only in capitals, accents, spaces, punctuation,
// invisible characters or the shapes of their letters. Symbols count.

// The keys are written out, so that this also notices if a later Stet folds text differently.
test name_key {
  "St. Stephen’s Day"            => "ststephensday"
  "Buß- und Bettag"              => "bussundbettag"
  "¡Día de Reyes!"               => "diadereyes"
  "Dia de l'Il\u{B7}lustració"   => "diadelillustracio"
  "Święto Łodzi"                 => "swietolodzi"
  "IŞIK İftarı"                  => "isikiftari"
  "Tết Nguyên Đán"               => "tetnguyendan"
  "Ἅγιον Πάσχα"                  => "αγιονπασχα"
  "Первое Мая"                   => "первоемая"
  "عيد\u{60C} الفطر"             => "عيدالفطر"
  "ל\u{5F4}ג בעומר"              => "לגבעומר"
  "दिवाली\u{964}"                => "दिवाली"
  "春节、元宵。"                 => "春节元宵"
  "元旦\u{FF08}\u{FF12}\u{FF09}" => "元旦2"
}

test "a middle dot, a letter typed in parts or a rare capital makes no other name" {
  expect name_key("ゴールデン・ウィーク") == name_key("ゴールデンウィーク")
  expect name_key("설날") == name_key(unicode.nfd("설날"))
  expect name_key("こどもの日") == name_key(unicode.nfd("こどもの日"))
  expect name_key("\u{A7AB}a") == name_key("\u{25C}a")  // A rare capital, and its small letter.
}

// ## Every character

// Returns the codes of the characters in Unicode of which `is_wrong` is true.
fn codes_where(is_wrong: fn(Char) -> Bool) -> List<Int> {
  var codes = List<Int>()
  for code in 0..=0x10FFFF {
    char = Char.of(code) else continue
    if unicode.category(char) is not :unassigned | :private_use and is_wrong(char) {
      codes.push(code)
    }
  }

  codes
}

test "no space or punctuation mark, in any script, tells two names apart" {
  set_time_limit(2m)
  expect codes_where(char => {
    (char.is_space() or unicode.category(char).label[0] is 'P' | 'Z')
      and name_key("a{char}b") != "ab"
  }) == []
}

test "nothing that can't be seen tells two names apart" {
  set_time_limit(2m)
  expect codes_where(char => {
    (unicode.is_default_ignorable(char) or unicode.category(char).label == "Cc")
      and name_key("a{char}b") != "ab"
  }) == []
}

test "a character is the same in each of its widths, shapes and ligatures" {
  set_time_limit(2m)
  differing = codes_where(char => name_key(unicode.nfkd("{char}")) != name_key("{char}"))

  // Ancient Greek's small iota is taken for a letter, and Armenian's և has its modern spelling.
  expect differing == [0x37A, 0x587]
}

test "no capital tells two names apart" {
  set_time_limit(2m)
  differing = codes_where(char => {
    key = name_key("{char}")
    name_key("{unicode.upper_char(char)}") != key or name_key("{unicode.lower_char(char)}") != key
  })

  // Ancient Greek's small iota counts as an accent, and its capital as a letter.
  expect differing == [0x345]
}

test "a letter is the same whether it's typed whole or in parts, and with or without its accent" {
  set_time_limit(2m)
  differing = codes_where(char => {
    if not unicode.is_letter(char) { return false }
    (key, parts) = (name_key("{char}"), unicode.nfd("{char}"))
    has_accents = unicode.script(char) is :latin | :greek
    name_key(parts) != key or (has_accents and name_key("{parts.chars.first() else char}") != key)
  })

  expect differing == []
}

// The harm on the other side is that two holidays become one.
test "every letter and digit counts" {
  set_time_limit(2m)
  dropped = codes_where(char => {
    (unicode.is_letter(char) or unicode.is_digit(char)) and name_key("a{char}b") == "ab"
  })

  // Unicode counts all of these as letters. 0x640 is the line that stretches Arabic.
  apostrophes: List<Int> = [0x2BB, 0x2BC]
  korean_blanks: List<Int> = [0x115F, 0x1160, 0x3164, 0xFFA0]
  arabic_accents: List<Int> = [
    0x640, 0xFC5E, 0xFC5F, 0xFC60, 0xFC61, 0xFC62, 0xFC63, 0xFCF2, 0xFCF3, 0xFCF4, 0xFE70, 0xFE71,
    0xFE72, 0xFE74, 0xFE76, 0xFE77, 0xFE78, 0xFE79, 0xFE7A, 0xFE7B, 0xFE7C, 0xFE7D, 0xFE7E, 0xFE7F,
  ]
  expect dropped == (apostrophes + korean_blanks + arabic_accents).sorted()
}

fn is_symbol(char: Char) -> Bool { unicode.category(char).label[0] == 'S' }

test "every symbol counts, unless people type it for punctuation or an accent" {
  set_time_limit(2m)
  dropped = codes_where(char => {
    is_accent = unicode.nfkd("{char}").starts_with(" ")  // It's written over a space, as ¨ is.
    is_symbol(char) and not is_accent and name_key("a{char}b") == "ab"
  })

  backticks: List<Int> = [0x60, 0x1FEF, 0xFF40]
  minus_signs: List<Int> = [0x2052, 0x207B, 0x208B, 0x2212]
  fraction_slash: List<Int> = [0x2044]
  expect dropped == (backticks + minus_signs + fraction_slash).sorted()
}

test "no two symbols are taken for each other, at any width" {
  symbols = "+<>=$~^|±×÷°€£≠≤≥".chars.list()
  expect Set.of(symbols.map(it => name_key("Eid {it}1"))).size == symbols.size
  expect name_key("＋＜＞＝＄～＾｜") == "+<>=$~^|" and hint_key("＋＜＞＝＄～＾｜") == "+<>=$~^|"
}

test "no two letters or digits of an alphabet are taken for each other" {
  alphabets = [
    "abcdefghijklmnopqrstuvwxyz0123456789",
    "αβγδεζηθικλμνξοπρστυφχψω",
    "абвгдежзийклмнопрстуфхцчшщъыьэюя",
    "ابتثجحخدذرزسشصضطظعغفقكلمنهوي",
    "はばぱかがカガ春秋节日설날",
  ]

  letters = alphabets.join("")
  var keys = Set<Text>()
  for letter in letters.chars { keys.add(name_key("{letter}")) }
  expect keys.size == letters.char_count()
}

// ## Whole names

// No word's letters begin another's, so different lists of words are different names.
table Word | plain: Str | accented: Str {
  day      | "dia"      | "día"
  mary     | "maria"    | "mariä"
  penance  | "buss"     | "buß"
  easter   | "πασχα"    | "πάσχα"
  seollal  | "설날"     | "설날"
  first    | "1"        | "\u{FF11}"
  second   | "2"        | "\u{FF12}"
}

table Gap     | text: Str {
  nothing     | ""
  space       | " "
  hard_space  | "\u{A0}"
  dash        | " – "
  apostrophe  | "’"
  inverted    | "¿"
  ideographic | "、"
}

data Typed { word: Word, gap: Gap, has_accents: Bool, is_upper: Bool, is_in_parts: Bool }

fn Typed.spelled(self) -> Text {
  var text = Text(if @has_accents { @word.accented } else { @word.plain })
  if @is_upper { text = unicode.upper(text) }
  if @is_in_parts { text = unicode.nfd(text) }
  text + @gap.text
}

test "two names are the same just when their words are" (one: List<Typed>, other: List<Typed>) {
  (words, key) = (one.map(it => it.word), name_key(one.map(it => it.spelled()).join("")))
  expect key == name_key(words.map(it => Text(it.plain)).join(" "))
  expect (key == name_key(other.map(it => it.spelled()).join("")))
    == (words == other.map(it => it.word))
}

// ## Saved entries

// Entries may have been saved by a build whose `name_key` ignored ASCII's symbols, such as + and <.
// This is what that gave for the pieces below.
fn earlier_key(name: Str) -> Text {
  earlier_pass(unicode.name_key(unicode.nfkc(earlier_pass(unicode.nfc(name)))))
}

fn earlier_pass(name: Str) -> Text {
  var key = ""
  for char in text_search.fold(name).chars {
    if char is 'a'..='z' or char >= '\u{A0}' { key.push_char(char) }
  }

  key
}

// The server wouldn't start if two had become duplicates. A symbol that's kept could join the mark
// after it, as = and a stroke make ≠, or keep apart two characters that used to join.
test "counting symbols merges no names that were told apart without them" {
  pieces = "a =<+＝⁼≠≮⩵−\u{338}\u{301}か\u{3099}\u{FF9E}\u{1100}\u{1161}가".chars.list()
  var first_named = Map<Text, Text>(), merged = List<Text>()
  for first in pieces {
    for second in pieces {
      for third in pieces {
        name = "{first}{second}{third}"
        other = first_named.get_or_insert(name_key(name), name)
        if earlier_key(other) != earlier_key(name) { merged.push(name) }
      }
    }
  }

  // A raised sign between the halves of a letter is one name with a plain sign there, as it
  // should be.
  expect merged == ["か⁼\u{3099}", "か⁼\u{FF9E}", "\u{1100}⁼\u{1161}"]
}
