import ./examples { sample }

fn summary(text: Str) -> List<Text> {
  pasted = read(text)
  pasted.entries.map(it => "{it.kind.name} {it.name} {it.first} {it.last}") + pasted.problems
}

test "rows are read with commas, semicolons or tabs, and with or without a heading" {
  rows = each("", "Kind,Name,First day,Last day\n")
    + "holiday, May Day ,2027-05-01\n\n,,,\nSchool break,Summer,2027-08-02,2027-09-13\n"
  expect summary(rows.replace(",", each(",", ";", "\t")))
    == ["holiday May Day 2027-05-01 2027-05-01", "school_break Summer 2027-08-02 2027-09-13"]
}

test "rows from a spreadsheet may have commas and quotation marks in their names" {
  expect summary(
    "holiday\tKing, Jr. Day\t2027-01-18\ndisruption\tFlood, Passau\t2024-06-01\t2024-06-05"
  )
    == [
      "holiday King, Jr. Day 2027-01-18 2027-01-18",
      "disruption Flood, Passau 2024-06-01 2024-06-05",
    ]
  expect summary("disruption\tStorm \"Kyrill\"\t2007-01-18")
    == [`disruption Storm "Kyrill" 2007-01-18 2007-01-18`]
  expect summary(`holiday, "King, Jr. Day", 2027-01-18`)
    == ["holiday King, Jr. Day 2027-01-18 2027-01-18"]
}

test "a quotation that doesn't close on its own line refuses the list" {
  cases: List<(Int, List<Text>)> = [
    (
      2,
      [
        `disruption, Rail strike, 2024-01-10`,
        `disruption, ", 2024-01-24`,
        `disruption, ", 2024-03-07`,
      ],
    ),
    (
      1,
      [
        `disruption, "Ciaran, 2023-11-02`,
        `disruption, Strike, 2023-11-16`,
        `disruption, Snowfall 12", 2023-12-02`,
      ],
    ),
    (3, [`Kind, Name, First day`, "", `disruption, "Rail`, `strike", 2024-01-10`]),
  ]
  line_break = each("\n", "\r\n", "\r")
  for (line, rows) in cases {
    expect summary(rows.join(line_break)) == ["Line {line} has a quotation mark out of place."]
  }
}

test "quotation marks that stay on their line are read" {
  rows = [
    `disruption, Snowfall 12", 2023-12-02`,
    `disruption, "Strike, rail", 2023-11-16`,
    `disruption, "Storm ""Ciaran""", 2023-11-02`,
  ]
  expect summary(rows.join(each("\n", "\r\n", "\r"))) == [
    `disruption Snowfall 12" 2023-12-02 2023-12-02`,
    `disruption Strike, rail 2023-11-16 2023-11-16`,
    `disruption Storm "Ciaran" 2023-11-02 2023-11-02`,
  ]
}

table Piece | text: Str {
  word      | "Día"
  long_word | "Donaudampfschifffahrt"
  comma     | ", and"
  semicolon | "; or"
  bar       | "|"
  quoted    | `"Kyrill"`
  inches    | `5"`
}

// A spreadsheet puts its cells on the clipboard as they are, and a CSV file quotes some of them.
table Source | separator: Str | quotes: Bool {
  clipboard  | "\t"           | false
  commas     | ","            | true
  semicolons | ";"            | true
  bars       | "|"            | true
}

table Padding | text: Str {
  nothing     | ""
  space       | " "
  hard_space  | "\u{A0}"
}

data Line { kind: Kind, name: List<Piece>, first: Day, last: Day? }

fn Source.cell(self, text: Str, padding: Padding) -> Text {
  if @quotes and (text.contains(@separator) or text.has('"')) {
    " \"{text.replace(`"`, `""`)}\""
  } else {
    "{padding.text}{text}{padding.text}"
  }
}

test "any good rows are read back as they were written" (
  lines: List<Line>,
  source: Source,
  padding: Padding,
) {
  var text = "", written = List<Facts>()
  for Line { kind, name, first, last } in lines {
    words = EntryName.of(name.map(it => Text(it.text)).join(" ") + " Day") else continue
    facts = Details { kind, name: words, first, last }.facts() catch _ { continue }
    var cells: List<Text> = [kind.title, facts.name, "{first}"]
    if last is some(day) { cells.push("{day}") }
    text.add(cells.map(cell => source.cell(cell, padding)).join(source.separator) + "\n")
    written.push(facts)
  }

  expect read(text) == Pasted { entries: written }
}

// Rows with quotation marks in each place, and with one separator or two between their cells.
fn odd_lines() -> List<Text> {
  names = [`Storm`, `"`, `""`, `"Storm`, `Storm"`, `"Storm"`, `"Storm""`, `"Big" storm`, `"a, b"`]
  var lines: List<Text> = ["", ",,", `"`, `Storm",2024-01-24`]
  for gap in [",", ", ", ";", "\t", ",\t", "\t,"] {
    for name in names { lines.push("disruption{gap}{name}{gap}2024-01-24") }
  }

  lines
}

test "an accepted list enters each of its rows as that line alone would be read" {
  var accepted = 0
  for first in odd_lines() {
    for last in odd_lines() {
      for middle in ["", "holiday,Fair,2027-05-01", "holiday\tFair\t2027-05-01"] {
        lines: List<Text> = [first, middle, last]
        whole = read(lines.join("\n"))
        if not whole.problems.is_empty() { continue }
        alone = lines.map(line => read(line))
        expect alone.all(it => it.problems.is_empty())
        expect whole.entries == alone.flat_map(it => it.entries)
        accepted += 1
      }
    }
  }

  expect accepted > 100
}

test "a row that can't be read is quoted, with what's wrong" {
  for (row, problem) in [
    ("party,Fair,2027-05-01", "The kind has to be holiday, school break or disruption."),
    ("Fair,2027-05-01,2027-05-02", "The kind has to be holiday, school break or disruption."),
    ("holiday,Fair", "A row has a kind, a name, a first day and perhaps a last day."),
    ("holiday,,2027-05-01", "Give it a name of up to 80 characters."),
    ("holiday,^,2027-05-01", "Give it a name with a word in it."),
    ("holiday,Fair,05/06/2027", "Write dates like 2027-05-06."),
    ("holiday,Fair,2027-02-29", "Write dates like 2027-05-06."),
    ("holiday,Fair,1969-12-31", "Use a date from 1970 to 2099."),
    ("disruption,Fair,2027-05-02,2027-05-01", "The last day can't be before the first."),
  ] {
    expect summary(row) == ["“{row.replace(",", ", ")}”: {problem}"]
  }

  expect summary(`holiday,"Fair,2027-05-01`) == ["Line 1 has a quotation mark out of place."]
}

const no_name = "Its name is missing. Put one between the kind and the first day."

test "a row whose whole name is a date is refused, but a name may have one in it" {
  expect read("holiday, Epiphany, 2028-01-06\ndisruption, 2024-01-24, 2024-01-29").problems
    == ["“disruption,  2024-01-24,  2024-01-29”: {no_name}"]
  name = each("Storm 2024-01-24", "2024-01-24 storm", "2024-01-245", "20240124", "9-11")
  expect summary("disruption, {name}, 2024-01-24") == ["disruption {name} 2024-01-24 2024-01-24"]
}

// The first day may be mistyped too, and so be out of range or not exist.
test "any row that has lost its name's cell is refused for that" (
  kind: Kind,
  year: u16,
  month: u8,
  day: u8,
  has_last: Bool,
  blank_cells: u8,
  source: Source,
  padding: Padding,
) {
  first = "{(year % 10_000).zero_pad(4)}-{(month % 14).zero_pad(2)}-{(day % 33).zero_pad(2)}"
  var cells: List<Text> = [kind.title, first]
  if has_last { cells.push("2099-12-31") }
  cells.grow_by(Int(blank_cells % 3), "")
  pasted = read(cells.map(cell => source.cell(cell, padding)).join(source.separator))
  expect pasted.entries.is_empty() and pasted.problems.size == 1
  expect pasted.problems[0].ends_with(no_name)
}

test "a row whose own separator isn't the list's is refused" {
  expect read("holiday\tFair\t2027-05-01\nholiday,\tFeast,\t2027-05-02").problems
    == ["“holiday,, Feast,, 2027-05-02”: Use the same separator in every row."]
}

test "rows that are quoted from an email are read" {
  expect summary("> Kind,Name,First day\n> holiday,Eid +1,2027-05-18")
    == ["holiday Eid +1 2027-05-18 2027-05-18"]
}

test "there's a limit to how many rows are pasted at once" {
  row = "holiday,Fair,2027-05-01\n"
  expect read(row.repeat(500)).problems.is_empty()
  expect read(row.repeat(501)).problems == ["Enter up to 500 rows at a time."]
}

test "any text can be pasted" (text: Text) { _ = read(text) }

test "the sample that README.md mentions can be pasted" {
  pasted = read(sample.utf8_lossy())
  expect pasted.problems.is_empty() and not pasted.entries.is_empty()
}
