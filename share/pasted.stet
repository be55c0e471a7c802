// Reads entries from rows that were pasted from a spreadsheet: kind, name, first day and last day.
import csv
import time { Date }
import unicode
import ./dates { Day }
import ./details { Details, Mistake }
import ./entry { EntryName, Facts, Kind }
import ./name_keys { words_key }

// They're saved in one change, which mustn't keep the rest of the desk waiting.
pub const most_rows = 500

// `problems` says what's wrong with each row that isn't in `entries`.
pub data Pasted { entries: List<Facts> = [], problems: List<Text> = [] }

pub fn read(text: Str) -> Pasted {
  separator = separator_in(text)
  var pasted = Pasted {}, is_first = true
  for index, line in text.replace("\r\n", "\n").replace("\r", "\n").lines() {
    if line.is_empty() { continue }
    cells = cells_in(line, separator) catch _ {
      return Pasted { problems: ["Line {index + 1} has a quotation mark out of place."] }
    }

    is_heading = is_first and words_key(cells.first() else "") == "kind"
    is_first = false
    if is_heading or cells.all(cell => cell.is_blank()) { continue }
    facts = read_row(cells.map(cell => Text(unicode.trim(cell)))) catch mistake {
      pasted.problems.push(problem(cells, mistake.message))
      continue
    }

    if separator_in(line) == separator {
      pasted.entries.push(facts)
    } else {
      pasted.problems.push(problem(cells, "Use the same separator in every row."))
    }
  }

  if pasted.entries.size > most_rows { pasted.problems.push(too_many()) }
  pasted
}

fn problem(cells: [Text], message: Str) -> Text {
  "“{cells.join(", ").first_bytes(80)}”: {message}"
}

pub fn too_many() -> Text { "Enter up to {most_rows} rows at a time." }

// A row begins with its kind, which has no separator in it, so the first one in the text is right.
fn separator_in(text: Str) -> csv.Separator {
  first = text.trim().bytes.first_where(byte => byte is '\t' | ',' | ';' | '|') else return ','
  csv.Separator.of(first) else panic("each of those can separate cells")
}

// A row is one line, so that a stray quotation mark can't swallow the rows after it.
fn cells_in(line: Str, separator: csv.Separator) -> List<Text> fails csv.ParseError {
  leniency = csv.Leniency { quotes: :allow_stray, trim_around_quotes: true }
  csv.rows(csv.repair(line, separator, leniency), separator).first() else []
}

fn read_row(cells: [Text]) -> Facts fails Mistake {
  if cells is [title, second, ..] and kind_named(title) is not none and has_date_form(second) {
    fail mistake("name", "Its name is missing. Put one between the kind and the first day.")
  }

  if cells.size < 3 or cells[min(4, cells.size)..].any(cell => not cell.is_blank()) {
    fail mistake("row", "A row has a kind, a name, a first day and perhaps a last day.")
  }

  kind = kind_named(cells[0])
    else fail mistake("kind", "The kind has to be holiday, school break or disruption.")
  name = EntryName.of(cells[1]) else fail mistake("name", "Give it a name of up to 80 characters.")
  first = read_day(cells[2], "first")
  last = if cells.size > 3 and not cells[3].is_blank() { read_day(cells[3], "last") } else { first }
  Details { kind, name, first, last }.facts()
}

fn kind_named(cell: Str) -> Kind? {
  Kind.all.first_where(it => words_key(it.title) == words_key(cell))
}

// This is true of a mistyped date too, such as 2027-02-30, which is no more a name than a good one.
fn has_date_form(cell: Str) -> Bool {
  cell.bytes.map(byte => if byte.is_digit() { u8('0') } else { byte }) == "0000-00-00".bytes
}

// Only one form is read, since 05/06/2027 is a different day in different regions.
fn read_day(cell: Str, field: Str) -> Day fails Mistake {
  date = Date.parse(cell) else fail mistake(field, "Write dates like 2027-05-06.")
  Day.of(date) else fail mistake(field, "Use a date from 1970 to 2099.")
}

fn mistake(field: Str, message: Str) -> Mistake { Mistake { field, message } }
