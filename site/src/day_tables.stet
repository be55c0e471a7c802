// The two lists in a comparison. The server sends each a page at a time, nearest in the year first.
import fields
import time { Date }
import extra/data_table { Query, ServerPage }
import extra/data_table/pagination { Pagination }
import ../../src/results { DayRow, Verdict }
import ./wording { day_text, offset_text }

data Row { date: Date, offset: Int, verdict: Verdict, reasons: Text }

Row is fields.Fields

fn Row.new(day: DayRow) -> Row {
  Row { date: day.date, offset: day.offset, verdict: day.verdict, reasons: day.reasons.join(" · ") }
}

fn columns(has_reasons: Bool) -> List<data_table.Column> {
  var all: List<data_table.Column> = [
    data_table.column("date", "Date", sortable: false),
    data_table.column("offset", "In the year", sortable: false, cell_class: "card-top"),
  ]

  if has_reasons {
    all.push(data_table.column("reasons", "Why", sortable: false, cell_class: "wrap"))
  }

  all
}

// `page` is the last one that was asked for, which `days` may not have caught up with.
pub view DayTable(
  label: Str,
  days: ServerPage<DayRow>,
  page: Int,
  empty: Str,
  has_reasons: Bool = false,
  on.turn: Int,
) {
  live table = data_table.table(
    days.rows.map(day => Row(day)),
    row => "{row.date}",
    columns(has_reasons),
    Query { ..days.query, page },
    server_total: days.total,
  )

  if days.total == 0 {
    <p class="muted">{empty}</p>
  } else {
    <data_table.Table table={@table} label={label} cards={has_reasons}>
      view cell(row, field) {
        match field {
          "date" => "{day_text(row.date)}"
          "offset" => <span class="muted">{offset_text(row.offset)}</span>
          else => <span class.spoiled={row.verdict == :disrupted}>{row.reasons}</span>
        }
      }
    </data_table.Table>
  }
  if @table.page_count > 1 {
    <Pagination
      page={@table.page_number}
      page_count={@table.page_count}
      label="Pages of {label}"
      on.change={on.turn(value)}
    />
  }
}
