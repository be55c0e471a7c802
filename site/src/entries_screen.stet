// Everything that has been entered for a region, as a table to search, sort and filter.
import fields
import icons { Icon }
import time { Date }
import extra/data_table { DataTable, FilterOption, Query }
import ../../share/entry { Kind, Span, Status }
import ../../share/yearly { Yearly }
import ../../src/entries { ListedEntry }
import ../../src/regions
import ./entry_forms { NewEntryButton }
import ./layout { Shell }
import ./region_header { RegionHeader }
import ./wording { KindBadge, StatusBadge, day_text }

data Row {
  id: Text,
  name: Text,
  pattern: Text,  // It's blank unless the entry is yearly.
  kind: Kind,
  first: Date,
  days: Int,
  status: Status,
  entered_by: Text,
}

Row is fields.Fields

fn Row.new(listed: ListedEntry) -> Row {
  facts = listed.entry.facts
  spans = facts.spans(listed.entry.retracted_years)
  Row {
    id: listed.entry.id,
    name: facts.name,
    pattern: facts.yearly.map(it => pattern_text(it, spans)) else "",
    kind: facts.kind,
    first: spans.first()?.first else facts.first,
    days: time.days_between(facts.first, facts.last) + 1,
    status: listed.entry.status,
    entered_by: listed.entered_by.join(", "),
  }
}

// Its years run from the first date that it still gives to the last.
fn pattern_text(take repeating: Yearly, spans: [Span]) -> Text {
  if (spans.first(), spans.last()) is (some(earliest), some(latest)) {
    repeating = Yearly {
      ..repeating,
      first_year: earliest.first.year,
      last_year: latest.first.year,
    }
  }

  "{repeating.pattern.in_words()}, {repeating.years_in_words()}"
}

fn columns() -> List<data_table.Column> {
  kinds = Kind.all.map(it => FilterOption { value: it.name, label: it.title })
  statuses = Status.all.map(it => FilterOption { value: it.name, label: it.title })
  [
    data_table.column("name", "Name", cell_class: "wrap", also_shows: ["pattern"]),
    data_table.column("kind", "Kind", options: kinds),
    data_table.column("first", "First day"),
    data_table.column("days", "Days"),
    data_table.column("status", "Status", options: statuses, cell_class: "card-top"),
    data_table.column("entered_by", "Entered by", cell_class: "wrap wide-only"),
  ]
}

view EntriesScreen(
  id: Text,
  edit search: Text = "",
  edit filter: Text = "",
  edit sort: Text = "",
  edit page: Int = 1,
  edit page_size: Int = 25,
) at "/regions/{id}/entries" in Shell {
  live region = await Server.regions.one(id)
  live listed = await Server.entries.list(id)
  live query = Query {
    search: @search,
    filter: @filter,
    sort: @sort,
    page: @page,
    page_size: @page_size,
  }

  live table = data_table.table(
    @listed.map(it => Row(it)),
    row => row.id,
    columns(),
    @query,
    default_sort: "-first",
    on.query: (@search, @filter, @sort, @page, @page_size) = value.parts(),
  )

  <RegionHeader page={@region} current={:entries}>
    <a class="button ghost" href="/regions/{id}/paste">
      <Icon name={icons.clipboard_paste}/>"Paste a list"
    </a>
    <NewEntryButton shown={@region}/>
  </RegionHeader>
  <DataTable table={@table} label="Entries" empty="Nothing has been entered for this region yet.">
    view cell(row, field) {
      match field {
        "name" => <div>
          <a class="row-link" href="/entries/{row.id}">{row.name}</a>
          if not row.pattern.is_empty() { <small class="muted pattern">{row.pattern}</small> }
        </div>
        "kind" => <KindBadge kind={row.kind}/>
        "first" => "{day_text(row.first)}"
        "status" => <StatusBadge status={row.status}/>
        else => "{@table.cell_text(row, field)}"
      }
    }
  </DataTable>
}
