// Entering years of holidays at once, from a spreadsheet.
import fields
import router
import time { Date }
import extra/data_table
import ../../share/details { Details }
import ../../share/entry { Facts, Kind, Note }
import ../../share/pasted
import ../../src/entries
import ../../src/regions
import ./entry_forms { ConfirmNowBox }
import ./layout { Field, Shell }
import ./outcomes
import ./region_header { RegionHeader }
import ./wording { KindBadge, day_text }

const example = """
  holiday, Ascension Day, 2027-05-06
  school break, Summer break, 2027-08-02, 2027-09-13
  disruption, Rail strike, 2024-01-24, 2024-01-29
  """

const most_problems_shown = 8

view PasteScreen(id: Text) at "/regions/{id}/paste" in Shell {
  live region = await Server.regions.one(id)
  var text = ""
  var confirm_now = false
  live rows = pasted.read(@text)

  action send(note: Note) {
    skip if running

    (rows_sent, was_ticked) = (@rows.entries.size, @confirm_now)
    tally = await Server.entries.enter_many(
      id,
      @rows.entries.map(it => Details(it)),
      note,
      confirm_now: was_ticked,
    )
    @text = ""
    outcomes.show_for_list(tally, rows_sent, was_ticked)
    router.push("/regions/{id}/entries")
  }

  <RegionHeader page={@region} current={:entries}/>
  <form class="paste" on.submit={send(form)}>
    <label>
      "Rows from a spreadsheet or a CSV file"
      <textarea value={edit @text} placeholder={example} spellcheck="false"></textarea>
      <small>
        "Each row has a kind, a name, a first day and perhaps a last day. Whatever is in the almanac already isn't entered twice."
      </small>
    </label>
    if not @rows.problems.is_empty() { <Problems problems={@rows.problems}/> }
    if not @rows.entries.is_empty() { <Preview entries={@rows.entries}/> }
    <Field label="Source or note (optional)" name="note"/>
    <ConfirmNowBox may_confirm={@region.may_confirm} is_ticked={edit @confirm_now}/>
    <footer>
      <button type="button" on.click={router.push("/regions/{id}/entries")}>"Cancel"</button>
      <button class="primary" disabled={@rows.entries.is_empty() or not @rows.problems.is_empty()}>
        "Enter {@rows.entries.size.with_noun("row", "rows")}"
      </button>
    </footer>
  </form>
}

view Problems(problems: List<Text>) {
  <div class="alert danger" role="alert">
    <ul>
      for i, problem in problems if i < most_problems_shown key i { <li>{problem}</li> }
      if problems.size > most_problems_shown {
        <li>"And {problems.size - most_problems_shown} more."</li>
      }
    </ul>
  </div>
}

data Row { position: Int, name: Text, kind: Kind, first: Date, last: Date }

Row is fields.Fields

view Preview(entries: List<Facts>) {
  live rows = List.filled_by(entries.size, position => {
    Facts { kind, name, first, last, yearly: _ } = entries[position]
    Row { position, name, kind, first, last }
  })

  live table = data_table.table(
    @rows,
    row => "{row.position}",
    [
      data_table.column("name", "Name", cell_class: "wrap"),
      data_table.column("kind", "Kind"),
      data_table.column("first", "First day"),
      data_table.column("last", "Last day"),
    ],
    is_paged: false,
  )

  <data_table.Table table={@table} label="Rows to enter" style.max-height="20rem">
    view cell(row, field) {
      match field {
        "kind" => <KindBadge kind={row.kind}/>
        "first" => "{day_text(row.first)}"
        "last" => "{day_text(row.last)}"
        else => "{row.name}"
      }
    }
  </data_table.Table>
}
