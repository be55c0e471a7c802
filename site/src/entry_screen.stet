// One entry, with its history.
import avatar { Avatar }
import locale
import ../../share/entry { Status }
import ../../src/entries { HistoryLine }
import ./entry_buttons { EntryButtons }
import ./layout { Shell }
import ./wording { KindBadge, StatusBadge, span_text }
import ./yearly_dates { YearlyDates }

table effect(status: Status) -> Str {
  :waiting   => "It won't affect any label or comparison until a desk lead confirms it."
  :confirmed => "It counts in labels and comparisons."
  else       => "It affects no label or comparison. To bring it back, enter it again."
}

view EntryScreen(id: Text) at "/entries/{id}" in Shell {
  live page = await Server.entries.one(id)
  live facts = @page.listed.entry.facts
  live status = @page.listed.entry.status

  <title>{@facts.name}</title>
  <p><a href="/regions/{@page.region_id}/entries">"← {@page.region_name}'s entries"</a></p>
  <header>
    <hgroup><h1>{@facts.name}</h1><p>{span_text(@facts)}</p></hgroup>
    <EntryButtons listed={@page.listed} region_id={@page.region_id}/>
  </header>
  <p class="row standing">
    <KindBadge kind={@facts.kind}/>
    <StatusBadge status={@status}/>
    <span class="muted">{effect(@status)}</span>
  </p>
  if @facts.yearly is some(repeating) {
    <section>
      <h2>"Dates"</h2>
      <YearlyDates repeating={repeating} retracted={@page.listed.entry.retracted_years}/>
    </section>
  }
  <section>
    <h2>"History"</h2>
    <ol class="history">
      for i, line in @page.history key i { <HistoryItem line={line}/> }
    </ol>
  </section>
}

view HistoryItem(line: HistoryLine) {
  live what = match line.step {
    :entered => "entered it"
    :entered_again => "entered it too"
    :corrected(was) =>
      "corrected it from {was.name}, {was.kind.title.lower_ascii()}, {span_text(was)}"
    :withdrew => "withdrew"
    :confirmed => "confirmed it"
    :rejected => "rejected it"
    :retracted => "retracted it"
    :retracted_years(:only(year)) => "retracted it for {year}"
    :retracted_years(:onward(year)) => "retracted it from {year} onward"
  }

  <li>
    <Avatar name={line.who}/>
    <div>
      <p><strong>{line.who}</strong>" {@what}"</p>
      <small class="muted">{locale.date_time(line.at)}</small>
      if not line.note.is_blank() { <blockquote class="note">{line.note}</blockquote> }
    </div>
  </li>
}
