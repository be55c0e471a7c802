// A region's year at a glance. Pressing a day shows its labels, and the entries behind them.
import icons { Icon }
import locale
import time { Date }
import widgets/dialog
import ../../share/dates { first_year, last_year }
import ../../src/calendar { TaggedDay }
import ../../src/entries { SeenEntry }
import ../../src/regions { RegionPage }
import ./entry_forms { NewEntryButton }
import ./layout { Shell }
import ./month { Legend, Month }
import ./region_header { RegionHeader }
import ./wording { KindBadge, StatusBadge, Tags, span_text }

view CalendarScreen(id: Text, year: Int? = none) at "/regions/{id}/calendar" in Shell {
  live page = await Server.regions.one(id)
  live shown = await Server.calendar.year(id, year)
  live listed = await Server.entries.list(id)
  live open_entries = @listed.map(it => it.entry).filter(it => it.status.is_open)
  live waiting = @open_entries.filter(it => it.status == :waiting).map(it => it.facts)
  var opened: Date? = none

  <RegionHeader page={@page} current={:calendar}><NewEntryButton shown={@page}/></RegionHeader>
  <div class="row year-bar">
    <YearLink id={id} year={@shown.year - 1}><Icon name={icons.chevron_left}/></YearLink>
    <h2>"{@shown.year}"</h2>
    <YearLink id={id} year={@shown.year + 1}><Icon name={icons.chevron_right}/></YearLink>
    <Legend/>
  </div>
  <div class="months">
    for i, days in @shown.months key i {
      <Month days={days} waiting={@waiting} today={@page.today} on.open={@opened = value}/>
    }
  </div>
  if @opened is some(date)
      and @shown.months[date.month - 1].first_where(it => it.date == date) is some(day) {
    <DaySheet
      page={@page}
      day={day}
      entries={@open_entries.filter(it => it.facts.covers(date, it.retracted_years))}
      on.close={@opened = none}
    />
  }
}

view YearLink(id: Text, year: Int, children: view()) {
  if first_year <= year <= last_year {
    <a class="button icon" href="/regions/{id}/calendar?year={year}" aria-label="Show {year}">
      children()
    </a>
  }
}

view DaySheet(page: RegionPage, day: TaggedDay, entries: List<SeenEntry>, on.close) {
  live title = locale.date(day.date, :full)
  live is_day_off = day.tags.any(tag => tag.kind == :holiday)
    and not entries.any(it => it.status == :confirmed and it.facts.kind == :holiday)

  <dialog.Sheet side={:right} aria-label={@title} class="day-sheet" on.close={on.close()}>
    <div class="stack">
      <div class="row">
        <h2>{@title}</h2>
        <button class="ghost icon end" aria-label="Close" on.click={on.close()}>
          <Icon name={icons.x}/>
        </button>
      </div>
      <Tags tags={day.tags}/>
      if day.tags.any(tag => tag.kind == :bridge_day) {
        <p>"It's a working day squeezed between a holiday and a weekend."</p>
      }
      if @is_day_off {
        <p>"It's the day off for a yearly holiday that falls on the weekend."</p>
      } else if entries.is_empty() {
        <p class="muted">"Nothing has been entered for this day."</p>
      }
      <ul class="list">
        for entry in entries {
          <li>
            <div>
              <span class="row">
                <a href="/entries/{entry.id}">{entry.facts.name}</a>
                <KindBadge kind={entry.facts.kind}/>
              </span>
              <small>{span_text(entry.facts)}</small>
            </div>
            <StatusBadge status={entry.status}/>
          </li>
        }
      </ul>
      <div class="row">
        <a class="button primary" href="/regions/{page.id}?day={day.date}">
          "Find comparison days"
        </a>
        <NewEntryButton shown={page} first={day.date}/>
      </div>
    </div>
  </dialog.Sheet>
}
