// An analyst picks a day, and gets the past days that are fit to compare with it.
import icons { Icon }
import locale
import time { Date }
import extra/data_table { Query }
import ../../share/dates { Day, first_year, last_year }
import ../../src/calendar { TaggedDay }
import ../../src/regions { RegionPage }
import ../../src/results { Counts, Question, Results, Verdict }
import ./day_tables { DayTable }
import ./entry_forms { NewEntryButton }
import ./exporting { CopyButton, DownloadButton }
import ./layout { Shell }
import ./region_header { RegionHeader }
import ./wording { Tags }
import ./year_strips { YearStrips }

const page_size = 10

// The whole question is in the address, so that a link shows a colleague the same thing.
view CompareScreen(
  id: Text,
  edit day: Day? = none,
  edit same_weekday: Bool = false,
  edit only: Verdict? = none,
  edit page: Int = 1,
  edit left_page: Int = 1,
) at "/regions/{id}" in Shell {
  live region = await Server.regions.one(id)
  live found = await Server.results.find(
    Question { region_id: id, day: @day, same_weekday: @same_weekday },
    Query { page: @page, page_size },
    Query { page: @left_page, page_size },
    @only,
  )
  live coming = await Server.calendar.coming(id)
  live chosen = @found.chosen.date

  // `chosen` comes with a reply, so it's behind while one is on its way.
  live asked = @day else @chosen

  fn start_over() { (@page, @left_page) = (1, 1) }

  <RegionHeader page={@region} current={:compare}><NewEntryButton shown={@region}/></RegionHeader>
  <div class="card question">
    <DayPicker
      asked={@asked}
      on.pick={
        @day = value
        start_over()
      }
    />
    <div class="chosen">
      <h2>{locale.date(@chosen, :full)}</h2>
      <Tags tags={@found.chosen.tags}/>
    </div>
    <label>
      <input
        type="checkbox"
        role="switch"
        checked={@same_weekday}
        on.change={
          @same_weekday = checked
          start_over()
        }
      />
      "Only {locale.date(@chosen, :weekday)}s"
    </label>
    <ComingDays
      days={@coming}
      chosen={@chosen}
      on.pick={
        @day = value
        start_over()
      }
    />
  </div>
  <Notices region={@region} found={@found}/>
  <div class="answer">
    <section class="matches">
      <header>
        <h2>{@found.counts.fit.with_noun("comparison day", "comparison days")}</h2>
        <CopyButton days={@found.matches.rows}/>
        <DownloadButton
          question={Question { region_id: id, day: Day.of(@chosen), same_weekday: @same_weekday }}
          file_name="{@region.region.name} {@chosen}.csv"
        />
      </header>
      <DayTable
        label="comparison days"
        days={@found.matches}
        page={@page}
        empty="No undisrupted day on record has exactly these labels."
        on.turn={@page = value}
      />
    </section>
    <section class="left-out">
      <header>
        <h2>"Left out"</h2>
        <ReasonFilter
          counts={@found.counts}
          only={@only}
          on.choose={(@only, @left_page) = (value, 1)}
        />
      </header>
      <DayTable
        label="days left out"
        days={@found.left_out}
        page={@left_page}
        has_reasons={true}
        empty="No day was left out for that."
        on.turn={@left_page = value}
      />
    </section>
  </div>
  if not @found.strips.is_empty() { <YearStrips strips={@found.strips} chosen={@chosen}/> }
}

view DayPicker(asked: Date, on.pick: Day) {
  // A year that's half typed is out of range too, so the last answer stays until it's whole.
  var is_out_of_range = false

  fn pick(date: Date) {
    @is_out_of_range = Day.of(date) is none
    if Day.of(date) is some(day) { on.pick(day) }
  }

  fn step(days: Int) {
    if asked.plus_days(days) is some(date) { pick(date) }
  }

  <div>
    <div class="row picker">
      <button class="icon" aria-label="The day before" on.click={step(-1)}>
        <Icon name={icons.chevron_left}/>
      </button>
      <input type="date" aria-label="Day to compare" value={asked} on.change={pick(value)}/>
      <button class="icon" aria-label="The day after" on.click={step(1)}>
        <Icon name={icons.chevron_right}/>
      </button>
    </div>
    if @is_out_of_range {
      <small class="danger">"Choose a date from {first_year} to {last_year}."</small>
    }
  </div>
}

view ComingDays(days: List<TaggedDay>, chosen: Date, on.pick: Day) {
  if not days.is_empty() {
    <div class="row coming">
      <small class="muted">"Coming up"</small>
      for day in days {
        odd = day.tags.filter(it => it.is_odd())
        kind = odd.first_where(it => it.kind != :school_break)?.kind else :school_break
        <button
          class="plain tag is-{kind.name}"
          aria-pressed={day.date == chosen}
          on.click={if Day.of(day.date) is some(picked) { on.pick(picked) }}
        >
          "{locale.date(day.date, :month_and_day)} · {odd.map(it => it.text).join(", ")}"
        </button>
      }
    </div>
  }
}

view Notices(region: RegionPage, found: Results) {
  <div class="notices" role="status">
    if found.has_passed {
      <Notice>"This day has passed, so it's compared with the days before it."</Notice>
    }
    if found.chosen.tags.any(tag => tag.kind == :disruption) {
      <Notice>
        "This day has a disruption of its own, which none of its comparison days had."
      </Notice>
    }
    if not found.years_without_holidays.is_empty() {
      years = locale.list(found.years_without_holidays.map(year => "{year}"))
      <Notice>
        "No holiday has been confirmed for {years}, so days there may be missing labels."
      </Notice>
    }
    if region.waiting > 0 {
      <Notice>
        <a href="/review">{region.waiting.with_noun("entry", "entries")}</a>
        " for this region won't count until confirmed."
      </Notice>
    }
  </div>
}

view Notice(children: view()) {
  <p class="hint"><Icon name={icons.info}/><span>children()</span></p>
}

view ReasonFilter(counts: Counts, only: Verdict?, on.choose: Verdict?) {
  <div class="segmented" role="group" aria-label="Reason">
    <button aria-pressed={only is none} on.click={on.choose(none)}>
      "All {(counts.disrupted + counts.different).with_commas()}"
    </button>
    <button aria-pressed={only == :different} on.click={on.choose(:different)}>
      "Other labels {counts.different.with_commas()}"
    </button>
    <button aria-pressed={only == :disrupted} on.click={on.choose(:disrupted)}>
      "Only disrupted {counts.disrupted.with_commas()}"
    </button>
  </div>
}
