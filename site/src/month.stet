// One month of the calendar, in weeks that begin on Monday.
import locale
import time { Date }
import ../../share/entry { Facts }
import ../../share/tags { Tag, TagKind }
import ../../src/calendar { TaggedDay }
import ./wording { day_text }

table arrow_step(key: Str) -> Int? {
  "ArrowLeft"  => -1
  "ArrowRight" => 1
  "ArrowUp"    => -7
  "ArrowDown"  => 7
  else         => none
}

pub view Month(days: List<TaggedDay>, waiting: List<Facts>, today: Date, on.open: Date) {
  live first = days[0].date

  <section class="month">
    <h3>{locale.date(@first, :month)}</h3>
    <div class="weeks">
      for i, letter in ["M", "T", "W", "T", "F", "S", "S"] key i {
        <small aria-hidden="true">{letter}</small>
      }
      for weekday in 1..@first.weekday() { <span class="blank"></span> }
      for day in days {
        <DayButton
          day={day}
          has_waiting={waiting.any(facts => facts.covers(day.date, retracted: []))}
          is_today={day.date == today}
          on.open={on.open(day.date)}
        />
      }
    </div>
    <ul class="named-days">
      for i, named in named_days(days) key i {
        <li class="is-{named.1.kind.name}"><b>"{named.0}"</b>" {named.1.text}"</li>
      }
    </ul>
  </section>
}

// Tab stops at the first of each month, and the arrows go on from there.
view DayButton(day: TaggedDay, has_waiting: Bool, is_today: Bool, on.open) {
  live words = day.tags.map(tag => tag.text).join(", ")
    + (if has_waiting { " (an entry is waiting)" } else { "" })

  <button
    id="day-{day.date.day_number()}"
    class="plain day is-{main_kind(day.tags).name}"
    class.in-break={day.tags.any(tag => tag.kind == :school_break)}
    class.disrupted={day.tags.any(tag => tag.kind == :disruption)}
    class.has-waiting={has_waiting}
    tabindex={if day.date.day == 1 { 0 } else { -1 }}
    aria-label="{day_text(day.date)}: {@words}"
    aria-current={if is_today { "date" }}
    data-tip={@words}
    on.click={on.open()}
    on.keydown={
      if arrow_step(event.key) is some(step) {
        event.prevent_default()
        Window.focus("day-{day.date.day_number() + step}")
      }
    }
  >
    "{day.date.day}"
  </button>
}

// A day can be filled with only one color. Breaks and disruptions have marks of their own.
fn main_kind(tags: [Tag]) -> TagKind {
  kinds = [TagKind.holiday, :bridge_day, :weekend]
  kinds.first_where(kind => tags.any(tag => tag.kind == kind)) else :working_day
}

// The month's holidays and bridge days, and the first day of each disruption in it.
fn named_days(days: [TaggedDay]) -> List<(Int, Tag)> {
  var named = List<(Int, Tag)>()
  for i, day in days {
    for tag in day.tags {
      goes_on = tag.kind == :disruption and i > 0 and days[i - 1].tags.has(tag)
      if tag.is_odd() and tag.kind != :school_break and not goes_on {
        named.push((day.date.day, tag))
      }
    }
  }

  named
}

pub view Legend() {
  <ul class="legend end" aria-label="Key">
    <li><i class="day is-holiday"></i>"Holiday"</li>
    <li><i class="day is-bridge_day"></i>"Bridge day"</li>
    <li><i class="day is-weekend"></i>"Weekend"</li>
    <li><i class="day is-working_day in-break"></i>"School break"</li>
    <li><i class="day is-working_day disrupted"></i>"Disruption"</li>
    <li><i class="day is-working_day has-waiting"></i>"Waiting, so not counted"</li>
  </ul>
}
