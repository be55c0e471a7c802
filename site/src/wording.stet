// How dates and entries are written on the page.
import locale
import time { Date }
import ../../share/entry { Facts, Kind, Status }
import ../../share/tags { Tag }
import ../../share/yearly { DayOff, Yearly }

// The day of the week matters to demand, so it's always shown.
pub fn day_text(day: Date) -> Text { "{locale.date(day, :short_weekday)}, {locale.date(day)}" }

table day_off_text(day_off: DayOff) -> Str {
  :no      => ""
  :next    => ", with the next free day off when it falls on the weekend"
  :nearest => ", with the nearest free day off when it falls on the weekend"
}

pub fn yearly_text(repeating: Yearly) -> Text {
  pattern = repeating.pattern
  "{pattern.in_words()}, {repeating.years_in_words()}{day_off_text(pattern.day_off())}"
}

pub fn span_text(facts: Facts) -> Text {
  if facts.yearly is some(it) { return yearly_text(it) }
  if facts.first == facts.last { return day_text(facts.first) }
  days = time.days_between(facts.first, facts.last) + 1
  "{day_text(facts.first)} to {day_text(facts.last)} ({days.with_commas()} days)"
}

pub fn offset_text(offset: Int) -> Text {
  days = offset.abs().with_noun("day", "days")
  if offset == 0 { "Same date" } else if offset < 0 { "{days} earlier" } else { "{days} later" }
}

// Buttons in a list go by this, since a holiday's name comes round every year.
pub fn entry_label(facts: Facts) -> Text {
  if facts.yearly is none {
    "{facts.name} {facts.first}"
  } else {
    "{facts.name} from {facts.first}"
  }
}

pub view KindBadge(kind: Kind) { <span class="tag is-{kind.name}">{kind.title}</span> }

pub view StatusBadge(status: Status) {
  <span class="status" class.warning={status == :waiting} class.success={status == :confirmed}>
    {status.title}
  </span>
}

pub view Tags(tags: List<Tag>) {
  <span class="tags">
    for i, tag in tags key i {
      <span class="tag is-{tag.kind.name}">
        if tag.kind == :disruption { "Disrupted: " }
        {tag.text}
      </span>
    }
  </span>
}
