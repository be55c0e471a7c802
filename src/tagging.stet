// Puts a day's labels into words.
import time { Date }
import ../share/tags { Tag }
import ./almanac { Almanac, Label }

pub data TaggedDay { key date: Date, tags: List<Tag> }

// Returns the day with its labels, and then its disruptions.
pub fn tagged(almanac: Almanac, date: Date) -> TaggedDay {
  claim result.date == date and is_right(almanac, result)

  day = date.day_number()
  labels = almanac.labels(day).map(label => tag_for(almanac, day, label))
  disruptions = almanac.on(day, :disruption).map(it => Tag { kind: :disruption, text: it.name })
  TaggedDay { date, tags: labels + disruptions }
}

// `label` has to be one of the day's own. A holiday is spelled as it was entered for that day.
pub fn tag_for(almanac: Almanac, day: Int, label: Label) -> Tag {
  claim stands_for(almanac, day, result, label)

  match label {
    :working_day => Tag { kind: :working_day, text: "Working day" }
    :weekend => Tag { kind: :weekend, text: "Weekend" }
    :bridge_day => Tag { kind: :bridge_day, text: "Bridge day" }
    :school_break => Tag { kind: :school_break, text: "School break" }
    :holiday(key) => {
      holidays = almanac.on(day, :holiday)
      holiday = holidays.first_where(it => it.key == key) else panic("the day has this label")
      Tag { kind: :holiday, text: holiday.name }
    }
  }
}

// ## What the claims mean

// Whether the day shows all of its labels and disruptions, and nothing else.
pub spec fn is_right(almanac: Almanac, shown: TaggedDay) -> Bool {
  day = shown.date.day_number()
  has_each_label = every label: Label {
    if almanac.has_label(day, label) {
      any tag in shown.tags { stands_for(almanac, day, tag, label) }
    }
  }

  has_each_disruption = every it in almanac.periods {
    if it.kind == :disruption and it.first <= day <= it.last {
      any tag in shown.tags { tag.kind == :disruption and tag.text == it.name }
    }
  }

  has_no_others = every tag in shown.tags {
    if tag.kind == :disruption {
      any it in almanac.periods {
        it.kind == :disruption and it.first <= day <= it.last and it.name == tag.text
      }
    } else {
      any label: Label {
        almanac.has_label(day, label) and stands_for(almanac, day, tag, label)
      }
    }
  }

  has_each_label and has_each_disruption and has_no_others
}

spec fn stands_for(almanac: Almanac, day: Int, tag: Tag, label: Label) -> Bool {
  match label {
    :working_day => tag.kind == :working_day
    :weekend => tag.kind == :weekend
    :bridge_day => tag.kind == :bridge_day
    :school_break => tag.kind == :school_break
    :holiday(key) => tag.kind == :holiday and any it in almanac.periods {
      it.kind == :holiday and it.key == key and it.first <= day <= it.last and it.name == tag.text
    }
  }
}
