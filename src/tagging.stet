// Puts a day's labels into words.
import time { Date }
import ../share/tags { Tag }
import ./almanac { Almanac, Label }

pub data TaggedDay { key date: Date, tags: List<Tag> }

// Returns the day with its labels, and then its disruptions.
pub fn tagged(almanac: Almanac, date: Date) -> TaggedDay {
  day = date.day_number()
  labels = almanac.labels(day).map(label => tag_for(almanac, day, label))
  disruptions = almanac.on(day, :disruption).map(it => Tag { kind: :disruption, text: it.name })
  TaggedDay { date, tags: labels + disruptions }
}

// `label` has to be one of the day's own. A holiday is spelled as it was entered for that day.
pub fn tag_for(almanac: Almanac, day: Int, label: Label) -> Tag {
  match label {
    :working_day => Tag { kind: :working_day, text: "Working day" }
    :weekend => Tag { kind: :weekend, text: "Weekend" }
    :bridge_day => Tag { kind: :bridge_day, text: "Bridge day" }
    :school_break => Tag { kind: :school_break, text: "School break" }
    :holiday(key) => {
      holidays = almanac.on(day, :holiday)
      holiday = holidays.first_where(it => it.key == key) else panic("the day has this label")
      Tag { kind: :holiday, text: holiday.name }
    }
  }
}
