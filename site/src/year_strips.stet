// A picture of the weeks around the chosen date in each past year, and what became of each day.
import locale
import time { Date }
import ../../src/results { DayRow, Strip }
import ./wording { day_text }

pub view YearStrips(strips: List<Strip>, chosen: Date) {
  live reach = (strips.first()?.days.size else 0) / 2

  <figure class="strips">
    <div
      role="img"
      aria-label="The weeks around {locale.date(chosen, :month_and_day)} in past years. The tables above list the same days."
    >
      for strip in strips {
        <div class="strip">
          <small>"{strip.year}"</small>
          for i, day in strip.days key i {
            <i
              class={day?.verdict.name else "unsearched"}
              class.middle={i == @reach}
              data-tip={day.map(it => tip(it))}
            ></i>
          }
        </div>
      }
      <div class="axis">
        <small>"{@reach} days earlier"</small>
        <strong>{locale.date(chosen, :month_and_day)}</strong>
        <small>"{@reach} days later"</small>
      </div>
    </div>
    <figcaption>
      <ul class="legend">
        <li><i class="fit"></i>"Fit to compare"</li>
        <li><i class="disrupted"></i>"Same labels, but disrupted"</li>
        <li><i class="different"></i>"Other labels"</li>
      </ul>
    </figcaption>
  </figure>
}

fn tip(day: DayRow) -> Text {
  why = if day.reasons.is_empty() { "Fit to compare" } else { day.reasons.join(" · ") }
  "{day_text(day.date)}: {why}"
}
