// The dates that a yearly holiday gives, and the years in which it gives none.
import locale
import ../../share/dates { Year }
import ../../share/yearly { Yearly }
import ./wording { day_text }

pub view YearlyDates(repeating: Yearly, retracted: List<Year> = []) {
  live given = repeating.dates(retracted)
  live left_out = repeating.years().filter(year => repeating.left_out.has(year))

  <div class="yearly-dates">
    if not @left_out.is_empty() {
      <p>"It leaves out {years_text(@left_out)}, which had been entered singly."</p>
    }
    if not retracted.is_empty() {
      <p>"It has been retracted for {years_text(retracted.sorted())}."</p>
    }
    if not @given.is_empty() {
      // It takes the focus so that the keys can scroll it.
      <ol tabindex="0" aria-label="Its dates">
        for date in @given key date.year { <li>{day_text(date)}</li> }
      </ol>
    }
  </div>
}

// Four or more years in a row are written as "2027 to 2099".
fn years_text(years: [Year]) -> Text {
  var parts = List<Text>(), start = 0
  for i, year in years {
    if i + 1 < years.size and years[i + 1] == year + 1 { continue }
    if i - start >= 3 {
      parts.push("{years[start]} to {year}")
    } else {
      parts.append(years[start..=i].map(it => "{it}"))
    }

    start = i + 1
  }

  locale.list(parts)
}
