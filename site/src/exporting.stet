// Taking a comparison away to a spreadsheet or a model.
import browser
import csv
import icons { Icon }
import widgets/toasts
import ../../src/results { DayRow, Question }

pub view CopyButton(days: List<DayRow>) {
  action copy_dates() {
    skip if running

    count = days.size.with_noun("date", "dates")
    if await Clipboard.write(days.map(day => "{day.date}").join("\n")) {
      toasts.show("Copied {count}.", kind: :success)
    } else {
      toasts.show("This browser wouldn't copy them. Download them instead.", kind: :error)
    }
  }

  <button
    class="ghost icon"
    aria-label="Copy the dates shown"
    data-tip="Copy the dates shown"
    disabled={days.is_empty()}
    on.click={copy_dates()}
  >
    <Icon name={icons.clipboard_copy}/>
  </button>
}

pub view DownloadButton(question: Question, file_name: Text) {
  <button
    class="ghost icon"
    aria-label="Download every day as CSV"
    data-tip="Download every day as CSV"
    on.click={
      days = await Server.results.every_day(question)
      Files.download(File([as_csv(days)], file_name))
    }
  >
    <Icon name={icons.download}/>
  </button>
}

fn as_csv(days: [DayRow]) -> Text {
  var sheet = csv.Writer.for_people(',')
  sheet.write_row(["date", "offset_days", "fit_to_compare", "reasons"])
  for day in days {
    is_fit = if day.verdict == :fit { "yes" } else { "no" }
    sheet.write_row(["{day.date}", "{day.offset}", is_fit, day.reasons.join("; ")])
  }

  // Without this mark, Excel garbles every name that isn't ASCII.
  "\u{FEFF}{sheet.take_text()}"
}
