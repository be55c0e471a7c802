// The entries that are waiting, in every region. Anyone can look, and a lead decides.
import calls
import icons { Icon }
import locale
import time { Date }
import widgets/dialog
import widgets/toasts
import ../../src/review { Caution, Pending }
import ./entry_buttons { EntryButtons }
import ./layout { Shell }
import ./wording { KindBadge, day_text, span_text }
import ./yearly_dates { YearlyDates }

view ReviewScreen() at "/review" in Shell {
  live queue = await Server.review.queue()
  live shown = @queue.oldest.size

  <title>"Review"</title>
  <header>
    <hgroup>
      <h1>"Waiting for review"</h1>
      <p>"Nothing here affects a label or a comparison until a desk lead confirms it."</p>
    </hgroup>
    if @queue.may_decide and @shown > 1 { <ConfirmAllButton oldest={@queue.oldest}/> }
  </header>
  if @shown == 0 {
    <div class="empty"><Icon name={icons.check_check}/><h2>"Nothing is waiting"</h2></div>
  }
  <ul class="queue">
    for pending in @queue.oldest key pending.page.listed.entry.id {
      <PendingCard pending={pending}/>
    }
  </ul>
  if @queue.total > @shown {
    <p class="muted">
      "These are the oldest {@shown} of {@queue.total.with_commas()}. The rest follow as they're decided."
    </p>
  }
}

view ConfirmAllButton(oldest: List<Pending>) {
  live decision = calls.deciding_on(oldest.map(it => it.page.listed.entry))

  action confirm_all() {
    skip if running

    (count, cautioned) = (oldest.size, oldest.count(it => not it.cautions.is_empty()))
    detail = if cautioned > 0 {
      "There's a caution on {cautioned} of them."
    } else {
      "They'll count in labels and comparisons at once."
    }

    if await dialog.confirm("Confirm these {count} entries?", detail, accept: "Confirm them") {
      await Server.review.confirm_all(@decision.seen)
      toasts.show("{count} entries have been confirmed.", kind: :success)
    }
  }

  <button class="primary" on.click={confirm_all()}>"Confirm these {oldest.size}"</button>
}

view PendingCard(pending: Pending) {
  live page = pending.page
  live entry = @page.listed.entry

  <li class="card" tabindex="-1">
    <div>
      <h2 class="row">
        <a href="/entries/{@entry.id}">{@entry.facts.name}</a>
        <KindBadge kind={@entry.facts.kind}/>
      </h2>
      <p class="when">"{@page.region_name} · {span_text(@entry.facts)}"</p>
      if @entry.facts.yearly is some(repeating) { <YearlyDates repeating={repeating}/> }
      <small class="muted">"Entered by {locale.list(@page.listed.entered_by)}"</small>
      for i, line in @page.history if not line.note.is_blank() key i {
        <blockquote class="note">
          {line.note}<small class="muted">" — {line.who}"</small>
        </blockquote>
      }
      for hint in bridge_hints(pending.bridge_days) {
        <p class="hint"><Icon name={icons.info}/>{hint}</p>
      }
      for i, caution in pending.cautions key i {
        <p class="hint warning">
          <Icon name={icons.triangle_alert}/>
          {caution_text(caution, @entry.facts.yearly is not none)}
        </p>
      }
    </div>
    <EntryButtons listed={@page.listed} region_id={@page.region_id}/>
  </li>
}

// A yearly holiday may make one in every year.
fn bridge_hints(days: [Date]) -> List<Text> {
  if days.size <= 3 {
    return days.map(day => "This makes {day_text(day)} a bridge day.")
  }

  (first, last) = (day_text(days[0]), day_text(days[days.size - 1]))
  ["This makes {days.size} bridge days, from {first} to {last}."]
}

fn caution_text(caution: Caution, is_yearly: Bool) -> Text {
  match caution {
    :overlaps(name) => "It shares a date with {name}. Are they the same thing?"
    :also_on(day) => "The same holiday has also been entered for {day_text(day)}."
    :turned_down if is_yearly => "A lead has turned down this holiday on one of its dates before."
    :turned_down => "A lead has turned down the same entry before."
    :new_name if is_yearly =>
      "No confirmed holiday here has this name, so it will match only its own dates."
    :new_name => "No confirmed holiday here has this name, so it won't match another year's."
  }
}
