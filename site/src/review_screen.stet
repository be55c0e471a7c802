// The entries that are waiting, in every region. Anyone can look, and a lead decides.
import calls
import icons { Icon }
import locale
import widgets/dialog
import widgets/toasts
import ../../src/review { Caution, Pending }
import ./entry_buttons { EntryButtons }
import ./layout { Shell }
import ./wording { KindBadge, day_text, span_text }

view ReviewScreen() at "/review" in Shell {
  live queue = await Server.review.queue()
  live shown = @queue.oldest.size

  <title>"Review"</title>
  <header>
    <hgroup>
      <h1>"Waiting for review"</h1>
      <p>"Nothing here affects a label or a comparison until a desk lead confirms it."</p>
    </hgroup>
    if @queue.may_decide and @shown > 1 { <ConfirmAllButton oldest={@queue.oldest}/> }
  </header>
  if @shown == 0 {
    <div class="empty"><Icon name={icons.check_check}/><h2>"Nothing is waiting"</h2></div>
  }
  <ul class="queue">
    for pending in @queue.oldest key pending.page.listed.entry.id {
      <PendingCard pending={pending}/>
    }
  </ul>
  if @queue.total > @shown {
    <p class="muted">
      "These are the oldest {@shown} of {@queue.total.with_commas()}. The rest follow as they're decided."
    </p>
  }
}

view ConfirmAllButton(oldest: List<Pending>) {
  live decision = calls.deciding_on(oldest.map(it => it.page.listed.entry))

  action confirm_all() {
    skip if running

    (count, cautioned) = (oldest.size, oldest.count(it => not it.cautions.is_empty()))
    detail = if cautioned > 0 {
      "There's a caution on {cautioned} of them."
    } else {
      "They'll count in labels and comparisons at once."
    }

    if await dialog.confirm("Confirm these {count} entries?", detail, accept: "Confirm them") {
      await Server.review.confirm_all(@decision.seen)
      toasts.show("{count} entries have been confirmed.", kind: :success)
    }
  }

  <button class="primary" on.click={confirm_all()}>"Confirm these {oldest.size}"</button>
}

view PendingCard(pending: Pending) {
  live page = pending.page
  live entry = @page.listed.entry

  <li class="card" tabindex="-1">
    <div>
      <h2 class="row">
        <a href="/entries/{@entry.id}">{@entry.facts.name}</a>
        <KindBadge kind={@entry.facts.kind}/>
      </h2>
      <p class="when">"{@page.region_name} · {span_text(@entry.facts)}"</p>
      <small class="muted">"Entered by {locale.list(@page.listed.entered_by)}"</small>
      for i, line in @page.history if not line.note.is_blank() key i {
        <blockquote class="note">
          {line.note}<small class="muted">" — {line.who}"</small>
        </blockquote>
      }
      for day in pending.bridge_days {
        <p class="hint"><Icon name={icons.info}/>"This makes {day_text(day)} a bridge day."</p>
      }
      for i, caution in pending.cautions key i {
        <p class="hint warning"><Icon name={icons.triangle_alert}/>{caution_text(caution)}</p>
      }
    </div>
    <EntryButtons listed={@page.listed} region_id={@page.region_id}/>
  </li>
}

fn caution_text(caution: Caution) -> Text {
  match caution {
    :overlaps(name) => "It shares a date with {name}. Are they the same thing?"
    :also_on(day) => "The same holiday has also been entered for {day_text(day)}."
    :turned_down => "A lead has turned down the same entry before."
    :new_name => "No confirmed holiday here has this name, so it won't match another year's."
  }
}
