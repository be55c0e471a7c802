// Add an entry, the form that enters a holiday, a school break or a disruption.
import editing { Draft }
import icons { Icon }
import page
import time { Date }
import widgets/dialog
import widgets/toasts
import ../../share/dates { Day }
import ../../share/details { Details }
import ../../src/entries { Entered, Outcome }
import ../../src/regions { RegionPage }
import ./entry_fields { EntryFields }

table outcome_text(outcome: Outcome, was_ticked: Bool, is_newly_confirmed: Bool) -> Str {
  :already_confirmed | _     | _     => "That's in the almanac already, and has been confirmed."
  :added             | _     | true  => "Entered and confirmed. It counts from now on."
  :merged            | _     | true  => "A colleague had entered that already. Your name is now on the same entry, and it's confirmed."
  :already_yours     | _     | true  => "You'd entered that already, and now it's confirmed."
  _                  | true  | false => "That's part of a yearly holiday that gives more than you typed. Your name is on it, but it's still waiting in Review."
  :added             | false | false => "Entered. It will count once a desk lead confirms it."
  :merged            | false | false => "A colleague had entered that already, so your name is now on the same entry."
  :already_yours     | false | false => "You've entered that already, and it's still waiting for a desk lead."
}

fn show_outcome(entered: Entered, was_ticked: Bool) {
  text = outcome_text(entered.outcome, was_ticked, entered.is_newly_confirmed)
  if was_ticked and not entered.is_newly_confirmed and entered.outcome != :already_confirmed {
    toasts.show(text, kind: :warning, duration: 10s)
  } else {
    toasts.show(text, kind: :success)
  }
}

pub view NewEntryButton(shown: RegionPage, first: Date? = none) {
  var is_open = false

  <button on.click={@is_open = true}><Icon name={icons.plus}/>"Add an entry"</button>
  if @is_open {
    <NewEntryDialog shown={shown} first={first} on.close={@is_open = false}/>
  }
}

view NewEntryDialog(shown: RegionPage, first: Date?, on.close) {
  var draft = Draft<Details>.blank().preset((edit new) => {
    if first is some(date) and Day.of(date) is some(day) { new.first.set(day) }
    new.yearly.first_year.set(shown.region.records_begin.year)
    new.yearly.switch(false)  // Setting a part of it has switched it on.
  })

  var confirm_now = false

  <dialog.AlertDialog aria-label="Add an entry" on.close={on.close()}>
    <h2>"Add an entry"</h2>
    <form
      edits={edit @draft}
      key={shown.id}
      on.submit={
        entered = await Server.entries.enter(shown.id, form, confirm_now: @confirm_now)
        show_outcome(entered, @confirm_now)
        form.reset()
        on.close()
      }
    >
      <EntryFields region_id={shown.id} draft={edit @draft}/>
      <label>
        "Source or note (optional)"
        <textarea
          name="note"
          rows="2"
          placeholder="What will help the lead to check it?"
        ></textarea>
      </label>
      <ConfirmNowBox may_confirm={shown.may_confirm} is_ticked={edit @confirm_now}/>
      <footer>
        <button type="button" on.click={on.close()}>"Cancel"</button>
        <button class="primary">"Enter it"</button>
      </footer>
    </form>
  </dialog.AlertDialog>
}

// A lead who is demoted after ticking it keeps it, so that they can untick it once they're refused.
pub view ConfirmNowBox(may_confirm: Bool, edit is_ticked: Bool) {
  // Stet puts back what an unsent form held, as after a reload. A new key keeps the tick from that.
  var opening = page.uuid()

  if may_confirm or @is_ticked {
    <label><input type="checkbox" key={@opening} checked={edit @is_ticked}/>"Confirm it now"</label>
  }
}
