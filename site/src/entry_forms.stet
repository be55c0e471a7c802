// Add an entry, the form that enters a holiday, a school break or a disruption.
import editing { Draft }
import icons { Icon }
import page
import time { Date }
import widgets/dialog
import ../../share/dates { Day }
import ../../share/details { Details }
import ../../src/entries
import ../../src/regions { RegionPage }
import ./entry_fields { EntryFields }
import ./outcomes

pub view NewEntryButton(shown: RegionPage, first: Date? = none) {
  var is_open = false

  <button on.click={@is_open = true}><Icon name={icons.plus}/>"Add an entry"</button>
  if @is_open {
    <NewEntryDialog shown={shown} first={first} on.close={@is_open = false}/>
  }
}

view NewEntryDialog(shown: RegionPage, first: Date?, on.close) {
  var draft = Draft<Details>.blank().preset((edit new) => {
    if first is some(date) and Day.of(date) is some(day) { new.first.set(day) }
    new.yearly.first_year.set(shown.region.records_begin.year)
    new.yearly.switch(false)  // Setting a part of it has switched it on.
  })

  var confirm_now = false

  <dialog.AlertDialog aria-label="Add an entry" on.close={on.close()}>
    <h2>"Add an entry"</h2>
    <form
      edits={edit @draft}
      key={shown.id}
      on.submit={
        entered = await Server.entries.enter(shown.id, form, confirm_now: @confirm_now)
        outcomes.show_for_entry(entered, @confirm_now)
        form.reset()
        on.close()
      }
    >
      <EntryFields region_id={shown.id} draft={edit @draft}/>
      <label>
        "Source or note (optional)"
        <textarea
          name="note"
          rows="2"
          placeholder="What will help the lead to check it?"
        ></textarea>
      </label>
      <ConfirmNowBox may_confirm={shown.may_confirm} is_ticked={edit @confirm_now}/>
      <footer>
        <button type="button" on.click={on.close()}>"Cancel"</button>
        <button class="primary">"Enter it"</button>
      </footer>
    </form>
  </dialog.AlertDialog>
}

// A lead who is demoted after ticking it keeps it, so that they can untick it once they're refused.
pub view ConfirmNowBox(may_confirm: Bool, edit is_ticked: Bool) {
  // Stet puts back what an unsent form held, as after a reload. A new key keeps the tick from that.
  var opening = page.uuid()

  if may_confirm or @is_ticked {
    <label><input type="checkbox" key={@opening} checked={edit @is_ticked}/>"Confirm it now"</label>
  }
}
