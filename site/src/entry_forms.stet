// The form that enters a holiday, a school break or a disruption.
import editing { Draft }
import icons { Icon }
import page
import text_search
import time { Date }
import widgets/combobox
import widgets/dialog
import widgets/toasts
import ../../share/dates { Day }
import ../../share/details { Details }
import ../../share/entry { EntryName, Facts, Kind }
import ../../share/name_keys { hint_key }
import ../../share/yearly { Yearly }
import ../../src/entries { Entered, Outcome, SeenEntry }
import ../../src/regions { RegionPage }
import ./layout { Field }
import ./wording { yearly_text }
import ./yearly_dates { YearlyDates }
import ./yearly_fields { YearlyFields }

table outcome_text(outcome: Outcome, was_ticked: Bool, is_newly_confirmed: Bool) -> Str {
  :already_confirmed | _     | _     => "That's in the almanac already, and has been confirmed."
  :added             | _     | true  => "Entered and confirmed. It counts from now on."
  :merged            | _     | true  => "A colleague had entered that already. Your name is now on the same entry, and it's confirmed."
  :already_yours     | _     | true  => "You'd entered that already, and now it's confirmed."
  _                  | true  | false => "That's part of a yearly holiday that gives more than you typed. Your name is on it, but it's still waiting in Review."
  :added             | false | false => "Entered. It will count once a desk lead confirms it."
  :merged            | false | false => "A colleague had entered that already, so your name is now on the same entry."
  :already_yours     | false | false => "You've entered that already, and it's still waiting for a desk lead."
}

fn show_outcome(entered: Entered, was_ticked: Bool) {
  text = outcome_text(entered.outcome, was_ticked, entered.is_newly_confirmed)
  if was_ticked and not entered.is_newly_confirmed and entered.outcome != :already_confirmed {
    toasts.show(text, kind: :warning, duration: 10s)
  } else {
    toasts.show(text, kind: :success)
  }
}

pub view NewEntryButton(shown: RegionPage, first: Date? = none) {
  var is_open = false

  <button on.click={@is_open = true}><Icon name={icons.plus}/>"Add an entry"</button>
  if @is_open {
    <NewEntryDialog shown={shown} first={first} on.close={@is_open = false}/>
  }
}

view NewEntryDialog(shown: RegionPage, first: Date?, on.close) {
  var draft = Draft<Details>.blank().preset((edit new) => {
    if first is some(date) and Day.of(date) is some(day) { new.first.set(day) }
    new.yearly.first_year.set(shown.region.records_begin.year)
    new.yearly.switch(false)  // Setting a part of it has switched it on.
  })

  var confirm_now = false

  <dialog.AlertDialog aria-label="Add an entry" on.close={on.close()}>
    <h2>"Add an entry"</h2>
    <form
      edits={edit @draft}
      key={shown.id}
      on.submit={
        entered = await Server.entries.enter(shown.id, form, confirm_now: @confirm_now)
        show_outcome(entered, @confirm_now)
        form.reset()
        on.close()
      }
    >
      <EntryFields region_id={shown.id} draft={edit @draft}/>
      <label>
        "Source or note (optional)"
        <textarea
          name="note"
          rows="2"
          placeholder="What will help the lead to check it?"
        ></textarea>
      </label>
      <ConfirmNowBox may_confirm={shown.may_confirm} is_ticked={edit @confirm_now}/>
      <footer>
        <button type="button" on.click={on.close()}>"Cancel"</button>
        <button class="primary">"Enter it"</button>
      </footer>
    </form>
  </dialog.AlertDialog>
}

// A lead who is demoted after ticking it keeps it, so that they can untick it once they're refused.
pub view ConfirmNowBox(may_confirm: Bool, edit is_ticked: Bool) {
  // Stet puts back what an unsent form held, as after a reload. A new key keeps the tick from that.
  var opening = page.uuid()

  if may_confirm or @is_ticked {
    <label><input type="checkbox" key={@opening} checked={edit @is_ticked}/>"Confirm it now"</label>
  }
}

// `own_id` is the entry that's being corrected, if there is one.
pub view EntryFields(region_id: Text, edit draft: Draft<Details>, own_id: Text = "") {
  live listed = Server.entries.list(region_id)
  live kind = @draft.kind.value() else :holiday
  live others = (@listed else [])
    .filter(
      it => it.entry.status.is_open and it.entry.facts.kind == @kind and it.entry.id != own_id
    )
    .map(it => it.entry)
  live own = (@listed else []).first_where(it => it.entry.id == own_id)?.entry.facts
  live is_yearly = @draft.yearly.is_on()
  live repeating = if @draft.yearly.value() is some(typed) and typed.checked() is some(it) {
    some(leaving_out(it, @draft.name.text(), @others, @own))
  } else {
    none
  }

  live typed_dates: List<Day> = if @draft.first.value() is some(day) {
    [day]
  } else {
    @repeating?.dates(retracted: []) else []
  }

  // A holiday has no last day, but the arrow keys pass through it on the way to another kind.
  var last_set_aside: Day? = none

  // Likewise, only a holiday is yearly.
  var was_yearly = false

  fn set_yearly(is_on: Bool) {
    @draft.yearly.switch(is_on)
    @draft.first.switch(not is_on)
  }

  fn choose(choice: Kind) {
    if choice != :holiday and @is_yearly {
      set_yearly(false)
      @was_yearly = true
    } else if choice == :holiday and @was_yearly {
      set_yearly(true)
      @was_yearly = false
    }

    if choice == :holiday {
      @last_set_aside = @draft.last.value() else none
      @draft.last.set(none)
    } else if @last_set_aside is some(last) {
      @draft.last.set(last)
      @last_set_aside = none
    }
  }

  <fieldset class="row kinds">
    <legend class="sr-only">"Kind"</legend>
    for choice in Kind.all {
      <label>
        <input
          type="radio"
          value={choice.name}
          checked={edit @draft.kind}
          on.change={choose(choice)}
        />
        {choice.title}
      </label>
    }
  </fieldset>
  if @kind == :holiday {
    <label>
      <input type="checkbox" checked={edit @draft.yearly} on.change={set_yearly(checked)}/>
      "It comes every year"
    </label>
  }
  if @is_yearly {
    <YearlyFields repeat={edit @draft.yearly}/>
  } else {
    <div class="date-fields">
      if @kind == :holiday {
        <Field label="Date" type="date" value={edit @draft.first} required/>
      } else {
        <Field label="First day" type="date" value={edit @draft.first} required/>
        <Field label="Last day (optional)" type="date" value={edit @draft.last}/>
      }
    </div>
  }
  <div>
    <label>
      "Name"
      <combobox.Combobox
        text={@draft.name.text()}
        options={known_names(@others, @draft.name.text())}
        no_options=""
        form-part={edit @draft.name}
        on.input={editing.enter(edit @draft.name, value)}
        on.pick={editing.enter(edit @draft.name, value)}
      >
        view row(name) { {name} }
      </combobox.Combobox>
    </label>
    if @kind == :holiday {
      <small class="muted">"Holidays are matched by name, so use the same one each year."</small>
    }
  </div>
  if @repeating is some(it) {
    <div class="preview">
      <p>{yearly_text(it)}</p>
      <YearlyDates repeating={it}/>
    </div>
  }
  for name in other_names_on(@typed_dates, @others, @draft.name.text()) {
    <div class="alert warning row">
      <span>
        "{name} is already on {if @is_yearly { "one of those dates" } else { "that date" }}."
      </span>
      <button type="button" class="small end" on.click={@draft.name.set(name)}>
        "I mean {name}"
      </button>
    </div>
  }
}

// Foresees the years that the server will leave out. `own` is what's being corrected.
fn leaving_out(take typed: Yearly, name: Str, others: [SeenEntry], own: Facts?) -> Yearly {
  key = hint_key(name)
  if own is some(was) and was.yearly is some(before) and hint_key(was.name) == key {
    typed.left_out = before.left_out_under(typed.pattern)
  }

  for other in others {
    (facts, year) = (other.facts, other.facts.first.year)
    if other.status == :confirmed
        and facts.yearly is none
        and typed.date_in(year, retracted: []) == facts.first
        and hint_key(facts.name) == key {
      typed.left_out.push(year)
    }
  }

  typed
}

// Returns each holiday that's on one of these dates, other than the one that's been typed.
fn other_names_on(typed_dates: [Day], others: [SeenEntry], typed: Str) -> List<EntryName> {
  sharing = others.filter(it => {
    it.facts.kind == :holiday
      and typed_dates.any(date => it.facts.covers(date, it.retracted_years))
      and hint_key(it.facts.name) != hint_key(typed)
  })

  Map.of(sharing, it => (hint_key(it.facts.name), it.facts.name)).values()
}

// Offers each name that the region has used once, if it has what's been typed.
fn known_names(others: [SeenEntry], typed: Str) -> List<Text> {
  matching = others.filter(it => text_search.contains(it.facts.name, typed))
  Map.of(matching, it => (hint_key(it.facts.name), Text(it.facts.name))).values().sorted()
}
