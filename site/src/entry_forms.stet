// The form that enters a holiday, a school break or a disruption.
import editing { Draft }
import icons { Icon }
import text_search
import time { Date }
import widgets/combobox
import widgets/dialog
import widgets/toasts
import ../../share/dates { Day }
import ../../share/details { Details }
import ../../share/entry { Facts, Kind, rough_key }
import ../../src/entries { Outcome }
import ./layout { Field }

table outcome_text(outcome: Outcome) -> Str {
  :added             => "Entered. It will count once a desk lead confirms it."
  :merged            => "A colleague had entered that already, so your name is now on the same entry."
  :already_yours     => "You've entered that already, and it's still waiting for a desk lead."
  :already_confirmed => "That's in the almanac already, and has been confirmed."
}

pub view NewEntryButton(region_id: Text, first: Date? = none) {
  var is_open = false

  <button on.click={@is_open = true}><Icon name={icons.plus}/>"Add an entry"</button>
  if @is_open {
    <NewEntryDialog region_id={region_id} first={first} on.close={@is_open = false}/>
  }
}

view NewEntryDialog(region_id: Text, first: Date?, on.close) {
  var draft = Draft<Details>.blank().preset((edit new) => {
    if first is some(date) and Day.of(date) is some(day) { new.first.set(day) }
  })

  <dialog.AlertDialog aria-label="Add an entry" on.close={on.close()}>
    <h2>"Add an entry"</h2>
    <form
      edits={edit @draft}
      key={region_id}
      on.submit={
        entered = await Server.entries.enter(region_id, form)
        form.reset()
        toasts.show(outcome_text(entered.outcome), kind: :success)
        on.close()
      }
    >
      <EntryFields region_id={region_id} draft={edit @draft}/>
      <label>
        "Source or note (optional)"
        <textarea
          name="note"
          rows="2"
          placeholder="What will help the lead to check it?"
        ></textarea>
      </label>
      <footer>
        <button type="button" on.click={on.close()}>"Cancel"</button>
        <button class="primary">"Enter it"</button>
      </footer>
    </form>
  </dialog.AlertDialog>
}

// `own_id` is the entry that's being corrected, if there is one.
pub view EntryFields(region_id: Text, edit draft: Draft<Details>, own_id: Text = "") {
  live listed = Server.entries.list(region_id)
  live kind = @draft.kind.value() else :holiday
  live others = (@listed else [])
    .filter(
      it => it.entry.status.is_open and it.entry.facts.kind == @kind and it.entry.id != own_id
    )
    .map(it => it.entry.facts)

  // A holiday has no last day, but the arrow keys pass through it on the way to another kind.
  var last_set_aside: Day? = none

  fn choose(choice: Kind) {
    if choice == :holiday {
      @last_set_aside = @draft.last.value() else none
      @draft.last.set(none)
    } else if @last_set_aside is some(last) {
      @draft.last.set(last)
      @last_set_aside = none
    }
  }

  <fieldset class="row kinds">
    <legend class="sr-only">"Kind"</legend>
    for choice in Kind.all {
      <label>
        <input
          type="radio"
          value={choice.name}
          checked={edit @draft.kind}
          on.change={choose(choice)}
        />
        {choice.title}
      </label>
    }
  </fieldset>
  <div class="date-fields">
    if @kind == :holiday {
      <Field label="Date" type="date" value={edit @draft.first} required/>
    } else {
      <Field label="First day" type="date" value={edit @draft.first} required/>
      <Field label="Last day (optional)" type="date" value={edit @draft.last}/>
    }
  </div>
  <div>
    <label>
      "Name"
      <combobox.Combobox
        text={@draft.name.text()}
        options={known_names(@others, @draft.name.text())}
        no_options=""
        form-part={edit @draft.name}
        on.input={editing.enter(edit @draft.name, value)}
        on.pick={editing.enter(edit @draft.name, value)}
      >
        view row(name) { {name} }
      </combobox.Combobox>
    </label>
    if @kind == :holiday {
      <small class="muted">"Holidays are matched by name, so use the same one each year."</small>
    }
  </div>
  for other in @others
      if other.kind == :holiday
        and @draft.first.value() == other.first
        and rough_key(other.name) != rough_key(@draft.name.text())
      key other.name {
    <div class="alert warning row">
      <span>"{other.name} is already on that date."</span>
      <button type="button" class="small end" on.click={@draft.name.set(other.name)}>
        "I mean {other.name}"
      </button>
    </div>
  }
}

// Offers each name that the region has used once, if it has what's been typed.
fn known_names(others: [Facts], typed: Str) -> List<Text> {
  matching = others.filter(it => text_search.contains(it.name, typed))
  Map.of(matching, it => (rough_key(it.name), Text(it.name))).values().sorted()
}
