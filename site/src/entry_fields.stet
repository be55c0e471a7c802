// The fields that say what an entry is, in Add an entry and in Correct.
import editing { Draft }
import ../../share/dates { Day }
import ../../share/details { Details }
import ../../share/entry { Kind }
import ../../src/entries
import ./entry_hints { DateHints, NameField }
import ./layout { Field }
import ./yearly_fields { YearlyFields }

// `own_id` is the entry that's being corrected, if there is one.
pub view EntryFields(region_id: Text, edit draft: Draft<Details>, own_id: Text = "") {
  live listed = Server.entries.list(region_id)
  live kind = @draft.kind.value() else :holiday
  live others = (@listed else [])
    .filter(
      it => it.entry.status.is_open and it.entry.facts.kind == @kind and it.entry.id != own_id
    )
    .map(it => it.entry)
  live own = (@listed else []).first_where(it => it.entry.id == own_id)?.entry.facts

  <KindChoice draft={edit @draft}/>
  <DateFields kind={@kind} draft={edit @draft}/>
  <NameField kind={@kind} name={edit @draft.name} others={@others}/>
  <DateHints draft={edit @draft} others={@others} own={@own}/>
}

// A holiday has no last day, and nothing else is yearly. The arrow keys pass through one kind on
// the way to another, so whichever doesn't apply is set aside until it does again.
type SetAside = nothing | last_day(Day) | yearly

view KindChoice(edit draft: Draft<Details>) {
  var set_aside = SetAside.nothing

  fn choose_holiday() {
    if @set_aside == :yearly { set_yearly(edit @draft, true) }
    @set_aside = if @draft.last.value() is some(last) { :last_day(last) } else { :nothing }
    @draft.last.set(none)
  }

  fn choose_other() {
    if @set_aside is :last_day(last) {
      @draft.last.set(last)
      @set_aside = :nothing
    }

    if @draft.yearly.is_on() {
      set_yearly(edit @draft, false)
      @set_aside = :yearly
    }
  }

  <fieldset class="row kinds">
    <legend class="sr-only">"Kind"</legend>
    for choice in Kind.all {
      <label>
        <input
          type="radio"
          value={choice.name}
          checked={edit @draft.kind}
          on.change={if choice == :holiday { choose_holiday() } else { choose_other() }}
        />
        {choice.title}
      </label>
    }
  </fieldset>
}

// A yearly holiday has no date of its own.
fn set_yearly(edit draft: Draft<Details>, is_on: Bool) {
  draft.yearly.switch(is_on)
  draft.first.switch(not is_on)
}

view DateFields(kind: Kind, edit draft: Draft<Details>) {
  if kind == :holiday {
    <label>
      <input
        type="checkbox"
        checked={edit @draft.yearly}
        on.change={set_yearly(edit @draft, checked)}
      />
      "It comes every year"
    </label>
  }
  if @draft.yearly.is_on() {
    <YearlyFields repeat={edit @draft.yearly}/>
  } else {
    <div class="date-fields">
      if kind == :holiday {
        <Field label="Date" type="date" value={edit @draft.first} required/>
      } else {
        <Field label="First day" type="date" value={edit @draft.first} required/>
        <Field label="Last day (optional)" type="date" value={edit @draft.last}/>
      }
    </div>
  }
}
