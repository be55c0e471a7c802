// What an entry's form points out from the region's other entries. The server has the last word on
// all of it. In each view, `others` has the open entries of the kind that's been chosen.
import editing { Draft }
import text_search
import widgets/combobox
import ../../share/dates { Day }
import ../../share/details { Details }
import ../../share/entry { EntryName, Facts, Kind }
import ../../share/name_keys { hint_key }
import ../../share/yearly { Yearly }
import ../../src/entries { SeenEntry }
import ./wording { yearly_text }
import ./yearly_dates { YearlyDates }

pub view NameField(kind: Kind, edit name: Draft<EntryName>, others: List<SeenEntry>) {
  <div>
    <label>
      "Name"
      <combobox.Combobox
        text={@name.text()}
        options={known_names(others, @name.text())}
        no_options=""
        form-part={edit @name}
        on.input={editing.enter(edit @name, value)}
        on.pick={editing.enter(edit @name, value)}
      >
        view row(known) { {known} }
      </combobox.Combobox>
    </label>
    if kind == :holiday {
      <small class="muted">"Holidays are matched by name, so use the same one each year."</small>
    }
  </div>
}

// Offers each name that the region has used once, if it has what's been typed.
fn known_names(others: [SeenEntry], typed: Str) -> List<Text> {
  matching = others.filter(it => text_search.contains(it.facts.name, typed))
  Map.of(matching, it => (hint_key(it.facts.name), Text(it.facts.name))).values().sorted()
}

// Previews a yearly holiday's dates, and warns of any other holiday that's on the same ones. `own`
// is what's being corrected.
pub view DateHints(edit draft: Draft<Details>, others: List<SeenEntry>, own: Facts?) {
  live repeating = if @draft.yearly.value() is some(typed) and typed.checked() is some(it) {
    some(as_it_would_be_saved(it, @draft.name.text(), others, own))
  } else {
    none
  }

  live dates: List<Day> = if @draft.first.value() is some(day) {
    [day]
  } else {
    @repeating?.dates(retracted: []) else []
  }

  live which = if @draft.yearly.is_on() { "one of those dates" } else { "that date" }

  if @repeating is some(it) {
    <div class="preview">
      <p>{yearly_text(it)}</p>
      <YearlyDates repeating={it}/>
    </div>
  }
  for name in other_names_on(@dates, others, @draft.name.text()) {
    <div class="alert warning row">
      <span>"{name} is already on {@which}."</span>
      <button type="button" class="small end" on.click={@draft.name.set(name)}>
        "I mean {name}"
      </button>
    </div>
  }
}

// Foresees the years that the server will leave out, in src/duplicates.stet.
fn as_it_would_be_saved(take typed: Yearly, name: Str, others: [SeenEntry], own: Facts?) -> Yearly {
  key = hint_key(name)
  if own is some(was) and was.yearly is some(before) and hint_key(was.name) == key {
    typed.left_out = before.left_out_under(typed.pattern)
  }

  for other in others {
    (facts, year) = (other.facts, other.facts.first.year)
    if other.status == :confirmed
        and facts.yearly is none
        and typed.date_in(year, retracted: []) == facts.first
        and hint_key(facts.name) == key {
      typed.left_out.push(year)
    }
  }

  typed
}

// Returns each holiday that's on one of these dates, other than the one that's been typed.
fn other_names_on(dates: [Day], others: [SeenEntry], typed: Str) -> List<EntryName> {
  sharing = others.filter(it => {
    it.facts.kind == :holiday
      and dates.any(date => it.facts.covers(date, it.retracted_years))
      and hint_key(it.facts.name) != hint_key(typed)
  })

  Map.of(sharing, it => (hint_key(it.facts.name), it.facts.name)).values()
}
