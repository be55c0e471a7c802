// The buttons that act on an entry. The server says which of them this person may use.
import calls
import editing { Draft }
import icons { Icon }
import widgets/dialog
import widgets/toasts
import ../../share/dates { Day, Year }
import ../../share/details { Details }
import ../../share/entry { Reason }
import ../../share/yearly { Years }
import ../../src/entries { ListedEntry, SeenEntry }
import ../../src/review
import ./entry_fields { EntryFields }
import ./wording { entry_label, span_text }

type Asking = nothing | correction | reason

// How much of a yearly holiday a lead retracts.
table Extent | title: Str {
  one_year   | "For one year"
  onward     | "From a year onward"
  whole      | "For every year"
}

pub view EntryButtons(listed: ListedEntry, region_id: Text) {
  live entry = listed.entry
  live label = entry_label(@entry.facts)
  live decision = calls.deciding_on(@entry)
  var asking = Asking.nothing

  // It's set when the dialog opens, so that another lead's decision can't turn one into the other.
  var is_retracting = false
  var extent = Extent.whole

  fn ask_why(is_retraction: Bool) {
    @is_retracting = is_retraction
    @extent = if @entry.facts.yearly is none { :whole } else { :one_year }
    @asking = :reason
  }

  fn retract_years(year: Year, reason: Reason) {
    years: Years = if @extent == :onward { :onward(year) } else { :only(year) }
    await Server.review.retract_years(@decision.seen, years, reason)
  }

  action withdraw() {
    skip if running

    detail = "Your name comes off it. It goes on waiting if a colleague has entered it too."
    if await dialog.confirm("Withdraw {@entry.facts.name}?", detail, accept: "Withdraw") {
      await Server.entries.withdraw(@decision.seen)
    }
  }

  <div class="row entry-buttons">
    for allowed in listed.actions {
      match allowed {
        :correct => <button aria-label="Correct {@label}" on.click={@asking = :correction}>
          "Correct"
        </button>
        :withdraw => <button aria-label="Withdraw {@label}" on.click={withdraw()}>
          "Withdraw"
        </button>
        :reject => <button aria-label="Reject {@label}" on.click={ask_why(false)}>"Reject"</button>
        :retract => <button aria-label="Retract {@label}" on.click={ask_why(true)}>
          "Retract"
        </button>
        :confirm => <button
          class="confirm-entry"
          aria-label="Confirm {@label}"
          on.click={await Server.review.confirm(@decision.seen)}
        >
          <Icon name={icons.check}/>
          "Confirm"
        </button>
      }
    }
  </div>
  if @asking == :correction {
    <CorrectionDialog entry={@entry} region_id={region_id} on.close={@asking = :nothing}/>
  }
  if @asking == :reason {
    verb = if @is_retracting { "Retract" } else { "Reject" }
    <dialog.AlertDialog aria-label="{verb} an entry" on.close={@asking = :nothing}>
      <h2>"{verb} {@entry.facts.name}?"</h2>
      <p class="muted">
        "{span_text(@entry.facts)}. "
        if @is_retracting {
          what = if @extent == :whole { "It" } else { "What you retract" }
          "{what} will stop counting in labels and comparisons at once."
        }
      </p>
      // allow(unchecked-edit): No field here starts from a saved value.
      <form
        on.submit={
          if @is_retracting and @extent != :whole {
            await retract_years(form)
          } else if @is_retracting {
            await Server.review.retract(@decision.seen, form)
          } else {
            await Server.review.reject(@decision.seen, form)
          }
          @asking = :nothing
        }
      >
        if @is_retracting and @entry.facts.yearly is some(it) {
          <ExtentFields given={it.dates(@entry.retracted_years)} extent={edit @extent}/>
        }
        <label>"Why?" <textarea name="reason" rows="2" required autofocus></textarea></label>
        <footer>
          <button type="button" on.click={@asking = :nothing}>"Cancel"</button>
          <button class="danger">"{verb} it"</button>
        </footer>
      </form>
    </dialog.AlertDialog>
  }
}

view ExtentFields(given: List<Day>, edit extent: Extent) {
  <fieldset>
    <legend class="sr-only">"Which years"</legend>
    for choice in Extent.all {
      <label>
        <input type="radio" name="extent" checked={@extent == choice} on.change={@extent = choice}/>
        {choice.title}
      </label>
    }
  </fieldset>
  if @extent != :whole {
    <label>
      "Year"
      <select name="year" required>
        <option value="">"Choose one"</option>
        for date in given key date.year { <option value="{date.year}">"{date.year}"</option> }
      </select>
    </label>
  }
}

view CorrectionDialog(entry: SeenEntry, region_id: Text, on.close) {
  var draft = Draft.of(Details(entry.facts))

  <dialog.AlertDialog aria-label="Correct an entry" on.close={on.close()}>
    <h2>"Correct this entry"</h2>
    <form
      edits={edit @draft}
      key={entry.id}
      on.submit={
        await Server.entries.correct(entry.id, form)
        toasts.show("The entry has been corrected.", kind: :success)
        on.close()
      }
    >
      <EntryFields region_id={region_id} draft={edit @draft} own_id={entry.id}/>
      <footer>
        <button type="button" on.click={on.close()}>"Cancel"</button>
        <button class="primary">"Save"</button>
      </footer>
    </form>
  </dialog.AlertDialog>
}
