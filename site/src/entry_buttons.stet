// The buttons that act on an entry. The server says which of them this person may use.
import calls
import editing { Draft }
import icons { Icon }
import widgets/dialog
import widgets/toasts
import ../../share/details { Details }
import ../../src/entries { ListedEntry, SeenEntry }
import ../../src/review
import ./entry_forms { EntryFields }
import ./wording { entry_label, span_text }

type Asking = nothing | correction | reason

pub view EntryButtons(listed: ListedEntry, region_id: Text) {
  live entry = listed.entry
  live label = entry_label(@entry.facts)
  live decision = calls.deciding_on(@entry)
  var asking = Asking.nothing

  // It's set when the dialog opens, so that another lead's decision can't turn one into the other.
  var is_retracting = false

  fn ask_why(is_retraction: Bool) {
    @is_retracting = is_retraction
    @asking = :reason
  }

  action withdraw() {
    skip if running

    detail = "Your name comes off it. It goes on waiting if a colleague has entered it too."
    if await dialog.confirm("Withdraw {@entry.facts.name}?", detail, accept: "Withdraw") {
      await Server.entries.withdraw(@decision.seen)
    }
  }

  <div class="row entry-buttons">
    for allowed in listed.actions {
      match allowed {
        :correct => <button aria-label="Correct {@label}" on.click={@asking = :correction}>
          "Correct"
        </button>
        :withdraw => <button aria-label="Withdraw {@label}" on.click={withdraw()}>
          "Withdraw"
        </button>
        :reject => <button aria-label="Reject {@label}" on.click={ask_why(false)}>"Reject"</button>
        :retract => <button aria-label="Retract {@label}" on.click={ask_why(true)}>
          "Retract"
        </button>
        :confirm => <button
          class="confirm-entry"
          aria-label="Confirm {@label}"
          on.click={await Server.review.confirm(@decision.seen)}
        >
          <Icon name={icons.check}/>
          "Confirm"
        </button>
      }
    }
  </div>
  if @asking == :correction {
    <CorrectionDialog entry={@entry} region_id={region_id} on.close={@asking = :nothing}/>
  }
  if @asking == :reason {
    verb = if @is_retracting { "Retract" } else { "Reject" }
    <dialog.AlertDialog aria-label="{verb} an entry" on.close={@asking = :nothing}>
      <h2>"{verb} {@entry.facts.name}?"</h2>
      <p class="muted">
        "{span_text(@entry.facts)}. "
        if @is_retracting { "It will stop counting in labels and comparisons at once." }
      </p>
      <form
        on.submit={
          if @is_retracting {
            await Server.review.retract(@decision.seen, form)
          } else {
            await Server.review.reject(@decision.seen, form)
          }
          @asking = :nothing
        }
      >
        <label>"Why?" <textarea name="reason" rows="2" required autofocus></textarea></label>
        <footer>
          <button type="button" on.click={@asking = :nothing}>"Cancel"</button>
          <button class="danger">"{verb} it"</button>
        </footer>
      </form>
    </dialog.AlertDialog>
  }
}

view CorrectionDialog(entry: SeenEntry, region_id: Text, on.close) {
  var draft = Draft.of(Details(entry.facts))

  <dialog.AlertDialog aria-label="Correct an entry" on.close={on.close()}>
    <h2>"Correct this entry"</h2>
    <form
      edits={edit @draft}
      key={entry.id}
      on.submit={
        await Server.entries.correct(entry.id, form)
        toasts.show("The entry has been corrected.", kind: :success)
        on.close()
      }
    >
      <EntryFields region_id={region_id} draft={edit @draft} own_id={entry.id}/>
      <footer>
        <button type="button" on.click={on.close()}>"Cancel"</button>
        <button class="primary">"Save"</button>
      </footer>
    </form>
  </dialog.AlertDialog>
}
