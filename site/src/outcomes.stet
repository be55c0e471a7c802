// Tells someone what became of the entry or the list that they've just entered. `was_ticked` says
// whether they asked to confirm it now.
import widgets/toasts
import ../../src/entries { Entered, Outcome, Tally }

// An entry is `held_back` if a lead asked to confirm it, but it gives more than they typed.
type Standing = confirmed | waiting | held_back

pub fn show_for_entry(entered: Entered, was_ticked: Bool) {
  standing = standing_of(entered, was_ticked)
  text = entry_text(entered.outcome, standing)
  if standing == :held_back {
    toasts.show(text, kind: :warning, duration: 10s)
  } else {
    toasts.show(text, kind: :success)
  }
}

fn standing_of(entered: Entered, was_ticked: Bool) -> Standing {
  if entered.is_newly_confirmed or entered.outcome == :already_confirmed { return :confirmed }
  if was_ticked { :held_back } else { :waiting }
}

table entry_text(outcome: Outcome, standing: Standing) -> Str {
  :already_confirmed | _          => "That's in the almanac already, and has been confirmed."
  :added             | :confirmed => "Entered and confirmed. It counts from now on."
  :merged            | :confirmed => "A colleague had entered that already. Your name is now on the same entry, and it's confirmed."
  :already_yours     | :confirmed => "You'd entered that already, and now it's confirmed."
  _                  | :held_back => "That's part of a yearly holiday that gives more than you typed. Your name is on it, but it's still waiting in Review."
  :added             | :waiting   => "Entered. It will count once a desk lead confirms it."
  :merged            | :waiting   => "A colleague had entered that already, so your name is now on the same entry."
  :already_yours     | :waiting   => "You've entered that already, and it's still waiting for a desk lead."
}

pub fn show_for_list(tally: Tally, rows_sent: Int, was_ticked: Bool) {
  // Several rows may be about one entry, so each sentence counts just one of the two.
  var text = about_entries(tally, was_ticked)
  if about_rows(tally, rows_sent, was_ticked) is some(rest) { text.add(" {rest}") }
  toasts.show(text, kind: :success, duration: 10s)
}

fn about_entries(tally: Tally, was_ticked: Bool) -> Text {
  if was_ticked {
    added = tally.added.with_noun("entry was", "entries were")
    "{added} new, and {tally.confirmed.with_noun("was", "were")} confirmed."
  } else {
    "{tally.added.with_noun("new entry is", "new entries are")} waiting for a desk lead."
  }
}

// Counts the rows that were held back if it was ticked, and otherwise those that added no entry.
fn about_rows(tally: Tally, rows_sent: Int, was_ticked: Bool) -> Text? {
  if was_ticked {
    if tally.rows_waiting == 0 { return none }
    held_back = tally.rows_waiting.with_noun("row is", "rows are each")
    "{held_back} only part of a yearly holiday, which is still waiting in Review."
  } else {
    if rows_sent == tally.added { return none }
    "{(rows_sent - tally.added).with_noun("row was", "rows were")} there already."
  }
}
