// No entry is ever deleted, so those that a lead never confirmed can pile up without limit. The
// server stops a request that needs 256 MB, and these tests scale that and the pile down together.
import tasks
import server/backend
import server/saved_state
import ./entries { holiday }
import ./regions { date }
import ./results { Question }
import ./state { State, with_two_regions }

const limits = tasks.Limits { memory: 2 << 20 }

// The notes alone come to 4 MB.
fn with_backlog() -> State {
  var db = with_two_regions()
  for batch in 0..4 {
    var tx = saved_state.fake_tx("ann", Moment.epoch() + 1s * batch, 0)
    all = List.filled_by(500, row => holiday("Rumor {batch} {row}x", "2027-05-06"))
    _ = entries.enter_many(edit db, edit tx, "north", all, "𠀋".repeat(500))
  }

  db
}

test "a pile of waiting entries doesn't stop a comparison" {
  (db, user) = (with_backlog(), backend.fake_user("bo"))
  question = Question { region_id: "north", day: date("2027-05-07") }
  now = Moment.epoch() + 24h * date("2027-03-01").day_number()
  expect tasks.isolated(limits: limits, () => results.every_day(user, db, now, question))
    == results.every_day(user, with_two_regions(), now, question)
}
