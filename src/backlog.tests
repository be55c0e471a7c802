// No entry is ever deleted, so those that a lead never confirmed can pile up without limit. The
// server stops a request that needs 256 MB, and these tests scale that and the pile down together.
import tasks
import extra/data_table { Query }
import server/backend
import server/saved_state
import ../share/entry { Status }
import ../share/examples { date, holiday }
import ./calendar
import ./entries
import ./regions
import ./results { Question }
import ./review
import ./roles { Role }
import ./state { State, with_two_regions }

// Gives the north 2,000 entries with this status, whose notes alone come to 4 MB.
fn with_backlog(status: Status) -> State {
  var db = with_two_regions(), tx = saved_state.fake_tx("lea", Moment.epoch(), Role.lead.rank())
  for number in 0..2_000 {
    rumor = holiday("Rumor {number}", "2027-05-06")
    id = entries.enter(edit db, edit tx, "north", rumor, "𠀋".repeat(500)).id
    if status == :withdrawn { db.withdraw(tx, id) }
    if status == :rejected { db.reject(tx, id, "No") }
    if status == :retracted {
      db.confirm(tx, id)
      db.retract(tx, id, "No")
    }
  }

  db
}

fn within<R: Copy + Owned, E: Copy>(megabytes: Int, query: concurrent fn() -> R fails E) -> R {
  tasks.isolated(limits: tasks.Limits { memory: megabytes << 20 }, query)
}

test "entries that aren't confirmed change no result, however many there are" {
  set_time_limit(2m)
  (db, empty) =
    (with_backlog(each(:waiting, :rejected, :withdrawn, :retracted)), with_two_regions())
  (bo, now) = (backend.fake_user("bo"), Moment.epoch() + 24h * date("2027-03-01").day_number())
  question = Question { region_id: "north", day: date("2027-05-07") }
  expect within(1, () => results.every_day(bo, db, now, question))
    == results.every_day(bo, empty, now, question)
  expect within(1, () => results.find(bo, db, now, question, Query {}, Query {}, none))
    == results.find(bo, empty, now, question, Query {}, Query {}, none)
  expect within(1, () => calendar.year(bo, db, now, "north", none))
    == calendar.year(bo, empty, now, "north", none)
  expect within(1, () => calendar.coming(bo, db, now, "north")).is_empty()

  // Each of a region's screens waits for this.
  expect within(1, () => regions.one(bo, db, now, "north")).waiting == db.waiting_count(bo)
}

test "the review screen and the list of entries don't hold every entry's history" {
  (db, bo) = (with_backlog(:waiting), backend.fake_user("bo"))
  expect within(3, () => review.queue(bo, db)).total == 2_000
  expect within(3, () => entries.list(bo, db, "north")).size == 2_000
}
