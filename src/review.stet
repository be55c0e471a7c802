// A desk lead's decisions. Each takes the entry as the lead saw it.
import calls { Seen }
import server/backend { Tx, User }
import ../share/entry { Reason }
import ./entries { SeenEntry, check_current }
import ./state { State }

export mutation confirm(user: User, edit db: State, edit tx: Tx, seen: Seen<SeenEntry>) {
  check_current(db, user, seen)
  db.confirm(tx, seen.value.id)
}

export mutation reject(
  user: User,
  edit db: State,
  edit tx: Tx,
  seen: Seen<SeenEntry>,
  reason: Reason,
) {
  check_current(db, user, seen)
  db.reject(tx, seen.value.id, reason)
}

export mutation retract(
  user: User,
  edit db: State,
  edit tx: Tx,
  seen: Seen<SeenEntry>,
  reason: Reason,
) {
  check_current(db, user, seen)
  db.retract(tx, seen.value.id, reason)
}
