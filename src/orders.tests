// The store makes one change at a time, so all that a race can do is choose their order. These
// tests call the mutations directly, which is quick enough to try every order, and compare the
// entries with a plain list after each call.
import calls { Edit, Seen }
import server/backend
import server/saved_state
import ../share/details { Details }
import ../share/entry { Status }
import ../share/examples { holiday }
import ./entries { SeenEntry }
import ./review
import ./roles { Role }
import ./state { State, with_two_regions }

table Person | role: Role {
  ann        | :analyst
  bo         | :analyst
  lea        | :lead
  leo        | :lead
}

// Everyone enters May Day, but they may disagree about its date.
table Guess | day: Str {
  first     | "2027-05-01"
  third     | "2027-05-03"
}

// All but the first three act on the newest entry, as it was when that person last looked.
type Deed =
  | look
  | enter(Guess)
  | enter_and_confirm(Guess)
  | correct(Guess)
  | withdraw
  | confirm
  | confirm_all
  | reject
  | retract

fn Guess.details(self) -> Details { holiday("May Day", @day) }

// ## A plain version, written from NOTES.md

data PlainEntry { guess: Guess, status: Status = :waiting, names: List<Person> }
data Screen { place: Int, guess: Guess, status: Status }
data PlainDesk { all: List<PlainEntry> = [], screens: Map<Person, Screen> = Map() }

fn PlainDesk.open_for(self, guess: Guess) -> Int? {
  @all.find_where(it => it.guess == guess and it.status is :waiting | :confirmed)
}

fn PlainDesk.look(edit self, who: Person) {
  newest = @all.last() else return
  @screens[who] = Screen { place: @all.size - 1, guess: newest.guess, status: newest.status }
}

fn PlainDesk.enter(edit self, who: Person, guess: Guess) {
  place = @open_for(guess) else return @all.push(PlainEntry { guess, names: [who] })
  if not @all[place].names.has(who) { @all[place].names.push(who) }
}

// Returns whether it's accepted.
fn PlainDesk.enter_and_confirm(edit self, who: Person, guess: Guess) -> Bool {
  if who is :ann | :bo { return false }
  @enter(who, guess)
  place = @open_for(guess) else panic("it has just been entered")
  @all[place].status = :confirmed
  true
}

// Returns whether it's accepted.
fn PlainDesk.act(edit self, who: Person, deed: Deed, screen: Screen) -> Bool {
  var it = copy @all[screen.place]
  is_current = it.guess == screen.guess and it.status == screen.status
  if not is_current or it.status != (if deed == :retract { Status.confirmed } else { :waiting }) {
    return false
  }

  by_lead = who is :lea | :leo
  match deed {
    :correct(guess) if by_lead or it.names == [who] => {
      if guess != it.guess and @open_for(guess) is not none { return false }
      it.guess = guess
    }
    :withdraw if it.names.has(who) => {
      it.names.retain(name => name != who)
      if it.names.is_empty() { it.status = :withdrawn }
    }
    :confirm | :confirm_all if by_lead => it.status = :confirmed
    :reject if by_lead => it.status = :rejected
    :retract if by_lead => it.status = :retracted
    else => return false
  }

  @all[screen.place] = it
  true
}

// ## The real desk, beside the plain one

data Desk { db: State = with_two_regions(), plain: PlainDesk = PlainDesk {}, ids: List<Text> = [] }

fn Desk.step(edit self, who: Person, deed: Deed) {
  before = copy @db

  // A fake Tx makes its ids from the time, so that moves on with each entry.
  var tx = saved_state.fake_tx(who.name, Moment.epoch() + 1s * @ids.size, who.role.rank())
  if deed == :look {
    @plain.look(who)
  } else if deed is :enter(guess) {
    entered = entries.enter(edit @db, edit tx, "north", guess.details(), "")
    if entered.outcome == :added { @ids.push(entered.id) }
    @plain.enter(who, guess)
  } else if deed is :enter_and_confirm(guess) {
    entered = some(
      entries.enter(edit @db, edit tx, "north", guess.details(), "", confirm_now: true)
    ) catch _ {
      none
    }

    if entered is some(it) and it.outcome == :added { @ids.push(it.id) }
    expect (entered is not none) == @plain.enter_and_confirm(who, guess)
  } else if copy @plain.screens.get(who) is some(screen) {
    seen = SeenEntry {
      id: @ids[screen.place],
      facts: screen.guess.details().facts(),
      status: screen.status,
    }

    is_accepted = send(edit @db, edit tx, deed, seen)
    expect is_accepted == @plain.act(who, deed, screen)
  }

  saved_state.run_rules(before, @db, edit tx)
  expect tx.broken_rule is none and @ids.size == @plain.all.size
  for place, wanted in @plain.all {
    saved = @db.entry(backend.fake_user(who.name), @ids[place])
    expect saved.facts == wanted.guess.details().facts() and saved.status == wanted.status
    expect saved.entered_by == wanted.names.map(it => Text(it.name))
  }
}

// Returns whether it's accepted.
fn send(edit db: State, edit tx: saved_state.Tx, deed: Deed, shown: SeenEntry) -> Bool {
  (user, seen) = (backend.fake_user(tx.user_id), Seen.of(shown))
  {
    match deed {
      :correct(guess) => {
        change = Edit.of(Details(shown.facts), guess.details())
        _ = entries.correct(user, edit db, edit tx, shown.id, change)
      }
      :withdraw => entries.withdraw(user, edit db, edit tx, seen)
      :confirm => review.confirm(user, edit db, edit tx, seen)
      :confirm_all => review.confirm_all(user, edit db, edit tx, Seen.of([shown]))
      :reject => review.reject(user, edit db, edit tx, seen, "Wrong date")
      :retract => review.retract(user, edit db, edit tx, seen, "Abolished")
      :look | :enter(_) | :enter_and_confirm(_) => panic("those need no screen")
    }
  } catch _ {
    return false
  }

  true
}

// Returns how many orders there were.
fn try_every_order(desk: Desk, racers: [(Person, Deed)]) -> Int {
  var orders = if racers.is_empty() { 1 } else { 0 }
  for index, (who, deed) in racers {
    var next = copy desk
    next.step(who, deed)
    orders += try_every_order(next, racers[..index] + racers[index + 1..])
  }

  orders
}

test "seven calls about one entry agree with the plain version in every order" {
  set_time_limit(2m)
  var desk = Desk {}
  desk.step(:ann, :enter(:first))
  for who in Person.all { desk.step(who, :look) }
  racers: List<(Person, Deed)> = [
    (:ann, :correct(:third)),
    (:ann, :withdraw),
    (:bo, :enter(:first)),
    (:bo, :enter(:third)),
    (:lea, each(Deed.confirm, :confirm_all, :enter_and_confirm(:first))),
    (:leo, :reject),
    (:lea, :look),
  ]

  expect try_every_order(desk, racers) == 5_040
}

test "any calls, from screens of any age, agree with the plain version" (
  steps: List<(Person, Deed, Bool)>,
) {
  var desk = Desk {}
  desk.step(:ann, :enter(:first))
  for (who, deed, looks_first) in steps {
    if looks_first { desk.step(who, :look) }
    desk.step(who, deed)
  }
}
