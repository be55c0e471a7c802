// The helpers that the server's tests share. share/examples.tests has the plain values. Two others
// need private names, so `play` is in main.tests and `with_two_regions` is in state.tests.
import calls { Seen }
import sim
import tasks
import test_tabs { BrowserTab, css }
import time { Date }
import server/scenarios {
  Checkpoint, TestClient, anonymous, as_user, becomes_true, checkpoint, last_as_reply,
}
import ../share/details { Details }
import ../share/entry { Status }
import ../share/examples { date, region_named }
import ../share/region { Weekend }
import ./account
import ./almanac { Almanac }
import ./calendar
import ./entries { Entered, SeenEntry }
import ./people
import ./regions
import ./reset
import ./results { DayRow, Question }
import ./review
import ./roles { Role }
import ./state { Entry }

// ## People
// `Server.FILE.NAME(…)` makes the call that the page would. A client's `send` sends it and returns
// the result, or fails as it would on the page. `post_call` returns the whole reply.

// The settings in `play` add an admin, who is `signed_in("admin")`.
pub fn signed_in(name: Str) -> TestClient {
  signing_in = Server.account.sign_in("{name}@example.com", "a-password")
  as_user(name).with_login(anonymous().post_call(signing_in))
}

// Returns someone whom the admin has invited, and who has chosen a password and signed in.
pub fn invited(name: Str, role: Role = :analyst) -> TestClient {
  (admin, since) = (signed_in("admin"), checkpoint())
  admin.send(Server.people.invite(name, "{name}@example.com", role))
  anonymous().send(Server.reset.set_password(mailed_code(name, since), "a-password"))
  signed_in(name)
}

pub fn id_of(staff: TestClient, name: Str) -> Text {
  everyone = staff.send(Server.people.list())
  copy (everyone.first_where(it => it.email == "{name}@example.com") else panic("not listed")).id
}

// Returns the code from the link that starts the newest mail to them.
pub fn mailed_code(name: Str, since: Checkpoint) -> Text {
  to_them: Text = "MAIL {name.lower_ascii()}@example.com"
  expect becomes_true(20s, () => not since.outgoing_calls(to_them).is_empty())
  line = copy last_as_reply(since.outgoing_calls(to_them)).body.lines()[0]
  Text(line.cut('#').1 else panic("that isn't a link"))
}

// ## A desk and its entries

// Returns the analyst ann, the admin as her lead, and the id of an empty region called North. A
// scene starts with this, unless it's about setting up people or regions.
pub fn new_desk(records_begin: Str = "2022-01-01") -> (TestClient, TestClient, Text) {
  lead = signed_in("admin")
  (invited("ann"), lead, lead.send(Server.regions.add(region_named("North", records_begin))))
}

pub fn add_region(lead: TestClient, name: Str) -> Text {
  lead.send(Server.regions.add(region_named(name)))
}

pub fn send_entry(analyst: TestClient, region_id: Str, details: Details) -> Entered {
  analyst.send(Server.entries.enter(region_id, details, ""))
}

pub fn seen_now(client: TestClient, id: Str) -> Seen<SeenEntry> {
  Seen.of(client.send(Server.entries.one(id)).listed.entry)
}

// Has a lead enter something and confirm it, and returns its id.
pub fn add_confirmed(lead: TestClient, region_id: Str, details: Details) -> Text {
  id = send_entry(lead, region_id, details).id
  lead.send(Server.review.confirm(seen_now(lead, id)))
  id
}

// ## Labels and comparisons

// Returns what the calendar shows on that day, as in "Working day, Bridge day".
pub fn labels_on(client: TestClient, region_id: Str, day: Str) -> Text {
  wanted = date(day)
  months = client.send(Server.calendar.year(region_id, wanted.year)).months
  months[wanted.month - 1][wanted.day - 1].tags.map(it => it.text).join(", ")
}

pub fn all_rows(client: TestClient, region_id: Str, day: Str) -> List<DayRow> {
  client.send(Server.results.every_day(Question { region_id, day: date(day) }))
}

pub fn fit_dates(client: TestClient, region_id: Str, day: Str) -> List<Text> {
  all_rows(client, region_id, day).filter(it => it.verdict == :fit).map(it => "{it.date}")
}

// ## Races

// Starting a server is most of a run's work, so stet makes few runs, and each holds this many
// races. The tests also try a single race, for which it varies the order of the server's tasks
// more.
pub const race_rounds = 24

// Makes `count` calls at once, any of which may have a slight head start.
pub fn race<T: Owned>(count: Int, call: concurrent fn(Int) -> T) -> List<T> {
  delays = List.filled_by(count, _ => 1ms * Random.below(3))
  tasks.map_index(count, i => {
    sim.sleep(delays[i])
    call(i)
  })
}

// ## Forms

pub fn sign_in_by_form(tab: BrowserTab, name: Str, password: Str) {
  tab.type("Email", "{name}@example.com")
  tab.type("Password", password)
  tab.click("Sign in")
}

pub fn fill_in_holiday(tab: BrowserTab, name: Str, day: Str) {
  tab.click("Add an entry")
  tab.type("Date", day)
  tab.type("Name", name)
}

pub fn fill_in_list(tab: BrowserTab, rows: Str) {
  tab.click("Paste a list")
  tab.paste(css("textarea"), rows)
}

// ## With no server

pub fn entry_of(details: Details, status: Status = :confirmed) -> Entry {
  Entry { region_id: "north", facts: details.facts(), status, entered_by: [], history: [] }
}

pub fn almanac_of(all: [Details], weekend: Weekend = :saturday_and_sunday) -> Almanac {
  Almanac(weekend, all.map(details => entry_of(details)))
}

// This is for the plain versions, so it shares nothing with almanac.stet.
pub fn plain_is_weekend(weekend: Weekend, day: Date) -> Bool {
  weekend.title.contains(["Mon", "Tue", "Wed", "Thu", "Fri", "Sat", "Sun"][day.weekday() - 1])
}
