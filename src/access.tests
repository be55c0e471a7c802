import calls { Edit, Seen }
import server/access_test { Customer }
import server/scenarios { anonymous }
import server/two_worlds
import ../share/examples { every_year, fixed, holiday, region_named }
import ./calendar
import ./helpers { add_confirmed, add_region, id_of, invited, seen_now, send_entry, signed_in }
import ./main { play }
import ./people
import ./regions
import ./review

// The whole desk shares the almanac, so this tests the roles, and people who have left. It finds
// each export by itself.
test "each route refuses those whose role doesn't allow it" with scenarios {
  set_time_limit(5m)
  access_test.run(play, set_up_users, [:shared("/*")])
}

// The test above lets a `:shared` route send anything. This one plays a scene twice, changing only
// a secret, and fails if any route then sends an outsider something different.
test "only leads can tell what a member's email address is" with scenarios {
  set_time_limit(5m)
  two_worlds.run(play, worlds => {
    (admin, bo) = (signed_in("admin"), invited("bo"))
    _ = worlds.secretly_either(
      owner: admin,
      outsiders: [bo, anonymous()],
      () => admin.post_call(Server.people.invite("Ann", "ann@example.com", :analyst)),
      () => admin.post_call(Server.people.invite("Ann", "amy@example.com", :analyst)),
    )
  })
}

// List what a lower role may use after `except`, so that a route that's added later is refused too.
const only_for_admins = """
  /_calls/people/* except /_calls/people/list /_calls/people/invite /_calls/people/withdraw
  /_calls/people/set_disabled
  """

const only_for_leads = """
  /_calls/* except /_calls/account/* /_calls/reset/* /_calls/session /_calls/sign_out
  /_calls/regions/list /_calls/regions/one /_calls/regions/time_zones /_calls/entries/*
  /_calls/review/queue /_calls/review/waiting_count /_calls/calendar/* /_calls/results/*
  """

const only_for_the_desk = """
  /_calls/* except /_calls/account/join /_calls/account/sign_in /_calls/reset/* /_calls/session
  /_calls/sign_out
  """

// This is called twice on one server. If the test can't make an export work, it prints a line to
// add here.
fn set_up_users(name: Str) -> Customer {
  (analyst, admin) = (invited(name), signed_in("admin"))
  (lead, leaver) = (invited("lead-{name}", :lead), invited("left-{name}", :lead))
  admin.send(Server.people.set_disabled(id_of(admin, "left-{name}"), true))
  region_id = add_region(lead, name)
  (before, after) = (region_named(name), region_named("{name} coast"))
  _ = lead.send(Server.regions.update(region_id, Edit.of(before, after)))
  _ = send_entry(analyst, region_id, holiday("{name} day", "2027-05-06"))
  mistaken = send_entry(analyst, region_id, holiday("{name} night", "2027-05-04")).id
  lead.send(Server.review.reject(seen_now(lead, mistaken), "No such day"))
  batched = send_entry(analyst, region_id, holiday("{name} week", "2027-05-03")).id
  lead.send(Server.review.confirm_all(Seen.of([seen_now(lead, batched).value])))
  regretted = add_confirmed(lead, region_id, holiday("{name} eve", "2027-05-05"))
  lead.send(Server.review.retract(seen_now(lead, regretted), "No such day"))
  shortened = add_confirmed(lead, region_id, every_year("{name} feast", fixed(1, :may)))
  lead.send(Server.review.retract_years(seen_now(lead, shortened), :onward(2030), "Abolished"))
  _ = analyst.send(Server.calendar.year(region_id, 2027))
  Customer {
    people: [copy analyst],
    staff: [admin, copy lead],
    staff_only: ["/_calls/people/*"],
    refused: [(leaver, only_for_the_desk), (analyst, only_for_leads), (lead, only_for_admins)],
  }
}
