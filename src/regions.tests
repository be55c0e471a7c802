import test_tabs { css }
import time
import server/saved_state
import server/scenarios { anonymous }
import ../share/examples { date, region_named }
import ./helpers { add_region, invited, signed_in }
import ./main { play }
import ./roles { Role }
import ./state { with_two_regions }

test "a region needs a lead, a name of its own and a real time zone" with scenarios {
  play(() => {
    (lead, ann) = (signed_in("admin"), invited("ann"))
    _ = add_region(lead, " Bavaria ")
    expect add_region(ann, "Saxony") fails e
      and e.message == "Only a desk lead can set up a region."
    expect add_region(lead, "BAVARIA") fails e
      and e.message == "There's already a region called Bavaria."
    on_mars = Region { ..region_named("Tharsis"), time_zone: "Mars/Tharsis" }
    expect lead.send(Server.regions.add(on_mars)) fails e and e.message.contains("time zone")
    expect ann.send(Server.regions.list()).map(it => it.region) == [region_named("Bavaria")]
    expect anonymous().send(Server.regions.list()) fails e and e.kind is :signed_out
  })
}

test "a second space doesn't make a second region" with scenarios {
  play(() => {
    lead = signed_in("admin")
    _ = add_region(lead, "New York")
    expect add_region(lead, "New  York") fails e
      and e.message == "There's already a region called New York."
  })
}

// The first four show as one space, and the rest show as nothing.
const gaps: List<Text> = [
  " ",
  "\t",
  "\u{A0}",
  "\u{3000}",
  "\u{200B}",
  "\u{200E}",
  "\u{AD}",
  "\u{FE0F}",
]

type Gap = Int where 0 <= it < 8

test "regions' names clash just when they look alike" (before: List<Gap>, between: List<Gap>) {
  var db = with_two_regions(), tx = saved_state.fake_tx("lea", Moment.epoch(), Role.lead.rank())
  _ = add(edit db, edit tx, region_named("Zone 1 2"))
  (start, middle) = (before.map(it => gaps[it]).join(""), between.map(it => gaps[it]).join(""))
  name = RegionName.of("{start}ZONE 1{middle}2") else return
  has_clashed = {
    _ = add(edit db, edit tx, region_named(name))
    false
  } catch _ {
    true
  }

  expect has_clashed == between.any(it => it < 4)
}

test "the desk lists its regions by name" with scenarios, test_tabs {
  play(() => {
    lead = signed_in("admin")
    expect lead.open_tab("/").is_visible("There are no regions yet")
    for name in ["Saxony", "bavaria", "Hesse"] { _ = add_region(lead, name) }
    expect lead.open_tab("/").texts(css(".regions h2")) == ["bavaria", "Hesse", "Saxony"]
  })
}

test "a lead adds a region by the form" with scenarios, test_tabs {
  play(() => {
    tab = invited("lea", :lead).open_tab("/")
    tab.click("Add a region")
    tab.type("Name", "Riyadh")
    tab.type("Weekend", "friday_and_saturday")
    tab.type("Time zone", "riy")
    tab.type("Records begin", "2020-01-01")
    tab.click("Add region")
    expect tab.is_visible("Choose a time zone from the list, such as Europe/Berlin.")
    tab.type("Time zone", "riya")
    tab.click(css("[role=option]", text: "Asia/Riyadh"))
    tab.click("Add region")
    expect tab.texts(css("hgroup > *"))
      == ["Riyadh", "Weekend: Friday and Saturday · Records begin Jan 1, 2020"]
  })
}

test "a lead changes a region, and an analyst can't" with scenarios, test_tabs {
  play(() => {
    (ann, lea) = (invited("ann"), invited("lea", :lead))
    id = add_region(lea, "North")
    expect not ann.open_tab("/").is_visible("Add a region")
    expect not ann.open_tab("/regions/{id}/settings").is_visible("Save")
    renaming = Server.regions.update(id, Edit.of(region_named("North"), region_named("South")))
    expect ann.send(renaming) fails e and e.kind is :forbidden

    tab = lea.open_tab("/regions/{id}/settings")
    tab.type("Weekend", "sunday_only")
    tab.click("Save")
    expect ann.send(Server.regions.one(id)).region.weekend == :sunday_only
    expect lea.send(renaming) fails e and e.code == "changed_elsewhere"
  })
}

test "today is the region's own" with scenarios {
  play(() => {
    lead = signed_in("admin")
    hawaii = Region { ..region_named("Hawaii"), time_zone: "Pacific/Honolulu" }
    ids = [lead.send(Server.regions.add(hawaii)), add_region(lead, "Bavaria")]
    expect ids.map(id => "{lead.send(Server.regions.one(id)).today}")
      == ["2027-02-28", "2027-03-01"]
  })
}

test "a day ends at the region's own midnight, in summer and winter and on both sides of UTC" {
  for (time_zone, midnight, day) in [
    ("Europe/Berlin", "2027-03-27T23:00:00Z", "2027-03-28"),
    ("Europe/Berlin", "2027-03-28T22:00:00Z", "2027-03-29"),  // The clocks have gone forward.
    ("Asia/Kathmandu", "2027-12-31T18:15:00Z", "2028-01-01"),
    ("Pacific/Honolulu", "2028-02-29T10:00:00Z", "2028-02-29"),
    ("America/New_York", "2099-07-04T04:00:00Z", "2099-07-04"),
  ] {
    region = Region { ..region_named("North"), time_zone }
    moment = time.parse(midnight) else panic("that isn't a time")
    expect today_in(region, moment) == date(day)
    expect today_in(region, moment - 1ms).plus_days(1) == date(day)
  }
}
