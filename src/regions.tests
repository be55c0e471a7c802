import test_tabs { css }
import time
import server/scenarios { TestClient, anonymous }
import ./account { joined, signed_in }
import ./main { play }

pub fn date(text: Str) -> time.Date { time.Date.parse(text) else panic("that isn't a date") }

pub fn region_named(name: Str) -> Region {
  Region { name, time_zone: "Europe/Berlin", records_begin: date("2024-01-01") }
}

pub fn add_region(lead: TestClient, name: Str) -> Text {
  lead.send(Server.regions.add(region_named(name)))
}

test "a region needs a lead, a name of its own and a real time zone" with scenarios {
  play(() => {
    (lead, ann) = (signed_in("admin"), joined("ann"))
    _ = add_region(lead, " Bavaria ")
    expect add_region(ann, "Saxony") fails e
      and e.message == "Only a desk lead can set up a region."
    expect add_region(lead, "BAVARIA") fails e
      and e.message == "There's already a region called Bavaria."
    on_mars = Region { ..region_named("Tharsis"), time_zone: "Mars/Tharsis" }
    expect lead.send(Server.regions.add(on_mars)) fails e and e.message.contains("time zone")
    expect ann.send(Server.regions.list()).map(it => it.region) == [region_named("Bavaria")]
    expect anonymous().send(Server.regions.list()) fails e and e.kind is :signed_out
  })
}

test "the desk lists its regions by name" with scenarios, test_tabs {
  play(() => {
    lead = signed_in("admin")
    expect lead.open_tab("/").is_visible("There are no regions yet")
    for name in ["Saxony", "bavaria", "Hesse"] { _ = add_region(lead, name) }
    expect lead.open_tab("/").texts(css("main h2")) == ["bavaria", "Hesse", "Saxony"]
  })
}
