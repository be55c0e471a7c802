// The desk's regions, which a lead sets up.
import calls { Edit }
import time
import tzdata
import unicode
import server/backend { Now, Tx, User }
import ../share/region { Region, RegionName }
import ./account
import ./state { State }

pub data NamedRegion { key id: Text, region: Region }

pub data RegionPage {
  id: Text,
  region: Region,
  today: time.Date,
  waiting: Int,  // How many of its entries are waiting for a lead.
  changed_by: Text,
  changed_at: Moment,
  may_change: Bool,
  may_confirm: Bool,
}

// The date in the region, which may be neither the server's nor the reader's.
pub fn today_in(region: Region, now: Moment) -> time.Date {
  zone = tzdata.load(region.time_zone) else panic("the zone was found when the region was saved")
  zone.to_local(now).date
}

export query list(user: User, db: State) -> List<NamedRegion> {
  named = db.all_regions(user).map(((id, region)) => NamedRegion { id, region })
  named.sorted_by(it => unicode.name_key(it.region.name))
}

export query one(user: User, db: State, now: Now, id: Text) -> RegionPage {
  saved = db.region(user, id)
  RegionPage {
    id,
    region: saved.region,
    today: today_in(saved.region, now),
    waiting: db.waiting_count_in(user, id),
    changed_by: account.name_of(db, saved.changed_by),
    changed_at: saved.changed_at,
    may_change: state.is_lead(user.role),
    may_confirm: state.is_lead(user.role),
  }
}

export query time_zones(_user: User) -> List<Text> { tzdata.names() }

// Returns the new region's id.
export mutation add(edit db: State, edit tx: Tx, region: Region) -> Text {
  id = tx.new_id()
  db.put_region(tx, id, checked(region))
  id
}

export mutation update(
  user: User,
  edit db: State,
  edit tx: Tx,
  id: Text,
  change: Edit<Region>,
) -> Region {
  changed = checked(change.over(db.region(user, id).region))
  db.put_region(tx, id, changed)
  changed
}

fn checked(typed: Region) -> Region {
  if tzdata.load(typed.time_zone) is none {
    fail calls.invalid(
      "Choose a time zone from the list, such as Europe/Berlin.",
      field: "time_zone",
    )
  }

  name =
    RegionName.of(unicode.trim(typed.name)) else fail calls.invalid("Enter a name.", field: "name")
  Region { ..typed, name }
}
