// The desk's regions, which a lead sets up.
import calls
import tzdata
import unicode
import server/backend { Tx, User }
import ../share/region { Region, RegionName }
import ./state { State }

pub data NamedRegion { key id: Text, region: Region }

export query list(user: User, db: State) -> List<NamedRegion> {
  named = db.all_regions(user).map(((id, region)) => NamedRegion { id, region })
  named.sorted_by(it => unicode.name_key(it.region.name))
}

// Returns the new region's id.
export mutation add(edit db: State, edit tx: Tx, region: Region) -> Text {
  id = tx.new_id()
  db.put_region(tx, id, checked(region))
  id
}

fn checked(typed: Region) -> Region {
  if tzdata.load(typed.time_zone) is none {
    fail calls.invalid(
      "Choose a time zone from the list, such as Europe/Berlin.",
      field: "time_zone",
    )
  }

  name =
    RegionName.of(unicode.trim(typed.name)) else fail calls.invalid("Enter a name.", field: "name")
  Region { ..typed, name }
}
