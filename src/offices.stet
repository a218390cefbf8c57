// The directory of offices, which anyone can read.
import ../share/profile { Profile }
import ./access
import ./state { State }

pub data Listing { key id: Text, profile: Profile }

export query list(db: State) -> List<Listing> by anyone {
  db.offices.all().map(row => Listing { id: row.key(), profile: row.value().profile })
}

export query one(db: State, id: Text) -> Listing by anyone {
  Listing { id, profile: access.office(db, id).profile }
}
