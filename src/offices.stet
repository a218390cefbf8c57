// The directory of offices, which anyone can read.
import ../share/profile { Profile }
import ./state { State }

pub data Listing { key id: Text, profile: Profile }

export query list(db: State) -> List<Listing> by anyone {
  db.offices.all().map(row => Listing { id: row.key(), profile: row.value().profile })
}
