// The directory of offices, which anyone can read.
import server/backend { User }
import ../share/profile { Profile }
import ../share/schedule { Schedule }
import ./access
import ./state { Office, State }

// `schedule` and `saved_at` are none until an editor has published the office's hours.
pub data Listing {
  key id: Text,
  profile: Profile,
  schedule: Schedule?,
  saved_at: Moment?,
  may_edit_hours: Bool,
}

export query list(user: User?, db: State) -> List<Listing> by anyone {
  claim if succeeds {
    result == db.offices.entries().map(((id, office)) => listing(db, user, id, office))
  }

  db.offices.all().to_list().map(((id, office)) => listing(db, user, id, office))
}

export query one(user: User?, db: State, id: Text) -> Listing by anyone {
  listing(db, user, id, access.office(db, id))
}

fn listing(db: State, user: User?, id: Str, office: Office) -> Listing {
  claim result.schedule == db.hours.row(id)?.schedule
  claim result.may_edit_hours == (user is some(known) and office.editor_ids.has(known.id))

  hours = db.hours.get(id)
  Listing {
    id,
    profile: office.profile,
    schedule: hours?.schedule,
    saved_at: hours?.saved_at,
    may_edit_hours: access.may_edit_hours(user, office),
  }
}
