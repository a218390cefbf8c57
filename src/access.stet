// Who may do what. The directory is public, and an export that takes `Staff` is only for
// coordinators. Every other test of who the user is belongs here.
import calls
import server/backend { User }
import ./roles
import ./state { Office, State }

pub fn is_coordinator(user: User?) -> Bool {
  user is some(known) and roles.with_rank(known.role) is :coordinator
}

pub fn office(db: State, id: Str) -> Office {
  db.offices.get(id) else fail calls.not_found("That office isn't in the directory.")
}
