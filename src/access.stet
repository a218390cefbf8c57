// Who may do what. The directory is public, and an export that takes `Staff` is only for
// coordinators. Every other test of who the user is belongs here.
import calls
import server/backend { User }
import ./roles
import ./state { Office, State }

pub fn is_coordinator(user: User?) -> Bool {
  user is some(known) and roles.with_rank(known.role) is :coordinator
}

pub fn office(db: State, id: Str) -> Office {
  db.offices.get(id) else fail calls.not_found("That office isn't in the directory.")
}

// The page asks this, so that it offers only what `check_editor` would allow.
pub fn may_edit_hours(user: User?, office: Office) -> Bool {
  user is some(known) and office.editor_ids.has(known.id)
}

// Being a coordinator isn't enough.
pub fn check_editor(db: State, user_id: Str, office_id: Str) {
  claim succeeds == (db.offices.row(office_id) is some(it) and it.editor_ids.has(user_id))

  if not office(db, office_id).editor_ids.has(user_id) {
    fail calls.forbidden("Only this office's editors can change its hours.")
  }
}
