// How an editor publishes their own office's hours.
import calls { Edit }
import server/backend { Tx }
import ../share/schedule { Schedule }
import ./access
import ./state { Hours, State }

// An office's schedule is none until its first save.
export mutation save(edit db: State, edit tx: Tx, id: Text, change: Edit<Schedule?>) -> Schedule? {
  access.check_editor(db, tx.user_id, id)
  schedule = change.over(db.hours.get(id)?.schedule) else fail calls.invalid("Enter the hours.")
  db.hours.put(id, Hours { schedule, saved_at: tx.now })
  schedule
}
