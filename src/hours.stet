// How an editor publishes their own office's hours.
import calls { Edit }
import time { Date }
import server/backend { Tx }
import ../share/calendar
import ../share/schedule { Holiday, Schedule }
import ./access
import ./state { Hours, State }

// An office's schedule is none until its first save.
export mutation save(edit db: State, edit tx: Tx, id: Text, change: Edit<Schedule?>) -> Schedule? {
  // This is none if the form was blank, or began from hours that have changed since.
  spec typed = change.over((old db).hours.row(id)?.schedule) catch _ { none }
  spec is_editor =
    (old db).offices.row(id) is some(office) and office.editor_ids.has((old tx).user_id)
  claim succeeds
    == (is_editor
      and typed is some(it)
      and state.adds_no_mistyped_office_closure((old db).hours.row(id)?.schedule, it, (old tx).now))

  // What's published is what was typed, for this office and no other.
  claim if succeeds {
    db.hours.row(id)?.schedule == typed and db.hours.differs_only_at((old db).hours, id)
  }

  access.check_editor(db, tx.user_id, id)
  saved = db.hours.get(id)?.schedule
  schedule = change.over(saved) else fail calls.invalid("Enter the hours.")
  check_closures(schedule.holidays, saved?.holidays else [], tx.now)
  db.hours.put(id, Hours { schedule, saved_at: tx.now })
  schedule
}

fn check_closures(typed: [Holiday], saved: [Holiday], now: Moment) {
  for i, it in typed {
    is_kept =
      saved.any(was => was.id == it.id and was.from == it.from and was.through == it.through)
    if not is_kept { check_dates(it.from, it.through, now, "holidays[{i}]") }
  }
}

// A closure that's typed in Hijri, or with last year's number, would close nothing. If only its
// first day is in Hijri, it would close every day until its last. `part` names its fields' record.
pub fn check_dates(from: Date, through: Date, now: Moment, part: Str) {
  claim succeeds == state.are_plausible(from, through, now)

  refusal = if through.day_number() < calendar.riyadh_day(now) {
    calls.invalid(
      `The closure from {from} to {through} has already ended. Dates are Gregorian, not Hijri, so check the year.`,
      field: "{part}.through",
    )
  } else if from.year < 2000 {
    calls.invalid(
      `The closure from {from} to {through} begins before the year 2000. Dates are Gregorian, not Hijri, so check the year.`,
      field: "{part}.from",
    )
  } else {
    return
  }

  fail refusal.with_value("from", "{from}").with_value("through", "{through}")
}
