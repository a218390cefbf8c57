// The ministry's closures. Anyone can read them, and a coordinator keeps them.
import calls { Edit, Seen }
import server/backend { Staff, Tx }
import ../share/calendar { Day }
import ../share/ministry { Closure, Period, most_closures }
import ../share/profile
import ../share/schedule { YearOutcome }
import ./hours
import ./promises { are_open }
import ./state { State }

pub data Listed { key id: Text, closure: Closure }

// They're in the order in which they were added.
export query list(db: State) -> List<Listed> by anyone {
  claim if succeeds {
    result == db.closures.entries().map(((id, closure)) => Listed { id, closure })
  }

  db.closures.all().to_list().map(((id, closure)) => Listed { id, closure })
}

// allow(mass-assignment): a coordinator sets every part of a closure.
export mutation add(_: Staff, edit db: State, edit tx: Tx, closure: Closure) -> Text {
  claim if succeeds {
    db.closures.row(result) is some(saved)
      and is_as_typed(db, saved, closure)
      and (old db).closures.row(result) is none
      and changes_only(db, old db, result)
  }

  claim succeeds
    == ((old db).closures.count_in(:all) < 100
      and not profile.shows_nothing(closure.reason)
      and state.adds_no_mistyped_ministry_closure(none, closure, (old tx).now))

  // It never adds a time when an office is open, however the announcements go.
  claim every ids: List<Text> {
    every day: Day {
      every outcome: YearOutcome {
        every minute: Int {
          if are_open(db, ids, day, outcome, minute) { are_open(old db, ids, day, outcome, minute) }
        }
      }
    }
  }

  if db.closures.size() >= most_closures {
    fail calls.invalid("The ministry can have up to 100 closures. Remove one that has ended.")
  }

  id = tx.new_id()
  db.closures.insert(id, checked(db, closure, none, tx.now))
  id
}

// allow(mass-assignment): a coordinator sets every part of a closure.
export mutation update(
  _: Staff,
  edit db: State,
  edit tx: Tx,
  id: Text,
  change: Edit<Closure>,
) -> Closure {
  claim if succeeds {
    (old db).closures.row(id) is some(was)
      and is_as_typed(db, result, change.over(was))
      and db.closures.row(id) == result
      and changes_only(db, old db, id)
  }

  saved = db.closures.get(id) else fail calls.not_found("That closure has been removed.")
  closure = checked(db, change.over(saved), saved, tx.now)
  db.closures.put(id, closure)
  closure
}

// allow(mass-assignment): the closure that was seen is only compared.
export mutation remove(_: Staff, edit db: State, seen: Seen<Listed>) {
  claim if succeeds {
    db.closures.row(seen.value.id) is none and changes_only(db, old db, seen.value.id)
  }

  id = seen.value.id
  closure = db.closures.get(id) else return
  seen.check_unchanged(Listed { id, closure })
  db.closures.remove(id)
}

// Whether the other closures are as they were, and every office's saved hours too.
spec fn changes_only(after: State, before: State, id: Text) -> Bool {
  after.closures.differs_only_at(before.closures, id) and identical(after.hours, before.hours)
}

spec fn is_as_typed(db: State, saved: Closure, typed: Closure) -> Bool {
  (saved.reason == typed.reason and saved.period == typed.period) and every id: Text {
    saved.exempt_ids.has(id) == (typed.exempt_ids.has(id) and db.offices.row(id) is not none)
  }
}

// Leaves out any exempt office that has been removed since the form was opened.
fn checked(db: State, typed: Closure, saved: Closure?, now: Moment) -> Closure {
  claim succeeds
    == (not profile.shows_nothing(typed.reason)
      and state.adds_no_mistyped_ministry_closure(saved, typed, now))
  claim if succeeds { is_as_typed(db, result, typed) }

  if profile.shows_nothing(typed.reason) { fail calls.invalid("Enter a reason.", field: "reason") }

  if typed.period is :dates(dates) and saved?.period != typed.period {
    hours.check_dates(dates.from, dates.through, now, "period.dates")
  }

  Closure { ..typed, exempt_ids: db.offices.all().keys().filter(id => typed.exempt_ids.has(id)) }
}
