// What a visitor may be told, in terms of the saved rows. The claims in openings.stet, visits.stet
// and dates.stet are written with these definitions, and nothing here ever runs.
import ../share/availability { Availability, offers }
import ../share/calendar { Day }
import ../share/ramadan { Outcome, Ramadan }
import ../share/spans { covers, minutes_in_day }
import ./openings
import ./state { State }

// Whether this is a remaining possible date, for the Ramadan that the day is in or before. If its
// dates are missing there's none, unless the day is too far from it for them to matter.
pub spec fn remains(db: State, day: Day, outcome: Outcome) -> Bool {
  calendar.year_ahead(day) is some(year) and match db.ramadans.row(year) {
    some(dates) => dates.is_possible(outcome)
    none => not calendar.may_affect(year, day) and outcome == openings.stand_in(year)
  }
}

pub spec fn are_open(db: State, ids: [Text], day: Day, outcome: Outcome, minute: Int) -> Bool {
  not ids.is_empty() and every id in ids {
    db.hours.row(id) is some(hours) and hours.schedule.is_open(day, outcome, minute)
  }
}

// Whether the offices are all open under some remaining date.
pub spec fn may_work(db: State, ids: [Text], day: Day, minute: Int) -> Bool {
  any outcome: Outcome {
    remains(db, day, outcome) and are_open(db, ids, day, outcome, minute)
  }
}

pub spec fn is_certain(db: State, ids: [Text], day: Day, minute: Int) -> Bool {
  may_work(db, ids, day, minute) and every outcome: Outcome {
    if remains(db, day, outcome) { are_open(db, ids, day, outcome, minute) }
  }
}

pub spec fn depends(db: State, ids: [Text], day: Day, minute: Int) -> Bool {
  may_work(db, ids, day, minute) and not is_certain(db, ids, day, minute)
}

// Whether this has just the certain times, and apart from them just the dependent ones, each with
// just the remaining dates under which it works.
pub spec fn is_answer(db: State, ids: [Text], day: Day, answer: Availability) -> Bool {
  answer.branches.all(branch => not branch.outcomes.is_empty())
    and every minute in 0..minutes_in_day {
      covers(answer.certain, minute) == is_certain(db, ids, day, minute)
        and covers(answer.uncertain, minute) == depends(db, ids, day, minute)
        and every outcome: Outcome {
          offers(answer.branches, outcome, minute)
            == (depends(db, ids, day, minute)
              and remains(db, day, outcome)
              and are_open(db, ids, day, outcome, minute))
        }
    }
}

// Nobody who comes at a certain time finds a door shut, however the nearest Ramadan turns out, and
// even if its dates have yet to be entered. This doesn't go by which year the code picks for a day.
pub proof fn no_wasted_trip(
  db: State,
  ids: [Text],
  day: Day,
  minute: Int,
  dates: Ramadan,
  actual: Outcome,
) {
  require db.is_valid() and is_certain(db, ids, day, minute)
  require db.ramadans.row(dates.year) is none or db.ramadans.row(dates.year) == dates
  require dates.is_possible(actual) and (day - actual.first).abs() <= 183
  claim every id in ids {
    db.offices.row(id) is not none
      and db.hours.row(id) is some(hours)
      and hours.schedule.is_open(day, actual, minute)
  }
}

// No time is offered, even as a dependent one, where something that it needs is missing.
pub proof fn nothing_is_guessed(db: State, ids: [Text], day: Day, minute: Int) {
  require db.is_valid() and may_work(db, ids, day, minute)
  claim calendar.earliest_day <= day <= calendar.latest_day
  claim every id in ids {
    db.offices.row(id) is not none and db.hours.row(id) is not none
  }

  claim every year: calendar.HijriYear {
    if calendar.may_affect(year, day) { db.ramadans.row(year) is not none }
  }
}

// The order of the offices makes no difference, and nor do repeats.
pub proof fn only_the_set_matters(db: State, ids: [Text], same: [Text]) {
  require every id: Text { ids.has(id) == same.has(id) }
  claim every day: Day {
    every outcome: Outcome {
      every minute: Int {
        are_open(db, ids, day, outcome, minute) == are_open(db, same, day, outcome, minute)
      }
    }
  }
}
