// What a visitor may be told, in terms of the saved rows. The claims in openings.stet, visits.stet
// and dates.stet are written with these definitions, and nothing here ever runs.
import ../share/availability { Availability, offers }
import ../share/calendar { Day }
import ../share/ramadan { Outcome, Ramadan }
import ../share/spans { covers, minutes_in_day }
import ./openings
import ./state { State }

// Whether this is a remaining possible date, for the Ramadan that decides the day's times. If its
// dates are missing there's none, unless the day is too far from it for them to matter.
pub spec fn remains(db: State, day: Day, outcome: Outcome) -> Bool {
  openings.year_for(db, day) is some(year) and match db.ramadans.row(year) {
    some(dates) => dates.is_possible(outcome)
    none => not calendar.may_affect(year, day) and outcome == openings.stand_in(year)
  }
}

// Whether the day is outside the years covered, or may be in a Ramadan or Eid with no dates.
pub spec fn promises_nothing(db: State, day: Day) -> Bool {
  year = calendar.year_ahead(day) else return true
  db.ramadans.row(year) is none and calendar.may_affect(year, day)
}

// This leaves out a row that opened on a day for which nothing is promised.
pub spec fn are_open(db: State, ids: [Text], day: Day, outcome: Outcome, minute: Int) -> Bool {
  counts_eve = Day.of(day - 1) is some(eve) and not promises_nothing(db, eve)
  not ids.is_empty() and every id in ids {
    db.hours.row(id) is some(hours) and hours.schedule.is_open(day, outcome, minute, counts_eve)
  }
}

// Whether the offices are all open under some remaining date.
pub spec fn may_work(db: State, ids: [Text], day: Day, minute: Int) -> Bool {
  any outcome: Outcome {
    remains(db, day, outcome) and are_open(db, ids, day, outcome, minute)
  }
}

pub spec fn is_certain(db: State, ids: [Text], day: Day, minute: Int) -> Bool {
  may_work(db, ids, day, minute) and every outcome: Outcome {
    if remains(db, day, outcome) { are_open(db, ids, day, outcome, minute) }
  }
}

pub spec fn depends(db: State, ids: [Text], day: Day, minute: Int) -> Bool {
  may_work(db, ids, day, minute) and not is_certain(db, ids, day, minute)
}

// Whether this has just the certain times, and apart from them just the dependent ones, each with
// just the remaining dates under which it works.
pub spec fn is_answer(db: State, ids: [Text], day: Day, answer: Availability) -> Bool {
  answer.branches.all(branch => not branch.outcomes.is_empty())
    and every minute in 0..minutes_in_day {
      covers(answer.certain, minute) == is_certain(db, ids, day, minute)
        and covers(answer.uncertain, minute) == depends(db, ids, day, minute)
        and every outcome: Outcome {
          offers(answer.branches, outcome, minute)
            == (depends(db, ids, day, minute)
              and remains(db, day, outcome)
              and are_open(db, ids, day, outcome, minute))
        }
    }
}

// Nobody who comes at a certain time finds a door shut, however the nearest Ramadan turns out, and
// even if its dates have yet to be entered. This doesn't go by which year the code picks for a day.
pub proof fn no_wasted_trip(
  db: State,
  ids: [Text],
  day: Day,
  minute: Int,
  dates: Ramadan,
  actual: Outcome,
) {
  require db.is_valid() and is_certain(db, ids, day, minute)
  require db.ramadans.row(dates.year) is none or db.ramadans.row(dates.year) == dates
  require dates.is_possible(actual) and (day - actual.first).abs() <= 183
  claim every id in ids {
    db.offices.row(id) is not none
      and db.hours.row(id) is some(hours)
      and hours.schedule.is_open(day, actual, minute, true)
  }
}

// Nor is any time withheld that holds however the nearest Ramadan turns out, after midnight too.
pub proof fn no_time_is_withheld(db: State, ids: [Text], day: Day, minute: Int, dates: Ramadan) {
  require db.is_valid() and db.ramadans.row(dates.year) == dates and not ids.is_empty()
  require calendar.earliest_day < day <= calendar.latest_day
  require (day - dates.first.earliest).abs() <= 183
  require every actual: Outcome {
    if dates.is_possible(actual) {
      every id in ids {
        db.hours.row(id) is some(hours) and hours.schedule.is_open(day, actual, minute, true)
      }
    }
  }

  claim is_certain(db, ids, day, minute)

  prove remains(db, day, openings.outcomes_for(db, day)[0])
  prove every outcome: Outcome {
    if remains(db, day, outcome) { are_open(db, ids, day, outcome, minute) }
  } by {
    prove dates.is_possible(dates.outcomes()[0]) by { ramadan.an_outcome_always_remains(dates) }
  }
}

// An office is never shown open on a day that's among its closures, as its own page gives them.
pub proof fn closed_all_day(db: State, ids: [Text], day: Day, outcome: Outcome, minute: Int) {
  require remains(db, day, outcome) and are_open(db, ids, day, outcome, minute)
  claim every id in ids {
    db.hours.row(id) is some(hours)
      and not hours.schedule.holidays.any(holiday => holiday.has(day))
      and not (hours.schedule.eid?.days(outcome) is some((from, through))
        and from <= day <= through)
  }
}

// No time is offered, even as a dependent one, where something that it needs is missing.
pub proof fn nothing_is_guessed(db: State, ids: [Text], day: Day, minute: Int) {
  require db.is_valid() and may_work(db, ids, day, minute)
  claim calendar.earliest_day <= day <= calendar.latest_day
  claim every id in ids {
    db.offices.row(id) is not none and db.hours.row(id) is not none
  }

  claim every year: calendar.HijriYear {
    if calendar.may_affect(year, day) { db.ramadans.row(year) is not none }
  }
}

// The order of the offices makes no difference, and nor do repeats.
pub proof fn only_the_set_matters(db: State, ids: [Text], same: [Text]) {
  require every id: Text { ids.has(id) == same.has(id) }
  claim every day: Day {
    every outcome: Outcome {
      every minute: Int {
        are_open(db, ids, day, outcome, minute) == are_open(db, same, day, outcome, minute)
      }
    }
  }
}
