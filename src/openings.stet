// Applies the rule in share/availability.stet to what's saved.
import ../share/availability { Availability }
import ../share/calendar { Day, HijriYear }
import ../share/ramadan { Outcome, Ramadan }
import ../share/schedule { Schedule }
import ../share/spans { covers, minutes_in_day }
import ./promises { are_open, remains }
import ./state { State }

// The year whose dates decide this day's times. That's the year ahead, except that an Eid closure
// can remove a row that runs into the day after it, when the next year is already ahead.
pub fn year_for(db: State, day: Day) -> HijriYear? {
  ahead = try calendar.year_ahead(day)
  eves_year = calendar.year_ahead(day - 1) else return ahead
  dates = db.ramadans.get(eves_year) else return ahead
  if day - 1 <= dates.last.latest + calendar.longest_eid { eves_year } else { ahead }
}

// This is none until that year's dates have been entered.
pub fn ramadan_for(db: State, day: Day) -> Ramadan? { db.ramadans.get(try year_for(db, day)) }

// This is empty if the day may be in a Ramadan or an Eid whose dates nobody has entered.
pub fn outcomes_for(db: State, day: Day) -> List<Outcome> {
  claim every outcome: Outcome { result.has(outcome) == remains(db, day, outcome) }
  claim result.is_empty() == promises.promises_nothing(db, day)
  claim if year_for(db, day) is some(year) and db.ramadans.row(year) is some(dates) {
    not result.is_empty()
      and every outcome: Outcome { result.has(outcome) == dates.is_possible(outcome) }
  }

  if ramadan_for(db, day) is some(dates) {
    proof ramadan.an_outcome_always_remains(dates)
    return dates.outcomes()
  }

  year = year_for(db, day) else return []
  if calendar.may_affect(year, day) { [] } else { [stand_in(year)] }
}

// On a day that's far from Ramadan, any one outcome will do for them all.
pub fn stand_in(year: HijriYear) -> Outcome {
  first = calendar.calculated_first_day(year)
  Outcome { first, last: first + 29 }
}

pub proof fn far_days_need_no_dates(
  schedule: Schedule,
  day: Day,
  dates: Ramadan,
  outcome: Outcome,
  counts_eve: Bool,
) {
  require dates.is_possible(outcome) and not calendar.may_affect(dates.year, day)
  require not (counts_eve and calendar.may_affect(dates.year, day - 1))
  claim every minute: Int {
    schedule.is_open(day, outcome, minute, counts_eve)
      == schedule.is_open(day, stand_in(dates.year), minute, counts_eve)
  }
}

pub fn together(db: State, office_ids: [Text], day: Day) -> Availability {
  claim promises.is_answer(db, office_ids, day, result)

  // A time is certain just when every chosen office is open under every remaining possible date.
  claim if year_for(db, day) is some(year) and db.ramadans.row(year) is some(dates) {
    every minute in 0..minutes_in_day {
      covers(result.certain, minute) == every outcome: Outcome {
        if dates.is_possible(outcome) { are_open(db, office_ids, day, outcome, minute) }
      }
    }
  }

  // Nobody is sent to the ministry on a day that may be in a Ramadan whose dates are missing.
  claim every year: HijriYear {
    if calendar.may_affect(year, day) and db.ramadans.row(year) is none {
      every minute in 0..minutes_in_day { not covers(result.certain, minute) }
    }
  }

  // Away from Ramadan, missing dates don't matter (`far_days_need_no_dates`).
  claim if year_for(db, day) is some(year)
      and db.ramadans.row(year) is none
      and not calendar.may_affect(year, day) {
    every minute in 0..minutes_in_day {
      covers(result.certain, minute) == are_open(db, office_ids, day, stand_in(year), minute)
    }
  }

  counts_eve = Day.of(day - 1) is some(eve) and not outcomes_for(db, eve).is_empty()
  schedules = office_ids.map(id => db.hours.get(id)?.schedule)
  prove every outcome: Outcome {
    every minute in 0..minutes_in_day {
      availability.all_open(schedules, day, outcome, minute, counts_eve)
        == are_open(db, office_ids, day, outcome, minute)
    }
  }

  availability.of(schedules, day, outcomes_for(db, day), counts_eve)
}
