// Applies the rule in share/availability.stet to what's saved.
import server/store
import ../share/adha { Adha }
import ../share/availability { Availability, Prospect }
import ../share/calendar { Day, HijriYear, Range }
import ../share/ministry { HoursInForce, Period }
import ../share/ramadan { Outcome, Ramadan }
import ../share/schedule { Schedule, YearOutcome }
import ../share/spans { covers, minutes_in_day }
import ./promises { are_open, remains }
import ./seasons
import ./state { State }

// Each of these is none until that year's dates have been entered.
pub fn ramadan_for(db: State, day: Day) -> Ramadan? {
  db.ramadans.get((try seasons.of(db, day)).ramadan_year)
}

pub fn adha_for(db: State, day: Day) -> Adha? { db.adhas.get((try seasons.of(db, day)).adha_year) }

// This is empty if the day may be in a Ramadan or near an Eid whose dates nobody has entered.
pub fn outcomes_for(db: State, day: Day) -> List<YearOutcome> {
  claim every outcome: YearOutcome { result.has(outcome) == remains(db, day, outcome) }
  claim result.is_empty() == promises.promises_nothing(db, day)

  season = seasons.of(db, day) else return []
  if season.is_near_adha {
    year = season.adha_year
    if db.adhas.get(year) is some(dates) {
      return availability.with_ramadan_as(stand_in(year).ramadan, dates)
    }

    return if calendar.adha_may_affect(year, day) { [] } else { [stand_in(year)] }
  }

  year = season.ramadan_year
  if db.ramadans.get(year) is some(dates) {
    return availability.with_adha_on(stand_in(year).adha, dates)
  }

  if calendar.ramadan_may_affect(year, day) { [] } else { [stand_in(year)] }
}

pub fn prospect_for(db: State, day: Day) -> Prospect {
  Prospect {
    day,
    outcomes: outcomes_for(db, day),
    is_eve_promised: Day.of(day - 1) is some(eve) and not outcomes_for(db, eve).is_empty(),
  }
}

// The remaining possible dates or, while those are missing, all that could be entered.
pub fn conceivable(db: State, day: Day) -> List<YearOutcome> {
  claim every outcome: YearOutcome {
    result.has(outcome) == promises.is_conceivable(db, day, outcome)
  }

  claim result.is_empty() == not (calendar.earliest_day <= day <= calendar.latest_day)

  remaining = outcomes_for(db, day)
  if not remaining.is_empty() { return remaining }
  season = seasons.of(db, day) else return []
  if season.is_near_adha {
    year = season.adha_year
    possible = around(calendar.calculated_adha(year))
    return availability.with_ramadan_as(stand_in(year).ramadan, Adha { year, possible })
  }

  year = season.ramadan_year
  first = around(calendar.calculated_first_day(year))
  last = Range { earliest: first.earliest + 28, latest: first.latest + 29 }
  availability.with_adha_on(stand_in(year).adha, Ramadan { year, first, last })
}

fn around(day: Day) -> Range {
  Range { earliest: day - calendar.sighting_margin, latest: day + calendar.sighting_margin }
}

// On a day that's far from Ramadan, any one outcome of it will do for them all. So it is with Eid
// al-Adha.
pub fn stand_in(year: HijriYear) -> YearOutcome {
  first = calendar.calculated_first_day(year)
  YearOutcome { ramadan: Outcome { first, last: first + 29 }, adha: calendar.calculated_adha(year) }
}

// `no_time_is_withheld` says nothing of the day after one for which nothing is promised. This adds
// that the stand-in gives an office the right rows of its own on that day too.
pub proof fn far_days_need_no_dates(
  schedule: Schedule,
  day: Day,
  dates: Ramadan,
  outcome: YearOutcome,
) {
  require dates.is_possible(outcome.ramadan) and not calendar.ramadan_may_affect(dates.year, day)

  spec stood_in = YearOutcome { ..outcome, ramadan: stand_in(dates.year).ramadan }
  claim every minute: Int {
    schedule.is_open_same_day(day, outcome, minute)
      == schedule.is_open_same_day(day, stood_in, minute)
  }

  claim if not calendar.ramadan_may_affect(dates.year, day - 1) {
    every minute: Int {
      schedule.is_open(day, outcome, minute) == schedule.is_open(day, stood_in, minute)
    }
  }
}

// This is none until the office has published its hours.
pub fn hours_in_force(db: State, id: Text) -> HoursInForce? {
  claim promises.are_hours_of(db, id, result)

  hours = try db.hours.get(id)
  HoursInForce { own: hours.schedule, closed: ministry_periods(db, id) }
}

// The panics that are let off here and in visits.stet are the store's own checks on any walk.
fn ministry_periods(db: State, id: Text) -> List<Period> {
  claim never panics except [store.panic_too_many_rows, store.panic_key_has_wrong_type]
  claim every period: Period {
    result.has(period) == any key: Text {
      db.closures.row(key) is some(it) and it.applies_to(id) and it.period == period
    }
  }

  // `get` would copy each closure's list of exempt offices.
  db.closures.keys_in(:all).filter_map(key => {
    try db.closures.read(key, it => if it.applies_to(id) { some(it.period) } else { none })
  })
}

// The times when these offices are all open.
pub fn together(db: State, office_ids: [Text], day: Day) -> Availability {
  claim promises.is_answer(db, office_ids, day, result)

  prospect = prospect_for(db, day)
  schedules = office_ids.map(id => hours_in_force(db, id))
  open = availability.of(schedules, prospect)
  prove every outcome: YearOutcome {
    every minute in 0..minutes_in_day {
      availability.all_open(schedules, prospect, outcome, minute)
        == are_open(db, office_ids, day, outcome, minute)
    }
  }

  // These steps aren't needed, but without them the proof only passes after a long search.
  prove every minute in 0..minutes_in_day {
    promises.may_work(db, office_ids, day, minute)
      == any outcome in prospect.outcomes { are_open(db, office_ids, day, outcome, minute) }
  }

  prove every minute in 0..minutes_in_day {
    covers(open.certain, minute) == promises.is_certain(db, office_ids, day, minute)
  }

  open
}
