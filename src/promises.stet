// What a visitor may be told, in terms of the saved rows. The claims in openings.stet, visits.stet,
// open_now.stet and dates.stet are written with these definitions, and nothing here ever runs.
import ../share/adha { Adha }
import ../share/availability { Availability, offers }
import ../share/calendar { Day }
import ../share/ministry { HoursInForce }
import ../share/ramadan { Outcome, Ramadan }
import ../share/schedule { YearOutcome }
import ../share/spans { covers, minutes_in_day }
import ./openings { stand_in }
import ./seasons
import ./state { State }

// Whether this is a remaining possible date, for the Eid al-Adha or the Ramadan that decides the
// day's times. If its dates are missing there's none, unless the day is too far from it for them to
// matter. No day is near both, so a stand-in does for the other (`no_wasted_trip`).
pub spec fn remains(db: State, day: Day, outcome: YearOutcome) -> Bool {
  season = seasons.of(db, day) else return false
  if season.is_near_adha {
    year = season.adha_year
    return match db.adhas.row(year) {
      some(dates) => dates.is_possible(outcome.adha) and outcome.ramadan == stand_in(year).ramadan
      none => not calendar.adha_may_affect(year, day) and outcome == stand_in(year)
    }
  }

  year = season.ramadan_year
  match db.ramadans.row(year) {
    some(dates) => dates.is_possible(outcome.ramadan) and outcome.adha == stand_in(year).adha
    none => not calendar.ramadan_may_affect(year, day) and outcome == stand_in(year)
  }
}

// Whether the day is outside the years covered, or may be in a Ramadan or near an Eid with no
// dates.
pub spec fn promises_nothing(db: State, day: Day) -> Bool {
  ramadan_year = calendar.ramadan_ahead(day) else return true
  adha_year = calendar.adha_ahead(day) else return true
  (db.ramadans.row(ramadan_year) is none and calendar.ramadan_may_affect(ramadan_year, day))
    or (db.adhas.row(adha_year) is none and calendar.adha_may_affect(adha_year, day))
}

// `adha` is the day of Eid al-Adha.
pub spec fn ministry_closes(db: State, id: Text, day: Day, adha: Day) -> Bool {
  any key: Text {
    db.closures.row(key) is some(it) and not it.exempt_ids.has(id) and it.period.closes(day, adha)
  }
}

// Whether the office is open by its saved hours, and the ministry has closed neither this day nor
// the one on which that row opened.
pub spec fn is_open(db: State, id: Text, day: Day, outcome: YearOutcome, minute: Int) -> Bool {
  is_open_same_day(db, id, day, outcome, minute)
    or (Day.of(day - 1) is some(eve)
      and not ministry_closes(db, id, eve, outcome.adha)
      and not ministry_closes(db, id, day, outcome.adha)
      and db.hours.row(id) is some(hours)
      and hours.schedule.is_open(day, outcome, minute))
}

// The same, by just the rows that open on this day.
pub spec fn is_open_same_day(
  db: State,
  id: Text,
  day: Day,
  outcome: YearOutcome,
  minute: Int,
) -> Bool {
  not ministry_closes(db, id, day, outcome.adha)
    and db.hours.row(id) is some(hours)
    and hours.schedule.is_open_same_day(day, outcome, minute)
}

// Whether these hours say just what's saved for the office. With none, it's never open.
pub spec fn are_hours_of(db: State, id: Text, hours: HoursInForce?) -> Bool {
  every day: Day {
    every outcome: YearOutcome {
      every minute: Int {
        (hours is some(it) and it.is_open(day, outcome, minute))
            == is_open(db, id, day, outcome, minute)
          and (hours is some(it) and it.is_open_same_day(day, outcome, minute))
            == is_open_same_day(db, id, day, outcome, minute)
      }
    }
  }
}

pub spec fn is_eve_promised(db: State, day: Day) -> Bool {
  Day.of(day - 1) is some(eve) and not promises_nothing(db, eve)
}

// This leaves out a row that opened on a day for which nothing is promised.
pub spec fn are_open(db: State, ids: [Text], day: Day, outcome: YearOutcome, minute: Int) -> Bool {
  not ids.is_empty() and every id in ids {
    is_open_same_day(db, id, day, outcome, minute)
      or (is_eve_promised(db, day) and is_open(db, id, day, outcome, minute))
  }
}

// Whether the offices are all open under some remaining date.
pub spec fn may_work(db: State, ids: [Text], day: Day, minute: Int) -> Bool {
  any outcome: YearOutcome {
    remains(db, day, outcome) and are_open(db, ids, day, outcome, minute)
  }
}

pub spec fn is_certain(db: State, ids: [Text], day: Day, minute: Int) -> Bool {
  may_work(db, ids, day, minute) and every outcome: YearOutcome {
    if remains(db, day, outcome) { are_open(db, ids, day, outcome, minute) }
  }
}

pub spec fn depends(db: State, ids: [Text], day: Day, minute: Int) -> Bool {
  may_work(db, ids, day, minute) and not is_certain(db, ids, day, minute)
}

// Whether this is a remaining possible date or, while those are missing, one that could be entered.
pub spec fn is_conceivable(db: State, day: Day, outcome: YearOutcome) -> Bool {
  if not promises_nothing(db, day) { return remains(db, day, outcome) }
  if calendar.adha_ahead(day) is some(year) and calendar.adha_may_affect(year, day) {
    return (outcome.adha - calendar.calculated_adha(year)).abs() <= 3
      and outcome.ramadan == stand_in(year).ramadan
  }

  calendar.ramadan_ahead(day) is some(year)
    and (outcome.ramadan.first - calendar.calculated_first_day(year)).abs() <= 3
    and 28 <= outcome.ramadan.last - outcome.ramadan.first <= 29
    and outcome.adha == stand_in(year).adha
}

// Whether the office is shut under all of those. This counts even a night that isn't promised.
pub spec fn is_shut(db: State, id: Text, day: Day, minute: Int) -> Bool {
  calendar.earliest_day <= day <= calendar.latest_day and every outcome: YearOutcome {
    if is_conceivable(db, day, outcome) { not is_open(db, id, day, outcome, minute) }
  }
}

// Whether this has just the certain times, and apart from them just the dependent ones, each with
// just the remaining dates under which it works.
pub spec fn is_answer(db: State, ids: [Text], day: Day, answer: Availability) -> Bool {
  answer.branches.all(branch => not branch.outcomes.is_empty())
    and every minute in 0..minutes_in_day {
      covers(answer.certain, minute) == is_certain(db, ids, day, minute)
        and covers(answer.uncertain, minute) == depends(db, ids, day, minute)
        and every outcome: YearOutcome {
          offers(answer.branches, outcome, minute)
            == (depends(db, ids, day, minute)
              and remains(db, day, outcome)
              and are_open(db, ids, day, outcome, minute))
        }
    }
}

// Whether two ways for the year to turn out are the same as far as this day can tell.
spec fn are_alike(day: Day, one: YearOutcome, other: YearOutcome) -> Bool {
  (one.ramadan == other.ramadan
      or (is_far_from(day, one.ramadan) and is_far_from(day, other.ramadan)))
    and (one.adha == other.adha
      or (is_far_from_adha(day, one.adha) and is_far_from_adha(day, other.adha)))
}

spec fn is_far_from(day: Day, month: Outcome) -> Bool {
  month.first <= month.last and (day < month.first or day > month.last + 15)
}

spec fn is_far_from_adha(day: Day, adha: Day) -> Bool { day < adha - 9 or day > adha + 10 }

proof fn alike_years_give_the_same_times(
  db: State,
  day: Day,
  one: YearOutcome,
  other: YearOutcome,
) {
  require are_alike(day, one, other)
  claim every id: Text {
    every minute: Int {
      is_open_same_day(db, id, day, one, minute) == is_open_same_day(db, id, day, other, minute)
    }
  }

  claim if Day.of(day - 1) is some(eve) and are_alike(eve, one, other) {
    every id: Text {
      every minute: Int {
        is_open(db, id, day, one, minute) == is_open(db, id, day, other, minute)
      }
    }
  }
}

// Nobody who comes at a certain time finds a door shut, however the nearest Ramadan and any Eid
// al-Adha within eleven months turn out, and even if their dates have yet to be entered. This
// doesn't go by which year the code picks for a day, or by its stand-ins.
pub proof fn no_wasted_trip(
  db: State,
  ids: [Text],
  day: Day,
  minute: Int,
  dates: Ramadan,
  adha: Adha,
  actual: YearOutcome,
) {
  require db.is_valid() and is_certain(db, ids, day, minute)
  require db.ramadans.row(dates.year) is none or db.ramadans.row(dates.year) == dates
  require db.adhas.row(adha.year) is none or db.adhas.row(adha.year) == adha
  require dates.is_possible(actual.ramadan) and (day - actual.ramadan.first).abs() <= 183
  require adha.is_possible(actual.adha) and (day - actual.adha).abs() <= 334
  claim every id in ids {
    db.offices.row(id) is not none and is_open(db, id, day, actual, minute)
  }

  // What actually happens is like one of the remaining outcomes.
  some_outcome = openings.outcomes_for(db, day)[0]
  season = seasons.of(db, day) else return
  like = if season.is_near_adha
      and season.adha_year == adha.year
      and db.adhas.row(adha.year) is not none {
    YearOutcome { ..some_outcome, adha: actual.adha }
  } else if not season.is_near_adha
      and season.ramadan_year == dates.year
      and db.ramadans.row(dates.year) is not none {
    YearOutcome { ..some_outcome, ramadan: actual.ramadan }
  } else {
    some_outcome
  }

  prove like.adha == actual.adha
    or (is_far_from_adha(day, actual.adha) and is_far_from_adha(day, like.adha))
  prove like.ramadan == actual.ramadan
    or (is_far_from(day, actual.ramadan) and is_far_from(day, like.ramadan))
  prove remains(db, day, like) and are_open(db, ids, day, like, minute)
  alike_years_give_the_same_times(db, day, like, actual)
}

// Nor is anyone told that an office is closed when it turns out to be open.
pub proof fn nobody_is_turned_away(
  db: State,
  id: Text,
  day: Day,
  minute: Int,
  dates: Ramadan,
  adha: Adha,
  actual: YearOutcome,
) {
  require db.is_valid() and is_shut(db, id, day, minute)
  require db.ramadans.row(dates.year) is none or db.ramadans.row(dates.year) == dates
  require db.adhas.row(adha.year) is none or db.adhas.row(adha.year) == adha
  require dates.is_possible(actual.ramadan) and (day - actual.ramadan.first).abs() <= 183
  require adha.is_possible(actual.adha) and (day - actual.adha).abs() <= 334
  claim not is_open(db, id, day, actual, minute)

  some_outcome = openings.conceivable(db, day)[0]
  with_adha = YearOutcome { ..some_outcome, adha: actual.adha }
  with_ramadan = YearOutcome { ..some_outcome, ramadan: actual.ramadan }
  like = if is_conceivable(db, day, with_adha) and seasons.of(db, day)?.is_near_adha == true {
    with_adha
  } else if is_conceivable(db, day, with_ramadan) {
    with_ramadan
  } else {
    some_outcome
  }

  prove is_conceivable(db, day, like) and not is_open(db, id, day, like, minute)
  prove like.adha == actual.adha
    or (is_far_from_adha(day, actual.adha)
      and is_far_from_adha(day, like.adha)
      and is_far_from_adha(day - 1, like.adha))
  prove like.ramadan == actual.ramadan
    or (is_far_from(day, actual.ramadan)
      and is_far_from(day, like.ramadan)
      and is_far_from(day - 1, like.ramadan))
}

// Nor is any time withheld that holds however they turn out, after midnight too. Only the dates
// that the day is near need to have been entered.
pub proof fn no_time_is_withheld(
  db: State,
  ids: [Text],
  day: Day,
  minute: Int,
  dates: Ramadan,
  adha: Adha,
) {
  require db.is_valid() and not ids.is_empty()
  require db.ramadans.row(dates.year) == dates
    or not (calendar.ramadan_may_affect(dates.year, day)
      or calendar.ramadan_may_affect(dates.year, day - 1))
  require db.adhas.row(adha.year) == adha
    or not (calendar.adha_may_affect(adha.year, day)
      or calendar.adha_may_affect(adha.year, day - 1))
  require calendar.earliest_day < day <= calendar.latest_day
  require (day - dates.first.earliest).abs() <= 183 and (day - adha.possible.earliest).abs() <= 334
  require every actual: YearOutcome {
    if dates.is_possible(actual.ramadan) and adha.is_possible(actual.adha) {
      every id in ids { is_open(db, id, day, actual, minute) }
    }
  }

  claim is_certain(db, ids, day, minute)

  prove remains(db, day, openings.outcomes_for(db, day)[0])
  prove every outcome: YearOutcome {
    if remains(db, day, outcome) { are_open(db, ids, day, outcome, minute) }
  } by {
    prove dates.is_possible(dates.outcomes()[0]) by { ramadan.an_outcome_always_remains(dates) }
    like = YearOutcome {
      ramadan: if dates.is_possible(outcome.ramadan) {
        outcome.ramadan
      } else {
        dates.outcomes()[0]
      },
      adha: if adha.is_possible(outcome.adha) { outcome.adha } else { adha.remaining().earliest },
    }

    prove not promises_nothing(db, day - 1)
    prove every id in ids { is_open(db, id, day, like, minute) }
    alike_years_give_the_same_times(db, day, like, outcome)
  }
}

// An office is never shown open on a day that's among its closures, as its own page gives them.
pub proof fn closed_all_day(db: State, ids: [Text], day: Day, outcome: YearOutcome, minute: Int) {
  require remains(db, day, outcome) and are_open(db, ids, day, outcome, minute)
  claim every id in ids {
    db.hours.row(id) is some(hours)
      and not hours.schedule.holidays.any(holiday => holiday.has(day))
      and not (hours.schedule.eid?.days(outcome.ramadan) is some((from, through))
        and from <= day <= through)
      and not (hours.schedule.adha?.days(outcome.adha) is some((from, through))
        and from <= day <= through)
  }

  claim every id in ids {
    every key: Text {
      if db.closures.row(key) is some(closure) and closure.applies_to(id) {
        not closure.period.has(day, outcome.adha)
      }
    }
  }
}

// No time is offered, even as a dependent one, where something that it needs is missing.
pub proof fn nothing_is_guessed(db: State, ids: [Text], day: Day, minute: Int) {
  require db.is_valid() and may_work(db, ids, day, minute)
  claim calendar.earliest_day <= day <= calendar.latest_day
  claim every id in ids {
    db.offices.row(id) is not none and db.hours.row(id) is not none
  }

  claim every year: calendar.HijriYear {
    if calendar.ramadan_may_affect(year, day) { db.ramadans.row(year) is not none }
  }

  claim every year: calendar.HijriYear {
    if calendar.adha_may_affect(year, day) { db.adhas.row(year) is not none }
  }
}

// The order of the offices makes no difference, and nor do repeats.
pub proof fn only_the_set_matters(db: State, ids: [Text], same: [Text]) {
  require every id: Text { ids.has(id) == same.has(id) }
  claim every day: Day {
    every outcome: YearOutcome {
      every minute: Int {
        are_open(db, ids, day, outcome, minute) == are_open(db, same, day, outcome, minute)
      }
    }
  }
}

// A change that only rules out some of the possible dates takes away no certain time.
pub proof fn narrowing_keeps_certain_times(before: State, after: State) {
  require identical(after.hours, before.hours) and identical(after.closures, before.closures)
  require every day: Day {
    promises_nothing(after, day) == promises_nothing(before, day) and every outcome: YearOutcome {
      if remains(after, day, outcome) { remains(before, day, outcome) }
    }
  }

  claim every ids: List<Text> {
    every day: Day {
      every minute: Int {
        if is_certain(before, ids, day, minute) { is_certain(after, ids, day, minute) }
      }
    }
  }

  prove every ids: List<Text> {
    every day: Day {
      every minute: Int {
        if is_certain(before, ids, day, minute) { is_certain(after, ids, day, minute) }
      }
    }
  } by {
    prove every outcome: YearOutcome {
      are_open(after, ids, day, outcome, minute) == are_open(before, ids, day, outcome, minute)
    }

    prove remains(after, day, openings.outcomes_for(after, day)[0])
  }
}
