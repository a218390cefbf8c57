// What a visitor asks: when the offices that they need are all open.
import calls
import time { Date, YearMonth }
import server/backend { Now }
import server/store
import ../share/adha { Adha }
import ../share/availability { Availability, most_offices }
import ../share/calendar { Day }
import ../share/profile { Profile }
import ../share/ramadan { Outcome, Ramadan }
import ../share/schedule { Regime, YearOutcome }
import ../share/spans { covers, minutes_in_day }
import ./openings
import ./promises { depends, is_answer, is_certain, remains }
import ./reasons { Shut }
import ./seasons
import ./state { State }

// How many days ahead to look for another day with a certain time.
const days_to_search = 60

// One office's day. It has no profile if it has left the directory, and no regimes if its hours or
// the dates that decide the day aren't known.
pub data OfficeDay {
  key id: Text,
  profile: Profile?,
  open: Availability,
  regimes: List<Regime>,
  has_hours: Bool,
}

pub data Plan {
  day: Day,
  ramadan: Ramadan?,
  adha: Adha?,
  outcomes: List<YearOutcome>,
  together: Availability,
  chosen: List<OfficeDay>,
  others: List<OfficeDay>,
  shut: List<Shut>,  // those of the chosen offices that a closure shuts, or may
  next_certain_day: Day?,
}

// With no date, the plan is for today.
export query plan(db: State, now: Now, date: Date?, office_ids: List<Text>) -> Plan by anyone {
  claim succeeds == (office_ids.size <= 30)
  claim if succeeds {
    result.day == if date is some(asked) { asked.day_number() } else { calendar.riyadh_day(now) }
      and is_answer(db, office_ids, result.day, result.together)
      and is_next_certain_day(db, office_ids, result.day, now, result.next_certain_day)
  }

  // The page words each dependent time's condition from these.
  claim if succeeds {
    every outcome: YearOutcome {
      result.outcomes.has(outcome) == remains(db, result.day, outcome)
    }
  }

  claim if succeeds and seasons.of(db, result.day) is some(season) {
    result.ramadan == db.ramadans.row(season.ramadan_year)
      and result.adha == db.adhas.row(season.adha_year)
  }

  // The chart has a row for each chosen office and for each other one, with that office's times.
  claim if succeeds {
    every id: Text {
      result.chosen.any(it => it.id == id) == office_ids.has(id)
        and result.others.any(it => it.id == id)
          == (db.offices.row(id) is not none and not office_ids.has(id))
    }
  }

  claim if succeeds {
    result.chosen.all(it => it.is_right(db, result.day))
      and result.others.all(it => it.is_right(db, result.day))
  }

  day = date?.day_number() else calendar.riyadh_day(now)
  chosen = checked(office_ids)
  proof promises.only_the_set_matters(db, chosen, office_ids)
  listed = listed_ids(db)
  others = listed.filter(id => not chosen.has(id))
  together = openings.together(db, chosen, day)
  Plan {
    day,
    ramadan: openings.ramadan_for(db, day),
    adha: openings.adha_for(db, day),
    outcomes: openings.outcomes_for(db, day),
    chosen: chosen.map(id => office_day(db, id, day)),
    others: others.map(id => office_day(db, id, day)),
    shut: if together.certain.is_empty() {
      reasons.shut_among(db, chosen.filter(id => listed.has(id)), day)
    } else {
      []
    },
    together,
    next_certain_day: next_certain_day(db, chosen, day, now),
  }
}

spec fn OfficeDay.is_right(self, db: State, day: Day) -> Bool {
  is_answer(db, [@id], day, @open)
    and @profile == db.offices.row(@id)?.profile
    and @has_hours == (db.hours.row(@id) is not none)
}

// Whether this is the first day after the planned one with a certain minute that hasn't passed. It
// may be none only if there's no such day among the next 60.
spec fn is_next_certain_day(db: State, ids: [Text], planned: Day, now: Moment, next: Day?) -> Bool {
  from = max(planned + 1, calendar.riyadh_day(now))
  (if next is some(found) { found >= from and has_time_left(db, ids, found, now) })
    and every day: Day {
      if from <= day < (next else from + 60) { not has_time_left(db, ids, day, now) }
    }
}

spec fn has_time_left(db: State, ids: [Text], day: Day, now: Moment) -> Bool {
  any minute in 0..minutes_in_day {
    is_certain(db, ids, day, minute)
      and (day, minute) >= (calendar.riyadh_day(now), calendar.riyadh_minute(now))
  }
}

// A day is `partly` certain if it has both certain times and ones that depend on an announcement.
pub type Outlook = certain | partly | depends | closed | unknown

pub type Landmark = possible_first | first | possible_eid | eid | possible_adha | adha

pub data CalendarDay { key day: Day, outlook: Outlook, landmark: Landmark? }

export query month(
  db: State,
  shown: YearMonth,
  office_ids: List<Text>,
) -> List<CalendarDay> by anyone {
  claim succeeds == (office_ids.size <= 30)
  claim if succeeds {
    result.size == shown.last_day().day and every i, it in result {
      it.day == shown.first_day().day_number() + i
        and it.outlook.fits(db, office_ids, it.day)
        and is_landmark(db, it.day, it.landmark)
    }
  }

  chosen = checked(office_ids)
  proof promises.only_the_set_matters(db, chosen, office_ids)
  prove every day: Day {
    every it: Outlook { it.fits(db, chosen, day) == it.fits(db, office_ids, day) }
  }

  shown.first_day()
    .through(shown.last_day())
    .map(date => calendar_day(db, chosen, date.day_number()))
}

spec fn Outlook.fits(self, db: State, ids: [Text], day: Day) -> Bool {
  has_certain = any minute in 0..minutes_in_day { is_certain(db, ids, day, minute) }
  has_dependent = any minute in 0..minutes_in_day { depends(db, ids, day, minute) }
  is_known = (any outcome: YearOutcome { remains(db, day, outcome) })
    and every id in ids { db.hours.row(id) is not none }

  match self {
    :certain => has_certain and not has_dependent
    :partly => has_certain and has_dependent
    :depends => has_dependent and not has_certain
    :closed => is_known and not has_certain and not has_dependent
    :unknown => not is_known
  }
}

// A day is only marked without a "may" if the coordinator has confirmed it.
spec fn is_landmark(db: State, day: Day, landmark: Landmark?) -> Bool {
  if seasons.of(db, day) is some(season)
      and season.is_near_adha
      and db.adhas.row(season.adha_year) is some(adha) {
    if not adha.is_possible(day) { return landmark is none }
    return if adha.confirmed is none {
      landmark is some(:possible_adha)
    } else {
      landmark is some(:adha)
    }
  }

  year = calendar.ramadan_ahead(day) else return landmark is none
  dates = db.ramadans.row(year) else return landmark is none
  may_begin = any outcome: Outcome { dates.is_possible(outcome) and outcome.first == day }
  may_be_eid = any outcome: Outcome { dates.is_possible(outcome) and outcome.last + 1 == day }
  match landmark {
    some(:first) => may_begin and dates.confirmed is not :neither
    some(:possible_first) => may_begin and dates.confirmed is :neither
    some(:eid) => may_be_eid and dates.confirmed is :both(_)
    some(:possible_eid) => may_be_eid and dates.confirmed is not :both(_)
    some(:possible_adha | :adha) => false
    none => not may_begin and not may_be_eid
  }
}

// The claim lets privacy.stet see that a plan depends on the offices' ids, and not their editors.
fn listed_ids(db: State) -> List<Text> {
  claim if succeeds {
    identical(result, db.offices.entries().map(row => copy row.0))
  }

  db.offices.all().keys()
}

// Drops any repeats.
fn checked(office_ids: [Text]) -> List<Text> {
  claim succeeds == (office_ids.size <= most_offices)
  claim if succeeds {
    every id: Text { result.has(id) == office_ids.has(id) }
  }

  if office_ids.size > most_offices { fail calls.invalid("Choose up to 30 offices for one visit.") }
  var chosen = List<Text>()
  for id in office_ids {
    if not chosen.has(id) { chosen.push(id) }
  }

  chosen
}

fn office_day(db: State, id: Text, day: Day) -> OfficeDay {
  claim never panics except [store.panic_too_many_rows, store.panic_key_has_wrong_type]
  claim result.id == id and result.is_right(db, day)

  var regimes = List<Regime>()
  if openings.hours_in_force(db, id) is some(hours) {
    possible = openings.outcomes_for(db, day).map(outcome => hours.regime(day, outcome))
    regimes = Regime.all.filter(regime => possible.has(regime))
  }

  OfficeDay {
    id,
    profile: db.offices.get(id)?.profile,
    open: openings.together(db, [id], day),
    regimes,
    has_hours: db.hours.has(id),
  }
}

// The first day after this one that has a certain time which hasn't passed.
fn next_certain_day(db: State, chosen: [Text], after: Day, now: Moment) -> Day? {
  claim never panics except [store.panic_too_many_rows, store.panic_key_has_wrong_type]
  claim is_next_certain_day(db, chosen, after, now, result)

  if chosen.is_empty() { return none }
  today = calendar.riyadh_day(now)
  for ahead in 0..days_to_search {
    day = try Day.of(max(after + 1, today) + ahead)
    if can_still_visit(db, chosen, day, now) { return day }
  }

  none
}

fn can_still_visit(db: State, chosen: [Text], day: Day, now: Moment) -> Bool {
  proved require day >= calendar.riyadh_day(now)
  claim result == has_time_left(db, chosen, day, now)

  passed = if day == calendar.riyadh_day(now) { calendar.riyadh_minute(now) } else { 0 }
  certain = openings.together(db, chosen, day).certain
  prove every span in certain { covers(certain, span.until - 1) }
  certain.any(span => span.until > passed)
}

fn calendar_day(db: State, chosen: [Text], day: Day) -> CalendarDay {
  claim never panics except [store.panic_too_many_rows, store.panic_key_has_wrong_type]
  claim result.day == day
    and result.outlook.fits(db, chosen, day)
    and is_landmark(db, day, result.landmark)

  open = openings.together(db, chosen, day)
  proof spans.empty_if_nothing_is_covered(open.certain)
  proof spans.empty_if_nothing_is_covered(open.uncertain)
  is_known = not openings.outcomes_for(db, day).is_empty() and chosen.all(id => db.hours.has(id))
  CalendarDay {
    day,
    outlook: outlook(is_known, not open.certain.is_empty(), not open.uncertain.is_empty()),
    landmark: landmark(db, day),
  }
}

fn landmark(db: State, day: Day) -> Landmark? {
  claim is_landmark(db, day, result)

  season = try seasons.of(db, day)
  if season.is_near_adha and db.adhas.get(season.adha_year) is some(adha) {
    if adha.confirmed == day { return :adha }
    return if adha.remaining().has(day) { :possible_adha } else { none }
  }

  dates = try db.ramadans.get(season.ramadan_year)
  proof ramadan.an_outcome_always_remains(dates)
  if dates.confirmed_day(:first) == day { return :first }
  if dates.confirmed_day(:last) is some(last) and last + 1 == day { return :eid }
  if dates.outcomes().any(outcome => outcome.first == day) { return :possible_first }
  if dates.outcomes().any(outcome => outcome.last + 1 == day) { :possible_eid } else { none }
}

table outlook(is_known: Bool, has_certain: Bool, has_uncertain: Bool) -> Outlook {
  false | _     | _     => :unknown
  true  | true  | false => :certain
  true  | true  | true  => :partly
  true  | false | true  => :depends
  true  | false | false => :closed
}
