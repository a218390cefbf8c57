// What a visitor asks: when the offices that they need are all open.
import calls
import time { Date, YearMonth }
import server/backend { Now }
import ../share/availability { Availability }
import ../share/calendar { Day }
import ../share/profile { Profile }
import ../share/ramadan { Outcome, Ramadan }
import ../share/schedule { Regime }
import ./openings
import ./state { State }

// This bounds the work that one call can ask for.
const most_offices = 30

// How many days ahead to look for another day with a certain time.
const days_to_search = 60

// One office's day. It has no profile if it has left the directory, and no regimes if its hours or
// Ramadan's dates aren't known.
pub data OfficeDay {
  key id: Text,
  profile: Profile?,
  open: Availability,
  regimes: List<Regime>,
  has_hours: Bool,
}

pub data Plan {
  day: Day,
  ramadan: Ramadan?,
  outcomes: List<Outcome>,
  together: Availability,
  chosen: List<OfficeDay>,
  others: List<OfficeDay>,
  next_certain_day: Day?,
}

// With no date, the plan is for today.
export query plan(db: State, now: Now, date: Date?, office_ids: List<Text>) -> Plan by anyone {
  day = date?.day_number() else calendar.riyadh_day(now)
  chosen = checked(office_ids)
  others = db.offices.all().keys().filter(id => not chosen.has(id))
  Plan {
    day,
    ramadan: openings.ramadan_for(db, day),
    outcomes: openings.outcomes_for(db, day),
    together: openings.together(db, chosen, day),
    chosen: chosen.map(id => office_day(db, id, day)),
    others: others.map(id => office_day(db, id, day)),
    next_certain_day: next_certain_day(db, chosen, day, now),
  }
}

// A day is `partly` certain if it has both certain times and ones that depend on an announcement.
pub type Outlook = certain | partly | depends | closed | unknown

pub type Landmark = possible_first | first | possible_eid | eid

pub data CalendarDay { key day: Day, outlook: Outlook, landmark: Landmark? }

export query month(
  db: State,
  shown: YearMonth,
  office_ids: List<Text>,
) -> List<CalendarDay> by anyone {
  chosen = checked(office_ids)
  shown.first_day()
    .through(shown.last_day())
    .map(date => calendar_day(db, chosen, date.day_number()))
}

// Drops any repeats.
fn checked(office_ids: [Text]) -> List<Text> {
  claim if succeeds {
    every id: Text { result.has(id) == office_ids.has(id) }
  }

  if office_ids.size > most_offices { fail calls.invalid("Choose up to 30 offices for one visit.") }
  var chosen = List<Text>()
  for id in office_ids {
    if not chosen.has(id) { chosen.push(id) }
  }

  chosen
}

fn office_day(db: State, id: Text, day: Day) -> OfficeDay {
  var regimes = List<Regime>()
  if db.hours.get(id) is some(hours) {
    possible = openings.outcomes_for(db, day).map(outcome => hours.schedule.regime(day, outcome))
    regimes = Regime.all.filter(regime => possible.has(regime))
  }

  OfficeDay {
    id,
    profile: db.offices.get(id)?.profile,
    open: openings.together(db, [id], day),
    regimes,
    has_hours: db.hours.has(id),
  }
}

// The first day after this one that has a certain time which hasn't passed.
fn next_certain_day(db: State, chosen: [Text], after: Day, now: Moment) -> Day? {
  if chosen.is_empty() { return none }
  today = calendar.riyadh_day(now)
  for ahead in 0..days_to_search {
    day = try Day.of(max(after + 1, today) + ahead)
    passed = if day == today { calendar.riyadh_minute(now) } else { 0 }
    if openings.together(db, chosen, day).certain.any(span => span.until > passed) { return day }
  }

  none
}

fn calendar_day(db: State, chosen: [Text], day: Day) -> CalendarDay {
  open = openings.together(db, chosen, day)
  is_known = not openings.outcomes_for(db, day).is_empty() and chosen.all(id => db.hours.has(id))
  CalendarDay {
    day,
    outlook: outlook(is_known, not open.certain.is_empty(), not open.uncertain.is_empty()),
    landmark: landmark(db, day),
  }
}

fn landmark(db: State, day: Day) -> Landmark? {
  dates = try openings.ramadan_for(db, day)
  if dates.confirmed_day(:first) == day { return :first }
  if dates.confirmed_day(:last) is some(last) and last + 1 == day { return :eid }
  if dates.outcomes().any(outcome => outcome.first == day) { return :possible_first }
  if dates.outcomes().any(outcome => outcome.last + 1 == day) { :possible_eid } else { none }
}

table outlook(is_known: Bool, has_certain: Bool, has_uncertain: Bool) -> Outlook {
  false | _     | _     => :unknown
  true  | true  | false => :certain
  true  | true  | true  => :partly
  true  | false | true  => :depends
  true  | false | false => :closed
}
