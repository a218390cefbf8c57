// Whether each office is open now, and when that next changes. These queries are apart from the
// directory's, since a page runs one that takes `now` again every 2 seconds.
import server/backend { Now }
import ../share/calendar { Day }
import ../share/conditions { Condition }
import ../share/ministry { HoursInForce }
import ../share/spans { Span, covers, minutes_in_day }
import ./openings
import ./state { State }

// How many days after today to look for an opening.
const days_to_search = 60

pub type MinuteOfDay = Int where 0 <= it < minutes_in_day

// A minute on Riyadh's clock.
pub data When { day: Day, minute: MinuteOfDay }

pub type Status =
  | open  // for over 24 hours
  | open_until(When)
  | open_until_at_least(When)
  | closed  // for all of the days searched
  | opens(When)
  | opens_by(When)  // or sooner, under some of the remaining dates
  | opening_unknown
  | open_if(Condition)
  | unknown

// The page words a time by this `today`, since the reader's clock may be wrong.
pub data Line { key id: Text, today: Day, status: Status }

// This leaves out the offices that have no published hours.
export query list(db: State, now: Now) -> List<Line> by anyone {
  db.hours.all().keys().filter_map(id => line(db, id, now))
}

export query one(db: State, now: Now, id: Text) -> Line? by anyone { line(db, id, now) }

fn line(db: State, id: Text, now: Moment) -> Line? {
  hours = try openings.hours_in_force(db, id)
  today = calendar.riyadh_day(now)
  Line {
    id,
    today,
    status: status(db, hours, When { day: today, minute: calendar.riyadh_minute(now) }),
  }
}

fn status(db: State, hours: HoursInForce, now: When) -> Status {
  if Kind.certain.has(db, hours, now) {
    until = Kind.not_certain.first(db, hours, now, now.day + 1) else return :open
    if until.day > now.day and until.minute > now.minute { return :open }
    return if Kind.possible.has(db, hours, until) {
      :open_until_at_least(until)
    } else {
      :open_until(until)
    }
  }

  last_day = now.day + days_to_search
  soonest = Kind.possible.first(db, hours, now, last_day) else return :closed
  if Kind.certain.has(db, hours, soonest) { return :opens(soonest) }

  // With no remaining date under which it's open then, nothing is promised for that time.
  (remaining, counts_eve) = (openings.outcomes_for(db, soonest.day), promises_eve(db, soonest.day))
  needed = remaining.filter(it => covers(hours.hours(soonest.day, it, counts_eve), soonest.minute))
  if needed.is_empty() {
    return if soonest == now { :unknown } else { :opening_unknown }
  }

  if soonest == now { return :open_if(conditions.picking_out(needed, remaining)) }
  :opens_by(Kind.certain.first(db, hours, now, last_day) else return :opening_unknown)
}

// An office's time is `possible` unless it's shut then under every date that remains or could be
// entered.
type Kind = certain | not_certain | possible

fn Kind.has(self, db: State, hours: HoursInForce, when: When) -> Bool {
  covers(@times(db, hours, when.day), when.minute)
}

// The first minute of this kind that isn't before `from`, or after the last day.
fn Kind.first(self, db: State, hours: HoursInForce, from: When, last_day: Int) -> When? {
  for number in from.day..=last_day {
    day = try Day.of(number)
    passed = if day == from.day { from.minute } else { 0 }
    if spans.first_covered(@times(db, hours, day), passed) is some(minute) {
      return When { day, minute }
    }
  }

  none
}

fn Kind.times(self, db: State, hours: HoursInForce, day: Day) -> List<Span> {
  match self {
    :certain => certain_times(db, hours, day)
    :not_certain => {
      certain = certain_times(db, hours, day)
      spans.spans_where(minute => not covers(certain, minute))
    }
    :possible => {
      outcomes = openings.conceivable(db, day)
      if outcomes.is_empty() { return [whole_day] }
      outcomes.flat_map(outcome => hours.hours(day, outcome, true))
    }
  }
}

const whole_day = Span { from: 0, until: minutes_in_day }

// `openings.together` has these too, but it's too slow to call for 61 days of every office.
fn certain_times(db: State, hours: HoursInForce, day: Day) -> List<Span> {
  (outcomes, counts_eve) = (openings.outcomes_for(db, day), promises_eve(db, day))
  if outcomes.is_empty() { return [] }
  var certain: List<Span> = [whole_day]
  for outcome in outcomes {
    certain = spans.intersection(certain, hours.hours(day, outcome, counts_eve))
  }

  certain
}

fn promises_eve(db: State, day: Day) -> Bool {
  Day.of(day - 1) is some(eve) and not openings.outcomes_for(db, eve).is_empty()
}
