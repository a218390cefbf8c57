// Whether each office is open now, and when that next changes. These queries are apart from the
// directory's, since a page runs one that takes `now` again every 2 seconds.
import server/backend { Now }
import ../share/calendar { Day }
import ../share/conditions { Condition }
import ../share/ministry { HoursInForce }
import ../share/schedule { YearOutcome }
import ../share/spans { Span, covers, minutes_in_day }
import ./openings
import ./promises
import ./state { State }

// How many days after today to look for an opening.
const days_to_search = 60

pub type MinuteOfDay = Int where 0 <= it < minutes_in_day

// A minute on Riyadh's clock.
pub data When { day: Day, minute: MinuteOfDay }

pub type Status =
  | open  // for over 24 hours
  | open_until(When)
  | open_until_at_least(When)
  | closed  // for all of the days searched
  | opens(When)
  | opens_by(When)  // or sooner, under some of the remaining dates
  | opening_unknown
  | open_if(Condition)
  | unknown

// The page words a time by this `today`, since the reader's clock may be wrong.
pub data Line { key id: Text, today: Day, status: Status }

// `as_of` moves on every 5 seconds, which is how a page can tell that these lines are still coming.
// Each move costs every such page a request, so it's no finer than that.
pub data Report { as_of: Moment, lines: List<Line> }

// What the screens show: every office's line, or just the given one's.
export query report(db: State, now: Now, only: Text?) -> Report by anyone {
  claim succeeds and every it: Line {
    result.lines.has(it) == (line(db, it.id, now) == it and (only is none or only == it.id))
  }

  lines = match only {
    none => list(db, now)
    some(id) => if one(db, now, id) is some(it) { [it] } else { [] }
  }

  Report { as_of: now.round_down(5s), lines }
}

// The line of each office that has published hours. `report` is built on this and on `one`. They're
// exported too, for pages that are still open from before there was a `report`.
export query list(db: State, now: Now) -> List<Line> by anyone {
  // The directory and an office's page say the same thing.
  claim if succeeds {
    every it: Line { result.has(it) == (line(db, it.id, now) == it) }
  }

  db.hours.keys_in(:all).filter_map(id => line(db, id, now))
}

export query one(db: State, now: Now, id: Text) -> Line? by anyone {
  claim succeeds and result == line(db, id, now)

  line(db, id, now)
}

fn line(db: State, id: Text, now: Moment) -> Line? {
  claim (result is none) == (db.hours.row(id) is none)
  claim if result is some(it) {
    it.id == id
      and it.today == calendar.riyadh_day(now)
      and it.status.fits(db, id, When { day: it.today, minute: calendar.riyadh_minute(now) })
  }

  office = OfficeHours { id, hours: try openings.hours_in_force(db, id) }
  today = calendar.riyadh_day(now)
  Line {
    id,
    today,
    status: office.status(db, When { day: today, minute: calendar.riyadh_minute(now) }),
  }
}

// Each case says when it's given, as well as what it promises. "Certain" and "depends" mean just
// what they do in the planner.
spec fn Status.fits(self, db: State, id: Text, now: When) -> Bool {
  (start, end_of_search) = (now.count(), (now.day + 61) * minutes_in_day)
  match self {
    :open => is_open_between(db, id, start, start + 24 * 60 + 1)
    :open_until(end) | :open_until_at_least(end) => start < end.count() <= start + 24 * 60
      and is_open_between(db, id, start, end.count())
      and not end.is_certain(db, id)
      and end.is_shut(db, id) == (self is :open_until(_))
    :closed => is_shut_between(db, id, start, end_of_search)
    :opens(next) => start < next.count() < end_of_search
      and is_shut_between(db, id, start, next.count())
      and next.is_certain(db, id)
    :opens_by(next) => next.count() < end_of_search
      and next.is_certain(db, id)
      and has_nothing_certain(db, id, start, next.count())
      and any soonest: When {
        start < soonest.count() < next.count()
          and is_shut_between(db, id, start, soonest.count())
          and soonest.depends(db, id)
      }
    :opening_unknown => any soonest: When {
      start < soonest.count() < end_of_search
        and is_shut_between(db, id, start, soonest.count())
        and not soonest.is_shut(db, id)
        and (not promises.may_work(db, [id], soonest.day, soonest.minute)
          or has_nothing_certain(db, id, start, end_of_search))
    }
    :open_if(condition) => now.depends(db, id) and every outcome: YearOutcome {
      if promises.remains(db, now.day, outcome) {
        condition.holds(outcome) == promises.are_open(db, [id], now.day, outcome, now.minute)
      }
    }
    :unknown => not now.is_shut(db, id) and not promises.may_work(db, [id], now.day, now.minute)
  }
}

// Minutes are counted from the start of day 0, and a stretch of them leaves out its end.
spec fn When.count(self) -> Int { @day * minutes_in_day + @minute }

spec fn When.is_certain(self, db: State, id: Text) -> Bool {
  promises.is_certain(db, [id], @day, @minute)
}

spec fn When.depends(self, db: State, id: Text) -> Bool {
  promises.depends(db, [id], @day, @minute)
}

spec fn When.is_shut(self, db: State, id: Text) -> Bool { promises.is_shut(db, id, @day, @minute) }

spec fn is_open_between(db: State, id: Text, from: Int, until: Int) -> Bool {
  every it: When {
    if from <= it.count() < until { it.is_certain(db, id) }
  }
}

spec fn is_shut_between(db: State, id: Text, from: Int, until: Int) -> Bool {
  every it: When {
    if from <= it.count() < until { it.is_shut(db, id) }
  }
}

spec fn has_nothing_certain(db: State, id: Text, from: Int, until: Int) -> Bool {
  every it: When {
    if from <= it.count() < until { not it.is_certain(db, id) }
  }
}

// An office's id and its hours in force, which are looked up once for all the days that are
// searched.
data OfficeHours { id: Text, hours: HoursInForce }

spec fn OfficeHours.is_from(self, db: State) -> Bool { promises.are_hours_of(db, @id, @hours) }

fn OfficeHours.status(self, db: State, now: When) -> Status {
  proved require @is_from(db)
  claim result.fits(db, @id, now)

  if @has(:certain, db, now) {
    until = @first(:not_certain, db, now, now.day + 1) else return :open
    if until.day > now.day and until.minute > now.minute { return :open }
    return if @has(:possible, db, until) { :open_until_at_least(until) } else { :open_until(until) }
  }

  last_day = now.day + days_to_search
  soonest = @first(:possible, db, now, last_day) else return :closed
  if @has(:certain, db, soonest) { return :opens(soonest) }

  // With no remaining date under which it's open then, nothing is promised for that time.
  needed = @dates_open(db, soonest)
  if needed.is_empty() {
    return if soonest == now { :unknown } else { :opening_unknown }
  }

  if soonest == now {
    return :open_if(conditions.picking_out(needed, openings.outcomes_for(db, now.day)))
  }

  next = @first(:certain, db, now, last_day) else return :opening_unknown
  prove now.count() < soonest.count() < next.count()
    and is_shut_between(db, @id, now.count(), soonest.count())
  :opens_by(next)
}

// An office's time is `possible` unless it's shut then under every date that remains or could be
// entered.
type Kind = certain | not_certain | possible

spec fn Kind.holds(self, db: State, id: Text, day: Day, minute: Int) -> Bool {
  match self {
    :certain => promises.is_certain(db, [id], day, minute)
    :not_certain => not promises.is_certain(db, [id], day, minute)
    :possible => not promises.is_shut(db, id, day, minute)
  }
}

fn OfficeHours.has(self, kind: Kind, db: State, when: When) -> Bool {
  proved require @is_from(db)
  claim result == kind.holds(db, @id, when.day, when.minute)

  covers(@times(kind, db, when.day), when.minute)
}

// The first minute of this kind that isn't before `from`, or after the last day.
fn OfficeHours.first(self, kind: Kind, db: State, from: When, last_day: Int) -> When? {
  proved require @is_from(db)
  claim if result is some(it) {
    it.count() >= from.count() and it.day <= last_day and kind.holds(db, @id, it.day, it.minute)
  }

  claim every it: When {
    if from.count() <= it.count() < (result?.count() else (last_day + 1) * minutes_in_day) {
      not kind.holds(db, @id, it.day, it.minute)
    }
  }

  for number in from.day..=last_day {
    day = try Day.of(number)
    passed = if day == from.day { from.minute } else { 0 }
    if spans.first_covered(@times(kind, db, day), passed) is some(minute) {
      return When { day, minute }
    }
  }

  none
}

fn OfficeHours.times(self, kind: Kind, db: State, day: Day) -> List<Span> {
  proved require @is_from(db)
  claim every minute in 0..minutes_in_day {
    covers(result, minute) == kind.holds(db, @id, day, minute)
  }

  match kind {
    :certain => @certain_times(db, day)
    :not_certain => {
      certain = @certain_times(db, day)
      spans.spans_where(minute => not covers(certain, minute))
    }
    :possible => {
      outcomes = openings.conceivable(db, day)
      if outcomes.is_empty() { return [whole_day] }
      var possible = List<Span>()
      for i, outcome in outcomes {
        invariant every minute in 0..minutes_in_day {
          covers(possible, minute)
            == any it in outcomes[..i] { promises.is_open(db, @id, day, it, minute) }
        }

        possible.append(@hours.hours(day, outcome))
      }

      possible
    }
  }
}

const whole_day = Span { from: 0, until: minutes_in_day }

// `openings.together` has these too, but it's too slow to call for 61 days of every office.
fn OfficeHours.certain_times(self, db: State, day: Day) -> List<Span> {
  proved require @is_from(db)
  claim every minute in 0..minutes_in_day {
    covers(result, minute) == promises.is_certain(db, [@id], day, minute)
  }

  prospect = openings.prospect_for(db, day)
  if prospect.outcomes.is_empty() { return [] }
  var certain: List<Span> = [whole_day]
  for i, outcome in prospect.outcomes {
    invariant every minute in 0..minutes_in_day {
      covers(certain, minute)
        == every it in prospect.outcomes[..i] { promises.are_open(db, [@id], day, it, minute) }
    }

    certain = spans.intersection(certain, prospect.hours(@hours, outcome))
  }

  certain
}

// The remaining possible dates under which it's open then.
fn OfficeHours.dates_open(self, db: State, when: When) -> List<YearOutcome> {
  proved require @is_from(db)
  claim every outcome: YearOutcome {
    result.has(outcome)
      == (promises.remains(db, when.day, outcome)
        and promises.are_open(db, [@id], when.day, outcome, when.minute))
  }

  claim result.is_empty() == not promises.may_work(db, [@id], when.day, when.minute)

  prospect = openings.prospect_for(db, when.day)
  var open = List<YearOutcome>()
  for i, outcome in prospect.outcomes {
    invariant every it: YearOutcome {
      open.has(it)
        == (prospect.outcomes[..i].has(it)
          and promises.are_open(db, [@id], when.day, it, when.minute))
    }

    if covers(prospect.hours(@hours, outcome), when.minute) { open.push(outcome) }
  }

  prove open.is_empty() or open.has(open[0])
  open
}
