// Compares the server with a plain model. Every claim trusts the same definitions of "open" and
// "possible", so this works those out afresh from SPEC.md and NOTES.md, a whole hour at a time.
import time { Date }
import ../share/calendar { Weekday, on }
import ../share/profile { Bilingual, Profile }
import ../share/ramadan { Confirmed, Outcome, Ramadan, Range }
import ../share/schedule { EidClosure, Holiday, Regime, Schedule, Shift, at }
import ../share/spans { Span }
import ./state { Hours, Office, State }
import ./visits { Plan }

// Days are counted from Monday 8 February 2027, which is the calculated 1 Ramadan 1448.
type Offset = Int where -8 <= it <= 52

fn day_at(offset: Int) -> calendar.Day { calendar.Day(on("2027-02-08") + offset) }
fn date_at(offset: Int) -> Date { calendar.date_of(day_at(offset)) }

// ## An office

// It opens this many hours before noon, and closes this many after.
type Reach = Int where 0 <= it <= 12
data Opening { before: Reach, after: Reach }
data Closure { from: Offset, through: Offset }

// Each week begins on Sunday.
data Sketch { ordinary: [Opening; 7], ramadan: [Opening; 7], eid: EidClosure?, closure: Closure? }

fn Sketch.schedule(self) -> Schedule {
  var holidays = List<Holiday>()
  if @closure is some(it) and it.from <= it.through {
    holidays.push(Holiday {
      id: 0,
      reason: "",
      from: date_at(it.from),
      through: date_at(it.through),
    })
  }

  Schedule { ordinary: shifts(@ordinary, 0), ramadan: shifts(@ramadan, 7), eid: @eid, holidays }
}

fn shifts(week: [Opening], first_id: Int) -> List<Shift> {
  var found = List<Shift>()
  for i, it in week {
    if it.before + it.after == 0 { continue }
    (opens, closes) = (at(12 - it.before, 0), at((12 + it.after) % 24, 0))
    found.push(Shift { id: first_id + i, days: [Weekday.all[i]], opens, closes })
  }

  found
}

// One way for Ramadan to turn out.
data Month { first: Int, length: Int }

fn Month.last(self) -> Int { @first + @length - 1 }
fn Month.outcome(self) -> Outcome { Outcome { first: day_at(@first), last: day_at(@last()) } }

// This writes out Ramadan and the Eid closure a day at a time, and looks the day up.
fn Sketch.regime(self, month: Month, day: Int) -> Regime {
  if @closure is some(it) and it.from <= day <= it.through { return :holiday }
  var days = List<Regime>()
  for number in 1..=month.length {
    is_closed = @eid?.from_ramadan_day is some(from) and number >= from
    days.push(if is_closed { :eid } else { :ramadan })
  }

  for _ in 0..(@eid?.through_shawwal_day else 0) { days.push(:eid) }
  days.get(day - month.first) else :ordinary
}

fn Sketch.is_open(self, month: Month, day: Int, hour: Int) -> Bool {
  weekday = (day + 1).floor_mod(7)
  opening = match @regime(month, day) {
    :ordinary => @ordinary[weekday]
    :ramadan => @ramadan[weekday]
    :eid | :holiday => return false
  }

  12 - opening.before <= hour < 12 + opening.after
}

// ## The dates

type FirstDay = Int where -3 <= it <= 3

// These are always fit to enter. dates.tests tries those that aren't.
data Possible { firsts: (FirstDay, FirstDay), may_end_early: Bool, may_end_late: Bool }

// Each is an earliest and a latest day.
fn Possible.first(self) -> (Int, Int) { (min(@firsts.0, @firsts.1), max(@firsts.0, @firsts.1)) }

fn Possible.last(self) -> (Int, Int) {
  earliest = @first().0 + if @may_end_early { 28 } else { 29 }
  (earliest, max(earliest, @first().1 + if @may_end_late { 29 } else { 28 }))
}

fn range_of(days: (Int, Int)) -> Range {
  Range { earliest: day_at(days.0), latest: day_at(days.1) }
}

// `announced` has the confirmed first day, and then the last.
fn Possible.months(self, announced: [Int]) -> List<Month> {
  var months = List<Month>()
  for first in @first().0..=@first().1 {
    for last in @last().0..=@last().1 {
      month = Month { first, length: last - first + 1 }
      agrees = announced == [first, last][..announced.size]
      if agrees and month.length is 29 | 30 { months.push(month) }
    }
  }

  months
}

// ## The answer

const hours: List<Int> = List.filled_by(24, hour => hour)

fn hours_in(spans: [Span]) -> List<Int> {
  var found = List<Int>()
  for span in spans {
    expect span.from % 60 == 0 and span.until % 60 == 0
    for hour in span.from / 60..span.until / 60 { found.push(hour) }
  }

  found
}

// An office is none if it has no hours.
fn expect_plan(plan: Plan, offices: [Sketch?], months: [Month], day: Int) {
  open = months.map(month => {
    hours.filter(hour => offices.all(office => office is some(it) and it.is_open(month, day, hour)))
  })

  certain = hours.filter(hour => not open.is_empty() and open.all(it => it.has(hour)))
  dependent = hours.filter(hour => not certain.has(hour) and open.any(it => it.has(hour)))
  expect hours_in(plan.together.certain) == certain
  expect hours_in(plan.together.uncertain) == dependent

  // Further away, the plan may go by another year's dates, or by none.
  if -3 <= day <= 47 { expect plan.outcomes == months.map(month => month.outcome()) }

  for i, month in months {
    added = open[i].filter(hour => dependent.has(hour))
    listed = plan.together.branches.filter(branch => branch.outcomes.has(month.outcome()))
    expect listed.map(it => hours_in(it.spans)) == [added].filter(it => not it.is_empty())
  }

  for i, office in offices {
    expect plan.chosen[i].regimes == Regime.all.filter(regime => {
      office is some(it) and months.any(month => it.regime(month, day) == regime)
    })
  }
}

type Offices = List<Sketch> where 1 <= it.size <= 4

test "a plan agrees with the model, whatever the hours, the dates and the announcements" (
  offices: Offices,
  possible: Possible,
  pick: u8,
  day: Offset,
) {
  var db = State {}, ids = List<Text>()
  for i, office in offices {
    ids.push("{i}")
    profile = Profile { name: Bilingual { english: "Office {i}" }, location: Bilingual {} }
    db.offices.put("{i}", Office { profile })
    db.hours.put("{i}", Hours { schedule: office.schedule(), saved_at: Moment.epoch() })
  }

  all = possible.months([])
  actual = all[Int(pick) % all.size]
  stages: List<Confirmed> = [:neither, :first(actual.outcome().first), :both(actual.outcome())]
  for count, confirmed in stages {
    (first, last) = (range_of(possible.first()), range_of(possible.last()))
    db.ramadans.put(1448, Ramadan { year: 1448, first, last, confirmed })
    plan = visits.plan(db, Clock.now(), date_at(day), ids)
    months = possible.months([actual.first, actual.last()][..count])
    expect_plan(plan, offices.map(it => some(copy it)), months, day)
  }
}
