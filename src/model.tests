// Compares the server with a plain model. Every claim trusts the same definitions of "open" and
// "possible", so this works those out afresh from SPEC.md and NOTES.md, a whole hour at a time.
import calls { Seen }
import time { Date }
import server/scenarios { TestClient, anonymous, kill, start }
import ../share/adha { Adha }
import ../share/calendar { Range, Weekday, on }
import ../share/conditions
import ../share/ministry { Dates, Period }
import ../share/profile { Bilingual, Profile }
import ../share/ramadan { Confirmed, End, Outcome, Ramadan }
import ../share/schedule {
  AdhaClosure, FitrClosure, Holiday, Regime, Schedule, Shift, YearOutcome, at,
}
import ../share/spans { Span }
import ./closures
import ./dates { RamadanDates }
import ./helpers {
  changing, confirming_adha, entering_adha, entering_ramadan, id_of, invited, listed, named,
  removing, saving, set_clock, signed_in, taking_adha_back, taking_ramadan_back, this_adha,
  this_ramadan,
}
import ./main { play }
import ./management
import ./open_now { Status }
import ./reasons { Cause }
import ./state { AdhaEvent, Hours, Office, RamadanEvent, State }
import ./visits { Plan }

// Days are counted from Monday 8 February 2027, which is the calculated 1 Ramadan 1448.
type Offset = Int where -8 <= it <= 52

// The calculated Eid al-Adha is day 98, which is 17 May.
type AdhaOffset = Int where 83 <= it <= 115

fn day_at(offset: Int) -> calendar.Day { calendar.Day(on("2027-02-08") + offset) }
fn date_at(offset: Int) -> Date { calendar.date_of(day_at(offset)) }

// ## An office

// It opens this many hours before noon, and closes this many after, which may be on the next day.
type Before = Int where 0 <= it <= 12
type After = Int where 0 <= it <= 23
data Opening { before: Before, after: After }

// With a `first_year`, it begins on that year's first day instead.
type FirstYear = Int where 1999 <= it <= 2000
data Closure { from: Offset, through: Offset, first_year: FirstYear? }

fn Closure.has(self, day: Int) -> Bool {
  (@first_year is not none or @from <= day) and day <= @through
}

// Each week begins on Sunday.
data Sketch {
  ordinary: [Opening; 7],
  ramadan: [Opening; 7],
  eid: FitrClosure?,
  adha: AdhaClosure?,
  closure: Closure?,
}

fn Sketch.schedule(self) -> Schedule {
  var holidays = List<Holiday>()
  if @closure is some(it) and it.has(it.through) {
    holidays.push(Holiday {
      id: 0,
      reason: "",
      from: if it.first_year is some(year) {
        Date { year, month: 1, day: 1 }
      } else {
        date_at(it.from)
      },
      through: date_at(it.through),
    })
  }

  Schedule {
    ordinary: shifts(@ordinary, 0),
    ramadan: shifts(@ramadan, 7),
    eid: @eid,
    holidays,
    adha: @adha,
  }
}

fn shifts(week: [Opening], first_id: Int) -> List<Shift> {
  var found = List<Shift>()
  for i in 0..7 {
    (from, until) = row(week, i)
    if from == until { continue }
    (opens, closes) = (at(from, 0), at(until % 24, 0))
    found.push(Shift { id: first_id + i, days: [Weekday.all[i]], opens, closes })
  }

  found
}

// When that weekday's row opens and closes, in hours from its midnight. It's cut short where it
// would be refused, for running into the next day's row or round to its own opening time.
fn row(week: [Opening], weekday: Int) -> (Int, Int) {
  (it, next) = (week[weekday], week[(weekday + 1) % 7])
  opens = 12 - it.before
  (opens, min(12 + it.after, min(36 - next.before, max(24, opens + 23))))
}

// One way for Ramadan to turn out.
data Month { first: Int, length: Int }

fn Month.last(self) -> Int { @first + @length - 1 }
fn Month.outcome(self) -> Outcome { Outcome { first: day_at(@first), last: day_at(@last()) } }

// One way for both to turn out.
data Year { month: Month, adha: Int }

// This writes out Ramadan and the Eid closure a day at a time, and looks the day up.
fn Sketch.season(self, month: Month, day: Int) -> Regime {
  var days = List<Regime>()
  for number in 1..=month.length {
    is_closed = @eid?.from_ramadan_day is some(from) and number >= from
    days.push(if is_closed { :eid } else { :ramadan })
  }

  for _ in 0..(@eid?.through_shawwal_day else 0) { days.push(:eid) }
  days.get(day - month.first) else :ordinary
}

// This counts through Dhu al-Hijjah from its first day, which is nine before the Eid.
fn is_in(closure: AdhaClosure, year: Year, day: Int) -> Bool {
  for number in 1..=29 {
    if year.adha - 9 + (number - 1) == day {
      return closure.from_day <= number <= closure.through_day
    }
  }

  false
}

// ## The ministry's closures

// Dates are those of some days in 2027, moved by this many years.
type YearsLater = Int where -1 <= it <= 1
type Length = Int where 1 <= it <= 9
type Start = near_ramadan(Offset) | near_adha(AdhaOffset)
data Days { start: Start, length: Length, years_later: YearsLater, is_yearly: Bool }
type When = days(Days) | adha(AdhaClosure)

// `exempt` has an answer for each office, in order.
data Order { when: When, exempt: [Bool; 4] }

fn Days.first(self) -> Int {
  match @start {
    :near_ramadan(day) => day
    :near_adha(day) => day
  }
}

fn Days.last(self) -> Int { @first() + @length - 1 }

fn When.period(self) -> Period {
  match self {
    :adha(closure) => :adha(closure)
    :days(it) => {
      year = 2027 + it.years_later
      (from, through) = (Date { ..date_at(it.first()), year }, Date { ..date_at(it.last()), year })
      :dates(Dates { from, through, is_yearly: it.is_yearly })
    }
  }
}

fn When.has(self, year: Year, day: Int) -> Bool {
  match self {
    :adha(closure) => is_in(closure, year, day)
    :days(it) => {
      is_in_2027 = it.years_later == 0 or (it.is_yearly and it.years_later < 0)
      is_in_2027 and it.first() <= day <= it.last()
    }
  }
}

fn Order.closure(self, ids: [Text]) -> ministry.Closure {
  var exempt_ids = List<Text>()
  for i, id in ids {
    if @exempt[i] { exempt_ids.push(id) }
  }

  ministry.Closure { reason: "By order", period: @when.period(), exempt_ids }
}

// An office with its hours, if it has any, and the ministry's closures from which it isn't exempt.
data ModelOffice { sketch: Sketch?, ordered: List<When> }

fn model_offices(sketches: [Sketch?], orders: [Order]) -> List<ModelOffice> {
  List.filled_by(sketches.size, i => ModelOffice {
    sketch: sketches[i],
    ordered: orders.filter(order => not order.exempt[i]).map(order => order.when),
  })
}

// Each closure that covers the day, with the chart's label for it.
fn ModelOffice.closures(self, year: Year, day: Int) -> List<(Text, Regime)> {
  var found = List<(Text, Regime)>()
  if @sketch is some(own) {
    if own.closure is some(it) and it.has(day) { found.push(("holiday", :holiday)) }

    if own.season(year.month, day) is :eid { found.push(("eid", :eid)) }
    if own.adha is some(it) and is_in(it, year, day) { found.push(("adha", :adha)) }
  }

  for when in @ordered {
    if when.has(year, day) {
      found.push((label(when.period()), if when is :adha(_) { :adha } else { :holiday }))
    }
  }

  found
}

// A dated closure's label comes first.
fn ModelOffice.regime(self, year: Year, day: Int) -> Regime? {
  labels = @closures(year, day).map(it => it.1)
  season = (try @sketch).season(year.month, day)
  if labels.has(:holiday) { :holiday } else { labels.first() else season }
}

// The hours of this day for which a row that opened on the given one would run, closures aside.
fn ModelOffice.row_hours(self, year: Year, opened: Int, day: Int) -> List<Int> {
  own = @sketch else return []
  week = if year.month.first <= opened <= year.month.last() { own.ramadan } else { own.ordinary }
  (from, until) = row(week, (opened + 1).floor_mod(7))
  whole_hours.filter(hour => opened * 24 + from <= day * 24 + hour < opened * 24 + until)
}

fn ModelOffice.open_hours(self, year: Year, day: Int) -> List<Int> {
  if not @closures(year, day).is_empty() { return [] }
  night = if @closures(year, day - 1).is_empty() { @row_hours(year, day - 1, day) } else { [] }
  night + @row_hours(year, day, day)
}

// The closures that leave it with no time on this day.
fn ModelOffice.shut_by(self, year: Year, day: Int) -> List<Text> {
  has_only_night =
    @row_hours(year, day, day).is_empty() and not @row_hours(year, day - 1, day).is_empty()
  is_eves = has_only_night and @closures(year, day).is_empty()
  @closures(year, if is_eves { day - 1 } else { day }).map(it => copy it.0)
}

fn label(period: Period) -> Text {
  match period {
    :dates(it) => "{it.from} to {it.through}, {it.is_yearly}"
    :adha(it) => "{it.from_day} to {it.through_day}"
  }
}

// ## The dates

type FirstDay = Int where -3 <= it <= 3

// These are always fit to enter. dates.tests tries those that aren't.
data Possible { firsts: (FirstDay, FirstDay), may_end_early: Bool, may_end_late: Bool }

// Each is an earliest and a latest day.
fn Possible.first(self) -> (Int, Int) { (min(@firsts.0, @firsts.1), max(@firsts.0, @firsts.1)) }

fn Possible.last(self) -> (Int, Int) {
  earliest = @first().0 + if @may_end_early { 28 } else { 29 }
  (earliest, max(earliest, @first().1 + if @may_end_late { 29 } else { 28 }))
}

fn range_of(days: (Int, Int)) -> Range {
  Range { earliest: day_at(days.0), latest: day_at(days.1) }
}

// `announced` has the confirmed first day, and then the last.
fn Possible.months(self, announced: [Int]) -> List<Month> {
  var months = List<Month>()
  for first in @first().0..=@first().1 {
    for last in @last().0..=@last().1 {
      month = Month { first, length: last - first + 1 }
      agrees = announced == [first, last][..announced.size]
      if agrees and month.length is 29 | 30 { months.push(month) }
    }
  }

  months
}

type AdhaDay = Int where 95 <= it <= 101

data PossibleAdha { ends: (AdhaDay, AdhaDay) }

fn PossibleAdha.range(self) -> (Int, Int) { (min(@ends.0, @ends.1), max(@ends.0, @ends.1)) }

fn PossibleAdha.days(self, announced: Int?) -> List<Int> {
  (earliest, latest) = @range()
  List
    .filled_by(latest - earliest + 1, i => earliest + i)
    .filter(day => (announced else day) == day)
}

fn is_near_adha(day: Int) -> Bool { day > 70 }

// The ways for the nearer of the two to turn out. Any one does for the other.
fn years_for(day: Int, months: [Month], adhas: [Int]) -> List<Year> {
  if is_near_adha(day) {
    adhas.map(adha => Year { month: months.last() else Month { first: -3, length: 29 }, adha })
  } else {
    months.map(month => Year { month, adha: adhas.first() else 101 })
  }
}

fn Year.agrees_with(self, outcome: YearOutcome, day: Int) -> Bool {
  if is_near_adha(day) {
    outcome.adha == day_at(@adha)
  } else {
    outcome.ramadan == @month.outcome()
  }
}

// ## The answer

const whole_hours: List<Int> = List.filled_by(24, hour => hour)

fn hours_in(spans: [Span]) -> List<Int> {
  var found = List<Int>()
  for span in spans {
    expect span.from % 60 == 0 and span.until % 60 == 0
    for hour in span.from / 60..span.until / 60 { found.push(hour) }
  }

  found
}

fn expect_plan(plan: Plan, offices: [ModelOffice], years: [Year], day: Int) {
  open = years.map(year => {
    each_open = offices.map(office => office.open_hours(year, day))
    whole_hours.filter(hour => each_open.all(it => it.has(hour)))
  })

  certain = whole_hours.filter(hour => not open.is_empty() and open.all(it => it.has(hour)))
  dependent = whole_hours.filter(hour => not certain.has(hour) and open.any(it => it.has(hour)))
  expect hours_in(plan.together.certain) == certain
  expect hours_in(plan.together.uncertain) == dependent

  // Further away, the plan may go by another year's dates, or by none.
  if -3 <= day <= 47 or 86 <= day <= 111 {
    expect plan.outcomes.size == years.size
    for i, year in years { expect year.agrees_with(plan.outcomes[i], day) }
  }

  for i, year in years {
    added = open[i].filter(hour => dependent.has(hour))
    branches =
      plan.together.branches.filter(branch => branch.outcomes.any(it => year.agrees_with(it, day)))
    expect branches.map(it => hours_in(it.spans)) == [added].filter(it => not it.is_empty())
  }

  for i, office in offices {
    regimes = years.map(year => office.regime(year, day))
    expect plan.chosen[i].regimes == Regime.all.filter(regime => regimes.has(regime))
  }
}

fn expect_reasons(plan: Plan, offices: [ModelOffice], years: [Year], day: Int) {
  for i, office in offices {
    shut_by = years.map(year => office.shut_by(year, day))
    named = plan.shut.first_where(it => it.id == plan.chosen[i].id)
    expect (named is none) == shut_by.all(it => it.is_empty())
    shut = named else continue
    expect plan.together.certain.is_empty() and shut.is_sure == shut_by.all(it => not it.is_empty())
    expected = shut_by.flat_map(it => copy it).map(name => (name, shut_by.all(it => it.has(name))))
    given = shut.reasons.map(it => (name_of(it.cause), it.is_sure))
    expect given.all(it => expected.has(it)) and expected.all(it => given.has(it))
  }
}

fn name_of(cause: Cause) -> Text {
  match cause {
    :eid(_) => "eid"
    :adha(_) => "adha"
    :holiday(_) => "holiday"
    :ministry(_, period) => label(period)
  }
}

type Offices = List<Sketch> where 1 <= it.size <= 4
type Orders = List<Order> where it.size <= 3

test "a plan agrees with the model, whatever the hours, the dates and the announcements" (
  offices: Offices,
  orders: Orders,
  possible: Possible,
  possible_adha: PossibleAdha,
  pick: u8,
  days: (Offset, AdhaOffset),
) {
  var db = State {}, ids = List<Text>()
  for i, office in offices {
    ids.push("{i}")
    profile = Profile { name: Bilingual { english: "Office {i}" }, location: Bilingual {} }
    db.offices.put("{i}", Office { profile })
    db.hours.put("{i}", Hours { schedule: office.schedule(), saved_at: Moment.epoch() })
  }

  for i, order in orders { db.closures.put("{i}", order.closure(ids)) }
  chosen = model_offices(offices.map(it => some(copy it)), orders)
  (all, all_adhas) = (possible.months([]), possible_adha.days(none))
  (actual, actual_adha) = (all[Int(pick) % all.size], all_adhas[Int(pick) % all_adhas.size])
  stages: List<Confirmed> = [:neither, :first(actual.outcome().first), :both(actual.outcome())]
  for count, confirmed in stages {
    (first, last) = (range_of(possible.first()), range_of(possible.last()))
    db.ramadans.put(1448, Ramadan { year: 1448, first, last, confirmed })
    announced: Int? = if count == 1 { actual_adha } else { none }
    db.adhas.put(1448, Adha {
      year: 1448,
      possible: range_of(possible_adha.range()),
      confirmed: announced.map(day_at),
    })

    months = possible.months([actual.first, actual.last()][..count])
    for day in [Int(days.0), Int(days.1)] {
      plan = visits.plan(db, Clock.now(), date_at(day), ids)
      years = years_for(day, months, possible_adha.days(announced))
      expect_plan(plan, chosen, years, day)
      expect_reasons(plan, chosen, years, day)
    }
  }
}

// ## The "open now" line

// Each list is empty while its dates are missing.
data Known { months: List<Month>, adhas: List<Int> }

fn Known.is_missing(self, day: Int) -> Bool {
  (@months.is_empty() and -3 <= day <= 47) or (@adhas.is_empty() and 86 <= day <= 111)
}

// While dates are missing, these are all that could be entered.
fn Known.years(self, day: Int) -> List<Year> {
  entered = years_for(day, @months, @adhas)
  if not entered.is_empty() { return entered }
  widest = Possible { firsts: (-3, 3), may_end_early: true, may_end_late: true }
  years_for(day, widest.months([]), PossibleAdha { ends: (95, 101) }.days(none))
}

type Chance = open | shut | depends | unpromised

fn ModelOffice.chances(self, known: Known, day: Int) -> List<Chance> {
  years = known.years(day)
  open = years.map(year => @open_hours(year, day))
  whole_hours.map(hour => {
    if not open.any(it => it.has(hour)) { return Chance.shut }
    is_own_row = years.any(year => @row_hours(year, day, day).has(hour))
    if known.is_missing(day) or (known.is_missing(day - 1) and not is_own_row) {
      return :unpromised
    }

    if open.all(it => it.has(hour)) { :open } else { :depends }
  })
}

// `hours` is counted from the start of that day.
fn hour_at(day: Int, hours: Int) -> open_now.When {
  open_now.When { day: day_at(day + hours / 24), minute: hours % 24 * 60 }
}

// This writes out every hour of today and the next 60 days, and reads the line off them.
fn ModelOffice.expect_status(self, status: Status, known: Known, day: Int, minute: Int) {
  var hours = List<Chance>()
  for later in day..=day + 60 { hours.append(@chances(known, later)) }
  now = minute / 60
  change = hours[now..].find_where(it => it != hours[now]).map(it => now + it)
  match hours[now] {
    :unpromised => expect status == :unknown
    :depends => {
      :open_if(condition) = status else panic("expected a condition, and not {status}")
      for year in known.years(day) {
        expect year.meets(condition) == @open_hours(year, day).has(now)
      }
    }
    :open => expect status == match change {
      some(end) if end * 60 - minute <= 24 * 60 => {
        if hours[end] is :shut {
          :open_until(hour_at(day, end))
        } else {
          :open_until_at_least(hour_at(day, end))
        }
      }
      else => :open
    }
    :shut => expect status == match (change.map(it => hours[it]), hours[now..].find(:open)) {
      (none, _) => :closed
      (some(:open), some(later)) => :opens(hour_at(day, now + later))
      (some(:depends), some(later)) => :opens_by(hour_at(day, now + later))
      else => :opening_unknown
    }
  }
}

fn Year.meets(self, condition: conditions.Condition) -> Bool {
  match condition {
    :falls_on(end, days) =>
      days.has(day_at(if end is :first { @month.first } else { @month.last() }))
    :adha_on(days) => days.has(day_at(@adha))
    :one_of(outcomes) => outcomes.any(it => it.ramadan == @month.outcome())
  }
}

type TimeOfDay = Int where 0 <= it < 24 * 60

test "the line agrees with the model, whether dates are missing, entered or confirmed" (
  sketch: Sketch,
  orders: Orders,
  possible: Possible?,
  possible_adha: PossibleAdha?,
  pick: u8,
  days: (Offset, AdhaOffset),
  minute: TimeOfDay,
) {
  set_time_limit(2m)
  var db = State {}, known = Known { months: [], adhas: [] }
  db.hours.put("0", Hours { schedule: sketch.schedule(), saved_at: Moment.epoch() })
  for i, order in orders { db.closures.put("{i}", order.closure(["0"])) }
  if possible is some(it) {
    (all, count) = (it.months([]), Int(pick) % 3)
    actual = all[Int(pick) / 3 % all.size]
    stages: List<Confirmed> = [:neither, :first(actual.outcome().first), :both(actual.outcome())]
    (first, last) = (range_of(it.first()), range_of(it.last()))
    db.ramadans.put(1448, Ramadan { year: 1448, first, last, confirmed: stages[count] })
    known.months = it.months([actual.first, actual.last()][..count])
  }

  if possible_adha is some(it) {
    announced = it.days(none).get(Int(pick) % 14)
    db.adhas.put(1448, Adha {
      year: 1448,
      possible: range_of(it.range()),
      confirmed: announced.map(day_at),
    })

    known.adhas = it.days(announced)
  }

  for day in [Int(days.0), Int(days.1)] {
    now = date_at(day).start_of_day() - 3h + 1m * minute + 59s
    line = open_now.one(db, now, "0") else panic("no line")
    expect line.today == day_at(day) and open_now.list(db, now) == [copy line]
    model_offices([sketch], orders)[0].expect_status(line.status, known, day, minute)
  }
}

// ## The whole server

const today = 0

type Person = coordinator | ann | bo | visitor
type Desk = permits | archive

type Action =
  | enter(Possible)
  | confirm(End, pick: u8)
  | take_back
  | enter_adha(PossibleAdha)
  | confirm_adha(AdhaDay)
  | take_adha_back
  | add_closure(Order)
  | change_closure(Order, pick: u8)
  | remove_closure(pick: u8)
  | publish(Desk, Sketch)
  | set_editor(Desk, Person, is_editor: Bool)
  | restart

type Actions = List<Action> where 10 <= it.size <= 20

data Ministry {
  possible: Possible? = none,
  announced: List<Int> = [],
  history: List<RamadanEvent> = [],
  possible_adha: PossibleAdha? = none,
  announced_adha: Int? = none,
  adha_history: List<AdhaEvent> = [],
  orders: List<Order> = [],
  editors: List<(Desk, Person)> = [],
  sketches: List<Sketch?> = [none, none],
}

fn Ministry.months(self) -> List<Month> { @possible?.months(@announced) else [] }

fn Ministry.adhas(self) -> List<Int> { @possible_adha?.days(@announced_adha) else [] }

fn When.has_ended(self) -> Bool {
  self is :days(it) and (it.years_later < 0 or (it.years_later == 0 and it.last() < today))
}

// One of the listed days for that end, whether or not it's still possible.
fn Ministry.listed_day(self, end: End, pick: u8) -> Int {
  possible = @possible else return 0
  (earliest, latest) = if end is :first { possible.first() } else { possible.last() }
  earliest + Int(pick) % (latest - earliest + 1)
}

// Returns whether the action is allowed, and makes it if so.
fn Ministry.apply(edit self, person: Person, action: Action) -> Bool {
  if action is not :publish(_, _) and person is not :coordinator { return false }
  match action {
    :enter(possible) => {
      if possible.months(@announced).is_empty() { return false }
      if @possible.map(it => (it.first(), it.last())) != (possible.first(), possible.last()) {
        @history.push(:entered(range_of(possible.first()), range_of(possible.last())))
      }

      @possible = possible
    }
    :confirm(end, pick) => {
      day = @listed_day(end, pick)
      if @announced.size != Int(end) { return false }
      if (@possible?.months(@announced + [day]) else []).is_empty() { return false }
      @announced.push(day)
      @history.push(:confirmed(end, day_at(day)))
    }
    :take_back => {
      if @announced.pop() is none { return false }
      @history.push(:taken_back(End.all[@announced.size]))
    }
    :enter_adha(possible) => {
      if possible.days(@announced_adha).is_empty() { return false }
      if @possible_adha?.range() != possible.range() {
        @adha_history.push(:entered(range_of(possible.range())))
      }

      @possible_adha = possible
    }
    :confirm_adha(day) => {
      if @announced_adha is not none or not @adhas().has(day) { return false }
      @announced_adha = day
      @adha_history.push(:confirmed(day_at(day)))
    }
    :take_adha_back => {
      if @announced_adha.take() is none { return false }
      @adha_history.push(:taken_back)
    }
    :add_closure(order) => {
      if order.when.has_ended() { return false }
      @orders.push(order)
    }
    :change_closure(order, pick) => {
      if order.when.has_ended() { return false }
      @orders[Int(pick) % @orders.size] = order
    }
    :remove_closure(pick) => _ = @orders.remove(Int(pick) % @orders.size)
    :publish(desk, sketch) => {
      if not @editors.has((desk, person)) { return false }
      if sketch.closure is some(it) and it.has(it.through) and it.through < today { return false }
      if sketch.closure?.first_year == 1999 { return false }
      @sketches[Int(desk)] = sketch
    }
    :set_editor(desk, other, is_editor) => {
      if is_editor and other is :visitor { return false }
      @editors.retain(pair => pair != (desk, other))
      if is_editor { @editors.push((desk, other)) }
    }
    :restart => {}
  }

  true
}

// `clients` and `person_ids` are in the order of Person, and `office_ids` in that of Desk.
data Scene { clients: List<TestClient>, person_ids: List<Text>, office_ids: List<Text> }

fn Scene.send(self, person: Person, action: Action, model: Ministry) {
  client = @clients[Int(person)]
  match action {
    :enter(possible) => {
      _ = client.send(entering_ramadan(RamadanDates {
        earliest_first: date_at(possible.first().0),
        latest_first: date_at(possible.first().1),
        earliest_last: date_at(possible.last().0),
        latest_last: date_at(possible.last().1),
      }))
    }
    :confirm(end, pick) => {
      day = day_at(model.listed_day(end, pick))
      client.send(Server.dates.confirm(Seen.of(this_ramadan().revision), end, day))
    }
    :take_back => client.send(taking_ramadan_back())
    :enter_adha(possible) => {
      _ = client.send(
        entering_adha(date_at(possible.range().0).day, date_at(possible.range().1).day)
      )
    }
    :confirm_adha(day) => client.send(confirming_adha(date_at(day).day))
    :take_adha_back => client.send(taking_adha_back())
    :add_closure(order) => _ = client.send(Server.closures.add(order.closure(@office_ids)))
    :change_closure(order, pick) => {
      _ = client.send(
        changing(listed()[Int(pick) % model.orders.size].id, order.closure(@office_ids))
      )
    }
    :remove_closure(pick) => client.send(removing(listed()[Int(pick) % model.orders.size].id))
    :publish(desk, sketch) => _ = client.send(saving(@office_ids[Int(desk)], sketch.schedule()))
    :set_editor(desk, other, is_editor) => {
      (id, person_id) = (@office_ids[Int(desk)], @person_ids[Int(other)])
      client.send(
        if is_editor {
          Server.management.add_editor(id, person_id)
        } else {
          Server.management.remove_editor(id, person_id)
        }
      )
    }
    :restart => {}
  }
}

// Everyone tries the action in turn, with the coordinator last.
fn Scene.try_as_everyone(self, action: Action, edit model: Ministry) {
  for person in reverse Person.all {
    refusal = refusal_of(() => @send(person, action, model))
    expect (refusal is none) == model.apply(person, action)
    expect refusal is none | some(:signed_out | :forbidden | :invalid | :not_found)
  }
}

fn refusal_of(call: fn() fails calls.CallError) -> calls.CallErrorKind? {
  call() catch failure { return failure.kind }
  none
}

type NearDay = Int where -3 <= it <= 47
type NearAdha = Int where 86 <= it <= 111

test "the server agrees with the model, whoever tries what" (
  sketches: [Sketch; 2],
  possible: Possible,
  actions: Actions,
  days: (NearDay, NearAdha),
) with scenarios {
  set_time_limit(2m)
  play(() => {
    set_clock("{date_at(today)} 12:00")
    (coordinator, (ann, ann_id), (bo, bo_id)) =
      (signed_in("coordinator"), invited("ann"), invited("bo"))
    scene = Scene {
      clients: [copy coordinator, ann, bo, anonymous()],
      person_ids: [id_of(coordinator, "coordinator"), ann_id, bo_id, "nobody"],
      office_ids: Desk.all.map(desk => coordinator.send(Server.management.add(named(desk.name)))),
    }

    opening: List<Action> = [
      :set_editor(:permits, :ann, true),
      :set_editor(:archive, :bo, true),
      :publish(:permits, sketches[0]),
      :publish(:archive, sketches[1]),
      :enter(possible),
    ]

    var model = Ministry {}
    for action in opening + actions {
      if action is :change_closure(_, _) | :remove_closure(_) and model.orders.is_empty() {
        continue
      }

      if action is :restart {
        kill()
        start([])
      } else {
        scene.try_as_everyone(action, edit model)
      }

      offices = model_offices(model.sketches, model.orders)
      for day in [Int(days.0), Int(days.1)] {
        plan = anonymous().send(Server.visits.plan(date_at(day), scene.office_ids))
        years = years_for(day, model.months(), model.adhas())
        expect_plan(plan, offices, years, day)

        // While dates are missing, the reasons go by any that could be entered.
        widest = Possible { firsts: (-3, 3), may_end_early: true, may_end_late: true }
        any_year = years_for(day, widest.months([]), PossibleAdha { ends: (95, 101) }.days(none))
        expect_reasons(plan, offices, if years.is_empty() { any_year } else { years }, day)
      }

      expect this_adha().newest_first.map(change => change.event) == model.adha_history.reversed()
      expect this_ramadan().newest_first.map(change => change.event) == model.history.reversed()
    }
  })
}
