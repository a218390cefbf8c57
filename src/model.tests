// Compares the server with a plain model. Every claim trusts the same definitions of "open" and
// "possible", so this works those out afresh from SPEC.md and NOTES.md, a whole hour at a time.
import calls { Edit, Seen }
import time { Date }
import server/scenarios { TestClient, anonymous, kill, start }
import ../share/calendar { Weekday, on }
import ../share/profile { Bilingual, Profile }
import ../share/ramadan { Confirmed, End, Outcome, Ramadan, Range }
import ../share/schedule { EidClosure, Holiday, Regime, Schedule, Shift, at }
import ../share/spans { Span }
import ./account { signed_in }
import ./dates { PossibleDates, entering, taking_back, this_year }
import ./hours { saving }
import ./main { play }
import ./management { named }
import ./people { id_of, invited }
import ./state { Event, Hours, Office, State }
import ./visits { Plan }

// Days are counted from Monday 8 February 2027, which is the calculated 1 Ramadan 1448.
type Offset = Int where -8 <= it <= 52

fn day_at(offset: Int) -> calendar.Day { calendar.Day(on("2027-02-08") + offset) }
fn date_at(offset: Int) -> Date { calendar.date_of(day_at(offset)) }

// ## An office

// It opens this many hours before noon, and closes this many after, which may be on the next day.
type Before = Int where 0 <= it <= 12
type After = Int where 0 <= it <= 23
data Opening { before: Before, after: After }
data Closure { from: Offset, through: Offset }

// Each week begins on Sunday.
data Sketch { ordinary: [Opening; 7], ramadan: [Opening; 7], eid: EidClosure?, closure: Closure? }

fn Sketch.schedule(self) -> Schedule {
  var holidays = List<Holiday>()
  if @closure is some(it) and it.from <= it.through {
    holidays.push(Holiday {
      id: 0,
      reason: "",
      from: date_at(it.from),
      through: date_at(it.through),
    })
  }

  Schedule { ordinary: shifts(@ordinary, 0), ramadan: shifts(@ramadan, 7), eid: @eid, holidays }
}

fn shifts(week: [Opening], first_id: Int) -> List<Shift> {
  var found = List<Shift>()
  for i in 0..7 {
    (from, until) = row(week, i)
    if from == until { continue }
    (opens, closes) = (at(from, 0), at(until % 24, 0))
    found.push(Shift { id: first_id + i, days: [Weekday.all[i]], opens, closes })
  }

  found
}

// When that weekday's row opens and closes, in hours from its midnight. It's cut short where it
// would be refused, for running into the next day's row or round to its own opening time.
fn row(week: [Opening], weekday: Int) -> (Int, Int) {
  (it, next) = (week[weekday], week[(weekday + 1) % 7])
  opens = 12 - it.before
  (opens, min(12 + it.after, min(36 - next.before, max(24, opens + 23))))
}

// One way for Ramadan to turn out.
data Month { first: Int, length: Int }

fn Month.last(self) -> Int { @first + @length - 1 }
fn Month.outcome(self) -> Outcome { Outcome { first: day_at(@first), last: day_at(@last()) } }

// This writes out Ramadan and the Eid closure a day at a time, and looks the day up.
fn Sketch.regime(self, month: Month, day: Int) -> Regime {
  if @closure is some(it) and it.from <= day <= it.through { return :holiday }
  var days = List<Regime>()
  for number in 1..=month.length {
    is_closed = @eid?.from_ramadan_day is some(from) and number >= from
    days.push(if is_closed { :eid } else { :ramadan })
  }

  for _ in 0..(@eid?.through_shawwal_day else 0) { days.push(:eid) }
  days.get(day - month.first) else :ordinary
}

fn Sketch.is_open(self, month: Month, day: Int, hour: Int) -> Bool {
  if @regime(month, day) is :eid | :holiday { return false }
  for opened in day - 1..=day {
    weekday = (opened + 1).floor_mod(7)
    (from, until) = match @regime(month, opened) {
      :ordinary => row(@ordinary, weekday)
      :ramadan => row(@ramadan, weekday)
      :eid | :adha | :holiday => continue
    }

    if opened * 24 + from <= day * 24 + hour < opened * 24 + until { return true }
  }

  false
}

// ## The dates

type FirstDay = Int where -3 <= it <= 3

// These are always fit to enter. dates.tests tries those that aren't.
data Possible { firsts: (FirstDay, FirstDay), may_end_early: Bool, may_end_late: Bool }

// Each is an earliest and a latest day.
fn Possible.first(self) -> (Int, Int) { (min(@firsts.0, @firsts.1), max(@firsts.0, @firsts.1)) }

fn Possible.last(self) -> (Int, Int) {
  earliest = @first().0 + if @may_end_early { 28 } else { 29 }
  (earliest, max(earliest, @first().1 + if @may_end_late { 29 } else { 28 }))
}

fn range_of(days: (Int, Int)) -> Range {
  Range { earliest: day_at(days.0), latest: day_at(days.1) }
}

// `announced` has the confirmed first day, and then the last.
fn Possible.months(self, announced: [Int]) -> List<Month> {
  var months = List<Month>()
  for first in @first().0..=@first().1 {
    for last in @last().0..=@last().1 {
      month = Month { first, length: last - first + 1 }
      agrees = announced == [first, last][..announced.size]
      if agrees and month.length is 29 | 30 { months.push(month) }
    }
  }

  months
}

// ## The answer

const whole_hours: List<Int> = List.filled_by(24, hour => hour)

fn hours_in(spans: [Span]) -> List<Int> {
  var found = List<Int>()
  for span in spans {
    expect span.from % 60 == 0 and span.until % 60 == 0
    for hour in span.from / 60..span.until / 60 { found.push(hour) }
  }

  found
}

// An office is none if it has no hours.
fn expect_plan(plan: Plan, offices: [Sketch?], months: [Month], day: Int) {
  open = months.map(month => {
    whole_hours.filter(
      hour => offices.all(office => office is some(it) and it.is_open(month, day, hour))
    )
  })

  certain = whole_hours.filter(hour => not open.is_empty() and open.all(it => it.has(hour)))
  dependent = whole_hours.filter(hour => not certain.has(hour) and open.any(it => it.has(hour)))
  expect hours_in(plan.together.certain) == certain
  expect hours_in(plan.together.uncertain) == dependent

  // Further away, the plan may go by another year's dates, or by none.
  if -3 <= day <= 47 {
    expect plan.outcomes.map(it => it.ramadan) == months.map(month => month.outcome())
  }

  for i, month in months {
    added = open[i].filter(hour => dependent.has(hour))
    listed = plan.together.branches.filter(
      branch => branch.outcomes.any(it => it.ramadan == month.outcome())
    )
    expect listed.map(it => hours_in(it.spans)) == [added].filter(it => not it.is_empty())
  }

  for i, office in offices {
    expect plan.chosen[i].regimes == Regime.all.filter(regime => {
      office is some(it) and months.any(month => it.regime(month, day) == regime)
    })
  }
}

type Offices = List<Sketch> where 1 <= it.size <= 4

test "a plan agrees with the model, whatever the hours, the dates and the announcements" (
  offices: Offices,
  possible: Possible,
  pick: u8,
  day: Offset,
) {
  var db = State {}, ids = List<Text>()
  for i, office in offices {
    ids.push("{i}")
    profile = Profile { name: Bilingual { english: "Office {i}" }, location: Bilingual {} }
    db.offices.put("{i}", Office { profile })
    db.hours.put("{i}", Hours { schedule: office.schedule(), saved_at: Moment.epoch() })
  }

  all = possible.months([])
  actual = all[Int(pick) % all.size]
  stages: List<Confirmed> = [:neither, :first(actual.outcome().first), :both(actual.outcome())]
  for count, confirmed in stages {
    (first, last) = (range_of(possible.first()), range_of(possible.last()))
    db.ramadans.put(1448, Ramadan { year: 1448, first, last, confirmed })
    plan = visits.plan(db, Clock.now(), date_at(day), ids)
    months = possible.months([actual.first, actual.last()][..count])
    expect_plan(plan, offices.map(it => some(copy it)), months, day)
  }
}

// ## The whole server

const today = 0

type Person = coordinator | ann | bo | visitor
type Desk = permits | archive

type Action =
  | enter(Possible)
  | confirm(End, pick: u8)
  | take_back
  | publish(Desk, Sketch)
  | set_editor(Desk, Person, is_editor: Bool)
  | restart

type Actions = List<Action> where 6 <= it.size <= 12

data Ministry {
  possible: Possible? = none,
  announced: List<Int> = [],
  history: List<Event> = [],
  editors: List<(Desk, Person)> = [],
  sketches: List<Sketch?> = [none, none],
}

fn Ministry.months(self) -> List<Month> { @possible?.months(@announced) else [] }

// One of the listed days for that end, whether or not it's still possible.
fn Ministry.listed_day(self, end: End, pick: u8) -> Int {
  possible = @possible else return 0
  (earliest, latest) = if end is :first { possible.first() } else { possible.last() }
  earliest + Int(pick) % (latest - earliest + 1)
}

// Returns whether the action is allowed, and makes it if so.
fn Ministry.apply(edit self, person: Person, action: Action) -> Bool {
  if action is not :publish(_, _) and person is not :coordinator { return false }
  match action {
    :enter(possible) => {
      if possible.months(@announced).is_empty() { return false }
      if @possible.map(it => (it.first(), it.last())) != (possible.first(), possible.last()) {
        @history.push(:entered(range_of(possible.first()), range_of(possible.last())))
      }

      @possible = possible
    }
    :confirm(end, pick) => {
      day = @listed_day(end, pick)
      if @announced.size != Int(end) { return false }
      if (@possible?.months(@announced + [day]) else []).is_empty() { return false }
      @announced.push(day)
      @history.push(:confirmed(end, day_at(day)))
    }
    :take_back => {
      if @announced.pop() is none { return false }
      @history.push(:taken_back(End.all[@announced.size]))
    }
    :publish(desk, sketch) => {
      if not @editors.has((desk, person)) { return false }
      if sketch.closure is some(it) and it.from <= it.through < today { return false }
      @sketches[Int(desk)] = sketch
    }
    :set_editor(desk, other, is_editor) => {
      if is_editor and other is :visitor { return false }
      @editors.retain(pair => pair != (desk, other))
      if is_editor { @editors.push((desk, other)) }
    }
    :restart => {}
  }

  true
}

// `clients` and `person_ids` are in the order of Person, and `office_ids` in that of Desk.
data Scene { clients: List<TestClient>, person_ids: List<Text>, office_ids: List<Text> }

fn Scene.send(self, person: Person, action: Action, model: Ministry) {
  client = @clients[Int(person)]
  match action {
    :enter(possible) => {
      _ = client.send(entering(PossibleDates {
        earliest_first: date_at(possible.first().0),
        latest_first: date_at(possible.first().1),
        earliest_last: date_at(possible.last().0),
        latest_last: date_at(possible.last().1),
      }))
    }
    :confirm(end, pick) => {
      day = day_at(model.listed_day(end, pick))
      client.send(Server.dates.confirm(Seen.of(this_year().revision), end, day))
    }
    :take_back => client.send(taking_back())
    :publish(desk, sketch) => _ = client.send(saving(@office_ids[Int(desk)], sketch.schedule()))
    :set_editor(desk, other, is_editor) => {
      (id, person_id) = (@office_ids[Int(desk)], @person_ids[Int(other)])
      client.send(
        if is_editor {
          Server.management.add_editor(id, person_id)
        } else {
          Server.management.remove_editor(id, person_id)
        }
      )
    }
    :restart => {}
  }
}

// Everyone tries the action in turn, with the coordinator last.
fn Scene.try_as_everyone(self, action: Action, edit model: Ministry) {
  for person in reverse Person.all {
    refusal = refusal_of(() => @send(person, action, model))
    expect (refusal is none) == model.apply(person, action)
    expect refusal is none | some(:signed_out | :forbidden | :invalid | :not_found)
  }
}

fn refusal_of(call: fn() fails calls.CallError) -> calls.CallErrorKind? {
  call() catch failure { return failure.kind }
  none
}

type NearDay = Int where -3 <= it <= 47

test "the server agrees with the model, whoever tries what" (
  sketches: [Sketch; 2],
  possible: Possible,
  actions: Actions,
  day: NearDay,
) with scenarios {
  set_time_limit(2m)
  play(() => {
    scenarios.move_clock((today - 21) * 24h)  // A scene starts on 1 March.
    (coordinator, (ann, ann_id), (bo, bo_id)) =
      (signed_in("coordinator"), invited("ann"), invited("bo"))
    scene = Scene {
      clients: [copy coordinator, ann, bo, anonymous()],
      person_ids: [id_of(coordinator, "coordinator"), ann_id, bo_id, "nobody"],
      office_ids: Desk.all.map(desk => coordinator.send(Server.management.add(named(desk.name)))),
    }

    opening: List<Action> = [
      :set_editor(:permits, :ann, true),
      :set_editor(:archive, :bo, true),
      :publish(:permits, sketches[0]),
      :publish(:archive, sketches[1]),
      :enter(possible),
    ]

    var model = Ministry {}
    for action in opening + actions {
      if action is :restart {
        kill()
        start([])
      } else {
        scene.try_as_everyone(action, edit model)
      }

      plan = anonymous().send(Server.visits.plan(date_at(day), scene.office_ids))
      expect_plan(plan, model.sketches, model.months(), day)
      expect this_year().newest_first.map(change => change.event) == model.history.reversed()
    }
  })
}
