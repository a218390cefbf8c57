import time { TimeOfDay }
import ./calendar { Weekday, on }
import ./ramadan { begun, outcome, unconfirmed }
import ./schedule { FitrClosure, Schedule, Shift, civil_service, service_desk }
import ./spans { written }

pub fn outcomes_of(dates: Ramadan) -> List<YearOutcome> { with_adha_on(on("2027-05-17"), dates) }

fn known(own: Schedule) -> HoursInForce? { HoursInForce { own } }

fn on_day(day: Day, outcomes: List<YearOutcome>) -> Prospect {
  Prospect { day, outcomes, is_eve_promised: true }
}

fn both_offices(date: Str, dates: Ramadan) -> Availability {
  of([known(civil_service()), known(service_desk())], on_day(on(date), outcomes_of(dates)))
}

test "on a day that may be the first, only what both timetables share is certain" {
  found = both_offices("2027-02-08", unconfirmed())
  expect written(found.certain) == "11:00-12:00 13:00-14:30"
  expect written(found.uncertain) == "08:00-11:00 12:00-13:00 14:30-15:00"
  expect found.branches.map(it => written(it.spans)) == ["12:00-13:00 14:30-15:00", "08:00-11:00"]
  expect found.branches[0].outcomes == outcomes_of(begun("2027-02-08"))
  expect found.branches[1].outcomes == outcomes_of(begun("2027-02-09"))
}

test "an announcement turns one branch certain and drops the other" {
  expect written(both_offices("2027-02-08", begun("2027-02-08")).certain) == "11:00-15:00"
  late = both_offices("2027-02-08", begun("2027-02-09"))
  expect written(late.certain) == "08:00-12:00 13:00-14:30" and late.branches.is_empty()
}

test "a day in the middle of the month is certain before any announcement" {
  found = both_offices("2027-02-17", unconfirmed())
  expect written(found.certain) == "11:00-15:00" and found.uncertain.is_empty()
}

test "a day that may be Eid has no certain time" {
  found = of([known(service_desk())], on_day(on("2027-03-10"), outcomes_of(unconfirmed())))
  expect found.certain.is_empty() and written(found.uncertain) == "11:00-16:00 21:00-24:00"
  expect found.branches.map(it => it.outcomes.map(year => year.ramadan))
    == [[outcome("2027-02-09", "2027-03-10")]]
}

test "offices that are each open under a different outcome are never open together" {
  only_ramadan = Schedule { ..civil_service(), ordinary: [] }
  never_ramadan = Schedule { ..civil_service(), ramadan: [] }
  found = of(
    [known(only_ramadan), known(never_ramadan)],
    on_day(on("2027-02-08"), outcomes_of(unconfirmed())),
  )
  expect found.certain.is_empty() and found.uncertain.is_empty()
}

test "nothing is promised with no offices, no hours or no dates" {
  (day, outcomes) = (on("2027-02-17"), outcomes_of(unconfirmed()))
  nothing = Availability { certain: [], uncertain: [], branches: [] }
  expect of([], on_day(day, outcomes)) == nothing
  expect of([known(civil_service()), none], on_day(day, outcomes)) == nothing
  expect of([known(civil_service())], on_day(day, [])) == nothing
}

type Hour = Int where 0 <= it <= 23
type Offset = Int where -3 <= it <= 40

data Sketch { ordinary: (Hour, Hour), ramadan: (Hour, Hour), eid: FitrClosure? }

fn daily(id: Int, hours: (Hour, Hour)) -> List<Shift> {
  if hours.0 == hours.1 { return [] }
  at = TimeOfDay { hour: 0, minute: 0, second: 0, ms: 0 }
  opens = TimeOfDay { ..at, hour: min(hours.0, hours.1) }
  [Shift { id, days: Weekday.all, opens, closes: TimeOfDay { ..at, hour: max(hours.0, hours.1) } }]
}

// The claims check what's in a branch, and this checks that no outcome is left out of them.
test "each outcome that adds a time is in exactly one branch" (
  sketches: [Sketch; 2],
  offset: Offset,
) {
  schedules = sketches.map(it => {
    known(Schedule { ordinary: daily(1, it.ordinary), ramadan: daily(2, it.ramadan), eid: it.eid })
  })

  (day, outcomes) = (on("2027-02-08") + offset, outcomes_of(unconfirmed()))
  found = of(schedules, on_day(day, outcomes))
  for outcome in outcomes {
    adds_time = of(schedules, on_day(day, [outcome])).certain != found.certain
    expect found.branches.count(it => it.outcomes.has(outcome)) == if adds_time { 1 } else { 0 }
  }
}
