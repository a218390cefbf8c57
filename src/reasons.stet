// Why a visit has no certain time: the closures that shut an office on that day, or may.
import ../share/calendar { Day }
import ../share/ministry { HoursInForce, Period }
import ../share/profile { Phrase }
import ../share/schedule { AdhaClosure, FitrClosure, Holiday, Schedule, YearOutcome }
import ./openings
import ./state { State }

// One of an office's closures. All but the last are its own.
pub type Cause =
  | eid(FitrClosure)
  | adha(AdhaClosure)
  | holiday(Holiday)
  | ministry(reason: Phrase, period: Period)

// A closure `is_of_eve` if it only covers the day before, whose night was the office's only time.
pub data Reason { cause: Cause, is_sure: Bool, is_of_eve: Bool }

// It's sure to be shut if some closure shuts it whatever is announced, even if that's not always
// the same one.
pub data Shut { key id: Text, is_sure: Bool, reasons: List<Reason> }

// Those of these offices that a closure could shut.
pub fn shut_among(db: State, ids: [Text], day: Day) -> List<Shut> {
  outcomes = openings.conceivable(db, day)
  ids.filter_map(id => shut(db, id, day, outcomes))
}

fn shut(db: State, id: Text, day: Day, outcomes: [YearOutcome]) -> Shut? {
  (hours, causes) = (openings.hours_in_force(db, id), causes_for(db, id))
  shutting = outcomes.map(outcome => shutting_under(outcome, causes, hours, day))
  reasons = causes.filter(cause => shutting.any(it => it.has(cause))).map(cause => Reason {
    cause,
    is_sure: shutting.all(it => it.has(cause)),
    is_of_eve: not outcomes.any(outcome => cause.has(day, outcome)),
  })

  if reasons.is_empty() { return none }
  Shut { id, is_sure: shutting.all(it => not it.is_empty()), reasons }
}

fn causes_for(db: State, id: Text) -> List<Cause> {
  var causes = List<Cause>()
  if db.hours.get(id)?.schedule is some(own) {
    if own.eid is some(closure) { causes.push(:eid(closure)) }
    if own.adha is some(closure) { causes.push(:adha(closure)) }
    for holiday in own.holidays { causes.push(:holiday(holiday)) }
  }

  for row in db.closures.all() {
    closure = row.value()
    if closure.applies_to(id) { causes.push(:ministry(closure.reason, closure.period)) }
  }

  causes
}

fn Cause.has(self, day: Day, outcome: YearOutcome) -> Bool {
  (from, through) = match self {
    :eid(closure) => closure.days(outcome.ramadan)
    :adha(closure) => closure.days(outcome.adha)
    :holiday(holiday) => return holiday.has(day)
    :ministry(_, period) => return period.has(day, outcome.adha)
  }

  from <= day <= through
}

fn shutting_under(
  outcome: YearOutcome,
  causes: [Cause],
  hours: HoursInForce?,
  day: Day,
) -> List<Cause> {
  covering = causes.filter(cause => cause.has(day, outcome))
  if not covering.is_empty() { return covering }
  some(known) = hours else return []
  eve = Day.of(day - 1) else return []
  never_closed = Schedule { ..known.own, eid: none, adha: none, holidays: [] }
  has_lost_night =
    known.hours(day, outcome).is_empty() and not never_closed.hours(day, outcome).is_empty()

  if has_lost_night { causes.filter(cause => cause.has(eve, outcome)) } else { [] }
}
