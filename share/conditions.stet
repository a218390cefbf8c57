// Finds the shortest way to say which of the possible outcomes a time depends on.
import ./calendar { Day }
import ./ramadan { End, Outcome }

// `falls_on` is for when one end of the month decides it alone.
pub type Condition = falls_on(End, List<Day>) | one_of(List<Outcome>)

spec fn Condition.holds(self, outcome: Outcome) -> Bool {
  match self {
    :falls_on(end, days) => days.has(outcome.day(end))
    :one_of(outcomes) => outcomes.has(outcome)
  }
}

pub fn picking_out(wanted: [Outcome], possible: [Outcome]) -> Condition {
  claim every outcome in possible { result.holds(outcome) == wanted.has(outcome) }

  for end in End.all {
    days = ramadan.days_of(wanted, end)
    if possible.all(outcome => days.has(outcome.day(end)) == wanted.has(outcome)) {
      return :falls_on(end, days)
    }
  }

  :one_of(wanted)
}
