// Finds the shortest way to say which of the possible outcomes a time depends on.
import ./calendar { Day }
import ./ramadan { End }
import ./schedule { YearOutcome }

// `falls_on` is for when one end of Ramadan decides it alone.
pub type Condition = falls_on(End, List<Day>) | adha_on(List<Day>) | one_of(List<YearOutcome>)

pub spec fn Condition.holds(self, outcome: YearOutcome) -> Bool {
  match self {
    :falls_on(end, days) => days.has(outcome.ramadan.day(end))
    :adha_on(days) => days.has(outcome.adha)
    :one_of(outcomes) => outcomes.has(outcome)
  }
}

pub fn picking_out(wanted: [YearOutcome], possible: [YearOutcome]) -> Condition {
  claim every outcome in possible { result.holds(outcome) == wanted.has(outcome) }

  for end in End.all {
    days = ramadan.days_of(wanted.map(it => it.ramadan), end)
    if possible.all(outcome => days.has(outcome.ramadan.day(end)) == wanted.has(outcome)) {
      return :falls_on(end, days)
    }
  }

  adhas = wanted.map(it => it.adha)
  if possible.all(outcome => adhas.has(outcome.adha) == wanted.has(outcome)) {
    return :adha_on(adhas)
  }

  :one_of(wanted)
}
