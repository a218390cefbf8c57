// When several offices are open together: for certain, or only if the announcements go one way.
import ./adha { Adha }
import ./calendar { Day }
import ./ministry { HoursInForce }
import ./ramadan { Ramadan }
import ./schedule { YearOutcome }
import ./spans { Span, covers, minutes_in_day, spans_where }

// How many offices one visit can have, which bounds the work that one call can ask for.
pub const most_offices = 30

// The times that are added to the certain ones if the year turns out in any of these ways.
pub data Branch { outcomes: List<YearOutcome>, spans: List<Span> }

// `uncertain` has the times that are in any of the branches.
pub data Availability { certain: List<Span>, uncertain: List<Span>, branches: List<Branch> }

// A schedule is none for an office whose hours aren't known, which is never counted as open.
pub spec fn all_open(
  schedules: [HoursInForce?],
  day: Day,
  outcome: YearOutcome,
  minute: Int,
  counts_eve: Bool,
) -> Bool {
  not schedules.is_empty() and every schedule in schedules {
    schedule is some(known) and known.is_open(day, outcome, minute, counts_eve)
  }
}

// Whether a visitor is told that this minute works if the year turns out in this way.
pub spec fn offers(branches: [Branch], outcome: YearOutcome, minute: Int) -> Bool {
  any branch in branches {
    branch.outcomes.has(outcome) and covers(branch.spans, minute)
  }
}

// With no outcomes, nothing is known about the day, and so nothing is promised. Nor is a row that
// opened on the day before, unless `counts_eve`.
pub fn of(
  schedules: [HoursInForce?],
  day: Day,
  outcomes: [YearOutcome],
  counts_eve: Bool,
) -> Availability {
  claim every minute in 0..minutes_in_day {
    covers(result.certain, minute)
      == (not outcomes.is_empty()
        and every outcome in outcomes { all_open(schedules, day, outcome, minute, counts_eve) })
  }

  claim every minute in 0..minutes_in_day {
    covers(result.uncertain, minute)
      == (not covers(result.certain, minute)
        and any outcome in outcomes { all_open(schedules, day, outcome, minute, counts_eve) })
  }

  // A branch never offers a time at which one of its own outcomes would close an office.
  claim every branch in result.branches {
    every outcome in branch.outcomes {
      every minute in 0..minutes_in_day {
        covers(branch.spans, minute)
          == (all_open(schedules, day, outcome, minute, counts_eve)
            and not covers(result.certain, minute))
      }
    }
  }

  // A dependent time is listed with every outcome that allows it, and with no other.
  claim every outcome: YearOutcome {
    every minute in 0..minutes_in_day {
      offers(result.branches, outcome, minute)
        == (outcomes.has(outcome)
          and all_open(schedules, day, outcome, minute, counts_eve)
          and not covers(result.certain, minute))
    }
  }

  claim every branch in result.branches {
    not branch.outcomes.is_empty() and not branch.spans.is_empty()
  }

  open = outcomes.map(outcome => open_together(schedules, day, outcome, counts_eve))
  certain = spans_where(minute => not open.is_empty() and open.all(it => covers(it, minute)))
  uncertain =
    spans_where(minute => not covers(certain, minute) and open.any(it => covers(it, minute)))

  var branches = List<Branch>()
  for i, outcome in outcomes {
    added = spans_where(minute => covers(open[i], minute) and not covers(certain, minute))
    if not added.is_empty() { add_to_branch(edit branches, outcome, added) }
  }

  Availability { certain, uncertain, branches }
}

fn open_together(
  schedules: [HoursInForce?],
  day: Day,
  outcome: YearOutcome,
  counts_eve: Bool,
) -> List<Span> {
  claim every minute in 0..minutes_in_day {
    covers(result, minute) == all_open(schedules, day, outcome, minute, counts_eve)
  }

  if schedules.is_empty() { return [] }
  var shared: List<Span> = [Span { from: 0, until: minutes_in_day }]
  for schedule in schedules {
    some(known) = schedule else return []
    shared = spans.intersection(shared, known.hours(day, outcome, counts_eve))
  }

  shared
}

// Outcomes that add the same times share a branch.
fn add_to_branch(edit branches: List<Branch>, outcome: YearOutcome, added: List<Span>) {
  if branches.find_where(branch => branch.spans == added) is some(at) {
    branches[at].outcomes.push(outcome)
  } else {
    branches.push(Branch { outcomes: [outcome], spans: added })
  }
}

// The ways in which this Ramadan could still turn out, with one day for Eid al-Adha.
pub fn with_adha_on(adha: Day, dates: Ramadan) -> List<YearOutcome> {
  claim not result.is_empty()
  claim every outcome: YearOutcome {
    result.has(outcome) == (outcome.adha == adha and dates.is_possible(outcome.ramadan))
  }

  proof ramadan.an_outcome_always_remains(dates)
  dates.outcomes().map(month => YearOutcome { ramadan: month, adha })
}

// The days on which this Eid al-Adha could still fall, with one way for Ramadan to turn out.
pub fn with_ramadan_as(month: ramadan.Outcome, dates: Adha) -> List<YearOutcome> {
  claim not result.is_empty()
  claim every outcome: YearOutcome {
    result.has(outcome) == (outcome.ramadan == month and dates.is_possible(outcome.adha))
  }

  dates.remaining().days().map(adha => YearOutcome { ramadan: month, adha })
}
