// When several offices are open together: for certain, or only if the announcements go one way.
import ./adha { Adha }
import ./calendar { Day }
import ./ministry { HoursInForce }
import ./ramadan { Ramadan }
import ./schedule { YearOutcome }
import ./spans { Span, covers, minutes_in_day, spans_where }

// How many offices one visit can have, which bounds the work that one call can ask for.
pub const most_offices = 30

// The times that are added to the certain ones if the year turns out in any of these ways.
pub data Branch { outcomes: List<YearOutcome>, spans: List<Span> }

// `uncertain` has the times that are in any of the branches.
pub data Availability { certain: List<Span>, uncertain: List<Span>, branches: List<Branch> }

// What's known for one day. With no outcomes, nothing is promised for it.
pub data Prospect { day: Day, outcomes: List<YearOutcome>, is_eve_promised: Bool }

// The office's times that may be promised. A row that opened on the day before is left out if
// nothing is promised for that day.
pub fn Prospect.hours(self, office: HoursInForce, outcome: YearOutcome) -> List<Span> {
  claim every minute: Int { covers(result, minute) == @promises(office, outcome, minute) }

  if @is_eve_promised { office.hours(@day, outcome) } else { office.same_day_hours(@day, outcome) }
}

pub spec fn Prospect.promises(
  self,
  office: HoursInForce,
  outcome: YearOutcome,
  minute: Int,
) -> Bool {
  office.is_open_same_day(@day, outcome, minute)
    or (@is_eve_promised and office.is_open(@day, outcome, minute))
}

// A schedule is none for an office whose hours aren't known, which is never counted as open.
pub spec fn all_open(
  schedules: [HoursInForce?],
  prospect: Prospect,
  outcome: YearOutcome,
  minute: Int,
) -> Bool {
  not schedules.is_empty() and every schedule in schedules {
    schedule is some(known) and prospect.promises(known, outcome, minute)
  }
}

// Whether a visitor is told that this minute works if the year turns out in this way.
pub spec fn offers(branches: [Branch], outcome: YearOutcome, minute: Int) -> Bool {
  any branch in branches {
    branch.outcomes.has(outcome) and covers(branch.spans, minute)
  }
}

pub fn of(schedules: [HoursInForce?], prospect: Prospect) -> Availability {
  claim every minute in 0..minutes_in_day {
    covers(result.certain, minute)
      == (not prospect.outcomes.is_empty()
        and every outcome in prospect.outcomes { all_open(schedules, prospect, outcome, minute) })
  }

  claim every minute in 0..minutes_in_day {
    covers(result.uncertain, minute)
      == (not covers(result.certain, minute)
        and any outcome in prospect.outcomes { all_open(schedules, prospect, outcome, minute) })
  }

  // A branch never offers a time at which one of its own outcomes would close an office.
  claim every branch in result.branches {
    every outcome in branch.outcomes {
      every minute in 0..minutes_in_day {
        covers(branch.spans, minute)
          == (all_open(schedules, prospect, outcome, minute) and not covers(result.certain, minute))
      }
    }
  }

  // A dependent time is listed with every outcome that allows it, and with no other.
  claim every outcome: YearOutcome {
    every minute in 0..minutes_in_day {
      offers(result.branches, outcome, minute)
        == (prospect.outcomes.has(outcome)
          and all_open(schedules, prospect, outcome, minute)
          and not covers(result.certain, minute))
    }
  }

  claim every branch in result.branches {
    not branch.outcomes.is_empty() and not branch.spans.is_empty()
  }

  open = prospect.outcomes.map(outcome => open_together(schedules, prospect, outcome))
  certain = spans_where(minute => not open.is_empty() and open.all(it => covers(it, minute)))
  uncertain =
    spans_where(minute => not covers(certain, minute) and open.any(it => covers(it, minute)))

  var branches = List<Branch>()
  for i, outcome in prospect.outcomes {
    added = spans_where(minute => covers(open[i], minute) and not covers(certain, minute))
    if not added.is_empty() { add_to_branch(edit branches, outcome, added) }
  }

  Availability { certain, uncertain, branches }
}

fn open_together(
  schedules: [HoursInForce?],
  prospect: Prospect,
  outcome: YearOutcome,
) -> List<Span> {
  claim every minute in 0..minutes_in_day {
    covers(result, minute) == all_open(schedules, prospect, outcome, minute)
  }

  if schedules.is_empty() { return [] }
  var shared: List<Span> = [Span { from: 0, until: minutes_in_day }]
  for schedule in schedules {
    some(known) = schedule else return []
    shared = spans.intersection(shared, prospect.hours(known, outcome))
  }

  shared
}

// Outcomes that add the same times share a branch.
fn add_to_branch(edit branches: List<Branch>, outcome: YearOutcome, added: List<Span>) {
  if branches.find_where(branch => branch.spans == added) is some(at) {
    branches[at].outcomes.push(outcome)
  } else {
    branches.push(Branch { outcomes: [outcome], spans: added })
  }
}

// The ways in which this Ramadan could still turn out, with one day for Eid al-Adha.
pub fn with_adha_on(adha: Day, dates: Ramadan) -> List<YearOutcome> {
  claim not result.is_empty()
  claim every outcome: YearOutcome {
    result.has(outcome) == (outcome.adha == adha and dates.is_possible(outcome.ramadan))
  }

  proof ramadan.an_outcome_always_remains(dates)
  dates.outcomes().map(month => YearOutcome { ramadan: month, adha })
}

// The days on which this Eid al-Adha could still fall, with one way for Ramadan to turn out.
pub fn with_ramadan_as(month: ramadan.Outcome, dates: Adha) -> List<YearOutcome> {
  claim not result.is_empty()
  claim every outcome: YearOutcome {
    result.has(outcome) == (outcome.ramadan == month and dates.is_possible(outcome.adha))
  }

  dates.remaining().days().map(adha => YearOutcome { ramadan: month, adha })
}
