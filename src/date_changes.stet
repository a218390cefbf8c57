// What a change to Ramadan's dates (dates.stet) has in common with one to Eid al-Adha's
// (adha_dates.stet).
import calls { CallError, Seen }
import time { Date }
import ../share/calendar { HijriYear, Range }

// A confirmation may be made and taken back, so a decision goes by how many changes there have
// been.
pub data Revision { year: HijriYear, changes: Int }

// The public history doesn't say which coordinator made a change.
pub data Change<E> { at: Moment, event: E }

pub type Refusal =
  | blank_form
  | leaves_out_confirmed
  | not_entered
  | already_confirmed
  | not_remaining
  | nothing_confirmed

pub fn refusal(reason: Refusal) -> CallError {
  match reason {
    :blank_form => calls.invalid("Enter the possible dates.")
    :leaves_out_confirmed =>
      calls.invalid("These leave out a confirmed date. Take that confirmation back first.")
    :not_entered => calls.invalid("Enter the possible dates first.")
    :already_confirmed =>
      calls.invalid("That has been confirmed already. To correct it, take it back first.")
    :not_remaining => calls.invalid("That isn't one of the remaining possible dates.")
    :nothing_confirmed => calls.invalid("Nothing has been confirmed yet.")
  }
}

// Returns that year's saved dates, unless they've changed since the coordinator saw them.
pub fn unchanged_since<T: Owned>(seen: Seen<Revision>, current: Revision, take saved: T?) -> T {
  seen.check_unchanged(
    current,
    message: "The dates have changed since you saw them. Check them, and try again.",
  )

  saved else fail refusal(:not_entered)
}

// `field` is the one that has the latest date.
pub fn range(earliest: Date, latest: Date, field: Str) -> Range {
  if latest < earliest {
    fail calls.invalid("This is before the earliest date.", field: field)
  }

  Range { earliest: earliest.day_number(), latest: latest.day_number() }
}
