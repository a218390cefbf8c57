// How to say which dates a time depends on, in the planner and in the "open now" line.
import locale
import messages
import ../../share/conditions { Condition }
import ./words { day_text, either_day_text }

table Say                       | text: Literal? {
  if_begins(days: Text)         | `If Ramadan begins on {days}`
  if_eid(days: Text)            | `If Eid al-Fitr is on {days}`
  if_adha(days: Text)           | `If Eid al-Adha is on {days}`
  if_runs(months: Text)         | `If Ramadan runs {months}`
  runs(first: Text, last: Text) | `from {first} to {last}`
}

Say is translated

// Visitors think of the month's end as the day of Eid, which follows its last day.
pub fn condition_text(condition: Condition) -> Text {
  match condition {
    :falls_on(:first, days) => say(:if_begins(either_day_text(days)))
    :falls_on(:last, days) => {
      say(:if_eid(locale.list(days.map(last => day_text(last + 1)), :disjunction)))
    }
    :adha_on(days) => say(:if_adha(either_day_text(days)))
    :one_of(outcomes) => {
      months = outcomes.map(it => say(:runs(day_text(it.ramadan.first), day_text(it.ramadan.last))))
      say(:if_runs(locale.list(months, :disjunction)))
    }
  }
}
