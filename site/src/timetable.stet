// How a schedule is shown to people.
import locale
import messages { translate }
import ../../share/calendar { Weekday }
import ../../share/schedule { AdhaClosure, FitrClosure, Holiday, Shift }
import ../../share/spans { Span }
import ./words { day_text, range_text, span_text }

table Say                               | text: Literal? {
  from_ramadan(from: Int, through: Int) | `{from} Ramadan to {through} Shawwal`
  from_eid(through: Int)                | `{through, plural, =1 {The day of Eid al-Fitr} other {Eid al-Fitr to # Shawwal}}`
  adha_days(from: Int, through: Int)    | `{from} to {through} Dhu al-Hijjah`
  next_day(times: Text)                 | `{times} the next day`
  closed_from(year: Int)                | `In {year}, closed from`
}

Say is translated

// Days that follow one another, and have the same hours. `night` is a row that runs past midnight.
data Run { first: Weekday, last: Weekday, spans: List<Span>, night: Text? }

fn Run.is_closed(self) -> Bool { @spans.is_empty() and @night is none }

fn runs(shifts: [Shift]) -> List<Run> {
  by_day = shifts.filter(shift => shift.minutes_past_midnight() == 0)
  nights = shifts.filter(shift => shift.minutes_past_midnight() > 0)
  var found = List<Run>()
  for weekday in Weekday.all {
    hours = schedule.hours_on(by_day, weekday)
    open = spans.spans_where(minute => spans.covers(hours, minute))
    night = nights.find_where(shift => shift.days.has(weekday)).map(at => night_text(nights[at]))
    if found.last() is some(run) and run.spans == open and run.night == night {
      found[found.size - 1].last = weekday
    } else {
      found.push(Run { first: weekday, last: weekday, spans: open, night })
    }
  }

  found
}

fn night_text(shift: Shift) -> Text {
  say(:next_day(range_text(locale.time(shift.opens), locale.time(shift.closes))))
}

pub fn weekday_text(weekday: Weekday) -> Text {
  locale.weekday_name(if weekday is :sunday { 7 } else { Int(weekday) }, short: true)
}

pub view Week(shifts: [Shift], lists_closed_days: Bool = true) {
  live shown =
    runs(shifts).filter(run => lists_closed_days or shifts.is_empty() or not run.is_closed())

  <dl class="week">
    for run in @shown key run.first {
      <dt>{range_text(weekday_text(run.first), weekday_text(run.last))}</dt>
      <dd>
        if run.is_closed() { <span class="muted">{translate("Closed")}</span> }
        for span in run.spans key span.from { <span>{span_text(span)}</span> }
        if run.night is some(night) { <span class="night">{night}</span> }
      </dd>
    }
  </dl>
}

// An office with none isn't said to be open, since the ministry may close it.
pub fn fitr_text(closure: FitrClosure?) -> Text {
  some(closed) = closure else return translate("None of its own")
  match closed.from_ramadan_day {
    some(from) => say(:from_ramadan(from, closed.through_shawwal_day))
    none => say(:from_eid(closed.through_shawwal_day))
  }
}

pub fn adha_text(closure: AdhaClosure?) -> Text {
  some(closed) = closure else return translate("None of its own")
  if closed.from_day == closed.through_day { return translate("10 Dhu al-Hijjah") }
  say(:adha_days(closed.from_day, closed.through_day))
}

// `possible` has each first and last day that a closure could have in that Hijri year.
pub view ClosureDates(year: Int, possible: [(Int, Int)]) {
  <dl class="week closure-dates">
    <dt>{say(:closed_from(year))}</dt>
    <dd>{alternatives(possible.map(days => days.0))}</dd>
    <dt>{translate("Through")}</dt>
    <dd>{alternatives(possible.map(days => days.1))}</dd>
  </dl>
}

fn alternatives(days: [Int]) -> Text { words.either(days.sorted().map(day => day_text(day))) }

pub fn holiday_dates(holiday: Holiday) -> Text {
  range_text(locale.date(holiday.from), locale.date(holiday.through))
}
