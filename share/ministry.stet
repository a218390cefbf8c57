// The closures of the whole ministry, and what they leave of an office's hours.
import json { Json }
import time { Date }
import ./calendar { Day }
import ./profile { Phrase }
import ./schedule { AdhaClosure, Regime, Schedule, YearOutcome }
import ./spans { Span, covers }

pub const most_closures = 100

// A yearly closure has the dates of its first year.
pub data Dates { from: Date, through: Date, is_yearly: Bool = false }
  where from <= through, "A closure can't end before it begins.",
    not is_yearly or from.year == through.year, "A yearly closure has to lie within one year.",
    not is_yearly or not (is_leap_day(from) or is_leap_day(through)),
    "A yearly closure can't begin or end on 29 February."

fn is_leap_day(date: Date) -> Bool { date.month == 2 and date.day == 29 }

pub type Period = dates(Dates) | adha(AdhaClosure)

// It closes every office whose id isn't listed.
pub data Closure { reason: Phrase, period: Period, exempt_ids: List<Text> = [] }

// All of it is public, so the page is sent the saved row.
pub Closure is Json

pub fn Closure.applies_to(self, office_id: Str) -> Bool { not @exempt_ids.has(office_id) }

// `adha` is the day of Eid al-Adha.
pub fn Period.has(self, day: Day, adha: Day) -> Bool {
  claim result == @closes(day, adha)

  match self {
    :adha(closure) => closure.days(adha).0 <= day <= closure.days(adha).1
    :dates(Dates { from, through, is_yearly }) => {
      if not is_yearly { return from.day_number() <= day <= through.day_number() }
      date = calendar.date_of(day)
      date.year >= from.year
        and (from.month, from.day) <= (date.month, date.day)
        and (date.month, date.day) <= (through.month, through.day)
    }
  }
}

// This defines the days that the ministry has closed, for the claims.
pub spec fn Period.closes(self, day: Day, adha: Day) -> Bool {
  date = calendar.date_of(day)
  match self {
    :adha(it) => it.from_day <= calendar.dhu_al_hijjah_day(day, adha) <= it.through_day
    :dates(it) if it.is_yearly => {
      years = date.year - it.from.year
      years >= 0
        and (it.from.year + years, it.from.month, it.from.day) <= (date.year, date.month, date.day)
        and (date.year, date.month, date.day)
          <= (it.through.year + years, it.through.month, it.through.day)
    }
    :dates(it) => it.from.day_number() <= day <= it.through.day_number()
  }
}

// An office's own hours, and the periods for which the ministry closes it.
pub data HoursInForce { own: Schedule, closed: List<Period> = [] }

// As with the office's own closures, one of the day before removes a row that opened then.
pub spec fn HoursInForce.is_open(self, day: Day, outcome: YearOutcome, minute: Int) -> Bool {
  @is_open_same_day(day, outcome, minute)
    or (Day.of(day - 1) is some(eve)
      and not @closed.any(it => it.closes(eve, outcome.adha))
      and not @closed.any(it => it.closes(day, outcome.adha))
      and @own.is_open(day, outcome, minute))
}

pub spec fn HoursInForce.is_open_same_day(
  self,
  day: Day,
  outcome: YearOutcome,
  minute: Int,
) -> Bool {
  not @closed.any(it => it.closes(day, outcome.adha))
    and @own.is_open_same_day(day, outcome, minute)
}

// These are the real hours. For those that a visitor may be told, see `Prospect.hours`.
pub fn HoursInForce.hours(self, day: Day, outcome: YearOutcome) -> List<Span> {
  claim every minute: Int { covers(result, minute) == @is_open(day, outcome, minute) }

  if @ministry_closes(day, outcome) { return [] }
  if Day.of(day - 1) is some(eve) and not @ministry_closes(eve, outcome) {
    @own.hours(day, outcome)
  } else {
    @own.same_day_hours(day, outcome)
  }
}

pub fn HoursInForce.same_day_hours(self, day: Day, outcome: YearOutcome) -> List<Span> {
  claim every minute: Int {
    covers(result, minute) == @is_open_same_day(day, outcome, minute)
  }

  if @ministry_closes(day, outcome) { [] } else { @own.same_day_hours(day, outcome) }
}

fn HoursInForce.ministry_closes(self, day: Day, outcome: YearOutcome) -> Bool {
  @closed.any(it => it.has(day, outcome.adha))
}

pub fn HoursInForce.regime(self, day: Day, outcome: YearOutcome) -> Regime {
  own = @own.regime(day, outcome)
  covering = @closed.filter(it => it.has(day, outcome.adha))
  if own is :holiday or covering.any(it => it is :dates(_)) { return :holiday }
  if covering.is_empty() { own } else { :adha }
}
