// An office's hours, and which of them apply on a day once Ramadan has turned out one way.
import time { Date, TimeOfDay }
import ./calendar { Day, Weekday }
import ./profile { Phrase }
import ./ramadan { Outcome }
import ./spans { Span, covers, minutes_in_day }

pub type ClockTime = TimeOfDay where it.second == 0 and it.ms == 0, "Enter a time to the minute."

// The same hours on some days of the week. Closing at 00:00 means at the end of the day.
pub data Shift { key id: Int, days: List<Weekday>, opens: ClockTime, closes: ClockTime }
  where 1 <= days.size <= 7, "Choose at least one day.",
    minute_of(opens) < closing_minute(closes),
    "Closing has to come after opening. Enter any hours after midnight under the next day."

pub type RamadanDay = Int where 1 <= it <= 30, "Enter a day of Ramadan, from 1 to 30."

pub type ShawwalDay = Int
  where 1 <= it <= calendar.longest_eid, "Enter a day of Shawwal, from 1 to 15."

// With no day of Ramadan, or with a 30th that never comes, it begins on the day of Eid.
pub data EidClosure { from_ramadan_day: RamadanDay? = none, through_shawwal_day: ShawwalDay = 3 }

// A closure that doesn't move with Ramadan, such as Founding Day.
pub data Holiday { key id: Int, reason: Phrase, from: Date, through: Date }
  where from <= through, "A closure can't end before it begins."

pub data Schedule {
  ordinary: List<Shift>,
  ramadan: List<Shift>,
  eid: EidClosure?,
  holidays: List<Holiday> = [],
}
  where ordinary.size <= 21 and ramadan.size <= 21 and holidays.size <= 100,
    "An office can have up to 21 rows of hours of each kind, and 100 other closures.",
    not have_overlap(ordinary), "Two rows of the ordinary hours overlap on the same day.",
    not have_overlap(ramadan), "Two rows of the Ramadan hours overlap on the same day.",
    have_own_ids(ordinary + ramadan, holidays), "Each row needs an id of its own."

// Which part of a schedule decides a day.
pub type Regime = ordinary | ramadan | eid | holiday

// The usual government hours, which a new office's form starts from.
pub fn usual() -> Schedule {
  days = calendar.workweek
  Schedule {
    ordinary: [Shift { id: 1, days, opens: at(7, 30), closes: at(14, 30) }],
    ramadan: [Shift { id: 2, days, opens: at(10, 0), closes: at(15, 0) }],
    eid: EidClosure { from_ramadan_day: 25, through_shawwal_day: 5 },
  }
}

pub fn at(hour: time.Hour, minute: time.MinuteOrSecond) -> ClockTime {
  TimeOfDay { hour, minute, second: 0, ms: 0 }
}

fn minute_of(clock: TimeOfDay) -> Int {
  claim result == clock.ms_since_midnight() / 60_000

  clock.hour * 60 + clock.minute
}

fn closing_minute(clock: TimeOfDay) -> Int {
  claim 0 < result <= 24 * 60 and result % (24 * 60) == clock.ms_since_midnight() / 60_000

  if minute_of(clock) == 0 { minutes_in_day } else { minute_of(clock) }
}

pub fn Shift.span(self) -> Span {
  Span { from: minute_of(@opens), until: closing_minute(@closes) }
}

// The editor's form tells its rows apart by their ids.
fn have_own_ids(shifts: [Shift], holidays: [Holiday]) -> Bool {
  Set.of(shifts.map(shift => shift.id)).size == shifts.size
    and Set.of(holidays.map(holiday => holiday.id)).size == holidays.size
}

fn have_overlap(shifts: [Shift]) -> Bool {
  for i, shift in shifts {
    if shifts[..i].any(earlier => earlier.overlaps(shift)) { return true }
  }

  false
}

fn Shift.overlaps(self, other: Shift) -> Bool {
  @days.any(day => other.days.has(day))
    and not spans.intersection([@span()], [other.span()]).is_empty()
}

pub fn Holiday.has(self, day: Day) -> Bool { @from.day_number() <= day <= @through.day_number() }

// The first and the last day that are closed.
pub fn EidClosure.days(self, outcome: Outcome) -> (Int, Int) {
  eid = outcome.last + 1
  from = if @from_ramadan_day is some(number) { min(outcome.first + number - 1, eid) } else { eid }
  (from, outcome.last + @through_shawwal_day)
}

pub fn Schedule.regime(self, day: Day, outcome: Outcome) -> Regime {
  if @holidays.any(holiday => holiday.has(day)) { return :holiday }
  if @eid?.days(outcome) is some((from, through)) and from <= day <= through { return :eid }
  if outcome.first <= day <= outcome.last { :ramadan } else { :ordinary }
}

pub fn hours_on(shifts: [Shift], weekday: Weekday) -> List<Span> {
  shifts.filter(shift => shift.days.has(weekday)).map(shift => shift.span())
}

pub fn Schedule.hours(self, day: Day, outcome: Outcome) -> List<Span> {
  claim every minute: Int { covers(result, minute) == @is_open(day, outcome, minute) }

  match @regime(day, outcome) {
    :ordinary => hours_on(@ordinary, calendar.weekday(day))
    :ramadan => hours_on(@ramadan, calendar.weekday(day))
    :eid | :holiday => []
  }
}

// This defines "open" for the claims. It counts in days of the Hijri months, as an editor would.
pub spec fn Schedule.is_open(self, day: Day, outcome: Outcome, minute: Int) -> Bool {
  (ramadan_day, shawwal_day) = (day - outcome.first + 1, day - outcome.last)
  is_ramadan = ramadan_day >= 1 and shawwal_day <= 0
  is_eid_closure = @eid is some(closure)
    and (1 <= shawwal_day <= closure.through_shawwal_day
      or (is_ramadan and closure.from_ramadan_day is some(from) and ramadan_day >= from))
  is_holiday = @holidays.any(it => it.from.day_number() <= day <= it.through.day_number())
  shifts = if is_ramadan { @ramadan } else { @ordinary }

  not is_holiday and not is_eid_closure and any shift in shifts {
    shift.days.has(calendar.weekday(day))
      and minute_of(shift.opens) <= minute < closing_minute(shift.closes)
  }
}
