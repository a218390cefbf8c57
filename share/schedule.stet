// An office's hours, and which of them apply on a day once the announcements have gone one way.
import time { Date, TimeOfDay }
import ./calendar { Day, Weekday }
import ./profile { Phrase }
import ./ramadan { Outcome }
import ./spans { Minute, Span, covers, minutes_in_day }

// One way in which a year's announcements could turn out. `adha` is the day of Eid al-Adha.
pub data YearOutcome { ramadan: Outcome, adha: Day }

pub type ClockTime = TimeOfDay where it.second == 0 and it.ms == 0, "Enter a time to the minute."

// The same hours on some days of the week. Closing at 00:00 means at the end of the day, and
// closing at any other time before the opening means on the next day. `days` are those on which it
// opens.
pub data Shift { key id: Int, days: List<Weekday>, opens: ClockTime, closes: ClockTime }
  where 1 <= days.size <= 7, "Choose at least one day.",
    minute_of(opens) != closing_minute(closes),
    "Opening and closing can't be at the same time. For a whole day, enter midnight for both."

pub type RamadanDay = Int where 1 <= it <= 30, "Enter a day of Ramadan, from 1 to 30."

pub type ShawwalDay = Int
  where 1 <= it <= calendar.longest_fitr, "Enter a day of Shawwal, from 1 to 15."

// With no day of Ramadan, or with a 30th that never comes, it begins on Eid al-Fitr.
pub data FitrClosure { from_ramadan_day: RamadanDay? = none, through_shawwal_day: ShawwalDay = 3 }

pub type AdhaStart = Int where 1 <= it <= 10, "Enter a day of Dhu al-Hijjah, from 1 to 10."

pub type AdhaEnd = Int
  where 10 <= it <= calendar.longest_adha, "Enter a day of Dhu al-Hijjah, from 10 to 20."

// Both are days of Dhu al-Hijjah.
pub data AdhaClosure { from_day: AdhaStart = 5, through_day: AdhaEnd = 15 }

// A closure that doesn't move with the moon, such as Founding Day.
pub data Holiday { key id: Int, reason: Phrase, from: Date, through: Date }
  where from <= through, "A closure can't end before it begins."

// Saved rows and open pages know Eid al-Fitr as `eid`, here and in the cases of that name.
pub data Schedule {
  ordinary: List<Shift>,
  ramadan: List<Shift>,
  eid: FitrClosure?,
  holidays: List<Holiday> = [],
  adha: AdhaClosure? = none,
}
  where ordinary.size <= 21 and ramadan.size <= 21 and holidays.size <= 100,
    "An office can have up to 21 rows of hours of each kind, and 100 other closures.",
    not have_overlap(ordinary), "Two rows of the ordinary hours overlap on the same day.",
    not have_overlap(ramadan), "Two rows of the Ramadan hours overlap on the same day.",
    have_own_ids(ordinary + ramadan, holidays), "Each row needs an id of its own."

// Which part of a schedule decides a day.
pub type Regime = ordinary | ramadan | eid | adha | holiday

// The usual government hours, which a new office's form starts from.
pub fn usual() -> Schedule {
  days = calendar.workweek
  Schedule {
    ordinary: [Shift { id: 1, days, opens: at(7, 30), closes: at(14, 30) }],
    ramadan: [Shift { id: 2, days, opens: at(10, 0), closes: at(15, 0) }],
    eid: FitrClosure { from_ramadan_day: 25, through_shawwal_day: 5 },
    adha: AdhaClosure { from_day: 5, through_day: 15 },
  }
}

pub fn at(hour: time.Hour, minute: time.MinuteOrSecond) -> ClockTime {
  TimeOfDay { hour, minute, second: 0, ms: 0 }
}

fn minute_of(clock: TimeOfDay) -> Int {
  claim result == clock.ms_since_midnight() / 60_000

  clock.hour * 60 + clock.minute
}

fn closing_minute(clock: TimeOfDay) -> Int {
  claim 0 < result <= 24 * 60 and result % (24 * 60) == clock.ms_since_midnight() / 60_000

  if minute_of(clock) == 0 { minutes_in_day } else { minute_of(clock) }
}

pub fn ends_next_day(opens: ClockTime, closes: ClockTime) -> Bool {
  closing_minute(closes) < minute_of(opens)
}

// The part of it that's on the day on which it opens.
pub fn Shift.span(self) -> Span {
  until = if ends_next_day(@opens, @closes) { minutes_in_day } else { closing_minute(@closes) }
  Span { from: minute_of(@opens), until }
}

pub fn Shift.minutes_past_midnight(self) -> Minute {
  if ends_next_day(@opens, @closes) { minute_of(@closes) } else { 0 }
}

// The editor's form tells its rows apart by their ids.
fn have_own_ids(shifts: [Shift], holidays: [Holiday]) -> Bool {
  Set.of(shifts.map(shift => shift.id)).size == shifts.size
    and Set.of(holidays.map(holiday => holiday.id)).size == holidays.size
}

fn have_overlap(shifts: [Shift]) -> Bool {
  for i, shift in shifts {
    if shifts[..i].any(earlier => earlier.overlaps(shift)) { return true }
  }

  false
}

fn Shift.overlaps(self, other: Shift) -> Bool {
  if @runs_into(other) or other.runs_into(self) { return true }
  @days.any(day => other.days.has(day))
    and not spans.intersection([@span()], [other.span()]).is_empty()
}

// Whether it's still open after midnight when the other opens.
fn Shift.runs_into(self, other: Shift) -> Bool {
  minute_of(other.opens) < @minutes_past_midnight()
    and @days.any(day => other.days.has(Weekday.all[(Int(day) + 1) % 7]))
}

pub fn Holiday.has(self, day: Day) -> Bool { @from.day_number() <= day <= @through.day_number() }

// The first and the last day that are closed.
pub fn FitrClosure.days(self, outcome: Outcome) -> (Int, Int) {
  eid = outcome.last + 1
  from = if @from_ramadan_day is some(number) { min(outcome.first + number - 1, eid) } else { eid }
  (from, outcome.last + @through_shawwal_day)
}

// The same, given the day of Eid al-Adha.
pub fn AdhaClosure.days(self, adha: Day) -> (Int, Int) {
  (adha - 10 + @from_day, adha - 10 + @through_day)
}

pub fn Schedule.regime(self, day: Day, outcome: YearOutcome) -> Regime {
  if @holidays.any(holiday => holiday.has(day)) { return :holiday }
  YearOutcome { ramadan, adha } = outcome
  if @eid?.days(ramadan) is some((from, through)) and from <= day <= through { return :eid }
  if @adha?.days(adha) is some((from, through)) and from <= day <= through { return :adha }
  if ramadan.first <= day <= ramadan.last { :ramadan } else { :ordinary }
}

pub fn hours_on(shifts: [Shift], weekday: Weekday) -> List<Span> {
  claim every minute: Int {
    covers(result, minute)
      == (minute < minutes_in_day and any shift in shifts { shift.has(weekday, minute) })
  }

  shifts.filter(shift => shift.days.has(weekday)).map(shift => shift.span())
}

// The times that fall on this day, from its own rows and from the night before's.
pub fn Schedule.hours(self, day: Day, outcome: YearOutcome) -> List<Span> {
  claim every minute: Int { covers(result, minute) == @is_open(day, outcome, minute) }

  own = hours_on(@shifts(day, outcome) else return [], calendar.weekday(day))
  until = if Day.of(day - 1) is some(eve) { @night_end(eve, outcome) } else { 0 }
  if until == 0 { return own }

  // A night can overlap a row of the other kind. Spans that overlapped would double in number with
  // each office in a visit.
  [Span { from: 0, until }] + spans.intersection(own, [Span { from: until, until: minutes_in_day }])
}

// Just those from rows that open on this day.
pub fn Schedule.same_day_hours(self, day: Day, outcome: YearOutcome) -> List<Span> {
  claim every minute: Int {
    covers(result, minute) == @is_open_same_day(day, outcome, minute)
  }

  hours_on(@shifts(day, outcome) else return [], calendar.weekday(day))
}

// The week's rows that apply to this day, or none if a closure covers it.
fn Schedule.shifts(self, day: Day, outcome: YearOutcome) -> [Shift]? {
  match @regime(day, outcome) {
    :ordinary => @ordinary[..]
    :ramadan => @ramadan[..]
    :eid | :adha | :holiday => none
  }
}

// How many minutes past midnight the office stays open, after opening on this day.
fn Schedule.night_end(self, day: Day, outcome: YearOutcome) -> Minute {
  claim every minute in 0..minutes_in_day {
    (minute < result)
      == (not @is_closed(day, outcome) and @has_row(day, outcome, minute + minutes_in_day))
  }

  shifts = @shifts(day, outcome) else return 0
  weekday = calendar.weekday(day)
  var until: Minute = 0
  for shift in shifts {
    if shift.days.has(weekday) { until = max(until, shift.minutes_past_midnight()) }
  }

  until
}

// This defines "open" for the claims, with the four functions below.
pub spec fn Schedule.is_open(self, day: Day, outcome: YearOutcome, minute: Int) -> Bool {
  @is_open_same_day(day, outcome, minute)
    or (0 <= minute < minutes_in_day
      and not @is_closed(day, outcome)
      and Day.of(day - 1) is some(eve)
      and not @is_closed(eve, outcome)
      and @has_row(eve, outcome, minute + minutes_in_day))
}

// Whether it's open by a row that opens on this day.
pub spec fn Schedule.is_open_same_day(self, day: Day, outcome: YearOutcome, minute: Int) -> Bool {
  0 <= minute < minutes_in_day and not @is_closed(day, outcome) and @has_row(day, outcome, minute)
}

// This counts in days of the Hijri months, as an editor would.
spec fn Schedule.is_closed(self, day: Day, outcome: YearOutcome) -> Bool {
  (ramadan_day, shawwal_day) = (day - outcome.ramadan.first + 1, day - outcome.ramadan.last)
  is_ramadan = ramadan_day >= 1 and shawwal_day <= 0
  is_eid_closure = @eid is some(closure)
    and (1 <= shawwal_day <= closure.through_shawwal_day
      or (is_ramadan and closure.from_ramadan_day is some(from) and ramadan_day >= from))

  is_adha_closure = @adha is some(closure)
    and closure.from_day <= calendar.dhu_al_hijjah_day(day, outcome.adha) <= closure.through_day

  is_eid_closure
    or is_adha_closure
    or @holidays.any(it => it.from.day_number() <= day <= it.through.day_number())
}

spec fn Schedule.has_row(self, day: Day, outcome: YearOutcome, minute: Int) -> Bool {
  shifts = if outcome.ramadan.first <= day <= outcome.ramadan.last { @ramadan } else { @ordinary }
  any shift in shifts { shift.has(calendar.weekday(day), minute) }
}

// The minute is counted from the start of the day on which it opens, and on past midnight.
spec fn Shift.has(self, weekday: Weekday, minute: Int) -> Bool {
  (opens, closes) = (minute_of(@opens), minute_of(@closes))
  until = if closes > opens { closes } else { closes + minutes_in_day }
  @days.has(weekday) and opens <= minute < until
}
