// Days, Riyadh's clock, and roughly where each Ramadan and Eid al-Adha falls.
import time

// A day is a count from 1970-01-01, so that the rules can be plain arithmetic.
pub type Day = time.DayNumber

// The calculated calendar drifts from the moon over the centuries, so it's only trusted for these.
pub type HijriYear = Int where 1400 <= it <= 1600

// A run of possible days, which includes both of its ends.
pub data Range { earliest: Day, latest: Day }

pub fn Range.has(self, day: Int) -> Bool { @earliest <= day <= @latest }

pub fn Range.days(self) -> List<Day> {
  var days = List<Day>()
  for day in @earliest..=@latest { days.push(day) }
  days
}

pub type Weekday = sunday | monday | tuesday | wednesday | thursday | friday | saturday

pub const workweek: List<Weekday> = [:sunday, :monday, :tuesday, :wednesday, :thursday]

// An announced first day is within two days of the calculated one, and this allows one more.
pub const sighting_margin = 3

// The latest day of Shawwal on which an Eid al-Fitr closure may end.
pub const longest_fitr = 15

// The latest day of Dhu al-Hijjah on which an Adha closure may end.
pub const longest_adha = 20

pub fn weekday(day: Day) -> Weekday {
  claim Int(result) == date_of(day).weekday() % 7

  Weekday.all[(day + Int(Weekday.thursday)).floor_mod(7)]  // Day 0 was a Thursday.
}

pub fn date_of(day: Day) -> time.Date { time.Date.from_day_number(day) }

// Saudi Arabia is three hours ahead of UTC all year.
pub fn riyadh_day(now: Moment) -> Day { time.date(now + 3h).day_number() }

pub fn riyadh_minute(now: Moment) -> Int { time.time_of_day(now + 3h).ms_since_midnight() / 60_000 }

pub proof fn riyadh_is_180_minutes_ahead(now: Moment) {
  require time.min_millis <= now.ms() + 180 * 60_000 <= time.max_millis  // the years 0 to 9999
  claim 0 <= riyadh_minute(now) < 24 * 60
  claim riyadh_day(now) * 24 * 60 + riyadh_minute(now) == now.ms().floor_div(60_000) + 180
}

// The tabular Islamic calendar has 10,631 days in every 30 years.
const days_in_cycle = 10_631
const ramadan_of_year_zero = -492_266

// This is 1 Ramadan by the tabular calendar. It's only used to tell which Ramadan a day is near,
// and never to promise a time.
pub fn calculated_first_day(year: HijriYear) -> Day {
  (days_in_cycle * year + 3).floor_div(30) + ramadan_of_year_zero
}

// Whether that year's Ramadan or its Eid could fall on this day, whatever is announced.
pub fn ramadan_may_affect(year: HijriYear, day: Int) -> Bool {
  claim result == (-3 <= day - calculated_first_day(year) <= 47)

  first = calculated_first_day(year)
  first - sighting_margin <= day < first + sighting_margin + 30 + longest_fitr
}

// 1 Muharram 1400, and the last day that an Eid closure of 1600 could have.
pub const earliest_day: Day = time.Date { year: 1979, month: 11, day: 21 }.day_number()
pub const latest_day: Day = time.Date { year: 2174, month: 9, day: 15 }.day_number()

// The year of the Ramadan that this day may belong to, or else of the next one. This goes by
// the calendar alone. For the years that a day's times go by, call `seasons.of` in src/.
pub fn ramadan_ahead(day: Day) -> HijriYear? {
  claim every year: HijriYear {
    if ramadan_may_affect(year, day) { result == year }
  }

  claim (result is not none) == (earliest_day <= day <= latest_day)
  claim if result is some(ahead) {
    every year: HijriYear { (year >= ahead) == (day <= calculated_first_day(year) + 47) }
  }

  if day < earliest_day { return none }
  earliest_first = day - sighting_margin - 30 - longest_fitr + 1
  HijriYear.of((30 * (earliest_first - ramadan_of_year_zero) - 3).ceil_div(days_in_cycle))
}

// This is 10 Dhu al-Hijjah by the tabular calendar. Like the first day, it never promises a time.
pub fn calculated_adha(year: HijriYear) -> Day { calculated_first_day(year) + 98 }

// Whether a closure for that year's Eid al-Adha could fall on this day, whatever is announced.
pub fn adha_may_affect(year: HijriYear, day: Int) -> Bool {
  claim result == (-12 <= day - calculated_adha(year) <= 13)

  number = dhu_al_hijjah_day(day, calculated_adha(year))
  1 - sighting_margin <= number <= longest_adha + sighting_margin
}

// Counts from 1 Dhu al-Hijjah, given the day of Eid al-Adha.
pub fn dhu_al_hijjah_day(day: Int, adha: Day) -> Int { day - adha + 10 }

// The same as `ramadan_ahead`, for Eid al-Adha.
pub fn adha_ahead(day: Day) -> HijriYear? {
  claim (result is not none) == (earliest_day <= day <= latest_day)
  claim if result is some(ahead) {
    every year: HijriYear { (year >= ahead) == (day <= calculated_adha(year) + 13) }
  }

  ahead = try ramadan_ahead(day)
  earlier = HijriYear.of(ahead - 1) else return ahead
  if day <= calculated_adha(earlier) + sighting_margin + longest_adha - 10 {
    earlier
  } else {
    ahead
  }
}
