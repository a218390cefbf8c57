// Which year's Ramadan, and which year's Eid al-Adha, a day's times go by.
import ../share/calendar { Day, HijriYear }
import ./state { State }

// No day is near both. So Eid al-Adha's day decides the times if `is_near_adha`, and otherwise only
// Ramadan's dates can.
pub data Season { ramadan_year: HijriYear, adha_year: HijriYear, is_near_adha: Bool }

// Each year is the one that's ahead by the calendar, except on the day after a closure could end.
// That day keeps the closure's year, since a closure also removes a row that runs on past midnight.
// This is none outside the years covered.
pub fn of(db: State, day: Day) -> Season? {
  claim (result is not none) == (calendar.earliest_day <= day <= calendar.latest_day)
  claim if result is some(season) {
    every year: HijriYear {
      (year >= season.adha_year) == (day <= calendar.calculated_adha(year) + 14)
        and (season.is_near_adha and season.adha_year == year)
          == (calendar.adha_may_affect(year, day) or calendar.adha_may_affect(year, day - 1))
    }
  }

  var ramadan_year = try calendar.ramadan_ahead(day), adha_year = try calendar.adha_ahead(day)
  eve = day - 1

  // A Ramadan is only kept if its saved dates allow a closure that late. An Eid al-Adha always is.
  if calendar.ramadan_ahead(eve) is some(year)
      and year != ramadan_year
      and db.ramadans.get(year) is some(dates)
      and eve <= dates.last.latest + calendar.longest_fitr {
    ramadan_year = year
  }

  if calendar.adha_ahead(eve) is some(year) { adha_year = year }
  Season {
    ramadan_year,
    adha_year,
    is_near_adha: calendar.adha_may_affect(adha_year, day)
      or calendar.adha_may_affect(adha_year, eve),
  }
}
