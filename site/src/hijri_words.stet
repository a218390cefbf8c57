// How to give a day's Hijri date, which may depend on an announcement.
import messages { translate }
import ../../share/calendar { Day }
import ../../share/ramadan { Outcome }
import ../../src/visits { Plan }
import ./words

table Say                        | text: Literal? {
  ramadan_day(number: Int)       | `{number} Ramadan`
  shawwal_day(number: Int)       | `{number} Shawwal`
  dhu_al_hijjah_day(number: Int) | `{number} Dhu al-Hijjah`
}

Say is translated

// The Hijri dates that this day could have, if it may be in Ramadan or near either Eid.
pub fn hijri_text(plan: Plan) -> Text? {
  numbers = plan.outcomes.map(it => calendar.dhu_al_hijjah_day(plan.day, it.adha)).sorted()
  if numbers.any(number => 1 <= number <= calendar.longest_adha) {
    return words.either(numbers.map(number => dhu_al_hijjah_date(number)))
  }

  months = plan.outcomes.map(it => it.ramadan)
  is_near = months.any(it => it.first <= plan.day <= it.last + calendar.longest_fitr)
  if not is_near { return none }
  latest_first =
    months.sorted_by(it => if plan.day > it.last { (1, -it.last) } else { (0, -it.first) })
  words.either(latest_first.map(outcome => hijri_date(plan.day, outcome)))
}

fn hijri_date(day: Day, outcome: Outcome) -> Text {
  if day < outcome.first { return translate("The end of Sha'ban") }
  if day <= outcome.last { return say(:ramadan_day(day - outcome.first + 1)) }
  say(:shawwal_day(day - outcome.last))
}

fn dhu_al_hijjah_date(number: Int) -> Text {
  if number < 1 { translate("The end of Dhu al-Qa'dah") } else { say(:dhu_al_hijjah_day(number)) }
}
