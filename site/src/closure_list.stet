// How the ministry's closures are shown to people.
import locale
import messages { translate }
import ../../share/calendar { Day }
import ../../share/ministry { Period }
import ../../src/closures { Listed }
import ./clock
import ./timetable
import ./words { range_text }

table Say                       | text: Literal? {
  yearly(days: Text, year: Int) | `{days}, every year from {year}`
  around_adha(days: Text)       | `{days}, every Eid al-Adha`
}

Say is translated

pub fn period_text(period: Period) -> Text {
  match period {
    :adha(closure) => say(:around_adha(timetable.adha_text(closure)))
    :dates(it) if it.is_yearly => {
      days =
        range_text(locale.date(it.from, :month_and_day), locale.date(it.through, :month_and_day))
      say(:yearly(days, it.from.year))
    }
    :dates(it) => range_text(locale.date(it.from), locale.date(it.through))
  }
}

pub fn has_ended(period: Period, today: Day) -> Bool {
  period is :dates(it) and not it.is_yearly and it.through.day_number() < today
}

// Those that still have a day on which to close this office.
pub view MinistryClosures(office_id: Str, all: [Listed]) {
  live coming = all.filter(
    it => it.closure.applies_to(office_id) and not has_ended(it.closure.period, clock.today)
  )

  if not @coming.is_empty() {
    <section id="ministry">
      <hgroup>
        <h2>{translate("The ministry's closures")}</h2>
        <p>{translate("These close the office too. Only a coordinator can change them.")}</p>
      </hgroup>
      <ul class="list">
        for it in @coming {
          <li>
            <div>
              <span>{period_text(it.closure.period)}</span>
              <small><bdi>{it.closure.reason}</bdi></small>
            </div>
          </li>
        }
      </ul>
    </section>
  }
}
