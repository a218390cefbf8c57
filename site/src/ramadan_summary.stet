// Where the announcements stand, for the screens that aren't about them.
import icons { Icon }
import messages { translate }
import ../../share/adha { Adha }
import ../../share/calendar { Day }
import ../../share/ramadan { End, Ramadan }
import ../../src/adha_dates { AdhaYear }
import ../../src/dates { Year }
import ./announcement
import ./clock
import ./words

table Say                | text: Literal? {
  begins(year: Int)      | `First day of Ramadan {year}`
  adha(year: Int)        | `Eid al-Adha {year}`
  plan_for(day: Text)    | `Plan for {day}`
  enter_dates(year: Int) | `Visitors can't plan for Ramadan {year} until you enter its possible dates.`
  enter_adha(year: Int)  | `Visitors can't plan around Eid al-Adha {year} until you enter its possible days.`
}

Say is translated

// How long before Ramadan or Eid al-Adha a coordinator starts being reminded to enter its dates.
const days_of_notice = 90

pub view Summary(dates: Ramadan?, adha: Adha?, on.pick: Day) {
  <dl class="summary">
    if dates is some(month) {
      for end in End.all {
        <Landmark
          title={if end is :first { say(:begins(month.year)) } else { translate("Eid al-Fitr") }}
          link="/ramadan?year={month.year}"
          is_confirmed={month.confirmed_day(end) is not none}
          days={landmark_days(month, end)}
          on.pick={on.pick(value)}
        />
      }
    }
    if adha is some(eid) {
      <Landmark
        title={say(:adha(eid.year))}
        link="/adha?year={eid.year}"
        is_confirmed={eid.confirmed is not none}
        days={eid.remaining().days()}
        on.pick={on.pick(value)}
      />
    }
  </dl>
}

fn landmark_days(dates: Ramadan, end: End) -> List<Day> {
  ramadan.days_of(dates.outcomes(), end).map(day => if end is :first { day } else { Day(day + 1) })
}

view Landmark(title: Str, link: Href, is_confirmed: Bool, days: [Day], on.pick: Day) {
  <div>
    <dt>
      {title}
      <a href={link}>
        if is_confirmed {
          <Icon name={icons.check}/>
          {translate("Confirmed")}
        } else {
          {translate("Not confirmed")}
        }
      </a>
    </dt>
    <dd>
      for day in days {
        <button
          class="plain"
          class.confirmed={is_confirmed}
          aria-label={say(:plan_for(words.day_text(day)))}
          on.click={on.pick(day)}
        >
          {words.day_text(day)}
        </button>
      }
    </dd>
  </div>
}

// Tells a coordinator when visitors are waiting on them.
pub view Reminder() {
  live year = Server.dates.of_year(none)

  if @year is some(year) and what_is_due(year, clock.today) is some(due) {
    <p class="alert warning" id="reminder">
      <span>"{due} " <a href="/ramadan">{translate("Go to the dates")}</a></span>
    </p>
  }
}

fn what_is_due(year: Year, today: Day) -> Text? {
  number = year.revision.year
  some(dates) = year.ramadan else {
    is_near = calendar.calculated_first_day(number) - today <= days_of_notice
    return if is_near { say(:enter_dates(number)) } else { none }
  }

  end = try dates.awaited()
  if today < dates.sighting_days(end).earliest {
    none
  } else {
    announcement.expectation_text(dates, end, today)
  }
}

pub view AdhaReminder() {
  live year = Server.adha_dates.of_year(none)

  if @year is some(year) and what_is_due_for_adha(year, clock.today) is some(due) {
    <p class="alert warning" id="adha-reminder">
      <span>"{due} " <a href="/adha">{translate("Go to Eid al-Adha")}</a></span>
    </p>
  }
}

fn what_is_due_for_adha(year: AdhaYear, today: Day) -> Text? {
  number = year.revision.year
  some(dates) = year.adha else {
    is_near = calendar.calculated_adha(number) - today <= days_of_notice
    return if is_near { say(:enter_adha(number)) } else { none }
  }

  if dates.confirmed is not none or today < dates.sighting_days().earliest { return none }
  announcement.adha_expectation_text(dates, today)
}
