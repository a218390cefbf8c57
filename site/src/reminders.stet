// Tells a coordinator when visitors are waiting on them.
import messages { translate }
import ../../share/calendar { Day }
import ../../src/adha_dates
import ../../src/dates
import ./announcement { Announcement }
import ./clock

table Say                  | text: Literal? {
  enter_ramadan(year: Int) | `Visitors can't plan for Ramadan {year} until you enter its possible dates.`
  enter_adha(year: Int)    | `Visitors can't plan around Eid al-Adha {year} until you enter its possible days.`
}

Say is translated

// How long before Ramadan or Eid al-Adha a coordinator starts being reminded to enter its dates.
const days_of_notice = 90

pub view RamadanReminder() {
  live coming = Server.dates.of_year(none)

  if @coming is some(coming) {
    year = coming.revision.year
    due = what_is_due(
      announcement.all_of(coming.ramadan, none),
      calendar.calculated_first_day(year),
      :enter_ramadan(year),
      clock.today,
    )
    <Reminder id="reminder" due={due} to="/ramadan" link={translate("Go to the dates")}/>
  }
}

pub view AdhaReminder() {
  live coming = Server.adha_dates.of_year(none)

  if @coming is some(coming) {
    year = coming.revision.year
    due = what_is_due(
      announcement.all_of(none, coming.adha),
      calendar.calculated_adha(year),
      :enter_adha(year),
      clock.today,
    )
    <Reminder id="adha-reminder" due={due} to="/adha" link={translate("Go to Eid al-Adha")}/>
  }
}

view Reminder(id: Literal, due: Text?, to: Href, link: Str) {
  if due is some(text) {
    <p class="alert warning" id={id}><span>"{text} " <a href={to}>{link}</a></span></p>
  }
}

// There are no announcements until the dates have been entered.
fn what_is_due(
  announcements: [Announcement],
  calculated: Day,
  if_missing: Say,
  today: Day,
) -> Text? {
  if announcements.is_empty() {
    return if calculated - today <= days_of_notice { say(if_missing) } else { none }
  }

  awaited = try announcements.first_where(it => it.is_awaited)
  if today < awaited.evenings.earliest { none } else { awaited.expectation_text(today) }
}
