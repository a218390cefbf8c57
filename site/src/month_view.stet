// A month's calendar, which shows at a glance which days would do for the chosen offices.
import icons { Icon }
import locale
import messages { translate }
import time { YearMonth }
import ../../share/calendar { Day, Weekday }
import ../../src/visits { CalendarDay, Landmark, Outlook }
import ./clock
import ./timetable
import ./words

// The month starts as the selected day's, so give this view that month as its key.
pub view MonthView(selected: Day, office_ids: List<Text>, on.pick: Day) {
  var shown = calendar.date_of(selected).year_month()
  live days = Server.visits.month(@shown, office_ids)
  live is_colored = not office_ids.is_empty()

  <div class="card month">
    <div class="heading">
      <StepButton month={edit @shown} step={-1} label={translate("Previous month")}/>
      <h2 aria-live="polite">{locale.date(@shown.first_day(), :month_and_year)}</h2>
      <StepButton month={edit @shown} step={1} label={translate("Next month")}/>
    </div>
    <div class="weekdays" aria-hidden="true">
      for weekday in Weekday.all { <span>{timetable.weekday_text(weekday)}</span> }
    </div>
    <div class="days">
      for blank in 0..Int(calendar.weekday(@shown.first_day().day_number())) key blank {
        <span></span>
      }
      for day in @days else [] {
        <DayButton
          day={day}
          is_selected={day.day == selected}
          is_colored={@is_colored}
          on.pick={on.pick(day.day)}
        />
      }
    </div>
    <ul class="key">
      if @is_colored {
        for outlook in [Outlook.certain, Outlook.partly, Outlook.depends] {
          <li><i class="swatch outlook-{outlook.name}"></i>{outlook_text(outlook)}</li>
        }
      }
      for landmark in Landmark.all if (@days else []).any(day => day.landmark == landmark) {
        <li><LandmarkIcon landmark={landmark}/>{landmark_text(landmark)}</li>
      }
    </ul>
  </div>
}

view StepButton(edit month: YearMonth, step: Int, label: Str) {
  <button
    class="ghost icon"
    aria-label={label}
    on.click={@month = @month.plus_months(step) else @month}
  >
    <Icon name={if step < 0 { icons.chevron_left } else { icons.chevron_right }} class="mirrored"/>
  </button>
}

view DayButton(day: CalendarDay, is_selected: Bool, is_colored: Bool, on.pick) {
  live outlook = if is_colored { day.outlook } else { Outlook.unknown }

  <button
    class="plain outlook-{@outlook.name}"
    class.past={day.day < clock.today}
    aria-label={day_label(day, is_colored)}
    aria-pressed={is_selected}
    aria-current={if day.day == clock.today { "date" }}
    on.click={on.pick()}
  >
    {locale.number(calendar.date_of(day.day).day)}
    if day.landmark is some(landmark) { <LandmarkIcon landmark={landmark}/> }
  </button>
}

view LandmarkIcon(landmark: Landmark) {
  <Icon name={if landmark is :possible_first | :first { icons.moon } else { icons.sparkles }}/>
}

fn day_label(day: CalendarDay, is_colored: Bool) -> Text {
  var parts: List<Text> = [words.day_text(day.day)]
  if is_colored { parts.push(outlook_text(day.outlook)) }
  if day.landmark is some(landmark) { parts.push(landmark_text(landmark)) }
  parts.join(". ")
}

fn outlook_text(outlook: Outlook) -> Text {
  match outlook {
    :certain => translate("Certain")
    :partly => translate("Partly certain")
    :depends => translate("Depends")
    :closed => translate("No times")
    :unknown => translate("Not known yet")
  }
}

fn landmark_text(landmark: Landmark) -> Text {
  match landmark {
    :possible_first => translate("Ramadan may begin")
    :first => translate("Ramadan begins")
    :possible_eid => translate("May be Eid al-Fitr")
    :eid => translate("Eid al-Fitr")
    :possible_adha => translate("May be Eid al-Adha")
    :adha => translate("Eid al-Adha")
  }
}
