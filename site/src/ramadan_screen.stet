// One year's Ramadan: its possible dates, what has been confirmed, and the history of both.
import messages { translate }
import ../../share/calendar { HijriYear }
import ../../share/ramadan { End, Ramadan }
import ../../src/account
import ../../src/dates
import ../../src/state { RamadanEvent }
import ./announcement { AnnouncementCard }
import ./dates_form { DatesForm }
import ./layout { Shell }
import ./words { day_text, either_day_text }
import ./year_parts { History, YearHeader }

table Say                          | text: Literal? {
  title(year: Int)                 | `Ramadan {year}`
  not_entered(day: Text)           | `The possible dates haven't been entered yet. By calculation, the month begins around {day}.`
  month(first: Text, last: Text)   | `{first} to {last}`
  length(days: Int, eid: Text)     | `{days} days, and Eid al-Fitr on {eid}`
  entered(first: Text, last: Text) | `Possible dates entered. First day: {first}. Last day: {last}.`
  confirmed(end: End, day: Text)   | `{end, select, first {First day confirmed: {day}.} other {Last day confirmed: {day}.}}`
  taken_back(end: End)             | `{end, select, first {The first day's confirmation was taken back.} other {The last day's confirmation was taken back.}}`
}

Say is translated

view RamadanScreen(year: HijriYear? = none) at "/ramadan" in Shell {
  live shown = await Server.dates.of_year(year)
  live me = await Server.account.me()
  live is_coordinator = @me?.is_coordinator == true
  live number = @shown.revision.year

  <YearHeader
    year={@number}
    title={say(:title(@number))}
    subtitle={translate("The month begins and ends when the new moon is announced.")}
  />
  if @shown.ramadan is some(dates) {
    <div class="columns">
      for end in End.all {
        <AnnouncementCard
          key={@number}
          shown={announcement.of_ramadan(dates, end)}
          revision={@shown.revision}
          may_confirm={@is_coordinator}
        />
      }
    </div>
  } else {
    <p class="empty">
      {say(:not_entered(words.full_day_text(calendar.calculated_first_day(@number))))}
    </p>
  }
  if @is_coordinator {
    <DatesForm key={@number} year={@number} saved={:ramadan(@shown.possible)}/>
  }
  if @shown.ramadan is some(dates) {
    <div class="columns">
      <Outcomes dates={dates}/>
      <History changes={@shown.newest_first.map(it => (event_text(it.event), it.at))}/>
    </div>
  }
}

view Outcomes(dates: Ramadan) {
  <section class="outcomes">
    <h2>
      if dates.awaited() is none {
        {translate("The month as announced")}
      } else {
        {translate("How the month could still turn out")}
      }
    </h2>
    <ul class="list">
      for i, outcome in dates.outcomes() key i {
        <li>
          <div>
            <span>{say(:month(day_text(outcome.first), day_text(outcome.last)))}</span>
            <small>{say(:length(outcome.length(), day_text(outcome.last + 1)))}</small>
          </div>
        </li>
      }
    </ul>
  </section>
}

fn event_text(event: RamadanEvent) -> Text {
  match event {
    :entered(first, last) =>
      say(:entered(either_day_text(first.days()), either_day_text(last.days())))
    :confirmed(end, day) => say(:confirmed(end, day_text(day)))
    :taken_back(end) => say(:taken_back(end))
  }
}
