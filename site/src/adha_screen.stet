// One year's Eid al-Adha: its possible days, what has been confirmed, and the history of both.
import messages { translate }
import ../../share/calendar { HijriYear }
import ../../src/account
import ../../src/adha_dates
import ../../src/state { AdhaEvent }
import ./announcement { AnnouncementCard }
import ./dates_form { DatesForm }
import ./layout { Shell }
import ./words { day_text, either_day_text }
import ./year_parts { History, YearHeader }

table Say                | text: Literal? {
  title(year: Int)       | `Eid al-Adha {year}`
  not_entered(day: Text) | `The possible days haven't been entered yet. By calculation, Eid al-Adha is around {day}.`
  entered(days: Text)    | `Possible days entered: {days}.`
  confirmed(day: Text)   | `Eid al-Adha confirmed: {day}.`
}

Say is translated

view AdhaScreen(year: HijriYear? = none) at "/adha" in Shell {
  live shown = await Server.adha_dates.of_year(year)
  live me = await Server.account.me()
  live is_coordinator = @me?.is_coordinator == true
  live number = @shown.revision.year

  <YearHeader
    year={@number}
    title={say(:title(@number))}
    subtitle={translate("Its day is known once the new moon of Dhu al-Hijjah is announced.")}
  />
  if @shown.adha is some(dates) {
    <AnnouncementCard
      key={@number}
      shown={announcement.of_adha(dates)}
      revision={@shown.revision}
      may_confirm={@is_coordinator}
    />
  } else {
    <p class="empty">{say(:not_entered(words.full_day_text(calendar.calculated_adha(@number))))}</p>
  }
  if @is_coordinator {
    <DatesForm key={@number} year={@number} saved={:adha(@shown.possible)}/>
  }
  if @shown.adha is not none {
    <History changes={@shown.newest_first.map(it => (event_text(it.event), it.at))}/>
  }
}

fn event_text(event: AdhaEvent) -> Text {
  match event {
    :entered(possible) => say(:entered(either_day_text(possible.days())))
    :confirmed(day) => say(:confirmed(day_text(day)))
    :taken_back => translate("The confirmation was taken back.")
  }
}
