// Where the announcements stand, at the top of the planner.
import icons { Icon }
import messages { translate }
import ../../share/calendar { Day }
import ./announcement { Announcement }
import ./words

table Say             | text: Literal? {
  begins(year: Int)   | `First day of Ramadan {year}`
  adha(year: Int)     | `Eid al-Adha {year}`
  plan_for(day: Text) | `Plan for {day}`
}

Say is translated

pub view Summary(announcements: [Announcement], on.pick: Day) {
  <dl class="summary">
    for it in announcements key it.subject { <Landmark shown={it} on.pick={on.pick(value)}/> }
  </dl>
}

view Landmark(shown: Announcement, on.pick: Day) {
  <div>
    <dt>
      {title(shown)}
      <a href={screen_of(shown)}>
        if shown.is_confirmed {
          <Icon name={icons.check}/>
          {translate("Confirmed")}
        } else {
          {translate("Not confirmed")}
        }
      </a>
    </dt>
    <dd>
      for day in days_of(shown) {
        <button
          class="plain"
          class.confirmed={shown.is_confirmed}
          aria-label={say(:plan_for(words.day_text(day)))}
          on.click={on.pick(day)}
        >
          {words.day_text(day)}
        </button>
      }
    </dd>
  </div>
}

fn title(shown: Announcement) -> Text {
  match shown.subject {
    :ramadan(:first) => say(:begins(shown.year))
    :ramadan(:last) => translate("Eid al-Fitr")
    :adha => say(:adha(shown.year))
  }
}

fn screen_of(shown: Announcement) -> Href {
  if shown.subject is :adha { "/adha?year={shown.year}" } else { "/ramadan?year={shown.year}" }
}

// Visitors are shown Eid al-Fitr, which follows Ramadan's last day.
fn days_of(shown: Announcement) -> List<Day> {
  shown.remaining.map(day => if shown.subject is :ramadan(:last) { Day(day + 1) } else { day })
}
