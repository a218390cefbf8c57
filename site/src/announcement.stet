// One end of Ramadan, or Eid al-Adha: its possible days, and the coordinator's buttons to confirm
// one.
import calls
import icons { Icon }
import messages { translate }
import widgets/dialog
import ../../share/adha { Adha }
import ../../share/calendar { Day, Range }
import ../../share/ramadan { End, Ramadan }
import ../../src/adha_dates
import ../../src/date_changes { Revision }
import ../../src/dates
import ./clock
import ./words { day_text, either_day_text, full_day_text }

table Say                       | text: Literal? {
  expected(end: End, day: Text) | `{end, select, first {The first day} other {The last day}} of Ramadan should be announced on the evening of {day}.`
  overdue(end: End)             | `{end, select, first {The first day} other {The last day}} of Ramadan should have been announced by now, but hasn't been confirmed here yet.`
  eid(day: Text)                | `Eid al-Fitr on {day}`
  confirm(day: Text)            | `Confirm {day}`
  is_it(end: End, day: Text)    | `{end, select, first {Is the first day of Ramadan {day}?} other {Is the last day of Ramadan {day}?}}`
  eid_follows(day: Text)        | `Eid al-Fitr will be on {day}.`
  too_early(day: Text)          | `Careful: no announcement is expected before the evening of {day}.`
  adha_expected(day: Text)      | `Eid al-Adha should be announced on the evening of {day}.`
  is_it_adha(day: Text)         | `Is Eid al-Adha on {day}?`
}

Say is translated

// Says when to expect the announcement of an end that isn't confirmed.
pub fn expectation_text(dates: Ramadan, end: End, today: Day) -> Text {
  evenings = dates.sighting_days(end)
  if today > evenings.latest { return say(:overdue(end)) }
  say(:expected(end, either_day_text(evenings.days())))
}

pub fn adha_expectation_text(dates: Adha, today: Day) -> Text {
  evenings = dates.sighting_days()
  if today <= evenings.latest { return say(:adha_expected(either_day_text(evenings.days()))) }
  translate("Eid al-Adha should have been announced by now, but hasn't been confirmed here yet.")
}

pub view AnnouncementCard(dates: Ramadan, end: End, revision: Revision, may_confirm: Bool) {
  live decision = calls.deciding_on(revision)
  live is_confirmed = dates.confirmed_day(end) is not none
  live remaining = ramadan.days_of(dates.outcomes(), end)

  fn confirm(day: Day) {
    eid = if end is :last { some(say(:eid_follows(day_text(day + 1)))) } else { none }
    detail = consequences(dates.sighting_days(end), eid, clock.today)
    if await agrees_to_confirm(say(:is_it(end, full_day_text(day))), detail) {
      await Server.dates.confirm(@decision.seen, end, day)
    }
  }

  fn take_back() {
    if await agrees_to_take_back() { await Server.dates.take_back(@decision.seen) }
  }

  <div class="card stack announcement" id="end-{end.name}">
    <Heading
      title={if end is :first { translate("First day") } else { translate("Last day") }}
      is_confirmed={@is_confirmed}
    />
    <ul class="candidates">
      for day in dates.range(end).days() {
        <Candidate
          day={day}
          meaning={if end is :last { say(:eid(day_text(day + 1))) } else { translate("1 Ramadan") }}
          is_remaining={@remaining.has(day)}
          is_decided={@is_confirmed}
          may_confirm={may_confirm and dates.awaited() == end}
          on.confirm={await confirm(day)}
        />
      }
    </ul>
    if not @is_confirmed {
      <p class="muted">{expectation_text(dates, end, clock.today)}</p>
    } else if may_confirm and dates.reopened().awaited() == end {
      <div><button class="link" on.click={await take_back()}>{translate("Take back")}</button></div>
    }
  </div>
}

pub view AdhaCard(dates: Adha, revision: Revision, may_confirm: Bool) {
  live decision = calls.deciding_on(revision)
  live is_confirmed = dates.confirmed is not none

  fn confirm(day: Day) {
    detail = consequences(dates.sighting_days(), none, clock.today)
    if await agrees_to_confirm(say(:is_it_adha(full_day_text(day))), detail) {
      await Server.adha_dates.confirm(@decision.seen, day)
    }
  }

  fn take_back() {
    if await agrees_to_take_back() { await Server.adha_dates.take_back(@decision.seen) }
  }

  <div class="card stack announcement">
    <Heading title={translate("The day of Eid al-Adha")} is_confirmed={@is_confirmed}/>
    <ul class="candidates">
      for day in dates.possible.days() {
        <Candidate
          day={day}
          meaning={translate("10 Dhu al-Hijjah")}
          is_remaining={dates.remaining().has(day)}
          is_decided={@is_confirmed}
          may_confirm={may_confirm and not @is_confirmed}
          on.confirm={await confirm(day)}
        />
      }
    </ul>
    if not @is_confirmed {
      <p class="muted">{adha_expectation_text(dates, clock.today)}</p>
    } else if may_confirm {
      <div><button class="link" on.click={await take_back()}>{translate("Take back")}</button></div>
    }
  </div>
}

view Heading(title: Str, is_confirmed: Bool) {
  <div class="row">
    <h2>{title}</h2>
    if is_confirmed {
      <span class="badge success end"><Icon name={icons.check}/>{translate("Confirmed")}</span>
    } else {
      <span class="badge warning end">{translate("Not confirmed")}</span>
    }
  </div>
}

view Candidate(
  day: Day,
  meaning: Str,
  is_remaining: Bool,
  is_decided: Bool,
  may_confirm: Bool,
  on.confirm,
) {
  <li class.ruled-out={not is_remaining} class.confirmed={is_remaining and is_decided}>
    <b>{day_text(day)}</b>
    <small>
      if is_remaining { {meaning} } else { {translate("Ruled out")} }
    </small>
    if may_confirm and is_remaining {
      <button
        class="primary small"
        aria-label={say(:confirm(day_text(day)))}
        on.click={await on.confirm()}
      >
        {translate("Confirm")}
      </button>
    }
  </li>
}

fn agrees_to_confirm(question: Text, detail: Text) -> Bool {
  await dialog.confirm(question, detail: detail, accept: translate("Yes, confirm it"))
}

fn agrees_to_take_back() -> Bool {
  await dialog.confirm(
    translate("Take back this confirmation?"),
    detail: translate("Times that rest on it will stop being certain. The history will show this."),
    accept: translate("Take it back"),
    is_destructive: true,
  )
}

fn consequences(evenings: Range, what_follows: Text?, today: Day) -> Text {
  var sentences = List<Text>()
  if today < evenings.earliest { sentences.push(say(:too_early(day_text(evenings.earliest)))) }
  if what_follows is some(sentence) { sentences.push(sentence) }
  sentences.push(
    translate("Visitors will be told at once that the times which follow from it are certain.")
  )
  sentences.join(" ")
}
