// One end of the month: its possible days, and the coordinator's buttons to confirm one.
import calls
import icons { Icon }
import messages { translate }
import widgets/dialog
import ../../share/calendar { Day }
import ../../share/ramadan { End, Ramadan }
import ../../src/dates { Revision }
import ./clock
import ./words { day_text, either_day_text, full_day_text }

table Say                       | text: Literal? {
  expected(end: End, day: Text) | `{end, select, first {The first day} other {The last day}} should be announced on the evening of {day}.`
  overdue(end: End)             | `{end, select, first {The first day} other {The last day}} should have been announced by now, but hasn't been confirmed here yet.`
  eid(day: Text)                | `Eid al-Fitr on {day}`
  confirm(day: Text)            | `Confirm {day}`
  is_it(end: End, day: Text)    | `{end, select, first {Is the first day of Ramadan {day}?} other {Is the last day of Ramadan {day}?}}`
  eid_follows(day: Text)        | `Eid al-Fitr will be on {day}.`
  too_early(day: Text)          | `Careful: no announcement is expected before the evening of {day}.`
}

Say is translated

// Says when to expect the announcement of an end that isn't confirmed.
pub fn expectation_text(dates: Ramadan, end: End, today: Day) -> Text {
  evenings = dates.sighting_days(end)
  if today > evenings.latest { return say(:overdue(end)) }
  say(:expected(end, either_day_text(evenings.days())))
}

pub view AnnouncementCard(dates: Ramadan, end: End, revision: Revision, may_confirm: Bool) {
  live decision = calls.deciding_on(revision)
  live is_confirmed = dates.confirmed_day(end) is not none
  live remaining = ramadan.days_of(dates.outcomes(), end)

  fn confirm(day: Day) {
    question = say(:is_it(end, full_day_text(day)))
    detail = consequences(dates, end, day, clock.today)
    if await dialog.confirm(question, detail: detail, accept: translate("Yes, confirm it")) {
      await Server.dates.confirm(@decision.seen, end, day)
    }
  }

  fn take_back() {
    is_sure = await dialog.confirm(
      translate("Take back this confirmation?"),
      detail: translate(
        "Times that rest on it will stop being certain. The history will show this."
      ),
      accept: translate("Take it back"),
      is_destructive: true,
    )

    if is_sure { await Server.dates.take_back(@decision.seen) }
  }

  <div class="card stack announcement" id="end-{end.name}">
    <div class="row">
      <h2>
        if end is :first { {translate("First day")} } else { {translate("Last day")} }
      </h2>
      if @is_confirmed {
        <span class="badge success end"><Icon name={icons.check}/>{translate("Confirmed")}</span>
      } else {
        <span class="badge warning end">{translate("Not confirmed")}</span>
      }
    </div>
    <ul class="candidates">
      for day in dates.range(end).days() {
        is_remaining = @remaining.has(day)
        <li class.ruled-out={not is_remaining} class.confirmed={is_remaining and @is_confirmed}>
          <b>{day_text(day)}</b>
          if not is_remaining {
            <small>{translate("Ruled out")}</small>
          } else if end is :last {
            <small>{say(:eid(day_text(day + 1)))}</small>
          } else {
            <small>{translate("1 Ramadan")}</small>
          }
          if may_confirm and is_remaining and dates.awaited() == end {
            <button
              class="primary small"
              aria-label={say(:confirm(day_text(day)))}
              on.click={await confirm(day)}
            >
              {translate("Confirm")}
            </button>
          }
        </li>
      }
    </ul>
    if not @is_confirmed {
      <p class="muted">{expectation_text(dates, end, clock.today)}</p>
    } else if may_confirm and dates.reopened().awaited() == end {
      <div><button class="link" on.click={await take_back()}>{translate("Take back")}</button></div>
    }
  </div>
}

fn consequences(dates: Ramadan, end: End, day: Day, today: Day) -> Text {
  var sentences = List<Text>()
  evening = dates.sighting_days(end).earliest
  if today < evening { sentences.push(say(:too_early(day_text(evening)))) }
  if end is :last { sentences.push(say(:eid_follows(day_text(day + 1)))) }
  sentences.push(
    translate("Visitors will be told at once that the times which follow from it are certain.")
  )
  sentences.join(" ")
}
