// The three days that are announced each year, in one shape for all the screens, and the card on
// which a coordinator confirms one.
import calls
import icons { Icon }
import messages { translate }
import widgets/dialog
import ../../share/adha { Adha }
import ../../share/calendar { Day, HijriYear, Range }
import ../../share/ramadan { End, Ramadan }
import ../../src/adha_dates
import ../../src/date_changes { Revision }
import ../../src/dates
import ./clock
import ./words { day_text, either_day_text, full_day_text }

table Say                       | text: Literal? {
  expected(end: End, day: Text) | `{end, select, first {The first day} other {The last day}} of Ramadan should be announced on the evening of {day}.`
  overdue(end: End)             | `{end, select, first {The first day} other {The last day}} of Ramadan should have been announced by now, but hasn't been confirmed here yet.`
  eid(day: Text)                | `Eid al-Fitr on {day}`
  confirm(day: Text)            | `Confirm {day}`
  is_it(end: End, day: Text)    | `{end, select, first {Is the first day of Ramadan {day}?} other {Is the last day of Ramadan {day}?}}`
  eid_follows(day: Text)        | `Eid al-Fitr will be on {day}.`
  too_early(day: Text)          | `Careful: no announcement is expected before the evening of {day}.`
  adha_expected(day: Text)      | `Eid al-Adha should be announced on the evening of {day}.`
  is_it_adha(day: Text)         | `Is Eid al-Adha on {day}?`
}

Say is translated

pub type Subject = ramadan(End) | adha

pub data Announcement {
  subject: Subject,
  year: HijriYear,
  possible: List<Day>,   // as they were entered
  remaining: List<Day>,  // those that no confirmation has ruled out
  evenings: Range,       // when it could be announced
  is_confirmed: Bool,
  is_awaited: Bool,  // Ramadan's last day isn't, until its first is confirmed.
  may_be_taken_back: Bool,
}

pub fn of_ramadan(dates: Ramadan, end: End) -> Announcement {
  is_confirmed = dates.confirmed_day(end) is not none
  Announcement {
    subject: :ramadan(end),
    year: dates.year,
    possible: dates.range(end).days(),
    remaining: ramadan.days_of(dates.outcomes(), end),
    evenings: dates.sighting_days(end),
    is_confirmed,
    is_awaited: dates.awaited() == end,
    may_be_taken_back: is_confirmed and dates.reopened().awaited() == end,
  }
}

pub fn of_adha(dates: Adha) -> Announcement {
  is_confirmed = dates.confirmed is not none
  Announcement {
    subject: :adha,
    year: dates.year,
    possible: dates.possible.days(),
    remaining: dates.remaining().days(),
    evenings: dates.sighting_days(),
    is_confirmed,
    is_awaited: not is_confirmed,
    may_be_taken_back: is_confirmed,
  }
}

// Those whose dates have been entered.
pub fn all_of(month: Ramadan?, adha: Adha?) -> List<Announcement> {
  var all = List<Announcement>()
  if month is some(dates) { all.append(End.all.map(end => of_ramadan(dates, end))) }
  if adha is some(dates) { all.push(of_adha(dates)) }
  all
}

// Says when to expect one that isn't confirmed.
pub fn Announcement.expectation_text(self, today: Day) -> Text {
  (is_overdue, evenings) = (today > @evenings.latest, either_day_text(@evenings.days()))
  match @subject {
    :ramadan(end) if is_overdue => say(:overdue(end))
    :ramadan(end) => say(:expected(end, evenings))
    :adha if is_overdue => translate(
      "Eid al-Adha should have been announced by now, but hasn't been confirmed here yet."
    )
    :adha => say(:adha_expected(evenings))
  }
}

pub view AnnouncementCard(shown: Announcement, revision: Revision, may_confirm: Bool) {
  live decision = calls.deciding_on(revision)

  fn confirm(day: Day) {
    is_sure = await dialog.confirm(
      shown.subject.question(day),
      detail: shown.consequences(day, clock.today),
      accept: translate("Yes, confirm it"),
    )

    if not is_sure { return }
    match shown.subject {
      :ramadan(end) => await Server.dates.confirm(@decision.seen, end, day)
      :adha => await Server.adha_dates.confirm(@decision.seen, day)
    }
  }

  fn take_back() {
    is_sure = await dialog.confirm(
      translate("Take back this confirmation?"),
      detail: translate(
        "Times that rest on it will stop being certain. The history will show this."
      ),
      accept: translate("Take it back"),
      is_destructive: true,
    )

    if not is_sure { return }
    match shown.subject {
      :ramadan(_) => await Server.dates.take_back(@decision.seen)
      :adha => await Server.adha_dates.take_back(@decision.seen)
    }
  }

  <div class="card stack announcement" id={if shown.subject is :ramadan(end) { "end-{end.name}" }}>
    <div class="row">
      <h2>{shown.subject.title()}</h2>
      if shown.is_confirmed {
        <span class="badge success end"><Icon name={icons.check}/>{translate("Confirmed")}</span>
      } else {
        <span class="badge warning end">{translate("Not confirmed")}</span>
      }
    </div>
    <ul class="candidates">
      for day in shown.possible {
        <Candidate
          shown={shown}
          day={day}
          may_confirm={may_confirm}
          on.confirm={await confirm(day)}
        />
      }
    </ul>
    if not shown.is_confirmed {
      <p class="muted">{shown.expectation_text(clock.today)}</p>
    } else if may_confirm and shown.may_be_taken_back {
      <div><button class="link" on.click={await take_back()}>{translate("Take back")}</button></div>
    }
  </div>
}

view Candidate(shown: Announcement, day: Day, may_confirm: Bool, on.confirm) {
  live is_remaining = shown.remaining.has(day)

  <li class.ruled-out={not @is_remaining} class.confirmed={@is_remaining and shown.is_confirmed}>
    <b>{day_text(day)}</b>
    <small>
      if @is_remaining { {shown.subject.meaning(day)} } else { {translate("Ruled out")} }
    </small>
    if may_confirm and shown.is_awaited and @is_remaining {
      <button
        class="primary small"
        aria-label={say(:confirm(day_text(day)))}
        on.click={await on.confirm()}
      >
        {translate("Confirm")}
      </button>
    }
  </li>
}

fn Subject.title(self) -> Text {
  match self {
    :ramadan(:first) => translate("First day")
    :ramadan(:last) => translate("Last day")
    :adha => translate("The day of Eid al-Adha")
  }
}

// What it would mean if this day were the one announced.
fn Subject.meaning(self, day: Day) -> Text {
  match self {
    :ramadan(:first) => translate("1 Ramadan")
    :ramadan(:last) => say(:eid(day_text(day + 1)))
    :adha => translate("10 Dhu al-Hijjah")
  }
}

fn Subject.question(self, day: Day) -> Text {
  match self {
    :ramadan(end) => say(:is_it(end, full_day_text(day)))
    :adha => say(:is_it_adha(full_day_text(day)))
  }
}

fn Announcement.consequences(self, day: Day, today: Day) -> Text {
  var sentences = List<Text>()
  if today < @evenings.earliest {
    sentences.push(say(:too_early(day_text(@evenings.earliest))))
  }

  if @subject is :ramadan(:last) { sentences.push(say(:eid_follows(day_text(day + 1)))) }
  sentences.push(
    translate("Visitors will be told at once that the times which follow from it are certain.")
  )
  sentences.join(" ")
}
