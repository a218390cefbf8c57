// Where an editor changes their office's hours.
import browser
import drafts
import editing { Draft }
import icons { Icon }
import messages { translate }
import router
import widgets/toasts
import ../../share/calendar { Weekday }
import ../../share/schedule {
  AdhaClosure, AdhaEnd, AdhaStart, FitrClosure, Holiday, Schedule, Shift,
}
import ../../src/account
import ../../src/closures
import ../../src/hours
import ../../src/offices
import ./closure_list { MinistryClosures }
import ./layout { Field, Shell }
import ./sign_in { SignInForm }
import ./timetable
import ./unsaved_hours
import ./words { local }

table Say             | text: Literal? {
  title(office: Text) | `Hours of {office}`
}

Say is translated

view HoursScreen(id: Text) at "/offices/{id}/hours" in Shell {
  live office = await Server.offices.one(id)
  live ministry = await Server.closures.list()
  live me = await Server.account.me()
  live title = say(:title(local(@office.profile.name)))

  <title>{@title}</title>
  if @me is none and not Server.session_ended {
    <SignInForm/>
  } else {
    <hgroup>
      <h1>{@title}</h1>
      <p>{translate("Visitors see your changes as soon as you save them.")}</p>
    </hgroup>
    // The form stays while a session has ended, so that what was typed isn't lost.
    if @office.may_edit_hours or Server.session_ended {
      <div class="beside">
        <HoursForm id={id} saved={@office.schedule}/>
        <MinistryClosures office_id={id} all={@ministry}/>
      </div>
    } else {
      <p class="alert warning">{translate("Only this office's editors can change its hours.")}</p>
    }
  }
}

view HoursForm(id: Text, saved: Schedule?) {
  var draft = Draft.of(saved).preset((edit new) => if saved is none { new.set(schedule.usual()) })

  <form
    class="hours-form"
    edits={edit @draft}
    key={id}
    on.mount={await unsaved_hours.reset_at_each_end(element, id)}
    on.submit={
      await Server.hours.save(id, form)
      unsaved_hours.end(id)
      toasts.show(translate("The hours have been saved."), kind: :success)
      router.push("/offices/{id}")
    }
  >
    <drafts.Autosave name="hours"/>
    if saved is none {
      <p class="alert">
        {translate(
          "Nothing is published yet. These are the usual government hours, to start from."
        )}
      </p>
    }
    <div class="card stack" id="ordinary">
      <h2><Icon name={icons.sun}/>{translate("Ordinary hours")}</h2>
      <ShiftRows shifts={edit @draft.ordinary}/>
    </div>
    <div class="card stack" id="ramadan">
      <h2><Icon name={icons.moon}/>{translate("Ramadan hours")}</h2>
      <ShiftRows shifts={edit @draft.ramadan}/>
    </div>
    <div class="card stack" id="eid">
      <h2><Icon name={icons.sparkles}/>{translate("Eid al-Fitr closure")}</h2>
      <FitrFields closure={edit @draft.eid}/>
    </div>
    <div class="card stack" id="adha">
      <h2><Icon name={icons.sparkles}/>{translate("Eid al-Adha closure")}</h2>
      <AdhaFields closure={edit @draft.adha}/>
    </div>
    <div class="card stack" id="holidays">
      <h2><Icon name={icons.calendar_x}/>{translate("Other closures")}</h2>
      <HolidayRows holidays={edit @draft.holidays}/>
    </div>
    <footer>
      <button class="primary">{translate("Save the hours")}</button>
      <button
        type="button"
        on.click={
          form.reset()
          unsaved_hours.end(id)
          router.push("/offices/{id}")
        }
      >
        {translate("Cancel")}
      </button>
    </footer>
  </form>
}

// Two editors' changes are matched by the rows' ids, so a new row mustn't get one that was ever
// used.
fn new_row_id() -> Int { Random.below(1 << 50) }

view ShiftRows(edit shifts: Draft<List<Shift>>) {
  fn add() {
    edit row = @shifts.add()
    row.id.set(new_row_id())
    row.days.set(calendar.workweek)
  }

  <div class="stack" tabindex="-1" form-part={edit @shifts}>
    if @shifts.is_empty() { <p class="muted">{translate("Closed on every day.")}</p> }
    for i, _shift in @shifts {
      <div class="form-row">
        <fieldset class="weekdays" form-part={edit @shifts[i].days}>
          <legend>{translate("Days")}</legend>
          for weekday in Weekday.all {
            <label>
              <input type="checkbox" value={weekday} checked={edit @shifts[i].days}/>
              {timetable.weekday_text(weekday)}
            </label>
          }
        </fieldset>
        <Field label={translate("Opens")} type="time" value={edit @shifts[i].opens}/>
        <Field label={translate("Closes")} type="time" value={edit @shifts[i].closes}/>
        <RemoveButton on.remove={_ = @shifts.remove(i)}/>
        if @shifts[i].opens.value() is some(opens)
            and @shifts[i].closes.value() is some(closes)
            and schedule.ends_next_day(opens, closes) {
          <small class="next-day">{translate("This row ends the next day.")}</small>
        }
      </div>
    }
  </div>
  <div class="row">
    <button type="button" on.click={add()}>
      <Icon name={icons.plus}/>{translate("Add hours")}
    </button>
    <small class="muted">
      {translate(
        "Use another row for different days, or for after a break. To stay open past midnight, close earlier than you open."
      )}
    </small>
  </div>
}

view FitrFields(edit closure: Draft<FitrClosure?>) {
  <label>
    <input type="checkbox" role="switch" checked={edit @closure}/>
    {translate("The office closes for Eid al-Fitr")}
  </label>
  if @closure.is_on() {
    <div class="form-row">
      <Field
        label={translate("From this day of Ramadan")}
        inputmode="numeric"
        value={edit @closure.from_ramadan_day}
      />
      <Field
        label={translate("Through this day of Shawwal")}
        inputmode="numeric"
        value={edit @closure.through_shawwal_day}
      />
    </div>
    <small class="muted">
      {translate("Leave the first blank to close from the day of Eid al-Fitr, which is 1 Shawwal.")}
    </small>
  }
}

view AdhaFields(edit closure: Draft<AdhaClosure?>) {
  <label>
    <input type="checkbox" role="switch" checked={edit @closure}/>
    {translate("The office closes for Eid al-Adha")}
  </label>
  if @closure.is_on() {
    <AdhaDays from={edit @closure.from_day} through={edit @closure.through_day}/>
  }
}

pub view AdhaDays(edit from: Draft<AdhaStart>, edit through: Draft<AdhaEnd>) {
  <div class="form-row">
    <Field
      label={translate("From this day of Dhu al-Hijjah")}
      inputmode="numeric"
      value={edit @from}
    />
    <Field
      label={translate("Through this day of Dhu al-Hijjah")}
      inputmode="numeric"
      value={edit @through}
    />
  </div>
  <small class="muted">
    {translate(
      "Eid al-Adha is 10 Dhu al-Hijjah. This applies every year, and moves with the announcement."
    )}
  </small>
}

view HolidayRows(edit holidays: Draft<List<Holiday>>) {
  for i, _holiday in @holidays {
    <div class="form-row">
      <Field label={translate("Reason")} dir="auto" value={edit @holidays[i].reason}/>
      <Field label={translate("From")} type="date" value={edit @holidays[i].from}/>
      <Field label={translate("Through")} type="date" value={edit @holidays[i].through}/>
      <RemoveButton on.remove={_ = @holidays.remove(i)}/>
    </div>
  }
  <div class="row">
    <button type="button" on.click={@holidays.add().id.set(new_row_id())}>
      <Icon name={icons.plus}/>
      {translate("Add a closure")}
    </button>
    <small class="muted">
      {translate("For dates on which just this office closes, such as for a move.")}
    </small>
  </div>
}

view RemoveButton(on.remove) {
  <button
    type="button"
    class="ghost icon"
    aria-label={translate("Remove this row")}
    on.click={on.remove()}
  >
    <Icon name={icons.trash_2}/>
  </button>
}
