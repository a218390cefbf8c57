// Where the coordinator enters the possible dates.
import editing { Draft }
import messages { translate }
import widgets/toasts
import ../../share/calendar { Day, HijriYear }
import ../../src/adha_dates { PossibleDays }
import ../../src/dates { PossibleDates }
import ./layout { Field }
import ./words { day_text }

table Say                                      | text: Literal? {
  left_out(first: Text, days: Int, last: Text) | `A month of {days} days from {first} would end on {last}, which these dates leave out. Unless that can't happen, include it.`
}

Say is translated

pub view DatesForm(year: HijriYear, saved: PossibleDates?) {
  var is_editing = false

  if saved is none or @is_editing {
    <Editor year={year} saved={saved} on.close={@is_editing = false}/>
  } else {
    <div>
      <button on.click={@is_editing = true}>{translate("Change the possible dates")}</button>
    </div>
  }
}

view Editor(year: HijriYear, saved: PossibleDates?, on.close) {
  var draft = Draft.of(saved).preset((edit new) => if saved is none { new.set(suggestion(year)) })

  <form
    class="card wide-form"
    edits={edit @draft}
    key={year}
    on.submit={
      await Server.dates.enter(year, form)
      toasts.show(translate("The possible dates have been saved."), kind: :success)
      await on.close()
    }
  >
    <Introduction/>
    <div class="columns date-fields">
      <Field
        label={translate("Earliest first day")}
        type="date"
        value={edit @draft.earliest_first}
      />
      <Field label={translate("Latest first day")} type="date" value={edit @draft.latest_first}/>
      <Field label={translate("Earliest last day")} type="date" value={edit @draft.earliest_last}/>
      <Field label={translate("Latest last day")} type="date" value={edit @draft.latest_last}/>
    </div>
    if @draft.value() is some(typed) {
      for warning in omissions(typed) { <p class="alert warning">{warning}</p> }
    }
    <Buttons may_cancel={saved is not none} on.cancel={on.close()}/>
  </form>
}

pub view AdhaForm(year: HijriYear, saved: PossibleDays?) {
  var is_editing = false

  if saved is none or @is_editing {
    <AdhaEditor year={year} saved={saved} on.close={@is_editing = false}/>
  } else {
    <div>
      <button on.click={@is_editing = true}>{translate("Change the possible dates")}</button>
    </div>
  }
}

view AdhaEditor(year: HijriYear, saved: PossibleDays?, on.close) {
  var draft =
    Draft.of(saved).preset((edit new) => if saved is none { new.set(adha_suggestion(year)) })

  <form
    class="card wide-form"
    edits={edit @draft}
    key={year}
    on.submit={
      await Server.adha_dates.enter(year, form)
      toasts.show(translate("The possible dates have been saved."), kind: :success)
      await on.close()
    }
  >
    <Introduction/>
    <div class="columns date-fields">
      <Field label={translate("Earliest day")} type="date" value={edit @draft.earliest}/>
      <Field label={translate("Latest day")} type="date" value={edit @draft.latest}/>
    </div>
    if @draft.value() is some(typed) and typed.earliest == typed.latest {
      <p class="alert warning">
        {translate(
          "There's only one day, so visitors will be promised times as if it were confirmed. Unless no other can be announced, include more."
        )}
      </p>
    }
    <Buttons may_cancel={saved is not none} on.cancel={on.close()}/>
  </form>
}

view Introduction() {
  <hgroup>
    <h2>{translate("Possible dates")}</h2>
    <p>
      {translate(
        "Include every date that could be announced. Visitors are promised the times that hold under all of them."
      )}
    </p>
  </hgroup>
}

view Buttons(may_cancel: Bool, on.cancel) {
  <footer>
    <button class="primary">{translate("Save the dates")}</button>
    if may_cancel {
      <button type="button" on.click={on.cancel()}>{translate("Cancel")}</button>
    }
  </footer>
}

// The calculated day and those on either side of it.
fn adha_suggestion(year: HijriYear) -> PossibleDays {
  calculated = calendar.calculated_adha(year)
  PossibleDays {
    earliest: calendar.date_of(calculated - 1),
    latest: calendar.date_of(calculated + 1),
  }
}

// The calculated first day and those on either side of it, with every last day that they allow.
fn suggestion(year: HijriYear) -> PossibleDates {
  calculated = calendar.calculated_first_day(year)
  PossibleDates {
    earliest_first: calendar.date_of(calculated - 1),
    latest_first: calendar.date_of(calculated + 1),
    earliest_last: calendar.date_of(calculated - 1 + 28),
    latest_last: calendar.date_of(calculated + 1 + 29),
  }
}

// Leaving out a day that could happen would make a time look certain that isn't.
fn omissions(typed: PossibleDates) -> List<Text> {
  var warnings = List<Text>()
  if typed.earliest_first == typed.latest_first {
    warnings.push(
      translate(
        "There's only one first day, so visitors will be promised times as if it were confirmed. Unless no other can be announced, include more."
      )
    )
  }

  if typed.earliest_first.plus_days(29) == typed.earliest_last {
    warnings.push(omission(typed.earliest_first.day_number(), 29))
  }

  if typed.latest_first.plus_days(28) == typed.latest_last
      and typed.latest_last.plus_days(1) is not none {
    warnings.push(omission(typed.latest_first.day_number(), 30))
  }

  warnings
}

fn omission(first: Day, days: Int) -> Text {
  say(:left_out(day_text(first), days, day_text(first + days - 1)))
}
