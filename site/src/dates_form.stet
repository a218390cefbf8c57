// Where the coordinator enters the possible dates of Ramadan, or of Eid al-Adha.
import editing { Draft }
import messages { translate }
import widgets/toasts
import ../../share/calendar { Day, HijriYear }
import ../../src/adha_dates { AdhaDates }
import ../../src/dates { RamadanDates }
import ./layout { Field }
import ./words { day_text }

table Say                                      | text: Literal? {
  left_out(first: Text, days: Int, last: Text) | `A month of {days} days from {first} would end on {last}, which these dates leave out. Unless that can't happen, include it.`
}

Say is translated

// Each is none until that year's dates have been entered.
pub type Saved = ramadan(RamadanDates?) | adha(AdhaDates?)

pub view DatesForm(year: HijriYear, saved: Saved) {
  var is_editing = false
  live is_entered = saved is :ramadan(some(_)) | :adha(some(_))

  if @is_entered and not @is_editing {
    <div>
      <button on.click={@is_editing = true}>{translate("Change the possible dates")}</button>
    </div>
  } else {
    match saved {
      :ramadan(dates) => <RamadanEditor year={year} saved={dates} on.close={@is_editing = false}/>
      :adha(dates) => <AdhaEditor year={year} saved={dates} on.close={@is_editing = false}/>
    }
  }
}

// A draft can't be generic, so each kind of dates has an editor with its own fields inside this.
view Contents(children: view(), warnings: [Text], may_cancel: Bool, on.cancel) {
  <hgroup>
    <h2>{translate("Possible dates")}</h2>
    <p>
      {translate(
        "Include every date that could be announced. Visitors are promised the times that hold under all of them."
      )}
    </p>
  </hgroup>
  <div class="columns date-fields">children()</div>
  for warning in warnings { <p class="alert warning">{warning}</p> }
  <footer>
    <button class="primary">{translate("Save the dates")}</button>
    if may_cancel {
      <button type="button" on.click={on.cancel()}>{translate("Cancel")}</button>
    }
  </footer>
}

fn say_it_was_saved() {
  toasts.show(translate("The possible dates have been saved."), kind: :success)
}

// ## Ramadan

view RamadanEditor(year: HijriYear, saved: RamadanDates?, on.close) {
  var draft =
    Draft.of(saved).preset((edit new) => if saved is none { new.set(ramadan_suggestion(year)) })
  live warnings = if @draft.value() is some(typed) { ramadan_warnings(typed) } else { [] }

  <form
    class="card wide-form"
    edits={edit @draft}
    key={year}
    on.submit={
      await Server.dates.enter(year, form)
      say_it_was_saved()
      await on.close()
    }
  >
    <Contents warnings={@warnings} may_cancel={saved is not none} on.cancel={on.close()}>
      <Field
        label={translate("Earliest first day")}
        type="date"
        value={edit @draft.earliest_first}
      />
      <Field label={translate("Latest first day")} type="date" value={edit @draft.latest_first}/>
      <Field label={translate("Earliest last day")} type="date" value={edit @draft.earliest_last}/>
      <Field label={translate("Latest last day")} type="date" value={edit @draft.latest_last}/>
    </Contents>
  </form>
}

// The calculated first day and those on either side of it, with every last day that they allow.
fn ramadan_suggestion(year: HijriYear) -> RamadanDates {
  calculated = calendar.calculated_first_day(year)
  RamadanDates {
    earliest_first: calendar.date_of(calculated - 1),
    latest_first: calendar.date_of(calculated + 1),
    earliest_last: calendar.date_of(calculated - 1 + 28),
    latest_last: calendar.date_of(calculated + 1 + 29),
  }
}

// Leaving out a day that could happen would make a time look certain that isn't.
fn ramadan_warnings(typed: RamadanDates) -> List<Text> {
  var warnings = List<Text>()
  if typed.earliest_first == typed.latest_first {
    warnings.push(
      translate(
        "There's only one first day, so visitors will be promised times as if it were confirmed. Unless no other can be announced, include more."
      )
    )
  }

  if typed.earliest_first.plus_days(29) == typed.earliest_last {
    warnings.push(omission(typed.earliest_first.day_number(), 29))
  }

  if typed.latest_first.plus_days(28) == typed.latest_last
      and typed.latest_last.plus_days(1) is not none {
    warnings.push(omission(typed.latest_first.day_number(), 30))
  }

  warnings
}

fn omission(first: Day, days: Int) -> Text {
  say(:left_out(day_text(first), days, day_text(first + days - 1)))
}

// ## Eid al-Adha

view AdhaEditor(year: HijriYear, saved: AdhaDates?, on.close) {
  var draft =
    Draft.of(saved).preset((edit new) => if saved is none { new.set(adha_suggestion(year)) })
  live warnings = if @draft.value() is some(typed) { adha_warnings(typed) } else { [] }

  <form
    class="card wide-form"
    edits={edit @draft}
    key={year}
    on.submit={
      await Server.adha_dates.enter(year, form)
      say_it_was_saved()
      await on.close()
    }
  >
    <Contents warnings={@warnings} may_cancel={saved is not none} on.cancel={on.close()}>
      <Field label={translate("Earliest day")} type="date" value={edit @draft.earliest}/>
      <Field label={translate("Latest day")} type="date" value={edit @draft.latest}/>
    </Contents>
  </form>
}

// The calculated day and those on either side of it.
fn adha_suggestion(year: HijriYear) -> AdhaDates {
  calculated = calendar.calculated_adha(year)
  AdhaDates { earliest: calendar.date_of(calculated - 1), latest: calendar.date_of(calculated + 1) }
}

fn adha_warnings(typed: AdhaDates) -> List<Text> {
  if typed.earliest != typed.latest { return [] }
  [
    translate(
      "There's only one day, so visitors will be promised times as if it were confirmed. Unless no other can be announced, include more."
    ),
  ]
}
