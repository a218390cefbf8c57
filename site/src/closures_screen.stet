// The ministry's closures. Anyone can read them, and a coordinator keeps them.
import calls
import editing { Draft }
import icons { Icon }
import locale
import messages { translate }
import text_search
import widgets/combobox { Option }
import widgets/dialog
import ../../share/ministry { Closure }
import ../../src/account
import ../../src/closures { Listed }
import ../../src/offices { Listing }
import ./clock
import ./closure_list
import ./hours_screen { AdhaDays }
import ./layout { Field, Shell }
import ./words { local }

table Say                     | text: Literal? {
  exempt(offices: Text)       | `Exempt: {offices}`
  change(reason: Text)        | `Change {reason}`
  remove(reason: Text)        | `Remove {reason}`
  ask_to_remove(reason: Text) | `Remove {reason} from the ministry's closures?`
}

Say is translated

view ClosuresScreen() at "/offices/closures" in Shell {
  live all = await Server.closures.list()
  live listings = await Server.offices.list()
  live me = await Server.account.me()
  live is_coordinator = @me?.is_coordinator == true
  var is_adding = false

  <title>{translate("The ministry's closures")}</title>
  <header>
    <hgroup>
      <h1>{translate("The ministry's closures")}</h1>
      <p>{translate("Each closes every office, except any that it names as exempt.")}</p>
    </hgroup>
    if @is_coordinator {
      <button class="primary" on.click={@is_adding = true}>
        <Icon name={icons.plus}/>
        {translate("Add a closure")}
      </button>
    }
  </header>
  if @all.is_empty() {
    <p class="empty">{translate("The ministry has no closures yet.")}</p>
  }
  <ul class="list closures">
    for it in @all {
      <ClosureRow listed={it} offices={@listings} may_change={@is_coordinator}/>
    }
  </ul>
  if @is_adding {
    <NewClosureDialog offices={@listings} on.close={@is_adding = false}/>
  }
}

view ClosureRow(listed: Listed, offices: [Listing], may_change: Bool) {
  live decision = calls.deciding_on(listed)
  live reason = listed.closure.reason
  live exempt = exempt_options(listed.closure.exempt_ids, offices).map(it => copy it.label)
  var is_editing = false

  fn remove() {
    is_sure = await dialog.confirm(
      say(:ask_to_remove(@reason)),
      detail: translate("Visitors will be promised the offices' own hours on its days."),
      accept: translate("Remove it"),
      is_destructive: true,
    )

    if is_sure { await Server.closures.remove(@decision.seen) }
  }

  <li>
    <div class="details">
      <b><bdi>{@reason}</bdi></b>
      <span>{closure_list.period_text(listed.closure.period)}</span>
      if not @exempt.is_empty() { <small>{say(:exempt(locale.list(@exempt)))}</small> }
    </div>
    if closure_list.has_ended(listed.closure.period, clock.today) {
      <span class="badge">{translate("Already over")}</span>
    }
    if may_change {
      <div class="row">
        <button
          class="ghost small"
          aria-label={say(:change(@reason))}
          on.click={@is_editing = true}
        >
          {translate("Change")}
        </button>
        <button class="ghost small" aria-label={say(:remove(@reason))} on.click={await remove()}>
          {translate("Remove")}
        </button>
      </div>
    }
    if @is_editing {
      <ClosureDialog listed={listed} offices={offices} on.close={@is_editing = false}/>
    }
  </li>
}

view NewClosureDialog(offices: [Listing], on.close) {
  var draft = Draft<Closure>.blank()

  <dialog.Dialog aria-label={translate("Add a closure")} on.close={on.close()}>
    <form
      edits={edit @draft}
      key={1}
      on.submit={
        _ = await Server.closures.add(form)
        form.reset()
        await on.close()
      }
    >
      <h2>{translate("Add a closure")}</h2>
      <ClosureFields closure={edit @draft} offices={offices}/>
      <footer>
        <button class="primary">{translate("Add")}</button>
        <button type="button" on.click={on.close()}>{translate("Cancel")}</button>
      </footer>
    </form>
  </dialog.Dialog>
}

view ClosureDialog(listed: Listed, offices: [Listing], on.close) {
  var draft = Draft.of(listed.closure)

  <dialog.Dialog aria-label={translate("Change a closure")} on.close={on.close()}>
    <form
      edits={edit @draft}
      key={listed.id}
      on.submit={
        await Server.closures.update(listed.id, form)
        await on.close()
      }
    >
      <h2>{translate("Change a closure")}</h2>
      <ClosureFields closure={edit @draft} offices={offices}/>
      <footer>
        <button class="primary">{translate("Save")}</button>
        <button type="button" on.click={on.close()}>{translate("Cancel")}</button>
      </footer>
    </form>
  </dialog.Dialog>
}

view ClosureFields(edit closure: Draft<Closure>, offices: [Listing]) {
  <Field label={translate("Reason")} dir="auto" value={edit @closure.reason}/>
  <label>
    {translate("When")}
    <select value={edit @closure.period}>
      <option value="">{translate("Choose a kind of closure")}</option>
      <option value="dates">{translate("On Gregorian dates")}</option>
      <option value="adha">{translate("Around Eid al-Adha")}</option>
    </select>
  </label>
  if @closure.period.adha.is_on() {
    <AdhaDays
      from={edit @closure.period.adha.from_day}
      through={edit @closure.period.adha.through_day}
    />
  } else if @closure.period.dates.is_on() {
    <div class="columns date-fields">
      <Field label={translate("From")} type="date" value={edit @closure.period.dates.from}/>
      <Field label={translate("Through")} type="date" value={edit @closure.period.dates.through}/>
    </div>
    <label>
      <input type="checkbox" checked={edit @closure.period.dates.is_yearly}/>
      {translate("Repeat these dates every year")}
    </label>
  }
  <ExemptPicker ids={edit @closure.exempt_ids} offices={offices}/>
}

view ExemptPicker(edit ids: Draft<List<Text>>, offices: [Listing]) {
  var search = ""
  live chosen = @ids.value() else []
  live matches = offices.filter(it => {
    not @chosen.has(it.id)
      and text_search.contains("{it.profile.name.english} {it.profile.name.arabic}", @search)
  })

  <div class="exempt-picker" tabindex="-1" form-part={edit @ids}>
    <label for="exempt">{translate("Exempt offices")}</label>
    <combobox.MultiSelect
      id="exempt"
      placeholder={if @chosen.is_empty() { translate("Search by name") } else { "" }}
      chosen={exempt_options(@chosen, offices)}
      options={options(@matches)}
      on.search={@search = value}
      on.change={@ids.set(value.map(it => copy it.value))}
    />
  </div>
}

fn exempt_options(ids: [Text], offices: [Listing]) -> List<Option> {
  options(offices.filter(office => ids.has(office.id)))
}

fn options(offices: [Listing]) -> List<Option> {
  var found = offices.map(office => Option { value: office.id, label: local(office.profile.name) })
  locale.sort_by(edit found, option => option.label)
  found
}
