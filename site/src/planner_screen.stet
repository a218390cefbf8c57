// The visitor's screen. The date and the offices are kept in the address, so a plan can be shared.
import messages { translate }
import text_search
import time { Date }
import widgets/combobox { Option }
import widgets/toasts
import ../../share/availability { most_offices }
import ../../share/calendar
import ../../src/visits { OfficeDay, Plan }
import ./announcement
import ./answer { Answer }
import ./layout { Shell }
import ./month_view { MonthView }
import ./summary { Summary }
import ./timeline { Timeline }
import ./words { office_name }

view PlannerScreen(edit date: Date? = none, edit offices: Text = "") at "/" in Shell {
  live plan = await Server.visits.plan(@date, ids_in(@offices))

  // The plan on the screen may be behind the address, so a press only says which office it's for.
  fn add(id: Text) {
    ids = ids_in(@offices)
    if ids.has(id) { return }
    if ids.size < most_offices {
      @offices = (ids + [id]).join(",")
    } else {
      toasts.show(translate("Choose up to 30 offices for one visit."), kind: :warning)
    }
  }

  fn drop(id: Text) {
    @offices = ids_in(@offices).filter(other => other != id).join(",")
  }

  <title>{translate("Plan a visit")}</title>
  <div class="welcome">
    <hgroup>
      <h1>{translate("When can I visit?")}</h1>
      <p>
        {translate(
          "Choose a date and the offices that you need, and see which times hold however the moon is announced. All times are Riyadh's."
        )}
      </p>
    </hgroup>
    if @plan.ramadan is not none or @plan.adha is not none {
      <Summary
        announcements={announcement.all_of(@plan.ramadan, @plan.adha)}
        on.pick={@date = calendar.date_of(value)}
      />
    }
  </div>
  <div class="planner">
    <div class="column">
      <OfficePicker plan={@plan} on.add={add(value)} on.drop={drop(value)}/>
      <label>
        {translate("Date")}
        <input
          type="date"
          value={@date else calendar.date_of(@plan.day)}
          on.change={@date = value}
        />
      </label>
      <div class="calendar">
        <MonthView
          key={calendar.date_of(@plan.day).year_month()}
          selected={@plan.day}
          office_ids={@plan.chosen.map(office => copy office.id)}
          on.pick={@date = calendar.date_of(value)}
        />
      </div>
    </div>
    <div class="column">
      <Answer plan={@plan} on.pick={@date = calendar.date_of(value)}/>
      if not @plan.outcomes.is_empty() {
        <div class="chart stack">
          <Timeline plan={@plan} on.add={add(value)} on.drop={drop(value)}/>
        </div>
      }
    </div>
  </div>
}

fn ids_in(offices: Str) -> List<Text> {
  offices.split(',').list().filter(id => not id.is_empty()).map(id => Text(id))
}

view OfficePicker(plan: Plan, on.add: Text, on.drop: Text) {
  var search = ""
  live matches = words.by_name(plan.others).filter(office => is_match(office, @search))
  live shown = plan.chosen.map(office => option(office))

  fn change_to(picked: [Option]) {
    for it in @shown {
      if not picked.has(it) { on.drop(it.value) }
    }

    for it in picked {
      if not @shown.has(it) { on.add(it.value) }
    }
  }

  <div class="office-picker">
    <label for="offices">{translate("Offices to see")}</label>
    <combobox.MultiSelect
      id="offices"
      placeholder={if plan.chosen.is_empty() { translate("Search by name") } else { "" }}
      chosen={@shown}
      options={@matches.map(office => option(office))}
      on.search={@search = value}
      on.change={change_to(value)}
    />
  </div>
}

fn option(office: OfficeDay) -> Option { Option { value: office.id, label: office_name(office) } }

fn is_match(office: OfficeDay, search: Str) -> Bool {
  office.profile is some(profile)
    and text_search.contains("{profile.name.english} {profile.name.arabic}", search)
}
