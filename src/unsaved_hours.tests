// What becomes of an editor's unsaved changes.
import test_tabs { BrowserTab, css }
import server/scenarios { TestClient, kill, start, wait }
import ../share/schedule { civil_service, service_desk }
import ./helpers {
  confirming_ramadan, id_of, invited, office_named, office_with_editor, saving, schedule_of,
  sign_in_by_form, times, with_sample,
}
import ./main { play }
import ./management

with scenarios, test_tabs

test "unsaved hours come back whole after a look at another screen, or a reload" {
  play(() => {
    (ann, permits) = office_with_editor("Permits", "ann")
    if each(true, false) { _ = ann.send(saving(permits, civil_service())) }
    tab = ann.open_tab("/offices/{permits}/hours")
    tab.click(css("#ramadan button[aria-label='Remove this row']"))
    tab.type("Through this day of Shawwal", "7")
    tab.click("Add a closure")
    tab.type("From", "2027-09-23")
    tab.type("Through", "2027-09-23")
    if each(true, false) {
      tab.click("Ramadan dates")
      tab.back()
    } else {
      tab.reload()
    }

    tab.click("Save the hours")
    saved = schedule_of(permits) else panic("nothing was saved")
    expect saved.ramadan.is_empty() and saved.eid?.through_shawwal_day == 7
    expect saved.holidays.map(it => "{it.from} {it.through}") == ["2027-09-23 2027-09-23"]
  })
}

test "hours that were canceled or saved don't come back as a draft" {
  play(() => {
    (ann, permits) = office_with_editor("Permits", "ann")
    _ = ann.send(saving(permits, service_desk()))
    tab = ann.open_tab("/offices/{permits}/hours")
    tab.type("Through this day of Shawwal", "7")
    tab.click(each("Cancel", "Save the hours"))
    _ = ann.send(saving(permits, civil_service()))
    tab.click("Change the hours")
    expect tab.value("Through this day of Shawwal") == "5"
  })
}

test "an editor whose session ends signs in again, and saves what they had typed" {
  play(() => {
    (ann, permits) = office_with_editor("Permits", "ann")
    tab = ann.open_tab("/offices/{permits}/hours")
    tab.type("Through this day of Shawwal", "7")
    expect ann.post("/_calls/sign_out", "").status() == 204
    wait(1m)
    expect tab.is_visible("Your session has ended.")
    sign_in_by_form(tab, "ann", "a-password")
    tab.click("Save the hours")
    expect schedule_of(permits)?.eid?.through_shawwal_day == 7
  })
}

// ## Ending them all at once

// Ann is a second editor of Licensing and of Cashier.
data Cast { coordinator: TestClient, ann: TestClient, licensing: Text, cashier: Text }

fn cast() -> Cast {
  (coordinator, (ann, ann_id)) = (with_sample(), invited("ann"))
  (licensing, cashier) = (office_named("Licensing"), office_named("Cashier"))
  for id in [licensing, cashier] { coordinator.send(Server.management.add_editor(id, ann_id)) }
  Cast { coordinator, ann, licensing, cashier }
}

table Eid | last_day: Str                       | saved: Str | mistake: Str {
  fitr    | "Through this day of Shawwal"       | "5"        | "1"
  adha    | "Through this day of Dhu al-Hijjah" | "15"       | "11"
}

// The coordinator turns Licensing's closure off, or on again as the sample has it.
fn Cast.switch(self, eid: Eid, is_on: Bool) {
  var hours = schedule_of(@licensing) else panic("no hours")
  match eid {
    :fitr => hours.eid = if is_on { schedule.usual().eid } else { none }
    :adha => hours.adha = if is_on { schedule.usual().adha } else { none }
  }

  _ = @coordinator.send(saving(@licensing, hours))
}

// Returns a tab with Licensing's form, which lists a change of Ann's that it can't put back.
fn Cast.with_stranded_change(self, eid: Eid) -> BrowserTab {
  tab = @ann.open_tab("/offices/{@licensing}/hours")
  tab.type(eid.last_day, eid.mistake)
  tab.click("Offices")
  @switch(eid, false)
  tab.visit("/offices/{@licensing}/hours")
  expect tab.is_visible("These couldn't be put back:")
  tab
}

fn opens() -> Text {
  css("#ordinary .form-row:nth-child(1) div:nth-of-type(1) input")
}

fn mentions_a_draft(tab: BrowserTab) -> Bool {
  tab.texts(css(".draft")).any(it => not it.is_blank())
}

test "a change that couldn't be put back is gone after Cancel or Save, and another office's stays" {
  play(() => {
    (it, eid) = (cast(), each(Eid.fitr, Eid.adha))
    other = it.ann.open_tab("/offices/{it.cashier}/hours")
    other.type(opens(), "09:15")
    other.close()

    tab = it.with_stranded_change(eid)
    tab.click(each("Cancel", "Save the hours"))
    tab.click("Change the hours")
    expect not mentions_a_draft(tab)
    tab.reload()
    expect not mentions_a_draft(tab)

    it.switch(eid, true)
    tab.reload()
    expect tab.value(eid.last_day) == eid.saved
    tab.type(opens(), "08:00")
    tab.click("Save the hours")
    it.coordinator.send(confirming_ramadan(:first, "2027-02-08"))
    it.coordinator.send(confirming_ramadan(:last, "2027-03-08"))
    expect times("2027-03-10", [it.licensing]) == ("", "")
    expect times("2027-03-14", [it.licensing]) == ("08:00-14:30", "")
    expect schedule_of(it.licensing)?.adha == schedule.usual().adha

    tab.visit("/offices/{it.cashier}/hours")
    expect tab.value(opens()) == "09:15"
  })
}

test "leaving the form, a save that fails and undoing a change each keep the other changes" {
  play(() => {
    it = cast()
    tab = it.with_stranded_change(:fitr)
    for _ in 0..2 { tab.click(css("#ordinary input[value=friday]")) }
    tab.type(opens(), "08:00")
    match each("leave", "refused", "offline", "lost") {
      "leave" => tab.click("Offices")
      "refused" => {
        tab.type(Eid.adha.last_day, "99")
        tab.click("Save the hours")
      }
      "offline" => fail_to_save(tab)
      else => {
        tab.set_network(:lost_request(1))
        tab.click("Save the hours")
      }
    }

    tab.visit("/offices/{it.licensing}/hours")
    expect tab.value(opens()) == "08:00" and tab.is_visible("These couldn't be put back:")
  })
}

fn fail_to_save(tab: BrowserTab) {
  tab.set_network(:offline)
  tab.click("Save the hours")
  wait(40s)
  tab.set_network(:ok)
}

// ## However the changes were left, and however they're ended

type Step =
  | change_opening
  | change_closure(Eid)
  | leave_and_return
  | reload
  | continue_here
  | fail_to_save
  | switch_closure(Eid)

// Each is taken in one of two tabs.
type Steps = List<(Step, Bool)> where 3 <= it.size <= 7

type Ending = cancel | discard | save | cancel_unanswered_save | reload_during_save

fn Cast.take_step(self, tab: BrowserTab, step: Step, number: Int) {
  match step {
    :change_opening => tab.type(opens(), "08:1{number}")
    :change_closure(eid) => {
      card = if eid is :fitr { "#eid" } else { "#adha" }
      if tab.count(css("{card} .form-row")) > 0 { tab.type(eid.last_day, eid.mistake) }
    }
    :leave_and_return => {
      tab.click("Offices")
      tab.back()
    }
    :reload => tab.reload()
    :continue_here => if tab.count("Continue here") == 1 { tab.click("Continue here") }
    :fail_to_save => fail_to_save(tab)
    :switch_closure(eid) => {
      hours = schedule_of(@licensing)
      @switch(eid, if eid is :fitr { hours?.eid is none } else { hours?.adha is none })
    }
  }

  wait(3s)
}

// The reload leaves the form with no question of its own to ask before it saves.
fn Cast.end_changes(self, tab: BrowserTab, ending: Ending) {
  if ending is not :cancel {
    tab.reload()
    tab.type(opens(), "09:00")
  }

  match ending {
    :cancel => tab.click("Cancel")
    :discard => {
      tab.reload()
      tab.click(css(".draft > button:last-of-type"))
    }
    :save => tab.click("Save the hours")
    :cancel_unanswered_save => {
      kill()
      tab.click("Save the hours")
      wait(40s)
      tab.click("Cancel")
      start([])
    }
    :reload_during_save => {
      tab.set_network(:lost_reply(1))
      tab.click("Save the hours")
      tab.reload()
    }
  }

  wait(40s)
}

fn expect_all_ended(steps: [(Step, Bool)], ending: Ending) {
  it = cast()
  form: Text = "/offices/{it.licensing}/hours"
  first = it.ann.open_tab("/offices/{it.cashier}/hours")
  first.type(opens(), "09:15")
  first.visit(form)
  second = it.ann.open_tab(form)
  for number, (step, is_first) in steps {
    it.take_step(if is_first { first } else { second }, step, number)
  }

  it.end_changes(first, ending)
  is_saved = ending is :save | :reload_during_save
  expect schedule_of(it.licensing)?.ordinary[0].opens
    == if is_saved { schedule.at(9, 0) } else { schedule.at(7, 30) }

  // Whichever tab she saves in next, nothing changes, even once every field is there again.
  for eid in Eid.all { it.switch(eid, true) }
  published = schedule_of(it.licensing)
  wait(3s)
  first.visit(form)
  for tab in [second, first] {
    expect not mentions_a_draft(tab)
    tab.click("Save the hours")
    expect tab.address() == "/offices/{it.licensing}" and schedule_of(it.licensing) == published
  }

  first.visit("/offices/{it.cashier}/hours")
  expect first.value(opens()) == "09:15"
}

test "canceling, discarding or saving ends every unsaved change to that office, and no other's" (
  steps: Steps,
  ending: Ending,
) {
  set_time_limit(3m)
  play(() => expect_all_ended(steps, ending))
}

test "each way of ending takes a change that couldn't be put back, and one in another tab" {
  steps: List<(Step, Bool)> = [
    (:change_closure(:fitr), true),
    (:switch_closure(:fitr), true),
    (:reload, true),
    (:change_opening, false),
  ]

  play(() => expect_all_ended(steps, Ending.all[each(0..5)]))
}

test "a save that's confirmed while the reloaded form is still finding its drafts ends them" {
  steps: List<(Step, Bool)> = [(:change_opening, true), (:change_opening, false), (:reload, false)]
  play(() => expect_all_ended(steps, :reload_during_save))
}

test "discarding ends all of them for an editor who has been taken off the office" {
  play(() => {
    it = cast()
    tab = it.with_stranded_change(:fitr)
    tab.type(opens(), "08:00")
    ann_id = id_of(it.coordinator, "ann")
    it.coordinator.send(Server.management.remove_editor(it.licensing, ann_id))
    tab.reload()
    expect tab.count("Discard") == 2
    tab.click(css(".draft:first-of-type > button"))
    expect not mentions_a_draft(tab)
  })
}
