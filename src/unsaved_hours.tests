// What becomes of an editor's unsaved changes. Ann is a second editor of Licensing and of Cashier.
import test_tabs { BrowserTab, css }
import server/scenarios { TestClient, wait }
import ../share/schedule { Schedule }
import ./dates { confirming }
import ./hours { saving, schedule_of }
import ./main { play }
import ./people { invited }
import ./sample { office_named, with_sample }
import ./visits { times }
import ./management

with scenarios, test_tabs

data Cast { coordinator: TestClient, ann: TestClient, licensing: Text, cashier: Text }

fn cast() -> Cast {
  (coordinator, (ann, ann_id)) = (with_sample(), invited("ann"))
  (licensing, cashier) = (office_named("Licensing"), office_named("Cashier"))
  for id in [licensing, cashier] { coordinator.send(Server.management.add_editor(id, ann_id)) }
  Cast { coordinator, ann, licensing, cashier }
}

table Eid | last_day: Str                       | saved: Str | mistake: Str {
  fitr    | "Through this day of Shawwal"       | "5"        | "1"
  adha    | "Through this day of Dhu al-Hijjah" | "15"       | "11"
}

// The coordinator turns Licensing's closure off, or on again as the sample has it.
fn Cast.switch(self, eid: Eid, is_on: Bool) {
  var hours = schedule_of(@licensing) else panic("no hours")
  match eid {
    :fitr => hours.eid = if is_on { schedule.usual().eid } else { none }
    :adha => hours.adha = if is_on { schedule.usual().adha } else { none }
  }

  _ = @coordinator.send(saving(@licensing, hours))
}

// Returns a tab with Licensing's form, which lists a change of Ann's that it can't put back.
fn Cast.with_stranded_change(self, eid: Eid) -> BrowserTab {
  tab = @ann.open_tab("/offices/{@licensing}/hours")
  tab.type(eid.last_day, eid.mistake)
  tab.click("Offices")
  @switch(eid, false)
  tab.visit("/offices/{@licensing}/hours")
  expect tab.is_visible("These couldn't be put back:")
  tab
}

fn opens() -> Text {
  css("#ordinary .form-row:nth-child(1) div:nth-of-type(1) input")
}

fn mentions_a_draft(tab: BrowserTab) -> Bool { tab.count(css(".draft")) > 0 }

test "a change that couldn't be put back is gone after Cancel or Save, and another office's stays" {
  play(() => {
    (it, eid) = (cast(), each(Eid.fitr, Eid.adha))
    other = it.ann.open_tab("/offices/{it.cashier}/hours")
    other.type(opens(), "09:15")
    other.close()

    tab = it.with_stranded_change(eid)
    tab.click(each("Cancel", "Save the hours"))
    tab.click("Change the hours")
    expect not mentions_a_draft(tab)
    tab.reload()
    expect not mentions_a_draft(tab)

    it.switch(eid, true)
    tab.reload()
    expect tab.value(eid.last_day) == eid.saved
    tab.type(opens(), "08:00")
    tab.click("Save the hours")
    it.coordinator.send(confirming(:first, "2027-02-08"))
    it.coordinator.send(confirming(:last, "2027-03-08"))
    expect times("2027-03-10", [it.licensing]) == ("", "")
    expect times("2027-03-14", [it.licensing]) == ("08:00-14:30", "")
    expect schedule_of(it.licensing)?.adha == schedule.usual().adha

    tab.visit("/offices/{it.cashier}/hours")
    expect tab.value(opens()) == "09:15"
  })
}
