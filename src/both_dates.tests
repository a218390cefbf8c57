// What the screens for Ramadan and for Eid al-Adha have in common, tried on both.
import test_tabs { BrowserTab, css, open_tab }
import server/scenarios { wait }
import ./helpers {
  entering_adha, entering_ramadan, possible, set_clock, signed_in, with_adha, with_sample,
}
import ./main { play }

with scenarios, test_tabs

fn reminders_in(tab: BrowserTab) -> List<Text> { tab.texts(css("#reminder, #adha-reminder")) }

test "each reminder leads to its own screen, which shows only the other" {
  play(() => {
    _ = with_sample()
    set_clock("2027-02-20 12:00")
    for_ramadan = "The first day of Ramadan should have been announced by now, but hasn't been confirmed here yet. Go to the dates"
    for_adha = "Visitors can't plan around Eid al-Adha 1448 until you enter its possible days. Go to Eid al-Adha"

    tab = signed_in("coordinator").open_tab("/offices")
    expect reminders_in(tab) == [for_ramadan, for_adha]
    tab.click("Go to the dates")
    expect tab.address() == "/ramadan" and reminders_in(tab) == [for_adha]
    tab.click("Go to Eid al-Adha")
    expect tab.address() == "/adha" and reminders_in(tab) == [for_ramadan]
  })
}

// Each has the last field of its form, with the date that's saved there and another that would do.
table Screen | path: Str  | field: Str        | saved: Str   | other: Str {
  ramadan    | "/ramadan" | "Latest last day" | "2027-03-10" | "2027-03-09"
  adha       | "/adha"    | "Latest day"      | "2027-05-17" | "2027-05-18"
}

fn Screen.with_change_typed(self) -> BrowserTab {
  _ = with_sample()
  tab = with_adha().open_tab(@path)
  tab.click("Change the possible dates")
  tab.type(@field, @other)
  tab
}

test "Cancel closes the form, and what was typed doesn't come back" {
  play(() => {
    screen = each(Screen.ramadan, Screen.adha)
    tab = screen.with_change_typed()
    tab.click("Cancel")
    expect tab.count(css("main form")) == 0 and tab.count(css(".history li")) == 1
    tab.click("Change the possible dates")
    expect tab.value(screen.field) == screen.saved
  })
}

test "the first save of a year's dates says that it worked, and closes the form" {
  play(() => {
    tab = signed_in("coordinator").open_tab(each(Screen.ramadan, Screen.adha).path)
    expect not tab.is_visible("Cancel")
    tab.click("Save the dates")
    expect tab.is_visible("The possible dates have been saved.")
      and tab.count(css("main form")) == 0
  })
}

test "a save whose reply is lost is made once, and then closes the form" {
  play(() => {
    screen = each(Screen.ramadan, Screen.adha)
    tab = screen.with_change_typed()
    tab.set_network(:lost_reply(1))
    tab.click("Save the dates")
    wait(45s)
    expect tab.count(css("main form")) == 0 and tab.count(css(".history li")) == 2
    tab.click("Change the possible dates")
    expect tab.value(screen.field) == screen.other
  })
}

test "a save from an older screen is stopped once, and then keeps both coordinators' changes" {
  play(() => {
    screen = each(Screen.ramadan, Screen.adha)
    (tab, coordinator) = (screen.with_change_typed(), signed_in("coordinator"))
    _ = coordinator.send(entering_ramadan(possible(("02-07", "02-09"), ("03-08", "03-10"))))
    _ = coordinator.send(entering_adha(15, 17))
    if each(true, false) { wait(15s) }  // The page may not have heard of it yet.
    tab.click("Save the dates")
    expect tab.count(css("main form")) == 1 and tab.count(css(".history li")) == 2

    tab.click("Save the dates")
    expect tab.texts(css(".history span"))[0] == match screen {
      :ramadan => "Possible dates entered. First day: Sun Feb 7, Mon Feb 8, or Tue Feb 9. Last day: Mon Mar 8 or Tue Mar 9."
      :adha => "Possible days entered: Sat May 15, Sun May 16, Mon May 17, or Tue May 18."
    }
  })
}

test "the first and the last year that are covered link to one other year" {
  play(() => {
    (path, links) = (each("/ramadan", "/adha"), css("nav[aria-label='Other years'] a"))
    expect open_tab("{path}?year=1400").texts(links) == ["1401"]
    expect open_tab("{path}?year=1600").texts(links) == ["1599"]
  })
}
