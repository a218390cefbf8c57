import calls
import test_tabs { css, open_tab }
import server/scenarios { anonymous, becomes_true, kill, start, wait }
import ../share/adha { in_may, may }
import ./helpers {
  confirming_adha, confirming_ramadan, entering_adha, invited, set_clock, signed_in,
  taking_adha_back, this_adha, this_ramadan, with_adha, with_ramadan,
}
import ./main { at_once, play }

with scenarios

test "a day is confirmed and corrected with no Ramadan, and a restart keeps it and its history" {
  play(() => {
    set_clock("2027-01-09 12:00")
    coordinator = with_adha()
    _ = coordinator.send(entering_adha(16, 17))  // Saving them as they are isn't a change.
    coordinator.send(confirming_adha(16))
    expect coordinator.send(entering_adha(17, 18)) fails e
      and e.message.contains("leave out a confirmed date")
    coordinator.send(taking_adha_back())
    coordinator.send(confirming_adha(17))
    kill()
    start([])
    expect this_adha().adha == Adha { ..in_may(), confirmed: may(17) }
    expect this_adha().newest_first.map(change => change.event)
      == [:confirmed(may(17)), :taken_back, :confirmed(may(16)), :entered(in_may().possible)]
    expect this_ramadan().ramadan is none and this_ramadan().newest_first.is_empty()
    expect anonymous().send(Server.adha_dates.of_year(1449)).newest_first.is_empty()
  })
}

test "a change to Ramadan's dates or to Eid al-Adha's doesn't make the other's screen stale" {
  play(() => {
    (coordinator, _) = (with_ramadan(), with_adha())
    attempts = [confirming_ramadan(:first, "2027-02-08"), confirming_adha(16)]
    first = each(0, 1)
    coordinator.send(attempts[first])
    coordinator.send(attempts[1 - first])
    expect this_ramadan().newest_first.size == 2 and this_adha().newest_first.size == 2
  })
}

test "possible days are accepted just when they're in order, and within 3 days of 17 May" {
  for earliest in 12..=22 {
    for latest in 12..=22 {
      typed = AdhaDates {
        earliest: calendar.date_of(may(earliest)),
        latest: calendar.date_of(may(latest)),
      }

      expect (checked(1448, typed, none) succeeds) == (14 <= earliest <= latest <= 20)
    }
  }
}

test "neither an editor nor a visitor can enter, confirm or take back Eid al-Adha's day" {
  play(() => {
    coordinator = with_adha()
    if each(true, false) { coordinator.send(confirming_adha(16)) }
    (caller, kind) = if each(true, false) {
      (invited("ann").0, calls.CallErrorKind.forbidden)
    } else {
      (anonymous(), calls.CallErrorKind.signed_out)
    }

    before = this_adha()
    expect caller.send(entering_adha(15, 17)) fails e and e.kind == kind
    expect caller.send(confirming_adha(17)) fails e and e.kind == kind
    expect caller.send(taking_adha_back()) fails e and e.kind == kind
    expect this_adha() == before
  })
}

test "a confirmation that's impossible or late is refused, with the reason" {
  play(() => {
    coordinator = signed_in("coordinator")
    expect coordinator.send(confirming_adha(16)) fails e
      and e.message.contains("Enter the possible")
    _ = with_adha()
    expect coordinator.send(taking_adha_back()) fails e and e.message.contains("Nothing has been")
    expect coordinator.send(confirming_adha(18)) fails e
      and e.message.contains("remaining possible")
    late = confirming_adha(17)
    coordinator.send(confirming_adha(17))
    expect coordinator.send(confirming_adha(16)) fails e and e.message.contains("confirmed already")
    coordinator.send(taking_adha_back())
    expect coordinator.send(late) fails e and e.message.contains("have changed since you saw them")
    expect this_adha().adha == in_may()
  })
}

test "of two coordinators who confirm different days of Eid al-Adha at once, one succeeds" {
  play(() => {
    callers = [with_adha(), invited("bo", :coordinator).0]
    attempts = [confirming_adha(16), confirming_adha(17)]
    statuses = at_once(2, i => callers[i].post_call(attempts[i]).status())
    expect statuses.count(status => status == 200) == 1
    expect this_adha().adha?.confirmed == may(if statuses[0] == 200 { 16 } else { 17 })
  })
}

// ## Through the page

test "the coordinator enters and confirms Eid al-Adha, and a visitor's open page follows"
    with test_tabs {
  play(() => {
    (office, visitor) = (signed_in("coordinator").open_tab("/adha"), open_tab("/adha"))
    expect visitor.has_text(css(".empty"), "Eid al-Adha is around Monday, May 17, 2027")
    expect office.value("Earliest day") == "2027-05-16"
      and office.value("Latest day") == "2027-05-18"
    office.type("Latest day", "2027-05-17")
    office.click("Save the dates")
    expect becomes_true(
      15s,
      () => visitor.texts(css(".candidates b")) == ["Sun May 16", "Mon May 17"],
    )
    expect visitor.is_visible("Eid al-Adha should be announced on the evening of Thu May 6.")
    expect not visitor.is_visible("Confirm")

    office.click("Confirm Mon May 17")
    expect office.has_text(css("dialog"), "Is Eid al-Adha on Monday, May 17, 2027?")
    expect office.has_text(
      css("dialog"),
      "no announcement is expected before the evening of Thu May 6.",
    )
    office.click("Yes, confirm it")
    expect becomes_true(15s, () => visitor.texts(css(".confirmed b")) == ["Mon May 17"])
    expect visitor.texts(css(".ruled-out b")) == ["Sun May 16"]
      and not visitor.is_visible("Take back")

    office.click("Take back")
    office.click("Take it back")
    expect office.texts(css(".history span")) == [
      "The confirmation was taken back.",
      "Eid al-Adha confirmed: Mon May 17.",
      "Possible days entered: Sun May 16 or Mon May 17.",
    ]

    office.click("1449")
    expect office.address() == "/adha?year=1449" and office.value("Earliest day") == "2028-05-04"
  })
}

test "the form explains a refusal, and warns of only one day, which can still be saved"
    with test_tabs {
  play(() => {
    tab = with_adha().open_tab("/adha")
    tab.click("Change the possible dates")
    tab.type("Earliest day", "2027-05-13")
    tab.click("Save the dates")
    expect tab.has_text(css("form"), "Eid al-Adha has to be within 3 days of the calculated day.")
    expect tab.count(css("form .warning")) == 0
    tab.type("Earliest day", "2027-05-17")
    expect tab.has_text(css("form .warning"), "There's only one day")
    tab.click("Save the dates")
    expect this_adha().adha == in_may(earliest: 17)
  })
}

test "a confirmation isn't made if another coordinator changes the days while it's asked about"
    with test_tabs {
  play(() => {
    coordinator = with_adha()
    tab = coordinator.open_tab("/adha")
    tab.click("Confirm Mon May 17")
    _ = coordinator.send(entering_adha(16, 18))
    wait(15s)
    tab.click("Yes, confirm it")
    expect this_adha().adha == in_may(latest: 18)
  })
}

fn reminders_on(date: Str) -> List<Text> {
  set_clock("2027-{date} 12:00")
  tab = signed_in("coordinator").open_tab("/offices")
  found = tab.texts(css("#adha-reminder")).map(text => Text(text.cut('.').0))
  tab.close()
  found
}

test "a coordinator is reminded of Eid al-Adha while visitors are waiting on them" with test_tabs {
  play(() => {
    expect reminders_on("02-15").is_empty()  // 91 days before it
    expect reminders_on("02-16")
      == ["Visitors can't plan around Eid al-Adha 1448 until you enter its possible days"]
    expect invited("ann").0.open_tab("/").count(css("#adha-reminder")) == 0
    _ = with_adha()
    expect reminders_on("05-05").is_empty()
    expect reminders_on("05-06") == ["Eid al-Adha should be announced on the evening of Thu May 6"]
    expect reminders_on("05-07")
      == ["Eid al-Adha should have been announced by now, but hasn't been confirmed here yet"]
    signed_in("coordinator").send(confirming_adha(16))
    expect reminders_on("05-07").is_empty()
  })
}
