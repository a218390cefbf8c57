import calls { ExportCall }
import test_tabs { css, open_tab }
import server/scenarios { TestClient, anonymous, becomes_true, kill, start, wait }
import ../share/calendar { on }
import ../share/ramadan { begun, unconfirmed }
import ./helpers {
  confirming_ramadan, entering_ramadan, invited, possible, signed_in, taking_ramadan_back,
  this_ramadan, wait_until, with_adha, with_ramadan, with_sample,
}
import ./main { at_once, play }

with scenarios

test "dates are entered, confirmed and corrected, and a restart keeps them and their history" {
  play(() => {
    coordinator = with_ramadan()
    expect this_ramadan().ramadan == unconfirmed()
    _ = coordinator.send(entering_ramadan())  // Saving them as they are isn't a change.
    coordinator.send(confirming_ramadan(:first, "2027-02-09"))
    coordinator.send(taking_ramadan_back())
    coordinator.send(confirming_ramadan(:first, "2027-02-08"))
    kill()
    start([])
    expect this_ramadan().ramadan == begun("2027-02-08")
    expect this_ramadan().newest_first.map(change => change.event) == [
      :confirmed(:first, on("2027-02-08")),
      :taken_back(:first),
      :confirmed(:first, on("2027-02-09")),
      :entered(unconfirmed().first, unconfirmed().last),
    ]
  })
}

test "each year has its own history, which says when each change was made" {
  play(() => {
    (began, coordinator) = (Clock.now(), with_ramadan())
    wait(10m)
    next = RamadanDates {
      earliest_first: calendar.date_of(on("2028-01-28")),
      latest_first: calendar.date_of(on("2028-01-28")),
      earliest_last: calendar.date_of(on("2028-02-25")),
      latest_last: calendar.date_of(on("2028-02-26")),
    }

    _ = coordinator.send(Server.dates.enter(1449, Edit.of(none, some(next))))
    wait(10m)
    coordinator.send(confirming_ramadan(:first, "2027-02-08"))
    wait(10m)
    expected: List<(HijriYear, List<Int>)> = [(1448, [20, 0]), (1449, [10]), (1450, [])]
    for (year, minutes) in expected {
      history = anonymous().send(Server.dates.of_year(year)).newest_first
      expect history.map(change => (change.at - began).ms() / 60_000) == minutes
    }
  })
}

test "neither an editor nor a visitor can enter, confirm or take back a date" {
  play(() => {
    with_ramadan().send(confirming_ramadan(:first, "2027-02-08"))
    (caller, kind) = if each(true, false) {
      (invited("ann").0, calls.CallErrorKind.forbidden)
    } else {
      (anonymous(), calls.CallErrorKind.signed_out)
    }

    expect caller.send(entering_ramadan()) fails e and e.kind == kind
    expect caller.send(confirming_ramadan(:last, "2027-03-09")) fails e and e.kind == kind
    expect caller.send(taking_ramadan_back()) fails e and e.kind == kind
    expect this_ramadan().ramadan == begun("2027-02-08")
  })
}

test "dates that can't be Ramadan's are refused, with the reason" {
  play(() => {
    coordinator = with_ramadan()
    coordinator.send(confirming_ramadan(:first, "2027-02-09"))
    for (dates, reason) in [
      (possible(("02-09", "02-08"), ("03-08", "03-10")), "before the earliest"),
      (possible(("02-08", "02-09"), ("03-10", "03-08")), "before the earliest"),
      (possible(("01-08", "01-09"), ("02-05", "02-07")), "within 3 days"),
      (possible(("02-08", "02-09"), ("03-07", "03-10")), "29 or 30 days"),
      (possible(("02-07", "02-09"), ("03-09", "03-10")), "29 or 30 days"),
      (possible(("02-07", "02-08"), ("03-07", "03-09")), "leave out a confirmed date"),
    ] {
      expect coordinator.send(entering_ramadan(dates)) fails e and e.message.contains(reason)
    }

    expect this_ramadan().ramadan == begun("2027-02-09")
  })
}

test "possible dates are accepted just when they're near the calculated ones and each has a partner" {
  calculated = on("2027-02-08")
  firsts = List.filled_by(9, i => Day(calculated - 4 + i))
  lasts = List.filled_by(12, i => Day(calculated + 23 + i))
  for first in runs_of(firsts) {
    for last in runs_of(lasts) {
      is_fit = first.all(day => (day - calculated).abs() <= 3)
        and first.all(day => last.any(other => other - day + 1 is 29 | 30))
        and last.all(other => first.any(day => other - day + 1 is 29 | 30))
      typed = RamadanDates {
        earliest_first: calendar.date_of(first[0]),
        latest_first: calendar.date_of(first[first.size - 1]),
        earliest_last: calendar.date_of(last[0]),
        latest_last: calendar.date_of(last[last.size - 1]),
      }

      expect (checked(1448, typed, :neither) succeeds) == is_fit
    }
  }
}

// Every run of one or more of these days.
fn runs_of(days: [Day]) -> List<List<Day>> {
  var runs = List<List<Day>>()
  for from in 0..days.size {
    for until in from + 1..=days.size { runs.push(days[from..until]) }
  }

  runs
}

test "a confirmation that's out of turn or impossible is refused, with the reason" {
  play(() => {
    coordinator = signed_in("coordinator")
    expect is_refused(
      coordinator,
      confirming_ramadan(:first, "2027-02-08"),
      "Enter the possible dates",
    )
    _ = coordinator.send(entering_ramadan())
    expect is_refused(coordinator, taking_ramadan_back(), "Nothing has been confirmed")
    expect is_refused(
      coordinator,
      confirming_ramadan(:last, "2027-03-09"),
      "the first day before the last",
    )
    expect is_refused(
      coordinator,
      confirming_ramadan(:first, "2027-02-10"),
      "remaining possible dates",
    )
    coordinator.send(confirming_ramadan(:first, "2027-02-09"))
    expect is_refused(coordinator, confirming_ramadan(:first, "2027-02-08"), "confirmed already")
    expect is_refused(
      coordinator,
      confirming_ramadan(:last, "2027-03-08"),
      "remaining possible dates",
    )
  })
}

fn is_refused(caller: TestClient, call: ExportCall<()>, reason: Str) -> Bool {
  caller.send(call) fails e and e.message.contains(reason)
}

test "a late confirmation doesn't undo a newer correction" {
  play(() => {
    coordinator = with_ramadan()
    late = confirming_ramadan(:first, "2027-02-09")
    coordinator.send(confirming_ramadan(:first, "2027-02-09"))
    coordinator.send(taking_ramadan_back())
    expect is_refused(coordinator, late, "have changed since you saw them")
  })
}

test "of two coordinators who confirm different days at once, exactly one succeeds" {
  play(() => {
    callers = [with_ramadan(), invited("bo", :coordinator).0]
    days = ["2027-02-08", "2027-02-09"]
    attempts = days.map(day => confirming_ramadan(:first, day))
    statuses = at_once(2, i => callers[i].post_call(attempts[i]).status())
    expect statuses.count(status => status == 200) == 1
    winner = if statuses[0] == 200 { 0 } else { 1 }
    expect this_ramadan().ramadan == begun(days[winner])
  })
}

test "a day isn't both confirmed and dropped from the possible ones by two coordinators at once" {
  play(() => {
    (first, second) = (with_ramadan(), invited("bo", :coordinator).0)
    confirm_9th = confirming_ramadan(:first, "2027-02-09")
    drop_9th = entering_ramadan(possible(("02-08", "02-08"), ("03-08", "03-09")))
    replies = at_once(2, i => if i == 0 {
      first.post_call(confirm_9th)
    } else {
      second.post_call(drop_9th)
    })

    expect this_ramadan().newest_first.size == 2
    if replies[0].status() == 200 {
      expect replies[1].contains("leave out a confirmed date")
      expect this_ramadan().ramadan == begun("2027-02-09")
    } else {
      expect replies[0].contains("have changed since you saw them") and replies[1].status() == 200
      expect this_ramadan().ramadan?.confirmed == :neither
    }
  })
}

test "a confirmation is saved once, even if the server crashes or its disk fails" {
  play(() => {
    same_call = with_ramadan().with_header("idempotency-key", "first-day")
    attempt = confirming_ramadan(:first, "2027-02-08")
    _ = simulate(() => same_call.post_call(attempt))
    same_call.send(attempt)
    expect this_ramadan().ramadan == begun("2027-02-08") and this_ramadan().newest_first.size == 2
  })
}

// ## Through the page

test "the coordinator enters and confirms the dates, and a visitor's open page follows"
    with test_tabs {
  play(() => {
    (office, visitor) = (signed_in("coordinator").open_tab("/ramadan"), open_tab("/ramadan"))
    expect visitor.has_text(css(".empty"), "begins around Monday, February 8, 2027")
    expect office.value("Earliest first day") == "2027-02-07"
    expect office.value("Latest last day") == "2027-03-10"
    office.type("Earliest first day", "2027-02-08")
    office.type("Earliest last day", "2027-03-08")
    office.click("Save the dates")
    expect becomes_true(15s, () => visitor.count(css(".outcomes li")) == 4)
    expect office.is_visible("Confirm") and not visitor.is_visible("Confirm")

    office.click("Confirm Tue Feb 9")
    office.click("Yes, confirm it")
    expect becomes_true(15s, () => visitor.count(css(".outcomes li")) == 2)
    expect visitor.texts(css(".outcomes span"))
      == ["Tue Feb 9 to Tue Mar 9", "Tue Feb 9 to Wed Mar 10"]
    expect visitor.texts(css(".outcomes small"))
      == ["29 days, and Eid al-Fitr on Wed Mar 10", "30 days, and Eid al-Fitr on Thu Mar 11"]
    expect visitor.texts(css(".ruled-out b")) == ["Mon Feb 8", "Mon Mar 8"]
    expect visitor.texts(css("#end-last li small"))
      == ["Ruled out", "Eid al-Fitr on Wed Mar 10", "Eid al-Fitr on Thu Mar 11"]
    expect visitor.texts(css(".confirmed b")) == ["Tue Feb 9"]
    expect visitor.texts(css("#end-last p"))
      == ["The last day of Ramadan should be announced on the evening of Tue Mar 9."]
    expect office.is_visible("Take back") and not visitor.is_visible("Take back")

    office.click("Take back")
    office.click("Take it back")
    expect office.texts(css(".history span")) == [
      "The first day's confirmation was taken back.",
      "First day confirmed: Tue Feb 9.",
      "Possible dates entered. First day: Mon Feb 8 or Tue Feb 9. Last day: Mon Mar 8, Tue Mar 9, or Wed Mar 10.",
    ]
  })
}

test "both days are confirmed and then taken back, the last one first" with test_tabs {
  play(() => {
    tab = with_sample().open_tab("/ramadan")
    for day in ["Mon Feb 8", "Mon Mar 8"] {
      expect tab.texts(css(".outcomes h2")) == ["How the month could still turn out"]
      tab.click("Confirm {day}")
      tab.click("Yes, confirm it")
    }

    expect tab.texts(css(".outcomes h2")) == ["The month as announced"]
    for _ in 0..2 {
      tab.click("Take back")
      tab.click("Take it back")
      expect tab.texts(css(".outcomes h2")) == ["How the month could still turn out"]
    }

    history = tab.texts(css(".history span"))
    expect history.size == 5
      and history[..4] == [
        "The first day's confirmation was taken back.",
        "The last day's confirmation was taken back.",
        "Last day confirmed: Mon Mar 8.",
        "First day confirmed: Mon Feb 8.",
      ]
  })
}

test "the form warns of a last day that's left out, and explains a refusal" with test_tabs {
  play(() => {
    _ = with_adha()  // so that there's no reminder
    tab = with_ramadan().open_tab("/ramadan")
    tab.click("Change the possible dates")
    expect tab.count(css(".alert")) == 0
    tab.type("Earliest last day", "2027-03-09")
    tab.type("Latest last day", "2027-03-09")
    expect tab.texts(css(".alert")).map(text => Text(text.cut_text(", which").0)) == [
      "A month of 29 days from Mon Feb 8 would end on Mon Mar 8",
      "A month of 30 days from Tue Feb 9 would end on Wed Mar 10",
    ]

    tab.type("Latest last day", "2027-03-12")
    tab.click("Save the dates")
    expect tab.has_text(css("form"), "Ramadan has 29 or 30 days.")
    expect this_ramadan().ramadan == unconfirmed()
  })
}

test "the form warns of only one first day, which can still be saved" with test_tabs {
  play(() => {
    tab = signed_in("coordinator").open_tab("/ramadan")
    expect tab.count(css("form .alert")) == 0
    tab.type("Earliest first day", "2027-02-08")
    tab.type("Latest first day", "2027-02-08")
    tab.type("Earliest last day", "2027-03-08")
    tab.type("Latest last day", "2027-03-09")
    expect tab.texts(css("form .alert")).map(text => Text(text.cut('.').0))
      == ["There's only one first day, so visitors will be promised times as if it were confirmed"]
    tab.click("Save the dates")
    expect this_ramadan().possible == possible(("02-08", "02-08"), ("03-08", "03-09"))
  })
}

test "an early confirmation is warned of, and a late one isn't made by the clock" with test_tabs {
  play(() => {
    coordinator = with_ramadan()
    coordinator.send(confirming_ramadan(:first, "2027-02-08"))
    tab = coordinator.open_tab("/ramadan")
    tab.click("Confirm Tue Mar 9")
    expect tab.has_text(
      css("dialog"),
      "before the evening of Mon Mar 8. Eid al-Fitr will be on Wed Mar 10.",
    )
    tab.close()

    wait_until("2027-03-10 12:00")
    later = open_tab("/ramadan")
    expect later.has_text(css("#end-last"), "should have been announced by now")
    expect this_ramadan().ramadan == begun("2027-02-08")
  })
}

test "an announcement that may come on either of two evenings isn't overdue after the first"
    with test_tabs {
  play(() => {
    tab = signed_in("coordinator").open_tab("/ramadan?year=1449")
    tab.click("Save the dates")  // The form suggests 27, 28 or 29 January 2028.
    tab.close()

    // If the month begins on the 29th, the moon is looked for on the 27th, which is today.
    wait_until("2028-01-27 12:00")
    expect open_tab("/ramadan").texts(css(".announcement p")) == [
      "The first day of Ramadan should be announced on the evening of Wed Jan 26 or Thu Jan 27.",
      "The last day of Ramadan should be announced on the evening of Thu Feb 24, Fri Feb 25, or Sat Feb 26.",
    ]

    wait_until("2028-01-28 12:00")
    expect open_tab("/ramadan").has_text(css("#end-first"), "should have been announced by now")
  })
}

test "a confirmation whose reply is lost is recorded once" with test_tabs {
  play(() => {
    tab = with_ramadan().open_tab("/ramadan")
    tab.click("Confirm Mon Feb 8")
    tab.set_network(each(:lost_request(1), :lost_reply(1)))
    tab.click("Yes, confirm it")
    wait(45s)
    expect tab.texts(css(".confirmed b")) == ["Mon Feb 8"] and this_ramadan().newest_first.size == 2
  })
}

test "a coordinator is reminded while visitors are waiting on them" with test_tabs {
  play(() => {
    coordinator = signed_in("coordinator")
    expect coordinator.open_tab("/")
      .has_text(css("#reminder"), "until you enter its possible dates")
    expect invited("ann").0.open_tab("/").count(css("#reminder")) == 0
    _ = coordinator.send(entering_ramadan())
    expect coordinator.open_tab("/").has_text(css("#reminder"), "should have been announced by now")
    coordinator.send(confirming_ramadan(:first, "2027-02-08"))
    tab = coordinator.open_tab("/")
    expect tab.count(css("#reminder")) == 0
    tab.close()

    wait_until("2027-03-08 12:00")
    expect signed_in("coordinator").open_tab("/").has_text(css("#reminder"), "evening of Mon Mar 8")
  })
}

test "a reminder on Eid al-Adha's screen says that it's about Ramadan" with test_tabs {
  play(() => {
    coordinator = with_ramadan()
    tab = coordinator.open_tab("/adha")
    expect tab.has_text(css("#reminder"), "The first day of Ramadan should have been announced")
    tab.click("العربية")
    expect tab.has_text(css("#reminder"), "حان موعد إعلان أول أيام رمضان")
    tab.close()

    coordinator.send(confirming_ramadan(:first, "2027-02-08"))
    wait_until("2027-03-10 12:00")
    expect signed_in("coordinator")
      .open_tab("/adha?lang=en")
      .has_text(css("#reminder"), "The last day of Ramadan should have been announced")
  })
}

test "next year's dates are entered apart from this year's" with test_tabs {
  play(() => {
    tab = with_ramadan().open_tab("/ramadan")
    tab.click("1449")
    tab.click("Save the dates")
    expect tab.texts(css("#end-first b")) == ["Thu Jan 27", "Fri Jan 28", "Sat Jan 29"]
    expect tab.is_visible(
      "The first day of Ramadan should be announced on the evening of Wed Jan 26 or Thu Jan 27."
    )
    expect this_ramadan().ramadan == unconfirmed()
  })
}
