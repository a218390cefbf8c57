import calls { ExportCall }
import test_tabs { css, open_tab, role }
import server/scenarios { anonymous, becomes_true, kill, start, wait }
import ../share/adha { may }
import ../share/ministry { adha_holiday, dated, national_day }
import ../share/schedule { AdhaClosure, Schedule, closed_for_adha, days_and_nights }
import ./helpers {
  adha_branches, all_its_times, changing, invited, listed, named, permits_and_help_desk, plan_for,
  published, removing, saved_as, schedule_of, set_clock, signed_in, times, too_early, wait_until,
  with_adha, with_sample,
}
import ./main { at_once, play }
import ./management { Removal }

with scenarios

fn all_closures() -> List<Closure> { listed().map(it => copy it.closure) }

fn removing_office(id: Str, name: Str) -> ExportCall<()> {
  Server.management.remove(Seen.of(Removal { id, name: named(name).name }))
}

test "closures are added, changed and removed, and a restart keeps them" {
  play(() => {
    ((permits, desk), coordinator) = (permits_and_help_desk(), signed_in("coordinator"))
    national = coordinator.send(Server.closures.add(national_day()))
    adha = coordinator.send(Server.closures.add(adha_holiday()))
    _ = coordinator.send(changing(adha, adha_holiday(exempt_ids: [desk, desk, "gone"])))
    kill()
    start([])
    expect all_closures() == [national_day(), adha_holiday(exempt_ids: [desk])]
    coordinator.send(removing(national))
    expect all_closures() == [adha_holiday(exempt_ids: [desk])]
    expect schedule_of(permits) == closed_for_adha()
  })
}

test "neither an editor nor a visitor can add, change or remove a closure of the ministry" {
  play(() => {
    id = signed_in("coordinator").send(Server.closures.add(national_day()))
    for (caller, kind) in [
      (invited("ann").0, calls.CallErrorKind.forbidden),
      (anonymous(), calls.CallErrorKind.signed_out),
    ] {
      expect caller.send(Server.closures.add(adha_holiday())) fails e and e.kind == kind
      expect caller.send(changing(id, adha_holiday())) fails e and e.kind == kind
      expect caller.send(removing(id)) fails e and e.kind == kind
    }

    expect all_closures() == [national_day()]
  })
}

test "a closure that has ended or doesn't fit is refused, with the reason" {
  play(() => {
    set_clock("2027-01-09 12:00")
    coordinator = signed_in("coordinator")
    new_year = Closure { reason: "New Year", period: dated("2027-12-31", "2028-01-01") }
    spring = Closure {
      reason: "Spring",
      period: dated("2028-02-28", "2028-03-01", is_yearly: true),
    }

    nine_to_twelve = Closure {
      reason: "Eid",
      period: :adha(AdhaClosure { from_day: 9, through_day: 12 }),
    }

    refused: List<(Closure, List<(Str, Str)>, Str)> = [
      (
        new_year,
        [("2027-12-31", "2027-01-03"), ("2028-01-01", "2027-01-07")],
        "from 2027-01-03 to 2027-01-07 has already ended",
      ),
      (new_year, [("2028-01-01", "2027-12-30")], "can't end before it begins"),
      (new_year, [("New Year", " \u{200f}")], "Enter a reason."),
      (national_day(), [("2027-09-23", "2026-09-23")], "has already ended"),
      (national_day(), [("2027-09-23", "2028-02-29")], "29 February"),
      (spring, [("02-28", "02-29")], "29 February"),
      (spring, [("03-01", "02-29")], "29 February"),
      (spring, [("2028-02-28", "2027-12-31"), ("03-01", "01-01")], "within one year"),
      (nine_to_twelve, [(":9", ":11")], "from 1 to 10"),
      (nine_to_twelve, [(":12", ":21")], "from 10 to 20"),
    ]

    for (closure, changes, reason) in refused {
      call = Server.closures.add(closure)
      var body = copy call.body
      for (good, bad) in changes { body = body.replace(good, bad) }
      reply = coordinator.post(call.path, body)
      expect reply.status() == 400 and reply.contains(reason)
    }

    today = Closure { reason: "Storm", period: dated("2027-01-03", "2027-01-09") }
    accepted: List<Closure> = [new_year, spring, nine_to_twelve, today]
    for closure in accepted { _ = coordinator.send(Server.closures.add(closure)) }
    expect all_closures() == accepted
  })
}

test "a closure whose first dates have passed can be changed, except for its dates" {
  play(() => {
    (permits, desk) = permits_and_help_desk()
    id = signed_in("coordinator").send(Server.closures.add(national_day()))
    set_clock("2027-10-01 12:00")
    coordinator = signed_in("coordinator")
    _ = coordinator.send(changing(id, Closure { ..national_day(), exempt_ids: [desk] }))
    expect saved_as(id).closure.exempt_ids == [desk]
    for period in [
      dated("2027-09-23", "2027-09-24", is_yearly: true),
      dated("2027-09-23", "2027-09-23"),
    ] {
      expect coordinator.send(changing(id, Closure { ..national_day(), period })) fails e
        and e.message.contains("has already ended")
    }

    expect times("2029-09-23", [desk]) == (all_its_times, "")
    coordinator.send(removing_office(desk, "Help Desk"))
    expect all_closures() == [national_day()] and times("2029-09-23", [permits]) == ("", "")
  })
}

test "a closure that was saved with a Hijri first day can be changed, but for its last day alone" {
  (db, now) = (State {}, calendar.date_of(calendar.on("2027-01-10")).start_of_day())
  saved = Closure { reason: "National Day", period: dated("1448-09-23", "2027-09-23") }
  for typed in [Closure { ..saved, reason: "Renamed" }, national_day()] {
    expect checked(db, typed, saved, now) == typed
  }

  shorter = Closure { ..saved, period: dated("1448-09-23", "2027-09-22") }
  expect checked(db, shorter, saved, now) fails e
    and e.message == too_early("1448-09-23", "2027-09-22")
}

test "a change or a removal from a stale screen is refused" {
  play(() => {
    coordinator = signed_in("coordinator")
    id = coordinator.send(Server.closures.add(national_day()))
    (change, removal) = (changing(id, Closure { ..national_day(), reason: "Late" }), removing(id))
    _ = coordinator.send(changing(id, adha_holiday()))
    expect coordinator.send(change) fails e and e.message.contains("has changed")
    expect coordinator.send(removal) fails e and e.message.contains("has changed")
    expect all_closures() == [adha_holiday()]
    coordinator.send(removing(id))
    expect coordinator.send(change) fails e and e.message == "That closure has been removed."
  })
}

test "of two closures that are added at once to 99, one is kept, and can still be changed" {
  set_time_limit(2m)
  play(() => {
    coordinator = signed_in("coordinator")
    for _ in 0..99 { _ = coordinator.send(Server.closures.add(adha_holiday())) }
    replies = at_once(2, _ => coordinator.post_call(Server.closures.add(national_day())))
    expect replies.count(it => it.status() == 200) == 1
    expect replies.count(it => it.contains("up to 100 closures")) == 1 and listed().size == 100
    _ = coordinator.send(changing(listed()[99].id, adha_holiday()))
  })
}

test "an office that's removed as it's made exempt isn't left in the closure" {
  play(() => {
    coordinator = signed_in("coordinator")
    desk = coordinator.send(Server.management.add(named("Desk")))
    statuses = at_once(2, i => if i == 0 {
      coordinator.post_call(Server.closures.add(adha_holiday(exempt_ids: [desk]))).status()
    } else {
      coordinator.post_call(removing_office(desk, "Desk")).status()
    })

    expect statuses == [200, 200] and all_closures() == [adha_holiday()]
  })
}

// ## What visitors are told

test "the ministry's Adha closure adds to an office's own, unless that office is exempt" {
  play(() => {
    ((permits, desk), coordinator) = (permits_and_help_desk(), with_adha())
    id = coordinator.send(Server.closures.add(adha_holiday(exempt_ids: [desk])))
    expect times("2027-05-10", [permits]) == ("08:00-14:00", "")
    expect times("2027-05-11", [permits]) == ("", "08:00-14:00")
    expect adha_branches("2027-05-11", permits) == [("08:00-14:00", [may(17)])]
    expect times("2027-05-19", [permits]) == ("", "")
    expect plan_for("2027-05-19", [permits]).next_certain_day == may(23)
    expect times("2027-05-16", [desk]) == (all_its_times, "")

    _ = coordinator.send(changing(id, adha_holiday(exempt_ids: [permits, desk])))
    for date in ["2027-05-13", "2027-05-20"] {
      expect times(date, [permits]) == ("08:00-14:00", "")
    }

    expect adha_branches("2027-05-19", permits) == [("08:00-14:00", [may(16)])]
    expect times("2027-05-17", [permits, desk]) == ("", "")
    expect plan_for("2027-05-17", [permits, desk]).next_certain_day == may(20)

    // An exemption lifts that closure alone.
    _ = coordinator.send(Server.closures.add(adha_holiday(exempt_ids: [permits])))
    expect times("2027-05-16", [desk]) == ("", "")
  })
}

test "the ministry's Adha closure cuts the night after its last day" {
  play(() => {
    (_, desk) = permits_and_help_desk()
    _ = with_adha().send(Server.closures.add(adha_holiday()))
    expect times("2027-05-22", [desk]) == ("", "08:00-14:00 21:00-24:00")
    expect adha_branches("2027-05-22", desk) == [("08:00-14:00 21:00-24:00", [may(16)])]
    expect times("2027-05-23", [desk]) == ("08:00-14:00 21:00-24:00", "00:00-01:00")
    expect adha_branches("2027-05-23", desk) == [("00:00-01:00", [may(16)])]
  })
}

test "a yearly closure shuts every office in each year from its first, until it's removed" {
  play(() => {
    ((permits, desk), coordinator) = (permits_and_help_desk(), with_adha())
    id = coordinator.send(Server.closures.add(national_day()))
    later = published("Later", days_and_nights())
    for date in ["2027-09-23", "2029-09-23"] {
      for office in [permits, desk, later] { expect times(date, [office]) == ("", "") }
    }

    expect times("2027-09-24", [desk]) == ("08:00-14:00 21:00-24:00", "")
    expect times("2026-09-23", [desk]) == (all_its_times, "")

    coordinator.send(removing(id))
    for date in ["2027-09-23", "2027-09-24", "2029-09-23"] {
      expect times(date, [desk]) == (all_its_times, "")
    }

    expect times("2027-09-23", [permits]) == ("08:00-14:00", "")
  })
}

// ## Through the page

const adha_row: List<Text> = ["5 to 15 Dhu al-Hijjah, every Eid al-Adha", "Holiday"]
const national_row: List<Text> = ["Sep 23, every year from 2027", "National Day"]

test "an office's page lists the ministry's closures that are still to close it" with test_tabs {
  play(() => {
    ((permits, desk), coordinator) = (permits_and_help_desk(), signed_in("coordinator"))
    archive = coordinator.send(Server.management.add(named("Archive")))
    earlier = open_tab("/offices/{desk}")
    expect not earlier.is_visible("The ministry's closures")
    earlier.close()
    storm = Closure { reason: "Storm", period: dated("2027-01-10", "2027-01-11") }
    for closure in [adha_holiday(exempt_ids: [desk]), national_day(), storm] {
      _ = coordinator.send(Server.closures.add(closure))
    }

    (tab, rows) = (open_tab("/offices/{desk}"), css("#ministry li span, #ministry li small"))
    expect tab.texts(css("#ministry h2")) == ["The ministry's closures"]
    expect tab.texts(rows) == national_row + ["Jan 10, 2027 – Jan 11, 2027", "Storm"]
    tab.close()

    wait_until("2027-01-12 12:00")
    for id in [permits, archive] {
      expect open_tab("/offices/{id}").texts(rows) == adha_row + national_row
    }
  })
}

test "an editor sees a new closure beside their open form, and can still save" with test_tabs {
  play(() => {
    (permits, _) = permits_and_help_desk()
    tab = signed_in("permits").open_tab("/offices/{permits}/hours")
    tab.type("Through this day of Dhu al-Hijjah", "13")
    _ = signed_in("coordinator").send(Server.closures.add(national_day()))
    wait(15s)
    expect tab.texts(css("#ministry li span, #ministry li small")) == national_row
    expect tab.count(css("#ministry input, #ministry button")) == 0
    tab.click("Save the hours")
    expect schedule_of(permits)
      == Schedule { ..closed_for_adha(), adha: AdhaClosure { from_day: 9, through_day: 13 } }
  })
}

test "a coordinator keeps the closures, and a visitor's open list follows" with test_tabs {
  play(() => {
    (permits, desk) = permits_and_help_desk()
    (tab, visitor) = (signed_in("coordinator").open_tab("/offices/closures"), open_tab("/offices"))
    visitor.click("The ministry's closures")
    expect visitor.is_visible("The ministry has no closures yet.")
    tab.click("Add a closure")
    tab.type("Reason", "National Day")
    tab.type("When", "dates")
    tab.type("From", "2027-09-23")
    tab.type("Through", "2027-09-23")
    tab.click("Repeat these dates every year")
    tab.click("Add")

    tab.click("Add a closure")
    tab.type("Reason", "Holiday")
    tab.type("When", "adha")
    tab.type("Exempt offices", "Help")
    tab.click(role(:option, "Help Desk"))
    tab.click("Add")
    expect all_closures() == [national_day(), adha_holiday(exempt_ids: [desk])]
    expect becomes_true(15s, () => visitor.count(css(".closures li")) == 2)
    expect visitor.texts(css(".closures b, .closures span, .closures small"))
      == national_row.reversed() + adha_row.reversed() + ["Exempt: Help Desk"]
    expect visitor.count(css("main button")) == 0

    tab.click("Change Holiday")
    tab.click("Remove: Help Desk")
    tab.type("Exempt offices", "Perm")
    tab.click(role(:option, "Permits"))
    tab.click("Save")
    tab.click("Remove National Day")
    tab.click("Remove it")
    expect all_closures() == [adha_holiday(exempt_ids: [permits])]
  })
}

test "a mistake in a closure is explained in its form, and nothing is saved" with test_tabs {
  play(() => {
    tab = signed_in("coordinator").open_tab("/offices/closures")
    tab.click("Add a closure")
    tab.type("When", "dates")
    tab.click("Repeat these dates every year")
    for (reason, from, through, mistake) in [
      ("", "2027-09-23", "2027-09-23", "Enter a reason."),
      ("Leap", "2028-02-29", "2028-02-29", "can't begin or end on 29 February"),
      ("New Year", "2027-12-31", "2028-01-01", "has to lie within one year"),
      ("Hijri", "1448-12-09", "1448-12-13", "from 1448-12-09 to 1448-12-13 has already ended"),
    ] {
      tab.type("Reason", reason)
      tab.type("From", from)
      tab.type("Through", through)
      tab.click("Add")
      expect tab.has_text(css("dialog"), mistake)
    }

    tab.type("When", "adha")
    tab.type("Through this day of Dhu al-Hijjah", "21")
    tab.click("Add")
    expect tab.has_text(css("dialog"), "from 10 to 20") and listed().is_empty()
  })
}

test "a closure that begins before 2000 is refused, and its form keeps it" with test_tabs {
  play(() => {
    tab = with_sample().open_tab("/offices/closures")
    tab.click("Add a closure")
    tab.type("Reason", "National Day")
    tab.type("When", "dates")
    for (from, through) in [("1448-09-23", "2027-09-23"), ("1999-12-31", "2027-01-12")] {
      tab.type("From", from)
      tab.type("Through", through)
      tab.click("Add")
      expect listed().is_empty()
      expect tab.value("From") == from and tab.value("Through") == through
      expect tab.texts(css("dialog .field-error")) == [too_early(from, through)]
    }

    from = each("2000-01-01", "2027-01-05")
    tab.type("From", from)
    tab.click("Add")
    expect all_closures().map(it => it.period) == [dated(from, "2027-01-12")]
  })
}

test "a closure can be saved after an office that its form names has been removed" with test_tabs {
  play(() => {
    ((permits, desk), coordinator) = (permits_and_help_desk(), signed_in("coordinator"))
    _ = coordinator.send(Server.closures.add(adha_holiday(exempt_ids: [permits])))
    tab = coordinator.open_tab("/offices/closures")
    tab.click("Change Holiday")
    tab.type("Exempt offices", "Help")
    tab.click(role(:option, "Help Desk"))
    tab.type("Reason", "Eid")
    coordinator.send(removing_office(desk, "Help Desk"))
    wait(15s)
    tab.click("Save")
    expect all_closures() == [Closure { ..adha_holiday(exempt_ids: [permits]), reason: "Eid" }]
  })
}
