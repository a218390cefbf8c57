import calls { Seen }
import test_tabs { css, open_tab }
import server/saved_state
import server/scenarios { anonymous, wait }
import ../share/calendar { on }
import ../share/schedule {
  AdhaClosure, FitrClosure, Holiday, civil_service, holiday, service_desk, shift,
}
import ./helpers {
  confirming_adha, id_of, in_riyadh, named, office_named, office_with_editor, saving, schedule_of,
  set_clock, signed_in, too_early, wait_until, with_adha, with_sample,
}
import ./main { at_once, play }
import ./management { Removal }
import ./offices
import ./open_now
import ./state { Office }
import ./visits

with scenarios

test "an office's hours can be changed by its editor, and by nobody else" {
  play(() => {
    ((ann, permits), (bo, _)) =
      (office_with_editor("Permits", "ann"), office_with_editor("Archive", "bo"))
    _ = ann.send(saving(permits, civil_service()))
    for outsider in [bo, signed_in("coordinator")] {
      expect not outsider.send(Server.offices.one(permits)).may_edit_hours
      expect outsider.send(saving(permits, service_desk())) fails e
        and e.message == "Only this office's editors can change its hours."
    }

    expect anonymous().send(saving(permits, service_desk())) fails e and e.kind is :signed_out
    expect ann.send(Server.offices.list()).map(it => it.may_edit_hours) == [true, false]
    expect schedule_of(permits) == civil_service()
  })
}

test "an editor who is taken off an office can't save what they had begun" {
  play(() => {
    ((ann, permits), coordinator) = (office_with_editor("Permits", "ann"), signed_in("coordinator"))
    begun = saving(permits, civil_service())
    coordinator.send(Server.management.remove_editor(permits, id_of(coordinator, "ann")))
    expect ann.send(begun) fails e and e.kind is :forbidden
  })
}

test "an office's hours go with it, and can't be saved afterward" {
  play(() => {
    (ann, permits) = office_with_editor("Permits", "ann")
    _ = ann.send(saving(permits, civil_service()))
    begun = saving(permits, service_desk())
    removal = Removal { id: permits, name: named("Permits").name }
    signed_in("coordinator").send(Server.management.remove(Seen.of(removal)))
    expect ann.send(begun) fails e and e.message == "That office isn't in the directory."
  })
}

test "of two saves that began from the same hours, one is kept and the other is refused" {
  play(() => {
    (ann, permits) = office_with_editor("Permits", "ann")
    schedules = [civil_service(), service_desk()]
    attempts = schedules.map(schedule => saving(permits, schedule))
    statuses = at_once(2, i => ann.post_call(attempts[i]).status())
    expect statuses.count(status => status == 200) == 1
    expect schedule_of(permits) == schedules[if statuses[0] == 200 { 0 } else { 1 }]
  })
}

test "hours that are saved as their office is removed aren't left behind" {
  play(() => {
    ((ann, permits), coordinator) = (office_with_editor("Permits", "ann"), signed_in("coordinator"))
    save = saving(permits, civil_service())
    remove = Server.management.remove(Seen.of(Removal { id: permits, name: named("Permits").name }))
    statuses = at_once(2, i => {
      if i == 0 { ann.post_call(save).status() } else { coordinator.post_call(remove).status() }
    })

    expect statuses == [200, 200] or statuses == [404, 200]
    expect not anonymous().send(Server.visits.plan(none, [permits])).chosen[0].has_hours
  })
}

test "impossible hours are refused even if they don't come from the page" {
  play(() => {
    (ann, permits) = office_with_editor("Permits", "ann")
    call = saving(permits, service_desk())
    for (good, bad, reason) in [
      ("12:00", "08:00", "can't be at the same time"),
      (`"id":3`, `"id":1`, "an id of its own"),
      ("13:00", "11:00", "overlap on the same day"),
      (`"through_shawwal_day":3`, `"through_shawwal_day":16`, "from 1 to 15"),
    ] {
      reply = ann.post(call.path, call.body.replace(good, bad))
      expect reply.status() == 400 and reply.contains(reason)
    }

    expect schedule_of(permits) is none and ann.post(call.path, call.body).status() == 200
  })
}

test "a night is refused if it runs into another row of its kind, even from Saturday into Sunday" {
  play(() => {
    (ann, permits) = office_with_editor("Permits", "ann")
    schedule = Schedule {
      ordinary: [shift(1, "00:00", "00:00")],
      ramadan: [
        shift(2, "21:00", "01:00", days: [:saturday]),
        shift(3, "01:00", "02:00", days: [:sunday]),
      ],
      eid: none,
    }

    call = saving(permits, schedule)
    for (good, bad, reason) in [
      (`"opens":"01:00`, `"opens":"00:30`, "Two rows of the Ramadan hours overlap"),
      (`"00:00`, `"10:00`, "can't be at the same time"),
    ] {
      reply = ann.post(call.path, call.body.replace(good, bad))
      expect reply.status() == 400 and reply.contains(reason)
    }

    expect schedule_of(permits) is none
    _ = ann.send(call)
    expect schedule_of(permits) == schedule
  })
}

fn closed_on(holidays: List<Holiday>) -> Schedule { Schedule { ..civil_service(), holidays } }

test "a new closure that has already ended is refused, and the saved hours stay" {
  play(() => {
    set_clock("2027-01-08 12:00")
    (ann, permits) = office_with_editor("Permits", "ann")
    founding = holiday(1, "Founding Day", "2027-02-22", "2027-02-22")
    _ = ann.send(saving(permits, closed_on([founding])))
    (from, through) = each(("1448-12-09", "1448-12-13"), ("2027-01-03", "2027-01-07"))
    expect ann.send(saving(permits, closed_on([founding, holiday(2, "", from, through)]))) fails e
      and e.kind is :invalid
      and e.message.contains("from {from} to {through}")
      and e.message.contains("Gregorian")
    expect schedule_of(permits) == closed_on([founding])
  })
}

test "a saved closure that has since ended blocks no save, unless its dates change" {
  play(() => {
    set_clock("2027-01-08 12:00")
    (ann, permits) = office_with_editor("Permits", "ann")
    founding = holiday(1, "Founding Day", "2027-02-22", "2027-02-22")
    saved = closed_on([founding, holiday(2, "", "2027-01-03", "2027-01-08")])
    _ = ann.send(saving(permits, saved))

    set_clock("2027-03-01 12:00")
    editor = signed_in("ann")
    changed = Schedule { ..saved, ordinary: [shift(1, "09:00", "13:00")] }
    _ = editor.send(saving(permits, changed))
    expect schedule_of(permits) == changed
    _ = editor.send(saving(permits, closed_on([Holiday { ..founding, reason: "Founding" }])))
    (from, through) = each(("2027-02-21", "2027-02-22"), ("2027-02-22", "2027-02-23"))
    expect editor.send(saving(permits, closed_on([holiday(1, "", from, through)]))) fails e
      and e.kind is :invalid
  })
}

test "a closure that was saved with a Hijri first day stays, blocks no save, and can be put right" {
  saved = closed_on([holiday(1, "", "1448-09-23", "2027-09-23")])
  var db = State {}
  db.offices.put("cashier", Office { profile: named("Cashier"), editor_ids: ["ann"] })
  db.hours.put("cashier", Hours { schedule: saved, saved_at: Moment.epoch() })
  noon = in_riyadh("2027-01-10 12:00")
  expect open_now.one(db, noon, "cashier")?.status == :closed

  beside = Schedule { ..saved, ordinary: [shift(1, "08:00", "14:00")] }
  save_directly(edit db, beside, noon)
  shorter = Schedule { ..beside, holidays: [holiday(1, "", "1448-09-23", "2027-09-22")] }
  expect save_directly(edit db, shorter, noon) fails calls.CallError(e)
    and e.message == too_early("1448-09-23", "2027-09-22")

  holidays = [holiday(1, "", "2027-09-23", "2027-09-23")].filter(_ => each(true, false))
  save_directly(edit db, Schedule { ..beside, holidays }, noon)
  expect open_now.one(db, noon, "cashier")?.status
    == :open_until(open_now.When { day: on("2027-01-10"), minute: 14 * 60 })
}

// No scene can have such a closure, so this calls the mutation and the rules as the server would.
fn save_directly(edit db: State, schedule: Schedule, now: Moment) {
  var tx = saved_state.fake_tx("ann", now)
  before = copy db
  _ = save(
    edit db,
    edit tx,
    "cashier",
    Edit.of(before.hours.get("cashier")?.schedule, some(schedule)),
  )
  saved_state.run_rules(before, db, edit tx)
  expect tx.broken_rule is none
}

test "a closure has ended once its last day is over in Riyadh" {
  play(() => {
    (ann, permits) = office_with_editor("Permits", "ann")
    wait_until("2027-03-01 23:58")
    _ = ann.send(saving(permits, closed_on([holiday(1, "", "2027-03-01", "2027-03-01")])))
    wait(3m)
    expect ann.send(saving(permits, closed_on([
      holiday(2, "", "2027-02-28", "2027-03-01"),
    ]))) fails e and e.kind is :invalid
  })
}

test "an office's own Adha closure is changed by its editor alone, and only within its limits" {
  play(() => {
    (ann, permits) = office_with_editor("Permits", "ann")
    saved = Schedule { ..civil_service(), adha: AdhaClosure { from_day: 9, through_day: 12 } }
    _ = ann.send(saving(permits, saved))
    call = saving(permits, Schedule { ..saved, adha: AdhaClosure { from_day: 8, through_day: 13 } })
    expect signed_in("coordinator").send(call) fails e and e.kind is :forbidden
    for (good, bad) in [
      (`"from_day":8`, `"from_day":0`), (`"from_day":8`, `"from_day":11`),
      (`"through_day":13`, `"through_day":9`), (`"through_day":13`, `"through_day":21`),
    ] {
      reply = ann.post(call.path, call.body.replace(good, bad))
      expect reply.status() == 400 and reply.contains("Enter a day of Dhu al-Hijjah")
    }

    expect schedule_of(permits) == saved
  })
}

// ## Through the page

test "a new office's form starts with an Adha closure, and a saved office's with none"
    with test_tabs {
  play(() => {
    ((ann, permits), coordinator) = (office_with_editor("Permits", "ann"), with_adha())
    is_saved = each(true, false)
    if is_saved { _ = ann.send(saving(permits, civil_service())) }
    tab = ann.open_tab("/offices/{permits}/hours")
    expect tab.is_checked("The office closes for Eid al-Adha") == not is_saved
    if is_saved { tab.click("The office closes for Eid al-Adha") }
    expect tab.value("From this day of Dhu al-Hijjah") == "5"
    expect tab.value("Through this day of Dhu al-Hijjah") == "15"
    tab.type("From this day of Dhu al-Hijjah", "9")
    tab.type("Through this day of Dhu al-Hijjah", "12")
    tab.click("Save the hours")
    expect tab.texts(css("#adha p, #adha dd"))
      == ["9 to 12 Dhu al-Hijjah", "Sat May 15 or Sun May 16", "Tue May 18 or Wed May 19"]

    coordinator.send(confirming_adha(17))
    tab.reload()
    expect tab.texts(css("#adha dd")) == ["Sun May 16", "Wed May 19"]
    tab.click("Offices")
    expect tab.texts(css("td:nth-child(5)")) == ["9 to 12 Dhu al-Hijjah"]
  })
}

test "an editor publishes hours with an evening, a shorter Eid and a holiday" with test_tabs {
  play(() => {
    (ann, permits) = office_with_editor("Permits", "ann")
    tab = ann.open_tab("/offices")
    tab.click("Change the hours")
    tab.click(css("#ordinary input[value=thursday]"))
    tab.click(css("#ramadan button", text: "Add hours"))
    tab.type(css("#ramadan .form-row:nth-child(2) div:nth-of-type(1) input"), "21:00")
    tab.type(css("#ramadan .form-row:nth-child(2) div:nth-of-type(2) input"), "00:00")
    tab.type("From this day of Ramadan", "")
    tab.type("Through this day of Shawwal", "4")
    tab.click("Add a closure")
    tab.type("Reason", "National Day")
    tab.type("From", "2027-09-23")
    tab.type("Through", "2027-09-23")
    tab.click("Save the hours")

    expect tab.address() == "/offices/{permits}"
    expect tab.texts(css("#ordinary dt")) == ["Sun – Wed", "Thu – Sat"]
    expect tab.texts(css("#ramadan dd span"))
      == ["10:00 AM – 3:00 PM", "9:00 PM – midnight", "Closed"]
    expect tab.is_visible("Eid al-Fitr to 4 Shawwal") and tab.is_visible("National Day")
  })
}

test "a night is entered as one row, and each screen says that it ends the next day"
    with test_tabs {
  play(() => {
    (ann, permits) = office_with_editor("Permits", "ann")
    tab = ann.open_tab("/offices/{permits}/hours")
    tab.click(css("#ramadan button", text: "Add hours"))
    tab.type(css("#ramadan .form-row:nth-child(2) div:nth-of-type(1) input"), "21:00")
    closes = css("#ramadan .form-row:nth-child(2) div:nth-of-type(2) input")
    tab.type(closes, "00:00")
    expect tab.count(css(".next-day")) == 0
    tab.type(closes, "01:00")
    expect tab.texts(css(".next-day")) == ["This row ends the next day."]
    tab.click("Save the hours")

    times: List<Text> = ["10:00 AM – 3:00 PM", "9:00 PM – 1:00 AM the next day"]
    expect tab.texts(css("#ramadan dt")) == ["Sun – Thu", "Fri – Sat"]
    expect tab.texts(css("#ramadan dd > span")) == times + ["Closed"]
    tab.resize(360, 800)
    expect not tab.overflows_horizontally(css("#ramadan .week"))
    tab.click("Change the hours")
    expect tab.value(closes) == "01:00" and tab.count(css(".next-day")) == 1
    tab.click("Offices")
    expect tab.texts(css("td:nth-child(3) dd > span")) == times
    tab.resize(800, 800)
    expect not tab.overflows_horizontally(css("td:nth-child(3), .week"))
  })
}

test "a mistake in the hours is explained, and nothing is saved" with test_tabs {
  play(() => {
    (ann, permits) = office_with_editor("Permits", "ann")
    tab = ann.open_tab("/offices/{permits}/hours")
    closes = css("#ordinary .form-row:nth-child(1) div:nth-of-type(2) input")
    tab.type(closes, "07:30")
    tab.click("Save the hours")
    expect tab.has_text(css("#ordinary"), "Opening and closing can't be at the same time.")

    tab.type(closes, "14:00")
    tab.click(css("#ramadan button", text: "Add hours"))
    tab.type(css("#ramadan .form-row:nth-child(2) div:nth-of-type(1) input"), "14:00")
    tab.type(css("#ramadan .form-row:nth-child(2) div:nth-of-type(2) input"), "16:00")
    tab.click("Save the hours")
    expect tab.has_text(css("#ramadan"), "Two rows of the Ramadan hours overlap on the same day.")
    expect schedule_of(permits) is none
  })
}

test "a closure that's typed in Hijri is pointed out in the form" with test_tabs {
  play(() => {
    (ann, permits) = office_with_editor("Permits", "ann")
    _ = ann.send(saving(permits, closed_on([holiday(1, "", "2027-09-23", "2027-09-23")])))
    tab = ann.open_tab("/offices/{permits}/hours")
    tab.click("Add a closure")
    row = "#holidays .form-row:nth-of-type(2)"
    tab.type(css("{row} > div:nth-of-type(2) input"), "1448-12-09")
    tab.type(css("{row} > div:nth-of-type(3) input"), "1448-12-13")
    tab.click("Save the hours")
    expect tab.texts(css("{row} .field-error")) == [
      "The closure from 1448-12-09 to 1448-12-13 has already ended. Dates are Gregorian, not Hijri, so check the year.",
    ]

    expect schedule_of(permits)?.holidays.size == 1
  })
}

test "a closure that begins before 2000 is refused, and the form keeps it" with test_tabs {
  play(() => {
    (tab, cashier) = (with_sample().open_tab("/offices"), office_named("Cashier"))
    saved = schedule_of(cashier)
    tab.visit("/offices/{cashier}/hours")
    tab.click("Add a closure")
    row = "#holidays .form-row:nth-of-type(3) > div"
    (first, last) = (css("{row}:nth-of-type(2) input"), css("{row}:nth-of-type(3) input"))
    for (from, through) in [("1448-09-23", "2027-09-23"), ("1999-12-31", "2027-01-12")] {
      tab.type(first, from)
      tab.type(last, through)
      tab.click("Save the hours")
      expect schedule_of(cashier) == saved
      expect tab.value(first) == from and tab.value(last) == through
      expect tab.texts(css("{row}:nth-of-type(2) .field-error")) == [too_early(from, through)]
    }

    from = each("2000-01-01", "2027-01-05")
    tab.type(first, from)
    tab.click("Save the hours")
    expect schedule_of(cashier)?.holidays.last().map(it => "{it.from}") == from
  })
}

test "someone else's editor gets no form, and a visitor is asked to sign in" with test_tabs {
  play(() => {
    ((_, permits), (bo, _)) =
      (office_with_editor("Permits", "ann"), office_with_editor("Archive", "bo"))
    expect not bo.open_tab("/offices/{permits}").is_visible("Change the hours")
    tab = bo.open_tab("/offices/{permits}/hours")
    expect tab.is_visible("Only this office's editors can change its hours.")
    expect not tab.is_visible("Save the hours")
    expect open_tab("/offices/{permits}/hours").is_visible("Sign in")
  })
}

test "a save from an older screen keeps what was changed meanwhile" with test_tabs {
  play(() => {
    (ann, permits) = office_with_editor("Permits", "ann")
    _ = ann.send(saving(permits, civil_service()))
    tab = ann.open_tab("/offices/{permits}/hours")
    tab.type("Through this day of Shawwal", "7")
    _ = ann.send(saving(permits, Schedule { ..civil_service(), ramadan: [] }))
    tab.click("Save the hours")
    expect schedule_of(permits)?.eid == civil_service().eid

    tab.set_network(:lost_reply(1))
    tab.click("Save the hours")
    wait(45s)
    eid = FitrClosure { from_ramadan_day: 25, through_shawwal_day: 7 }
    expect schedule_of(permits) == Schedule { ..civil_service(), ramadan: [], eid }
    expect tab.address() == "/offices/{permits}"
  })
}
