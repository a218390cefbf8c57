import calls { Seen }
import test_tabs { BrowserTab, css, open_tab, role }
import server/scenarios { anonymous, becomes_true, wait }
import ../share/calendar { on }
import ../share/schedule { FitrClosure, Schedule, civil_service, service_desk, shift }
import ./helpers {
  confirming_adha, confirming_ramadan, entering_ramadan, named, plan_for, planner, possible,
  published, taking_ramadan_back, times, wait_until, with_adha, with_ramadan,
}
import ./main { play }
import ./management { Removal }

with scenarios

// Returns the ids of an office with the civil service's hours, and of one with the service desk's.
fn two_offices() -> List<Text> {
  [published("Permits", civil_service()), published("Desk", service_desk())]
}

test "what's certain follows each confirmation, and each one that's taken back" {
  play(() => {
    (ids, coordinator) = (two_offices(), with_ramadan())

    // 4 March is 25 Ramadan, when the permits office closes, or else the day before.
    expect times("2027-03-04", ids) == ("", "11:00-15:00")
    coordinator.send(confirming_ramadan(:first, "2027-02-08"))
    expect times("2027-03-04", ids) == ("", "")
    coordinator.send(taking_ramadan_back())
    expect times("2027-03-04", ids) == ("", "11:00-15:00")
    coordinator.send(confirming_ramadan(:first, "2027-02-09"))
    expect times("2027-03-04", ids) == ("11:00-15:00", "")

    // 15 March is 5 Shawwal, its last closed day, or else the day after.
    expect times("2027-03-15", ids) == ("", "08:00-12:00 13:00-14:30")
    coordinator.send(confirming_ramadan(:last, "2027-03-09"))
    expect times("2027-03-15", ids) == ("08:00-12:00 13:00-14:30", "")
  })
}

test "with no dates entered, nothing is promised near Ramadan, and other days are ordinary" {
  play(() => {
    ids = two_offices()
    for date in ["2027-02-07", "2027-03-01", "2027-03-25", "0000-01-01", "9999-12-31"] {
      expect times(date, ids) == ("", "") and plan_for(date, ids).outcomes.is_empty()
    }

    _ = with_ramadan()
    expect times("2028-02-07", ids) == ("", "")  // Next year's are still missing.
    for date in ["2027-02-04", "2027-03-28", "2027-12-01"] {
      expect times(date, ids) == ("08:00-12:00 13:00-14:30", "")
    }
  })
}

test "an office with no hours, or one that has been removed, leaves nothing certain" {
  play(() => {
    (ids, coordinator) = (two_offices(), with_ramadan())
    archive = coordinator.send(Server.management.add(named("Archive")))
    expect times("2027-03-02", ids) == ("11:00-15:00", "")
    expect times("2027-03-02", ids + [archive]) == ("", "")
    coordinator.send(Server.management.remove(Seen.of(Removal {
      id: ids[1],
      name: named("Desk").name,
    })))

    expect times("2027-03-02", ids) == ("", "")
      and plan_for("2027-03-02", ids).chosen[1].profile is none
  })
}

test "an office that's named twice counts once, and too many are refused" {
  play(() => {
    ids = two_offices()
    expect plan_for("2027-04-01", ids + ids).chosen.map(it => copy it.id) == ids
    expect plan_for("2027-04-01", List.filled(31, copy ids[0])) fails e and e.kind is :invalid
  })
}

test "the next certain day skips Eid and the days in doubt, and is never in the past" {
  play(() => {
    (ids, _) = (two_offices(), with_ramadan())
    expect plan_for("2027-03-03", ids).next_certain_day == on("2027-03-16")
    expect plan_for("2027-02-10", ids).next_certain_day == on("2027-03-01")
    wait_until("2027-03-01 15:00")  // Today's last certain minute has now passed.
    expect plan_for("2027-02-10", ids).next_certain_day == on("2027-03-02")
  })
}

test "today is Riyadh's" {
  play(() => {
    wait_until("2027-03-02 00:00")
    expect anonymous().send(Server.visits.plan(none, [])).day == on("2027-03-02")
  })
}

// ## Through the page

test "a visitor chooses a date and offices, and sees the two kinds of time apart" with test_tabs {
  play(() => {
    _ = (two_offices(), with_ramadan())
    tab = open_tab("/")
    expect tab.value("Date") == "2027-03-01"
      and tab.has_text(css("#obstacle"), "Choose the offices")
    for name in ["Permits", "Desk"] { pick_by_name(tab, name) }
    tab.type("Date", "2027-02-08")
    tab.press("enter")
    tab.reload()
    expect tab.is_visible("Monday, February 8, 2027") and tab.is_visible("This day has passed.")
    expect tab.texts(css("#hijri")) == ["The end of Sha'ban or 1 Ramadan"]
    expect tab.texts(css("#certain b")) == ["11:00 AM – 12:00 PM", "1:00 PM – 2:30 PM"]
    expect tab.is_visible("Both offices are open at these times, whatever is announced.")
    expect tab.texts(css("#depends dt, #depends b")) == [
      "If Ramadan begins on Mon Feb 8",
      "12:00 PM – 1:00 PM",
      "2:30 PM – 3:00 PM",
      "If Ramadan begins on Tue Feb 9",
      "8:00 AM – 11:00 AM",
    ]

    expect tab.has_text(
      css("#depends p"),
      "The first day of Ramadan should have been announced by now",
    )
  })
}

fn pick_by_name(tab: BrowserTab, name: Str) {
  tab.type("Offices to see", name)
  tab.click(role(:option, name))
}

test "an office stays chosen if the next is picked before the plan has come" with test_tabs {
  play(() => {
    _ = (two_offices(), with_ramadan())
    tab = planner("2027-03-02", [])
    tab.set_network(:late_reply(1500ms), only: "/_calls/visits/plan")
    pick_by_name(tab, "Permits")
    pick_by_name(tab, "Desk")
    wait(5s)
    expect tab.texts(css("#certain b")) == ["11:00 AM – 3:00 PM"]
  })
}

// The ids of offices that have left the directory, which still count toward a visit's 30.
fn unlisted(count: Size) -> List<Text> { List.filled_by(count, i => "gone-{i}") }

test "a 31st office is refused, and the planner goes on working" with test_tabs {
  play(() => {
    _ = (two_offices(), with_ramadan())
    tab = planner("2027-03-02", unlisted(30))
    tab.click("Add Desk to my visit")
    expect tab.has_text(css("body"), "Choose up to 30 offices for one visit.")
    tab.click("Plan for Thu Mar 11")
    expect tab.texts(css(".answer h2")) == ["Thursday, March 11, 2027"]
    tab.reload()
    expect tab.count(css("#chosen .name")) == 30
  })
}

type Stop = permits | desk | archive

// A press adds an office that the screen shows as not chosen, and otherwise takes it off.
type Move = in_picker(Stop) | in_chart(Stop) | catch_up
type Moves = List<Move> where 3 <= it.size <= 6

// How many more offices the visit can take at the start.
type Room = Int where 1 <= it <= 3

test "a visit has the offices that were asked for, however far behind the screen was" (
  moves: Moves,
  room: Room,
) with test_tabs {
  set_time_limit(2m)
  play(() => {
    coordinator = with_ramadan()
    for stop in Stop.all {
      _ = coordinator.send(Server.management.add(named(stop.name)))
    }

    tab = planner("2027-03-02", unlisted(30 - room))
    var wanted = List<Text>()
    for move in moves + [Move.catch_up] {
      if move is :in_picker(stop) | :in_chart(stop) {
        tab.set_network(:offline)
        name = stop.name
        if tab.is_visible("Take {name} off my visit") {
          tab.click(
            if move is :in_chart(_) { "Take {name} off my visit" } else { "Remove: {name}" }
          )
          wanted.retain(other => other != name)
        } else {
          if move is :in_chart(_) {
            tab.click("Add {name} to my visit")
          } else {
            pick_by_name(tab, name)
          }

          if not wanted.has(name) and wanted.size < room { wanted.push(name) }
        }
      } else {
        tab.set_network(:ok)
        wait(1s)
        expect tab.texts(css("#chosen .name a")) == wanted

        // The address has no other office, which would get the next plan refused.
        query = tab.address().replace("%2C", ",")
        expect query.split(',').list().size == 30 - room + wanted.size
      }
    }
  })
}

test "an open plan turns certain when the coordinator confirms Eid" with test_tabs {
  play(() => {
    (ids, coordinator) = (two_offices(), with_ramadan())
    tab = planner("2027-03-09", [copy ids[1]])
    expect tab.is_visible("No certain time") and tab.count(css("#certain b")) == 0
    expect tab.texts(css("#hijri")) == ["29 Ramadan, 30 Ramadan, or 1 Shawwal"]
    expect tab.texts(css("#depends dt, #depends b, #depends p")) == [
      "If Eid al-Fitr is on Wed Mar 10 or Thu Mar 11",
      "11:00 AM – 4:00 PM",
      "9:00 PM – midnight",
      "The last day of Ramadan should be announced on the evening of Mon Mar 8 or Tue Mar 9.",
    ]

    coordinator.send(confirming_ramadan(:first, "2027-02-08"))
    coordinator.send(confirming_ramadan(:last, "2027-03-09"))
    expect becomes_true(15s, () => tab.count(css("#depends")) == 0)
    expect tab.texts(css("#certain b")) == ["11:00 AM – 4:00 PM", "9:00 PM – midnight"]
    expect tab.texts(css("#hijri")) == ["30 Ramadan"]
  })
}

test "once today's times are over, the visitor is offered the next certain day" with test_tabs {
  play(() => {
    (ids, _) = (two_offices(), with_ramadan())
    wait(178m)
    tab = planner("2027-03-01", ids)
    offer = "Next day with a certain time: Tue Mar 2"
    expect not tab.is_visible("Already over") and not tab.is_visible(offer)
    wait(3m)
    expect tab.is_visible("Already over")
    tab.click(offer)
    expect tab.value("Date") == "2027-03-02" and not tab.is_visible("Already over")
  })
}

test "the page says why it has no times to offer" with test_tabs {
  play(() => {
    expect open_tab("/").is_visible("No offices have been listed yet.")
    ids = two_offices()
    expect planner("2027-03-02", ids).has_text(css("#obstacle"), "haven't been entered yet")
    archive = with_ramadan().send(Server.management.add(named("Archive")))
    expect planner("2027-03-02", ids + [archive])
      .has_text(css("#obstacle"), "no hours for Archive,")
    expect planner("2027-03-02", ids + [archive]).is_visible("Wed Mar 3. Not known yet")
    expect planner("2027-03-02", ids + ["gone"]).has_text(css("#obstacle"), "no longer listed")
    expect planner("2027-03-05", ids).has_text(css("#certain"), "aren't all open at any one time")
  })
}

const outside_the_years = "This day is outside the years that we cover, so we can't promise any time. They are the Hijri years 1400 to 1600, from Nov 21, 1979 to Sep 15, 2174."

test "a day before the years covered says so, and gives them" with test_tabs {
  play(() => {
    expect planner("1979-11-20", two_offices()).texts(css("#obstacle")) == [outside_the_years]
  })
}

test "missing dates are only given as the reason if a coordinator could enter them" with test_tabs {
  play(() => {
    ids = two_offices()
    tab = open_tab("/")
    for (date, is_outside, lacks_dates) in [
      ("0001-01-01", true, false),
      ("1448-12-09", true, false),
      ("1979-11-20", true, false),
      ("1979-11-21", false, false),
      ("1980-07-20", false, true),
      ("2174-09-15", false, true),
      ("2174-09-16", true, false),
      ("9999-12-31", true, false),
    ] {
      for offices in [ids.join(","), ""] {
        tab.visit("/?date={date}&offices={offices}")
        expect tab.is_visible(outside_the_years) == is_outside
        expect tab.has_text(css(".answer"), "haven't been entered yet") == lacks_dates
      }
    }
  })
}

// Returns where each bar begins and how wide it is, as percentages of its track.
fn bars(tab: BrowserTab, row: Str, kind: Str) -> List<(Int, Int)> {
  track = tab.bounding_box(css("{row} .track"))
  tab.bounding_boxes(css("{row} .bar.{kind}")).map(bar => {
    (whole_percent((bar.x - track.x) / track.width), whole_percent(bar.width / track.width))
  })
}

fn whole_percent(share: F64) -> Int { (share * 100.0).round().to_int_clamped(-100, 200) }

test "the chart draws each office's times, and the ones that they share" with test_tabs {
  play(() => {
    _ = (two_offices(), with_ramadan())
    tab = planner("2027-03-15", [])
    tab.click("Add Permits to my visit")
    tab.click("Add Desk to my visit")
    expect tab.texts(css("#chosen .name small"))
      == ["Ordinary hours or Eid al-Fitr closure", "Ordinary hours"]
    expect tab.texts(css("#chosen .caption")) == [
      "Possibly 7:30 AM – 2:30 PM",
      "Open 8:00 AM – 12:00 PM and 1:00 PM – 4:00 PM",
      "Possibly 8:00 AM – 12:00 PM and 1:00 PM – 2:30 PM",
    ]

    // The axis runs for ten hours, so each is a tenth of it.
    expect tab.texts(css("#chosen .ticks span")) == ["6 AM", "8 AM", "10 AM", "12 PM", "2 PM"]
    expect bars(tab, "#chosen li:nth-child(1)", "uncertain") == [(15, 70)]
    expect bars(tab, "#chosen li:nth-child(2)", "certain") == [(20, 40), (70, 30)]
    expect bars(tab, "#together", "uncertain") == [(20, 40), (70, 15)]
    expect tab.count(css("#together .certain")) == 0

    expect tab.count(css(".now")) == 0
    tab.click("Take Permits off my visit")
    expect tab.texts(css("#certain b")) == ["8:00 AM – 12:00 PM", "1:00 PM – 4:00 PM"]
    expect tab.texts(css("#others .name a")) == ["Permits"]
  })
}

test "the calendar shows which days would do, and a click on one plans it" with test_tabs {
  play(() => {
    (ids, _) = (two_offices(), with_ramadan())
    tab = planner("2027-03-01", ids)
    expect tab.texts(css(".days .outlook-depends")) == ["4", "14", "15"]
    expect tab.texts(css(".days .outlook-certain")).join(" ")
      == "1 2 3 16 17 18 21 22 23 24 25 28 29 30 31"
    expect tab.count(css(".days > span")) == 1  // March begins on a Monday.
    expect tab.texts(css(".days button:has(svg)")) == ["9", "10", "11"]

    tab.click("Previous month")
    expect tab.texts(css(".days .outlook-partly")) == ["8"]
    tab.click("Mon Feb 8. Partly certain. Ramadan may begin")
    expect tab.value("Date") == "2027-02-08" and tab.is_visible("Monday, February 8, 2027")
  })
}

test "the summary has the remaining dates, and a click on one plans it" with test_tabs {
  play(() => {
    with_ramadan().send(confirming_ramadan(:first, "2027-02-09"))
    tab = open_tab("/")
    expect tab.texts(css(".summary a")) == ["Confirmed", "Not confirmed"]
    expect tab.texts(css(".summary button")) == ["Tue Feb 9", "Wed Mar 10", "Thu Mar 11"]
    tab.click("Plan for Thu Mar 11")
    expect tab.value("Date") == "2027-03-11"
  })
}

test "the calendar stops saying may once a day is confirmed" with test_tabs {
  play(() => {
    coordinator = with_ramadan()
    coordinator.send(confirming_ramadan(:first, "2027-02-08"))
    coordinator.send(confirming_ramadan(:last, "2027-03-09"))
    tab = open_tab("/")
    expect tab.name_of(css(".days button:has(svg)")) == "Wed Mar 10. Eid al-Fitr"
    tab.click("Previous month")
    expect tab.name_of(css(".days button:has(svg)")) == "Mon Feb 8. Ramadan begins"
  })
}

test "the summary and the calendar mark Eid al-Adha, and stop saying may once it's confirmed"
    with test_tabs {
  play(() => {
    (coordinator, tab) = (with_adha(), open_tab("/"))
    expect tab.texts(css(".summary button")) == ["Sun May 16", "Mon May 17"]
    tab.click("Plan for Mon May 17")
    expect tab.texts(css(".days button:has(svg)")) == ["16", "17"]
    expect tab.is_visible("Sun May 16. May be Eid al-Adha")

    coordinator.send(confirming_adha(17))
    tab.reload()
    expect tab.name_of(css(".days button:has(svg)")) == "Mon May 17. Eid al-Adha"
    expect tab.texts(css(".summary a, .summary button")) == ["Confirmed", "Mon May 17"]
    tab.click("Confirmed")
    expect tab.address() == "/adha?year=1448"
  })
}

test "a visit is planned from an office's page, and its link opens the same day later"
    with test_tabs {
  play(() => {
    (ids, _) = (two_offices(), with_ramadan())
    tab = open_tab("/offices/{ids[0]}")
    tab.click("Plan a visit here")
    tab.click("Add Desk to my visit")
    tab.click("Copy link")
    query = (tab.copied() else panic("nothing was copied")).cut('?').1 else ""
    tab.close()

    wait_until("2027-03-02 12:00")
    later = open_tab("/?{query}")
    expect later.value("Date") == "2027-03-01"
    expect later.texts(css("#certain b")) == ["11:00 AM – 3:00 PM"]
  })
}

test "a visitor switches to Arabic, and keeps their plan" with test_tabs {
  play(() => {
    (ids, _) = (two_offices(), with_ramadan())
    tab = planner("2027-03-04", ids)
    tab.click("العربية")
    expect tab.is_visible("متى يمكنني المراجعة؟") and tab.attribute(css("html"), "dir") == "rtl"
    expect tab.is_visible("لا يوجد وقت مؤكد") and tab.has_text(css("#depends"), "إذا بدأ رمضان يوم")
    tab.click("English")
    expect tab.texts(css("#depends b")) == ["11:00 AM – 3:00 PM"]
  })
}

test "a cleared date or one at the calendar's edge doesn't break the planner" with test_tabs {
  play(() => {
    (ids, _) = (two_offices(), with_ramadan())
    tab = planner("2027-03-02", ids)
    tab.type("Date", "")
    tab.press("enter")
    expect tab.is_visible("Tuesday, March 2, 2027")
    tab.type("Date", "0001-01-01")
    tab.press("enter")
    expect tab.has_text(css("body"), "Enter the year in full.")
    for date in ["0000-01-01", "0001-01-01", "9999-12-31"] {
      tab.visit("/?date={date}&offices={ids[0]}")
      tab.click("Previous month")
      tab.click("Next month")
      expect tab.has_text(css("#obstacle"), "we can't promise any time")
    }
  })
}

test "a plan that was offline during a correction catches up" with test_tabs {
  play(() => {
    (ids, coordinator) = (two_offices(), with_ramadan())
    coordinator.send(confirming_ramadan(:first, "2027-02-09"))
    tab = planner("2027-03-04", ids)
    expect tab.is_visible("Certainly open")
    tab.set_network(:offline)
    coordinator.send(taking_ramadan_back())
    expect becomes_true(2m, () => tab.has_text(css("body"), "couldn't be brought up to date"))
    tab.set_network(:ok)
    expect becomes_true(2m, () => tab.is_visible("No certain time"))
  })
}

test "a time that only an early Eid would free says so" with test_tabs {
  play(() => {
    _ = with_ramadan()
    from_30th = Schedule {
      ..civil_service(),
      eid: FitrClosure { from_ramadan_day: 30, through_shawwal_day: 1 },
    }

    tab = planner("2027-03-10", [published("Permits", from_30th)])

    // Only if Eid is on 9 March is the next day neither Eid nor 30 Ramadan.
    expect tab.texts(css("#depends dt, #depends b"))
      == ["If Eid al-Fitr is on Tue Mar 9", "7:30 AM – 2:30 PM"]
  })
}

test "a time that no one announcement decides lists the months that allow it" with test_tabs {
  play(() => {
    _ = with_ramadan().send(entering_ramadan(possible(("02-07", "02-09"), ("03-07", "03-10"))))
    eid = FitrClosure { from_ramadan_day: 30, through_shawwal_day: 1 }
    same_all_year = Schedule {
      ordinary: [shift(1, "09:00", "12:00")],
      ramadan: [shift(2, "09:00", "12:00")],
      eid,
    }

    // It's open on 9 March if that's 2 Shawwal or 29 Ramadan, and closed on the days between.
    expect planner("2027-03-09", [published("Permits", same_all_year)]).texts(css("#depends dt"))
      == [
        "If Ramadan runs from Sun Feb 7 to Sun Mar 7, from Tue Feb 9 to Tue Mar 9, or from Tue Feb 9 to Wed Mar 10",
      ]
  })
}

test "today's chart marks the present time" with test_tabs {
  play(() => {
    _ = (published("Permits", civil_service()), with_ramadan())
    tab = open_tab("/")
    (track, now) = (tab.bounding_box(css(".track")), tab.bounding_box(css(".now")))
    expect whole_percent((now.x - track.x) / track.width) == 50  // Noon is halfway from 8 to 16.
  })
}
