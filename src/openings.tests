// Hours that run past midnight, and the days near Eid al-Adha, as visitors are told of them.
import test_tabs { css, open_tab }
import server/scenarios
import ../share/adha { may }
import ../share/calendar { on }
import ../share/ministry { Closure, dated }
import ../share/schedule {
  AdhaClosure, FitrClosure, all_year, days_and_nights, holiday, night_desk, shift,
}
import ../share/spans { written }
import ./closures
import ./helpers {
  adha_branches, all_its_times, confirming_adha, confirming_ramadan, entering_adha,
  entering_ramadan, office_named, permits_and_help_desk, plan_for, planner, possible, published,
  saving, set_clock, signed_in, taking_adha_back, taking_ramadan_back, times, with_adha,
  with_ramadan, with_sample,
}
import ./main { play }

with scenarios

// Returns a visit to the night desk alone, which is also closed on Monday 22 February.
fn night_visit() -> List<Text> {
  set_clock("2027-01-08 12:00")
  holidays = [holiday(3, "Founding Day", "2027-02-22", "2027-02-22")]
  [published("Night", Schedule { ..night_desk(), holidays })]
}

// Each set of dependent times, with the months that allow it.
fn branches(date: Str, ids: List<Text>) -> List<(Text, List<Outcome>)> {
  plan_for(date, ids).together.branches
    .map(it => (written(it.spans), it.outcomes.map(year => year.ramadan)))
}

fn months_ending(lasts: [Str]) -> List<Outcome> {
  ramadan.unconfirmed().outcomes().filter(month => lasts.any(last => on(last) == month.last))
}

test "an hour after midnight needs the evening before to be in Ramadan" {
  play(() => {
    (ids, coordinator) = (night_visit(), with_ramadan())
    expect times("2027-02-08", ids) == ("", "08:00-14:00 21:00-24:00")
    expect times("2027-02-09", ids) == ("21:00-24:00", "00:00-01:00")
    expect branches("2027-02-09", ids) == [("00:00-01:00", ramadan.begun("2027-02-08").outcomes())]

    coordinator.send(confirming_ramadan(:first, "2027-02-08"))
    expect times("2027-02-09", ids) == ("00:00-01:00 21:00-24:00", "")
    coordinator.send(taking_ramadan_back())
    coordinator.send(confirming_ramadan(:first, "2027-02-09"))
    expect times("2027-02-09", ids) == ("21:00-24:00", "")
  })
}

test "a night follows the weekday that it opens on, and a closure of either day" {
  play(() => {
    (ids, _) = (night_visit(), with_ramadan())
    expect times("2027-02-12", ids) == ("00:00-01:00", "")  // Friday
    expect times("2027-02-14", ids) == ("21:00-24:00", "")  // Sunday
    expect times("2027-02-22", ids) == ("", "")
    expect times("2027-02-23", ids) == ("21:00-24:00", "")
  })
}

test "Ramadan's last night runs into Eid, unless the office closes for it" {
  play(() => {
    (ids, _) = (night_visit(), with_ramadan())
    late = months_ending(["2027-03-09", "2027-03-10"])
    expect times("2027-03-09", ids).0 == ""
    expect branches("2027-03-09", ids) == [("00:00-01:00 21:00-24:00", late)]

    through_eid = [published("Open", Schedule { ..night_desk(), eid: none })]
    expect times("2027-03-09", through_eid).0 == "00:00-01:00"
    expect branches("2027-03-09", through_eid)
      == [("08:00-14:00", months_ending(["2027-03-08"])), ("21:00-24:00", late)]
  })
}

fn every_night() -> Schedule {
  days = calendar.Weekday.all
  Schedule {
    ordinary: [shift(1, "22:00", "02:00", days: days)],
    ramadan: [shift(2, "21:00", "01:00", days: days)],
    eid: FitrClosure { through_shawwal_day: 15 },
  }
}

test "nothing is promised of a night that opens on a day for which nothing is promised" {
  play(() => {
    ids = [published("Night", every_night())]
    expect times("2027-02-04", ids) == ("00:00-02:00 22:00-24:00", "")
    for date in ["2027-02-05", "2027-03-27", "1979-11-20"] { expect times(date, ids) == ("", "") }
    for date in ["2027-03-28", "1979-11-21"] { expect times(date, ids) == ("22:00-24:00", "") }
    for date in ["2027-03-29", "1979-11-22"] {
      expect times(date, ids) == ("00:00-02:00 22:00-24:00", "")
    }

    _ = with_ramadan()
    expect times("2027-03-28", ids) == ("00:00-02:00 22:00-24:00", "")
  })
}

test "the night after the latest possible Eid closure still depends on the announcement" {
  play(() => {
    (ids, coordinator) = ([published("Night", every_night())], signed_in("coordinator"))
    _ = coordinator.send(entering_ramadan(possible(("02-11", "02-11"), ("03-11", "03-12"))))

    // 27 March is 15 Shawwal if Ramadan has 30 days, and no closure can end later.
    expect times("2027-03-28", ids) == ("22:00-24:00", "00:00-02:00")
    expect branches("2027-03-28", ids)
      == [("00:00-02:00", [ramadan.outcome("2027-02-11", "2027-03-11")])]
    coordinator.send(confirming_ramadan(:first, "2027-02-11"))
    coordinator.send(confirming_ramadan(:last, "2027-03-12"))
    expect times("2027-03-28", ids) == ("22:00-24:00", "")
  })
}

test "the summary keeps a Ramadan through that night, and then moves on" with test_tabs {
  play(() => {
    set_clock("2027-01-10 12:00")
    hours = all_year([shift(1, "22:00", "02:00", days: calendar.Weekday.all)])
    id = published("Night", Schedule { ..hours, eid: FitrClosure { through_shawwal_day: 15 } })
    coordinator = signed_in("coordinator")
    _ = coordinator.send(entering_ramadan(possible(("02-11", "02-11"), ("03-11", "03-12"))))
    form = coordinator.open_tab("/ramadan?year=1449")
    form.click("Save the dates")
    form.close()

    set_clock("2027-03-28 01:00")
    expect open_tab("/offices/{id}").texts(css(".open-line"))
      == ["Not certain. If Eid al-Fitr is on Fri Mar 12, it's open now"]
    expect planner("2027-03-28", [id]).has_text(css(".summary"), "First day of Ramadan 1448")
    tab = planner("2027-03-29", [id])
    expect tab.has_text(css(".summary"), "First day of Ramadan 1449")
    expect tab.texts(css("#certain b")) == ["12:00 AM – 2:00 AM", "10:00 PM – midnight"]

    // Ramadan's own screen goes by the calendar alone.
    expect open_tab("/ramadan").texts(css("h1")) == ["Ramadan 1449"]
  })
}

test "a closure of the ministry takes the night that begins on its day, and no other"
    with test_tabs {
  play(() => {
    coordinator = with_sample()
    id = published("Night", all_year([shift(1, "21:00", "01:00")]))
    storm = Closure { reason: "Storm", period: dated("2027-01-14", "2027-01-14") }
    _ = coordinator.send(Server.closures.add(storm))
    set_clock("2027-01-15 00:30")
    expect open_tab("/offices/{id}").texts(css(".open-line"))
      == ["Closed now. Opens Sun Jan 17 at 9:00 PM"]
    expect planner("2027-01-15", [id]).is_visible("The office is closed on this day.")
    expect planner("2027-01-22", [id]).texts(css("#certain b")) == ["12:00 AM – 1:00 AM"]
  })
}

test "the planner, its chart and its calendar put each time on the date where it falls"
    with test_tabs {
  play(() => {
    (ids, _) = (night_visit(), with_ramadan())
    tab = planner("2027-02-09", ids)
    expect tab.texts(css("#certain b")) == ["9:00 PM – midnight"]
    expect tab.texts(css("#depends dt, #depends b"))
      == ["If Ramadan begins on Mon Feb 8", "12:00 AM – 1:00 AM"]
    expect tab.texts(css("#chosen .caption span"))
      == ["Open 9:00 PM – midnight", "Possibly 12:00 AM – 1:00 AM"]
    expect tab.texts(css(".days .outlook-partly")) == ["9"]
    expect tab.texts(css(".days .outlook-closed")) == ["5", "6", "13", "20", "22", "27"]

    expect plan_for("2027-02-11", ids).next_certain_day == on("2027-02-12")
    tab.click("Fri Feb 12. Certain")
    expect tab.texts(css("#certain b")) == ["12:00 AM – 1:00 AM"]
  })
}

// ## Eid al-Adha

test "an office's Adha closure moves with the announcement" {
  play(() => {
    ((permits, desk), coordinator) = (permits_and_help_desk(), with_adha())
    for date in ["2027-05-13", "2027-05-20"] {
      expect times(date, [permits]) == ("08:00-14:00", "")
    }

    expect times("2027-05-19", [permits]) == ("", "08:00-14:00")
    expect adha_branches("2027-05-19", permits) == [("08:00-14:00", [may(16)])]
    expect times("2027-05-17", [permits, desk]) == ("", "")
    expect plan_for("2027-05-17", [permits, desk]).next_certain_day == may(20)

    coordinator.send(confirming_adha(16))
    expect times("2027-05-19", [permits]) == ("08:00-14:00", "")
    coordinator.send(taking_adha_back())
    coordinator.send(confirming_adha(17))
    expect times("2027-05-19", [permits]) == ("", "")
  })
}

test "until its days are entered, nothing is promised from 5 to 30 May" with test_tabs {
  play(() => {
    (_, desk) = permits_and_help_desk()
    expect times("2027-05-04", [desk]) == (all_its_times, "")
    for day in 5..=30 {
      expect times("2027-05-{day.zero_pad(2)}", [desk]) == ("", "")
    }

    expect times("2027-05-31", [desk]) == ("08:00-14:00 21:00-24:00", "")
    expect times("2027-06-01", [desk]) == (all_its_times, "")
    expect planner("2027-05-05", [desk]).texts(css("#obstacle")) == [
      "This day is near Eid al-Adha 1448, whose possible days haven't been entered yet. So we can't promise any time.",
    ]

    coordinator = signed_in("coordinator")
    expect coordinator.send(entering_adha(13, 16)) fails e and e.message.contains("within 3 days")
    _ = coordinator.send(entering_adha(14, 20))
    for date in ["2027-05-05", "2027-05-31"] { expect times(date, [desk]) == (all_its_times, "") }
    expect times("2028-05-05", [desk]) == ("", "")  // Next year's are still missing.
  })
}

test "the longest Adha closure can reach from 5 May into the night after 30 May" {
  play(() => {
    adha = AdhaClosure { from_day: 1, through_day: 20 }
    desk = published("Desk", Schedule { ..days_and_nights(), adha })
    _ = signed_in("coordinator").send(entering_adha(14, 20))
    expect times("2027-05-04", [desk]) == (all_its_times, "")
    expect adha_branches("2027-05-05", desk) == [(all_its_times, [15, 16, 17, 18, 19, 20].map(may))]
    expect times("2027-05-31", [desk]) == ("08:00-14:00 21:00-24:00", "00:00-01:00")
    expect adha_branches("2027-05-31", desk) == [("00:00-01:00", [14, 15, 16, 17, 18, 19].map(may))]
  })
}

test "a dependent time names the days of Eid al-Adha, and when they'll be announced"
    with test_tabs {
  play(() => {
    ((permits, _), _) = (permits_and_help_desk(), with_adha())
    tab = planner("2027-05-19", [permits])
    expect tab.texts(css("#depends dt, #depends b, #depends p")) == [
      "If Eid al-Adha is on Sun May 16",
      "8:00 AM – 2:00 PM",
      "Eid al-Adha should be announced on the evening of Thu May 6.",
    ]

    expect tab.texts(css("#hijri")) == ["12 Dhu al-Hijjah or 13 Dhu al-Hijjah"]
    expect tab.texts(css("#chosen .name small")) == ["Ordinary hours or Eid al-Adha closure"]
    expect tab.texts(css(".days .outlook-depends")) == ["19"]
    expect tab.texts(css(".days .outlook-closed")).join(" ") == "1 7 8 14 15 16 17 18 21 22 28 29"
    tab.click("العربية")
    expect tab.has_text(css("#depends"), "إذا كان عيد الأضحى يوم")
  })
}

test "a day has a Hijri date from the first that could be in Dhu al-Hijjah" with test_tabs {
  play(() => {
    _ = (with_sample(), with_adha())
    expect planner("2027-05-07", []).texts(css("#hijri"))
      == ["The end of Dhu al-Qa'dah or 1 Dhu al-Hijjah"]
    expect planner("2027-05-06", []).count(css("#hijri")) == 0
  })
}

test "a closure of just the day of Eid al-Adha leaves either possible day in doubt" with test_tabs {
  play(() => {
    ((coordinator, _), id) = ((with_sample(), with_adha()), office_named("Licensing"))
    (eid, adha) =
      (FitrClosure { through_shawwal_day: 1 }, AdhaClosure { from_day: 10, through_day: 10 })
    _ = coordinator.send(saving(id, Schedule { ..schedule.usual(), eid, adha }))
    expect open_tab("/offices/{id}").texts(css("#eid p, #adha p"))
      == ["The day of Eid al-Fitr", "10 Dhu al-Hijjah"]

    for (date, other) in [("2027-05-16", "Mon May 17"), ("2027-05-17", "Sun May 16")] {
      tab = planner(date, [id])
      expect tab.texts(css("#certain h3, #certain li"))
        == ["No certain time", "Licensing may be closed for Eid al-Adha."]
      expect tab.texts(css("#depends dt, #depends b"))
        == ["If Eid al-Adha is on {other}", "7:30 AM – 2:30 PM"]
    }

    expect planner("2027-05-18", [id]).texts(css("#certain b")) == ["7:30 AM – 2:30 PM"]
  })
}
