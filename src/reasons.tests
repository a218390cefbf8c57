import test_tabs { css }
import server/scenarios
import ../share/ministry { Closure, adha_holiday, dated, national_day }
import ../share/schedule { AdhaClosure, civil_service, holiday, shift }
import ./closures
import ./helpers {
  changing, confirming_adha, named, permits_and_help_desk, planner, published, signed_in, with_adha,
  with_ramadan,
}
import ./main { play }
import ./management

with scenarios, test_tabs

fn named_as_shut(date: Str, ids: [Text]) -> List<Text> {
  tab = planner(date, ids)
  found = tab.texts(css(".answer #shut li"))
  tab.close()
  found
}

test "the answer names just the office that's closed for Eid al-Adha, and offers the next day" {
  play(() => {
    ((permits, desk), _) = (permits_and_help_desk(), with_adha())
    tab = planner("2027-05-17", [permits, desk])
    expect tab.texts(css("#certain li")) == ["Permits is closed for Eid al-Adha."]
    expect tab.is_visible("Next day with a certain time: Thu May 20")
    expect named_as_shut("2027-05-19", [permits, desk])
      == ["Permits may be closed for Eid al-Adha."]
    expect named_as_shut("2027-05-21", [permits, desk]).is_empty()  // just a Friday
    tab.click("العربية")
    expect tab.texts(css("#shut li")) == ["Permits: مغلق بسبب عيد الأضحى."]
  })
}

test "the answer gives each closure's reason, and says which are the ministry's" {
  play(() => {
    ((permits, desk), coordinator) = (permits_and_help_desk(), with_adha())
    for closure in [national_day(), adha_holiday(exempt_ids: [desk])] {
      _ = coordinator.send(Server.closures.add(closure))
    }

    expect named_as_shut(each("2027-09-23", "2029-09-23"), [permits, desk]) == [
      "Permits is closed for National Day (a ministry closure).",
      "Help Desk is closed for National Day (a ministry closure).",
    ]

    expect named_as_shut("2027-05-19", [permits, desk])
      == ["Permits is closed for Holiday (the ministry's Eid al-Adha closure)."]

    expect named_as_shut("2027-09-24", [permits, desk]).is_empty()
  })
}

test "the ministry's Adha closure is given in place of the office's own" {
  play(() => {
    permits = published("Permits", Schedule { ..civil_service(), adha: AdhaClosure {} })
    (coordinator, hajj) = (with_adha(), Closure { ..adha_holiday(), reason: "Hajj holiday" })
    id = coordinator.send(Server.closures.add(hajj))
    expect named_as_shut("2027-05-11", [permits])
      == ["Permits may be closed for Hajj holiday (the ministry's Eid al-Adha closure)."]

    coordinator.send(confirming_adha(16))
    expect named_as_shut("2027-05-17", [permits])
      == ["Permits is closed for Hajj holiday (the ministry's Eid al-Adha closure)."]

    _ = coordinator.send(changing(id, Closure { ..hajj, exempt_ids: [permits] }))
    expect named_as_shut("2027-05-17", [permits]) == ["Permits is closed for Eid al-Adha."]
  })
}

test "its own Adha closure stays beside a dated one, and when the ministry's only may apply" {
  play(() => {
    permits = published("Permits", Schedule { ..civil_service(), adha: AdhaClosure {} })
    coordinator = with_adha()
    for closure in [
      Closure { reason: "Hajj holiday", period: :adha(AdhaClosure { through_day: 10 }) },
      Closure { reason: "Storm", period: dated("2027-05-17", "2027-05-17") },
    ] {
      _ = coordinator.send(Server.closures.add(closure))
    }

    expect named_as_shut("2027-05-17", [permits])
      == ["Permits is closed for Eid al-Adha and Storm (a ministry closure)."]
  })
}

test "an office's own closures are named too, whether or not Ramadan's dates are in" {
  play(() => {
    holidays = [
      holiday(1, "Moving", "2027-03-02", "2027-03-02"),
      holiday(2, "", "2027-04-01", "2027-04-01"),
    ]
    ids = [published("Permits", Schedule { ..civil_service(), holidays })]
    expect named_as_shut("2027-03-02", ids) == ["Permits is closed for Moving."]
    _ = with_ramadan()
    expect named_as_shut("2027-03-02", ids) == ["Permits is closed for Moving."]
    expect named_as_shut("2027-03-04", ids) == ["Permits may be closed for Eid al-Fitr."]
    expect named_as_shut("2027-03-10", ids) == ["Permits is closed for Eid al-Fitr."]
    expect named_as_shut("2027-04-01", ids) == ["Permits is closed for a holiday."]
  })
}

test "a closure is named while an office's hours or Eid al-Adha's days are missing" {
  play(() => {
    ((permits, desk), coordinator) = (permits_and_help_desk(), signed_in("coordinator"))
    expect named_as_shut("2027-05-17", [permits, desk])
      == ["Permits may be closed for Eid al-Adha."]
    _ = coordinator.send(Server.closures.add(national_day()))
    archive = coordinator.send(Server.management.add(named("Archive")))
    expect named_as_shut("2027-09-23", [archive, "gone"])
      == ["Archive is closed for National Day (a ministry closure)."]
  })
}

test "a closure of the day before is named if it takes the office's only time" {
  play(() => {
    hours = Schedule { ordinary: [shift(1, "21:00", "01:00")], ramadan: [], eid: none }
    ids = [published("Night", hours)]
    storm = Closure { reason: "Storm", period: dated("2027-09-23", "2027-09-23") }
    _ = signed_in("coordinator").send(Server.closures.add(storm))
    expect named_as_shut("2027-09-24", ids)
      == ["Night is closed for Storm (a ministry closure), which cancels its hours after midnight."]
  })
}
