import test_tabs { css, open_tab }
import server/scenarios { anonymous }
import ../share/ramadan { unconfirmed }
import ../share/schedule { AdhaClosure }
import ./helpers {
  invited, office_named, set_clock, sign_in_by_form, signed_in, this_ramadan, times, with_adha,
  with_ramadan,
}
import ./main { play }
import ./offices

test "only a coordinator can load the sample, and only into an empty directory"
    with scenarios, test_tabs {
  play(() => {
    ((ann, _), coordinator) = (invited("ann"), signed_in("coordinator"))
    expect not ann.open_tab("/offices").is_visible("Load a sample ministry")
    expect ann.send(Server.sample.load()) fails e and e.kind is :forbidden

    tab = coordinator.open_tab("/offices")
    tab.click("Load a sample ministry")
    tab.click("Load the sample")
    expect tab.count(css(".row-link")) == 6 and not tab.is_visible("Not published")
    expect coordinator.send(Server.sample.load()) fails e and e.message.contains("empty directory")
  })
}

test "the sample isn't published until the coordinator agrees" with scenarios, test_tabs {
  play(() => {
    tab = signed_in("coordinator").open_tab("/offices")
    tab.click("Load a sample ministry")
    expect anonymous().send(Server.offices.list()).is_empty()
    expect tab.has_text(css("dialog"), "made up, and the public will see them")
    if each(true, false) { tab.click("Cancel") } else { tab.press("escape") }
    expect anonymous().send(Server.offices.list()).is_empty()

    tab.click("Load a sample ministry")
    tab.click("Load the sample")
    expect anonymous().send(Server.offices.list()).size == 6
  })
}

test "the sample comes with just the national holidays that haven't passed" with scenarios {
  play(() => {
    coordinator = signed_in("coordinator")
    coordinator.send(Server.sample.load())
    for office in coordinator.send(Server.offices.list()) {
      expect office.schedule?.holidays.map(it => "{it.from}") == ["2027-09-23"]
    }
  })
}

fn expect_holidays(dates: [Text]) {
  offices = anonymous().send(Server.offices.list())
  expect offices.size == 6
  for office in offices {
    expect office.schedule?.holidays.map(it => "{it.from}") == dates
  }
}

test "a sample that's loaded as the year begins in Riyadh has that year's holidays"
    with scenarios, test_tabs {
  play(() => {
    set_clock(each("2027-01-01 00:00", "2027-01-01 02:59"))
    signed_in("coordinator").send(Server.sample.load())
    expect_holidays(["2027-02-22", "2027-09-23"])
    tab = open_tab("/?date=2027-09-23&offices={office_named("Licensing")}")
    expect tab.has_text(css(".answer"), "National Day") and tab.is_visible("No certain time")
  })
}

test "a sample that's loaded as the year ends has no holidays" with scenarios {
  play(() => {
    set_clock("2026-12-31 23:59")
    signed_in("coordinator").send(Server.sample.load())
    expect_holidays([])
  })
}

type Year = Int where 2026 <= it <= 2100
type Hour = Int where 0 <= it < 24

test "the sample has the holidays that are left of Riyadh's year, at any hour of a day that matters" (
  year: Year,
  hour: Hour,
) with scenarios {
  day = each("01-01", "02-22", "02-23", "09-23", "09-24", "12-31")
  play(() => {
    set_clock("{year}-{day} {hour.zero_pad(2)}:30")
    signed_in("coordinator").send(Server.sample.load())
    expect_holidays(["02-22", "09-23"].filter(it => it >= day).map(it => "{year}-{it}"))
  })
}

test "each of the sample's offices closes from 5 through 15 Dhu al-Hijjah" with scenarios {
  play(() => {
    coordinator = with_adha()
    coordinator.send(Server.sample.load())
    for office in coordinator.send(Server.offices.list()) {
      expect office.schedule?.adha == AdhaClosure { from_day: 5, through_day: 15 }
      for day in 16..=20 { expect times("2027-05-{day}", [office.id]) == ("", "") }
    }
  })
}

test "clicking and typing at random breaks no screen" with scenarios, test_tabs {
  set_time_limit(3m)
  play(() => {
    coordinator = with_ramadan()
    coordinator.send(Server.sample.load())
    id = coordinator.send(Server.offices.list())[0].id
    coordinator.open_tab(
      each("/?offices={id}", "/ramadan", "/offices/{id}/hours", "/adha", "/offices/closures")
    ).run_random_steps(40)
  })
}

// The example in README.md, step for step.
test "a new coordinator gets from an empty directory to a plan" with scenarios, test_tabs {
  play(() => {
    set_clock("2027-01-10 12:00")
    tab = open_tab("/?lang=en")
    tab.click("Staff sign-in")
    sign_in_by_form(tab, "coordinator", "a-password")
    for label in ["Offices", "Load a sample ministry", "Load the sample"] { tab.click(label) }
    tab.visit("/ramadan?year=1448")
    tab.type("Earliest first day", "2027-02-08")
    tab.type("Earliest last day", "2027-03-08")
    tab.click("Save the dates")
    expect this_ramadan().ramadan == unconfirmed()

    visitor = open_tab("/?date=2027-02-08", browser: "visitor")
    for name in ["Licensing", "Cashier"] { visitor.click("Add {name} to my visit") }
    expect visitor.texts(css("#certain h3, #certain b")) == ["Certainly open", "10:00 AM – 2:00 PM"]
    expect visitor.texts(css("#depends dt, #depends b")) == [
      "If Ramadan begins on Mon Feb 8",
      "2:00 PM – 3:00 PM",
      "If Ramadan begins on Tue Feb 9",
      "8:00 AM – 10:00 AM",
    ]
  })
}
