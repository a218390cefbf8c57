import test_tabs { css, open_tab }
import server/scenarios
import ../share/schedule { civil_service, holiday, service_desk, shift }
import ./helpers { confirming_ramadan, named, published, set_clock, signed_in, with_ramadan }
import ./main { play }
import ./management

with scenarios, test_tabs

test "a visitor with no account finds a new directory empty" {
  play(() => {
    expect open_tab("/offices").is_visible("No offices have been listed yet.")
  })
}

test "the directory lists each office's hours, and finds one by its name in either language" {
  play(() => {
    _ = (published("Permits", civil_service()), published("Desk", service_desk()))
    _ = signed_in("coordinator").send(Server.management.add(named("Archive", "الأرشيف")))
    tab = open_tab("/offices")
    expect tab.texts(css(".row-link")) == ["Archive", "Desk", "Permits"]
    expect tab.texts(css("td:nth-child(2) dd span"))
      == ["8:00 AM – 12:00 PM", "1:00 PM – 4:00 PM", "7:30 AM – 2:30 PM"]
    expect tab.texts(css("td:nth-child(3) dd span"))
      == ["11:00 AM – 4:00 PM", "9:00 PM – midnight", "10:00 AM – 3:00 PM"]
    expect tab.texts(css("td:nth-child(4)"))
      == ["Not published", "Eid al-Fitr to 3 Shawwal", "25 Ramadan to 5 Shawwal"]

    tab.type("Search the offices", "الأرشيف")
    expect test_tabs.becomes_true(2s, () => tab.texts(css(".row-link")) == ["Archive"])
  })
}

test "an office's page groups its days, and lists the closures that are still to come" {
  play(() => {
    schedule = Schedule {
      ordinary: [
        shift(1, "08:00", "12:00"),
        shift(2, "12:00", "14:00", days: [:sunday, :monday]),
        shift(3, "09:00", "11:00", days: [:saturday]),
      ],
      ramadan: [],
      eid: none,
      holidays: [
        holiday(4, "National Day", "2027-09-23", "2027-09-23"),
        holiday(5, "Founding Day", "2027-02-22", "2027-02-22"),
        holiday(6, "Moving", "2027-02-28", "2027-03-01"),
      ],
    }

    set_clock("2027-01-08 12:00")
    permits = published("Permits", schedule)
    set_clock("2027-03-01 12:00")
    tab = open_tab("/offices/{permits}")
    expect tab.texts(css("#ordinary dt")) == ["Sun – Mon", "Tue – Thu", "Fri", "Sat"]
    expect tab.texts(css("#ordinary dd"))
      == ["8:00 AM – 2:00 PM", "8:00 AM – 12:00 PM", "Closed", "9:00 AM – 11:00 AM"]
    expect tab.texts(css("#ramadan dt, #ramadan dd")) == ["Sun – Sat", "Closed"]
    expect tab.texts(css("#eid p")) == ["None of its own"]
    expect tab.texts(css("#holidays span")) == ["Feb 28, 2027 – Mar 1, 2027", "Sep 23, 2027"]
  })
}

test "an Eid closure's dates narrow as the announcements come" {
  play(() => {
    coordinator = with_ramadan()
    tab = open_tab("/offices/{published("Permits", civil_service())}")
    expect tab.texts(css("#eid dd"))
      == ["Thu Mar 4 or Fri Mar 5", "Sat Mar 13, Sun Mar 14, or Mon Mar 15"]
    coordinator.send(confirming_ramadan(:first, "2027-02-08"))
    coordinator.send(confirming_ramadan(:last, "2027-03-09"))
    tab.reload()
    expect tab.texts(css("#eid dd")) == ["Thu Mar 4", "Sun Mar 14"]
  })
}

test "each link in the header opens its screen, and is then marked as current" {
  play(() => {
    tab = open_tab("/sign-in")
    for (label, path) in [
      ("Plan a visit", "/"), ("Offices", "/offices"), ("Ramadan dates", "/ramadan"),
      ("Eid al-Adha", "/adha"),
    ] {
      tab.click(label)
      expect tab.address() == path and tab.texts(css("nav [aria-current]")) == [label]
    }
  })
}
