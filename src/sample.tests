import test_tabs { BrowserTab, css }
import server/scenarios { TestClient, anonymous }
import ../share/ministry { Closure, adha_holiday, national_day }
import ../share/schedule { AdhaClosure, holiday, night_desk }
import ./closures
import ./helpers {
  entering_adha, invited, named, office_named, saving, set_clock, signed_in, times, with_adha,
  with_dates,
}
import ./main { play }
import ./management
import ./offices
import ./people
import ./roles { Role }

test "only a coordinator can load the sample, and only into an empty directory"
    with scenarios, test_tabs {
  play(() => {
    ((ann, _), coordinator) = (invited("ann"), signed_in("coordinator"))
    expect not ann.open_tab("/offices").is_visible("Load a sample ministry")
    expect ann.send(Server.sample.load()) fails e and e.kind is :forbidden

    tab = coordinator.open_tab("/offices")
    tab.click("Load a sample ministry")
    tab.click("Load the sample")
    expect tab.count(css(".row-link")) == 6 and not tab.is_visible("Not published")
    expect coordinator.send(Server.sample.load()) fails e and e.message.contains("empty directory")
  })
}

test "the sample isn't published until the coordinator agrees" with scenarios, test_tabs {
  play(() => {
    tab = signed_in("coordinator").open_tab("/offices")
    tab.click("Load a sample ministry")
    expect anonymous().send(Server.offices.list()).is_empty()
    expect tab.has_text(css("dialog"), "made up, and the public will see them")
    if each(true, false) { tab.click("Cancel") } else { tab.press("escape") }
    expect anonymous().send(Server.offices.list()).is_empty()

    tab.click("Load a sample ministry")
    tab.click("Load the sample")
    expect anonymous().send(Server.offices.list()).size == 6
  })
}

test "the sample comes with just the national holidays that haven't passed" with scenarios {
  play(() => {
    coordinator = signed_in("coordinator")
    coordinator.send(Server.sample.load())
    for office in coordinator.send(Server.offices.list()) {
      expect office.schedule?.holidays.map(it => "{it.from}") == ["2027-09-23"]
    }
  })
}

fn expect_holidays(dates: [Text]) {
  offices = anonymous().send(Server.offices.list())
  expect offices.size == 6
  for office in offices {
    expect office.schedule?.holidays.map(it => "{it.from}") == dates
  }
}

test "a sample that's loaded as the year begins in Riyadh has that year's holidays"
    with scenarios, test_tabs {
  play(() => {
    set_clock(each("2027-01-01 00:00", "2027-01-01 02:59"))
    signed_in("coordinator").send(Server.sample.load())
    expect_holidays(["2027-02-22", "2027-09-23"])
    tab = test_tabs.open_tab("/?date=2027-09-23&offices={office_named("Licensing")}")
    expect tab.has_text(css(".answer"), "National Day") and tab.is_visible("No certain time")
  })
}

test "a sample that's loaded as the year ends has no holidays" with scenarios {
  play(() => {
    set_clock("2026-12-31 23:59")
    signed_in("coordinator").send(Server.sample.load())
    expect_holidays([])
  })
}

type Year = Int where 2026 <= it <= 2100
type Hour = Int where 0 <= it < 24

test "the sample has the holidays that are left of Riyadh's year, at any hour of a day that matters" (
  year: Year,
  hour: Hour,
) with scenarios {
  day = each("01-01", "02-22", "02-23", "09-23", "09-24", "12-31")
  play(() => {
    set_clock("{year}-{day} {hour.zero_pad(2)}:30")
    signed_in("coordinator").send(Server.sample.load())
    expect_holidays(["02-22", "09-23"].filter(it => it >= day).map(it => "{year}-{it}"))
  })
}

test "each of the sample's offices closes from 5 through 15 Dhu al-Hijjah" with scenarios {
  play(() => {
    coordinator = with_adha()
    coordinator.send(Server.sample.load())
    for office in coordinator.send(Server.offices.list()) {
      expect office.schedule?.adha == AdhaClosure { from_day: 5, through_day: 15 }
      for day in 16..=20 { expect times("2027-05-{day}", [office.id]) == ("", "") }
    }
  })
}

test "every screen fits a phone, in both languages" with scenarios, test_tabs {
  set_time_limit(2m)
  play(() => {
    coordinator = with_dates()
    _ = coordinator.send(entering_adha(14, 20))
    coordinator.send(Server.sample.load())
    for closure in [national_day(), adha_holiday()] {
      _ = coordinator.send(Server.closures.add(closure))
    }

    id = coordinator.send(Server.offices.list())[0].id
    tab = coordinator.open_tab("/")
    tab.resize(360, 800)
    for language in ["en", "ar"] {
      for date in ["2027-02-08", "2027-05-20"] {
        tab.visit("/?date={date}&offices={id}&lang={language}")
        expect not tab.overflows_horizontally(css("html"))
      }

      for path in [
        "/offices",
        "/offices/{id}",
        "/offices/{id}/hours",
        "/ramadan",
        "/adha",
        "/offices/closures",
        "/people",
      ] {
        tab.visit("{path}?lang={language}")
        expect not tab.overflows_horizontally(css("html"))
      }
    }
  })
}

test "the directory's hours aren't cut off on a phone" with scenarios, test_tabs {
  play(() => {
    coordinator = signed_in("coordinator")
    coordinator.send(Server.sample.load())
    tab = coordinator.open_tab("/offices?lang={each("en", "ar")}")
    tab.resize(360, 800)
    expect tab.bounding_boxes(css(".week dd span"))
      .all(it => it.x >= 8.0 and it.x + it.width <= 352.0)
  })
}

test "the links in the top bar fit at every width" with scenarios, test_tabs {
  play(() => {
    tab = signed_in("coordinator").open_tab("/adha?lang={each("en", "ar")}")
    for width in [320, 768, 769, 1023, 1024] {
      tab.resize(width, 800)
      expect (width, tab.overflows_horizontally(css("html, header, nav, nav a"))) == (width, false)
    }
  })
}

test "an unbroken name wraps where the planner says that it has no hours"
    with scenarios, test_tabs {
  play(() => {
    coordinator = with_dates()
    id = coordinator.send(Server.management.add(named("W".repeat(100))))
    tab = coordinator.open_tab("/?offices={id}")
    tab.resize(360, 800)
    expect tab.has_text(css("#obstacle"), "We have no hours for WWW")
    expect not tab.overflows_horizontally(css("html, .answer"))
  })
}

// Whether anything is wider than the screen, or is cut off or spills out of what holds it.
fn overflows(tab: BrowserTab) -> Bool {
  tab.overflows_horizontally(
    css(
      "html, header, .card, dialog, li, main a, h1, h2, p, .list small, [role=option], .office-picker *:not(input, .sr-only)"
    )
  )
}

test "the longest unbroken names wrap on every screen of a phone, in both languages"
    with scenarios, test_tabs {
  set_time_limit(2m)
  play(() => {
    (first, long) = (with_dates(), "W".repeat(100))
    words = Bilingual { english: long, arabic: "ش".repeat(100) }
    open = first.send(Server.management.add(Profile { name: words, location: words }))
    silent = first.send(Server.management.add(named("M".repeat(100))))
    (role, language) = (each(Role.coordinator, Role.editor), each("en", "ar"))
    (user, user_id) = invited("w".repeat(50), role)
    first.send(Server.people.invite(long, "ann@example.com", :editor))
    first.send(Server.management.add_editor(open, user_id))
    holidays = [holiday(1, long, "2027-09-23", "2027-09-23")]
    _ = user.send(saving(open, Schedule { ..night_desk(), holidays }))
    closure = Closure { ..national_day(), reason: long, exempt_ids: [silent] }
    _ = first.send(Server.closures.add(closure))

    tab = user.open_tab("/?lang={language}")
    tab.resize(360, 800)
    tab.type(css("#offices"), "W")
    expect tab.count(css("[role=option]")) == 1 and not overflows(tab)
    for path in [
      "/?offices={open},{silent}",
      "/?offices={open}",
      "/offices",
      "/offices/{open}/hours",
      "/?offices={open}&date=2027-09-23",
      "/offices/closures",
      "/people",
      "/account",
      "/offices/{open}",
    ] {
      tab.visit(path)
      expect (path, overflows(tab)) == (path, false)
    }

    if role is :coordinator {
      tab.click(css("button.danger"))
      expect tab.count(css("dialog")) == 1 and not overflows(tab)
      tab.visit("/offices/closures")
      tab.click(css(".closures button:first-of-type"))
      expect tab.count(css("dialog")) == 1 and not overflows(tab)
    }
  })
}

test "clicking and typing at random breaks no screen" with scenarios, test_tabs {
  set_time_limit(3m)
  play(() => {
    coordinator = with_dates()
    coordinator.send(Server.sample.load())
    id = coordinator.send(Server.offices.list())[0].id
    coordinator.open_tab(
      each("/?offices={id}", "/ramadan", "/offices/{id}/hours", "/adha", "/offices/closures")
    ).run_random_steps(40)
  })
}
