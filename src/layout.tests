// How the screens are laid out, at each width and in both languages. These run in Chromium.
import test_tabs { BrowserTab, css, open_tab }
import server/scenarios
import ../share/calendar { Weekday }
import ../share/ministry { Closure, adha_holiday, national_day }
import ../share/profile { Bilingual, Profile }
import ../share/schedule { Schedule, Shift, all_year, holiday, night_desk, nights_only, shift }
import ./closures
import ./helpers {
  entering_adha, invited, named, office_named, published, saving, signed_in, with_ramadan,
  with_sample,
}
import ./main { play }
import ./management
import ./offices
import ./people
import ./roles { Role }
import ./sample

with scenarios, test_tabs

// ## Whole screens

test "every screen fits a phone, in both languages" {
  set_time_limit(2m)
  play(() => {
    coordinator = with_ramadan()
    _ = coordinator.send(entering_adha(14, 20))
    coordinator.send(Server.sample.load())
    for closure in [national_day(), adha_holiday()] {
      _ = coordinator.send(Server.closures.add(closure))
    }

    id = coordinator.send(Server.offices.list())[0].id
    tab = coordinator.open_tab("/")
    tab.resize(360, 800)
    for language in ["en", "ar"] {
      for date in ["2027-02-08", "2027-05-20"] {
        tab.visit("/?date={date}&offices={id}&lang={language}")
        expect not tab.overflows_horizontally(css("html"))
      }

      for path in [
        "/offices",
        "/offices/{id}",
        "/offices/{id}/hours",
        "/ramadan",
        "/adha",
        "/offices/closures",
        "/people",
      ] {
        tab.visit("{path}?lang={language}")
        expect not tab.overflows_horizontally(css("html"))
      }
    }
  })
}

test "the directory's hours aren't cut off on a phone" {
  play(() => {
    coordinator = signed_in("coordinator")
    coordinator.send(Server.sample.load())
    tab = coordinator.open_tab("/offices?lang={each("en", "ar")}")
    tab.resize(360, 800)
    expect tab.bounding_boxes(css(".week dd span"))
      .all(it => it.x >= 8.0 and it.x + it.width <= 352.0)
  })
}

test "the links in the top bar fit at every width" {
  play(() => {
    tab = signed_in("coordinator").open_tab("/adha?lang={each("en", "ar")}")
    for width in [320, 768, 769, 1023, 1024] {
      tab.resize(width, 800)
      expect (width, tab.overflows_horizontally(css("html, header, nav, nav a"))) == (width, false)
    }
  })
}

test "an unbroken name wraps where the planner says that it has no hours" {
  play(() => {
    coordinator = with_ramadan()
    id = coordinator.send(Server.management.add(named("W".repeat(100))))
    tab = coordinator.open_tab("/?offices={id}")
    tab.resize(360, 800)
    expect tab.has_text(css("#obstacle"), "We have no hours for WWW")
    expect not tab.overflows_horizontally(css("html, .answer"))
  })
}

// Whether anything is wider than the screen, or is cut off or spills out of what holds it.
fn overflows(tab: BrowserTab) -> Bool {
  tab.overflows_horizontally(
    css(
      "html, header, .card, dialog, li, main a, h1, h2, p, .list small, [role=option], .office-picker *:not(input, .sr-only)"
    )
  )
}

test "the longest unbroken names wrap on every screen of a phone, in both languages" {
  set_time_limit(2m)
  play(() => {
    (first, long) = (with_ramadan(), "W".repeat(100))
    words = Bilingual { english: long, arabic: "ش".repeat(100) }
    open = first.send(Server.management.add(Profile { name: words, location: words }))
    silent = first.send(Server.management.add(named("M".repeat(100))))
    (role, language) = (each(Role.coordinator, Role.editor), each("en", "ar"))
    (user, user_id) = invited("w".repeat(50), role)
    first.send(Server.people.invite(long, "ann@example.com", :editor))
    first.send(Server.management.add_editor(open, user_id))
    holidays = [holiday(1, long, "2027-09-23", "2027-09-23")]
    _ = user.send(saving(open, Schedule { ..night_desk(), holidays }))
    closure = Closure { ..national_day(), reason: long, exempt_ids: [silent] }
    _ = first.send(Server.closures.add(closure))

    tab = user.open_tab("/?lang={language}")
    tab.resize(360, 800)
    tab.type(css("#offices"), "W")
    expect tab.count(css("[role=option]")) == 1 and not overflows(tab)
    for path in [
      "/?offices={open},{silent}",
      "/?offices={open}",
      "/offices",
      "/offices/{open}/hours",
      "/?offices={open}&date=2027-09-23",
      "/offices/closures",
      "/people",
      "/account",
      "/offices/{open}",
    ] {
      tab.visit(path)
      expect (path, overflows(tab)) == (path, false)
    }

    if role is :coordinator {
      tab.click(css("button.danger"))
      expect tab.count(css("dialog")) == 1 and not overflows(tab)
      tab.visit("/offices/closures")
      tab.click(css(".closures button:first-of-type"))
      expect tab.count(css("dialog")) == 1 and not overflows(tab)
    }
  })
}

// ## Weekdays and times

// A piece of text that's taller than this, in pixels, has been broken over two lines.
const one_line = 28.0

fn expect_readable_weeks(tab: BrowserTab, width: Int) {
  tab.resize(width, 800)
  holders = css("html, .directory, td, .card, .week, .week dt, .week dd, .week span")
  expect (width, tab.overflows_horizontally(holders)) == (width, false)
  expect tab.bounding_boxes(css(".week dt, .week span:not(.night)")).all(it => it.height < one_line)

  // Each run's times are beside its days or straight below them.
  (days, times) = (tab.bounding_boxes(css(".week dt")), tab.bounding_boxes(css(".week dd")))
  for i, it in days {
    expect not times.any(other => other.overlaps(it))
    expect it.y - 4.0 <= times[i].y <= it.y + it.height + 4.0
  }
}

test "on a phone, no office's weekdays are printed over its times, or cut off" {
  set_time_limit(2m)
  play(() => {
    _ = with_sample()
    _ = published("Help Desk", nights_only())
    tab = open_tab("/offices?lang={each("ar", "en")}")
    for width in [360, 320, 375] { expect_readable_weeks(tab, width) }
  })
}

type Width = Int where 320 <= it <= 1300
type Hour = Int where 0 <= it < 24
data Row { first: Weekday, last: Weekday, opens: Hour, closes: Hour }

// Wednesday and Thursday have the longest names in Arabic, and "midnight" is the longest time.
fn widest_rows() -> List<Shift> {
  [
    shift(1, "10:00", "00:00", days: [:wednesday, :thursday]),
    shift(2, "22:30", "10:00", days: [:sunday, :monday]),
  ]
}

fn expect_readable_screens(rows: List<Shift>, widths: [Int], language: Str) {
  _ = with_sample()
  id = published("Help Desk", all_year(rows))
  for path in ["/offices", "/offices/{id}"] {
    tab = open_tab("{path}?lang={language}")
    for width in widths { expect_readable_weeks(tab, width) }
  }
}

test "any hours can be read at any width, in the directory and on the office's page" (
  row: Row,
  widths: [Width; 4],
  is_arabic: Bool,
) {
  set_time_limit(3m)
  days = Weekday.all.filter(it => it == row.first or Int(row.first) < Int(it) <= Int(row.last))
  hours = shift(1, "{row.opens.zero_pad(2)}:30", "{row.closes.zero_pad(2)}:00", days: days)
  play(() => {
    expect_readable_screens([hours], widths.map(it => Int(it)), if is_arabic { "ar" } else { "en" })
  })
}

test "the widest hours can be read on each side of every change of layout" {
  set_time_limit(3m)
  widths = [320, 352, 353, 480, 481, 768, 769, 1024, 1152, 1153]
  play(() => expect_readable_screens(widest_rows(), widths, each("ar", "en")))
}

test "no weekday is broken in the hours form or the calendar, on the narrowest phone" {
  play(() => {
    language = each("ar", "en")
    tab = with_sample().open_tab("/?lang={language}")
    tab.resize(320, 800)
    expect tab.bounding_boxes(css(".weekdays span")).all(it => it.height < one_line)
    tab.visit("/offices/{office_named("Licensing")}/hours?lang={language}")
    expect tab.bounding_boxes(css(".weekdays label")).all(it => it.height < one_line + 14.0)
    expect not tab.overflows_horizontally(css("html, .weekdays, .weekdays label"))
  })
}
