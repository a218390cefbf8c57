// How weekdays and times are laid out. These run in Chromium.
import test_tabs { BrowserTab, css, open_tab }
import server/scenarios
import ../share/calendar { Weekday }
import ../share/schedule { Schedule, Shift, all_year, nights_only, shift }
import ./helpers { office_named, published, with_sample }
import ./main { play }

with scenarios, test_tabs

// A piece of text that's taller than this, in pixels, has been broken over two lines.
const one_line = 28.0

fn expect_readable_weeks(tab: BrowserTab, width: Int) {
  tab.resize(width, 800)
  holders = css("html, .directory, td, .card, .week, .week dt, .week dd, .week span")
  expect (width, tab.overflows_horizontally(holders)) == (width, false)
  expect tab.bounding_boxes(css(".week dt, .week span:not(.night)")).all(it => it.height < one_line)

  // Each run's times are beside its days or straight below them.
  (days, times) = (tab.bounding_boxes(css(".week dt")), tab.bounding_boxes(css(".week dd")))
  for i, it in days {
    expect not times.any(other => other.overlaps(it))
    expect it.y - 4.0 <= times[i].y <= it.y + it.height + 4.0
  }
}

test "on a phone, no office's weekdays are printed over its times, or cut off" {
  set_time_limit(2m)
  play(() => {
    _ = with_sample()
    _ = published("Help Desk", nights_only())
    tab = open_tab("/offices?lang={each("ar", "en")}")
    for width in [360, 320, 375] { expect_readable_weeks(tab, width) }
  })
}

type Width = Int where 320 <= it <= 1300
type Hour = Int where 0 <= it < 24
data Row { first: Weekday, last: Weekday, opens: Hour, closes: Hour }

// Wednesday and Thursday have the longest names in Arabic, and "midnight" is the longest time.
fn widest_rows() -> List<Shift> {
  [
    shift(1, "10:00", "00:00", days: [:wednesday, :thursday]),
    shift(2, "22:30", "10:00", days: [:sunday, :monday]),
  ]
}

fn expect_readable_screens(rows: List<Shift>, widths: [Int], language: Str) {
  _ = with_sample()
  id = published("Help Desk", all_year(rows))
  for path in ["/offices", "/offices/{id}"] {
    tab = open_tab("{path}?lang={language}")
    for width in widths { expect_readable_weeks(tab, width) }
  }
}

test "any hours can be read at any width, in the directory and on the office's page" (
  row: Row,
  widths: [Width; 4],
  is_arabic: Bool,
) {
  set_time_limit(3m)
  days = Weekday.all.filter(it => it == row.first or Int(row.first) < Int(it) <= Int(row.last))
  hours = shift(1, "{row.opens.zero_pad(2)}:30", "{row.closes.zero_pad(2)}:00", days: days)
  play(() => {
    expect_readable_screens([hours], widths.map(it => Int(it)), if is_arabic { "ar" } else { "en" })
  })
}

test "the widest hours can be read on each side of every change of layout" {
  set_time_limit(3m)
  widths = [320, 352, 353, 480, 481, 768, 769, 1024, 1152, 1153]
  play(() => expect_readable_screens(widest_rows(), widths, each("ar", "en")))
}

test "no weekday is broken in the hours form or the calendar, on the narrowest phone" {
  play(() => {
    language = each("ar", "en")
    tab = with_sample().open_tab("/?lang={language}")
    tab.resize(320, 800)
    expect tab.bounding_boxes(css(".weekdays span")).all(it => it.height < one_line)
    tab.visit("/offices/{office_named("Licensing")}/hours?lang={language}")
    expect tab.bounding_boxes(css(".weekdays label")).all(it => it.height < one_line + 14.0)
    expect not tab.overflows_horizontally(css("html, .weekdays, .weekdays label"))
  })
}
