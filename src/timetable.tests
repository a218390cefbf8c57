// How weekdays and times are laid out. These run in Chromium.
import test_tabs { BrowserTab, css, open_tab }
import server/scenarios
import ../share/calendar { Weekday }
import ../share/schedule { Schedule, Shift, shift }
import ./main { play }
import ./offices { published }
import ./sample { with_sample }

with scenarios, test_tabs

// A piece of text that's taller than this, in pixels, has been broken over two lines.
const one_line = 28.0

fn expect_readable_weeks(tab: BrowserTab, width: Int) {
  tab.resize(width, 800)
  holders = css("html, .directory, td, .card, .week, .week dt, .week dd, .week span")
  expect (width, tab.overflows_horizontally(holders)) == (width, false)
  expect tab.bounding_boxes(css(".week dt, .week span:not(.night)")).all(it => it.height < one_line)

  // Each run's times are beside its days or straight below them.
  (days, times) = (tab.bounding_boxes(css(".week dt")), tab.bounding_boxes(css(".week dd")))
  for i, it in days {
    expect not times.any(other => other.overlaps(it))
    expect it.y - 4.0 <= times[i].y <= it.y + it.height + 4.0
  }
}

fn all_year(rows: List<Shift>) -> Schedule {
  Schedule { ordinary: rows, ramadan: rows.map(it => Shift { ..it, id: it.id + 100 }), eid: none }
}

test "on a phone, no office's weekdays are printed over its times, or cut off" {
  set_time_limit(2m)
  play(() => {
    _ = with_sample()
    _ = published("Help Desk", all_year([shift(1, "21:00", "01:00", days: Weekday.all)]))
    tab = open_tab("/offices?lang={each("ar", "en")}")
    for width in [360, 320, 375] { expect_readable_weeks(tab, width) }
  })
}
