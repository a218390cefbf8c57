// The time in Riyadh, kept up to date.
import ../../share/calendar

var now = Clock.now()

task tick {
  loop {
    await sleep(30s)
    @now = Clock.now()
  }
}

pub live today = calendar.riyadh_day(@now)
pub live minute = calendar.riyadh_minute(@now)
