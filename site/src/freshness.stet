// Whether a screen's "open now" lines are still up to date. Each reply says when the server worked
// it out, so while they're followed a new one comes about every 5 seconds. This goes by how long
// ago the latest came, and never compares the device's clock with the server's.
import tab

pub type Freshness =
  | unwatched  // as the server draws it, before the script has started
  | current
  | rechecking  // old, but the page has only just been able to ask again
  | out_of_date

// This is under two minutes, since a reply takes a moment to come, and its age to be noticed.
const lifetime = 115s

// How long a reply may be awaited after Back, or once the tab is shown or the device wakes. It
// counts from the last reply, so it has to be longer than the gap between two.
const seconds_to_recheck = 10

// The latest reply's time, and when it came by each of the device's clocks. The wall clock can be
// put back, and the steady one may stop while the device sleeps.
data Arrival { as_of: Moment, wall: Moment, steady: MonotonicTime }

// These outlast a screen, since Back shows its old reply again.
var latest: Arrival? = none
var seconds_unanswered = 0

pub helper watch(as_of: Moment) {
  pub var freshness = judge(as_of)
  var previous = as_of

  // Going by `previous` as well lets the page recover if the server's clock is put back.
  task note_arrival {
    restart on as_of

    is_known = @latest is some(it) and as_of <= it.as_of
    if not is_known or as_of > @previous {
      @latest = Arrival { as_of, wall: Clock.now(), steady: Clock.monotonic() }
      @seconds_unanswered = 0
    }

    @previous = as_of
  }

  task keep_judging {
    restart on as_of, @latest, tab.visible

    loop {
      @freshness = judge(as_of)
      await sleep(1s)
      if tab.visible { @seconds_unanswered += 1 }
    }
  }
}

fn judge(as_of: Moment) -> Freshness {
  arrival = @latest else return :unwatched
  if as_of > arrival.as_of { return :current }
  waited = max(Clock.now() - arrival.wall, Clock.monotonic() - arrival.steady)
  if arrival.as_of - as_of + waited < lifetime { return :current }
  if tab.online and @seconds_unanswered < seconds_to_recheck { :rechecking } else { :out_of_date }
}
