// What the scenes in several files share.
import time
import server/scenarios { wait }

// ## The clock

// Every time here is Riyadh's, and is written as in "2027-01-10 07:59".
pub fn in_riyadh(when: Str) -> Moment {
  time.parse("{when.replace(" ", "T")}:00+03:00") else panic("not a date and a time")
}

// Jumps forward or back, and runs no timer on the way. To go back, call it before anyone signs in.
pub fn set_clock(when: Str) {
  scenarios.move_clock(in_riyadh(when) - Clock.now())
  wait(1100ms)  // The server shares a followed query's reply for up to a second.
}

// Lets the time pass, so that whatever is due on the way happens.
pub fn wait_until(when: Str) { wait(in_riyadh(when) - Clock.now()) }
