import calls { ExportCall }
import tasks
import server/scenarios { TestClient, anonymous, kill, start }
import ../share/calendar { on }
import ../share/ramadan { begun, unconfirmed }
import ./account { signed_in }
import ./main { play }
import ./people { invited }

with scenarios

// Each pair is an earliest and a latest date, in 2027.
fn possible(first: (Str, Str), last: (Str, Str)) -> PossibleDates {
  PossibleDates {
    earliest_first: calendar.date_of(on("2027-{first.0}")),
    latest_first: calendar.date_of(on("2027-{first.1}")),
    earliest_last: calendar.date_of(on("2027-{last.0}")),
    latest_last: calendar.date_of(on("2027-{last.1}")),
  }
}

fn usual_dates() -> PossibleDates { possible(("02-08", "02-09"), ("03-08", "03-10")) }

pub fn this_year() -> Year { anonymous().send(Server.dates.of_year(none)) }

pub fn entering(dates: PossibleDates = usual_dates()) -> ExportCall<PossibleDates?> {
  Server.dates.enter(1448, Edit.of(this_year().possible, some(dates)))
}

pub fn confirming(end: End, date: Str) -> ExportCall<()> {
  Server.dates.confirm(Seen.of(this_year().revision), end, on(date))
}

pub fn taking_back() -> ExportCall<()> { Server.dates.take_back(Seen.of(this_year().revision)) }

// Returns the coordinator, who has entered the dates that `unconfirmed` has.
pub fn with_dates() -> TestClient {
  coordinator = signed_in("coordinator")
  _ = coordinator.send(entering())
  coordinator
}

test "dates are entered, confirmed and corrected, and a restart keeps them and their history" {
  play(() => {
    coordinator = with_dates()
    expect this_year().ramadan == unconfirmed()
    _ = coordinator.send(entering())  // Saving them as they are isn't a change.
    coordinator.send(confirming(:first, "2027-02-09"))
    coordinator.send(taking_back())
    coordinator.send(confirming(:first, "2027-02-08"))
    kill()
    start([])
    expect this_year().ramadan == begun("2027-02-08")
    expect this_year().newest_first.map(change => change.event) == [
      :confirmed(:first, on("2027-02-08")),
      :taken_back(:first),
      :confirmed(:first, on("2027-02-09")),
      :entered(unconfirmed().first, unconfirmed().last),
    ]
  })
}

test "neither an editor nor a visitor can enter, confirm or take back a date" {
  play(() => {
    with_dates().send(confirming(:first, "2027-02-08"))
    (caller, kind) = if each(true, false) {
      (invited("ann").0, calls.CallErrorKind.forbidden)
    } else {
      (anonymous(), calls.CallErrorKind.signed_out)
    }

    expect caller.send(entering()) fails e and e.kind == kind
    expect caller.send(confirming(:last, "2027-03-09")) fails e and e.kind == kind
    expect caller.send(taking_back()) fails e and e.kind == kind
    expect this_year().ramadan == begun("2027-02-08")
  })
}

test "dates that can't be Ramadan's are refused, with the reason" {
  play(() => {
    coordinator = with_dates()
    coordinator.send(confirming(:first, "2027-02-09"))
    for (dates, reason) in [
      (possible(("02-09", "02-08"), ("03-08", "03-10")), "before the earliest"),
      (possible(("02-08", "02-09"), ("03-10", "03-08")), "before the earliest"),
      (possible(("01-08", "01-09"), ("02-05", "02-07")), "within 3 days"),
      (possible(("02-08", "02-09"), ("03-07", "03-10")), "29 or 30 days"),
      (possible(("02-07", "02-09"), ("03-09", "03-10")), "29 or 30 days"),
      (possible(("02-07", "02-08"), ("03-07", "03-09")), "leave out a confirmed date"),
    ] {
      expect coordinator.send(entering(dates)) fails e and e.message.contains(reason)
    }

    expect this_year().ramadan == begun("2027-02-09")
  })
}

test "a confirmation that's out of turn or impossible is refused, with the reason" {
  play(() => {
    coordinator = signed_in("coordinator")
    expect is_refused(coordinator, confirming(:first, "2027-02-08"), "Enter the possible dates")
    _ = coordinator.send(entering())
    expect is_refused(coordinator, taking_back(), "Nothing has been confirmed")
    expect is_refused(coordinator, confirming(:last, "2027-03-09"), "the first day before the last")
    expect is_refused(coordinator, confirming(:first, "2027-02-10"), "remaining possible dates")
    coordinator.send(confirming(:first, "2027-02-09"))
    expect is_refused(coordinator, confirming(:first, "2027-02-08"), "confirmed already")
    expect is_refused(coordinator, confirming(:last, "2027-03-08"), "remaining possible dates")
  })
}

fn is_refused(caller: TestClient, call: ExportCall<()>, reason: Str) -> Bool {
  caller.send(call) fails e and e.message.contains(reason)
}

test "a late confirmation doesn't undo a newer correction" {
  play(() => {
    coordinator = with_dates()
    late = confirming(:first, "2027-02-09")
    coordinator.send(confirming(:first, "2027-02-09"))
    coordinator.send(taking_back())
    expect is_refused(coordinator, late, "have changed since you saw them")
  })
}

test "of two coordinators who confirm different days at once, exactly one succeeds" {
  play(() => {
    simulate(only: [], () => {
      callers = [with_dates(), invited("bo", :coordinator).0]
      days = ["2027-02-08", "2027-02-09"]
      attempts = days.map(day => confirming(:first, day))
      replies = tasks.map_index(2, i => callers[i].post_call(attempts[i]))
      expect replies.count(reply => reply.status() == 200) == 1
      winner = if replies[0].status() == 200 { 0 } else { 1 }
      expect this_year().ramadan == begun(days[winner])
    })
  })
}

test "a confirmation is saved once, even if the server crashes or its disk fails" {
  play(() => {
    same_call = with_dates().with_header("idempotency-key", "first-day")
    attempt = confirming(:first, "2027-02-08")
    _ = simulate(() => same_call.post_call(attempt))
    same_call.send(attempt)
    expect this_year().ramadan == begun("2027-02-08") and this_year().newest_first.size == 2
  })
}
