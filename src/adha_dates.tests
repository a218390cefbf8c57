import calls { ExportCall }
import server/scenarios { TestClient, anonymous, kill, start }
import ../share/adha { in_may, may }
import ./account { signed_in }
import ./dates { confirming, entering, this_year, with_dates }
import ./main { at_once, go_to_ninth_of_january, play }
import ./people { invited }

with scenarios

pub fn this_adha() -> AdhaYear { anonymous().send(Server.adha_dates.of_year(1448)) }

// Each day here is one of May 2027.
pub fn entering_adha(earliest: Int, latest: Int) -> ExportCall<PossibleDays?> {
  days = PossibleDays {
    earliest: calendar.date_of(may(earliest)),
    latest: calendar.date_of(may(latest)),
  }

  Server.adha_dates.enter(1448, Edit.of(this_adha().possible, some(days)))
}

pub fn confirming_adha(day: Int) -> ExportCall<()> {
  Server.adha_dates.confirm(Seen.of(this_adha().revision), may(day))
}

pub fn taking_adha_back() -> ExportCall<()> {
  Server.adha_dates.take_back(Seen.of(this_adha().revision))
}

// Returns the coordinator, who has entered 16 or 17 May.
pub fn with_adha() -> TestClient {
  coordinator = signed_in("coordinator")
  _ = coordinator.send(entering_adha(16, 17))
  coordinator
}

test "a day is confirmed and corrected with no Ramadan, and a restart keeps it and its history" {
  play(() => {
    go_to_ninth_of_january()
    coordinator = with_adha()
    _ = coordinator.send(entering_adha(16, 17))  // Saving them as they are isn't a change.
    coordinator.send(confirming_adha(16))
    expect coordinator.send(entering_adha(17, 18)) fails e
      and e.message.contains("leave out a confirmed date")
    coordinator.send(taking_adha_back())
    coordinator.send(confirming_adha(17))
    kill()
    start([])
    expect this_adha().adha == Adha { ..in_may(), confirmed: may(17) }
    expect this_adha().newest_first.map(change => change.event)
      == [:confirmed(may(17)), :taken_back, :confirmed(may(16)), :entered(in_may().possible)]
    expect this_year().ramadan is none and this_year().newest_first.is_empty()
    expect anonymous().send(Server.adha_dates.of_year(1449)).newest_first.is_empty()
  })
}

test "a change to Ramadan's dates or to Eid al-Adha's doesn't make the other's screen stale" {
  play(() => {
    (coordinator, _) = (with_dates(), with_adha())
    attempts = [confirming(:first, "2027-02-08"), confirming_adha(16)]
    first = each(0, 1)
    coordinator.send(attempts[first])
    coordinator.send(attempts[1 - first])
    expect this_year().newest_first.size == 2 and this_adha().newest_first.size == 2
  })
}

test "possible days are accepted just when they're in order, and within 3 days of 17 May" {
  for earliest in 12..=22 {
    for latest in 12..=22 {
      typed = PossibleDays {
        earliest: calendar.date_of(may(earliest)),
        latest: calendar.date_of(may(latest)),
      }

      expect (checked(1448, typed, none) succeeds) == (14 <= earliest <= latest <= 20)
    }
  }
}

test "neither an editor nor a visitor can enter, confirm or take back Eid al-Adha's day" {
  play(() => {
    coordinator = with_adha()
    if each(true, false) { coordinator.send(confirming_adha(16)) }
    (caller, kind) = if each(true, false) {
      (invited("ann").0, calls.CallErrorKind.forbidden)
    } else {
      (anonymous(), calls.CallErrorKind.signed_out)
    }

    before = this_adha()
    expect caller.send(entering_adha(15, 17)) fails e and e.kind == kind
    expect caller.send(confirming_adha(17)) fails e and e.kind == kind
    expect caller.send(taking_adha_back()) fails e and e.kind == kind
    expect this_adha() == before
  })
}

test "a confirmation that's impossible or late is refused, with the reason" {
  play(() => {
    coordinator = signed_in("coordinator")
    expect coordinator.send(confirming_adha(16)) fails e
      and e.message.contains("Enter the possible")
    _ = with_adha()
    expect coordinator.send(taking_adha_back()) fails e and e.message.contains("Nothing has been")
    expect coordinator.send(confirming_adha(18)) fails e
      and e.message.contains("remaining possible")
    late = confirming_adha(17)
    coordinator.send(confirming_adha(17))
    expect coordinator.send(confirming_adha(16)) fails e and e.message.contains("confirmed already")
    coordinator.send(taking_adha_back())
    expect coordinator.send(late) fails e and e.message.contains("have changed since you saw them")
    expect this_adha().adha == in_may()
  })
}

test "of two coordinators who confirm different days of Eid al-Adha at once, one succeeds" {
  play(() => {
    callers = [with_adha(), invited("bo", :coordinator).0]
    attempts = [confirming_adha(16), confirming_adha(17)]
    statuses = at_once(2, i => callers[i].post_call(attempts[i]).status())
    expect statuses.count(status => status == 200) == 1
    expect this_adha().adha?.confirmed == may(if statuses[0] == 200 { 16 } else { 17 })
  })
}
