// Hours that run past midnight, as visitors are told of them.
import server/scenarios
import ../share/calendar { on }
import ../share/schedule { night_desk }
import ../share/spans { written }
import ./dates { confirming, taking_back, with_dates }
import ./main { go_back_to_january, play }
import ./offices { holiday, published }
import ./visits { plan_for, times }

with scenarios

// Returns a visit to the night desk alone, which is also closed on Monday 22 February.
fn night_visit() -> List<Text> {
  go_back_to_january()
  holidays = [holiday(3, "Founding Day", "2027-02-22", "2027-02-22")]
  [published("Night", Schedule { ..night_desk(), holidays })]
}

// Each set of dependent times, with the months that allow it.
fn branches(date: Str, ids: List<Text>) -> List<(Text, List<Outcome>)> {
  plan_for(date, ids).together.branches.map(it => (written(it.spans), copy it.outcomes))
}

fn months_ending(lasts: [Str]) -> List<Outcome> {
  ramadan.unconfirmed().outcomes().filter(month => lasts.any(last => on(last) == month.last))
}

test "an hour after midnight needs the evening before to be in Ramadan" {
  play(() => {
    (ids, coordinator) = (night_visit(), with_dates())
    expect times("2027-02-08", ids) == ("", "08:00-14:00 21:00-24:00")
    expect times("2027-02-09", ids) == ("21:00-24:00", "00:00-01:00")
    expect branches("2027-02-09", ids) == [("00:00-01:00", ramadan.begun("2027-02-08").outcomes())]

    coordinator.send(confirming(:first, "2027-02-08"))
    expect times("2027-02-09", ids) == ("00:00-01:00 21:00-24:00", "")
    coordinator.send(taking_back())
    coordinator.send(confirming(:first, "2027-02-09"))
    expect times("2027-02-09", ids) == ("21:00-24:00", "")
  })
}

test "a night follows the weekday that it opens on, and a closure of either day" {
  play(() => {
    (ids, _) = (night_visit(), with_dates())
    expect times("2027-02-12", ids) == ("00:00-01:00", "")  // Friday
    expect times("2027-02-14", ids) == ("21:00-24:00", "")  // Sunday
    expect times("2027-02-22", ids) == ("", "")
    expect times("2027-02-23", ids) == ("21:00-24:00", "")
  })
}

test "Ramadan's last night runs into Eid, unless the office closes for it" {
  play(() => {
    (ids, _) = (night_visit(), with_dates())
    late = months_ending(["2027-03-09", "2027-03-10"])
    expect times("2027-03-09", ids).0 == ""
    expect branches("2027-03-09", ids) == [("00:00-01:00 21:00-24:00", late)]

    through_eid = [published("Open", Schedule { ..night_desk(), eid: none })]
    expect times("2027-03-09", through_eid).0 == "00:00-01:00"
    expect branches("2027-03-09", through_eid)
      == [("08:00-14:00", months_ending(["2027-03-08"])), ("21:00-24:00", late)]
  })
}
