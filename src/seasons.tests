import ../share/calendar { Range, on }
import ../share/ramadan { Ramadan, unconfirmed }

fn adha_year(day: Day) -> HijriYear? { of(State {}, day)?.adha_year }

test "the Eid al-Adha moves on once the night after its longest closure is over" {
  expect adha_year(on(each("2027-01-09", "2027-03-28", "2027-05-17", "2027-05-31"))) == 1448
  expect adha_year(on("2027-06-01")) == 1449 and adha_year(calendar.earliest_day) == 1400
  expect adha_year(each(calendar.earliest_day - 1, calendar.latest_day + 1)) is none
}

test "the Ramadan only stays for that night if its dates allow a closure that late" {
  var db = State {}
  expect of(db, on("2027-03-28"))?.ramadan_year == 1449
  db.ramadans.put(1448, unconfirmed())
  expect of(db, on("2027-03-28"))?.ramadan_year == 1449

  first = Range { earliest: on("2027-02-11"), latest: on("2027-02-11") }
  last = Range { earliest: on("2027-03-11"), latest: on("2027-03-12") }
  db.ramadans.put(1448, Ramadan { year: 1448, first, last })
  expect of(db, on("2027-03-28"))?.ramadan_year == 1448
  expect of(db, on("2027-03-29"))?.ramadan_year == 1449
}
