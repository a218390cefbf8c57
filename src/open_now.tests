// Every time here is Riyadh's, in 2027, and is written as in "01-10 07:59".
import ../share/adha { in_may }
import ../share/calendar { Weekday, on }
import ../share/ministry { Closure, adha_holiday, dated }
import ../share/ramadan { Ramadan, begun, outcome, unconfirmed }
import ../share/schedule { EidClosure, Schedule, Shift, shift }
import ../share/spans { clock }
import ./offices { holiday }
import ./state { Hours }

fn permits() -> Schedule {
  Schedule {
    ordinary: [shift(1, "08:00", "12:00"), shift(2, "12:00", "14:00")],
    ramadan: [shift(3, "10:00", "15:00")],
    eid: EidClosure { from_ramadan_day: 25, through_shawwal_day: 5 },
  }
}

fn help_desk() -> Schedule { all_year(shift(1, "21:00", "01:00", days: Weekday.all)) }

fn all_year(row: Shift) -> Schedule {
  Schedule { ordinary: [row], ramadan: [Shift { ..row, id: 0 }], eid: none }
}

fn whole_days(days: List<Weekday>) -> Schedule { all_year(shift(1, "00:00", "00:00", days: days)) }

fn confirmed() -> Ramadan {
  Ramadan { ..unconfirmed(), confirmed: :both(outcome("2027-02-08", "2027-03-08")) }
}

// A ministry with one office, whose id is "office".
fn with_office(schedule: Schedule, dates: Ramadan? = confirmed()) -> State {
  var db = State {}
  db.hours.put("office", Hours { schedule, saved_at: Moment.epoch() })
  if dates is some(entered) { db.ramadans.put(1448, entered) }
  db
}

fn closing(date: Str, exempt_ids: List<Text> = []) -> Closure {
  Closure { reason: "Storm", period: dated("2027-{date}", "2027-{date}"), exempt_ids }
}

fn at(time: Str) -> When {
  (date, some(rest)) = time.cut(' ') else panic("not a date and a time")
  When { day: on("2027-{date}"), minute: clock(rest).ms_since_midnight() / 60_000 }
}

fn moment_of(when: When) -> Moment {
  calendar.date_of(when.day).start_of_day() + 1m * when.minute - 3h
}

fn status_at(db: State, time: Str) -> Status {
  (one(db, moment_of(at(time)), "office") else panic("no line")).status
}

test "an office is open at its opening minute, through rows that touch, and not at its closing one" {
  db = with_office(permits())
  expect status_at(db, "01-10 07:59") == :opens(at("01-10 08:00"))
  expect status_at(db, each("01-10 08:00", "01-10 13:59")) == :open_until(at("01-10 14:00"))
  expect status_at(db, "01-10 14:00") == :opens(at("01-11 08:00"))
}

test "a closure of the ministry puts the opening off, unless the office is exempt" {
  var db = with_office(permits())
  expect status_at(db, "01-14 14:00") == :opens(at("01-17 08:00"))
  db.closures.put("storm", closing("01-17"))
  expect status_at(db, "01-14 14:00") == :opens(at("01-18 08:00"))
  db.closures.put("storm", closing("01-17", exempt_ids: ["office"]))
  expect status_at(db, "01-14 14:00") == :opens(at("01-17 08:00"))
}

test "a night runs past midnight, unless the next day is closed" {
  var db = with_office(help_desk())
  for time in ["01-10 22:00", "01-11 00:30"] {
    expect status_at(db, time) == :open_until(at("01-11 01:00"))
  }

  db.closures.put("storm", closing("01-11"))
  expect status_at(db, "01-10 22:00") == :open_until(at("01-11 00:00"))
  expect status_at(db, "01-11 00:30") == :opens(at("01-12 21:00"))
}

test "Ramadan's hours count, and so does the closure for Eid al-Fitr" {
  db = with_office(permits())
  expect status_at(db, "02-10 09:00") == :opens(at("02-10 10:00"))
  expect status_at(db, "02-10 14:30") == :open_until(at("02-10 15:00"))
  expect status_at(db, "03-03 15:00") == :opens(at("03-14 08:00"))
}

test "a night that overlaps a row of the other kind counts as one with it" {
  db = with_office(Schedule { ..help_desk(), ramadan: [shift(2, "00:30", "03:00")] })
  expect status_at(db, "02-07 22:00") == :open_until(at("02-08 03:00"))
}

test "an opening is given up to 60 days after today, even across dates that are missing" {
  holidays = [holiday(1, "Moving", "2027-01-10", "2027-03-31")]
  db = with_office(Schedule { ..permits(), holidays }, dates: each(some(confirmed()), none))
  expect status_at(db, "01-30 23:59") == :closed
  expect status_at(db, "01-31 00:00") == :opens(at("04-01 08:00"))
}

test "a closing is given up to 24 hours ahead" {
  expect status_at(with_office(whole_days(Weekday.all)), "01-10 12:00") == :open
  db = with_office(whole_days([:sunday, :monday]))
  expect status_at(db, each("01-10 12:00", "01-10 23:59")) == :open
  expect status_at(db, each("01-11 00:00", "01-11 12:00")) == :open_until(at("01-12 00:00"))

  ordinary = [
    shift(1, "00:00", "00:00", days: [:sunday]),
    shift(2, "00:00", "12:00", days: [:monday]),
  ]
  until_noon = with_office(Schedule { ordinary, ramadan: [], eid: none })
  expect status_at(until_noon, "01-10 11:59") == :open
  expect status_at(until_noon, "01-10 12:00") == :open_until(at("01-11 12:00"))
}

test "an office with no published hours has no line, and one with no rows is closed" {
  db = with_office(Schedule { ordinary: [], ramadan: [], eid: none })
  now = moment_of(at("01-10 12:00"))
  expect one(db, now, "other") is none
  expect list(db, now) == [Line { id: "office", today: on("2027-01-10"), status: :closed }]
}

// ## While dates are unconfirmed or missing

test "until Ramadan's first day is confirmed, only what holds either way is said outright" {
  db = with_office(permits(), dates: unconfirmed())
  for time in ["02-07 14:00", "02-08 07:59"] {
    expect status_at(db, time) == :opens_by(at("02-08 10:00"))
  }

  expect status_at(db, "02-08 08:00") == :open_if(:falls_on(:first, [on("2027-02-09")]))
  expect status_at(db, "02-08 10:00") == :open_until_at_least(at("02-08 14:00"))
  expect status_at(db, "02-08 14:00") == :open_if(:falls_on(:first, [on("2027-02-08")]))
  expect status_at(db, "02-08 15:00") == :opens(at("02-09 10:00"))
}

test "the opening after either Eid waits on its announcement" {
  var db = with_office(permits(), dates: begun("2027-02-08"))
  expect status_at(db, "03-03 15:00") == :opens_by(at("03-15 08:00"))

  db.adhas.put(1448, in_may())
  db.closures.put("hajj", adha_holiday())
  expect status_at(db, "05-11 09:00") == :open_if(:adha_on([on("2027-05-17")]))
  expect status_at(db, "05-11 14:00") == :opens(at("05-23 08:00"))
}

test "no opening is given for an office whose only times depend on the announcement" {
  only_mondays = Schedule {
    ordinary: [],
    ramadan: [shift(1, "10:00", "15:00", days: [:monday])],
    eid: none,
  }

  holidays = [holiday(1, "Moving", "2027-02-09", "2027-03-31")]
  db = with_office(Schedule { ..only_mondays, holidays }, dates: unconfirmed())
  expect status_at(db, "02-01 12:00") == :opening_unknown
}

// With no dates, nothing is promised from 5 February to 27 March, or from 5 to 30 May.
test "while dates are missing, an office is never open, and is closed only if it would be anyway" {
  db = with_office(permits(), dates: none)
  expect status_at(db, "02-04 13:00") == :open_until(at("02-04 14:00"))
  expect status_at(db, each("02-04 14:00", "02-15 03:00", "05-04 14:00")) == :opening_unknown
  expect status_at(db, each("02-15 11:00", "05-17 11:00")) == :unknown
  expect status_at(db, "03-26 11:00") == :opens(at("03-28 08:00"))
}

test "a night that runs into or out of the days with missing dates isn't cut short or promised" {
  db = with_office(help_desk(), dates: none)
  expect status_at(db, "02-04 22:00") == :open_until_at_least(at("02-05 00:00"))
  expect status_at(db, each("03-28 00:30", "05-31 00:30")) == :unknown
  expect status_at(db, "03-28 01:00") == :opens(at("03-28 21:00"))
}

test "nothing is said after the years that are covered" {
  last = When { day: calendar.latest_day + 1, minute: 0 }
  expect one(with_office(permits()), moment_of(last), "office")?.status == :unknown
}
