import ./calendar { on, workweek }
import ./ramadan { outcome }
import ./spans { clock, written }

pub fn shift(id: Int, opens: Str, closes: Str, days: List<Weekday> = workweek) -> Shift {
  Shift { id, days, opens: clock(opens), closes: clock(closes) }
}

pub fn holiday(id: Int, reason: Str, from: Str, through: Str) -> Holiday {
  Holiday { id, reason, from: calendar.date_of(on(from)), through: calendar.date_of(on(through)) }
}

// The same rows in Ramadan and out of it, with no closure.
pub fn all_year(rows: List<Shift>) -> Schedule {
  Schedule { ordinary: rows, ramadan: rows.map(it => Shift { ..it, id: it.id + 100 }), eid: none }
}

// It's closed from 25 Ramadan through 5 Shawwal.
pub fn civil_service() -> Schedule {
  Schedule {
    ordinary: [shift(1, "07:30", "14:30")],
    ramadan: [shift(2, "10:00", "15:00")],
    eid: FitrClosure { from_ramadan_day: 25, through_shawwal_day: 5 },
  }
}

// It has a break at noon, opens on Ramadan's evenings, and is closed for three days of Eid.
pub fn service_desk() -> Schedule {
  Schedule {
    ordinary: [shift(1, "08:00", "12:00"), shift(2, "13:00", "16:00")],
    ramadan: [shift(3, "11:00", "16:00"), shift(4, "21:00", "00:00")],
    eid: FitrClosure { through_shawwal_day: 3 },
  }
}

// It stays open past midnight in Ramadan, and is closed for three days of Eid.
pub fn night_desk() -> Schedule {
  Schedule {
    ordinary: [shift(1, "08:00", "14:00")],
    ramadan: [shift(2, "21:00", "01:00")],
    eid: FitrClosure { through_shawwal_day: 3 },
  }
}

// Its ordinary day is two rows that touch.
pub fn split_at_noon() -> Schedule {
  Schedule {
    ordinary: [shift(1, "08:00", "12:00"), shift(2, "12:00", "14:00")],
    ramadan: [shift(3, "10:00", "15:00")],
    eid: FitrClosure { from_ramadan_day: 25, through_shawwal_day: 5 },
  }
}

pub fn nights_only() -> Schedule { all_year([shift(1, "21:00", "01:00", days: Weekday.all)]) }

// It's open on every day of the week, except in Ramadan.
pub fn days_and_nights() -> Schedule {
  days = Weekday.all
  ordinary = [shift(1, "08:00", "14:00", days: days), shift(2, "21:00", "01:00", days: days)]
  Schedule { ordinary, ramadan: [], eid: none }
}

pub fn closed_for_adha() -> Schedule {
  adha = AdhaClosure { from_day: 9, through_day: 12 }
  Schedule { ordinary: [shift(1, "08:00", "14:00")], ramadan: [], eid: none, adha }
}

// Ramadan runs for 29 days here, from Monday 8 February to Monday 8 March. Eid al-Adha is on Sunday
// 16 May.
fn hours_of(schedule: Schedule, date: Str) -> Text {
  year = YearOutcome { ramadan: outcome("2027-02-08", "2027-03-08"), adha: on("2027-05-16") }
  written(schedule.hours(on(date), year))
}

test "Ramadan hours run from its first day through its last" {
  expect hours_of(service_desk(), "2027-02-07") == "08:00-12:00 13:00-16:00"
  expect hours_of(service_desk(), each("2027-02-08", "2027-03-08")) == "11:00-16:00 21:00-24:00"
  expect hours_of(service_desk(), each("2027-02-12", "2027-02-13")) == ""  // the weekend
  expect hours_of(Schedule { ..service_desk(), eid: none }, "2027-03-09")
    == "08:00-12:00 13:00-16:00"
}

test "the Eid closure includes both of its ends" {
  expect hours_of(civil_service(), "2027-03-03") == "10:00-15:00"  // 24 Ramadan
  expect hours_of(civil_service(), "2027-03-04") == ""
  expect hours_of(service_desk(), each("2027-03-09", "2027-03-11")) == ""

  two_days = Schedule { ..civil_service(), eid: FitrClosure { through_shawwal_day: 2 } }
  expect hours_of(two_days, "2027-03-10") == ""
    and hours_of(two_days, "2027-03-11") == "07:30-14:30"
}

test "a closure from 30 Ramadan begins at Eid if the month has 29 days" {
  schedule = Schedule { ..civil_service(), eid: FitrClosure { from_ramadan_day: 30 } }
  expect hours_of(schedule, "2027-03-08") == "10:00-15:00"
    and hours_of(schedule, "2027-03-09") == ""
}

test "an Adha closure includes both of its ends" {
  schedule = Schedule { ..civil_service(), adha: AdhaClosure { from_day: 6, through_day: 12 } }
  expect hours_of(schedule, each("2027-05-11", "2027-05-19")) == "07:30-14:30"
  expect hours_of(schedule, each("2027-05-12", "2027-05-16", "2027-05-18")) == ""
}

test "a holiday closes the office, in Ramadan or out of it" {
  (from, through) = (calendar.date_of(on("2027-02-07")), calendar.date_of(on("2027-02-08")))
  schedule = Schedule {
    ..civil_service(),
    holidays: [Holiday { id: 9, reason: "", from, through }],
  }

  expect hours_of(schedule, each("2027-02-07", "2027-02-08")) == ""
  expect hours_of(schedule, "2027-02-04") == "07:30-14:30"
  expect hours_of(schedule, "2027-02-09") == "10:00-15:00"
}

test "rows overlap only if they share both a day and a minute" {
  morning = shift(1, "08:00", "12:00")
  expect have_overlap([morning, shift(2, "11:59", "14:00", days: [:thursday, :friday])])
  expect not have_overlap([morning, shift(2, "12:00", "14:00")])
  expect not have_overlap([morning, shift(2, "08:00", "12:00", days: [:saturday])])
}

data Row { days: List<Weekday>, opens: time.Hour, closes: time.Hour }
  where 1 <= days.size <= 3 and (opens != closes or opens == 0)

// This goes round the clock from each opening, until it comes to the closing time.
fn Row.hours_of_week(self) -> List<Int> {
  var found = List<Int>()
  for day in @days {
    var hour = Int(day) * 24 + @opens
    loop {
      found.push(hour % (7 * 24))
      hour += 1
      if hour % 24 == @closes { break }
    }
  }

  found
}

test "two rows are refused just when they share an hour of the week" (one: Row, other: Row) {
  shifts = [one, other].map(it => {
    Shift { id: 0, days: it.days, opens: at(it.opens, 0), closes: at(it.closes, 0) }
  })

  taken = one.hours_of_week()
  expect have_overlap(shifts) == other.hours_of_week().any(hour => taken.has(hour))
}

test "a night that overlaps the next day's row of the other kind has each minute once" {
  schedule = Schedule { ..night_desk(), ordinary: [shift(1, "00:30", "02:00")], eid: none }
  expect hours_of(schedule, "2027-03-09") == "00:00-01:00 01:00-02:00"
}
