// Tests write their days as dates.
pub fn on(date: Str) -> Day {
  (time.Date.parse(date) else panic("not a date")).day_number()
}

test "a day's weekday agrees with the standard calendar's" (day: Day) {
  expect Int(weekday(day)) == date_of(day).weekday() % 7
}

test "Riyadh's day begins at 21:00 UTC" {
  midnight = date_of(on("2027-02-07")).start_of_day() + 21h
  expect riyadh_day(midnight - 1s) == on("2027-02-07") and riyadh_minute(midnight - 1s) == 1439
  expect riyadh_day(midnight) == on("2027-02-08") and riyadh_minute(midnight) == 0
}

test "the calculated first day is within a day of those that Saudi Arabia has announced" {
  (year, announced) = each(
    (1440, "2019-05-06"),
    (1441, "2020-04-24"),
    (1442, "2021-04-13"),
    (1443, "2022-04-02"),
    (1444, "2023-03-23"),
    (1445, "2024-03-11"),
    (1446, "2025-03-01"),
  )
  expect (calculated_first_day(year) - on(announced)).abs() <= 1
}

test "the Ramadan ahead moves on once the longest Eid is over" {
  expect calculated_first_day(1448) == on("2027-02-08")
  expect ramadan_ahead(on(each("2026-06-01", "2027-01-08", "2027-02-08", "2027-03-27"))) == 1448
  expect ramadan_ahead(on("2027-03-28")) == 1449
  expect ramadan_ahead(on(each("0000-01-01", "9999-12-31"))) is none
}

test "only days from the start of 1400 through the longest Eid of 1600 have a year" {
  expect ramadan_ahead(on("1979-11-20")) is none and ramadan_ahead(on("1979-11-21")) == 1400
  expect ramadan_ahead(calculated_first_day(1600) + 47) == 1600
  expect ramadan_ahead(calculated_first_day(1600) + 48) is none
}

test "the calculated Eid al-Adha is within a day of those that Saudi Arabia has announced" {
  (year, announced) = each(
    (1440, "2019-08-11"),
    (1441, "2020-07-31"),
    (1442, "2021-07-20"),
    (1443, "2022-07-09"),
    (1444, "2023-06-28"),
    (1445, "2024-06-16"),
    (1446, "2025-06-06"),
  )
  expect (calculated_adha(year) - on(announced)).abs() <= 1
}

test "the Eid al-Adha ahead moves on once its longest closure is over" {
  expect calculated_adha(1448) == on("2027-05-17")
  expect adha_ahead(on(each("2027-01-09", "2027-03-28", "2027-05-17", "2027-05-30"))) == 1448
  expect adha_ahead(on("2027-05-31")) == 1449 and adha_ahead(earliest_day) == 1400
  expect adha_ahead(each(earliest_day - 1, latest_day + 1)) is none
}
