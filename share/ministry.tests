import ./calendar { on }

pub fn dated(from: Str, through: Str, is_yearly: Bool = false) -> Period {
  :dates(Dates {
    from: calendar.date_of(on(from)),
    through: calendar.date_of(on(through)),
    is_yearly,
  })
}

pub fn national_day() -> Closure {
  Closure { reason: "National Day", period: dated("2027-09-23", "2027-09-23", is_yearly: true) }
}

pub fn adha_holiday(exempt_ids: List<Text> = []) -> Closure {
  Closure {
    reason: "Holiday",
    period: :adha(AdhaClosure { from_day: 5, through_day: 15 }),
    exempt_ids,
  }
}

test "a yearly closure has its dates from its first year on, and a leap day between them" {
  (spring, adha) = (dated("2027-02-28", "2027-03-01", is_yearly: true), on("2027-05-17"))
  for date in ["2027-02-28", "2027-03-01", "2028-02-29", "2028-03-01", "2100-03-01"] {
    expect spring.has(on(date), adha)
  }

  for date in ["2026-02-28", "2028-02-27", "2028-03-02", "2028-01-28", "2028-04-01"] {
    expect not spring.has(on(date), adha)
  }
}
