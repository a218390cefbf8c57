import ./calendar { on }

pub fn dated(from: Str, through: Str, is_yearly: Bool = false) -> Period {
  :dates(Dates {
    from: calendar.date_of(on(from)),
    through: calendar.date_of(on(through)),
    is_yearly,
  })
}

pub fn national_day() -> Closure {
  Closure { reason: "National Day", period: dated("2027-09-23", "2027-09-23", is_yearly: true) }
}

pub fn adha_holiday(exempt_ids: List<Text> = []) -> Closure {
  Closure {
    reason: "Holiday",
    period: :adha(AdhaClosure { from_day: 5, through_day: 15 }),
    exempt_ids,
  }
}
