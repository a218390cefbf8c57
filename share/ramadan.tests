import ./calendar { on }

// Ramadan 1448 begins on Monday 8 or Tuesday 9 February, and its last day is from Monday 8 to
// Wednesday 10 March.
pub fn unconfirmed() -> Ramadan {
  Ramadan {
    year: 1448,
    first: Range { earliest: on("2027-02-08"), latest: on("2027-02-09") },
    last: Range { earliest: on("2027-03-08"), latest: on("2027-03-10") },
  }
}

pub fn begun(first: Str) -> Ramadan {
  unconfirmed().confirming(:first, on(first)) else panic("not a possible first day")
}

pub fn outcome(first: Str, last: Str) -> Outcome { Outcome { first: on(first), last: on(last) } }

test "each first day is paired with the last days that make 29 or 30 days" {
  expect unconfirmed().outcomes() == [
    outcome("2027-02-08", "2027-03-08"),
    outcome("2027-02-08", "2027-03-09"),
    outcome("2027-02-09", "2027-03-09"),
    outcome("2027-02-09", "2027-03-10"),
  ]
}

test "confirming the first day rules out a last day" {
  expect days_of(begun("2027-02-08").outcomes(), :last) == [on("2027-03-08"), on("2027-03-09")]
  expect days_of(begun("2027-02-09").outcomes(), :last) == [on("2027-03-09"), on("2027-03-10")]
  expect begun("2027-02-09").confirming(:last, on("2027-03-08")) is none
}

test "only a possible day can be confirmed, in its turn, and once" {
  expect unconfirmed().confirming(:first, on(each("2027-02-07", "2027-02-10"))) is none
  expect unconfirmed().confirming(:last, on("2027-03-09")) is none
  expect begun("2027-02-08").confirming(:first, on(each("2027-02-08", "2027-02-09"))) is none
}

test "confirmations are taken back in the opposite order" {
  ended = begun("2027-02-08").confirming(:last, on("2027-03-09")) else panic("it's possible")
  expect ended.outcomes() == [outcome("2027-02-08", "2027-03-09")] and ended.awaited() is none
  expect ended.reopened() == begun("2027-02-08")
  expect ended.reopened().reopened() == unconfirmed()
}
