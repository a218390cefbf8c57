import ./calendar { on }

// Eid al-Adha 1448 is on Sunday 16 or Monday 17 May, unless other days of that month are given.
pub fn in_may(earliest: Int = 16, latest: Int = 17) -> Adha {
  Adha { year: 1448, possible: Range { earliest: may(earliest), latest: may(latest) } }
}

pub fn may(day: Int) -> Day { Day(on("2027-04-30") + day) }

test "a confirmed day is the only one that remains" {
  expect in_may().remaining().days() == [may(16), may(17)]
  expect Adha { ..in_may(), confirmed: may(17) }.remaining().days() == [may(17)]
}

test "the announcement is expected on each evening that could be 29 Dhu al-Qa'dah" {
  expect in_may().sighting_days().days() == [may(6)]
  expect in_may(earliest: 17).sighting_days().days() == [may(7)]
  expect in_may(latest: 18).sighting_days().days() == [may(6), may(7)]
}
