// What's known about one Eid al-Adha: its possible days, and the one that's confirmed.
import json { Json }
import ./calendar { Day, HijriYear, Range }
import ./ramadan

pub data Adha { year: HijriYear, possible: Range, confirmed: Day? = none }
  where is_near_calculated(year, possible)
    and possible.earliest <= possible.latest
    and is_listed(confirmed, possible)

// All of it is public, so the page is sent the saved row.
pub Adha is Json

pub fn is_near_calculated(year: HijriYear, possible: Range) -> Bool {
  calculated = calendar.calculated_adha(year)
  possible.earliest >= calculated - calendar.sighting_margin
    and possible.latest <= calculated + calendar.sighting_margin
}

pub fn is_listed(confirmed: Day?, possible: Range) -> Bool {
  if confirmed is some(day) { possible.has(day) } else { true }
}

// This defines "every remaining possible date" for Eid al-Adha.
pub spec fn Adha.is_possible(self, day: Int) -> Bool {
  @possible.earliest <= day <= @possible.latest and (@confirmed is none or @confirmed == day)
}

// The days on which it could still fall.
pub fn Adha.remaining(self) -> Range {
  claim result.earliest <= result.latest
  claim every day: Int { result.has(day) == @is_possible(day) }

  if @confirmed is some(day) { Range { earliest: day, latest: day } } else { @possible }
}

// The moon is looked for on the evening of 29 Dhu al-Qa'dah, and Dhu al-Hijjah begins one or two
// days later.
spec fn may_be_announced_on(day: Int, evening: Int) -> Bool { 1 <= (day - 9) - evening <= 2 }

// The days on whose evenings the new moon could be announced.
pub fn Adha.sighting_days(self) -> Range {
  // Whichever day it falls on, nobody is told to expect its announcement on the wrong evenings.
  claim every day: Day {
    if @is_possible(day) {
      any evening in result.earliest..=result.latest { may_be_announced_on(day, evening) }
    }
  }

  // Nor are they told to wait for an evening that's been ruled out.
  claim every evening in result.earliest..=result.latest {
    any day: Day { @is_possible(day) and may_be_announced_on(day, evening) }
  }

  Range { earliest, latest } = @remaining()
  evenings = Range { earliest: earliest - 10, latest: max(earliest - 10, latest - 11) }
  prove every day: Day {
    if @is_possible(day) {
      any evening in evenings.earliest..=evenings.latest { may_be_announced_on(day, evening) }
    }
  } by {
    prove may_be_announced_on(day, min(day - 10, evenings.latest))
  }

  prove every evening in evenings.earliest..=evenings.latest {
    any day: Day { @is_possible(day) and may_be_announced_on(day, evening) }
  } by {
    prove @is_possible(evening + 10) and may_be_announced_on(evening + 10, evening)
  }

  evenings
}
