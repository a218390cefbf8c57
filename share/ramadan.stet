// What's known about one Ramadan: its possible first and last days, and those that are confirmed.
import json { Json }
import ./calendar { Day, HijriYear, Range }

// One way in which the month could turn out.
pub data Outcome { first: Day, last: Day }

pub type Confirmed = neither | first(Day) | both(Outcome)

pub data Ramadan { year: HijriYear, first: Range, last: Range, confirmed: Confirmed = :neither }
  where is_near_calculated(year, first)
    and ranges_fit(first, last)
    and is_listed(confirmed, first, last)

// All of it is public, so the page is sent the saved row.
pub Ramadan is Json

pub fn is_near_calculated(year: HijriYear, first: Range) -> Bool {
  calculated = calendar.calculated_first_day(year)
  first.earliest >= calculated - calendar.sighting_margin
    and first.latest <= calculated + calendar.sighting_margin
}

// Whether each day of either range makes a month of 29 or 30 days with some day of the other.
pub fn ranges_fit(first: Range, last: Range) -> Bool {
  first.earliest <= first.latest
    and last.earliest <= last.latest
    and Outcome { first: first.earliest, last: last.earliest }.is_lunar()
    and Outcome { first: first.latest, last: last.latest }.is_lunar()
}

pub fn is_listed(confirmed: Confirmed, first: Range, last: Range) -> Bool {
  match confirmed {
    :neither => true
    :first(day) => first.has(day)
    :both(known) => first.has(known.first) and last.has(known.last) and known.is_lunar()
  }
}

fn Outcome.is_lunar(self) -> Bool { 29 <= @length() <= 30 }

pub fn Outcome.length(self) -> Int { @last - @first + 1 }

// This defines "every remaining possible date", for the claims here and in availability.stet.
pub spec fn Ramadan.is_possible(self, outcome: Outcome) -> Bool {
  @first.earliest <= outcome.first <= @first.latest
    and @last.earliest <= outcome.last <= @last.latest
    and (outcome.last == outcome.first + 28 or outcome.last == outcome.first + 29)
    and match @confirmed {
      :neither => true
      :first(day) => outcome.first == day
      :both(known) => outcome == known
    }
}

// The ways in which the month could still turn out, earliest first.
pub fn Ramadan.outcomes(self) -> List<Outcome> {
  claim every outcome: Outcome { result.has(outcome) == @is_possible(outcome) }

  var found = List<Outcome>()
  for first in @first.earliest..=@first.latest {
    (short, full) = (Outcome { first, last: first + 28 }, Outcome { first, last: first + 29 })
    if @allows(short) { found.push(short) }
    if @allows(full) { found.push(full) }
  }

  found
}

fn Ramadan.allows(self, outcome: Outcome) -> Bool {
  @last.has(outcome.last)
    and (@confirmed_day(:first) else outcome.first) == outcome.first
    and (@confirmed_day(:last) else outcome.last) == outcome.last
}

// The month has two ends, and each has its own announcement.
pub type End = first | last

pub fn Outcome.day(self, end: End) -> Day {
  if end is :first { @first } else { @last }
}

pub fn Ramadan.range(self, end: End) -> Range {
  if end is :first { @first } else { @last }
}

// The moon is looked for on the evening of a month's 29th day, and the next month begins one or two
// days later. An outcome doesn't say how long Sha'ban was.
spec fn Outcome.may_be_announced_on(self, end: End, evening: Int) -> Bool {
  if end is :first { 1 <= @first - evening <= 2 } else { evening - @first + 1 == 29 }
}

// The days on whose evenings the new moon could be announced.
pub fn Ramadan.sighting_days(self, end: End) -> Range {
  // However the month turns out, nobody is told to expect its announcement on the wrong evenings.
  claim every outcome: Outcome {
    if @is_possible(outcome) {
      any evening in result.earliest..=result.latest { outcome.may_be_announced_on(end, evening) }
    }
  }

  // Nor are they told to wait for an evening that's been ruled out.
  claim every evening in result.earliest..=result.latest {
    any outcome: Outcome {
      @is_possible(outcome) and outcome.may_be_announced_on(end, evening)
    }
  }

  earliest = @confirmed_day(:first) else @first.earliest
  latest = @confirmed_day(:first) else @first.latest
  evenings = match end {
    :first => Range { earliest: earliest - 1, latest: max(earliest - 1, latest - 2) }
    :last => Range { earliest: earliest + 28, latest: latest + 28 }
  }

  prove every outcome: Outcome {
    if @is_possible(outcome) {
      any evening in evenings.earliest..=evenings.latest {
        outcome.may_be_announced_on(end, evening)
      }
    }
  } by {
    prove outcome.may_be_announced_on(
      end,
      if end is :first { min(outcome.first - 1, evenings.latest) } else { outcome.first + 28 },
    )
  }

  prove every evening in evenings.earliest..=evenings.latest {
    any outcome: Outcome {
      @is_possible(outcome) and outcome.may_be_announced_on(end, evening)
    }
  } by {
    first = if end is :first { evening + 1 } else { evening - 28 }
    outcome = Outcome { first, last: @confirmed_day(:last) else max(first + 28, @last.earliest) }
    prove @is_possible(outcome) and outcome.may_be_announced_on(end, evening)
  }

  evenings
}

pub fn Ramadan.confirmed_day(self, end: End) -> Day? {
  match @confirmed {
    :neither => none
    :first(day) => if end is :first { day } else { none }
    :both(known) => known.day(end)
  }
}

// The days that this end has in any of the outcomes, in order and with no repeats.
pub fn days_of(outcomes: [Outcome], end: End) -> List<Day> {
  var days = List<Day>()
  for outcome in outcomes {
    if not days.has(outcome.day(end)) { days.push(outcome.day(end)) }
  }

  days.sorted()
}

// The announcement that comes next, if any.
pub fn Ramadan.awaited(self) -> End? {
  match @confirmed {
    :neither => :first
    :first(_) => :last
    :both(_) => none
  }
}

// Returns none unless that end is the awaited one, and the day is still possible for it.
pub fn Ramadan.confirming(self, end: End, day: Day) -> Ramadan? {
  claim (result is not none)
    == (@awaited() == end
      and any outcome: Outcome { @is_possible(outcome) and outcome.day(end) == day })

  // It rules out the outcomes that contradict the announcement, and no others.
  claim if result is some(after) {
    every outcome: Outcome {
      after.is_possible(outcome) == (@is_possible(outcome) and outcome.day(end) == day)
    }
  }

  // It confirms that day and no other, and taking it back restores what there was.
  claim if result is some(after) {
    after.reopened() == self and match after.confirmed {
      :neither => false
      :first(first) => end is :first and first == day
      :both(known) => end is :last and known.last == day
    }
  }

  if @awaited() != end { return none }
  outcome = try @outcomes().first_where(it => it.day(end) == day)
  Ramadan { ..self, confirmed: if end is :first { :first(day) } else { :both(outcome) } }
}

// Takes back the latest confirmation.
pub fn Ramadan.reopened(self) -> Ramadan {
  claim every outcome: Outcome {
    if @is_possible(outcome) { result.is_possible(outcome) }
  }

  claim result == Ramadan { ..self, confirmed: result.confirmed }
  claim match @confirmed {
    :neither | :first(_) => result.confirmed is :neither
    :both(known) => result.confirmed == :first(known.first)
  }

  Ramadan {
    ..self,
    confirmed: if @confirmed is :both(known) { :first(known.first) } else { :neither },
  }
}

pub proof fn an_outcome_always_remains(dates: Ramadan) {
  claim not dates.outcomes().is_empty()

  prove dates.outcomes().has(match dates.confirmed {
    :neither => Outcome { first: dates.first.earliest, last: dates.last.earliest }
    :first(day) => Outcome { first: day, last: max(day + 28, dates.last.earliest) }
    :both(known) => known
  })
}

// No day that the coordinator has listed is ignored for want of a partner.
pub proof fn each_listed_day_counts(dates: Ramadan, day: Day) {
  require dates.confirmed is :neither
  claim if dates.first.has(day) { dates.outcomes().any(outcome => outcome.first == day) }
  claim if dates.last.has(day) { dates.outcomes().any(outcome => outcome.last == day) }

  if dates.first.has(day) {
    prove dates.outcomes().has(Outcome { first: day, last: max(day + 28, dates.last.earliest) })
  }

  if dates.last.has(day) {
    prove dates.outcomes().has(Outcome { first: max(day - 29, dates.first.earliest), last: day })
  }
}
