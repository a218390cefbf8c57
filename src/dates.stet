// Ramadan's dates. Anyone can read them, and a coordinator enters and confirms them. This
// file's name is in each call's address, so open pages would stop working if it were changed.
import calls { Edit, Seen }
import time { Date }
import server/backend { Now, Staff, Tx }
import ../share/calendar { Day, HijriYear, Range }
import ../share/ramadan { End, Outcome, Ramadan }
import ./date_changes { Change, Revision, range, refusal, unchanged_since }
import ./promises { is_certain }
import ./state { RamadanEntry, RamadanEvent, State }

// What the coordinator's form edits.
pub data RamadanDates {
  earliest_first: Date,
  latest_first: Date,
  earliest_last: Date,
  latest_last: Date,
}

pub data RamadanYear {
  revision: Revision,
  ramadan: Ramadan?,
  possible: RamadanDates?,
  newest_first: List<Change<RamadanEvent>>,
}

// With no year, this gives the Ramadan that's under way, or else the next one.
export query of_year(db: State, now: Now, year: HijriYear?) -> RamadanYear by anyone {
  claim if succeeds {
    result.revision.year == (year else result.revision.year)
      and result.ramadan == db.ramadans.row(result.revision.year)
  }

  shown = year else calendar.ramadan_ahead(calendar.riyadh_day(now)) else fail calls.not_found()
  saved = db.ramadans.get(shown)
  entries = db.history.all().under(shown).reversed().values()
  RamadanYear {
    revision: revision_of(db, shown),
    possible: saved.map(it => possible_dates(it)),
    ramadan: saved,
    newest_first: entries.map(entry => Change { at: entry.at, event: entry.event }),
  }
}

export mutation enter(
  _: Staff,
  edit db: State,
  edit tx: Tx,
  year: HijriYear,
  change: Edit<RamadanDates?>,
) -> RamadanDates? {
  // What's saved is what was typed, and a confirmation is neither made nor lost.
  claim if succeeds {
    result == change.over((old db).ramadans.row(year).map(it => possible_dates(it)))
  }

  claim if succeeds {
    result is some(typed)
      and db.ramadans.row(year) is some(dates)
      and dates.first == Range {
        earliest: typed.earliest_first.day_number(),
        latest: typed.latest_first.day_number(),
      }
      and dates.last == Range {
        earliest: typed.earliest_last.day_number(),
        latest: typed.latest_last.day_number(),
      }
      and dates.confirmed == ((old db).ramadans.row(year)?.confirmed else :neither)
      and db.ramadans.differs_only_at((old db).ramadans, year)
  }

  saved = db.ramadans.get(year)
  typed = change.over(saved.map(it => possible_dates(it))) else fail refusal(:blank_form)
  entered = checked(year, typed, saved?.confirmed else :neither)
  if saved != entered {
    save(edit db, edit tx, year, entered, :entered(entered.first, entered.last))
  }

  typed
}

export mutation confirm(
  _: Staff,
  edit db: State,
  edit tx: Tx,
  seen: Seen<Revision>,
  end: End,
  day: Day,
) {
  spec year = seen.value.year

  // It rules out just the dates that contradict the announcement, and only in that year.
  claim if succeeds {
    (old db).ramadans.row(year) is some(was)
      and db.ramadans.row(year) is some(now)
      and db.ramadans.differs_only_at((old db).ramadans, year)
      and now.confirmed_day(end) == day
      and every outcome: Outcome {
        now.is_possible(outcome) == (was.is_possible(outcome) and outcome.day(end) == day)
      }
  }

  // No visit that was planned for a certain time is spoiled, on any day and at any offices.
  claim every ids: List<Text> {
    every visit: Day {
      every minute: Int {
        if is_certain(old db, ids, visit, minute) { is_certain(db, ids, visit, minute) }
      }
    }
  }

  // A coordinator whose screen is up to date can confirm any remaining date for the awaited end.
  claim succeeds
    == (seen.value.changes == (old db).history.count_in(:under(year))
      and (old db).ramadans.row(year) is some(was)
      and was.awaited() == end
      and any outcome: Outcome { was.is_possible(outcome) and outcome.day(end) == day })

  year = seen.value.year
  saved = unchanged_since(seen, revision_of(db, year), db.ramadans.get(year))
  if saved.confirmed_day(end) is not none { fail refusal(:already_confirmed) }

  if saved.awaited() != end { fail calls.invalid("Confirm the first day before the last.") }
  confirmed = saved.confirming(end, day) else fail refusal(:not_remaining)
  save(edit db, edit tx, year, confirmed, :confirmed(end, day))
  proof promises.narrowing_keeps_certain_times(old db, db)
}

// For a confirmation that was made by mistake.
export mutation take_back(_: Staff, edit db: State, edit tx: Tx, seen: Seen<Revision>) {
  spec year = seen.value.year
  claim succeeds
    == (seen.value.changes == (old db).history.count_in(:under(year))
      and (old db).ramadans.row(year) is some(was)
      and was.confirmed is not :neither)

  claim if succeeds {
    db.ramadans.row(year) == (old db).ramadans.row(year)?.reopened()
      and db.ramadans.differs_only_at((old db).ramadans, year)
  }

  year = seen.value.year
  saved = unchanged_since(seen, revision_of(db, year), db.ramadans.get(year))
  end: End = match saved.confirmed {
    :neither => fail refusal(:nothing_confirmed)
    :first(_) => :first
    :both(_) => :last
  }

  save(edit db, edit tx, year, saved.reopened(), :taken_back(end))
}

fn checked(year: HijriYear, typed: RamadanDates, confirmed: ramadan.Confirmed) -> Ramadan {
  first = range(typed.earliest_first, typed.latest_first, "latest_first")
  last = range(typed.earliest_last, typed.latest_last, "latest_last")
  if not ramadan.is_near_calculated(year, first) {
    fail calls.invalid(
      "A first day has to be within 3 days of the calculated one. Check the month and the year."
    )
  }

  if not ramadan.ranges_fit(first, last) {
    fail calls.invalid(
      "Ramadan has 29 or 30 days. Each possible first day needs a last day that fits it, and each last day needs a first."
    )
  }

  if not ramadan.is_listed(confirmed, first, last) { fail refusal(:leaves_out_confirmed) }

  Ramadan { year, first, last, confirmed }
}

fn possible_dates(saved: Ramadan) -> RamadanDates {
  RamadanDates {
    earliest_first: calendar.date_of(saved.first.earliest),
    latest_first: calendar.date_of(saved.first.latest),
    earliest_last: calendar.date_of(saved.last.earliest),
    latest_last: calendar.date_of(saved.last.latest),
  }
}

fn revision_of(db: State, year: HijriYear) -> Revision {
  Revision { year, changes: db.history.count_under(year) }
}

fn save(edit db: State, edit tx: Tx, year: HijriYear, dates: Ramadan, event: RamadanEvent) {
  db.ramadans.put(year, dates)
  db.history.insert((year, tx.new_id()), RamadanEntry { at: tx.now, author_id: tx.user_id, event })
}
