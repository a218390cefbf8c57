// Eid al-Adha's day. Anyone can read it, and a coordinator enters and confirms it.
import calls { Edit, Seen }
import time { Date }
import server/backend { Now, Staff, Tx }
import ../share/adha { Adha }
import ../share/calendar { Day, HijriYear, Range }
import ../share/ramadan
import ./date_changes { Change, Revision, range, refusal, unchanged_since }
import ./promises { is_certain }
import ./seasons
import ./state { AdhaEntry, AdhaEvent, State }

// What the coordinator's form edits.
pub data AdhaDates { earliest: Date, latest: Date }

pub data AdhaYear {
  revision: Revision,
  adha: Adha?,
  possible: AdhaDates?,
  newest_first: List<Change<AdhaEvent>>,
}

// With no year, this gives the Eid al-Adha that's under way, or else the next one.
export query of_year(db: State, now: Now, year: HijriYear?) -> AdhaYear by anyone {
  claim if succeeds {
    result.revision.year == (year else result.revision.year)
      and result.adha == db.adhas.row(result.revision.year)
  }

  shown = year else seasons.of(db, calendar.riyadh_day(now))?.adha_year else fail calls.not_found()
  saved = db.adhas.get(shown)
  entries = db.adha_history.all().under(shown).reversed().values()
  AdhaYear {
    revision: revision_of(db, shown),
    possible: saved.map(it => possible_dates(it)),
    adha: saved,
    newest_first: entries.map(entry => Change { at: entry.at, event: entry.event }),
  }
}

export mutation enter(
  _: Staff,
  edit db: State,
  edit tx: Tx,
  year: HijriYear,
  change: Edit<AdhaDates?>,
) -> AdhaDates? {
  // What's saved is what was typed, and a confirmation is neither made nor lost.
  claim if succeeds {
    result == change.over((old db).adhas.row(year).map(it => possible_dates(it)))
  }

  claim if succeeds {
    result is some(typed)
      and db.adhas.row(year) is some(dates)
      and dates.possible
        == Range { earliest: typed.earliest.day_number(), latest: typed.latest.day_number() }
      and dates.confirmed == (old db).adhas.row(year)?.confirmed
      and changes_only(db, old db, year)
  }

  saved = db.adhas.get(year)
  typed = change.over(saved.map(it => possible_dates(it))) else fail refusal(:blank_form)
  entered = checked(year, typed, saved?.confirmed)
  if saved?.possible != entered.possible {
    save(edit db, edit tx, year, entered, :entered(entered.possible))
  }

  typed
}

export mutation confirm(_: Staff, edit db: State, edit tx: Tx, seen: Seen<Revision>, day: Day) {
  spec year = seen.value.year
  claim if succeeds {
    (old db).adhas.row(year) is some(was)
      and db.adhas.row(year) is some(now)
      and (now.possible == was.possible and now.confirmed == day)
      and changes_only(db, old db, year)
  }

  // No visit that was planned for a certain time is spoiled, on any day and at any offices.
  claim every ids: List<Text> {
    every visit: Day {
      every minute: Int {
        if is_certain(old db, ids, visit, minute) { is_certain(db, ids, visit, minute) }
      }
    }
  }

  // A coordinator whose screen is up to date can confirm any possible day, if none is confirmed.
  claim succeeds
    == (seen.value.changes == (old db).adha_history.count_in(:under(year))
      and (old db).adhas.row(year) is some(was)
      and was.confirmed is none
      and was.is_possible(day))

  year = seen.value.year
  saved = unchanged_since(seen, revision_of(db, year), db.adhas.get(year))
  if saved.confirmed is not none { fail refusal(:already_confirmed) }

  if not saved.possible.has(day) { fail refusal(:not_remaining) }

  save(edit db, edit tx, year, Adha { ..saved, confirmed: day }, :confirmed(day))
  proof promises.narrowing_keeps_certain_times(old db, db)
}

// For a confirmation that was made by mistake.
export mutation take_back(_: Staff, edit db: State, edit tx: Tx, seen: Seen<Revision>) {
  spec year = seen.value.year
  claim succeeds
    == (seen.value.changes == (old db).adha_history.count_in(:under(year))
      and (old db).adhas.row(year)?.confirmed is not none)

  claim if succeeds {
    (old db).adhas.row(year) is some(was)
      and db.adhas.row(year) == Adha { ..was, confirmed: none }
      and changes_only(db, old db, year)
  }

  year = seen.value.year
  saved = unchanged_since(seen, revision_of(db, year), db.adhas.get(year))
  if saved.confirmed is none { fail refusal(:nothing_confirmed) }
  save(edit db, edit tx, year, Adha { ..saved, confirmed: none }, :taken_back)
}

// Whether the other years are as they were, and Ramadan's dates too.
spec fn changes_only(after: State, before: State, year: HijriYear) -> Bool {
  after.adhas.differs_only_at(before.adhas, year) and identical(after.ramadans, before.ramadans)
}

fn checked(year: HijriYear, typed: AdhaDates, confirmed: Day?) -> Adha {
  possible = range(typed.earliest, typed.latest, "latest")
  if not adha.is_near_calculated(year, possible) {
    fail calls.invalid(
      "Eid al-Adha has to be within 3 days of the calculated day. Check the month and the year."
    )
  }

  if not adha.is_listed(confirmed, possible) { fail refusal(:leaves_out_confirmed) }

  Adha { year, possible, confirmed }
}

fn possible_dates(saved: Adha) -> AdhaDates {
  AdhaDates {
    earliest: calendar.date_of(saved.possible.earliest),
    latest: calendar.date_of(saved.possible.latest),
  }
}

fn revision_of(db: State, year: HijriYear) -> Revision {
  Revision { year, changes: db.adha_history.count_under(year) }
}

fn save(edit db: State, edit tx: Tx, year: HijriYear, dates: Adha, event: AdhaEvent) {
  db.adhas.put(year, dates)
  entry = AdhaEntry { at: tx.now, author_id: tx.user_id, event }
  db.adha_history.insert((year, tx.new_id()), entry)
}
