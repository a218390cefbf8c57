// These tests break each rule in `State.rules` on purpose. The mutations never do, so nothing else
// would notice if a rule were weakened or removed.
import ../share/adha { in_may, may }
import ../share/calendar { on }
import ../share/ministry { adha_holiday, dated, national_day }
import ../share/profile { Bilingual }
import ../share/ramadan { begun, outcome, unconfirmed }
import ../share/schedule { Holiday, civil_service, service_desk }

fn office_of(editor_id: Str) -> Office {
  profile = Profile { name: Bilingual { english: "Permits" }, location: Bilingual {} }
  Office { profile, editor_ids: [editor_id] }
}

fn hours_of(schedule: Schedule) -> Hours { Hours { schedule, saved_at: Moment.epoch() } }

// Ann edits the permits office, and Bo edits the archive. Ramadan has begun on 8 February, and
// Eid al-Adha is confirmed for 16 May.
fn sample_state() -> State {
  var sample = State {}
  sample.offices.insert("permits", office_of("ann"))
  sample.offices.insert("archive", office_of("bo"))
  sample.hours.insert("permits", hours_of(civil_service()))
  save_ramadan(edit sample, begun("2027-02-08"), :confirmed(:first, on("2027-02-08")), "first")
  save_adha(edit sample, on_the_16th(), :confirmed(may(16)), "first")
  sample.closures.insert("past", Closure {
    reason: "Past",
    period: dated("1969-01-01", "1969-01-01"),
  })

  sample
}

fn save_ramadan(edit db: State, dates: Ramadan, event: RamadanEvent, entry_id: Str = "second") {
  db.ramadans.put(dates.year, dates)
  db.history.put((dates.year, entry_id), ramadan_entry(event))
}

fn ramadan_entry(event: RamadanEvent) -> RamadanEntry {
  RamadanEntry { at: Moment.epoch(), author_id: "coordinator", event }
}

// The sample's dates, after each kind of change that they can have next.
fn fair_changes() -> List<(Ramadan, RamadanEvent)> {
  (saved, last) = (begun("2027-02-08"), on("2027-03-09"))
  narrowed = Ramadan { ..saved, last: Range { ..saved.last, latest: last } }
  [
    (
      Ramadan { ..saved, confirmed: :both(outcome("2027-02-08", "2027-03-09")) },
      :confirmed(:last, last),
    ),
    (unconfirmed(), :taken_back(:first)),
    (narrowed, :entered(narrowed.first, narrowed.last)),
  ]
}

// Returns the rule that refuses this user's edit, if any. Only "coordinator" has that role.
fn broken_by(user_id: Str, make_edit: fn(edit State), now: Moment = Moment.epoch()) -> Text? {
  before = sample_state()
  role: Role = if user_id == "coordinator" { :coordinator } else { :editor }
  var after = copy before, tx = saved_state.fake_tx(user_id, now, role.rank())
  make_edit(edit after)
  saved_state.run_rules(before, after, edit tx)
  tx.broken_rule.map(rule => Text(rule.text()))
}

fn is_allowed(user_id: Str, make_edit: fn(edit State)) -> Bool {
  broken_by(user_id, make_edit) is none
}

test "only a coordinator can set someone else's name" {
  expect is_allowed(each("ann", "coordinator"), db => db.names.put("ann", "Ann"))
  expect not is_allowed("bo", db => db.names.put("ann", "Ann"))
}

test "an invitation belongs to the coordinator who sends it" {
  (user, sender) = (each("ann", "coordinator"), each("ann", "coordinator"))
  expect is_allowed(user, db => db.senders.put("cy", sender))
    == (user == "coordinator" and sender == user)
}

test "only a coordinator can change the offices or their editors" {
  user = each("ann", "bo", "coordinator")
  may = user == "coordinator"
  expect is_allowed(user, db => db.offices.put("new", office_of("ann"))) == may
  expect is_allowed(user, db => db.offices.put("permits", office_of("bo"))) == may
  expect is_allowed(user, db => db.offices.remove("archive")) == may
}

test "only an office's editors can change its hours" {
  (user, changed) = (each("ann", "bo", "coordinator"), hours_of(service_desk()))
  expect is_allowed(user, db => db.hours.put("permits", changed)) == (user == "ann")
  expect is_allowed(user, db => db.hours.remove("permits")) == (user == "ann")
  expect is_allowed(user, db => db.hours.put("archive", changed)) == (user == "bo")
}

test "a coordinator can't make themselves an editor and change the hours in one change" {
  (id, is_removal) = each(("permits", false), ("permits", true), ("archive", false))
  broken = broken_by("coordinator", db => {
    db.offices.put(id, office_of("coordinator"))
    if is_removal { db.hours.remove(id) } else { db.hours.put(id, hours_of(service_desk())) }
  })

  expect broken == "only an office's editors can change its hours"
}

test "a new office only comes with hours if whoever adds it is its editor" {
  editor = each("ann", "coordinator")
  is_added = is_allowed("coordinator", db => {
    db.offices.put("new", office_of(editor))
    db.hours.put("new", hours_of(service_desk()))
  })

  expect is_added == (editor == "coordinator")
}

fn new_year() -> Moment { calendar.date_of(on("2027-01-01")).start_of_day() }

test "no closure is given dates that have ended, or that begin before 2000" {
  (first, last) = (each("1448-09-23", "1999-12-31", "2000-01-01"), each("2026-12-31", "2027-01-01"))
  (from, through) = (calendar.date_of(on(first)), calendar.date_of(on(last)))
  closed = Schedule { ..civil_service(), holidays: [Holiday { id: 1, reason: "", from, through }] }
  broken = broken_by("ann", db => db.hours.put("permits", hours_of(closed)), now: new_year())
  if first == "2000-01-01" and last == "2027-01-01" {
    expect broken is none
  } else {
    expect broken == "no closure is given dates that have ended, or that begin before 2000"
  }
}

test "hours belong to an office that's listed" {
  expect not is_allowed("coordinator", db => db.hours.put("nowhere", hours_of(service_desk())))
  expect not is_allowed("coordinator", db => db.offices.remove("permits"))
  expect is_allowed("coordinator", db => {
    db.offices.remove("permits")
    db.hours.remove("permits")
  })
}

test "only a coordinator can enter or confirm Ramadan's dates" {
  (dates, event) = fair_changes()[each(0..3)]
  expect is_allowed("coordinator", db => save_ramadan(edit db, dates, event))
  expect broken_by(each("ann", ""), db => save_ramadan(edit db, dates, event))
    == "only a coordinator can enter or confirm Ramadan's dates"
}

test "a confirmed date stays until it's taken back" {
  replacing = broken_by("coordinator", db => {
    save_ramadan(edit db, begun("2027-02-09"), :confirmed(:first, on("2027-02-09")))
  })

  removing = broken_by("coordinator", db => {
    save_ramadan(edit db, unconfirmed(), :taken_back(:first))
    db.ramadans.remove(1448)
  })

  expect replacing is some(rule) and rule.contains("one at a time") and removing == replacing
}

test "a change takes the dates one step, and never confirms and widens them at once" {
  (was, now) = (each(0..6), each(0..6))
  stages: List<Confirmed> = [
    :neither,
    :first(on("2027-02-08")),
    :first(on("2027-02-09")),
    :both(outcome("2027-02-08", "2027-03-08")),
    :both(outcome("2027-02-08", "2027-03-09")),
    :both(outcome("2027-02-09", "2027-03-09")),
  ]

  is_step = [(0, 1), (0, 2), (1, 3), (1, 4), (2, 5)].has((min(was, now), max(was, now)))
  before = Ramadan { ..unconfirmed(), confirmed: stages[was] }
  after = Ramadan { ..before, confirmed: stages[now] }
  expect is_one_step(before, after) == (is_step or was == now)
  expect is_one_step(none, after) == (now == 0)

  more_firsts = Ramadan { ..after, first: Range { ..after.first, latest: on("2027-02-10") } }

  fewer_lasts = Ramadan { ..after, last: Range { ..after.last, latest: on("2027-03-09") } }
  expect is_one_step(before, more_firsts) == (was == now)
  expect is_one_step(before, fewer_lasts) == (was == now)
}

test "each change to the dates adds one history entry" {
  broken = broken_by("coordinator", db => {
    db.ramadans.put(1448, unconfirmed())
    for id in 0..each(0, 2) {
      db.history.put((1448, "{id}"), ramadan_entry(:taken_back(:first)))
    }
  })

  expect broken == "each change to the dates adds one history entry"
}

test "nobody can alter the history" {
  (user, rule) = (each("ann", "coordinator"), "nobody can alter the history")
  expect broken_by(user, db => db.history.remove((1448, "first"))) == rule
  expect broken_by(user, db => db.history.put((1448, "first"), ramadan_entry(:taken_back(:first))))
    == rule
}

const truthful = "a history entry says what changed, when and by whom"

test "a history entry can't name another day, another end or another kind of change" {
  (dates, event) = fair_changes()[each(0..3)]
  near_misses: List<RamadanEvent> = [
    :confirmed(:last, on("2027-03-08")),
    :confirmed(:first, on("2027-02-08")),
    :confirmed(:first, on("2027-03-09")),
    :taken_back(:last),
    :entered(unconfirmed().first, unconfirmed().last),
    :entered(Range { ..dates.first, latest: dates.first.earliest }, dates.last),
  ]

  for other in near_misses + fair_changes().map(change => change.1) {
    if other == event { continue }
    expect broken_by("coordinator", db => save_ramadan(edit db, dates, other)) == truthful
  }
}

test "the first day's confirmation and the last day's taking back are described too" {
  (saved, (ended, _)) = (begun("2027-02-08"), fair_changes()[0])
  day = on(each("2027-02-08", "2027-02-09"))
  expect RamadanEvent.confirmed(:first, day).describes(unconfirmed(), saved)
    == (day == on("2027-02-08"))
  expect RamadanEvent.taken_back(:last).describes(ended, saved)
  expect not RamadanEvent.taken_back(each(:first, :last)).describes(ended, unconfirmed())
}

test "a history entry can't have another time or author, or be added when nothing has changed" {
  fair = ramadan_entry(:taken_back(:first))
  forged =
    each(RamadanEntry { ..fair, author_id: "bo" }, RamadanEntry { ..fair, at: Moment.epoch() + 1s })
  broken = broken_by("coordinator", db => {
    db.ramadans.put(1448, unconfirmed())
    db.history.put((1448, "second"), forged)
  })

  expect broken == truthful
  for user in ["ann", "coordinator"] {
    for event in [fair.event, :entered(unconfirmed().first, unconfirmed().last)] {
      idle = RamadanEntry { ..fair, author_id: user, event }
      expect broken_by(user, db => db.history.put((1448, "second"), idle)) == truthful
    }
  }
}

test "a Ramadan is saved under its own year" {
  broken = broken_by("coordinator", db => {
    db.ramadans.put(1449, unconfirmed())
    db.history.put(
      (1449, "first"),
      ramadan_entry(:entered(unconfirmed().first, unconfirmed().last)),
    )
  })

  expect broken == "a Ramadan is saved under its own year"
}

// ## Eid al-Adha

fn on_the_16th() -> Adha { Adha { ..in_may(), confirmed: may(16) } }

fn save_adha(edit db: State, dates: Adha, event: AdhaEvent, entry_id: Str = "second") {
  db.adhas.put(dates.year, dates)
  db.adha_history.put((dates.year, entry_id), adha_entry(event))
}

fn adha_entry(event: AdhaEvent) -> AdhaEntry {
  AdhaEntry { at: Moment.epoch(), author_id: "coordinator", event }
}

test "only a coordinator can enter or confirm Eid al-Adha's day" {
  expect is_allowed("coordinator", db => save_adha(edit db, in_may(), :taken_back))
  expect broken_by(each("ann", ""), db => save_adha(edit db, in_may(), :taken_back))
    == "only a coordinator can enter or confirm Eid al-Adha's day"
}

test "each change to Eid al-Adha's days adds one history entry, which nobody can alter" {
  broken = broken_by("coordinator", db => {
    db.adhas.put(1448, in_may())
    for id in 0..each(0, 2) { db.adha_history.put((1448, "{id}"), adha_entry(:taken_back)) }
  })

  expect broken == "each change to Eid al-Adha's days adds one history entry"
  expect broken_by("coordinator", db => db.adha_history.remove((1448, "first")))
    == "nobody can alter Eid al-Adha's history"
}

test "Eid al-Adha's days take one step at a time, which its entry describes" {
  wider = in_may(latest: 18)
  stages: List<Adha?> = [
    none,
    in_may(),
    on_the_16th(),
    Adha { ..in_may(), confirmed: may(17) },
    wider,
    Adha { ..wider, confirmed: may(16) },
  ]

  (narrow, wide) = (AdhaEvent.entered(in_may().possible), AdhaEvent.entered(wider.possible))
  steps: List<(Int, Int, AdhaEvent)> = [
    (0, 1, narrow), (4, 1, narrow), (5, 2, narrow), (0, 4, wide), (1, 4, wide), (2, 5, wide),
    (1, 2, :confirmed(may(16))), (4, 5, :confirmed(may(16))), (1, 3, :confirmed(may(17))),
    (2, 1, :taken_back), (3, 1, :taken_back), (5, 4, :taken_back),
  ]

  for was in 0..6 {
    for now in 0..6 {
      for (_, _, event) in steps {
        expect event.describes(stages[was], stages[now]) == steps.has((was, now, event))
      }
    }
  }
}

test "an entry for Eid al-Adha can't have another event, time or author" {
  fair = adha_entry(:taken_back)
  forged = each(
    adha_entry(:confirmed(may(16))),
    AdhaEntry { ..fair, author_id: "bo" },
    AdhaEntry { ..fair, at: Moment.epoch() + 1s },
  )

  broken = broken_by("coordinator", db => {
    db.adhas.put(1448, in_may())
    db.adha_history.put((1448, "second"), forged)
  })

  expect broken is some(rule) and rule.contains("the history says how, when and by whom")
}

test "an Eid al-Adha is saved under its own year" {
  broken = broken_by("coordinator", db => {
    db.adhas.put(1449, in_may())
    db.adha_history.put((1449, "first"), adha_entry(:entered(in_may().possible)))
  })

  expect broken == "an Eid al-Adha is saved under its own year"
}

// ## The ministry's closures

test "only a coordinator can change the ministry's closures" {
  user = each("ann", "", "coordinator")
  may = user == "coordinator"
  expect is_allowed(user, db => db.closures.put(each("past", "new"), national_day())) == may
  expect is_allowed(user, db => db.closures.remove("past")) == may
}

test "the ministry has up to 100 closures" {
  (added, rule) = each((99, none), (100, some("the ministry has up to 100 closures")))
  expect broken_by("coordinator", db => {
    for id in 0..added { db.closures.put("{id}", adha_holiday()) }
  }) == rule
}

fn may_put(id: Str, period: ministry.Period) -> Bool {
  closure = Closure { reason: "Renamed", period }
  broken_by("coordinator", db => db.closures.put(id, closure), now: new_year()) is none
}

test "no closure of the ministry is given dates that have ended, or that begin before 2000" {
  (id, last, is_yearly) = (each("past", "new"), each("1969-01-01", "1969-12-31"), each(true, false))
  is_kept = id == "past" and last == "1969-01-01" and not is_yearly
  expect may_put(id, dated("1969-01-01", last, is_yearly: is_yearly)) == is_kept
  expect not may_put(id, dated("2026-01-01", "2026-12-31", is_yearly: is_yearly))
  for first in ["1448-09-23", "1969-01-01", "1999-12-31", "2000-01-01"] {
    expect may_put(id, dated(first, "2027-01-01")) == (first == "2000-01-01")
  }
}
