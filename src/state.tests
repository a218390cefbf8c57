// These tests break each rule in `State.rules` on purpose. The mutations never do, so nothing else
// would notice if a rule were weakened or removed.
import ../share/calendar { on }
import ../share/profile { Bilingual }
import ../share/ramadan { begun, outcome, unconfirmed }
import ../share/schedule { civil_service, service_desk }

fn office_of(editor_id: Str) -> Office {
  profile = Profile { name: Bilingual { english: "Permits" }, location: Bilingual {} }
  Office { profile, editor_ids: [editor_id] }
}

fn hours_of(schedule: Schedule) -> Hours { Hours { schedule, saved_at: Moment.epoch() } }

// Ann edits the permits office, and Bo edits the archive. Ramadan has begun on 8 February.
fn sample_state() -> State {
  var sample = State {}
  sample.offices.insert("permits", office_of("ann"))
  sample.offices.insert("archive", office_of("bo"))
  sample.hours.insert("permits", hours_of(civil_service()))
  save_dates(edit sample, begun("2027-02-08"), "first")
  sample
}

fn save_dates(edit db: State, dates: Ramadan, entry_id: Str = "second") {
  db.ramadans.put(dates.year, dates)
  db.history.put((dates.year, entry_id), entry_by("coordinator"))
}

fn entry_by(author_id: Str) -> Entry {
  Entry { at: Moment.epoch(), author_id, event: :taken_back(:first) }
}

// Returns the rule that refuses this user's edit, if any. Only "coordinator" has that role.
fn broken_by(user_id: Str, make_edit: fn(edit State)) -> Text? {
  before = sample_state()
  role: Role = if user_id == "coordinator" { :coordinator } else { :editor }
  var after = copy before, tx = saved_state.fake_tx(user_id, Moment.epoch(), role.rank())
  make_edit(edit after)
  saved_state.run_rules(before, after, edit tx)
  tx.broken_rule.map(rule => Text(rule.text()))
}

fn is_allowed(user_id: Str, make_edit: fn(edit State)) -> Bool {
  broken_by(user_id, make_edit) is none
}

test "only a coordinator can set someone else's name" {
  expect is_allowed(each("ann", "coordinator"), db => db.names.put("ann", "Ann"))
  expect not is_allowed("bo", db => db.names.put("ann", "Ann"))
}

test "only a coordinator can change the offices or their editors" {
  user = each("ann", "bo", "coordinator")
  may = user == "coordinator"
  expect is_allowed(user, db => db.offices.put("new", office_of("ann"))) == may
  expect is_allowed(user, db => db.offices.put("permits", office_of("bo"))) == may
  expect is_allowed(user, db => db.offices.remove("archive")) == may
}

test "only an office's editors can change its hours" {
  (user, changed) = (each("ann", "bo", "coordinator"), hours_of(service_desk()))
  expect is_allowed(user, db => db.hours.put("permits", changed)) == (user == "ann")
  expect is_allowed(user, db => db.hours.remove("permits")) == (user == "ann")
  expect is_allowed(user, db => db.hours.put("archive", changed)) == (user == "bo")
}

test "a coordinator can't make themselves an editor and change the hours in one change" {
  (id, is_removal) = each(("permits", false), ("permits", true), ("archive", false))
  broken = broken_by("coordinator", db => {
    db.offices.put(id, office_of("coordinator"))
    if is_removal { db.hours.remove(id) } else { db.hours.put(id, hours_of(service_desk())) }
  })

  expect broken == "only an office's editors can change its hours"
}

test "a new office only comes with hours if whoever adds it is its editor" {
  editor = each("ann", "coordinator")
  is_added = is_allowed("coordinator", db => {
    db.offices.put("new", office_of(editor))
    db.hours.put("new", hours_of(service_desk()))
  })

  expect is_added == (editor == "coordinator")
}

test "hours belong to an office that's listed" {
  expect not is_allowed("coordinator", db => db.hours.put("nowhere", hours_of(service_desk())))
  expect not is_allowed("coordinator", db => db.offices.remove("permits"))
  expect is_allowed("coordinator", db => {
    db.offices.remove("permits")
    db.hours.remove("permits")
  })
}

test "only a coordinator can enter or confirm Ramadan's dates" {
  ended = begun("2027-02-08").confirming(:last, on("2027-03-09")) else panic("it's possible")
  dates = each(ended, unconfirmed())
  expect is_allowed("coordinator", db => save_dates(edit db, dates))
  expect not is_allowed(each("ann", ""), db => save_dates(edit db, dates))
}

test "a confirmed date stays until it's taken back" {
  expect not is_allowed("coordinator", db => save_dates(edit db, begun("2027-02-09")))
  expect not is_allowed("coordinator", db => {
    save_dates(edit db, unconfirmed())
    db.ramadans.remove(1448)
  })
}

test "a change takes the dates one step, and never confirms and widens them at once" {
  (was, now) = (each(0..6), each(0..6))
  stages: List<Confirmed> = [
    :neither,
    :first(on("2027-02-08")),
    :first(on("2027-02-09")),
    :both(outcome("2027-02-08", "2027-03-08")),
    :both(outcome("2027-02-08", "2027-03-09")),
    :both(outcome("2027-02-09", "2027-03-09")),
  ]

  is_step = [(0, 1), (0, 2), (1, 3), (1, 4), (2, 5)].has((min(was, now), max(was, now)))
  before = Ramadan { ..unconfirmed(), confirmed: stages[was] }
  after = Ramadan { ..before, confirmed: stages[now] }
  expect is_one_step(before, after) == (is_step or was == now)
  expect is_one_step(none, after) == (now == 0)

  more_firsts = Ramadan { ..after, first: Range { ..after.first, latest: on("2027-02-10") } }
  fewer_lasts = Ramadan { ..after, last: Range { ..after.last, latest: on("2027-03-09") } }
  expect is_one_step(before, more_firsts) == (was == now)
  expect is_one_step(before, fewer_lasts) == (was == now)
}

test "each change to the dates is added to a history that nobody can alter" {
  expect not is_allowed("coordinator", db => db.ramadans.put(1448, unconfirmed()))
  expect not is_allowed("coordinator", db => db.history.remove((1448, "first")))
  expect not is_allowed("coordinator", db => db.history.put((1448, "first"), entry_by("ann")))
  expect not is_allowed("ann", db => db.history.put((1448, "second"), entry_by("ann")))
}

test "a Ramadan is saved under its own year" {
  expect not is_allowed("coordinator", db => {
    db.ramadans.put(1449, unconfirmed())
    db.history.put((1449, "first"), entry_by("coordinator"))
  })
}
