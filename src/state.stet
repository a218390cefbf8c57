// What the server saves, and the rules that every change has to follow.
import time { Date }
import server/members
import server/saved_state { Tx }
import server/store
import ../share/adha { Adha }
import ../share/calendar { Day, Range }
import ../share/ministry { Closure, most_closures }
import ../share/profile { Profile }
import ../share/ramadan { Confirmed, End, Outcome, Ramadan }
import ../share/schedule { Schedule }
import ./roles { Role }

pub type UserName = Text
  where not it.is_blank() and it.char_count() <= 100, "Enter a name of up to 100 characters."

pub data Office { profile: Profile, editor_ids: List<Text> = [] }
pub data Hours { schedule: Schedule, saved_at: Moment }

pub type RamadanEvent = entered(first: Range, last: Range) | confirmed(End, Day) | taken_back(End)

pub data RamadanEntry { at: Moment, author_id: Text, event: RamadanEvent }

pub type AdhaEvent = entered(Range) | confirmed(Day) | taken_back
pub data AdhaEntry { at: Moment, author_id: Text, event: AdhaEvent }

pub type State {
  pub names: store.Table<Text, UserName> = store.Table(),   // by user id
  pub offices: store.Table<Text, Office> = store.Table(),   // by id
  pub hours: store.Table<Text, Hours> = store.Table(),      // by office id
  pub ramadans: store.Table<Int, Ramadan> = store.Table(),  // by Hijri year

  // Ramadan's, by Hijri year and then id.
  pub history: store.Table<(Int, Text), RamadanEntry> = store.Table(),

  // The id of whoever last sent someone's invitation, by the id of the person who was invited.
  pub senders: store.Table<Text, Text> = store.Table(),

  // These are keyed as Ramadan's are.
  pub adhas: store.Table<Int, Adha> = store.Table(),
  pub adha_history: store.Table<(Int, Text), AdhaEntry> = store.Table(),

  pub closures: store.Table<Text, Closure> = store.Table(),  // the ministry's, by id
}

pub State is store.Tables

pub const database = saved_state.Database<State>.new()

// Users sign in with an email address that they've shown is theirs. Their session is in a cookie.
pub const store_options: saved_state.Options = saved_state.Options {
  members: members.Options {
    token_transport: :cookie,
    names: :confirmed_emails,
    // This lets a coordinator who leaves be removed by another.
    top_role: Role.coordinator.rank(),
  },
}

pub State is saved_state.Stored {
  keeps_members = true
  keeps_jobs = true
  staff_role = Role.coordinator.rank()

  // This runs after every change, whichever mutation made it. If a rule is broken, nothing is
  // saved. Each `proved require` shows that no mutation tries to.
  fn rules(before: State, after: State, edit tx: Tx) {
    // A new table won't compile until it's listed here, so give it its rules then.
    State {
      names,
      senders,
      offices: _,
      hours: _,
      closures: _,
      ramadans: _,
      history: _,
      adhas: _,
      adha_history: _,
    } = after

    // The rules for people stay here, since the groups below can only leave their proofs to each
    // mutation if this function has a `proved require` of its own.
    only_own_name = names.all_changes(before.names, (id, _, _) => id == tx.user_id)
    tx.guard_rule(
      "only a coordinator can set someone else's name",
      only_own_name or is_coordinator(tx),
    )

    kept_senders = tx.keeps_rule(
      "an invitation belongs to the coordinator who sends it",
      senders.all_changes(before.senders, (_, _, now) => {
        is_coordinator(tx) and (now is none or now == tx.user_id)
      }),
    )
    proved require kept_senders

    rules_for_offices(before, after, edit tx)
    rules_for_closures(before, after, edit tx)
    rules_for_ramadan(before, after, edit tx)
    rules_for_adha(before, after, edit tx)
  }

  // These hold of all the rows, and a release tests them on the rows that it starts with.
  fn invariants(before: State, after: State, edit checks: saved_state.Checks) {
    have_offices = after.hours.all_changes(
      before.hours,
      (id, _, now) => now is none or after.offices.has(id),
    )
      and after.offices.all_changes(
        before.offices,
        (id, _, now) => now is not none or not after.hours.has(id),
      )
    kept_offices = checks.keeps_rule("hours belong to an office that's listed", have_offices)
    proved require kept_offices

    // A row that keeps its year was tested when it was added.
    is_under_own_year = after.ramadans.all_changes(before.ramadans, (year, was, now) => {
      now is none or now?.year == year or now?.year == was?.year
    })

    kept_years = checks.keeps_rule("a Ramadan is saved under its own year", is_under_own_year)
    proved require kept_years

    is_adha_under_own_year = after.adhas.all_changes(before.adhas, (year, was, now) => {
      now is none or now?.year == year or now?.year == was?.year
    })

    kept_adha_years =
      checks.keeps_rule("an Eid al-Adha is saved under its own year", is_adha_under_own_year)
    proved require kept_adha_years

    proved require if before.is_valid() and checks.have_passed() { after.is_valid() }
  }
}

// This is true of whatever the server has saved or started with.
pub spec fn State.is_valid(self) -> Bool {
  (every id: Text { @hours.row(id) is none or @offices.row(id) is not none }) and every year: Int {
    (if @ramadans.row(year) is some(dates) { dates.year == year })
      and (if @adhas.row(year) is some(dates) { dates.year == year })
  }
}

pub proof fn new_state_is_valid() { claim State {}.is_valid() }

fn is_coordinator(tx: Tx) -> Bool { tx.role >= Role.coordinator.rank() }

// ## Offices

fn rules_for_offices(before: State, after: State, edit tx: Tx) {
  kept_coordinator = tx.keeps_rule(
    "only a coordinator can change the offices or their editors",
    after.offices.all_changes(before.offices, (_, _, _) => is_coordinator(tx)),
  )
  proved require kept_coordinator

  // The editors are those from before the change, unless it adds the office. Hours are also
  // removed along with their office.
  kept_editors = tx.keeps_rule(
    "only an office's editors can change its hours",
    after.hours.all_changes(before.hours, (id, _, now) => {
      office = before.offices.get(id) else after.offices.get(id)
      is_editor = office is some(it) and it.editor_ids.has(tx.user_id)
      is_editor or (now is none and not after.offices.has(id))
    }),
  )
  proved require kept_editors
}

// ## Closures

// The table `closures` has the ministry's. An office's own are part of its hours.
fn rules_for_closures(before: State, after: State, edit tx: Tx) {
  kept_coordinator = tx.keeps_rule(
    "only a coordinator can change the ministry's closures",
    after.closures.all_changes(before.closures, (_, _, _) => is_coordinator(tx)),
  )
  proved require kept_coordinator

  kept_limit = tx.keeps_rule(
    "the ministry has up to 100 closures",
    after.closures.size() <= max(most_closures, before.closures.size()),
  )
  proved require kept_limit

  kept_ministry_dates = tx.keeps_rule(
    "no closure of the ministry is given dates that have ended, or that begin before 2000",
    after.closures.all_changes(before.closures, (_, was, now) => {
      adds_no_mistyped_ministry_closure(was, now, tx.now)
    }),
  )
  proved require kept_ministry_dates

  kept_office_dates = tx.keeps_rule(
    "no closure is given dates that have ended, or that begin before 2000",
    after.hours.all_changes(before.hours, (_, was, now) => {
      saved = now else return true
      adds_no_mistyped_office_closure(was?.schedule, saved.schedule, tx.now)
    }),
  )
  proved require kept_office_dates
}

// Whether a closure may be given these dates: it still has a day to close in Riyadh, and its first
// year isn't one that could be Hijri.
pub fn are_plausible(from: Date, through: Date, now: Moment) -> Bool {
  from.year >= 2000 and through.day_number() >= calendar.riyadh_day(now)
}

// Whether each of an office's closures has such dates, or was saved before with the same ones.
pub fn adds_no_mistyped_office_closure(before: Schedule?, after: Schedule, now: Moment) -> Bool {
  after.holidays.all(it => {
    are_plausible(it.from, it.through, now)
      or (before is some(saved)
        and saved.holidays.any(
          was => (was.id, was.from, was.through) == (it.id, it.from, it.through)
        ))
  })
}

// The same for one of the ministry's. A yearly one goes by its first year.
pub fn adds_no_mistyped_ministry_closure(before: Closure?, after: Closure?, now: Moment) -> Bool {
  some(:dates(dates)) = after?.period else return true
  are_plausible(dates.from, dates.through, now) or before?.period == after?.period
}

// ## Ramadan

fn rules_for_ramadan(before: State, after: State, edit tx: Tx) {
  kept_coordinator = tx.keeps_rule(
    "only a coordinator can enter or confirm Ramadan's dates",
    after.ramadans.all_changes(before.ramadans, (_, _, _) => is_coordinator(tx)),
  )
  proved require kept_coordinator

  kept_one_step = tx.keeps_rule(
    "dates are confirmed or taken back one at a time, and not while the possible ones change",
    after.ramadans.all_changes(before.ramadans, (_, was, now) => is_one_step(was, now)),
  )
  proved require kept_one_step

  kept_record = tx.keeps_rule(
    "each change to the dates adds one history entry",
    after.ramadans.all_changes(before.ramadans, (year, _, _) => {
      after.history.count_under(year) == before.history.count_under(year) + 1
    }),
  )
  proved require kept_record

  kept_history = tx.keeps_rule(
    "nobody can alter the history",
    after.history.all_changes(before.history, (_, was, _) => was is none),
  )
  proved require kept_history

  kept_truth = tx.keeps_rule(
    "a history entry says what changed, when and by whom",
    after.history.all_changes(before.history, ((year, _), _, now) => {
      now is some(entry)
        and (entry.at == tx.now and entry.author_id == tx.user_id)
        and entry.event.describes(before.ramadans.get(year), after.ramadans.get(year))
    }),
  )
  proved require kept_truth
}

// Whether the change enters the possible dates, makes one confirmation or takes one back, and does
// nothing else. This calls none of Ramadan's methods, so that a slip in one can't loosen the rule.
fn is_one_step(was: Ramadan?, now: Ramadan?) -> Bool {
  after = now else return false
  before = was else return after.confirmed is :neither
  if after.confirmed == before.confirmed { return true }
  after.first == before.first
    and after.last == before.last
    and (adds_one(before.confirmed, after.confirmed) or adds_one(after.confirmed, before.confirmed))
}

fn adds_one(fewer: Confirmed, more: Confirmed) -> Bool {
  match more {
    :neither => false
    :first(_) => fewer is :neither
    :both(known) => fewer == :first(known.first)
  }
}

// Whether this is what happened to the dates. No event describes dates that haven't changed.
fn RamadanEvent.describes(self, was: Ramadan?, now: Ramadan?) -> Bool {
  after = now else return false
  before = was?.confirmed else :neither
  match self {
    :entered(first, last) => {
      was != now and after.first == first and after.last == last and after.confirmed == before
    }
    :confirmed(:first, day) => before is :neither and after.confirmed == :first(day)
    :confirmed(:last, day) => {
      before is :first(first) and after.confirmed == :both(Outcome { first, last: day })
    }
    :taken_back(:first) => before is :first(_) and after.confirmed is :neither
    :taken_back(:last) => before is :both(known) and after.confirmed == :first(known.first)
  }
}

// ## Eid al-Adha

fn rules_for_adha(before: State, after: State, edit tx: Tx) {
  kept_coordinator = tx.keeps_rule(
    "only a coordinator can enter or confirm Eid al-Adha's day",
    after.adhas.all_changes(before.adhas, (_, _, _) => is_coordinator(tx)),
  )
  proved require kept_coordinator

  kept_record = tx.keeps_rule(
    "each change to Eid al-Adha's days adds one history entry",
    after.adhas.all_changes(before.adhas, (year, _, _) => {
      after.adha_history.count_under(year) == before.adha_history.count_under(year) + 1
    }),
  )
  proved require kept_record

  kept_history = tx.keeps_rule(
    "nobody can alter Eid al-Adha's history",
    after.adha_history.all_changes(before.adha_history, (_, was, _) => was is none),
  )
  proved require kept_history

  kept_truth = tx.keeps_rule(
    "Eid al-Adha's days change one step at a time, and the history says how, when and by whom",
    after.adha_history.all_changes(before.adha_history, ((year, _), _, now) => {
      now is some(entry)
        and (entry.at == tx.now and entry.author_id == tx.user_id)
        and entry.event.describes(before.adhas.get(year), after.adhas.get(year))
    }),
  )
  proved require kept_truth
}

// Whether this happened to the days, and nothing else did. So they need no `is_one_step`.
fn AdhaEvent.describes(self, was: Adha?, now: Adha?) -> Bool {
  after = now else return false
  (confirmed, has_same_days) = (was?.confirmed, was?.possible == after.possible)
  match self {
    :entered(days) => not has_same_days and after.possible == days and after.confirmed == confirmed
    :confirmed(day) => has_same_days and confirmed is none and after.confirmed == day
    :taken_back => has_same_days and confirmed is not none and after.confirmed is none
  }
}
