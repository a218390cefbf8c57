// Proves that no public query's reply or refusal depends on who else edits an office. Nothing calls
// this code. Add a function here for each new query that isn't just for coordinators.
import calls { CallError }
import error
import time { Date, YearMonth }
import server/backend { Now, User }
import ../share/calendar { HijriYear }
import ./account
import ./adha_dates
import ./closures
import ./dates
import ./offices
import ./open_now
import ./state { Office, State }
import ./visits

type Reply<T> = replied(T) | refused(CallError) | broken(error.Error)

fn reply<T>(query: fn() -> T fails CallError | error.Error) -> Reply<T> {
  answer = query() catch failure {
    return match failure {
      CallError(refusal) => :refused(refusal)
      error.Error(fault) => :broken(fault)
    }
  }

  :replied(answer)
}

// Any other list of editors, for any one office.
pub data Secret { office_id: Text, editor_ids: List<Text> }

// A user may know whether they edit the office themselves, so a change to that isn't made.
fn changed(db: State, user: User?, secret: Secret) -> State {
  var other = copy db
  office = db.offices.get(secret.office_id) else return other
  if user is some(known) and secret.editor_ids.has(known.id) != office.editor_ids.has(known.id) {
    return other
  }

  other.offices.put(secret.office_id, Office { ..office, editor_ids: secret.editor_ids })
  other
}

pub fn me_keeps(secret: Secret, db: State, user: User?) -> ProofOnly<Bool> fails nothing {
  claim result

  other = changed(db, user, secret)
  before = reply(() => account.me(user, db))
  after = reply(() => account.me(user, other))
  proof_only(identical(before, after))
}

pub fn office_keeps(secret: Secret, db: State, user: User?, id: Text) -> ProofOnly<Bool>
    fails nothing {
  claim result

  other = changed(db, user, secret)
  before = reply(() => offices.one(user, db, id))
  after = reply(() => offices.one(user, other, id))
  proof_only(identical(before, after))
}

pub fn directory_keeps(secret: Secret, db: State, user: User?) -> ProofOnly<Bool> fails nothing {
  claim result

  other = changed(db, user, secret)
  before = reply(() => offices.list(user, db))
  after = reply(() => offices.list(user, other))
  proof_only(identical(before, after))
}

pub fn line_keeps(secret: Secret, db: State, now: Now, id: Text) -> ProofOnly<Bool> fails nothing {
  claim result

  other = changed(db, none, secret)
  before = reply(() => open_now.one(db, now, id))
  after = reply(() => open_now.one(other, now, id))
  proof_only(identical(before, after))
}

pub fn lines_keeps(secret: Secret, db: State, now: Now) -> ProofOnly<Bool> fails nothing {
  claim result

  other = changed(db, none, secret)
  before = reply(() => open_now.list(db, now))
  after = reply(() => open_now.list(other, now))
  proof_only(identical(before, after))
}

pub fn report_keeps(secret: Secret, db: State, now: Now, only: Text?) -> ProofOnly<Bool>
    fails nothing {
  claim result

  other = changed(db, none, secret)
  before = reply(() => open_now.report(db, now, only))
  after = reply(() => open_now.report(other, now, only))
  proof_only(identical(before, after))
}

pub fn ramadan_keeps(secret: Secret, db: State, now: Now, year: HijriYear?) -> ProofOnly<Bool>
    fails nothing {
  claim result

  other = changed(db, none, secret)
  before = reply(() => dates.of_year(db, now, year))
  after = reply(() => dates.of_year(other, now, year))
  proof_only(identical(before, after))
}

pub fn adha_keeps(secret: Secret, db: State, now: Now, year: HijriYear?) -> ProofOnly<Bool>
    fails nothing {
  claim result

  other = changed(db, none, secret)
  before = reply(() => adha_dates.of_year(db, now, year))
  after = reply(() => adha_dates.of_year(other, now, year))
  proof_only(identical(before, after))
}

pub fn closures_keeps(secret: Secret, db: State) -> ProofOnly<Bool> fails nothing {
  claim result

  other = changed(db, none, secret)
  before = reply(() => closures.list(db))
  after = reply(() => closures.list(other))
  proof_only(identical(before, after))
}

pub fn month_keeps(secret: Secret, db: State, shown: YearMonth, ids: List<Text>) -> ProofOnly<Bool>
    fails nothing {
  claim result

  other = changed(db, none, secret)
  before = reply(() => visits.month(db, shown, ids))
  after = reply(() => visits.month(other, shown, ids))
  proof_only(identical(before, after))
}

pub fn plan_keeps(
  secret: Secret,
  db: State,
  now: Now,
  date: Date?,
  ids: List<Text>,
) -> ProofOnly<Bool> fails nothing {
  claim result

  other = changed(db, none, secret)
  prove db.offices.entries().map(row => copy row.0)
    == other.offices.entries().map(row => copy row.0)
  before = reply(() => visits.plan(db, now, date, ids))
  after = reply(() => visits.plan(other, now, date, ids))
  proof_only(identical(before, after))
}
