// These tests break each rule in `State.rules` on purpose. The mutations never do, so nothing else
// would notice if a rule were weakened or removed.
import ../share/profile { Bilingual }

fn office_of(editor_id: Str) -> Office {
  profile = Profile { name: Bilingual { english: "Permits" }, location: Bilingual {} }
  Office { profile, editor_ids: [editor_id] }
}

// Ann edits the permits office, and Bo edits the archive.
fn sample_state() -> State {
  var sample = State {}
  sample.offices.insert("permits", office_of("ann"))
  sample.offices.insert("archive", office_of("bo"))
  sample
}

// Returns whether the rules let this user make this edit. Only "coordinator" has that role.
fn is_allowed(user_id: Str, make_edit: fn(edit State)) -> Bool {
  before = sample_state()
  role: Role = if user_id == "coordinator" { :coordinator } else { :editor }
  var after = copy before, tx = saved_state.fake_tx(user_id, Moment.epoch(), role.rank())
  make_edit(edit after)
  saved_state.run_rules(before, after, edit tx)
  tx.broken_rule is none
}

test "only a coordinator can set someone else's name" {
  expect is_allowed(each("ann", "coordinator"), db => db.names.put("ann", "Ann"))
  expect not is_allowed("bo", db => db.names.put("ann", "Ann"))
}

test "only a coordinator can change the offices or their editors" {
  user = each("ann", "bo", "coordinator")
  may = user == "coordinator"
  expect is_allowed(user, db => db.offices.put("new", office_of("ann"))) == may
  expect is_allowed(user, db => db.offices.put("permits", office_of("bo"))) == may
  expect is_allowed(user, db => db.offices.remove("permits")) == may
}
