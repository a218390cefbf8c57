// What the server saves, and the rules that every change has to follow.
import server/members
import server/saved_state
import server/store
import ../share/profile { Profile }
import ./roles { Role }

pub type UserName = Text
  where not it.is_blank() and it.char_count() <= 100, "Enter a name of up to 100 characters."

pub data Office { profile: Profile, editor_ids: List<Text> = [] }

pub type State {
  pub names: store.Table<Text, UserName> = store.Table(),  // by user id
  pub offices: store.Table<Text, Office> = store.Table(),  // by id
}

pub State is store.Tables

pub const database = saved_state.Database<State>.new()

// Users sign in with an email address that they've shown is theirs. Their session is in a cookie.
pub const store_options: saved_state.Options = saved_state.Options {
  members: members.Options {
    token_transport: :cookie,
    names: :confirmed_emails,
    // This lets a coordinator who leaves be removed by another.
    top_role: Role.coordinator.rank(),
  },
}

pub State is saved_state.Stored {
  keeps_members = true
  keeps_jobs = true
  staff_role = Role.coordinator.rank()

  // This runs after every change, whichever mutation made it. If a rule is broken, nothing is
  // saved. Each `proved require` shows that no mutation tries to.
  fn rules(before: State, after: State, edit tx: saved_state.Tx) {
    State { names, offices } = after
    is_coordinator = tx.role >= Role.coordinator.rank()

    only_own_name = names.all_changes(before.names, (member_id, _, _) => member_id == tx.user_id)
    tx.guard_rule("only a coordinator can set someone else's name", only_own_name or is_coordinator)

    kept_offices = tx.keeps_rule(
      "only a coordinator can change the offices or their editors",
      offices.all_changes(before.offices, (_, _, _) => is_coordinator),
    )
    proved require kept_offices
  }
}
