// What the server saves, and the rules that every change has to follow. The tables are private to
// this module, so other code reaches them only through access.stet.
part access

import calls
import server/backend { Staff, Tx, User }
import server/members
import server/saved_state
import server/store
import ./plan { Plan }
import ./roles
import ./roles { Role }

pub type UserName = Text
  where not it.is_blank() and it.char_count() <= 100, "Enter a name of up to 100 characters."

pub data Shot { plan: Plan }

pub type State {
  // By user id. These are shown to the crew in place of email addresses.
  names: store.Table<Text, UserName> = store.Table(),
  shots: store.Table<Text, Shot> = store.Table(),  // by id
  on_set: Text? = none,                            // the id of the shot that's being animated
}

pub State is store.Tables

pub const database = saved_state.Database<State>.new()

// Users sign in with an email address that they've shown is theirs. Their session is in a cookie.
pub const store_options: saved_state.Options = saved_state.Options {
  members: members.Options {
    token_transport: :cookie,
    names: :confirmed_emails,
    top_role: Role.director.rank(),  // so that a director who leaves can be removed by another
  },
}

pub State is saved_state.Stored {
  keeps_members = true
  keeps_jobs = true
  staff_role = Role.director.rank()  // The lowest rank for an export that takes `Staff`.

  // This runs after every change, and nothing is saved if a rule is broken. Each `proved require`
  // has `stet prove` show that no mutation can break that rule.
  fn rules(before: State, after: State, edit tx: saved_state.Tx) {
    State { names, shots, on_set } = after
    is_director = roles.is_director(tx.role)

    only_own_name = names.all_changes(before.names, (id, _, _) => id == tx.user_id)
    tx.guard_rule("only a director sets someone else's name", only_own_name or is_director)

    same_plans = shots.all_changes(before.shots, (_, _, _) => false) and on_set == before.on_set
    kept_plans = tx.keeps_rule("only a director plans or changes a shot", same_plans or is_director)
    proved require kept_plans
  }
}
