// What the server saves, and the rules that it follows. Rows are held in memory, and each change is
// synced to a log on disk before the reply is sent.
import server/members
import server/saved_state
import server/store
import ../share/limits { max_courses }
import ./entries { Course, Occasion, UserName }

pub data Potluck { host_id: Text, occasion: Occasion, courses: List<Course> }
  where 1 <= courses.size <= max_courses

pub type State {
  // By user id. Show these to others, and not email addresses.
  pub names: store.Table<Text, UserName> = store.Table(),
  pub potlucks: store.Table<Text, Potluck> = store.Table(),  // by id
}

pub State is store.Tables

pub const database = saved_state.Database<State>.new()

// Users sign in with an email address that they've shown is theirs. Their session is in a cookie.
pub const store_options: saved_state.Options = saved_state.Options {
  members: members.Options { token_transport: :cookie, names: :confirmed_emails },
}

pub State is saved_state.Stored {
  keeps_members = true
  keeps_jobs = true

  // This runs after every change, whichever mutation, job or sign-up made it. If a rule is broken,
  // nothing is saved. To add a rule, copy one of these, and test it in state.tests.
  fn rules(before: State, after: State, edit tx: saved_state.Tx) {
    // A new table won't compile until it's listed here. Give it a rule, or write `name: _`.
    State { names, potlucks } = after

    only_own_name = names.all_changes(before.names, (member_id, _, _) => member_id == tx.user_id)
    kept_only_own_name = tx.keeps_rule("nobody can set someone else's name", only_own_name)
    proved require kept_only_own_name

    only_hosts = potlucks.all_old_rows(before.potlucks, potluck => potluck.host_id == tx.user_id)
      and potlucks.all_new_values(before.potlucks, it => it.host_id, id => id == tx.user_id)
    kept_only_hosts = tx.keeps_rule("only its host can change a potluck", only_hosts)
    proved require kept_only_hosts
  }
}
