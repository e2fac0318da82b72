// What the server saves, and the rules that it follows. Rows are held in memory, and each change is
// synced to a log on disk before the reply is sent.
import server/members
import server/saved_state
import server/store
import ./profile { Profile }
import ./roles { Role }

// A form shows the message that follows each `where`.
pub type UserName = Text
  where not it.is_blank() and it.char_count() <= 100, "Enter a name of up to 100 characters."

pub data Editor { profile: Profile }

pub type State {
  // By user id. Show these to others, and not email addresses.
  pub names: store.Table<Text, UserName> = store.Table(),
  pub editors: store.Table<Text, Editor> = store.Table(),  // by user id
}

pub State is store.Tables

pub const database = saved_state.Database<State>.new()

// Users sign in with an email address that they've shown is theirs. Their session is in a cookie.
pub const store_options: saved_state.Options = saved_state.Options {
  members: members.Options {
    token_transport: :cookie,
    names: :confirmed_emails,
    // So that an admin who leaves can be removed by another. Any admin can then demote or disable
    // the rest, so say that in your README.
    top_role: Role.admin.rank(),
  },
}

pub State is saved_state.Stored {
  keeps_members = true
  keeps_jobs = true
  staff_role = Role.admin.rank()  // The lowest rank for an export that takes `Staff`.

  // This runs after every change, whichever mutation, job or sign-up made it. If a rule is broken,
  // nothing is saved. state.tests breaks each one.
  fn rules(before: State, after: State, edit tx: saved_state.Tx) {
    State { names, editors } = after
    is_admin = tx.role >= Role.admin.rank()

    only_own_name = names.all_changes(before.names, (id, _, _) => id == tx.user_id)
    tx.guard_rule("only an admin can set someone else's name", only_own_name or is_admin)

    only_own_hours = editors.all_changes(before.editors, (id, _, _) => id == tx.user_id)
    kept_own_hours =
      tx.keeps_rule("only an editor can change their own availability", only_own_hours)
    proved require kept_own_hours
  }
}

pub fn State.profile_of(self, editor_id: Str) -> Profile {
  @editors.get(editor_id)?.profile else Profile {}
}
