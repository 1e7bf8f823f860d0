// What the server saves, and the rules that it follows. Rows are held in memory, and each change is
// synced to a log on disk before the reply is sent.
import unicode
import server/members
import server/saved_state
import server/store
import ./roles { Role }

// A form shows the message that follows each `where`.
pub type UserName = Text
  where not it.is_blank() and it.char_count() <= 100, "Enter a name of up to 100 characters."

pub type AreaName = Text
  where not it.is_blank() and it.char_count() <= 60, "Enter a name of up to 60 characters."

pub data Area { name: AreaName }
pub data AreaIndexes { name: store.Index<Text> }

pub AreaIndexes is store.Indexes<Text, Area> {
  fn add_keys(edit self, _id: Text, area: Area) { @name.add_unique(unicode.name_key(area.name)) }
}

pub type State {
  // By user id. Show these to others, and not email addresses.
  pub names: store.Table<Text, UserName> = store.Table(),
  pub areas: store.Table<Text, Area, store.InMemory, AreaIndexes> = store.Table(),
}

pub State is store.Tables

pub const database = saved_state.Database<State>.new()

// Users sign in with an email address that they've shown is theirs. Their session is in a cookie.
pub const store_options: saved_state.Options = saved_state.Options {
  members: members.Options {
    token_transport: :cookie,
    names: :confirmed_emails,
    // So that a registrar who leaves can be removed by another.
    top_role: Role.registrar.rank(),
  },
}

pub State is saved_state.Stored {
  keeps_members = true
  keeps_jobs = true
  staff_role = Role.registrar.rank()  // The lowest rank for an export that takes `Staff`.

  // This runs after every change, whichever mutation, job or sign-up made it. If a rule is broken,
  // nothing is saved. Each `proved require` has `stet prove` show that no mutation breaks it.
  fn rules(before: State, after: State, edit tx: saved_state.Tx) {
    // A new table won't compile until it's listed here.
    State { names, areas } = after
    is_registrar = tx.role >= Role.registrar.rank()

    only_own_name = names.all_changes(before.names, (member_id, _, _) => member_id == tx.user_id)
    tx.guard_rule("only a registrar can set someone else's name", only_own_name or is_registrar)

    only_registrar = areas.all_changes(before.areas, (_, _, _) => is_registrar)
    kept_lists = tx.keeps_rule("only a registrar keeps the lists", only_registrar)
    proved require kept_lists
  }
}
