// What the server saves, and the rules that it follows. Rows are held in memory, and each change is
// synced to a log on disk before the reply is sent.
import server/members
import server/saved_state
import server/store
import ../share/course { Trigger, Word }
import ./roles { Role }

// A form shows the message that follows each `where`.
pub type UserName = Text
  where not it.is_blank() and it.char_count() <= 100, "Enter a name of up to 100 characters."

pub data WordIndexes { excepted_after: store.Index<Text> }  // by trigger id

pub WordIndexes is store.Indexes<Text, Word> {
  fn add_keys(edit self, _id: Text, word: Word) {
    for exception in word.exceptions { @excepted_after.add(exception.trigger_id) }
  }
}

pub type State {
  // By user id. Show these to others, and not email addresses.
  pub names: store.Table<Text, UserName> = store.Table(),
  pub triggers: store.Table<Text, Trigger> = store.Table(),                         // by id
  pub words: store.Table<Text, Word, store.InMemory, WordIndexes> = store.Table(),  // by id
}

pub State is store.Tables

pub const database = saved_state.Database<State>.new()

// Users sign in with an email address that they've shown is theirs. Their session is in a cookie.
pub const store_options: saved_state.Options = saved_state.Options {
  members: members.Options {
    token_transport: :cookie,
    names: :confirmed_emails,
    // So that an admin who leaves can be removed by another. Any admin can then demote or disable
    // the rest, so say that in your README.
    top_role: Role.admin.rank(),
  },
}

pub State is saved_state.Stored {
  keeps_members = true
  keeps_jobs = true
  staff_role = Role.editor.rank()  // The lowest rank for an export that takes `Staff`.

  // This runs after every change, whichever mutation, job or sign-up made it. If a rule is broken,
  // nothing is saved. To add a rule, copy one of these, and test it in state.tests.
  fn rules(before: State, after: State, edit tx: saved_state.Tx) {
    // A new table won't compile until it's listed here. Give it a rule, or write `name: _`.
    State { names, triggers, words } = after

    only_own_name = names.all_changes(before.names, (member_id, _, _) => member_id == tx.user_id)
    tx.guard_rule(
      "only an editor can set someone else's name",
      only_own_name or tx.role >= Role.editor.rank(),
    )

    is_course_unchanged = triggers.all_changes(before.triggers, (_, _, _) => false)
      and words.all_changes(before.words, (_, _, _) => false)
    kept_course = tx.keeps_rule(
      "only an editor changes the course",
      is_course_unchanged or tx.role >= Role.editor.rank(),
    )
    proved require kept_course
  }

  fn invariants(before: State, after: State, edit checks: saved_state.Checks) {
    State { triggers, words, .. } = after
    names_real_triggers = words.all_new_values(
      before.words,
      word => word.exceptions,
      exceptions => exceptions.all(it => triggers.has(it.trigger_id)),
    )
    leaves_none_behind = triggers.all_changes(before.triggers, (id, _, trigger) => {
      trigger is not none or words.count_by(it => it.excepted_after, id) == 0
    })

    checks.guard_rule("an exception's trigger exists", names_real_triggers and leaves_none_behind)
  }
}
