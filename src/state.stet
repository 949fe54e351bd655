// What the server saves, and the rules that it follows. Rows are held in memory, and each change is
// synced to a log on disk before the reply is sent.
import server/members
import server/private_rows { Private }
import server/saved_state
import server/store
import ../share/course { Meaning, Trigger, TriggerWording, Welsh, Word }
import ../share/rounds { Round }
import ./lineage
import ./marking
import ./roles { Role }

// A form shows the message that follows each `where`.
pub type UserName = Text
  where not it.is_blank() and it.char_count() <= 100, "Enter a name of up to 100 characters."

pub data WordIndexes { excepted_after: store.Index<Text> }  // by trigger id

pub WordIndexes is store.Indexes<Text, Word> {
  fn add_keys(edit self, _id: Text, word: Word) {
    for exception in word.exceptions { @excepted_after.add(exception.trigger_id) }
  }
}

// The Welsh and English that a trigger last had.
pub data RemovedTrigger { text: Welsh, meaning: Meaning }

pub fn RemovedTrigger.wording(self) -> TriggerWording {
  TriggerWording { text: @text, meaning: @meaning }
}

pub type State {
  // By user id. Only the People screen shows an email address, and the rest show these.
  pub names: store.Table<Text, UserName> = store.Table(),
  pub triggers: store.Table<Text, Trigger> = store.Table(),                         // by id
  pub words: store.Table<Text, Word, store.InMemory, WordIndexes> = store.Table(),  // by id
  // By the volunteer's id and the round's number, which counts from 1.
  pub rounds: store.Table<(Text, Int), Private<Round>> = store.Table(),
  // These two are by trigger id, and are kept by lineage.stet. A removed trigger is listed until
  // it's entered again.
  pub removed_triggers: store.Table<Text, RemovedTrigger> = store.Table(),
  pub origins: store.Table<Text, List<Text>> = store.Table(),
}

pub State is store.Tables

pub const database = saved_state.Database<State>.new()

// Users sign in with an email address that they've shown is theirs. Their session is in a cookie.
pub const store_options: saved_state.Options = saved_state.Options {
  members: members.Options {
    token_transport: :cookie,
    names: :confirmed_emails,
    // So that an admin who leaves can be removed by another, any admin can demote or disable
    // the rest.
    top_role: Role.admin.rank(),
  },
}

pub State is saved_state.Stored {
  keeps_members = true
  keeps_jobs = true
  staff_role = Role.editor.rank()  // The lowest rank for an export that takes `Staff`.

  // This runs after every change, whatever made it. If a rule is broken, nothing is saved.
  fn rules(before: State, after: State, edit tx: saved_state.Tx) {
    State { names, triggers, words, rounds, removed_triggers, origins } = after

    only_own_name = names.all_changes(before.names, (member_id, _, _) => member_id == tx.user_id)
    tx.guard_rule(
      "only an editor can set someone else's name",
      only_own_name or tx.role >= Role.editor.rank(),
    )

    is_course_unchanged = triggers.all_changes(before.triggers, (_, _, _) => false)
      and words.all_changes(before.words, (_, _, _) => false)
      and removed_triggers.all_changes(before.removed_triggers, (_, _, _) => false)
      and origins.all_changes(before.origins, (_, _, _) => false)
    kept_course = tx.keeps_rule(
      "only an editor changes the course",
      is_course_unchanged or tx.role >= Role.editor.rank(),
    )
    proved require kept_course

    is_followed = triggers.all_changes(before.triggers, (id, old_trigger, new_trigger) => {
      match (old_trigger, new_trigger) {
        (some(gone), none) => removed_triggers.get(id) is some(kept)
          and lineage.read_alike(kept.wording(), gone.wording())
        (none, some(entered)) => {
          remembered = removed_triggers.all().values()
          not remembered.any(it => lineage.read_alike(it.wording(), entered.wording()))
        }
        else => true
      }
    })

    tx.guard_rule("a removed trigger is remembered until it's entered again", is_followed)

    only_her_own = rounds.all_changes(before.rounds, (key, _, new_round) => {
      key.0 == tx.user_id and new_round?.owner == tx.user_id
    })

    kept_owners = tx.keeps_rule("nobody earns a mark in someone else's name", only_her_own)
    proved require kept_owners

    only_grow = rounds.all_changes(
      before.rounds,
      (_, old_round, new_round) => keeps_marks(inside(old_round), inside(new_round)),
    )
    kept_marks = tx.keeps_rule("a mark is never changed or removed", only_grow)
    proved require kept_marks

    only_asked = rounds.all_changes(
      before.rounds,
      (_, old_round, new_round) => marks_only_what_was_asked(inside(old_round), inside(new_round)),
    )
    kept_asked = tx.keeps_rule("a new mark is for the one phrase that was being asked", only_asked)
    proved require kept_asked

    only_fair = rounds.all_changes(
      before.rounds,
      (_, old_round, new_round) => marks_fairly(inside(old_round), inside(new_round)),
    )
    kept_fair = tx.keeps_rule("a new mark's right or wrong fits what was typed", only_fair)
    proved require kept_fair

    only_contrasts = rounds.all_changes(
      before.rounds,
      (_, old_round, new_round) => stays_well_played(inside(old_round), inside(new_round)),
    )
    kept_contrasts =
      tx.keeps_rule("a round changes one half after a slip, and then the other", only_contrasts)
    proved require kept_contrasts
  }

  fn invariants(before: State, after: State, edit checks: saved_state.Checks) {
    State { triggers, words, .. } = after
    names_real_triggers = words.all_new_values(
      before.words,
      word => word.exceptions,
      exceptions => exceptions.all(it => triggers.has(it.trigger_id)),
    )
    leaves_none_behind = triggers.all_changes(before.triggers, (id, _, trigger) => {
      trigger is not none or words.count_by(it => it.excepted_after, id) == 0
    })

    checks.guard_rule("an exception's trigger exists", names_real_triggers and leaves_none_behind)
  }
}

// A round that isn't there counts as an empty one. This is public only so that claims can name it,
// and the claim in main.stet refuses any query that calls it.
pub fn inside(stored: Private<Round>?) -> Round {
  row = stored else return Round {}
  row.read(private_rows.read_as(row.owner)) else Round {}
}

pub fn keeps_marks(before: Round, after: Round) -> Bool {
  after.marks.size >= before.marks.size and after.marks[..before.marks.size] == before.marks
}

pub fn marks_only_what_was_asked(before: Round, after: Round) -> Bool {
  added = after.marks.size - before.marks.size
  added <= 0 or (added == 1 and before.asking == after.marks[before.marks.size].phrase)
}

// Another rule allows only one new mark.
pub fn marks_fairly(before: Round, after: Round) -> Bool {
  added = after.marks.get(before.marks.size) else return true
  added.is_right == marking.deserves_right(added.phrase, added.typed)
}

pub fn stays_well_played(before: Round, after: Round) -> Bool {
  after.is_well_played() or not before.is_well_played()
}
