// These tests break each rule in `State.rules` on purpose. The mutations never do, so nothing else
// would notice if a rule were weakened or removed.
import ../share/course { Exception }

const your = Trigger { text: "dy", meaning: "your", kinds: [:feminine] }

// Returns whether the rules let `user_id` make this edit, starting from a State that has one
// trigger and one word.
fn is_allowed(user_id: Str, role: Int = 0, make_edit: fn(edit State)) -> Bool {
  var before = State {}
  before.words.insert("cat", Word { text: "cath", meaning: "cat", kind: :feminine })
  before.triggers.insert("dy", your)
  var after = copy before, tx = saved_state.fake_tx(user_id, Moment.epoch(), role)
  make_edit(edit after)
  saved_state.run_rules(before, after, edit tx)
  tx.broken_rule is none  // It's an Error, whose text() is the rule's message, or else its name.
}

test "only an editor can set someone else's name" {
  expect is_allowed("ann", current => current.names.put("ann", "Ann"))
  expect not is_allowed("bo", current => current.names.put("ann", "Ann"))
  expect is_allowed("bo", Role.editor.rank(), current => current.names.put("ann", "Ann"))
}

test "only an editor changes the course" {
  dog = Word { text: "ci", meaning: "dog", kind: :masculine }
  expect is_allowed("bo", Role.editor.rank(), current => current.words.put("dog", dog))
  expect not is_allowed("bo", current => current.words.put(each("cat", "dog"), dog))
  expect not is_allowed("bo", current => current.words.remove("cat"))
  expect not is_allowed("bo", current => current.triggers.remove("dy"))
  expect not is_allowed("bo", current => current.triggers.put("new", your))
}

fn add_exception(edit current: State, trigger_id: Str) {
  _ = current.words.update("cat", cat => cat.exceptions.push(Exception {
    trigger_id,
    form: "cath",
  }))
}

test "an exception's trigger exists" {
  editor = Role.editor.rank()
  expect is_allowed("bo", editor, current => add_exception(edit current, "dy"))
  expect not is_allowed("bo", editor, current => add_exception(edit current, "fy"))
  expect not is_allowed("bo", editor, current => {
    add_exception(edit current, "dy")
    current.triggers.remove("dy")
  })
}
