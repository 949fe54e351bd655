// These tests break each rule in `State.rules` on purpose. The mutations never do, so nothing else
// would notice if a rule were weakened or removed.
import ../share/course { Exception }
import ../share/rounds { Mark }
import ./helpers/samples { marks_of, phrase }

const your = Trigger { text: "dy", meaning: "your", kinds: [:feminine] }

// Returns whether the rules let `user_id` make this edit. The State begins with one trigger and one
// word, and Nia has slipped on "dy cath" and is being asked "dy pen".
fn is_allowed(user_id: Str, role: Int = 0, make_edit: fn(edit State)) -> Bool {
  var before = State {}
  before.words.insert("cat", Word { text: "cath", meaning: "cat", kind: :feminine })
  before.triggers.insert("dy", your)
  before.rounds.insert(("nia", 1), Private("nia", Round {
    marks: marks_of("-dy cath"),
    asking: phrase("dy pen"),
  }))

  var after = copy before, tx = saved_state.fake_tx(user_id, Moment.epoch(), role)
  make_edit(edit after)
  saved_state.run_rules(before, after, edit tx)
  tx.broken_rule is none  // It's an Error, whose text() is the rule's message, or else its name.
}

test "only an editor can set someone else's name" {
  expect is_allowed("ann", current => current.names.put("ann", "Ann"))
  expect not is_allowed("bo", current => current.names.put("ann", "Ann"))
  expect is_allowed("bo", Role.editor.rank(), current => current.names.put("ann", "Ann"))
}

test "only an editor changes the course" {
  dog = Word { text: "ci", meaning: "dog", kind: :masculine }
  expect is_allowed("bo", Role.editor.rank(), current => current.words.put("dog", dog))
  expect not is_allowed("bo", current => current.words.put(each("cat", "dog"), dog))
  expect not is_allowed("bo", current => current.words.remove("cat"))
  expect not is_allowed("bo", current => lineage.remove(edit current, "dy", your))
  expect not is_allowed("bo", current => current.triggers.put("new", your))
  expect not is_allowed("bo", current => current.origins.put("dy", ["fy"]))
  expect not is_allowed("bo", current => {
    current.removed_triggers.put("fy", RemovedTrigger { text: "fy", meaning: "my" })
  })
}

test "a removed trigger is remembered until it's entered again" {
  editor = Role.editor.rank()
  expect not is_allowed("bo", editor, current => current.triggers.remove("dy"))
  expect is_allowed("bo", editor, current => lineage.remove(edit current, "dy", your))
  expect not is_allowed("bo", editor, current => {
    lineage.remove(edit current, "dy", your)
    current.triggers.insert("new", your)
  })
}

fn add_exception(edit current: State, trigger_id: Str) {
  _ = current.words.update("cat", cat => cat.exceptions.push(Exception {
    trigger_id,
    form: "cath",
  }))
}

test "an exception's trigger exists" {
  editor = Role.editor.rank()
  expect is_allowed("bo", editor, current => add_exception(edit current, "dy"))
  expect not is_allowed("bo", editor, current => add_exception(edit current, "fy"))
  expect not is_allowed("bo", editor, current => {
    add_exception(edit current, "dy")
    lineage.remove(edit current, "dy", your)
  })
}

fn set_marks(edit current: State, number: Int, marks: Str, owner: Str = "nia") {
  current.rounds.put(("nia", number), Private(owner, Round { marks: marks_of(marks) }))
}

test "nobody earns a mark in someone else's name" {
  marks = "-dy cath, +dy pen"
  expect is_allowed("nia", current => set_marks(edit current, 1, marks))
  expect not is_allowed("nia", current => set_marks(edit current, 1, marks, owner: "bo"))
  expect not is_allowed(
    "bo",
    Role.admin.rank(),
    current => set_marks(edit current, 1, marks, owner: each("nia", "bo")),
  )
}

test "a mark is never changed or removed, even by an admin who earned it" {
  admin = Role.admin.rank()
  expect not is_allowed(
    "nia",
    admin,
    current => set_marks(edit current, 1, each("+dy cath", "-fy cath")),
  )
  expect not is_allowed(
    "nia",
    admin,
    current => current.rounds.put(("nia", 1), Private("nia", Round {})),
  )
  expect not is_allowed("nia", admin, current => current.rounds.remove(("nia", 1)))
}

test "a new mark is for the one phrase that was being asked" {
  expect not is_allowed("nia", current => set_marks(edit current, 1, "-dy cath, +dy mam"))
  expect not is_allowed("nia", current => set_marks(edit current, 1, "-dy cath, -dy pen, +ei pen"))
  expect not is_allowed("nia", current => set_marks(edit current, 2, "+dy pen"))
}

// Whether Nia may save this mark for "dy pen".
fn may_mark(typed: Str, is_right: Bool) -> Bool {
  mark = Mark { phrase: phrase("dy pen"), typed, is_right, at: Moment.epoch() }
  round = Round { marks: marks_of("-dy cath") + [mark] }
  is_allowed("nia", current => current.rounds.put(("nia", 1), Private("nia", round)))
}

test "a new mark's right or wrong fits what was typed" {
  for typed in ["ben", "Ben", "dy ben"] {
    expect may_mark(typed, true) and not may_mark(typed, false)
  }

  for typed in ["pen", "mhen", "dy pen", "fy ben", ""] {
    expect may_mark(typed, false) and not may_mark(typed, true)
  }
}

// Whether Nia may slip on "dy pen" too, and then be asked this.
fn may_ask_third(words: Str) -> Bool {
  round = Round { marks: marks_of("-dy cath, -dy pen"), asking: phrase(words) }
  is_allowed("nia", current => current.rounds.put(("nia", 1), Private("nia", round)))
}

test "a round changes one half after a slip, and then the other" {
  expect may_ask_third("ei pen") and not may_ask_third(each("dy mam", "dy cath"))
}
