// What an editor does to the course in a scene, and the courses that scenes begin with.
import calls { Edit, Seen }
import server/scenarios { TestClient }
import ../../share/course { Kind, Kinds, Meaning, Trigger, Welsh, Word }
import ../../share/patterns { Pattern }
import ../starter_set
import ../triggers
import ../vocabulary
import ./accounts { signed_in }

pub fn add_trigger(
  editor: TestClient,
  text: Welsh,
  meaning: Meaning,
  pattern: Pattern,
  kinds: Kinds = [:masculine],
) -> Text {
  editor.send(Server.triggers.add(Trigger { text, meaning, kinds, changes: pattern.changes() }))
}

pub fn change_trigger(editor: TestClient, id: Str, change: fn(edit Trigger)) {
  seen = editor.send(Server.triggers.one(id)).trigger
  var changed = copy seen
  change(edit changed)
  _ = editor.send(Server.triggers.update(id, Edit.of(seen, changed)))
}

pub fn remove_trigger(editor: TestClient, id: Str) {
  editor.send(Server.triggers.remove(Seen.of(editor.send(Server.triggers.one(id)))))
}

pub fn add_word(
  editor: TestClient,
  text: Welsh,
  meaning: Meaning,
  kind: Kind = :masculine,
) -> Text {
  editor.send(Server.vocabulary.add(Word { text, meaning, kind }))
}

pub fn change_word(editor: TestClient, id: Str, change: fn(edit Word)) {
  seen = editor.send(Server.vocabulary.one(id)).word
  var changed = copy seen
  change(edit changed)
  _ = editor.send(Server.vocabulary.update(id, Edit.of(seen, changed)))
}

pub fn remove_word(editor: TestClient, id: Str) {
  editor.send(Server.vocabulary.remove(Seen.of(editor.send(Server.vocabulary.one(id)))))
}

// The id of the first trigger that has this Welsh.
pub fn id_of_trigger(client: TestClient, text: Str) -> Text {
  all = client.send(Server.triggers.list())
  copy (all.first_where(it => it.trigger.text == text) else panic("no such trigger")).id
}

// ## Courses

// This course makes only "dy gi" and "dy ben". It returns the editor and the trigger's id.
pub fn two_phrases() -> (TestClient, Text) {
  editor = signed_in("admin")
  _ = (add_word(editor, "ci", "dog"), add_word(editor, "pen", "head"))
  id = add_trigger(editor, "dy", "your", :soft)
  (editor, id)
}

// It makes "a chi", "a phen", "tri chi" and "tri phen". Returns the editor and the triggers' ids.
pub fn small_course() -> (TestClient, Text, Text) {
  editor = signed_in("admin")
  _ = (add_word(editor, "ci", "dog"), add_word(editor, "pen", "head"))
  (a, tri) =
    (add_trigger(editor, "a", "and", :aspirate), add_trigger(editor, "tri", "three", :aspirate))
  (editor, a, tri)
}

// Loads the starter set, and then pares it down to the triggers and the words that have this Welsh.
// If a list is left out, all of those stay.
pub fn load_starter_set(editor: TestClient, triggers: [Str]? = none, words: [Str]? = none) {
  editor.send(Server.starter_set.load())
  for listed in editor.send(Server.triggers.list()) {
    if triggers?.has(listed.trigger.text) == false { remove_trigger(editor, listed.id) }
  }

  for listed in editor.send(Server.vocabulary.list()) {
    if words?.has(listed.word.text) == false { remove_word(editor, listed.id) }
  }
}
