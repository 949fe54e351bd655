import json
import server/scenarios { TestClient }
import ../share/course { Exception, Kinds, Meaning, Welsh, Word }
import ../share/patterns { Pattern }
import ./account { joined, signed_in }
import ./main { play }
import ./vocabulary

with scenarios

pub fn add_trigger(
  editor: TestClient,
  text: Welsh,
  meaning: Meaning,
  pattern: Pattern,
  kinds: Kinds = [:masculine],
) -> Text {
  editor.send(Server.triggers.add(Trigger { text, meaning, kinds, changes: pattern.changes() }))
}

pub fn change_trigger(editor: TestClient, id: Str, change: fn(edit Trigger)) {
  seen = editor.send(Server.triggers.one(id)).trigger
  var changed = copy seen
  change(edit changed)
  _ = editor.send(Server.triggers.update(id, Edit.of(seen, changed)))
}

pub fn remove_trigger(editor: TestClient, id: Str) {
  editor.send(Server.triggers.remove(Seen.of(editor.send(Server.triggers.one(id)))))
}

test "two triggers may be spelt alike only if their meanings differ" {
  play(() => {
    editor = signed_in("admin")
    _ = (add_trigger(editor, "ei", "his", :soft), add_trigger(editor, "ei", "her", :aspirate))
    expect add_trigger(editor, "Ei ", "her", :nasal) fails e
      and e.message == "That trigger is already listed with that meaning."
  })
}

test "a request can't give a trigger two changes for one letter" {
  second = each("c", "ch")
  changes = `[{"from":"c","to":"g"},{"from":"` + second + `","to":"x"}]`
  sent = `{"text":"dy","meaning":"your","kinds":["verb"],"changes":` + changes + `}`
  expect (json.try_decode<Trigger>(sent) is none) == (second == "c")
}

test "a volunteer can read a trigger, but can't add, change or remove one" {
  play(() => {
    (id, nia) = (add_trigger(signed_in("admin"), "dy", "your", :soft), joined("nia"))
    expect nia.send(Server.triggers.list()).map(it => it.trigger.text) == ["dy"]
    expect add_trigger(nia, "fy", "my", :nasal) fails e and e.kind is :forbidden
    expect change_trigger(nia, id, trigger => trigger.changes.clear()) fails e
      and e.kind is :forbidden
    expect remove_trigger(nia, id) fails e and e.kind is :forbidden
  })
}

test "a removed trigger takes its exceptions with it, and can't be given another" {
  play(() => {
    editor = signed_in("admin")
    (dy, fy) = (add_trigger(editor, "dy", "your", :soft), add_trigger(editor, "fy", "my", :nasal))
    exceptions = [copy dy, copy fy].map(trigger_id => Exception { trigger_id, form: "golff" })
    golf = Word { text: "golff", meaning: "golf", exceptions }
    id = editor.send(Server.vocabulary.add(golf))

    remove_trigger(editor, dy)
    expect editor.send(Server.vocabulary.one(id)).word.exceptions.map(it => it.trigger_id) == [fy]
    expect editor.send(Server.vocabulary.add(Word { ..golf, meaning: "golfing" })) fails e
      and e.message.starts_with("One of those exceptions is for a trigger that has been removed.")
  })
}
