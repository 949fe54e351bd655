import json
import test_tabs { css }
import server/scenarios { becomes_true }
import ../share/course { Exception, Kind, Welsh, Word }
import ../share/patterns { Pattern }
import ./helpers/accounts { joined, signed_in }
import ./helpers/editor {
  add_trigger, add_word, change_trigger, id_of_trigger, load_starter_set, remove_trigger,
}
import ./helpers/screens { check }
import ./main { play }
import ./vocabulary

with scenarios

test "two triggers may be spelt alike only if their meanings differ" {
  play(() => {
    editor = signed_in("admin")
    _ = (add_trigger(editor, "ei", "his", :soft), add_trigger(editor, "ei", "her", :aspirate))
    expect add_trigger(editor, "Ei ", "her", :nasal) fails e
      and e.message == "That trigger is already listed with that meaning."
  })
}

test "a request can't give a trigger two changes for one letter" {
  second = each("c", "ch")
  changes = `[{"from":"c","to":"g"},{"from":"` + second + `","to":"x"}]`
  sent = `{"text":"dy","meaning":"your","kinds":["verb"],"changes":` + changes + `}`
  expect (json.try_decode<Trigger>(sent) is none) == (second == "c")
}

test "a volunteer can read a trigger, but can't add, change or remove one" {
  play(() => {
    (id, nia) = (add_trigger(signed_in("admin"), "dy", "your", :soft), joined("nia"))
    expect nia.send(Server.triggers.list()).map(it => it.trigger.text) == ["dy"]
    expect add_trigger(nia, "fy", "my", :nasal) fails e and e.kind is :forbidden
    expect change_trigger(nia, id, trigger => trigger.changes.clear()) fails e
      and e.kind is :forbidden
    expect remove_trigger(nia, id) fails e and e.kind is :forbidden
  })
}

// The access test can't make this call work with three of the kinds, and so doesn't try them.
test "an editor can add a trigger for any kind of word, and a volunteer can't" {
  play(() => {
    kind = each(Kind.all)
    expect add_trigger(joined("nia"), "dy", "your", :soft, [kind]) fails e and e.kind is :forbidden
    editor = signed_in("admin")
    id = add_trigger(editor, "dy", "your", :soft, [kind])
    expect editor.send(Server.triggers.one(id)).trigger.kinds == [kind]
  })
}

test "a removed trigger takes its exceptions with it, and can't be given another" {
  play(() => {
    editor = signed_in("admin")
    (dy, fy) = (add_trigger(editor, "dy", "your", :soft), add_trigger(editor, "fy", "my", :nasal))
    exceptions = [copy dy, copy fy].map(trigger_id => Exception { trigger_id, form: "golff" })
    golf = Word { text: "golff", meaning: "golf", exceptions }
    id = editor.send(Server.vocabulary.add(golf))

    remove_trigger(editor, dy)
    expect editor.send(Server.vocabulary.one(id)).word.exceptions.map(it => it.trigger_id) == [fy]
    expect editor.send(Server.vocabulary.add(Word { ..golf, meaning: "golfing" })) fails e
      and e.message.starts_with("One of those exceptions is for a trigger that has been removed.")
  })
}

test "a trigger that's rewritten as another word keeps its exceptions" with test_tabs {
  play(() => {
    editor = signed_in("admin")
    load_starter_set(editor, triggers: ["tair"], words: ["blwyddyn"])
    change_trigger(editor, id_of_trigger(editor, "tair"), trigger => {
      (trigger.text, trigger.meaning) = ("dwy", "two")
      trigger.changes = Pattern.soft.changes()
    })

    tab = joined("nia").open_tab("/")
    tab.click("Start practising")
    check(tab, "flwyddyn")
    expect tab.texts(css(".marks .slip .welsh, .given")) == ["dwy blynedd", "Wrote flwyddyn"]
  })
}

test "the Triggers screen names each trigger's pattern, and what it goes before" with test_tabs {
  play(() => {
    load_starter_set(signed_in("admin"))
    tab = joined("nia").open_tab("/triggers")
    for (label, pattern, kinds) in [
      ("a (and)", "Aspirate", "Before nouns, places"),
      ("y (the)", "Soft, but not ll or rh", "Before feminine nouns"),
      ("tair (three)", "No mutation", "Before feminine nouns"),
    ] {
      expect tab.texts(css("[aria-label='{label}'] > :is(.pattern, small)")) == [pattern, kinds]
    }
  })
}

test "an editor builds a trigger from a pattern, and sees it at work before saving" with test_tabs {
  play(() => {
    editor = signed_in("admin")
    _ = (add_word(editor, "Conwy", "Conwy", :place), add_word(editor, "Môn", "Anglesey", :place))
    _ = add_word(editor, "pen", "head")
    tab = editor.open_tab("/triggers")
    tab.click("Add a trigger")
    tab.type("Welsh", "yn")
    tab.type("English", "in")
    tab.click("Add trigger")
    expect tab.is_visible("Tick at least one kind of word.")

    tab.click("places")
    tab.click("Start from a pattern")
    tab.click("Nasal")
    tab.type("Trigger before c", "yng")
    tab.click("Add a letter")
    tab.click("m")
    tab.type("m becomes", "m")
    tab.type("Trigger before m", "ym")
    expect tab.texts(css(".phrases .welsh")) == ["yng Nghonwy", "ym Môn"]

    tab.click("Add trigger")
    expect tab.texts(css(".pattern")) == ["Nasal"]
    expect tab.texts(css(".changes li"))
      == ["b → m", "c → ngh (yng)", "d → n", "g → ng", "m (ym)", "p → mh", "t → nh"]
  })
}

test "a volunteer's crib sheet follows the editor's changes" with test_tabs {
  play(() => {
    editor = signed_in("admin")
    id = add_trigger(editor, "a", "and", :aspirate)
    (desk, nia) = (editor.open_tab("/triggers"), joined("nia").open_tab("/triggers/{id}"))
    expect not nia.is_visible("Save") and not nia.is_visible("Remove this trigger")

    desk.click("a (and)")
    desk.click("Remove p")
    desk.type("t becomes", "")
    desk.click("Save")
    expect becomes_true(15s, () => nia.texts(css(".changes li")) == ["c → ch", "t drops"])

    desk.click("a (and)")
    desk.click("Remove this trigger")
    desk.click("Remove")
    expect desk.is_visible("There are no triggers yet.")
    expect becomes_true(15s, () => nia.is_visible("That trigger has been removed."))
  })
}
