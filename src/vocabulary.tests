import test_tabs { css }
import server/scenarios { anonymous }
import ../share/course { Kind, Welsh }
import ./helpers/accounts { joined, signed_in }
import ./helpers/editor { add_trigger, add_word, change_word }
import ./main { play }

with scenarios

test "the vocabulary starts empty, and a visitor can't read it" with test_tabs {
  play(() => {
    expect joined("nia").open_tab("/vocabulary").is_visible("There are no words yet.")
    expect anonymous().send(Server.vocabulary.list()) fails e and e.kind is :signed_out
  })
}

test "an editor adds a word, corrects it and removes it" with test_tabs {
  play(() => {
    tab = signed_in("admin").open_tab("/vocabulary")
    tab.click("Add a word")
    tab.type("Welsh", " llaw ")
    tab.type("English", "foot")
    tab.type("Kind", "feminine noun")
    tab.click("Add word")
    expect tab.is_visible("Added “llaw”.") and tab.value("Welsh") == ""
    tab.click("Done")

    tab.click("llaw")
    tab.type("English", "hand")
    tab.click("Save")
    expect tab.texts(css("tbody td")) == ["llaw", "hand", "feminine noun", "ll", ""]

    tab.click("llaw")
    tab.click("Remove this word")
    tab.click("Remove")
    expect tab.is_visible("There are no words yet.")
  })
}

test "a word is refused if it's already listed, or has no Welsh first letter" with test_tabs {
  play(() => {
    editor = signed_in("admin")
    _ = add_word(editor, "ci", "dog")
    tab = editor.open_tab("/vocabulary/new")
    tab.type("English", "dog")
    tab.type("Welsh", "Ci")
    tab.click("Add word")
    expect tab.is_visible("That word is already listed with that meaning.")
    tab.type("Welsh", "ki")
    tab.click("Add word")
    expect tab.is_visible("Begin the word with a letter of the Welsh alphabet.")
  })
}

test "a volunteer can read a word, but neither page nor server lets her change it" with test_tabs {
  play(() => {
    (id, nia) = (add_word(signed_in("admin"), "ci", "dog"), joined("nia"))
    tab = nia.open_tab("/vocabulary")
    expect not tab.is_visible("Add a word")
    tab.click("ci")
    expect tab.is_visible("dog · masculine noun")
    expect not tab.is_visible("Save") and not tab.is_visible("Remove this word")

    (dog, cat) = (nia.send(Server.vocabulary.one(id)), Word { text: "cath", meaning: "cat" })
    expect nia.send(Server.vocabulary.add(cat)) fails e and e.kind is :forbidden
    expect nia.send(Server.vocabulary.update(id, Edit.of(dog.word, cat))) fails e
      and e.kind is :forbidden
    expect nia.send(Server.vocabulary.remove(Seen.of(dog))) fails e and e.kind is :forbidden
  })
}

test "an editor whose screen is out of date can't overwrite or remove another's change" {
  play(() => {
    editor = signed_in("admin")
    id = add_word(editor, "ci", "dog")
    stale = editor.send(Server.vocabulary.one(id))
    change_word(editor, id, word => { word.meaning = "hound" })

    change = Edit.of(stale.word, Word { ..stale.word, meaning: "pup" })
    expect editor.send(Server.vocabulary.update(id, change)) fails e
      and e.code == "changed_elsewhere"
    expect editor.send(Server.vocabulary.remove(Seen.of(stale))) fails e
      and e.code == "changed_elsewhere"
    expect editor.send(Server.vocabulary.one(id)).word.meaning == "hound"
  })
}

test "an editor lists exceptions, and sees them beat the patterns" with test_tabs {
  play(() => {
    editor = signed_in("admin")
    _ = (add_trigger(editor, "dy", "your", :soft), add_trigger(editor, "fy", "my", :nasal))
    id = add_word(editor, "golff", "golf")
    tab = editor.open_tab("/vocabulary/{id}")
    expect tab.texts(css(".phrases .welsh")) == ["dy olff", "fy ngolff"]
    tab.click("This word never mutates")
    expect tab.texts(css(".phrases .welsh")) == ["dy golff", "fy golff"]
    tab.click("Add an exception")
    tab.click("After fy (my)")
    tab.type("Word after fy (my)", "ngolff")
    tab.click("Save")

    expect tab.is_visible("ngolff, never mutates")
    volunteers_tab = joined("nia").open_tab("/vocabulary/{id}")
    expect volunteers_tab.texts(css(".phrases .welsh")) == ["dy golff", "fy ngolff"]
  })
}
