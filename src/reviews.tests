import test_tabs { BrowserTab, css }
import server/scenarios
import ./account { joined, signed_in }
import ./main { play }
import ./practice { reply }
import ./triggers { add_trigger }
import ./vocabulary { add_word, change_word }

with scenarios

fn explained(tab: BrowserTab) -> List<Text> { tab.texts(css(".marks small")) }

test "a slip's explanation names its type, and what she did in its place" with test_tabs {
  play(() => {
    (editor, nia) = (signed_in("admin"), joined("nia"))
    _ = (add_trigger(editor, "ei", "her", :aspirate), add_word(editor, "cath", "cat"))
    reason = "After ei (her), c becomes ch. That's the aspirate mutation."
    answers: List<(Text, Text)> = [
      ("cath", " You left it unchanged."),
      ("ei Gath", " You used the soft mutation."),
      ("nghath", " You used the nasal mutation."),
      ("ghath", ""),
      ("", ""),
      ("chath", ""),
    ]

    for (typed, told) in answers {
      reply(nia, typed)
      expect explained(nia.open_tab("/")).join(" ") == "{reason}{told}"
    }

    expect explained(nia.open_tab("/grid")).filter(it => it != reason)
      == ["You used the nasal mutation.", "You used the soft mutation.", "You left it unchanged."]
  })
}

test "she's told what she used where the phrase has no type" with test_tabs {
  play(() => {
    (editor, nia) = (signed_in("admin"), joined("nia"))
    reason = if each(true, false) {
      _ = add_trigger(editor, "dy", "your", :soft)
      change_word(editor, add_word(editor, "gêm", "game"), word => { word.never_mutates = true })
      reply(nia, "dy êm")
      "After dy (your), gêm is an exception."
    } else {
      _ = (add_trigger(editor, "tair", "three", :no_mutation), add_word(editor, "cath", "cat"))
      reply(nia, "tair gath")
      "After tair (three), c doesn't change."
    }

    expect explained(nia.open_tab("/")) == [reason, "You used the soft mutation."]
  })
}
