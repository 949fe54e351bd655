import test_tabs { BrowserTab, css }
import server/scenarios { TestClient }
import ../share/patterns { Pattern }
import ./account { joined, signed_in }
import ./main { play }
import ./practice { asked, reply }
import ./progress { grid_in }
import ./triggers { add_trigger, change_trigger }
import ./type_table { types_in }
import ./vocabulary { add_word }

with scenarios

// It makes "a chi", "a phen", "tri chi" and "tri phen". Returns the editor and the triggers' ids.
pub fn small_course() -> (TestClient, Text, Text) {
  editor = signed_in("admin")
  _ = (add_word(editor, "ci", "dog"), add_word(editor, "pen", "head"))
  (a, tri) =
    (add_trigger(editor, "a", "and", :aspirate), add_trigger(editor, "tri", "three", :aspirate))
  (editor, a, tri)
}

// Leaves every phrase of a round unchanged.
pub fn miss_a_round(volunteer: TestClient) {
  volunteer.send(Server.practice.start(none))
  while volunteer.send(Server.practice.stage()) is :asking(_) { miss(volunteer) }
}

pub fn miss(volunteer: TestClient) { reply(volunteer, asked(volunteer).word.text) }

pub fn aspirate(volunteer: TestClient) {
  reply(volunteer, if asked(volunteer).word.text == "ci" { "chi" } else { "phen" })
}

// She has missed two rounds of three phrases.
pub fn nia_without_the_aspirate() -> TestClient {
  nia = joined("nia")
  for _ in 0..2 { miss_a_round(nia) }
  nia
}

pub fn entries_in(tab: BrowserTab) -> List<Text> { tab.texts(css(".spots > li > div > .topic")) }

test "a weak type leads her list, and she practises it by itself until it clears" with test_tabs {
  play(() => {
    ((editor, _, _), nia) = (small_course(), nia_without_the_aspirate())
    _ = add_trigger(editor, "dy", "your", :soft)
    tab = nia.open_tab("/grid")
    expect entries_in(tab).first() == "aspirate mutation"

    tab.click("Practise aspirate mutation")
    expect tab.texts(css(".focus .topic")) == ["aspirate mutation"]
    for right in 0..12 {
      expect tab.texts(css(".spots .of-mutation + small"))
        == if right < 3 { ["{3 - right} right to clear"] } else { [] }
      [trigger, word] = tab.texts(css(".half b")) else panic("no question is showing")
      expect trigger != "dy"
      tab.type("Your answer", if word == "ci" { "chi" } else { "phen" })
      tab.click("Check")
      tab.click("Next phrase")
    }
  })
}

test "a fourth slip counts for nothing while its follow-up waits, and that can put her right"
    with test_tabs {
  play(() => {
    ((editor, _, _), mair) = (small_course(), joined("mair"))
    miss_a_round(mair)
    miss(mair)
    for tab in [mair.open_tab("/grid"), editor.open_tab("/team")] {
      expect tab.count(css(".of-mutation")) == 0 and types_in(tab) == "aspirate 0/3 3 0 0"
      expect grid_in(tab).contains("All triggers 0/4")
    }

    aspirate(mair)
    tab = mair.open_tab("/")
    expect tab.has_text(css(".finding h2"), "It's the trigger")
      or tab.has_text(css(".finding h2"), "It's the letter")
    expect tab.count(css(".of-mutation")) == 0
    expect types_in(mair.open_tab("/grid")) == "aspirate 1/5 4 0 0"
  })
}

test "a withdrawn round counts toward a type once she goes on" with test_tabs {
  play(() => {
    ((editor, a, tri), nia) = (small_course(), joined("nia"))
    miss_a_round(nia)
    miss(nia)
    for id in [a, tri] {
      change_trigger(editor, id, trigger => { trigger.meaning = "-" })
    }

    tab = nia.open_tab("/")
    expect tab.has_text(css(".drill"), "so it won't be marked")
    expect tab.count(css(".of-mutation")) == 0
    tab.click("Next phrase")
    expect entries_in(tab).first() == "aspirate mutation"
  })
}
