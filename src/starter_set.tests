import test_tabs { css }
import server/scenarios { TestClient }
import ../share/mutations { Mutation }
import ../share/phrases { Part }
import ./helpers/accounts { joined, signed_in }
import ./helpers/editor { add_word, change_word, id_of_trigger, load_starter_set, remove_trigger }
import ./helpers/screens { check, entries_in, grid_in }
import ./helpers/volunteer { miss, reply }
import ./main { play }
import ./practice
import ./triggers { ListedTrigger }
import ./vocabulary

fn phrases_with(text: Str) -> Text {
  word = words().first_where(it => it.text == text) else panic("that isn't in the set")
  built = triggers().filter_map(trigger => phrases.build(trigger.text, trigger, text, word))
  built.map(phrase => "{phrase.lead} {phrase.answer}").join(", ")
}

test "the starter set makes good Welsh" {
  expect phrases_with("gardd")
    == "dy ardd, fy ngardd, ei ardd, ei gardd, ein gardd, yr ardd, tair gardd, a gardd, heb ardd"
  expect phrases_with("enw")
    == "dy enw, fy enw, ei enw, ei henw, ein henw, dau enw, tri enw, ac enw, heb enw"
  expect phrases_with("Caerdydd") == "a Chaerdydd, yng Nghaerdydd, i Gaerdydd, o Gaerdydd"
  expect phrases_with("Manceinion") == "a Manceinion, ym Manceinion, i Fanceinion, o Fanceinion"
  expect phrases_with("Birmingham") == "a Birmingham, yn Birmingham, i Birmingham, o Birmingham"
  expect phrases_with("llawn") == "rhy lawn, mor llawn, neu lawn"
  expect phrases_with("gwlad").contains(", y wlad,")
}

// This is from the grammar, and not from the set.
table resists(word: Str, mutation: Mutation) -> Bool {
  "braf" or "gêm" | :soft => true
  "Birmingham"    | _     => true
  _               | _     => false
}

test "each word of the set takes every mutation that it doesn't resist" {
  for trigger in triggers() {
    for word in words() {
      bare = Word { text: word.text, meaning: word.meaning, kind: word.kind }
      (set, regular) = (
        phrases.build(trigger.text, trigger, "", word),
        phrases.build(trigger.text, trigger, "", bare),
      )
      expected: Text? = if regular is some(phrase)
          and mutations.type_of(phrase) is some(mutation)
          and resists(word.text, mutation) {
        word.text
      } else if (trigger.text, word.text) == ("tair", "blwyddyn") {
        "blynedd"
      } else {
        regular?.answer
      }

      expect set?.answer == expected
    }
  }
}

test "only an editor loads the starter set, once, and her own words stay"
    with scenarios, test_tabs {
  play(() => {
    (editor, nia) = (signed_in("admin"), joined("nia"))
    expect not nia.open_tab("/triggers").is_visible("Load the starter set")
    expect nia.send(Server.starter_set.load()) fails e and e.kind is :forbidden

    _ = add_word(editor, "ci", "hound")
    tab = editor.open_tab("/triggers")
    tab.click("Load the starter set")
    expect tab.count(css(".trigger")) == 17
    expect editor.send(Server.starter_set.load()) fails e
      and e.message.contains("can only be loaded")

    dogs = editor.send(Server.vocabulary.list()).filter(it => it.word.text == "ci")
    expect dogs.map(it => it.word.meaning) == ["hound"]

    tab.click("Vocabulary")
    tab.click("blwyddyn")
    expect tab.texts(css(".phrases .welsh")).has("tair blynedd")
  })
}

// Every phrase that the drill can ask, written out.
fn drilled(editor: TestClient) -> List<Text> {
  (saved_triggers, saved_words) =
    (editor.send(Server.triggers.list()), editor.send(Server.vocabulary.list()))
  built = saved_triggers.flat_map(listed => {
    saved_words.filter_map(it => phrases.build(listed.id, listed.trigger, it.id, it.word))
  })

  built.map(phrase => "{phrase.lead} {phrase.answer}").sorted()
}

test "an editor who clears the triggers and starts again gets the exceptions back" with scenarios {
  play(() => {
    editor = signed_in("admin")
    editor.send(Server.starter_set.load())
    for listed in editor.send(Server.triggers.list()) { remove_trigger(editor, listed.id) }
    editor.send(Server.starter_set.load())
    expect drilled(editor).filter(it => it.starts_with("tair bl")) == ["tair blynedd"]
  })
}

// She can't have listed an exception while there was no trigger to list it for.
test "the starter set makes the same phrases, whichever of its words were there first"
    with scenarios {
  play(() => {
    (editor, kind) = (signed_in("admin"), each(Kind.all))
    for word in words().filter(it => it.kind == kind) {
      _ = editor.send(Server.vocabulary.add(Word { ..word, meaning: "hers", exceptions: [] }))
    }

    editor.send(Server.starter_set.load())
    expected = words().map(word => phrases_with(word.text)).join(", ")
    expect drilled(editor) == expected.split_text(", ").map(it => Text(it)).sorted()
  })
}

test "gêm takes the nasal mutation, but not the soft" with scenarios {
  play(() => {
    (editor, nia) = (signed_in("admin"), joined("nia"))
    load_starter_set(editor, words: ["gêm"])
    expect phrase_and_mark(nia, "fy (my)", "ngêm") == ("fy ngêm", true)
    expect phrase_and_mark(nia, "fy (my)", "fy ngem") == ("fy ngêm", true)
    expect phrase_and_mark(nia, "fy (my)", "gêm") == ("fy ngêm", false)
    for label in ["dy (your)", "ei (his)", "y (the)", "heb (without)"] {
      finished = "{label.cut(' ').0} gêm"
      expect phrase_and_mark(nia, label, "gêm") == (finished, true)
      expect phrase_and_mark(nia, label, "êm") == (finished, false)
    }
  })
}

test "fy ngêm is explained and counted as an exception" with scenarios, test_tabs {
  play(() => {
    load_starter_set(signed_in("admin"), triggers: ["fy"], words: ["gêm"])
    tab = joined("nia").open_tab("/")
    tab.click("Start practising")
    tab.click("No change")
    expect tab.texts(css(".finding h2, .finding p")) == [
      "“gêm” is an exception",
      "It doesn't follow the pattern here, so it's one to learn by heart.",
    ]
    expect tab.texts(css(".marks .welsh")) == ["fy ngêm"]

    tab.click("My grid")
    expect grid_in(tab) == "Trigger All Exceptions fy (my) 0/1 0/1 All triggers 0/1 0/1"
    expect entries_in(tab) == [] and tab.count(css(".types")) == 0
  })
}

// She opens a round with this trigger and this answer, and leaves any follow-up unchanged.
fn phrase_and_mark(nia: TestClient, label: Str, typed: Str) -> (Text, Bool) {
  ListedTrigger { id, trigger } = nia.send(Server.triggers.list())
      .first_where(it => it.trigger.label() == label)
    else panic("that isn't in the set")
  nia.send(Server.practice.start(:trigger(Part {
    id,
    text: trigger.text,
    meaning: trigger.meaning,
  })))

  reply(nia, typed)
  while nia.send(Server.practice.stage()) is :asking(_) { miss(nia) }
  :over(review) = nia.send(Server.practice.stage()) else panic("the round isn't over")
  first = review.marks[0]
  ("{first.phrase.lead} {first.phrase.answer}", first.is_right)
}

// Nia gets the course's one phrase right.
fn expect_drilled(lead: Str, answer: Str, column: Str) {
  tab = joined("nia").open_tab("/")
  tab.click("Start practising")
  expect tab.texts(css(".gap span")) == [lead]
  check(tab, "{lead} {answer}")
  expect tab.is_visible("Cywir!") and tab.texts(css(".marks .welsh")) == ["{lead} {answer}"]
  tab.click("My grid")
  expect grid_in(tab) == "Trigger All {column} y (the) 1/1 1/1 All triggers 1/1 1/1"
}

test "y is written yr only if a dropped g leaves a vowel" with scenarios, test_tabs {
  play(() => {
    (word, lead, answer, column) = each(
      ("gwers", "y", "wers", "g"),
      ("Gwasg", "y", "Wasg", "g"),
      ("gradd", "y", "radd", "g"),
      ("gorsaf", "yr", "orsaf", "g"),
      ("gŵyl", "yr", "ŵyl", "g"),
      ("gardd", "yr", "ardd", "g"),
      ("gwlad", "y", "wlad", "g"),
      ("gêm", "y", "gêm", "Exceptions"),
      ("ysgol", "yr", "ysgol", "y"),
    )
    editor = signed_in("admin")
    load_starter_set(editor, triggers: ["y"], words: [word])
    if words().all(it => it.text != word) { _ = add_word(editor, word, "-", :feminine) }
    expect_drilled(lead, answer, column)
  })
}

test "an exception spells the trigger where the w that's left is a vowel"
    with scenarios, test_tabs {
  play(() => {
    editor = signed_in("admin")
    load_starter_set(editor, triggers: ["y"], words: [])
    (y, gwyddor) = (id_of_trigger(editor, "y"), add_word(editor, "gwyddor", "-", :feminine))
    change_word(editor, gwyddor, word => {
      word.exceptions = [Exception { trigger_id: y, form: "wyddor", lead: "yr" }]
    })

    expect_drilled("yr", "wyddor", "g")
  })
}

test "a word that begins with a vowel w gets yr from an exception, and stays under its letter"
    with scenarios, test_tabs {
  play(() => {
    editor = signed_in("admin")
    load_starter_set(editor, triggers: ["y"], words: [])
    (y, wyres) = (id_of_trigger(editor, "y"), add_word(editor, "ŵyres", "granddaughter", :feminine))
    tab = joined("nia").open_tab("/")
    tab.click("Start practising")
    expect tab.texts(css(".gap span")) == ["y"]
    check(tab, "ŵyres")
    expect tab.is_visible("Cywir!")

    change_word(editor, wyres, word => {
      word.exceptions = [Exception { trigger_id: y, form: "ŵyres", lead: "yr" }]
    })

    tab.click("Next phrase")
    expect tab.texts(css(".gap span")) == ["yr"]
    check(tab, "ŵyres")
    expect tab.is_visible("Cywir!")
    tab.click("My grid")
    expect grid_in(tab) == "Trigger All w y (the) 2/2 2/2 All triggers 2/2 2/2"
  })
}

test "the Triggers screen says that a dropped g gives yr only before a vowel"
    with scenarios, test_tabs {
  play(() => {
    editor = signed_in("admin")
    load_starter_set(editor, triggers: ["y"], words: ["gardd"])
    y = id_of_trigger(editor, "y")
    changes = joined("nia").open_tab(each("/triggers", "/triggers/{y}")).texts(css(".changes li"))
    expect changes.has("g drops (yr only before a vowel)") and changes.has("h (yr)")
  })
}
