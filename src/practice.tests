// The first scenes call the server directly, as anyone could, and the rest use the page.
import tasks
import test_tabs { css }
import server/scenarios { TestClient, anonymous, becomes_true, kill, wait }
import ../share/course { LetterChange, Trigger }
import ./helpers/accounts { joined, signed_in }
import ./helpers/editor {
  add_trigger, add_word, change_trigger, change_word, remove_trigger, remove_word, two_phrases,
}
import ./helpers/screens { check, halves }
import ./helpers/volunteer { asked, reply, softened, squares_in }
import ./main { play }
import ./progress
import ./squares
import ./triggers

with scenarios

// Whether any query about her own practice sends her this word.
fn is_sent(volunteer: TestClient, word: Str) -> Bool {
  lists = squares_in(volunteer.send(Server.progress.mine(:all_time)).report.grid)
    .map(square => volunteer.post_call(Server.squares.answers(none, square, :all_time)))
  replies = lists + [
    volunteer.post_call(Server.practice.stage()),
    volunteer.post_call(Server.practice.standing()),
    volunteer.post_call(Server.progress.mine(:all_time)),
  ]
  expect replies.all(sent => sent.status() == 200)
  replies.any(sent => sent.contains("\"{word}\""))
}

test "a slip is followed by a contrast, and no answer is shown until that's done" {
  play(() => {
    (_, nia) = (two_phrases(), joined("nia"))
    first = asked(nia)
    reply(nia, "")
    second = asked(nia)
    expect second.trigger == first.trigger and second.word != first.word and second.swapped == :word
    expect not is_sent(nia, "gi") and not is_sent(nia, "ben")

    reply(nia, softened(second.word.text))
    expect nia.send(Server.practice.stage()) is :over(review)
      and review.marks.map(it => it.is_right) == [false, true]
  })
}

test "an answer is accepted, and saved tidily beside its mark" {
  play(() => {
    (_, nia) = (two_phrases(), joined("nia"))
    nia.send(Server.practice.start(:letter(:c)))
    reply(nia, " Ci ")
    reply(nia, "Dy   be\u{302}n")
    expect nia.send(Server.practice.stage()) is :over(review)
      and review.marks.map(it => (it.typed, it.is_right)) == [("Ci", false), ("Dy bên", true)]
  })
}

test "a word that was pasted with an invisible character can be got right" {
  play(() => {
    (pasted, typed) = each(("ci\u{200b}", "gi"), ("c\u{ad}hwaraewr", "chwaraewr"))
    (editor, nia) = (signed_in("admin"), joined("nia"))
    _ = (add_trigger(editor, "dy", "your", :soft), add_word(editor, pasted, "-"))
    reply(nia, typed)
    expect nia.send(Server.practice.stage()) is :over(review)
      and review.marks is [mark]
      and mark.is_right
  })
}

test "nothing can be started until a trigger and a word go together" {
  play(() => {
    (editor, nia) = (signed_in("admin"), joined("nia"))
    _ = (add_trigger(editor, "dy", "your", :soft), add_word(editor, "canu", "singing", :verb))
    expect nia.send(Server.practice.stage()) is :no_phrases
    expect nia.send(Server.practice.start(none)) fails e
      and e.message.starts_with("There are no phrases")
  })
}

test "of four answers sent at once to one question, one is marked" {
  play(() => {
    (_, nia) = (two_phrases(), joined("nia"))
    turn = asked(nia).turn
    replies = simulate(
      only: [],
      () => tasks.map_index(4, _ => nia.post_call(Server.practice.answer(turn, ""))),
    )
    expect replies.count(it => it.status() == 200) == 1
    expect replies.count(it => it.contains("already moved on")) == 3
    expect asked(nia).slips.size == 1
  })
}

test "an answer is marked once, and its follow-up waits, through crashes and a restart" {
  play(() => {
    (_, nia) = (two_phrases(), joined("nia"))
    (same_call, answering) =
      (nia.with_header("idempotency-key", "k1"), Server.practice.answer(asked(nia).turn, ""))
    _ = simulate(() => same_call.post_call(answering))
    same_call.send(answering)
    follow_up = asked(nia)
    kill()
    scenarios.start([])
    expect asked(nia) == follow_up and follow_up.slips.size == 1
  })
}

test "nobody else can answer her question, not even an editor" {
  play(() => {
    ((editor, _), nia) = (two_phrases(), joined("nia"))
    answering = Server.practice.answer(asked(nia).turn, "")
    expect editor.send(answering) fails e and e.kind is :not_found
    expect joined("mair").send(answering) fails e and e.kind is :not_found
    expect anonymous().send(answering) fails e and e.kind is :signed_out
    expect asked(nia).slips.is_empty()
  })
}

test "a question that the editor changes or removes is withdrawn, and the slip before it stays" {
  play(() => {
    ((editor, dy), nia) = (two_phrases(), joined("nia"))
    reply(nia, "")
    waiting = asked(nia)
    if each(true, false) {
      remove_word(editor, waiting.word.id)
    } else {
      change_trigger(editor, dy, trigger => trigger.changes.clear())
    }

    expect nia.send(Server.practice.answer(waiting.turn, "")) fails e
      and e.message.contains("wasn't marked")
    expect nia.send(Server.practice.stage()) is :withdrawn(slips) and slips.size == 1
    expect asked(nia).turn == Turn { round: 2, step: 0 }
  })
}

type Upset =
  | none_at_all
  | new_meaning
  | new_changes
  | never_mutates
  | word_removed
  | trigger_removed

test "whatever the editor does, no answer or type is sent until she has left her round" {
  play(() => {
    ((editor, dy), nia) = (two_phrases(), joined("nia"))
    nia.send(Server.practice.start(:letter(:c)))
    reply(nia, "")
    pen = asked(nia).word.id
    _ = add_trigger(editor, "fy", "my", :nasal)
    match each(Upset.all) {
      :none_at_all => {}
      :new_meaning => change_trigger(editor, dy, trigger => { trigger.meaning = "thy" })
      :new_changes => change_trigger(editor, dy, trigger => trigger.changes.clear())
      :never_mutates => change_word(editor, pen, word => { word.never_mutates = true })
      :word_removed => remove_word(editor, pen)
      :trigger_removed => remove_trigger(editor, dy)
    }

    expect not is_sent(nia, "gi") and not is_sent(nia, "soft")
    nia.send(Server.practice.start(none))
    if not asked(nia).slips.is_empty() { reply(nia, "ben") }
    expect is_sent(nia, "gi") and is_sent(nia, "soft")
  })
}

test "a change to another part of the course leaves her question alone" {
  play(() => {
    ((editor, _), nia) = (two_phrases(), joined("nia"))
    waiting = asked(nia)
    _ = add_word(editor, "llyfr", "book")
    expect asked(nia) == waiting
  })
}

test "a new focus replaces an opening question, but can't dodge a follow-up" {
  play(() => {
    (_, nia) = (two_phrases(), joined("nia"))
    nia.send(Server.practice.start(:letter(:p)))
    replaced = asked(nia)
    nia.send(Server.practice.start(:letter(:c)))
    expect replaced.word.text == "pen" and asked(nia).word.text == "ci"
    expect nia.send(Server.practice.answer(replaced.turn, "ben")) fails e
      and e.message.contains("already moved on")

    reply(nia, "")
    nia.send(Server.practice.start(:letter(:c)))
    expect asked(nia).word.text == "pen" and asked(nia).slips.size == 1
  })
}

// ## Through the page

test "a misspelling is sent back unmarked, and the right answer is praised" with test_tabs {
  play(() => {
    editor = signed_in("admin")
    _ = (add_trigger(editor, "dy", "your", :soft), add_word(editor, "llyfr", "book"))
    tab = joined("nia").open_tab("/")
    tab.click("Start practising")
    expect halves(tab) == ("dy", "llyfr") and tab.is_focused("Your answer")

    check(tab, "lyvr")
    expect tab.has_text(css("form"), "Only the start of “llyfr” can change")
    check(tab, "lyfr")
    expect tab.is_visible("Cywir!") and tab.texts(css(".marks .welsh")) == ["dy lyfr"]
    expect tab.is_visible("After dy (your), ll becomes l. That's the soft mutation.")
    expect tab.is_focused("Next phrase")
  })
}

test "a new word shows whether a slip was the letter's or the trigger's" with test_tabs {
  play(() => {
    (_, tab) = (two_phrases(), joined("nia").open_tab("/"))
    tab.click("Start practising")
    (_, first) = halves(tab)
    check(tab, first)
    (trigger, second) = halves(tab)
    expect trigger == "dy" and second != first and tab.value("Your answer") == ""
    expect tab.is_visible("Not quite. Try the same trigger with another word.")

    if each(true, false) {
      check(tab, softened(second))
      expect tab.is_visible("It's the letter {first.first_chars(1)}")
      expect tab.texts(css(".given")) == ["Wrote {first}", "Right"]
    } else {
      tab.click("I don't know")
      expect tab.is_visible("It's the trigger “dy” (your)")
      expect tab.texts(css(".given")) == ["Wrote {first}", "No answer"]
    }

    expect tab.texts(css(".marks .welsh")) == ["dy {softened(first)}", "dy {softened(second)}"]
  })
}

test "a new trigger that puts her right blames the first one" with test_tabs {
  play(() => {
    editor = signed_in("admin")
    _ = (add_trigger(editor, "dy", "-", :soft), add_trigger(editor, "ei", "-", :soft))
    _ = add_word(editor, "ci", "dog")
    tab = joined("nia").open_tab("/")
    tab.click("Start practising")
    (first, _) = halves(tab)
    tab.click("No change")
    expect tab.is_visible("Not quite. Try the same word after another trigger.")
    check(tab, "gi")
    expect tab.is_visible("It's the trigger “{first}” (-)")
  })
}

test "an answer earns one mark, whatever the network does" with test_tabs {
  play(() => {
    (_, nia) = (two_phrases(), joined("nia"))
    tab = nia.open_tab("/")
    tab.click("Start practising")
    tab.set_network(each(:lost_request(1), :lost_reply(1), :repeat(5s)))
    tab.click("No change")
    wait(45s)
    expect asked(nia).slips.size == 1 and tab.count(css(".earlier")) == 1
  })
}

test "her screen says so when the editor changes her question" with test_tabs {
  play(() => {
    ((editor, dy), tab) = (two_phrases(), joined("nia").open_tab("/"))
    tab.click("Start practising")
    change_trigger(editor, dy, trigger => trigger.changes.clear())
    expect becomes_true(15s, () => tab.has_text(css(".drill"), "so it won't be marked"))
    tab.click("Next phrase")
    tab.click("No change")
    expect tab.is_visible("Cywir!")
  })
}

test "a follow-up that's withdrawn and comes back hasn't been given away" with test_tabs {
  play(() => {
    editor = signed_in("admin")
    _ = (add_trigger(editor, "dy", "-", :soft), add_trigger(editor, "ei", "-", :soft))
    (ci, nia) = (add_word(editor, "ci", "dog"), joined("nia"))
    reply(nia, "ci")
    waiting = asked(nia)

    change_word(editor, ci, word => { word.meaning = "hound" })
    tab = nia.open_tab("/")
    expect tab.has_text(css(".drill"), "so it won't be marked")
    expect tab.texts(css(".drill .welsh")) == []

    change_word(editor, ci, word => { word.meaning = "dog" })
    expect asked(nia) == waiting
  })
}

test "she practises a weak letter by itself until it clears" with test_tabs {
  play(() => {
    (_, nia) = (two_phrases(), joined("nia"))
    nia.send(Server.practice.start(:letter(:c)))
    tab = nia.open_tab("/")
    check(tab, "ci")
    check(tab, "ben")
    expect tab.texts(css(".spots .topic")) == ["c"]

    tab.click("Practise c")
    for left in [3, 2, 1] {
      expect tab.texts(css(".spots small")) == ["1 slip · {left} right to clear"]
      check(tab, "gi")
      expect tab.texts(css(".run")).join("") == (if left == 3 { "" } else { "{4 - left} in a row" })
      tab.click("Next phrase")
    }

    expect tab.count(css(".spots li")) == 0 and tab.texts(css(".focus .topic")) == ["c"]
    tab.click("Back to a mix")
    expect tab.count(css(".focus")) == 0
  })
}

test "a double click doesn't answer the follow-up too" with test_tabs {
  play(() => {
    (_, tab) = (two_phrases(), joined("nia").open_tab("/"))
    tab.click("Start practising")
    tab.double_click(each("No change", "I don't know"))
    expect tab.count(css(".earlier")) == 1
  })
}

test "a trigger that's respelt is shown that way beside the gap" with test_tabs {
  play(() => {
    (editor, change) = (signed_in("admin"), LetterChange { from: :c, to: "ngh", lead: "yng" })
    yn = Trigger { text: "yn", meaning: "in", kinds: [:place], changes: [change] }
    _ = add_word(editor, "Conwy", "Conwy", :place)
    tab = joined("nia").open_tab("/triggers/{editor.send(Server.triggers.add(yn))}")
    tab.click("Practise yn (in)")
    expect halves(tab) == ("yn", "Conwy") and tab.texts(css(".gap span")) == ["yng"]
    check(tab, "nghonwy")
    expect tab.is_visible("Cywir!") and tab.texts(css(".marks mark")) == ["Ngh"]
  })
}

test "the menu leads back to the drill" with test_tabs {
  play(() => {
    (_, tab) = (two_phrases(), joined("nia").open_tab("/grid"))
    tab.click("Practise")
    expect tab.address() == "/" and tab.is_visible("Start practising")
  })
}
