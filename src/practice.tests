// These scenes call the server directly, as anyone could.
import tasks
import server/scenarios { TestClient, anonymous, kill }
import ./account { joined, signed_in }
import ./main { play }
import ./triggers { add_trigger, change_trigger }
import ./vocabulary { add_word, remove_word }

with scenarios

// This course makes only "dy gi" and "dy ben". It returns the editor and the trigger's id.
pub fn two_phrases() -> (TestClient, Text) {
  editor = signed_in("admin")
  _ = (add_word(editor, "ci", "dog"), add_word(editor, "pen", "head"))
  id = add_trigger(editor, "dy", "your", :soft)
  (editor, id)
}

// Returns the question that's waiting, and starts a round if there's none.
pub fn asked(volunteer: TestClient) -> Question {
  volunteer.send(Server.practice.start())
  :asking(waiting) = volunteer.send(Server.practice.stage()) else panic("nothing was asked")
  waiting
}

pub fn reply(volunteer: TestClient, typed: Answer) {
  volunteer.send(Server.practice.answer(asked(volunteer).turn, typed))
}

pub table softened(word: Str) -> Answer {
  "ci"  => "gi"
  "pen" => "ben"
  else  => "lyfr"
}

test "a slip is followed by a contrast, and no answer is shown until that's done" {
  play(() => {
    (_, nia) = (two_phrases(), joined("nia"))
    first = asked(nia)
    reply(nia, "")
    second = asked(nia)
    expect second.trigger == first.trigger and second.word != first.word and second.swapped == :word
    sent = nia.post_call(Server.practice.stage())
    expect not sent.contains(`"gi"`) and not sent.contains(`"ben"`)

    reply(nia, softened(second.word.text))
    expect nia.send(Server.practice.stage()) is :over(marks)
      and marks.map(it => it.is_right) == [false, true]
  })
}

test "nothing can be started until a trigger and a word go together" {
  play(() => {
    (editor, nia) = (signed_in("admin"), joined("nia"))
    _ = (add_trigger(editor, "dy", "your", :soft), add_word(editor, "canu", "singing", :verb))
    expect nia.send(Server.practice.stage()) is :no_phrases
    expect nia.send(Server.practice.start()) fails e
      and e.message.starts_with("There are no phrases")
  })
}

test "of four answers sent at once to one question, one is marked" {
  play(() => {
    (_, nia) = (two_phrases(), joined("nia"))
    turn = asked(nia).turn
    replies = simulate(
      only: [],
      () => tasks.map_index(4, _ => nia.post_call(Server.practice.answer(turn, ""))),
    )
    expect replies.count(it => it.status() == 200) == 1
    expect replies.count(it => it.contains("already moved on")) == 3
    expect asked(nia).slips.size == 1
  })
}

test "an answer is marked once, and its follow-up waits, through crashes and a restart" {
  play(() => {
    (_, nia) = (two_phrases(), joined("nia"))
    (same_call, answering) =
      (nia.with_header("idempotency-key", "k1"), Server.practice.answer(asked(nia).turn, ""))
    _ = simulate(() => same_call.post_call(answering))
    same_call.send(answering)
    follow_up = asked(nia)
    kill()
    scenarios.start([])
    expect asked(nia) == follow_up and follow_up.slips.size == 1
  })
}

test "nobody else can answer her question, not even an editor" {
  play(() => {
    ((editor, _), nia) = (two_phrases(), joined("nia"))
    answering = Server.practice.answer(asked(nia).turn, "")
    expect editor.send(answering) fails e and e.kind is :not_found
    expect joined("mair").send(answering) fails e and e.kind is :not_found
    expect anonymous().send(answering) fails e and e.kind is :signed_out
    expect asked(nia).slips.is_empty()
  })
}

test "a question that the editor changes or removes is withdrawn, and the slip before it stays" {
  play(() => {
    ((editor, dy), nia) = (two_phrases(), joined("nia"))
    reply(nia, "")
    waiting = asked(nia)
    if each(true, false) {
      remove_word(editor, waiting.word.id)
    } else {
      change_trigger(editor, dy, trigger => trigger.changes.clear())
    }

    expect nia.send(Server.practice.answer(waiting.turn, "")) fails e
      and e.message.contains("wasn't marked")
    expect nia.send(Server.practice.stage()) is :withdrawn(marks) and marks.size == 1
    expect asked(nia).turn == Turn { round: 2, step: 0 }
  })
}

test "a change to another part of the course leaves her question alone" {
  play(() => {
    ((editor, _), nia) = (two_phrases(), joined("nia"))
    waiting = asked(nia)
    _ = add_word(editor, "llyfr", "book")
    expect asked(nia) == waiting
  })
}
