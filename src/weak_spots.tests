import tasks
import server/scenarios { TestClient }
import ./helpers/accounts { joined, signed_in }
import ./helpers/editor { add_trigger, add_word, remove_word }
import ./helpers/samples { history_of, soft_course }
import ./helpers/volunteer { asked, practise, reply }
import ./main { play }
import ./practice
import ./progress

fn written(spot: WeakSpot) -> Text {
  "{spot.topic.label()}: {spot.slips} slipped, {spot.right_since} right"
}

fn weak_after(
  played: [Str],
  triggers: [Str] = ["dy", "ei"],
  words: [Str] = ["afal", "cath", "pen"],
) -> List<Text> {
  find(history_of(played), soft_course(triggers, words)).map(written)
}

const slip_on_dy = "-dy cath, +ei cath"
const slip_on_c = "-dy cath, +dy pen"

test "only what a slip was traced to is weak, and the worst comes first" {
  expect weak_after([]) == [] and weak_after(["+dy cath", "-dy cath", "-dy gêm, +dy gardd"]) == []
  expect weak_after([slip_on_dy, slip_on_c, slip_on_c])
    == ["c: 2 slipped, 0 right", "dy (dy): 1 slipped, 0 right"]
}

test "three slips blame the trigger and the letter that she missed twice each" {
  expect weak_after(["-dy cath, -dy pen, -ei pen"])
    == ["dy (dy): 1 slipped, 0 right", "p: 1 slipped, 0 right"]
  expect weak_after(["-dy cath, -ei cath, -ei pen"])
    == ["ei (ei): 1 slipped, 0 right", "c: 1 slipped, 0 right"]
}

test "three right answers clear a weak spot, and another slip starts the count again" {
  expect weak_after([slip_on_dy, "+dy pen", "+dy mam"]) == ["dy (dy): 1 slipped, 2 right"]
  expect weak_after([slip_on_dy, "+dy pen", "+dy mam", "+dy tad"]) == []
  expect weak_after([slip_on_dy, "+dy pen", "+dy mam", slip_on_dy])
    == ["dy (dy): 2 slipped, 0 right"]
}

test "a weak spot that comes back after it was cleared counts its slips afresh" {
  expect weak_after([slip_on_dy, slip_on_dy, "+dy pen", "+dy mam", "+dy tad", slip_on_dy])
    == ["dy (dy): 1 slipped, 0 right"]
}

test "a phrase that didn't test the weak spot doesn't help to clear it" {
  expect weak_after([slip_on_dy, each("+ei pen", "+dy afal", "+dy gêm")])
    == ["dy (dy): 1 slipped, 0 right"]
  expect weak_after([slip_on_c, "+dy chwaer"]) == ["c: 1 slipped, 0 right"]
}

test "if she mutated what she shouldn't have, leaving it alone counts" {
  expect weak_after(["-dy afal, +dy pen", "+ei afal"]) == ["a: 1 slipped, 1 right"]
}

test "a mutation that she misses in a follow-up takes mutations to clear too" {
  expect weak_after(["-dy afal, -dy pen", "+dy afal"]) == ["dy (dy): 1 slipped, 0 right"]
}

test "a later slip that missed no mutation doesn't excuse an earlier one" {
  expect weak_after([slip_on_dy, "-dy afal, +ei afal", "+dy afal"])
    == ["dy (dy): 2 slipped, 0 right"]
}

test "a missed mutation is held only against its own trigger and letter, if its round blamed them" {
  expect weak_after(["-dy afal, -ei afal, -ei pen", "+ei afal"])
    == ["ei (ei): 1 slipped, 0 right", "a: 1 slipped, 1 right"]
  expect weak_after(["-dy afal, +ei afal", slip_on_c, "+dy afal"])
    == ["dy (dy): 1 slipped, 1 right", "c: 1 slipped, 0 right"]
}

fn weak_spots_of(volunteer: TestClient) -> List<Text> {
  volunteer.send(Server.progress.mine(:all_time)).weak_spots.alone.map(written)
}

test "a missed mutation takes mutations to clear, whatever she slips on next" with scenarios {
  play(() => {
    (editor, nia) = (signed_in("admin"), joined("nia"))
    dy = add_trigger(editor, "dy", "your", :soft)
    (cath, pont) = (add_word(editor, "cath", "cat"), add_word(editor, "pont", "bridge"))
    _ = add_word(editor, "ysgol", "school")
    practise(nia, :c, ["cath", "pont"])
    practise(nia, :y, ["hysgol"])
    reply(nia, asked(nia).word.text)
    for _ in 0..3 { practise(nia, :y, ["ysgol"]) }
    expect weak_spots_of(nia) == ["dy (your): 2 slipped, 0 right"]
    for _ in 0..3 { practise(nia, :c, ["gath"]) }
    expect weak_spots_of(nia) == []

    // Once it's cleared, the mutations that she missed are forgotten.
    remove_word(editor, cath)
    remove_word(editor, pont)
    _ = add_trigger(editor, "ein", "our", :h_only)
    opening = Server.practice.start(:trigger(phrases.Part { id: dy, text: "dy", meaning: "your" }))
    nia.send(opening)
    reply(nia, "hysgol")
    reply(nia, "ein hysgol")
    for right in 0..3 {
      expect weak_spots_of(nia) == ["dy (your): 1 slipped, {right} right"]
      nia.send(opening)
      reply(nia, "ysgol")
    }

    expect weak_spots_of(nia) == []
  })
}

test "what the course no longer has isn't listed" {
  expect weak_after([slip_on_dy], triggers: ["ei"]) == []
  expect weak_after([slip_on_c], words: ["chwaer", "pen"]) == []
}

// The Team screen does this for each volunteer after every answer. Memory stands in for time here,
// since it's the same on any machine.
fn count_in_large_course(played: Str) -> Int {
  words = List.filled_by(2_000, i => "ca{i}")
  course = soft_course(["dy", "ei"], words.map(word => word[..]))
  history = history_of([played])
  tasks.isolated(limits: tasks.Limits { memory: 256 << 10 }, () => find(history, course).size)
}

test "a weak letter is listed without building every phrase that has it" {
  expect count_in_large_course(slip_on_c) == 1
}
