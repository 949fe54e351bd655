import tasks
import ../share/phrases { Part }
import ./helpers/samples { history_of, marks_of, mixed_course, phrase, soft_course, three_slips }

fn weak_in(history: [Round], course: Course = mixed_course()) -> List<Text> {
  found = find(history, course)
  var tracker = Tracker()
  for round in history { tracker.add(round) }
  expect tracker.listed(course) == found
  found.map(it => "{it.mutation.name}: {it.right_since} right")
}

fn weak_after(played: [Str]) -> List<Text> { weak_in(history_of(played)) }

test "a type is weak after four slips, even in follow-ups, but not after three" {
  expect weak_after([]) == [] and weak_after([three_slips]) == []
  expect weak_after([three_slips, each("-dy cath", "-fy cath, -dy cath")]) == ["soft: 0 right"]
  expect weak_after([three_slips, each("-fy cath", "-dy gêm", "-dy afal")]) == []
}

test "only a right answer of that type ends her run of slips, even in the same round" {
  expect weak_after([three_slips, each("+dy mam", "-fy mam, +dy mam"), "-dy cath"]) == []
  expect weak_after([three_slips, "-dy cath, +dy pen"]) == []
  expect weak_after([three_slips, each("+fy cath", "+dy afal", "+dy gêm"), "-dy cath, +a cath"])
    == ["soft: 0 right"]
}

test "slips after one trigger, or on one letter, never make a type weak" {
  round = each("-dy cath, -dy pen", "-dy cath, -ei cath")
  expect weak_after([round, round, round, round]) == []

  // Nor does a second trigger or letter that she has since put behind her.
  expect weak_after(["-ei mam", "+ei mam", round, round]) == []
}

test "a trigger that's rewritten, or removed and entered again, isn't a second one" {
  var history = history_of(["-dy cath, -dy pen", "-dy cath", "-dy pen"])
  var marks = copy history[2].marks
  match each(0..3) {
    0 => marks[0].phrase.trigger.meaning = "thy"
    1 => marks[0].phrase.trigger.text = "ei"
    else => marks[0].phrase.trigger.id = "new"
  }

  history[2] = Round { marks }
  expect weak_in(history) == []
}

test "three right first tries clear a type, and any slip of it starts the count again" {
  weak: List<Str> = [three_slips, three_slips, "+dy cath", "+ei pen"]
  expect weak_after(weak) == ["soft: 2 right"]
  expect weak_after(weak + ["+dy cath"]) == []
  expect weak_after(weak + [each("-dy cath", "-dy cath, +dy pen", "-a pen, -dy pen")])
    == ["soft: 0 right"]
  expect weak_after(weak + [each("+fy cath", "+dy afal", "-a pen, +dy pen", "-dy gêm")])
    == ["soft: 2 right"]

  // Once it's cleared, it takes four more slips.
  expect weak_after(weak + ["+dy cath", three_slips]) == []
}

test "a round that's still going on counts for nothing" {
  waiting = Round { marks: marks_of("-dy cath"), asking: phrase("dy pen") }
  expect weak_in(history_of([three_slips]) + [waiting]) == []
  expect weak_in(history_of([three_slips, three_slips, "+dy pen"]) + [waiting]) == ["soft: 1 right"]
}

test "types are listed in the tutors' order, and only while the course has a phrase of them" {
  var history = history_of(["-fy cath", "-fy pen", "-fy tad", "-fy mab", three_slips, three_slips])
  var marks = marks_of("-fy cath")
  marks[0].phrase.trigger = Part { id: "yn", text: "yn", meaning: "in" }
  history.insert(0, Round { marks })
  expect weak_in(history) == ["soft: 0 right", "nasal: 0 right"]
  expect weak_in(history, soft_course(["o"], ["llaw"])) == ["soft: 0 right"]
  expect weak_in(history, soft_course(["dy", "ei"], ["afal", "chwaer"])) == []
}

// As for weak letters, memory stands in for time.
test "a weak type is listed without building every phrase that has it" {
  words = List.filled_by(2_000, i => "ca{i}")
  course = soft_course(["dy", "ei"], words.map(word => word[..]))
  history = history_of([three_slips, three_slips])
  expect tasks.isolated(
    limits: tasks.Limits { memory: 256 << 10 },
    () => find(history, course).size,
  ) == 1
}
