import ../share/rounds { marks_of }
import ./follow_ups { soft_course }

// Counts how many of 1,000 openers pass the test.
fn count_openers(played: [Str], focus: Topic?, passes: fn(Phrase) -> Bool) -> Int {
  course = soft_course(["dy", "ei", "i", "o"], ["afal", "cath", "chwaer", "pen"])
  history = played.map(marks => Round { marks: marks_of(marks) })
  var rng = random.new(1)
  List
    .filled_by(1_000, _ => choose(course, history, focus, edit rng))
    .count(it => it is some(phrase) and passes(phrase))
}

test "a weak trigger comes up about twice as often as it otherwise would" {
  expect 200 < count_openers([], none, it => it.trigger.id == "dy") < 300
  expect 500 < count_openers(["-dy cath, +ei cath"], none, it => it.trigger.id == "dy") < 600
}

test "most phrases mutate, but some are traps that don't" {
  expect 150 < count_openers([], none, it => it.basis is :unchanged) < 250
}

test "a word that she has just seen is rested, unless it's the only one" {
  expect count_openers(["+dy cath"], none, it => it.word.id == "cath") < 5
  expect count_openers(["+dy cath"], :letter(:c), it => it.word.id == "cath") == 1_000
}

test "a focus that the course doesn't cover gives nothing" {
  expect count_openers([], :letter(:ll), _ => true) == 0
}
