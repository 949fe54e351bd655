import tasks
import ./helpers/samples { history_of, marks_of, mixed_course, soft_course }

// Counts how many of 1,000 openers pass the test.
fn count_openers(played: [Str], focus: Topic?, passes: fn(Phrase) -> Bool) -> Int {
  course = soft_course(["dy", "ei", "i", "o"], ["afal", "cath", "chwaer", "pen"])
  history = history_of(played)
  var rng = random.new(1)
  List
    .filled_by(1_000, _ => choose(course, history, focus, edit rng))
    .count(it => it is some(phrase) and passes(phrase))
}

test "a weak trigger comes up about twice as often as it otherwise would" {
  expect 200 < count_openers([], none, it => it.trigger.id == "dy") < 300
  expect 500 < count_openers(["-dy cath, +ei cath"], none, it => it.trigger.id == "dy") < 600
}

test "most phrases mutate, but some are traps that don't" {
  expect 150 < count_openers([], none, it => it.basis is :unchanged) < 250
}

test "a word that she has just seen is rested, unless it's the only one" {
  expect count_openers(["+dy cath"], none, it => it.word.id == "cath") < 5
  expect count_openers(["+dy cath"], :letter(:c), it => it.word.id == "cath") == 1_000
}

test "a focus that the course doesn't cover gives nothing" {
  expect count_openers([], :letter(:ll), _ => true) == 0
}

test "a type's focus opens with each phrase of that type, and with no other" {
  var rng = random.new(1)
  opened = List.filled_by(100, _ => choose(mixed_course(), [], :mutation(:soft), edit rng))
  expect Set.of(opened.filter_map(found => found.map(it => "{it.lead} {it.answer}")))
    == Set.of(["dy gath", "dy ben", "ei gath", "ei ben"].map(it => Text(it)))
}

test "a weak type opens mixed rounds as other weak spots do" {
  // None of these slips is traced to a trigger or a letter. Without the fourth, "a" opens one
  // round in four, and with it, two in five and a quarter of the rest.
  (slips, least) = each((3, 200), (4, 500))
  var history = history_of(["-a tad", "-a tad", "-a ci", "-a ci"][..slips]), rng = random.new(1)
  var marks = marks_of("-a tad")
  marks[0].phrase.trigger = phrases.Part { id: "tri", text: "tri", meaning: "three" }
  history[0] = Round { marks }
  opened = List.filled_by(1_000, _ => choose(mixed_course(), history, none, edit rng))
  expect least < opened.count(it => it?.trigger.id == "a") < least + 100
}

test "what's inside a type still opens mixed rounds" {
  history = history_of(["-dy tad, -dy pen, -ei pen", "-dy tad"])
  var rng = random.new(1)
  opened = List.filled_by(3_000, _ => choose(mixed_course(), history, none, edit rng))

  // "dy" has a quarter of the rounds that are left to chance, which is 450. Of 400 each for the
  // soft mutation, itself and p, it has a half, all and a quarter.
  expect 1_050 < opened.count(it => it?.trigger.id == "dy") < 1_250
}

// Memory stands in for time here, since it's the same on any machine.
test "a type is practised without building every phrase that has it" {
  (triggers, words) = (List.filled_by(200, i => "dy{i}"), List.filled_by(200, i => "ca{i}"))
  course = soft_course(triggers.map(text => text[..]), words.map(text => text[..]))
  expect tasks.isolated(limits: tasks.Limits { memory: 1 << 20 }, () => {
    var rng = random.new(1)
    choose(course, [], :mutation(:soft), edit rng) is not none
  })
}
