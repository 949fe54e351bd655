// These tests put made-up learners through the starter set. Each has one gap in her knowledge, and
// every slip that she makes has to be traced to it.
import ../share/alphabet { Letter }
import ../share/course { Exception }
import ../share/rounds { Cause, Round }
import ./helpers/samples { marks_of, phrase, soft_course, starter_course }

// The causes that are found for her slips, when she's asked each phrase that isn't an exception.
fn causes_found(seed: Int, slips_on: fn(Phrase) -> Bool) -> Set<Cause> {
  course = starter_course()
  var rng = random.new(seed), found = Set<Cause>()
  for first in course.triggers.keys().flat_map(id => phrases.with_trigger(course, id)) {
    if first.basis is :exception { continue }
    var round = Round { asking: first }
    while round.asking is some(phrase) {
      marks = round.marks
        + [Mark { phrase, typed: "", is_right: not slips_on(phrase), at: Moment.epoch() }]
      round = Round { asking: after(marks, course, edit rng), marks }
    }

    if rounds.cause(round.marks) is some(cause) { found.add(cause) }
  }

  found
}

test "a learner who doesn't know one trigger is always told that it's the trigger" {
  id = each(starter_course().triggers.keys())
  expect causes_found(each(1, 2), phrase => phrase.trigger.id == id) == Set.of([Cause.trigger])
}

test "a learner who never changes one letter is always told that it's the letter" {
  letter = each(Letter.p, :t, :c, :b, :d, :g, :m, :ll, :rh, :a)
  found =
    causes_found(each(1, 2), phrase => phrase.letter == letter and phrase.basis is :changed(_))
  expect found == Set.of([Cause.letter])
}

test "a learner who takes ch for c is always told that it's the letter" {
  triggers = starter_course().triggers
  found = causes_found(1, phrase => {
    phrase.letter == :ch
      and triggers.get(phrase.trigger.id)?.changes.any(it => it.from == :c) == true
  })

  expect found == Set.of([Cause.letter])
}

// A course that was loaded from an earlier starter set lists this exception.
test "a learner who doesn't drop the g of gwlad is told that it's the letter" {
  var course = starter_course()
  course.words["gwlad"].exceptions = [Exception { trigger_id: "y (the)", form: "wlad" }]
  marks = [("gwlad", false), ("cath", true)].map(((word, is_right)) => Mark {
    phrase: phrases.find(course, "y (the)", word) else panic("no phrase"),
    typed: "",
    is_right,
    at: Moment.epoch(),
  })

  expect rounds.cause(marks) == :letter
}

// What follows a slip on "dy cath", in a course that has only these triggers and words.
fn follow_up_among(triggers: [Str], words: [Str]) -> Text? {
  course = soft_course(triggers, words)
  var rng = random.new(1)
  after(marks_of("-dy cath"), course, edit rng).map(next => "{next.lead} {next.answer}")
}

test "a small course gives the best follow-up that it has" {
  expect follow_up_among(["dy"], ["afal", "cath", "ci", "pen"]) == "dy ben"
  expect follow_up_among(["dy", "ei"], ["afal", "cath", "ci"]) == "ei gath"
  expect follow_up_among(["dy"], ["cath", "ci"]) == "dy gi"
  expect follow_up_among(["dy"], ["cath"]) is none
}

test "a third phrase changes the half that the second kept, and is the last" (seed: Int) {
  course = soft_course(["dy", "ei"], ["cath", "pen"])
  var rng = random.new(seed)
  marks = marks_of(each("-dy cath, -dy pen", "-dy cath, -ei cath"))
  expect after(marks, course, edit rng) == phrase("ei pen")
  expect after(marks + marks_of("-ei pen"), course, edit rng) is none
}
