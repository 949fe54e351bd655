// These tests put made-up learners through made-up courses, from the question to her weak spots.
// Unlike the starter set, a course here may be tiny or lopsided, or have many exceptions.
import random
import ../share/course { Exception, Kinds, Trigger, Word }
import ../share/patterns { Pattern }
import ../share/rounds { Mark }
import ./follow_ups
import ./helpers/samples { starter_course }
import ./marking
import ./reviews
import ./weak_list
import ./weak_spots

// With so few words, two of them often share a first letter or half of one.
table Noun | text: Str {
  cat      | "cath"
  dog      | "ci"
  sister   | "chwaer"
  head     | "pen"
  town     | "Llanelli"
  lamp     | "lamp"
  garden   | "gardd"
  grandson | "ŵyr"
}

type Quirk = regular | feminine | never_mutates | exception
data Entry { noun: Noun, quirk: Quirk }
data Rule { pattern: Pattern, takes_feminine: Bool }
data Sketch { rules: List<Rule>, entries: List<Entry> } where rules.size <= 5 and entries.size <= 8

// The triggers' ids count from "0", and an exception is always for that first one.
fn course_of(sketch: Sketch) -> Course {
  var made = Course { triggers: Map(), words: Map() }
  for i, rule in sketch.rules {
    kinds: Kinds = if rule.takes_feminine { [:masculine, :feminine] } else { [:masculine] }
    made.triggers["{i}"] = Trigger {
      text: "ei",
      meaning: "sense {i}",
      kinds,
      changes: rule.pattern.changes(),
    }
  }

  for i, entry in sketch.entries {
    var word = Word { text: entry.noun.text, meaning: "sense {i}" }
    match entry.quirk {
      :regular => {}
      :feminine => word.kind = :feminine
      :never_mutates => word.never_mutates = true
      :exception => word.exceptions = [Exception { trigger_id: "0", form: "blynedd" }]
    }

    made.words["{i}"] = word
  }

  made
}

fn topic_of(id: Str) -> Topic { :trigger(Part { id, text: "ei", meaning: "sense {id}" }) }

// One round for each of the course's phrases. She leaves a word alone if she has missed its
// mutation, and her other slips are "I don't know".
fn play_all(course: Course, seed: Int, slips_on: fn(Phrase) -> Bool) -> List<Round> {
  var rng = random.new(seed), history = List<Round>()
  for first in course.triggers.keys().flat_map(id => phrases.with_trigger(course, id)) {
    var round = Round { asking: first }
    while round.asking is some(phrase) {
      typed: Text = if not slips_on(phrase) {
        phrase.answer
      } else if phrase.basis is :changed(_) {
        phrase.word.text
      } else {
        ""
      }

      verdict = marking.judge(phrase, typed)
      expect verdict == if slips_on(phrase) { :wrong } else { :right }

      marks =
        round.marks + [Mark { phrase, typed, is_right: verdict is :right, at: Moment.epoch() }]
      round = Round { asking: follow_ups.after(marks, course, edit rng), marks }
    }

    history.push(round)
  }

  history
}

fn weak_topics(history: [Round], course: Course) -> List<Topic> {
  weak_spots.find(history, course).map(spot => spot.topic)
}

// Two soft triggers and two letters that they change are enough to tell any such gap.
fn with_contrasts(sketch: Sketch) -> Sketch {
  soft = Rule { pattern: :soft, takes_feminine: true }
  Sketch {
    rules: sketch.rules[..min(3, sketch.rules.size)] + [soft, soft],
    entries: sketch.entries[..min(6, sketch.entries.size)]
      + [Entry { noun: :cat, quirk: :regular }, Entry { noun: :head, quirk: :regular }],
  }
}

fn weak_without_trigger(sketch: Sketch, seed: Int, id: Str) -> List<Topic> {
  made = course_of(sketch)
  weak_topics(play_all(made, seed, it => it.trigger.id == id), made)
}

fn weak_without_letter(sketch: Sketch, seed: Int, letter: Letter) -> List<Topic> {
  made = course_of(sketch)
  weak_topics(play_all(made, seed, it => it.letter == letter and it.basis is :changed(_)), made)
}

test "in any course, nothing is listed but her one gap" (sketch: Sketch, seed: Int) {
  for i in 0..sketch.rules.size {
    expect weak_without_trigger(sketch, seed, "{i}").all(it => it == topic_of("{i}"))
  }

  for letter in [Letter.c, :p, :ll, :g, :w] {
    expect weak_without_letter(sketch, seed, letter).all(it => it == :letter(letter))
  }
}

test "in any course that has contrasts, her gap is listed" (sketch: Sketch, seed: Int) {
  full = with_contrasts(sketch)
  id = "{full.rules.size - 1}"
  expect weak_without_trigger(full, seed, id) == [topic_of(id)]
  expect weak_without_letter(full, seed, :c) == [:letter(:c)]
}

test "a gap in a trigger that changes two letters is listed, whatever the other triggers are" (
  sketch: Sketch,
  seed: Int,
) {
  full = with_contrasts(sketch)
  one_soft = Sketch { ..full, rules: full.rules[..full.rules.size - 1] }
  id = "{one_soft.rules.size - 1}"
  expect weak_without_trigger(one_soft, seed, id) == [topic_of(id)]
}

test "a trigger that mutates nothing doesn't hide her gap in another" {
  sketch = Sketch {
    rules: [Pattern.soft, :no_mutation].map(pattern => Rule { pattern, takes_feminine: true }),
    entries: [Noun.cat, :head].map(noun => Entry { noun, quirk: :regular }),
  }

  expect weak_without_trigger(sketch, 1, "0") == [topic_of("0")]
}

fn is_ever_told_a_type(history: [Round], course: Course) -> Bool {
  for played in 1..=history.size {
    so_far = history[..played]
    if not weak_list.of(so_far, course).types.is_empty() { return true }
    if reviews.of_last(so_far).weak_type is not none { return true }
  }

  false
}

// She isn't asked anything that she'd get right at the first try, which would end her run of slips.
fn slipped_rounds(course: Course, seed: Int, slips_on: fn(Phrase) -> Bool) -> List<Round> {
  slipped = play_all(course, seed, slips_on).filter(round => not round.marks[0].is_right)
  slipped + slipped
}

test "in any course, a gap in one trigger or one letter is never called a type" (
  sketch: Sketch,
  seed: Int,
) {
  made = course_of(sketch)
  for id, _ in made.triggers {
    expect not is_ever_told_a_type(slipped_rounds(made, seed, it => it.trigger.id == id), made)
  }

  for letter in [Letter.c, :p, :ll, :g, :w] {
    expect not is_ever_told_a_type(slipped_rounds(made, seed, it => it.letter == letter), made)
  }
}

test "in the starter set, someone who lacks one type gets one entry, and is told so" {
  (course, lacked, seed) = (starter_course(), each(Mutation.all), each(1, 2))
  var history = play_all(course, seed, it => type_of(it) == lacked), rng = random.new(seed)
  rng.shuffle(edit history)
  expect weak_list.of(history, course).topics() == [:mutation(lacked)]

  // Her first rounds may not have shown it yet, but every slip after those is put down to it.
  slipped = history.filter(round => not round.marks[0].is_right)
  for played in 5..=slipped.size {
    expect reviews.of_last(slipped[..played]).weak_type == lacked
  }
}
