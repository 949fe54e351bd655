// The four types of mutation that tutors teach.
import json { Json }
import ./alphabet { Letter }
import ./course { Beginning, Course, Trigger }
import ./patterns { Pattern }
import ./phrases { Phrase }

// Types are always listed in this order.
pub table Mutation | pattern: Pattern {
  soft             | :soft
  nasal            | :nasal
  aspirate         | :aspirate
  h                | :h_only
}

pub Mutation is Json

pub fn Mutation.label(self) -> Text { "{@name} mutation" }

// What it turns a first letter into, or none if it leaves that letter alone.
pub fn Mutation.beginning(self, letter: Letter) -> Beginning? { @pattern.beginning(letter) }

// This goes by the phrase's own letter change, and never by its trigger, which may mix types or
// have been changed since.
pub fn type_of(phrase: Phrase) -> Mutation? {
  claim if phrase.basis is not :changed(_) { result is none }

  :changed(to) = phrase.basis else return none
  of_change(phrase.letter, to)
}

pub fn of_change(from: Letter, to: Str) -> Mutation? {
  claim (result == :soft)
    == ((from, to) is (:p, "b")
      | (:t, "d")
      | (:c, "g")
      | (:b, "f")
      | (:d, "dd")
      | (:g, "")
      | (:m, "f")
      | (:ll, "l")
      | (:rh, "r"))
  claim (result == :nasal)
    == ((from, to) is (:p, "mh") | (:t, "nh") | (:c, "ngh") | (:b, "m") | (:d, "n") | (:g, "ng"))
  claim (result == :aspirate) == ((from, to) is (:p, "ph") | (:t, "th") | (:c, "ch"))
  claim (result == :h) == (from is :a | :e | :i | :o | :u | :w | :y and to == "h" + from.name)

  Mutation.all.first_where(mutation => mutation.beginning(from) == to)
}

pub fn Mutation.has_phrase_in(self, course: Course) -> Bool {
  claim result != every trigger_id, _ in course.triggers {
    every word_id, _ in course.words {
      if phrases.find(course, trigger_id, word_id) returns some(phrase) { type_of(phrase) != self }
    }
  }

  course.triggers.any((trigger_id, trigger) => {
    @is_caused_by(trigger) and course.words.any((word_id, _) => {
      phrases.find(course, trigger_id, word_id) is some(phrase) and type_of(phrase) == self
    })
  })
}

// This saves searching the vocabulary for a trigger that has no phrase of the type.
fn Mutation.is_caused_by(self, trigger: Trigger) -> Bool {
  trigger.changes.any(change => of_change(change.from, change.to) == self)
}
