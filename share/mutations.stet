// The four types of mutation that tutors teach.
import json { Json }
import ./alphabet { Letter }
import ./course { Course, Trigger }
import ./patterns { Pattern }
import ./phrases { Phrase }

// Types are always listed in this order.
pub table Mutation | pattern: Pattern {
  soft             | :soft
  nasal            | :nasal
  aspirate         | :aspirate
  h                | :h_only
}

pub Mutation is Json

pub fn Mutation.label(self) -> Text { "{@name} mutation" }

// This goes by the phrase's own letter change, and never by its trigger, which may mix types or
// have been changed since.
pub fn type_of(phrase: Phrase) -> Mutation? {
  claim if phrase.basis is not :changed(_) { result is none }

  :changed(to) = phrase.basis else return none
  of_change(phrase.letter, to)
}

pub table of_change(from: Letter, to: Str) -> Mutation? {
  :p       | "b"   => :soft
  :t       | "d"   => :soft
  :c       | "g"   => :soft
  :b or :m | "f"   => :soft
  :d       | "dd"  => :soft
  :g       | ""    => :soft
  :ll      | "l"   => :soft
  :rh      | "r"   => :soft
  :p       | "mh"  => :nasal
  :t       | "nh"  => :nasal
  :c       | "ngh" => :nasal
  :b       | "m"   => :nasal
  :d       | "n"   => :nasal
  :g       | "ng"  => :nasal
  :p       | "ph"  => :aspirate
  :t       | "th"  => :aspirate
  :c       | "ch"  => :aspirate
  _        | _     => if from.is_vowel() and to.strip_prefix("h") == from.name { :h } else { none }
}

// A type has exactly the changes of the pattern that an editor chooses for it.
pub proof fn follows_its_pattern(mutation: Mutation, phrase: Phrase) {
  claim (type_of(phrase) == mutation)
    == (phrase.basis is :changed(to) and mutation.pattern.beginning(phrase.letter) == to)
}

pub fn Mutation.has_phrase_in(self, course: Course) -> Bool {
  claim result != every trigger_id, _ in course.triggers {
    every word_id, _ in course.words {
      if phrases.find(course, trigger_id, word_id) returns some(phrase) { type_of(phrase) != self }
    }
  }

  course.triggers.any((trigger_id, trigger) => {
    @is_caused_by(trigger) and course.words.any((word_id, _) => {
      phrases.find(course, trigger_id, word_id) is some(phrase) and type_of(phrase) == self
    })
  })
}

// This saves searching the vocabulary for a trigger that has no phrase of the type.
pub fn Mutation.is_caused_by(self, trigger: Trigger) -> Bool {
  trigger.changes.any(change => of_change(change.from, change.to) == self)
}
