// A topic is something that a volunteer can be weak at, and can practise by itself.
import json { Json }
import ./alphabet { Letter }
import ./course { Course }
import ./mutations { Mutation }
import ./phrases { Part, Phrase }

// This many right answers take a topic off her list of weak spots.
pub const answers_to_clear = 3

// A trigger whose Welsh or English has been rewritten is a new topic, or old marks would pass to
// another word.
pub type Topic = trigger(Part) | letter(Letter) | mutation(Mutation)

pub Topic is Json

pub fn Topic.label(self) -> Text {
  match self {
    :trigger(trigger) => trigger.label()
    :letter(letter) => letter.name
    :mutation(mutation) => mutation.label()
  }
}

pub fn Topic.covers(self, phrase: Phrase) -> Bool {
  match self {
    :trigger(trigger) => trigger == phrase.trigger
    :letter(letter) => letter == phrase.letter
    :mutation(mutation) => mutations.type_of(phrase) == mutation
  }
}

pub fn Topic.phrases_in(self, course: Course) -> List<Phrase> {
  // These are exactly the course's phrases that it covers.
  claim every phrase in result {
    @covers(phrase) and phrases.find(course, phrase.trigger.id, phrase.word.id) == phrase
  }

  claim every trigger_id, _ in course.triggers {
    every word_id, _ in course.words {
      if phrases.find(course, trigger_id, word_id) returns some(phrase) and @covers(phrase) {
        result.has(phrase)
      }
    }
  }

  match self {
    :trigger(trigger) => phrases.with_trigger(course, trigger.id).filter(phrase => @covers(phrase))
    :letter(letter) => with_letter(course, letter)
    :mutation(_) => all_in(course).filter(phrase => @covers(phrase))
  }
}

fn all_in(course: Course) -> List<Phrase> {
  claim every phrase in result {
    phrases.find(course, phrase.trigger.id, phrase.word.id) == phrase
  }

  claim every id, _ in course.words { has_phrases_of(result, course, id) }

  course.words.keys().flat_map(id => phrases.with_word(course, id))
}

fn with_letter(course: Course, letter: Letter) -> List<Phrase> {
  claim every phrase in result {
    phrase.letter == letter and phrases.find(course, phrase.trigger.id, phrase.word.id) == phrase
  }

  claim every id, word in course.words {
    if alphabet.first_letter(word.text) == letter { has_phrases_of(result, course, id) }
  }

  var found = List<Phrase>()
  for id, word in course.words {
    invariant every done_id, done in course.words {
      if not _rest.has(done_id) and alphabet.first_letter(done.text) == letter {
        has_phrases_of(found, course, done_id)
      }
    }

    if alphabet.first_letter(word.text) == letter { found.append(phrases.with_word(course, id)) }
  }

  found
}

spec fn has_phrases_of(found: [Phrase], course: Course, word_id: Str) -> Bool {
  every trigger_id, _ in course.triggers {
    if phrases.find(course, trigger_id, word_id) returns some(phrase) { found.has(phrase) }
  }
}
