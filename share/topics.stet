// A topic is something that a volunteer can be weak at, and can practise by itself.
import json { Json }
import ./alphabet { Letter }
import ./course { Course }
import ./phrases { Part, Phrase }

// This many right answers take a topic off her list of weak spots.
pub const answers_to_clear = 3

pub type Topic = trigger(Part) | letter(Letter)

pub Topic is Json

// A trigger whose Welsh has been rewritten is a new topic, or old marks would pass to another word.
pub fn Topic.key(self) -> Text {
  match self {
    :trigger(trigger) => "{trigger.id} {trigger.text}"
    :letter(letter) => letter.name
  }
}

pub fn Topic.label(self) -> Text {
  match self {
    :trigger(trigger) => "{trigger.text} ({trigger.meaning})"
    :letter(letter) => letter.name
  }
}

pub fn Topic.covers(self, phrase: Phrase) -> Bool {
  match self {
    :trigger(trigger) => trigger.id == phrase.trigger.id and trigger.text == phrase.trigger.text
    :letter(letter) => letter == phrase.letter
  }
}

pub fn Topic.phrases_in(self, course: Course) -> List<Phrase> {
  match self {
    :trigger(trigger) => phrases.with_trigger(course, trigger.id).filter(phrase => @covers(phrase))
    :letter(letter) => with_letter(course, letter)
  }
}

fn with_letter(course: Course, letter: Letter) -> List<Phrase> {
  var found = List<Phrase>()
  for id, word in course.words {
    if alphabet.first_letter(word.text) == letter { found.append(phrases.with_word(course, id)) }
  }

  found
}
