// Chooses the phrase that opens a round.
import random { Rng }
import ../share/course { Course }
import ../share/phrases { Phrase }

// Returns none if the course makes no phrase.
pub fn choose(course: Course, edit rng: Rng) -> Phrase? {
  var trigger_ids = course.triggers.keys()
  rng.shuffle(edit trigger_ids)
  for id in trigger_ids {
    if rng.choice(phrases.with_trigger(course, id)) is some(phrase) { return phrase }
  }

  none
}
