// Chooses the phrase that opens a round.
import random { Rng }
import ../share/course { Course }
import ../share/phrases { Phrase }
import ../share/rounds { Round }
import ../share/topics { Topic }
import ./weak_spots
import ./weak_types

const share_for_weak_spots = 0.4

// A word from one of the last few rounds would test only her memory of its answer.
const recent_rounds = 4

// Returns none if the course has no phrase at all, or none for her `focus`.
pub fn choose(course: Course, history: [Round], focus: Topic?, edit rng: Rng) -> Phrase? {
  candidates = match focus {
    some(topic) => topic.phrases_in(course)
    none => mixed_candidates(course, history, edit rng)
  }

  recent = history[max(0, history.size - recent_rounds)..]
  recent_words = recent.flat_map(round => round.marks.map(mark => mark.phrase.word.id))
  weights = candidates.map(phrase => weight(phrase.basis, recent_words.has(phrase.word.id)))
  candidates[try rng.weighted(weights)]
}

fn mixed_candidates(course: Course, history: [Round], edit rng: Rng) -> List<Phrase> {
  if rng.chance(share_for_weak_spots) and rng.choice(weak_topics(course, history)) is some(topic) {
    return topic.phrases_in(course)
  }

  // Each trigger comes up equally often, however many words it goes before.
  var trigger_ids = course.triggers.keys()
  rng.shuffle(edit trigger_ids)
  for id in trigger_ids {
    found = phrases.with_trigger(course, id)
    if not found.is_empty() { return found }
  }

  []
}

fn weak_topics(course: Course, history: [Round]) -> List<Topic> {
  weak_types.find(history, course).map(weak => Topic.mutation(weak.mutation))
    + weak_spots.find(history, course).map(spot => spot.topic)
}

table weight(basis: phrases.Basis, is_recent: Bool) -> F64 {
  _          | true  => 0.001
  :unchanged | false => 1.0
  _          | false => 4.0
}
