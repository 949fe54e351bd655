// Chooses the phrase that opens a round.
import random { Rng }
import ../share/course { Course }
import ../share/phrases { Phrase }
import ../share/rounds { Round }
import ../share/topics { Topic }
import ./weak_list

const share_for_weak_spots = 0.4

// A word from one of the last few rounds would test only her memory of its answer.
const recent_rounds = 4

// Returns none if the course has no phrase at all, or none for her `focus`.
pub fn choose(course: Course, history: [Round], focus: Topic?, edit rng: Rng) -> Phrase? {
  candidates = match focus {
    some(topic) => candidates_for(topic, course, edit rng)
    none => mixed_candidates(course, history, edit rng)
  }

  recent = history[max(0, history.size - recent_rounds)..]
  recent_words = recent.flat_map(round => round.marks.map(mark => mark.phrase.word.id))
  weights = candidates.map(phrase => weight(phrase.basis, recent_words.has(phrase.word.id)))
  candidates[try rng.weighted(weights)]
}

fn mixed_candidates(course: Course, history: [Round], edit rng: Rng) -> List<Phrase> {
  if rng.chance(share_for_weak_spots) and rng.choice(weak_topics(course, history)) is some(topic) {
    return candidates_for(topic, course, edit rng)
  }

  after_one_of(course.triggers.keys(), course, edit rng, _ => true)
}

// A type may cover most of the course, so only one trigger's phrases are built.
fn candidates_for(topic: Topic, course: Course, edit rng: Rng) -> List<Phrase> {
  :mutation(mutation) = topic else return topic.phrases_in(course)
  causes = course.triggers.keys().filter(id => mutation.is_caused_by(course.triggers[id]))
  after_one_of(causes, course, edit rng, phrase => topic.covers(phrase))
}

// Each trigger comes up equally often, however many words it goes before.
fn after_one_of(
  take trigger_ids: List<Text>,
  course: Course,
  edit rng: Rng,
  is_wanted: fn(Phrase) -> Bool,
) -> List<Phrase> {
  rng.shuffle(edit trigger_ids)
  for id in trigger_ids {
    var found = phrases.with_trigger(course, id)
    found.retain(is_wanted)
    if not found.is_empty() { return found }
  }

  []
}

fn weak_topics(course: Course, history: [Round]) -> List<Topic> {
  weak = weak_list.weaknesses(history, course)
  weak.types.map(it => Topic.mutation(it.mutation)) + weak.spots.map(it => it.topic)
}

table weight(basis: phrases.Basis, is_recent: Bool) -> F64 {
  _          | true  => 0.001
  :unchanged | false => 1.0
  _          | false => 4.0
}
