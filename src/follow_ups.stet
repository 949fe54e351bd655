// Chooses the phrase that comes after a slip.
import random { Rng }
import ../share/course { Course }
import ../share/phrases { Phrase }
import ../share/rounds { Mark, may_come_next }

// Returns the next phrase of a round that has these marks, or none if the round is over.
pub fn after(marks: [Mark], course: Course, edit rng: Rng) -> Phrase? {
  // A follow-up comes only after a slip, and changes either its trigger or its word, never both.
  claim if result is some(next) {
    marks.last() is some(slip)
      and not slip.is_right
      and (next.trigger.id == slip.phrase.trigger.id) != (next.word.id == slip.phrase.word.id)
  }

  claim is_best_next(marks, course, result)

  last = try marks.last()
  if last.is_right { return none }

  slip = last.phrase
  contrasts = match marks.size {
    1 => with_other_words(slip, course) + with_other_triggers(slip, course)
    2 if rounds.swapped(marks[0].phrase, slip) is :trigger => with_other_words(slip, course)
    2 => with_other_triggers(slip, course)
    else => return none
  }

  candidates = contrasts.filter(next => marks.size == 1 or rounds.strength(slip, next) is not :weak)

  // The candidates are exactly the course's phrases that may come next.
  prove every next in candidates {
    phrases.find(course, next.trigger.id, next.word.id) == next and may_come_next(marks, next)
  }

  prove every trigger_id, _ in course.triggers {
    every word_id, _ in course.words {
      if phrases.find(course, trigger_id, word_id) is some(other) and may_come_next(marks, other) {
        candidates.has(other)
      }
    }
  }

  most_telling(slip, candidates, edit rng)
}

// What's chosen is one of the course's phrases that may come next, and no other is more telling.
// It's none only if the course has no such phrase.
pub spec fn is_best_next(marks: [Mark], course: Course, chosen: Phrase?) -> Bool {
  opaque

  is_allowed = if chosen is some(next) {
    phrases.find(course, next.trigger.id, next.word.id) == next and may_come_next(marks, next)
  } else {
    true
  }

  is_allowed and every trigger_id, _ in course.triggers {
    every word_id, _ in course.words {
      if phrases.find(course, trigger_id, word_id) is some(other) and may_come_next(marks, other) {
        chosen is some(next) and tells_as_much(marks[marks.size - 1].phrase, next, other)
      }
    }
  }
}

pub spec fn tells_as_much(slip: Phrase, chosen: Phrase, other: Phrase) -> Bool {
  match rounds.strength(slip, other) {
    :strong => rounds.strength(slip, chosen) is :strong
    :fair => rounds.strength(slip, chosen) is not :weak
    :weak => true
  }
}

fn with_other_words(slip: Phrase, course: Course) -> List<Phrase> {
  claim every next in result {
    next.trigger.id == slip.trigger.id and next.word.id != slip.word.id
  }

  claim every word_id, _ in course.words {
    if word_id != slip.word.id and phrases.find(course, slip.trigger.id, word_id) is some(next) {
      result.has(next)
    }
  }

  phrases.with_trigger(course, slip.trigger.id).filter(next => next.word.id != slip.word.id)
}

fn with_other_triggers(slip: Phrase, course: Course) -> List<Phrase> {
  claim every next in result {
    next.word.id == slip.word.id and next.trigger.id != slip.trigger.id
  }

  claim every trigger_id, _ in course.triggers {
    if trigger_id != slip.trigger.id
        and phrases.find(course, trigger_id, slip.word.id) is some(next) {
      result.has(next)
    }
  }

  phrases.with_word(course, slip.word.id).filter(next => next.trigger.id != slip.trigger.id)
}

fn most_telling(slip: Phrase, candidates: [Phrase], edit rng: Rng) -> Phrase? {
  claim if result is some(next) { candidates.has(next) } else { candidates.is_empty() }
  claim if result is some(next) {
    every other in candidates { tells_as_much(slip, next, other) }
  }

  best = try candidates.map(next => Int(rounds.strength(slip, next))).max()
  strongest = candidates.filter(next => Int(rounds.strength(slip, next)) == best)
  strongest[rng.below(strongest.size)]
}
