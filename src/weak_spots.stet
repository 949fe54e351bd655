// A trigger or a letter becomes weak when a round blames it, and stays so until she has got three
// phrases with it right at the first try.
import ../share/alphabet
import ../share/course { Course }
import ../share/mutations { Mutation, type_of }
import ../share/phrases { Phrase }
import ../share/rounds { Round }
import ../share/topics { Topic, answers_to_clear }
import ./blame { blamed }
import ./evidence { Recovery }
import ./lineage

// Its topic is a trigger or a letter, since weak_types.stet follows the types.
//
// If she missed one of its mutations in any round that has blamed it since it became weak, then
// only phrases that mutate can show that she has learnt it. If all that she missed in those rounds
// are of one type, that's its `only_type`.
pub data WeakSpot {
  topic: Topic,
  slips: Int,
  right_since: Int = 0,
  needs_mutation: Bool,
  only_type: Mutation?,
} where topic is not :mutation(_) and (needs_mutation or only_type is none)

fn WeakSpot.is_tested_by(self, phrase: Phrase) -> Bool {
  is_fair = match phrase.basis {
    :changed(_) => true
    :unchanged => not @needs_mutation
    :exception => false
  }

  is_fair and @topic.covers(phrase)
}

fn WeakSpot.has_test_in(self, course: Course) -> Bool {
  claim result != evidence.has_no_test(course, @topic, @needs_mutation)
  claim if result {
    any phrase in @topic.phrases_in(course) { evidence.is_test_of(phrase, @topic, @needs_mutation) }
  }

  if @topic is :trigger(trigger) {
    // Each rewriting of a trigger leaves weak spots behind, which mustn't each search the
    // vocabulary.
    current = course.triggers.get(trigger.id) else return false
    return lineage.match_exactly(current.wording(), trigger.wording())
      and course.words.any((word_id, _) => @is_tested_with(course, trigger.id, word_id))
  }

  course.words.any((word_id, word) => {
    alphabet.first_letter(word.text) is some(letter)
      and @topic == :letter(letter)
      and course.triggers.any((trigger_id, _) => @is_tested_with(course, trigger_id, word_id))
  })
}

fn WeakSpot.is_tested_with(self, course: Course, trigger_id: Str, word_id: Str) -> Bool {
  phrases.find(course, trigger_id, word_id) is some(phrase) and @is_tested_by(phrase)
}

// Returns the weak spots that the course can still test, with the most slips first. `history` has
// the oldest round first.
pub fn find(history: [Round], course: Course) -> List<WeakSpot> {
  // Each one that's listed is weak, and shows how far she has got with it.
  claim every spot in result { spot.recovery() == evidence.recovery(history, spot.topic) }

  // Each one that's weak is listed, unless the course has no phrase to test it.
  claim every topic: Topic {
    if evidence.recovery(history, topic) is some(recovery)
        and not evidence.has_no_test(course, topic, recovery.needs_mutation) {
      any spot in result { spot.topic == topic }
    }
  }

  // She's never given one that she has no way to clear, or one that she has never slipped on.
  claim every spot in result {
    any phrase in spot.topic.phrases_in(course) {
      evidence.is_test_of(phrase, spot.topic, spot.needs_mutation)
    }
  }

  claim every spot in result { evidence.has_slipped_on(history, spot.topic) }

  claim every i in 1..result.size { result[i - 1].slips >= result[i].slips }

  from_history(history).listed(course)
}

// Follows one volunteer's weak spots as her rounds are added, oldest first.
pub type Tracker { spots: Map<Topic, WeakSpot> = Map() }
  claim are_keyed(@spots)

pub fn Tracker.new() -> Tracker { Tracker {} }

pub fn Tracker.add(edit self, round: Round) { add_round(edit @spots, round) }

pub fn Tracker.listed(self, course: Course) -> List<WeakSpot> {
  claim every topic, spot in @spots {
    evidence.has_no_test(course, topic, spot.needs_mutation) or result.has(spot)
  }

  claim every spot in result {
    any phrase in spot.topic.phrases_in(course) {
      evidence.is_test_of(phrase, spot.topic, spot.needs_mutation)
    }
  }

  // The Team screen calls this for everyone after each answer, so it mustn't list phrases in bulk.
  claim never uses phrases.with_trigger
  claim never uses phrases.with_word

  @spots.values().filter(spot => spot.has_test_in(course)).sorted_by(spot => -spot.slips)
}

pub spec fn WeakSpot.recovery(self) -> Recovery {
  Recovery { right_since: @right_since, needs_mutation: @needs_mutation, only_type: @only_type }
}

spec fn recovery_in(spots: Map<Topic, WeakSpot>, topic: Topic) -> Recovery? {
  (try spots.get(topic)).recovery()
}

spec fn are_keyed(spots: Map<Topic, WeakSpot>) -> Bool {
  every topic, spot in spots { spot.topic == topic }
}

fn from_history(history: [Round]) -> Tracker {
  claim every topic: Topic {
    recovery_in(result.spots, topic) == evidence.recovery(history, topic)
  }

  var tracker = Tracker()
  for at, round in history {
    invariant every topic: Topic {
      recovery_in(tracker.spots, topic) == evidence.recovery(history[..at], topic)
    }

    tracker.add(round)
  }

  tracker
}

// Once a round has blamed a topic whose mutation she missed, it stays weak until she has made three
// of its mutations, whatever else she gets right or wrong.
pub proof fn only_mutating_clears_it(history: [Round], at: Int, topic: Topic) {
  require 0 <= at < history.size
  require blamed(history[at]).has(topic) and evidence.misses_a_mutation(history[at], topic)

  spec made = history[at + 1..].count(round => evidence.opens_with_a_right_mutation(round, topic))
  claim if made < 3 {
    evidence.recovery(history, topic) is some(so_far)
      and so_far.needs_mutation
      and so_far.right_since <= made
  }

  if at < history.size - 1 {
    only_mutating_clears_it(history[..history.size - 1], at, topic)
  }
}

// A weak spot belongs inside a type exactly when it has missed mutations behind it, and all are of
// that type.
pub proof fn has_the_type_of_all_it_missed(history: [Round], topic: Topic, mutation: Mutation) {
  spec missed = evidence.missed_behind(history, topic)
  claim if evidence.recovery(history, topic) is some(so_far) {
    so_far.needs_mutation != missed.is_empty()
      and (so_far.only_type == mutation)
        == (not missed.is_empty() and missed.all(mark => type_of(mark.phrase) == mutation))
  }

  if not history.is_empty() {
    has_the_type_of_all_it_missed(history[..history.size - 1], topic, mutation)
  }
}

fn add_round(edit spots: Map<Topic, WeakSpot>, round: Round) {
  proved require are_keyed(spots)
  claim are_keyed(spots)
  claim every topic: Topic {
    recovery_in(spots, topic)
      == evidence.recovery_after(recovery_in(old spots, topic), round, topic)
  }

  // What she does after one trigger never counts for or against another, however alike they are.
  claim every topic, spot in old spots {
    if spot.right_since < answers_to_clear
        and spot.topic is :trigger(trigger)
        and round.marks.all(it => it.phrase.trigger != trigger) {
      spots.get(topic) == spot
    }
  }

  first = round.marks.first() else return
  if first.is_right { return credit(edit spots, first.phrase) }

  named = blamed(round)
  for at, topic in named {
    invariant are_keyed(spots)
    invariant every other: Topic {
      recovery_in(spots, other)
        == if named[..at].has(other) {
          evidence.recovery_after(recovery_in(old spots, other), round, other)
        } else {
          recovery_in(old spots, other)
        }
    }

    earlier = spots.get(topic)
      else WeakSpot { topic, slips: 0, needs_mutation: false, only_type: none }
    spots[topic] = earlier.blamed_by(round)
  }
}

fn WeakSpot.blamed_by(self, round: Round) -> WeakSpot {
  claim result.topic == @topic and result.right_since == 0
  claim result.needs_mutation == (@needs_mutation or evidence.misses_a_mutation(round, @topic))
  claim result.only_type
    == evidence.only_type_after(@recovery(), evidence.missed_in(round.marks, @topic))

  var spot = WeakSpot { ..self, slips: @slips + 1, right_since: 0 }
  for at, mark in round.marks {
    invariant spot.topic == @topic and spot.right_since == 0
    invariant spot.needs_mutation
      == (@needs_mutation or not evidence.missed_in(round.marks[..at], @topic).is_empty())
    invariant spot.only_type
      == evidence.only_type_after(@recovery(), evidence.missed_in(round.marks[..at], @topic))

    if mark.is_right or mark.phrase.basis is not :changed(_) or not @topic.covers(mark.phrase) {
      continue
    }

    missed = type_of(mark.phrase)
    is_alike = not spot.needs_mutation or spot.only_type == missed
    spot.needs_mutation = true
    spot.only_type = if is_alike { missed } else { none }
  }

  spot
}

fn credit(edit spots: Map<Topic, WeakSpot>, phrase: Phrase) {
  proved require are_keyed(spots)
  claim are_keyed(spots)
  claim every topic: Topic {
    recovery_in(spots, topic) == evidence.credited(recovery_in(old spots, topic), phrase, topic)
  }

  for _, edit spot in spots {
    if spot.is_tested_by(phrase) { spot.right_since += 1 }
  }

  spots.retain((_, spot) => spot.right_since < answers_to_clear)
}
