// A trigger or a letter becomes weak when a slip is traced to it, and stays so until she has got
// three phrases with it right at the first try.
import ../share/alphabet { Letter }
import ../share/course { Course }
import ../share/phrases { Part, Phrase }
import ../share/rounds { Round }
import ../share/topics { Topic, TopicKey, answers_to_clear }
import ./evidence

// If her slip was a missed mutation, then only phrases that mutate can show that she has learnt it.
pub data WeakSpot { topic: Topic, slips: Int, right_since: Int = 0, needs_mutation: Bool }

fn WeakSpot.is_tested_by(self, phrase: Phrase) -> Bool {
  is_fair = match phrase.basis {
    :changed(_) => true
    :unchanged => not @needs_mutation
    :exception => false
  }

  is_fair and @topic.covers(phrase)
}

// Returns the weak spots that the course can still test, with the most slips first. `history` has
// the oldest round first.
pub fn find(history: [Round], course: Course) -> List<WeakSpot> {
  from_history(history)
    .filter(spot => spot.topic.phrases_in(course).any(phrase => spot.is_tested_by(phrase)))
    .sorted_by(spot => -spot.slips)
}

fn from_history(history: [Round]) -> List<WeakSpot> {
  var spots = Map<TopicKey, WeakSpot>()
  for round in history {
    first = round.marks.first() else continue
    if first.is_right { credit(edit spots, first.phrase) }
    for topic in blamed(round) {
      slips = (spots.get(topic.key())?.slips else 0) + 1
      spots[topic.key()] = WeakSpot {
        topic,
        slips,
        needs_mutation: rounds.suspect(round.marks).basis is :changed(_),
      }
    }
  }

  spots.values()
}

fn credit(edit spots: Map<TopicKey, WeakSpot>, phrase: Phrase) {
  for _, edit spot in spots {
    if spot.is_tested_by(phrase) { spot.right_since += 1 }
  }

  spots.retain((_, spot) => spot.right_since < answers_to_clear)
}

// What a round has traced its slip to. One that's still going on blames nothing yet.
pub fn blamed(round: Round) -> List<Topic> {
  // Only the trigger or the letter of one of its slips is named, and at most one of each.
  claim every topic in result {
    any slip in round.marks { not slip.is_right and topic.covers(slip.phrase) }
  }

  claim result.count(it => it is :trigger(_)) <= 1 and result.count(it => it is :letter(_)) <= 1

  // Each is named exactly when the marks point at it.
  claim if round.is_well_played() {
    every trigger: Part {
      result.has(:trigger(trigger)) == evidence.points_at_trigger(round, trigger)
    }
  }

  claim if round.is_well_played() {
    every letter: Letter {
      result.has(:letter(letter)) == evidence.points_at_letter(round, letter)
    }
  }

  if round.asking is not none { return [] }
  cause = rounds.cause(round.marks) else return []
  slip = rounds.suspect(round.marks)
  match cause {
    :trigger => [:trigger(slip.trigger)]
    :letter => [:letter(slip.letter)]
    :both => [:trigger(slip.trigger), :letter(slip.letter)]
    :exception | :unclear => []
  }
}

// Someone whose only gap is one trigger is never sent to practise anything else, whatever the
// course.
pub proof fn finds_her_one_trigger(round: Round, id: Str) {
  require round.is_well_played()
  require every mark in round.marks { mark.is_right == (mark.phrase.trigger.id != id) }

  claim every topic in blamed(round) { topic is :trigger(trigger) and trigger.id == id }
  claim if evidence.is_telling(round) and round.marks[0].phrase.basis is not :exception {
    not blamed(round).is_empty()
  }
}

// Nor is someone whose only gap is that she never mutates one letter.
pub proof fn finds_her_one_letter(round: Round, letter: Letter) {
  require round.is_well_played()
  require every mark in round.marks {
    mark.is_right == (mark.phrase.letter != letter or mark.phrase.basis is not :changed(_))
  }

  claim every topic in blamed(round) { topic == :letter(letter) }
  claim if evidence.is_telling(round) { not blamed(round).is_empty() }
}
