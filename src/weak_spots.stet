// A trigger or a letter becomes weak when a slip is traced to it, and stays so until she has got
// three phrases with it right at the first try.
import ../share/course { Course }
import ../share/phrases { Phrase }
import ../share/rounds { Round }
import ../share/topics { Topic, answers_to_clear }

// If her slip was a missed mutation, then only phrases that mutate can show that she has learnt it.
pub data WeakSpot { topic: Topic, slips: Int, right_since: Int = 0, needs_mutation: Bool }

fn WeakSpot.is_tested_by(self, phrase: Phrase) -> Bool {
  is_fair = match phrase.basis {
    :changed(_) => true
    :unchanged => not @needs_mutation
    :exception => false
  }

  is_fair and @topic.covers(phrase)
}

// Returns the weak spots that the course can still test, with the most slips first. `history` has
// the oldest round first.
pub fn find(history: [Round], course: Course) -> List<WeakSpot> {
  from_history(history)
    .filter(spot => spot.topic.phrases_in(course).any(phrase => spot.is_tested_by(phrase)))
    .sorted_by(spot => -spot.slips)
}

fn from_history(history: [Round]) -> List<WeakSpot> {
  var spots = Map<Text, WeakSpot>()
  for round in history {
    first = round.marks.first() else continue
    if first.is_right { credit(edit spots, first.phrase) }
    for topic in blamed(round) {
      slips = (spots.get(topic.key())?.slips else 0) + 1
      spots[topic.key()] = WeakSpot {
        topic,
        slips,
        needs_mutation: rounds.suspect(round.marks).basis is :changed(_),
      }
    }
  }

  spots.values()
}

fn credit(edit spots: Map<Text, WeakSpot>, phrase: Phrase) {
  for _, edit spot in spots {
    if spot.is_tested_by(phrase) { spot.right_since += 1 }
  }

  spots.retain((_, spot) => spot.right_since < answers_to_clear)
}

// What a round has traced its slip to. One that's still going on blames nothing yet.
pub fn blamed(round: Round) -> List<Topic> {
  if round.asking is not none { return [] }
  cause = rounds.cause(round.marks) else return []
  slip = rounds.suspect(round.marks)
  match cause {
    :trigger => [:trigger(slip.trigger)]
    :letter => [:letter(slip.letter)]
    :both => [:trigger(slip.trigger), :letter(slip.letter)]
    :exception | :unclear => []
  }
}
