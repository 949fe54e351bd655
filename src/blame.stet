// What one round blames for its slips. weak_spots.stet follows that over many rounds.
import ../share/alphabet { Letter }
import ../share/phrases { Part }
import ../share/rounds { Round }
import ../share/topics { Topic }
import ./evidence

// What a round has traced its slip to. One that's still going on blames nothing yet.
pub fn blamed(round: Round) -> List<Topic> {
  // Only the trigger or the letter of one of its slips is named, and at most one of each.
  claim every topic in result {
    any slip in round.marks { not slip.is_right and topic.covers(slip.phrase) }
  }

  claim result.count(it => it is :trigger(_)) <= 1 and result.count(it => it is :letter(_)) <= 1

  // Each is named exactly when the marks point at it.
  claim if round.is_well_played() {
    every trigger: Part {
      result.has(:trigger(trigger)) == evidence.points_at_trigger(round, trigger)
    }
  }

  claim if round.is_well_played() {
    every letter: Letter {
      result.has(:letter(letter)) == evidence.points_at_letter(round, letter)
    }
  }

  if round.asking is not none { return [] }
  cause = rounds.cause(round.marks) else return []
  slip = rounds.suspect(round.marks)
  match cause {
    :trigger => [:trigger(slip.trigger)]
    :letter => [:letter(slip.letter)]
    :both => [:trigger(slip.trigger), :letter(slip.letter)]
    :exception | :unclear => []
  }
}

// Someone whose only gap is one trigger is never sent to practise anything else, whatever the
// course. Where it leaves a word alone, or there's an exception, she may be right by luck.
pub proof fn finds_her_one_trigger(round: Round, id: Str) {
  require round.is_well_played()
  require every mark in round.marks {
    if mark.phrase.trigger.id != id {
      mark.is_right
    } else if mark.phrase.basis is :changed(_) {
      not mark.is_right
    }
  }

  claim every topic in blamed(round) { topic is :trigger(trigger) and trigger.id == id }
  claim if evidence.had_a_contrast(round) and round.marks[0].phrase.basis is not :exception {
    not blamed(round).is_empty()
  }
}

// Nor is someone whose only gap is that she never mutates one letter, however she does on its
// exceptions.
pub proof fn finds_her_one_letter(round: Round, letter: Letter) {
  require round.is_well_played()
  require every mark in round.marks {
    if mark.phrase.letter != letter or mark.phrase.basis is :unchanged {
      mark.is_right
    } else if mark.phrase.basis is :changed(_) {
      not mark.is_right
    }
  }

  claim every topic in blamed(round) { topic == :letter(letter) }
  claim if evidence.had_a_contrast(round) and round.marks[0].phrase.basis is not :exception {
    not blamed(round).is_empty()
  }
}

// Someone who knows every pattern, and slips only on exceptions, is never called weak at anything.
pub proof fn spares_her_for_exceptions(round: Round) {
  require round.is_well_played()
  require every mark in round.marks { mark.is_right or mark.phrase.basis is :exception }

  claim blamed(round).is_empty()
}
