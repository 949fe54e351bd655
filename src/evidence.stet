// What a round's marks show, said without regard to their order. This is only for claims, which
// hold `weak_spots.blamed` to it, so don't write it in terms of `rounds.cause` or `rounds.suspect`.
import ../share/alphabet { Letter }
import ../share/phrases { Part }
import ../share/rounds { Round }

// The round is over, it had a follow-up, and each follow-up tested something.
pub spec fn is_telling(round: Round) -> Bool {
  marks = round.marks
  round.asking is none and marks.size > 1 and every i in 1..marks.size {
    rounds.strength(marks[i - 1].phrase, marks[i].phrase) is not :weak
  }
}

// She never got this trigger right. And she either got one of its words right after another
// trigger, or missed it with two words, neither of them an exception.
pub spec fn points_at_trigger(round: Round, trigger: Part) -> Bool {
  is_telling(round)
    and not (any mark in round.marks { mark.is_right and mark.phrase.trigger == trigger })
    and any slip in round.marks {
      slip.phrase.trigger == trigger and any other in round.marks {
        if other.phrase.word == slip.phrase.word {
          other.is_right
        } else {
          other.phrase.trigger == trigger
            and slip.phrase.basis is not :exception
            and other.phrase.basis is not :exception
        }
      }
    }
}

// She never got this letter right, and met no exception. And she either got another letter right
// after one of its triggers, or missed it after two.
pub spec fn points_at_letter(round: Round, letter: Letter) -> Bool {
  is_telling(round)
    and not (any mark in round.marks { mark.is_right and mark.phrase.letter == letter })
    and not (any mark in round.marks { mark.phrase.basis is :exception })
    and any slip in round.marks {
      slip.phrase.letter == letter and any other in round.marks {
        if other.phrase.trigger == slip.phrase.trigger {
          other.is_right
        } else {
          other.phrase.letter == letter
        }
      }
    }
}
