// What she's told about a round once it's over.
import ../share/rounds { Mark, Round }
import ./marking { Mistake }

// `mistakes` follows `marks`.
pub data Review { marks: List<Mark>, mistakes: List<Mistake?> }

pub fn of(round: Round) -> Review {
  Review { marks: round.marks, mistakes: round.marks.map(marking.mistake_in) }
}
