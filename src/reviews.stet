// What she's told about a round once it's over.
import ../share/mutations { Mutation, type_of }
import ../share/rounds { Mark, Round }
import ./evidence
import ./marking { Mistake }
import ./weak_types

// `mistakes` follows `marks`. If there's a `weak_type`, the headline names it.
pub data Review { marks: List<Mark>, mistakes: List<Mistake?>, weak_type: Mutation? }

// Reviews the last round of `history`. Neither later rounds nor the course have a say, so a round
// keeps its headline for good.
pub fn of_last(history: [Round]) -> Review {
  require not history.is_empty() and history[history.size - 1].asking is none

  spec last = history[history.size - 1]
  claim result.marks == last.marks
  claim every mutation: Mutation {
    (result.weak_type == mutation)
      == (evidence.misses_only(last, mutation)
        and evidence.type_recovery(history, mutation) is not none)
  }

  marks = history[history.size - 1].marks
  Review { marks, mistakes: marks.map(marking.mistake_in), weak_type: weak_type_of(marks, history) }
}

fn weak_type_of(marks: [Mark], history: [Round]) -> Mutation? {
  slip = try marks.first_where(mark => not mark.is_right)
  missed = try type_of(slip.phrase)
  explains_round = marks.all(mark => mark.is_right != (type_of(mark.phrase) == missed))
  if explains_round and weak_types.is_weak(history, missed) { missed } else { none }
}
