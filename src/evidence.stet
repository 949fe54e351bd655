// What a volunteer's marks show. This is only for the claims in blame.stet, weak_spots.stet,
// weak_types.stet and reviews.stet, which hold the code to it, so don't merge it with them.
import ../share/alphabet { Letter }
import ../share/course { Course }
import ../share/mutations { Mutation, type_of }
import ../share/phrases { Part, Phrase }
import ../share/rounds { Mark, Round }
import ../share/topics { Topic }
import ./blame

// ## What one round points at

// The round is over, it had a follow-up, and each follow-up tested something.
pub spec fn is_telling(round: Round) -> Bool {
  marks = round.marks
  round.asking is none and marks.size > 1 and every i in 1..marks.size {
    rounds.strength(marks[i - 1].phrase, marks[i].phrase) is not :weak
  }
}

// The round is over, and its first follow-up tested something, whatever came after that.
pub spec fn had_a_contrast(round: Round) -> Bool {
  round.asking is none
    and round.marks.size > 1
    and rounds.strength(round.marks[0].phrase, round.marks[1].phrase) is not :weak
}

// She never got this trigger right. And she either got one of its words right after another
// trigger, or missed it with two words, neither of them an exception.
pub spec fn points_at_trigger(round: Round, trigger: Part) -> Bool {
  is_telling(round)
    and not (any mark in round.marks { mark.is_right and mark.phrase.trigger == trigger })
    and any slip in round.marks {
      slip.phrase.trigger == trigger and any other in round.marks {
        if other.phrase.word == slip.phrase.word {
          other.is_right
        } else {
          other.phrase.trigger == trigger
            and slip.phrase.basis is not :exception
            and other.phrase.basis is not :exception
        }
      }
    }
}

// She never got this letter right, and met no exception. And she either got another letter right
// after one of its triggers, or missed it after two.
pub spec fn points_at_letter(round: Round, letter: Letter) -> Bool {
  is_telling(round)
    and not (any mark in round.marks { mark.is_right and mark.phrase.letter == letter })
    and not (any mark in round.marks { mark.phrase.basis is :exception })
    and any slip in round.marks {
      slip.phrase.letter == letter and any other in round.marks {
        if other.phrase.trigger == slip.phrase.trigger {
          other.is_right
        } else {
          other.phrase.letter == letter
        }
      }
    }
}

// ## What's weak after many rounds

pub spec data Recovery { right_since: Int, needs_mutation: Bool, only_type: Mutation? }

// How far she has got with clearing a topic, or none if it isn't weak.
pub spec fn recovery(history: [Round], topic: Topic) -> Recovery? {
  claim if result is not none { has_slipped_on(history, topic) }

  last = try history.last()
  recovery_after(recovery(history[..history.size - 1], topic), last, topic)
}

// A slip that's traced to the topic starts her count again, and only a right first try adds to it.
// A mutation that she missed in any such round is remembered until the topic is cleared.
pub spec fn recovery_after(before: Recovery?, round: Round, topic: Topic) -> Recovery? {
  opaque

  first = round.marks.first() else return before
  if first.is_right { return credited(before, first.phrase, topic) }
  if not blame.blamed(round).has(topic) { return before }
  Recovery {
    right_since: 0,
    needs_mutation: before?.needs_mutation == true or misses_a_mutation(round, topic),
    only_type: only_type_after(before, missed_in(round.marks, topic)),
  }
}

// The type that all its missed mutations have, or none if there's no such type or no such slip.
pub spec fn only_type_after(before: Recovery?, missed: [Mark]) -> Mutation? {
  so_far = if before?.needs_mutation == true {
    before?.only_type
  } else {
    type_of((try missed.first()).phrase)
  }

  if every mark in missed { type_of(mark.phrase) == so_far } { so_far } else { none }
}

pub spec fn missed_in(marks: [Mark], topic: Topic) -> [Mark] {
  marks.filter(mark => not mark.is_right and mutates(mark.phrase, topic))
}

// Its missed mutations in the rounds that have blamed it since it became weak.
pub spec fn missed_behind(history: [Round], topic: Topic) -> [Mark] {
  last = history.last() else return []
  if recovery(history, topic) is none { return [] }

  earlier = missed_behind(history[..history.size - 1], topic)
  if blame.blamed(last).has(topic) { earlier + missed_in(last.marks, topic) } else { earlier }
}

pub spec fn misses_a_mutation(round: Round, topic: Topic) -> Bool {
  any mark in round.marks { not mark.is_right and mutates(mark.phrase, topic) }
}

pub spec fn opens_with_a_right_mutation(round: Round, topic: Topic) -> Bool {
  round.marks.first() is some(mark) and mark.is_right and mutates(mark.phrase, topic)
}

pub spec fn mutates(phrase: Phrase, topic: Topic) -> Bool {
  is_about(phrase, topic) and phrase.basis is :changed(_)
}

// Her third right answer that tests the topic clears it.
pub spec fn credited(before: Recovery?, phrase: Phrase, topic: Topic) -> Recovery? {
  so_far = try before
  right_since = so_far.right_since + Int(is_test_of(phrase, topic, so_far.needs_mutation))
  if right_since < 3 { Recovery { ..so_far, right_since } } else { none }
}

pub spec fn has_slipped_on(history: [Round], topic: Topic) -> Bool {
  any round in history {
    any mark in round.marks { not mark.is_right and is_about(mark.phrase, topic) }
  }
}

pub spec fn is_about(phrase: Phrase, topic: Topic) -> Bool {
  topic == :trigger(phrase.trigger)
    or topic == :letter(phrase.letter)
    or (topic is :mutation(mutation) and type_of(phrase) == mutation)
}

pub spec fn is_test_of(phrase: Phrase, topic: Topic, needs_mutation: Bool) -> Bool {
  is_about(phrase, topic)
    and (phrase.basis is :changed(_) or (phrase.basis is :unchanged and not needs_mutation))
}

pub spec fn has_no_test(course: Course, topic: Topic, needs_mutation: Bool) -> Bool {
  every trigger_id, _ in course.triggers {
    every word_id, _ in course.words {
      if phrases.find(course, trigger_id, word_id) returns some(phrase) {
        not is_test_of(phrase, topic, needs_mutation)
      }
    }
  }
}

// ## Whole types of mutation

// How many right answers she has given toward clearing a type, or none if it isn't weak.
pub spec fn type_recovery(history: [Round], mutation: Mutation) -> Int? {
  last = try history.last()
  before = type_recovery(history[..history.size - 1], mutation)
  if last.asking is not none { return before }
  type_recovery_after(before, last.marks, slips_since_right(history, mutation), mutation)
}

// A round has ended with these `marks`, which leaves these `slips` since her last right answer.
pub spec fn type_recovery_after(
  before: Int?,
  marks: [Mark],
  slips: [Mark],
  mutation: Mutation,
) -> Int? {
  if before is none and point_at_their_type(slips) {
    0
  } else {
    count_after(before, marks, mutation)
  }
}

// Any slip of a weak type starts her count again, and her third right first try clears it.
pub spec fn count_after(before: Int?, marks: [Mark], mutation: Mutation) -> Int? {
  count = try before
  if any mark in marks { is_slip_of(mark, mutation) } { return 0 }

  is_credited =
    marks.first() is some(first) and first.is_right and type_of(first.phrase) == mutation
  if not is_credited { count } else if count < 2 { count + 1 } else { none }
}

pub spec fn is_slip_of(mark: Mark, mutation: Mutation) -> Bool {
  not mark.is_right and type_of(mark.phrase) == mutation
}

// The round has slips, they're all of this type, and she got none of the type right in it.
pub spec fn misses_only(round: Round, mutation: Mutation) -> Bool {
  (any mark in round.marks { not mark.is_right })
    and (every mark in round.marks { mark.is_right or type_of(mark.phrase) == mutation })
    and not (any mark in round.marks { mark.is_right and type_of(mark.phrase) == mutation })
}

// Her slips of a type since her last right answer of it, in the rounds that are over.
pub spec fn slips_since_right(history: [Round], mutation: Mutation) -> [Mark] {
  claim every slip in result {
    not slip.is_right and any round in history {
      any mark in round.marks { identical(mark, slip) }
    }
  }

  last = history.last() else return []
  earlier = slips_since_right(history[..history.size - 1], mutation)
  if last.asking is none { slips_after(earlier, last.marks, mutation) } else { earlier }
}

// Only a round's last answer can be right, so one that is comes after all of her slips.
pub spec fn slips_after(earlier: [Mark], marks: [Mark], mutation: Mutation) -> [Mark] {
  if any mark in marks { mark.is_right and type_of(mark.phrase) == mutation } { return [] }
  earlier + marks.filter(mark => type_of(mark.phrase) == mutation)
}

// There are four or more, with two first letters and two triggers among them.
pub spec fn point_at_their_type(slips: [Mark]) -> Bool {
  has_two_letters = any a in slips {
    any b in slips { a.phrase.letter != b.phrase.letter }
  }

  has_two_triggers = any a in slips {
    any b in slips { not have_same_trigger(a, b) }
  }

  slips.size >= 4 and has_two_letters and has_two_triggers
}

// They read alike, or both come from one that the editor once entered.
pub spec fn have_same_trigger(a: Mark, b: Mark) -> Bool {
  (one, other) = (a.phrase.trigger, b.phrase.trigger)
  (one.text == other.text and one.meaning == other.meaning)
    or any id: Text { comes_from(a, id) and comes_from(b, id) }
}

// Its trigger is the one that was entered under `id`, however often that has since been rewritten,
// or removed and entered again.
pub spec fn comes_from(mark: Mark, id: Str) -> Bool {
  mark.phrase.trigger.id == id or mark.origins.has(id)
}
