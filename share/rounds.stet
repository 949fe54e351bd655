// A round is one phrase and its follow-ups. Comparing their marks shows what caused a slip.
import json { Json }
import ./phrases { Phrase }

// `typed` is empty if she said that she didn't know. `origins` is empty unless its trigger had been
// removed and entered again. It then lists the ids that the trigger was first entered under, which
// are several if it took over from several removed ones (src/lineage.stet).
pub data Mark { phrase: Phrase, typed: Text, is_right: Bool, at: Moment, origins: List<Text> = [] }

pub Mark is Json

// `asking` is the phrase that's waiting for an answer, and is none once the round is over.
pub data Round { marks: List<Mark> = [], asking: Phrase? = none } where is_chain(marks, asking)

// Each phrase after the first comes after a slip, and contrasts with it.
fn is_chain(marks: [Mark], asking: Phrase?) -> Bool {
  for i in 1..marks.size {
    if not may_follow(marks[i - 1], marks[i].phrase) { return false }
  }

  if marks.last() is some(last) and asking is some(next) { may_follow(last, next) } else { true }
}

fn may_follow(mark: Mark, next: Phrase) -> Bool {
  not mark.is_right and (next.trigger == mark.phrase.trigger) != (next.word == mark.phrase.word)
}

// A second phrase changes either half of the slip, and a third changes the half that the second
// kept. A third also has to test something, or it would only cloud what the first two have shown.
pub fn may_come_next(marks: [Mark], next: Phrase) -> Bool {
  slip = marks.last() else return false
  (keeps_trigger, keeps_word) =
    (next.trigger.id == slip.phrase.trigger.id, next.word.id == slip.phrase.word.id)
  if slip.is_right or keeps_trigger == keeps_word { return false }

  marks.size == 1
    or (marks.size == 2
      and keeps_trigger != (marks[0].phrase.trigger.id == slip.phrase.trigger.id)
      and strength(slip.phrase, next) is not :weak)
}

// Whether each phrase was one that could come next, and a word that was kept has kept its letter.
// `State.rules` holds saved rounds to this, and the claims about what's blamed rely on it.
pub fn Round.is_well_played(self) -> Bool {
  claim if @marks.is_empty() { result }

  for i in 1..@marks.size {
    if not continues(@marks[..i], @marks[i].phrase) { return false }
  }

  if @asking is some(next) { continues(@marks, next) } else { true }
}

fn continues(marks: [Mark], next: Phrase) -> Bool {
  slip = marks.last() else return true
  may_come_next(marks, next)
    and (next.word.id != slip.phrase.word.id or next.letter == slip.phrase.letter)
}

pub type Side = trigger | word

pub Side is Json

// Which half of the slip a follow-up has replaced.
pub fn swapped(slip: Phrase, next: Phrase) -> Side {
  if next.trigger.id == slip.trigger.id { :word } else { :trigger }
}

// How much a follow-up can tell. A weak one blames nothing, and is only asked second, if there's no
// other.
pub type Strength = weak | fair | strong

pub fn strength(slip: Phrase, next: Phrase) -> Strength {
  spec keeps_trigger = next.trigger.id == slip.trigger.id

  // An exception tests no pattern, and after a missed mutation, nor does a word that's left alone.
  claim if next.basis is :exception or (slip.basis is :changed(_) and next.basis is :unchanged) {
    result is :weak
  }

  // A new word tells most if it mutates another letter, and otherwise tells nothing.
  claim if keeps_trigger and slip.basis is not :exception {
    result == if next.letter != slip.letter and next.basis is :changed(_) { :strong } else { :weak }
  }

  // After a missed mutation, a new trigger tells most if it asks for that very one.
  claim if not keeps_trigger and slip.basis is :changed(_) and next.basis is :changed(_) {
    result == if next.answer == slip.answer { :strong } else { :fair }
  }

  match swapped(slip, next) {
    :word => strength_of_new_word(slip.basis, next.basis, next.letter == slip.letter)
    :trigger => strength_of_new_trigger(slip.basis, next.basis, next.answer == slip.answer)
  }
}

// Leaving a word alone doesn't show that she knows the trigger, so the new word has to change.
table strength_of_new_word(
  slip: phrases.Basis,
  next: phrases.Basis,
  has_same_letter: Bool,
) -> Strength {
  _          | :exception  | _     => :weak
  :exception | _           | true  => :strong
  :exception | :changed(_) | false => :fair
  _          | :changed(_) | false => :strong
  _          | _           | _     => :weak
}

// The best new trigger asks for the very change that she has just missed.
table strength_of_new_trigger(
  slip: phrases.Basis,
  next: phrases.Basis,
  has_same_answer: Bool,
) -> Strength {
  :changed(_) | :changed(_) | true  => :strong
  :changed(_) | :changed(_) | false => :fair
  :unchanged  | :changed(_) | _     => :strong
  :unchanged  | :unchanged  | _     => :fair
  _           | _           | _     => :weak
}

// What a round's slips came from. `both` is the trigger and the first letter of its `suspect`.
pub type Cause = trigger | letter | both | exception | unclear

pub Cause is Json

// Returns none if there was no slip.
pub fn cause(marks: [Mark]) -> Cause? {
  claim (result is none) == (marks.is_empty() or marks[0].is_right)

  // What she got right in the same round is never blamed for her slip.
  claim if marks.size > 1 and marks[marks.size - 1].is_right {
    spec (slip, success) = (marks[marks.size - 2].phrase, marks[marks.size - 1].phrase)
    result != :both
      and (result != :trigger or slip.trigger.id != success.trigger.id)
      and (result != :letter or slip.letter != success.letter)
  }

  // One slip alone never blames a trigger or a letter, and an exception never blames its letter.
  claim if marks.size == 1 { result is none | some(:unclear) | some(:exception) }
  claim if marks.size > 0 and marks[0].phrase.basis is :exception {
    result != :letter and result != :both
  }

  first = try marks.first()
  if first.is_right { return none }

  is_exception = first.phrase.basis is :exception
  if marks.size == 1 or has_weak_step(marks) {
    return if is_exception { :exception } else { :unclear }
  }

  (previous, last) = (marks[marks.size - 2], marks[marks.size - 1])
  deduce(is_exception, swapped(previous.phrase, last.phrase), last.is_right, marks.size > 2)
}

// The slip whose trigger, letter or word a cause points at. Of three phrases that's the middle one,
// since each of its halves has been tried twice. But an exception is always the first.
pub fn suspect(marks: [Mark]) -> Phrase {
  require not marks.is_empty()

  // She's never told that a word is an exception unless it is one.
  claim if cause(marks) == :exception { result.basis is :exception }

  marks[if marks.size > 2 and cause(marks) != :exception { 1 } else { 0 }].phrase
}

fn has_weak_step(marks: [Mark]) -> Bool {
  for i in 1..marks.size {
    if strength(marks[i - 1].phrase, marks[i].phrase) is :weak { return true }
  }

  false
}

// If swapping one half put her right, that half was the cause. If it didn't, the other half was.
table deduce(is_exception: Bool, last_swap: Side, is_right: Bool, has_tried_both: Bool) -> Cause {
  _     | :trigger | true  | _     => :trigger
  true  | :word    | true  | _     => :exception
  false | :word    | true  | _     => :letter
  true  | _        | false | _     => :unclear
  false | _        | false | true  => :both
  false | :word    | false | false => :trigger
  false | :trigger | false | false => :letter
}
