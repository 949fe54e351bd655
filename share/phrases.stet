// Puts a trigger and a word together, and works out the right answer.
import json { Json }
import text_search
import unicode
import ./alphabet { Letter }
import ./course { Beginning, Course, Trigger, TriggerWording, Word }

// A trigger or a word, as it was when a phrase was made from it.
pub data Part { id: Text, text: Text, meaning: Text }

// These two are for a part that's a trigger.
pub fn Part.wording(self) -> TriggerWording { TriggerWording { text: @text, meaning: @meaning } }

pub fn Part.label(self) -> Text { @wording().label() }

// Why the answer is what it is.
pub type Basis = changed(to: Text) | unchanged | exception

// A phrase has its own copy of all that it needs, so later changes to the course can't reach it.
// Written out, it's `lead` and then `answer`.
pub data Phrase {
  trigger: Part,
  word: Part,
  letter: Letter,
  lead: Text,
  answer: Text,
  basis: Basis,
}

pub Part is Json
pub Basis is Json
pub Phrase is Json

data Wording { lead: Text, answer: Text, basis: Basis }

// Returns none if the trigger doesn't go before this word. Listing an exception says that it does.
pub fn build(trigger_id: Str, trigger: Trigger, word_id: Str, word: Word) -> Phrase? {
  // She's shown the very trigger and word that the answer was worked out from.
  claim if result is some(phrase) {
    phrase.trigger.text == trigger.text
      and phrase.trigger.meaning == trigger.meaning
      and phrase.word.text == word.text
  }

  // A listed exception beats the trigger's letter changes.
  spec listed = word.exceptions.first_where(it => it.trigger_id == trigger_id)
  claim if result is some(phrase) and listed is some(exception) {
    phrase.answer == exception.form and phrase.lead == (exception.lead else trigger.text)
  }

  claim if result is some(phrase) and listed is none and word.never_mutates {
    phrase.answer == word.text
  }

  // A word is left alone unless the trigger changes its own first letter.
  claim if result is some(phrase) { phrase.letter == alphabet.first_letter(word.text) }
  claim if result is some(phrase)
      and listed is none
      and trigger.changes.all(it => it.from != phrase.letter) {
    phrase.answer == word.text
  }

  // Otherwise the change is made, unless it would drop all that there is of the word.
  claim if result is some(phrase) and listed is none and not word.never_mutates {
    every change in trigger.changes {
      if change.from == phrase.letter
          and change.to != phrase.letter.name
          and not (change.to.is_empty() and alphabet.cut_first_letter(word.text).1.is_empty()) {
        phrase.basis == :changed(change.to)
          and is_respelt(phrase.answer, word.text, phrase.letter, change.to)
      }
    }
  }

  // A change's spelling of the trigger is used, unless it drops a letter and leaves no vowel in
  // front. This says nothing where what's left begins with an accent.
  claim if result is some(phrase) and listed is none and phrase.basis is not :exception {
    every change in trigger.changes {
      if change.from == phrase.letter {
        if not change.to.is_empty() or begins_with_one_of(phrase.answer, "aeiouy") {
          phrase.lead == (change.lead else trigger.text)
        } else if begins_with_one_of(phrase.answer, "bcdfghjklmnpqrstvwxz") {
          phrase.lead == trigger.text
        }
      }
    }
  }

  // The grid and the causes go by `basis`, so it has to say truly why the answer is what it is.
  // `only_the_irregular_is_an_exception` says so where an exception is listed.
  claim if result is some(phrase) and listed is none {
    spec would_change =
      trigger.changes.any(it => it.from == phrase.letter and it.to != phrase.letter.name)
    if would_change and word.never_mutates {
      phrase.basis is :exception
    } else {
      would_change or (phrase.basis is :unchanged and phrase.answer == word.text)
    }
  }

  // There's always something to type, since an empty answer means "I don't know".
  claim if result is some(phrase) { not phrase.answer.is_empty() }

  claim (result is not none)
    == (alphabet.first_letter(word.text) is not none
      and (listed is not none or trigger.kinds.has(word.kind)))

  has_exception = word.exceptions.any(it => it.trigger_id == trigger_id)
  if not trigger.kinds.has(word.kind) and not has_exception { return none }

  letter = try alphabet.first_letter(word.text)
  Wording { lead, answer, basis } = wording(trigger_id, trigger, word, letter)
  Phrase {
    trigger: Part { id: trigger_id, text: trigger.text, meaning: trigger.meaning },
    word: Part { id: word_id, text: word.text, meaning: word.meaning },
    letter,
    lead,
    answer,
    basis,
  }
}

// She's told to learn a word by heart only if the pattern wouldn't give her its answer. Whatever an
// editor lists, a slip on a word that follows the pattern can be traced to its trigger or letter.
pub proof fn only_the_irregular_is_an_exception(id: Str, trigger: Trigger, word: Word, bare: Word) {
  require bare.text == word.text and bare.never_mutates == word.never_mutates
  require bare.exceptions.is_empty()

  claim if build(id, trigger, "", word) returns some(phrase)
      and build(id, trigger, "", bare) returns some(usual) {
    phrase.basis == if phrase.answer == usual.answer { usual.basis } else { :exception }
  }
}

// Whether `answer` is the word with its whole first letter replaced by `beginning`, and the rest
// kept. It says nothing if that letter has an accent, or passes its capital to one that has.
pub spec fn is_respelt(answer: Str, word: Str, letter: Letter, beginning: Str) -> Bool {
  if not alphabet.begins_with(word, letter) { return true }

  rest = word.bytes[letter.name.size..]
  if word.starts_with(letter.name) { return answer == beginning + rest }

  // A capital passes to whatever now comes first, as in "Nghaerdydd" and "Wynedd".
  small = beginning + rest
  initial = small.first() else return answer.is_empty()
  initial >= 128 or answer == [initial.upper_ascii()] + small[1..]
}

// It may be a capital, but has no accent.
pub spec fn begins_with_one_of(word: Str, letters: Str) -> Bool {
  word.bytes.first() is some(initial)
    and letters.bytes.has(initial.lower_ascii())
    and unicode.first_graphemes(word, 1).bytes == [initial]
}

pub fn find(course: Course, trigger_id: Str, word_id: Str) -> Phrase? {
  claim if result is some(phrase) {
    phrase.trigger.id == trigger_id and phrase.word.id == word_id
  }

  claim if course.triggers.get(trigger_id) is some(trigger)
      and course.words.get(word_id) is some(word) {
    result == build(trigger_id, trigger, word_id, word)
  } else {
    result is none
  }

  build(trigger_id, try course.triggers.get(trigger_id), word_id, try course.words.get(word_id))
}

pub fn with_trigger(course: Course, trigger_id: Str) -> List<Phrase> {
  claim every phrase in result { find(course, trigger_id, phrase.word.id) == phrase }
  claim every word_id, _ in course.words {
    if find(course, trigger_id, word_id) is some(phrase) { result.has(phrase) }
  }

  course.words.keys().filter_map(word_id => find(course, trigger_id, word_id))
}

pub fn with_word(course: Course, word_id: Str) -> List<Phrase> {
  claim every phrase in result { find(course, phrase.trigger.id, word_id) == phrase }
  claim every trigger_id, _ in course.triggers {
    if find(course, trigger_id, word_id) is some(phrase) { result.has(phrase) }
  }

  course.triggers.keys().filter_map(trigger_id => find(course, trigger_id, word_id))
}

// The most particular rule wins.
fn wording(trigger_id: Str, trigger: Trigger, word: Word, letter: Letter) -> Wording {
  proved require alphabet.first_letter(word.text) == letter

  usual = usual_wording(trigger, word, letter)
  exception = word.exceptions.first_where(it => it.trigger_id == trigger_id) else return usual

  // One that only respells the trigger, as in "yr wyddor", leaves her nothing to learn by heart.
  Wording {
    lead: exception.lead else trigger.text,
    answer: exception.form,
    basis: if exception.form == usual.answer { usual.basis } else { :exception },
  }
}

fn usual_wording(trigger: Trigger, word: Word, letter: Letter) -> Wording {
  proved require alphabet.first_letter(word.text) == letter

  change = trigger.changes.first_where(it => it.from == letter)
    else return Wording { lead: trigger.text, answer: word.text, basis: :unchanged }
  lead = change.lead else trigger.text

  // Such a change only respells the trigger, as in "yr ysgol".
  if change.to == letter.name {
    return Wording { lead, answer: word.text, basis: :unchanged }
  }

  answer = respell(word.text, letter, change.to)
  if word.never_mutates or answer.is_empty() {
    return Wording { lead: trigger.text, answer: word.text, basis: :exception }
  }

  // Where a letter is dropped, what's left decides, as in "yr ardd" but "y radd".
  is_lead_wanted = not change.to.is_empty() or begins_with_vowel(answer)
  Wording {
    lead: if is_lead_wanted { lead } else { trigger.text },
    answer,
    basis: :changed(change.to),
  }
}

// A w with no accent is taken for a consonant, as it is in "wers" but not in "wyddor".
fn begins_with_vowel(word: Str) -> Bool {
  claim if begins_with_one_of(word, "aeiouy") { result }
  claim if begins_with_one_of(word, "bcdfghjklmnpqrstvwxz") { not result }

  initial = unicode.first_graphemes(word, 1)
  initial is not ("w" | "W")
    and text_search.fold(initial) is "a" | "e" | "i" | "o" | "u" | "w" | "y"
}

fn respell(word: Str, letter: Letter, beginning: Beginning) -> Text {
  proved require not word.is_empty() and alphabet.first_letter(word) == letter
  claim is_respelt(result, word, letter, beginning)
  claim if result.is_empty() {
    beginning.is_empty() and alphabet.cut_first_letter(word).1.is_empty()
  }

  (first, rest) = alphabet.cut_first_letter(word)
  small = unicode.lower(first)
  prove not first.is_empty()
  prove not small.is_empty()
  prove if alphabet.begins_with(word, letter) { first.lower_ascii() == letter.name }
  prove if alphabet.begins_with(word, letter) {
    every byte in first.bytes { byte < 128 }
  }

  prove if alphabet.begins_with(word, letter) { small == letter.name }

  // A letter that only gains something in front keeps its accent, as in "hŵyr".
  respelt = if beginning.strip_suffix(letter.name) is some(added) {
    "{added}{small}{rest}"
  } else {
    "{beginning}{rest}"
  }

  prove if alphabet.begins_with(word, letter) {
    respelt == beginning + word.bytes[letter.name.size..]
  }

  if small == first { respelt } else { capitalized(respelt) }
}

fn capitalized(word: Str) -> Text {
  claim if result.is_empty() { word.is_empty() }
  claim if word.size > 0 and word[0] < 128 { result == [word[0].upper_ascii()] + word.bytes[1..] }

  initial = word.first_chars(1)
  "{unicode.upper(initial)}{word.trim_prefix(initial)}"
}
