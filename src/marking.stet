// Decides whether what a volunteer typed is right.
import text_search
import ../share/alphabet { Letter }
import ../share/mutations { Mutation }
import ../share/phrases { Phrase }
import ../share/rounds { Mark }
import ./spelling

// A misspelling further along the word says nothing about mutation, so it earns no mark.
pub type Verdict = right | wrong | misspelt

pub fn judge(phrase: Phrase, typed: Str) -> Verdict {
  spec is_blank = spelling.tidy(typed).is_empty()

  // A phrase's own answer is always right, and "I don't know" is always a slip.
  claim if not is_blank and plain(typed) == plain(phrase.answer) { result is :right }
  claim if is_blank { result is :wrong }

  // Leaving the word as it was is a slip wherever the answer differs from it.
  claim if plain(typed) == plain(phrase.word.text) and plain(typed) != plain(phrase.answer) {
    result is :wrong
  }

  // Nothing is right but the answer, by itself or after its trigger.
  claim if result is :right {
    plain(typed) == plain(phrase.answer)
      or plain(typed) == plain(phrase.lead) + " " + plain(phrase.answer)
  }

  claim (result is :right) == deserves_right(phrase, spelling.tidy(typed))

  if spelling.tidy(typed).is_empty() { return :wrong }

  (whole, expected) = (plain(typed), plain(phrase.answer))
  if whole == expected { return :right }

  // This comes before the trigger is cut off, since a word such as "Y Bala" may begin with it.
  if whole == plain(phrase.word.text) { return :wrong }

  given = whole.trim_prefix("{plain(phrase.lead)} ")
  if given == expected { return :right }

  if not given.is_empty() and is_misspelt(given, expected, phrase.word.text) {
    :misspelt
  } else {
    :wrong
  }
}

fn is_misspelt(given: Str, expected: Str, word: Str) -> Bool {
  (first, rest) = alphabet.cut_first_letter(word)
  ending = text_search.fold(rest)

  // An exception may change the ending too, as in "tair blynedd", and then any other form is wrong.
  if not expected.ends_with(ending) { return false }
  start = given.strip_suffix(ending) else return true

  // The ending is whole, but no mutation adds a vowel, as in "geath", or doubles the second letter,
  // as in "frrawd". Any other consonants may be a try at one.
  added = start.trim_suffix(text_search.fold(first))
  adds_vowel = Letter.all.any(letter => letter.is_vowel() and added.ends_with(letter.name))
  doubles_second = not ending.is_empty()
    and start.ends_with(ending.first_chars(1))
    and Letter.from_name(start) is none
  adds_vowel or doubles_second
}

// What she did in place of the right answer.
pub type Mistake = left_unchanged | used(Mutation)

// Returns none if she was right, didn't know, or wrote something else.
pub fn mistake_in(mark: Mark) -> Mistake? {
  claim if mark.is_right or mark.typed.is_empty() { result is none }

  if mark.is_right or mark.typed.is_empty() { return none }

  // The Team screen asks this about every slip, and this is what "No change" sends.
  phrase = mark.phrase
  if mark.typed == phrase.word.text { return :left_unchanged }

  // As in `judge`, the trigger is cut off last, since a word such as "Y Bala" may begin with it.
  (whole, word) = (plain(mark.typed), plain(phrase.word.text))
  if mistake_of(whole, word, phrase.letter) is some(mistake) { return mistake }
  if not whole.has(' ') { return none }
  mistake_of(try whole.strip_prefix("{plain(phrase.lead)} "), word, phrase.letter)
}

fn mistake_of(given: Str, word: Str, letter: Letter) -> Mistake? {
  if given == word { return :left_unchanged }
  if given.is_empty() { return none }

  // Dropping a letter may leave a space in front.
  ending = try word.strip_prefix(letter.name)
  beginning = if given == ending.trim() { "" } else { try given.strip_suffix(ending) }
  :used(try mutations.of_change(letter, beginning))
}

// What a saved mark has to say, given the text that's saved with it. `State.rules` holds `judge` to
// this, so don't write either in terms of the other.
pub fn deserves_right(phrase: Phrase, saved: Str) -> Bool {
  if saved.is_empty() { return false }

  written = text_search.fold(saved)
  written == plain(phrase.answer)
    or (written != plain(phrase.word.text)
      and written.strip_prefix("{plain(phrase.lead)} ") == plain(phrase.answer))
}

fn plain(text: Str) -> Text { text_search.fold(spelling.tidy(text)) }
