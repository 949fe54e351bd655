// Decides whether what a volunteer typed is right.
import text_search
import ../share/alphabet
import ../share/phrases { Phrase }
import ./spelling

// A misspelling further along the word says nothing about mutation, so it earns no mark.
pub type Verdict = right | wrong | misspelt

pub fn judge(phrase: Phrase, typed: Str) -> Verdict {
  (whole, expected) = (plain(typed), plain(phrase.answer))
  given = whole.trim_prefix("{plain(phrase.lead)} ")
  if whole == expected or given == expected { return :right }

  // An exception may change the ending too, as in "tair blynedd", and then any other form is wrong.
  ending = text_search.fold(alphabet.cut_first_letter(phrase.word.text).1)
  is_misspelt = expected.ends_with(ending) and not given.ends_with(ending) and not given.is_empty()
  if is_misspelt { :misspelt } else { :wrong }
}

fn plain(text: Str) -> Text { text_search.fold(spelling.tidy(text)) }
