// The textbook's sets of letter changes, which an editor can start a trigger from.
import ./alphabet { Letter }
import ./course { Beginning, LetterChange }

pub table Pattern | label: Str {
  soft            | "Soft"
  limited_soft    | "Soft, but not ll or rh"
  nasal           | "Nasal"
  aspirate        | "Aspirate"
  aspirate_and_h  | "Aspirate, and h before vowels"
  h_only          | "H before vowels"
  no_mutation     | "No mutation"
}

pub table Pattern.beginning(self, letter: Letter) -> Beginning? {
  :soft or :limited_soft       | :p       => "b"
  :soft or :limited_soft       | :t       => "d"
  :soft or :limited_soft       | :c       => "g"
  :soft or :limited_soft       | :b or :m => "f"
  :soft or :limited_soft       | :d       => "dd"
  :soft or :limited_soft       | :g       => ""
  :soft                        | :ll      => "l"
  :soft                        | :rh      => "r"
  :nasal                       | :p       => "mh"
  :nasal                       | :t       => "nh"
  :nasal                       | :c       => "ngh"
  :nasal                       | :b       => "m"
  :nasal                       | :d       => "n"
  :nasal                       | :g       => "ng"
  :aspirate or :aspirate_and_h | :p       => "ph"
  :aspirate or :aspirate_and_h | :t       => "th"
  :aspirate or :aspirate_and_h | :c       => "ch"
  :aspirate_and_h or :h_only   | _        => if letter.is_vowel() { Beginning.of("h{letter.name}") } else { none }
  _                            | _        => none
}

pub fn Pattern.changes(self) -> List<LetterChange> {
  Letter.all.filter_map(from => @beginning(from).map(to => LetterChange { from, to }))
}

// Names the pattern that these changes follow, leaving aside how they spell the trigger.
pub fn name_of(changes: [LetterChange]) -> Str {
  mutations = changes.filter(change => change.to != change.from.name)
  found = Pattern.all.first_where(pattern => {
    pattern.changes().size == mutations.size
      and mutations.all(change => pattern.beginning(change.from) == change.to)
  })

  found?.label else "Its own changes"
}
