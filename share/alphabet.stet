// The Welsh alphabet, in which eight pairs of characters are single letters.
import json { Json }
import text_search

pub type Letter =
  | a
  | b
  | c
  | ch
  | d
  | dd
  | e
  | f
  | ff
  | g
  | ng
  | h
  | i
  | j
  | l
  | ll
  | m
  | n
  | o
  | p
  | ph
  | r
  | rh
  | s
  | t
  | th
  | u
  | w
  | y

pub Letter is Json

pub fn Letter.is_pair(self) -> Bool { self is :ch | :dd | :ff | :ng | :ll | :ph | :rh | :th }

pub fn Letter.is_vowel(self) -> Bool { self is :a | :e | :i | :o | :u | :w | :y }

// Returns none if the word doesn't begin with a Welsh letter. Capitals and accents are ignored.
pub fn first_letter(word: Str) -> Letter? {
  claim every pair: Letter {
    if pair.is_pair() and begins_with(word, pair) { result == pair }
  }

  if word.size >= 2 and pair_of(word[0].lower_ascii(), word[1].lower_ascii()) is some(pair) {
    return pair
  }

  Letter.from_name(text_search.fold(word.first_chars(1)))
}

spec fn begins_with(word: Str, pair: Letter) -> Bool { word.lower_ascii().starts_with(pair.name) }

table pair_of(first: u8, second: u8) -> Letter? {
  'c' | 'h' => :ch
  'd' | 'd' => :dd
  'f' | 'f' => :ff
  'n' | 'g' => :ng
  'l' | 'l' => :ll
  'p' | 'h' => :ph
  'r' | 'h' => :rh
  't' | 'h' => :th
  _   | _   => none
}

// Cuts a word after its first letter, as in "Ll" and "anelli".
pub fn cut_first_letter(word: Str) -> (Str, Str) {
  first = word.first_chars(if first_letter(word)?.is_pair() == true { 2 } else { 1 })
  (first, word.trim_prefix(first))
}
