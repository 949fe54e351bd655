// The Welsh alphabet, in which eight pairs of characters are single letters.
import json { Json }
import text_search

pub type Letter =
  | a
  | b
  | c
  | ch
  | d
  | dd
  | e
  | f
  | ff
  | g
  | ng
  | h
  | i
  | j
  | l
  | ll
  | m
  | n
  | o
  | p
  | ph
  | r
  | rh
  | s
  | t
  | th
  | u
  | w
  | y

pub Letter is Json

pub fn Letter.is_pair(self) -> Bool { self is :ch | :dd | :ff | :ng | :ll | :ph | :rh | :th }

pub fn Letter.is_vowel(self) -> Bool { self is :a | :e | :i | :o | :u | :w | :y }

// Returns none if the word doesn't begin with a Welsh letter. Capitals and accents are ignored.
pub fn first_letter(word: Str) -> Letter? {
  claim every pair: Letter {
    if pair.is_pair() and begins_with(word, pair) { result == pair }
  }

  // Otherwise it's the single letter that the word begins with.
  claim if (every pair: Letter { not (pair.is_pair() and begins_with(word, pair)) }) {
    every single: Letter {
      if begins_with(word, single) { result == single }
    }
  }

  if leading_pair(word) is some(pair) { return pair }
  Letter.from_name(text_search.fold(word.first_chars(1)))
}

// Whether the word's first characters spell this letter, with or without capitals.
pub spec fn begins_with(word: Str, letter: Letter) -> Bool {
  word.lower_ascii().starts_with(letter.name)
}

fn leading_pair(word: Str) -> Letter? {
  if word.size >= 2 { pair_of(word[0].lower_ascii(), word[1].lower_ascii()) } else { none }
}

table pair_of(first: u8, second: u8) -> Letter? {
  'c' | 'h' => :ch
  'd' | 'd' => :dd
  'f' | 'f' => :ff
  'n' | 'g' => :ng
  'l' | 'l' => :ll
  'p' | 'h' => :ph
  'r' | 'h' => :rh
  't' | 'h' => :th
  _   | _   => none
}

// Cuts a word after its first letter, as in "Ll" and "anelli".
pub fn cut_first_letter(word: Str) -> (Str, Str) {
  claim result.0 + result.1 == word
  claim if first_letter(word) is some(letter) and begins_with(word, letter) {
    result.0.size == letter.name.size
  }

  first = word.first_chars(if leading_pair(word) is none { 1 } else { 2 })
  (first, word.trim_prefix(first))
}
