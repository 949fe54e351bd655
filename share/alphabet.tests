test "a pair is one letter, whatever its capitals" {
  expect first_letter(each("llyfr", "Llanelli", "LLANELLI", "ll")) == :ll
  expect first_letter("chwaer") == :ch and first_letter("Rhuthun") == :rh
  expect cut_first_letter("Llanelli") == ("Ll", "anelli")
}

test "a letter that only looks like the start of a pair is itself" {
  expect first_letter("lamp") == :l and first_letter("cath") == :c and first_letter("r") == :r
  expect cut_first_letter("cloch") == ("c", "loch")
}

test "each of the 29 letters is found at the start of a word" {
  expect Letter.all.size == 29
  for letter in Letter.all { expect first_letter("{letter.name}an") == letter }
}

test "an accent doesn't make a different letter" {
  expect first_letter("ŵyr") == :w and first_letter("Ôl") == :o
  expect cut_first_letter("ŵyr") == ("ŵ", "yr")
}

test "some words have no Welsh first letter" {
  expect first_letter(each("", "Kenya", "'na", "4x4", " cath")) is none
}

test "a pair that was pasted as one character doesn't take the next letter with it" {
  expect first_letter("\u{fb00}air") == :ff
  expect cut_first_letter("\u{fb00}air") == ("\u{fb00}", "air")
}
