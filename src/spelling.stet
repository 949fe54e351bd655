// Tidying and comparing what people type.
import calls
import unicode
import ../share/course { Meaning, Welsh }

// Phones type curly apostrophes, and some keyboards send an accent apart from its letter.
pub fn tidy(typed: Str) -> Text {
  unicode.words(unicode.nfc(as_it_reads(typed))).join(" ").replace("’", "'")
}

// Pasted text may have characters that can't be seen, or one that stands for "ff" or "fi".
fn as_it_reads(pasted: Str) -> Text {
  var text = ""
  for char in pasted.chars {
    if char is '\u{fb00}'..='\u{fb06}' {
      text.add(unicode.nfkc("{char}"))
    } else if not unicode.is_default_ignorable(char) {
      text.push_char(char)
    }
  }

  text
}

pub fn welsh(typed: Str) -> Welsh {
  Welsh.of(tidy(typed)) else fail calls.invalid("Enter the Welsh, in up to 60 characters.")
}

pub fn meaning(typed: Str) -> Meaning {
  Meaning.of(tidy(typed)) else fail calls.invalid("Enter the English, in up to 60 characters.")
}

pub fn is_same(a: Str, b: Str) -> Bool { unicode.equals_no_case(a, b) }

expect tidy("  i’r \t ty\u{302} ") == "i'r tŷ"
expect is_same("Tŷ", "tŷ") and not is_same("tan", "tân")

test "whatever can't be seen is left out, wherever it is" {
  word = "chwaer yng nghyfraith"
  for code in 0..0x10000 {
    hidden = Char.of(code) else continue
    if not unicode.is_default_ignorable(hidden) { continue }
    for at in 0..=word.size { expect tidy("{word[..at]}{hidden}{word[at..]}") == word }
  }
}

test "a ligature is saved as its letters" {
  for i, letters in ["ff", "fi", "fl", "ffi", "ffl", "st", "st"] {
    expect tidy("f{Char(0xfb00 + i)}n") == "f{letters}n"
  }
}
