// Tidying and comparing what people type.
import calls
import unicode
import ../share/course { Meaning, Welsh }

// Phones type curly apostrophes, and some keyboards send an accent apart from its letter.
pub fn tidy(typed: Str) -> Text {
  unicode.words(unicode.nfc(typed)).join(" ").replace("’", "'")
}

pub fn welsh(typed: Str) -> Welsh {
  Welsh.of(tidy(typed)) else fail calls.invalid("Enter the Welsh, in up to 60 characters.")
}

pub fn meaning(typed: Str) -> Meaning {
  Meaning.of(tidy(typed)) else fail calls.invalid("Enter the English, in up to 60 characters.")
}

pub fn is_same(a: Str, b: Str) -> Bool { unicode.equals_no_case(a, b) }

expect tidy("  i’r \t ty\u{302} ") == "i'r tŷ"
expect is_same("Tŷ", "tŷ") and not is_same("tan", "tân")
