// The course is what the editor enters. A form shows the message that follows each `where`.
// Nothing in it is secret or belongs to one person, so the page gets these rows whole.
import json { Json }

pub type Welsh = Text
  where not it.is_blank() and it.char_count() <= 60, "Enter the Welsh, in up to 60 characters."

pub type Meaning = Text
  where not it.is_blank() and it.char_count() <= 60, "Enter the English, in up to 60 characters."

// A trigger only goes before some kinds of word, which keeps nonsense out of the drill.
pub table Kind | label: Str {
  masculine    | "masculine noun"
  feminine     | "feminine noun"
  adjective    | "adjective"
  verb         | "verb"
  place        | "place"
}

pub data Word { text: Welsh, meaning: Meaning, kind: Kind = :masculine }

pub Word is Json
