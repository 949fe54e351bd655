// The course is what the editor enters. A form shows the message that follows each `where`.
// Nothing in it is secret or belongs to one person, so the page gets these rows whole.
import json { Json }
import ./alphabet { Letter }

pub type Welsh = Text
  where not it.is_blank() and it.char_count() <= 60, "Enter the Welsh, in up to 60 characters."

pub type Meaning = Text
  where not it.is_blank() and it.char_count() <= 60, "Enter the English, in up to 60 characters."

// A trigger only goes before some kinds of word, which keeps nonsense out of the drill.
pub table Kind | label: Str {
  masculine    | "masculine noun"
  feminine     | "feminine noun"
  adjective    | "adjective"
  verb         | "verb"
  place        | "place"
}

// What a first letter turns into. It's empty where the letter is dropped, as g is in "dy ardd".
pub type Beginning = Text
  where it.size <= 4 and it.bytes.all(byte => byte is 'a'..='z'), "Use up to four small letters."

// `lead` is how the trigger itself is written there, if that differs, as in "yng Nghaerdydd".
pub data LetterChange { key from: Letter, to: Beginning, lead: Welsh? = none }

pub type LetterChanges = List<LetterChange>
  where it.all(change => it.count(other => other.from == change.from) == 1),
    "List each letter only once."

pub type Kinds = List<Kind> where 1 <= it.size <= Kind.all.size, "Tick at least one kind of word."

pub data Trigger { text: Welsh, meaning: Meaning, kinds: Kinds, changes: LetterChanges = [] }

// A trigger's Welsh and English, now or at some earlier time. src/lineage.stet says when two of
// these are the same.
pub data TriggerWording { text: Str, meaning: Str }

pub fn TriggerWording.label(self) -> Text { "{@text} ({@meaning})" }

pub fn Trigger.wording(self) -> TriggerWording { TriggerWording { text: @text, meaning: @meaning } }

pub fn Trigger.label(self) -> Text { @wording().label() }

// The form that a word takes after one trigger, whatever that trigger's letter changes say.
pub data Exception { key trigger_id: Text, form: Welsh, lead: Welsh? = none }

pub type Exceptions = List<Exception>
  where Set.of(it.map(exception => exception.trigger_id)).size == it.size,
    "List each trigger only once."

pub data Word {
  text: Welsh,
  meaning: Meaning,
  kind: Kind = :masculine,
  never_mutates: Bool = false,
  exceptions: Exceptions = [],
}

pub data Course { triggers: Map<Text, Trigger>, words: Map<Text, Word> }  // by id

pub LetterChange is Json
pub Trigger is Json
pub Exception is Json
pub Word is Json
