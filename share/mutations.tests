import ../src/helpers/samples { noun, phrase }
import ./course { Exception, LetterChange, LetterChanges, Trigger, Word }

fn type_after(changes: LetterChanges, word: Word) -> Mutation? {
  trigger = Trigger { text: "y", meaning: "the", kinds: [:masculine], changes }
  type_of(phrases.build("y", trigger, "w", word) else panic("those don't go together"))
}

test "a phrase has the type of its own letter change" {
  expect type_of(phrase(each("dy cath", "dy gardd", "dy llaw", "dy Manceinion"))) == :soft
  expect type_of(phrase(each("fy cath", "fy gardd", "fy brawd"))) == :nasal
  expect type_after(Pattern.aspirate_and_h.changes(), noun("cath")) == :aspirate
  expect type_after(Pattern.aspirate_and_h.changes(), noun(each("ysgol", "ŵyr"))) == :h
}

test "exceptions, unchanged words and other changes have no type" {
  expect type_of(phrase(each("dy gêm", "dy chwaer", "a mam"))) is none
  expect type_after([LetterChange { from: :c, to: each("b", "") }], noun("cath")) is none
  expect type_after([LetterChange { from: :a, to: each("h", "he") }], noun("afal")) is none
}

test "an exception that only spells the trigger keeps its type" {
  (form, expected) = each(("wyddor", some(Mutation.soft)), ("ngwyddor", none))
  word = Word { ..noun("gwyddor"), exceptions: [Exception { trigger_id: "y", form, lead: "yr" }] }
  expect type_after(Pattern.limited_soft.changes(), word) == expected
}
