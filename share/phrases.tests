// The expected phrases here are the grammar book's, written out by hand.
import ../src/helpers/samples { noun }
import ./course { Exception, LetterChange }
import ./patterns { Pattern }

fn trigger_with(changes: List<LetterChange>) -> Trigger {
  Trigger { text: "t", meaning: "trigger", kinds: [:masculine], changes }
}

fn answers(pattern: Pattern, words: Str) -> Text {
  trigger = trigger_with(pattern.changes())
  words.words().list().map(text => build("t", trigger, "w", noun(text))?.answer else "?").join(" ")
}

const mutable = "pen tad cath brawd desg gardd mam llyfr rhaw"

test "the soft, nasal and aspirate mutations" {
  expect answers(:soft, mutable) == "ben dad gath frawd ddesg ardd fam lyfr raw"
  expect answers(:limited_soft, mutable) == "ben dad gath frawd ddesg ardd fam llyfr rhaw"
  expect answers(:nasal, mutable) == "mhen nhad nghath mrawd nesg ngardd mam llyfr rhaw"
  expect answers(each(:aspirate, :aspirate_and_h), mutable)
    == "phen thad chath brawd desg gardd mam llyfr rhaw"
  expect answers(each(:h_only, :no_mutation), mutable) == mutable
}

test "a change to c, d, p or t never touches ch, dd, ph or th" {
  expect answers(each(Pattern.all), "chwaer ddoe pharo theatr") == "chwaer ddoe pharo theatr"
}

test "a change to l, r, f or n never touches ll, rh, ff or ng" {
  trigger = trigger_with([Letter.l, :r, :f, :n].map(from => LetterChange { from, to: "x" }))
  word = noun(each("llaw", "rhaw", "ffair", "ngwas"))
  expect build("t", trigger, "w", word)?.answer == word.text
  expect build("t", trigger, "w", noun("lamp"))?.answer == "xamp"
}

test "capitals and accents survive" {
  expect answers(:soft, "Llanelli Gwynedd Dolgellau gŵr") == "Lanelli Wynedd Ddolgellau ŵr"
  expect answers(:nasal, "Caerdydd tŷ") == "Nghaerdydd nhŷ"
  expect answers(each(:h_only, :aspirate_and_h), "afal ŵyr Iaith") == "hafal hŵyr Hiaith"
}

// These are the cases that `is_respelt` leaves out.
test "an accented first letter is replaced whole, and an accented second one can take the capital" {
  trigger = trigger_with([Letter.w, :ff].map(from => LetterChange { from, to: "b" }))
  (word, answer) = each(("ŵyr", "byr"), ("Ŵyr", "Byr"), ("\u{fb00}air", "bair"))
  expect build("t", trigger, "w", noun(word))?.answer == answer
  expect answers(:soft, "Gŵyr") == "Ŵyr" and answers(:h_only, "Ŵyr") == "Hŵyr"
}

test "an exception beats the pattern, but only after its own trigger" {
  word = Word {
    ..noun("pen"),
    exceptions: [Exception { trigger_id: "t", form: "pennau", lead: "tt" }],
  }

  soft = trigger_with(Pattern.soft.changes())
  expect build("t", soft, "w", word)
    is some(Phrase { lead: "tt", answer: "pennau", basis: :exception, .. })
  expect build("other", soft, "w", word)
    is some(Phrase { lead: "t", answer: "ben", basis: :changed("b"), .. })
}

test "a word that never mutates is an exception only where it would have changed" {
  word = Word { ..noun("gêm"), never_mutates: true }
  expect build("t", trigger_with(Pattern.soft.changes()), "w", word)
    is some(Phrase { answer: "gêm", basis: :exception, .. })
  expect build("t", trigger_with(Pattern.aspirate.changes()), "w", word)?.basis == :unchanged
}

test "a word that would be dropped altogether is left alone" {
  word = noun(each("g", "G"))
  expect build("t", trigger_with(Pattern.soft.changes()), "w", word) is some(phrase)
    and phrase.answer == word.text
    and phrase.basis == :exception
  expect answers(:nasal, "g") == "ng"
}

test "a letter change can respell the trigger too" {
  yn = trigger_with([
    LetterChange { from: :c, to: "ngh", lead: "yng" },
    LetterChange { from: :m, to: "m", lead: "ym" },
  ])
  expect build("t", yn, "w", noun("Conwy")) is some(Phrase { lead: "yng", answer: "Nghonwy", .. })
  expect build("t", yn, "w", noun("Môn"))
    is some(Phrase { lead: "ym", answer: "Môn", basis: :unchanged, .. })
}

// This has the accents that the claim leaves out.
test "whichever letter is dropped, only a vowel that's left respells the trigger" {
  (initials, lead) = each(("aeiouyâêîôûŵŷáèïẁẃẅ", "tt"), ("bcdfghjklmnpqrstvwxzçñ'-1", "t"))
  for from in Letter.all {
    trigger = trigger_with([LetterChange { from, to: "", lead: "tt" }])
    for initial in initials.chars {
      small: Text = "{from.name}{initial}an"
      if alphabet.first_letter(small) != from { continue }  // The two make a pair, such as ch.

      for text in [capitalized(small), unicode.upper(small), copy small] {
        expect (text, build("t", trigger, "w", noun(text))?.lead else "?") == (text, lead)
      }
    }
  }
}

// A form previews a word as it was typed, before it's tidied.
test "a w has its accent even if that was sent apart from it" {
  trigger = trigger_with([LetterChange { from: :g, to: "", lead: "tt" }])
  expect build("t", trigger, "w", noun(each("gw\u{302}yl", "Gw\u{302}yl")))?.lead == "tt"
}

test "a trigger only goes before its own kinds of word, unless an exception pairs them" {
  (trigger, verb) = (trigger_with([]), Word { ..noun("canu"), kind: :verb })
  expect build("t", trigger, "w", verb) is none
  paired = Word { ..verb, exceptions: [Exception { trigger_id: "t", form: "ganu" }] }
  expect build("t", trigger, "w", paired)?.answer == "ganu"
}

test "each pattern is known by its changes" {
  pattern = each(Pattern.all)
  expect patterns.name_of(pattern.changes().reversed()) == pattern.label
  expect patterns.name_of(Pattern.nasal.changes()[1..]) == "Its own changes"
}
