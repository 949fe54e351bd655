import ../share/alphabet { Letter }
import ../share/course { LetterChange, Trigger, Welsh, Word }
import ./helpers/samples { phrase, starter_course }

test "capitals, accents, spaces and a retyped trigger are forgiven" {
  expect judge(phrase("fy tŷ"), each("nhŷ", " NHY ", "nhy\u{302}", "Fy  nhŷ")) == :right
}

test "the wrong beginning is a slip, and so is no answer" {
  expect judge(phrase("dy llaw"), each("llaw", "aw", "lllaw", "dy llaw", "", " ")) == :wrong
  expect judge(phrase("dy gêm"), "êm") == :wrong
}

test "the wrong ending is only a misspelling" {
  expect judge(phrase("dy cath"), each("gaht", "caht", "g")) == :misspelt
}

test "a stray character just after the first letter is only a misspelling too" {
  expect judge(phrase("dy cath"), each("gaath", "geath", "caath")) == :misspelt
  expect judge(phrase("ein afal"), "haffal") == :misspelt
}

test "where an exception changes the ending, the ending is marked too" {
  years = Phrase { ..phrase("dy blwyddyn"), answer: "blynedd", basis: :exception }
  expect judge(years, "blynedd") == :right
  expect judge(years, each("blwyddyn", "flynedd")) == :wrong
}

test "a word that begins with its trigger is still a slip if it's left alone" {
  expect judge(phrase("dy dy gath"), "dy gath") == :wrong
  bala = Phrase { ..phrase("y Y Bala"), answer: "Bala", basis: :exception }
  expect judge(bala, "Y Bala") == :wrong and judge(bala, "Bala") == :right
}

test "no answer is a slip, even for an empty one that an earlier version saved" {
  expect judge(Phrase { ..phrase("dy g"), answer: "" }, each("", " ")) == :wrong
}

// The claims compare texts by `plain`, so these two tests see that it never hides a mutation.
test "in the starter set, a phrase takes its own form of the word and no other" {
  course = starter_course()
  for word_id, word in course.words {
    asked = phrases.with_word(course, word_id)
    forms = Set.of(asked.map(it => it.answer) + [Text(word.text)])
    for one in asked {
      expect judge(one, "{one.lead} {one.answer}") == :right
      for form in forms {
        // Only after "tair" does the ending of "blwyddyn" change.
        refusal: Verdict = if form == "blynedd" { :misspelt } else { :wrong }
        expect judge(one, form) == if form == one.answer { :right } else { refusal }
      }
    }
  }
}

test "whatever the change, making it is right and leaving it out is a slip" (
  from: Letter,
  to: Letter?,
  rest: Text,
  has_capital: Bool,
) {
  if to == from { return }
  first = if has_capital { from.name.upper_ascii() } else { Text(from.name) }
  text = Welsh.of(spelling.tidy("{first}a{rest}")) else return
  trigger = Trigger {
    text: "dy",
    meaning: "your",
    kinds: [:masculine],
    changes: [LetterChange { from, to: to?.name else "" }],
  }

  asked = phrases.build("dy", trigger, "w", Word { text, meaning: "word" }) else panic("no phrase")
  expect judge(asked, asked.answer) == :right
  expect judge(asked, text) == :wrong
}

// Each way to drop or double one character of `rest`, or to put a vowel before it or in its place.
fn typos_in(rest: Str) -> List<Text> {
  var typos = List<Text>()
  for at in 0..rest.size {
    (before, one, after) = (rest[..at], rest[at..at + 1], rest[at + 1..])
    typos += ["{before}{after}", "{before}{one}{one}{after}"]
    for vowel in "aeiouwy".chars {
      typos += ["{before}{vowel}{one}{after}", "{before}{vowel}{after}"]
    }
  }

  typos.filter(typo => typo != rest)
}

test "in the starter set, a typo after the first letter never earns a mark" {
  course = starter_course()
  for asked in phrases.with_trigger(course, each(course.triggers.keys())) {
    rest = plain(alphabet.cut_first_letter(asked.word.text).1)
    answer = plain(asked.answer)
    start = answer.strip_suffix(rest) else continue
    for typo in typos_in(rest) { expect judge(asked, "{start}{typo}") == :misspelt }
  }
}

// That includes taking ch for c, and so writing "ghwaer".
test "in the starter set, every wrong mutation is a slip, and none gets a second try" {
  course = starter_course()
  consonants = Letter.all.filter(letter => not letter.is_vowel()).map(letter => Text(letter.name))
  for asked in phrases.with_trigger(course, each(course.triggers.keys())) {
    word = plain(asked.word.text)
    for start in consonants + ["", "mh", "nh", "ngh"] {
      for cut in [1, asked.letter.name.size] {
        typed = "{start}{word[cut..]}"
        if typed != plain(asked.answer) { expect (typed, judge(asked, typed)) == (typed, :wrong) }
      }
    }
  }
}

fn mistake_for(asked: Phrase, typed: Str) -> Mistake? {
  is_right = judge(asked, typed) is :right
  mistake_in(Mark { phrase: asked, typed: spelling.tidy(typed), is_right, at: Moment.epoch() })
}

test "a mistake is recognised whatever its capitals, accents, spaces or retyped trigger" {
  expect mistake_for(phrase("fy tŷ"), each("tŷ", " TY ", "Fy  ty")) == :left_unchanged
  expect mistake_for(phrase("fy tŷ"), each("dŷ", "DY", "fy dy")) == :used(:soft)
  expect mistake_for(phrase("fy Gwynedd"), "Wynedd") == :used(:soft)
  expect mistake_for(phrase("fy g a"), "a") == :used(:soft)
  expect mistake_for(phrase("dy ŵyr"), "hwyr") == :used(:h)
  expect mistake_for(phrase("dy dy gath"), each("dy gath", "dy dy gath")) == :left_unchanged
}

test "a right answer, no answer, or a form that no type makes is no such mistake" {
  expect mistake_for(phrase("dy cath"), each("gath", "", "ghath", "ath", "fy nghath")) is none
  expect mistake_for(phrase("dy chwaer"), each("ghwaer", "gwaer", "chhwaer")) is none
  expect mistake_for(phrase("dy gêm"), "gêm") is none
  expect mistake_for(phrase("fy g"), each("", "\u{302}")) is none
}

// The form is what the drill itself would ask for after a trigger of that type.
fn expect_types_recognised(asked: Phrase) {
  word = Word { text: asked.word.text, meaning: "-" }
  for mutation in Mutation.all {
    changes = mutation.pattern.changes()
    trigger = Trigger { text: "-", meaning: "-", kinds: [:masculine], changes }
    form = phrases.build("t", trigger, "w", word)?.answer else panic("no phrase")
    if form == asked.answer { continue }
    expected: Mistake = if form == word.text { :left_unchanged } else { :used(mutation) }
    expect mistake_for(asked, form) == expected
    expect mistake_for(asked, "{asked.lead} {form}") == expected
  }
}

test "in the starter set, whatever a type makes of a word is recognised" {
  course = starter_course()
  for asked in phrases.with_trigger(course, each(course.triggers.keys())) {
    expect_types_recognised(asked)
  }
}

test "whatever a type makes of any word is recognised" (first: Letter, rest: Text) {
  text = Welsh.of(spelling.tidy("{first.name}{each("", " ", "a")}{rest}")) else return
  if alphabet.first_letter(text) is none { return }
  expect_types_recognised(phrase("{each("dy", "fy")} {text}"))
}
