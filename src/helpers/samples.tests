// Phrases, marks and courses for the tests that need no server.
import ../../share/course { Course, Exception, Trigger, Welsh, Word }
import ../../share/patterns { Pattern }
import ../../share/phrases { Phrase }
import ../../share/rounds { Mark, Round }
import ../starter_set

// ## Phrases and marks

pub fn noun(text: Welsh) -> Word { Word { text, meaning: "word" } }

table pattern_of(trigger: Str) -> Pattern {
  "fy" => :nasal
  "a"  => :aspirate
  else => :soft
}

// Makes a phrase from its unmutated words, as in "dy cath". Each one's id is its text.
pub fn phrase(words: Str) -> Phrase {
  (text, some(bare)) = words.cut(' ') else panic("a phrase has two words")
  trigger = Trigger {
    text,
    meaning: text,
    kinds: [:masculine],
    changes: pattern_of(text).changes(),
  }

  word = Word { text: bare, meaning: bare, never_mutates: bare == "gêm" }
  phrases.build(text, trigger, bare, word) else panic("those don't go together")
}

// Reads marks such as "-dy cath, +dy pen", in which a minus is a slip.
pub fn marks_of(text: Str, at: Moment = Moment.epoch()) -> List<Mark> {
  text.split_text(", ").map(one => {
    (asked, is_right) = (phrase(one[1..]), one.starts_with("+"))
    Mark { typed: if is_right { copy asked.answer } else { "" }, phrase: asked, is_right, at }
  })
}

// Each text is the marks of one round that's over.
pub fn history_of(played: [Str]) -> List<Round> {
  played.map(marks => Round { marks: marks_of(marks) })
}

// This round is one slip short of making the soft mutation weak.
pub const three_slips = "-dy cath, -dy pen, -ei pen"

// ## Courses

// Each trigger's id, and each word's, is its text.
pub fn soft_course(triggers: [Str], words: [Str]) -> Course {
  Course {
    triggers: Map.of(
      triggers,
      text => (
        Text(text),
        Trigger { text, meaning: text, kinds: [:masculine], changes: Pattern.soft.changes() },
      ),
    ),
    words: Map.of(words, text => (Text(text), Word { text, meaning: text })),
  }
}

// "dy" and "ei" are soft, "fy" is nasal and "a" is aspirate.
pub fn mixed_course() -> Course {
  var course = soft_course(["dy", "ei", "fy", "a"], ["afal", "cath", "pen"])
  course.triggers["fy"].changes = Pattern.nasal.changes()
  course.triggers["a"].changes = Pattern.aspirate.changes()
  course
}

// A trigger's id is its label, and a word's is its text.
pub fn starter_course() -> Course {
  var course = Course {
    triggers: Map.of(starter_set.triggers(), trigger => (trigger.label(), copy trigger)),
    words: Map.of(starter_set.words(), word => (Text(word.text), copy word)),
  }

  ids = Map.of(starter_set.triggers(), trigger => (Text(trigger.text), trigger.label()))
  for _, edit word in course.words {
    word.exceptions = word.exceptions.map(it => Exception {
      ..it,
      trigger_id: ids.get(it.trigger_id) else panic("no such trigger"),
    })
  }

  course
}
