// Adds up marks by trigger and first letter. It reads only the marks, and never the course, so
// nothing that an editor does can move a figure.
import ../share/alphabet { Letter }
import ../share/phrases { Part }
import ../share/rounds { Mark }
import ../share/scores { Score }
import ../share/topics { Topic, TopicKey }

// `letters` follows the grid's. Exceptions are counted apart, since they say nothing of a letter.
pub data Scores { letters: List<Score>, exceptions: Score, total: Score }

pub data GridRow { trigger: Part, scores: Scores }

// It has only the triggers and the letters that have been asked.
pub data Grid { letters: List<Letter>, rows: List<GridRow>, overall: Scores }

// `marks` has the oldest first.
pub fn tally(marks: [Mark]) -> Grid {
  letters = Letter.all.filter(letter => marks.any(mark => column_of(mark) == letter))
  var by_trigger = Map<TopicKey, List<Mark>>()
  for mark in marks {
    by_trigger.get_or_insert(Topic.trigger(mark.phrase.trigger).key(), []).push(mark)
  }

  rows = by_trigger.values().filter_map(group => GridRow {
    trigger: (try group.last()).phrase.trigger,
    scores: scores_of(group, letters),
  })

  Grid {
    overall: scores_of(marks, letters),
    letters,
    rows: rows.sorted_by(row => (row.trigger.text[..], row.trigger.meaning[..])),
  }
}

fn column_of(mark: Mark) -> Letter? {
  if mark.phrase.basis is :exception { none } else { mark.phrase.letter }
}

fn scores_of(marks: [Mark], letters: [Letter]) -> Scores {
  Scores {
    letters: letters.map(letter => score_in(marks, letter)),
    exceptions: score_in(marks, none),
    total: Score { right: marks.count(mark => mark.is_right), asked: marks.size },
  }
}

fn score_in(marks: [Mark], column: Letter?) -> Score {
  Score {
    right: marks.count(mark => column_of(mark) == column and mark.is_right),
    asked: marks.count(mark => column_of(mark) == column),
  }
}
