// Adds up marks by trigger and first letter. It reads only the marks, and never the course, so
// nothing that an editor does can move a figure.
import ../share/alphabet { Letter }
import ../share/phrases { Part }
import ../share/rounds { Mark }
import ../share/scores { Score }
import ../share/topics { Topic, TopicKey }

// `letters` follows the grid's. Exceptions are counted apart, since they say nothing of a letter.
pub data Scores { letters: List<Score>, exceptions: Score, total: Score }

pub data GridRow { trigger: Part, scores: Scores }

// It has only the triggers and the letters that have been asked.
pub data Grid { letters: List<Letter>, rows: List<GridRow>, overall: Scores }

// `marks` has the oldest first.
pub fn tally(marks: [Mark]) -> Grid {
  claim is_grid_of(result, marks)

  // No mark is lost or counted twice.
  claim result.rows.sum(row => row.scores.total.asked) == marks.size

  letters = letters_of(marks)
  Grid {
    overall: scores_of(marks, letters),
    rows: rows_of(marks, letters).sorted_by(row => (row.trigger.text[..], row.trigger.meaning[..])),
    letters,
  }
}

fn letters_of(marks: [Mark]) -> List<Letter> {
  claim are_columns_of(result, marks)

  Letter.all.filter(letter => marks.any(mark => column_of(mark) == letter))
}

fn rows_of(marks: [Mark], letters: [Letter]) -> List<GridRow> {
  claim are_rows_of(result, letters, marks)
  claim result.sum(row => row.scores.total.asked) == marks.size

  groups = by_trigger(marks)
  prove every key, group in groups {
    Topic.trigger(group[group.size - 1].phrase.trigger).key() == key
  }

  prove every _, group in groups { group == in_row(marks, group[group.size - 1].phrase.trigger) }

  rows = groups.values().map(group => GridRow {
    trigger: group[group.size - 1].phrase.trigger,
    scores: scores_of(group, letters),
  })

  prove every mark in marks {
    any row in rows { is_same_row(mark.phrase.trigger, row.trigger) }
  }

  prove every i, a in rows {
    every j, b in rows { i == j or not is_same_row(a.trigger, b.trigger) }
  }

  prove every row in rows {
    are_scores_of(row.scores, letters, in_row(marks, row.trigger))
  }

  prove rows.map(row => row.scores.total.asked) == groups.values().map(group => group.size)
  rows
}

fn by_trigger(marks: [Mark]) -> Map<TopicKey, List<Mark>> {
  claim every mark in marks { result.has(row_of(mark)) }
  claim every key, group in result {
    group.size > 0 and identical(group, marks.filter(mark => row_of(mark) == key))
  }

  claim result.values().sum(group => group.size) == marks.size

  groups = marks.group_by(row_of)
  proof sum_by_groups(marks, row_of, groups, _ => 1)
  proof sum_same(groups.entry_list(), entry => entry.value.sum(_ => 1), entry => entry.value.size)
  groups
}

fn row_of(mark: Mark) -> TopicKey { Topic.trigger(mark.phrase.trigger).key() }

fn column_of(mark: Mark) -> Letter? {
  if mark.phrase.basis is :exception { none } else { mark.phrase.letter }
}

fn scores_of(marks: [Mark], letters: [Letter]) -> Scores {
  claim are_scores_of(result, letters, marks)

  Scores {
    letters: letters.map(letter => score_in(marks, letter)),
    exceptions: score_in(marks, none),
    total: Score { right: marks.count(mark => mark.is_right), asked: marks.size },
  }
}

fn score_in(marks: [Mark], column: Letter?) -> Score {
  Score {
    right: marks.count(mark => column_of(mark) == column and mark.is_right),
    asked: marks.count(mark => column_of(mark) == column),
  }
}

// ## What the claims mean

// Each mark has one row and one column, and each square counts just the marks that belong in it.
pub spec fn is_grid_of(grid: Grid, marks: [Mark]) -> Bool {
  are_columns_of(grid.letters, marks)
    and are_rows_of(grid.rows, grid.letters, marks)
    and are_scores_of(grid.overall, grid.letters, marks)
}

pub spec fn are_columns_of(letters: [Letter], marks: [Mark]) -> Bool {
  misses_none = every mark in marks {
    mark.phrase.basis is :exception or letters.has(mark.phrase.letter)
  }

  repeats_none = every i, a in letters {
    every j, b in letters { i == j or a != b }
  }

  misses_none and repeats_none
}

pub spec fn are_rows_of(rows: [GridRow], letters: [Letter], marks: [Mark]) -> Bool {
  misses_none = every mark in marks {
    any row in rows { is_same_row(mark.phrase.trigger, row.trigger) }
  }

  repeats_none = every i, a in rows {
    every j, b in rows { i == j or not is_same_row(a.trigger, b.trigger) }
  }

  misses_none and repeats_none and every row in rows {
    are_scores_of(row.scores, letters, in_row(marks, row.trigger))
  }
}

pub spec fn in_row(marks: [Mark], trigger: Part) -> [Mark] {
  marks.filter(mark => is_same_row(mark.phrase.trigger, trigger))
}

pub spec fn is_same_row(a: Part, b: Part) -> Bool { a.id == b.id and a.text == b.text }

pub spec fn are_scores_of(line: Scores, letters: [Letter], marks: [Mark]) -> Bool {
  is_score_of(line.total, marks)
    and is_score_of(line.exceptions, marks.filter(mark => mark.phrase.basis is :exception))
    and line.letters.size == letters.size
    and every i, letter in letters {
      is_score_of(
        line.letters[i],
        marks.filter(mark => mark.phrase.basis is not :exception and mark.phrase.letter == letter),
      )
    }
}

pub spec fn is_score_of(score: Score, marks: [Mark]) -> Bool {
  score.asked == marks.size and score.right == marks.count(mark => mark.is_right)
}
